// Slow, plain answers for the tests of several modules to compare with. They ask only the outlines
// what's wood, and share no code with the search.
import ./directions { Direction }
import ./logs { MeasuredLog }
import ./outlines { Outline }
import ./prices { Offer }

// The outlines at both ends of each gap between sections that the two positions take in any of.
pub fn outlines_along(log: MeasuredLog, from: Int, to: Int) -> List<Outline> {
  var outlines = List<Outline>()
  for i in 1..log.sections.size {
    (near, far) = (log.sections[i - 1], log.sections[i])
    if near.position < to and from < far.position { outlines.extend([near.outline, far.outline]) }
  }

  outlines
}

// Whether the point (x / scale, y / scale) is in the outline or on its edge.
pub fn encloses(outline: Outline, x: i128, y: i128, scale: i128) -> Bool {
  outline.edges.all(edge => {
    (y - scale * edge.from.y) * (edge.to.x - edge.from.x)
      >= (x - scale * edge.from.x) * (edge.to.y - edge.from.y)
  })
}

// Whether a point of the turned log is in every outline.
pub fn is_wood(outlines: [Outline], direction: Direction, across: i128, height: i128) -> Bool {
  x = across * direction.cos - height * direction.sin
  y = across * direction.sin + height * direction.cos
  outlines.all(outline => encloses(outline, x, y, direction.scale))
}

// No Shape reaches this far from the axis at a step of 2, however it's turned.
pub const reach = 36

// The points at one height of the turned log that are in every outline, from left to right.
pub fn wood_across(outlines: [Outline], direction: Direction, height: Int) -> List<Int> {
  List
    .filled_by(2 * reach + 1, i => i - reach)
    .filter(across => is_wood(outlines, direction, across, height))
}

// Expects slabs to have as much spare wood above as below, with any odd tenth above. `still_fit`
// says whether they'd all fit if they were lifted by some tenths.
pub fn expect_centered(still_fit: fn(Int) -> Bool) {
  var above = 0, below = 0
  while still_fit(above + 1) { above += 1 }
  while still_fit(-below - 1) { below += 1 }
  expect 0 <= above - below <= 1
}

// The greatest value that fits in a room, and the widest boards that give it.
pub fn model_edging(offers: [Offer], room: Int, kerf: Int) -> (Int, List<Int>) {
  var best: (Int, List<Int>) = (0, [])
  for offer in offers {
    if offer.width > room { continue }
    (value, widths) = model_edging(offers, room - offer.width - kerf, kerf)
    option = (offer.value + value, [Int(offer.width)] + widths)
    if option > best { best = option }
  }

  best
}
