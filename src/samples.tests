// Outlines for the tests of several modules. Distances are in tenths of a millimeter.
import ./directions { Direction }
import ./logs { MeasuredLog }
import ./outlines { Outline, Point }
import ./prices { Offer }
import ./units { mm }
import ./wood { Wood }

pub fn polygon(corners: [(Int, Int)]) -> Outline {
  Outline(corners.map(((x, y)) => Point { x, y })) catch _ { panic("a sample must be accepted") }
}

pub fn rectangle(left: Int, bottom: Int, right: Int, top: Int) -> Outline {
  polygon([(left, bottom), (right, bottom), (right, top), (left, top)])
}

pub fn common_wood(outlines: [Outline]) -> Wood {
  var wood = Wood.everywhere()
  for outline in outlines { wood.keep_inside(outline) }
  wood
}

// Each section is a position and an outline.
pub fn log_of(sections: [(Int, Outline)]) -> MeasuredLog {
  lines = sections.map(((position, outline)) => {
    corners = outline.edges.map(edge => "{mm(edge.from.x)},{mm(edge.from.y)}")
    "{mm(position)}: {corners.join(" ")}"
  })

  logs.parse(lines.join("\n")) catch _ { panic("a sample must be accepted") }
}

// The outlines at both ends of each gap between sections that the two positions take in any of.
pub fn outlines_along(log: MeasuredLog, from: Int, to: Int) -> List<Outline> {
  var outlines = List<Outline>()
  for i in 1..log.sections.size {
    (near, far) = (log.sections[i - 1], log.sections[i])
    if near.position < to and from < far.position { outlines.extend([near.outline, far.outline]) }
  }

  outlines
}

pub type Gap = Int where 0 <= it <= 7

// A log whose sections are each 1 more than their gap beyond the one before.
pub fn short_log(sections: [(Gap, Shape)], step: Int) -> MeasuredLog {
  var placed = List<(Int, Outline)>(), position = 0
  for (gap, shape) in sections {
    position += 1 + gap
    placed.push((position, shape.outline(step)))
  }

  log_of(placed)
}

pub type Dent = Int where 0 <= it <= 4

// A square around the origin, with each side moved in and each corner cut off by some steps. Few
// values are used, so that generated shapes often share corners and sides.
pub data Shape { insets: [Dent; 4], cuts: [Dent; 8] }

// The outline is at most 24 steps across.
pub fn Shape.outline(self, step: Int) -> Outline {
  (left, bottom) = (2 * @insets[0] - 12, 2 * @insets[1] - 12)
  (right, top) = (12 - 2 * @insets[2], 12 - 2 * @insets[3])
  corners = [
    (left, bottom + @cuts[0]),
    (left + @cuts[1], bottom),
    (right - @cuts[2], bottom),
    (right, bottom + @cuts[3]),
    (right, top - @cuts[4]),
    (right - @cuts[5], top),
    (left + @cuts[6], top),
    (left, top - @cuts[7]),
  ]

  polygon(corners.map(((x, y)) => (x * step, y * step)))
}

// Whether the point (x / scale, y / scale) is in the outline or on its edge.
pub fn encloses(outline: Outline, x: i128, y: i128, scale: i128) -> Bool {
  outline.edges.all(edge => {
    (y - scale * edge.from.y) * (edge.to.x - edge.from.x)
      >= (x - scale * edge.from.x) * (edge.to.y - edge.from.y)
  })
}

// Whether a point of the turned log is in every outline.
pub fn is_wood(outlines: [Outline], direction: Direction, across: i128, height: i128) -> Bool {
  x = across * direction.cos - height * direction.sin
  y = across * direction.sin + height * direction.cos
  outlines.all(outline => encloses(outline, x, y, direction.scale))
}

// The greatest value that fits in a room, and the widest boards that give it.
pub fn model_edging(offers: [Offer], room: Int, kerf: Int) -> (Int, List<Int>) {
  var best: (Int, List<Int>) = (0, [])
  for offer in offers {
    if offer.width > room { continue }
    (value, widths) = model_edging(offers, room - offer.width - kerf, kerf)
    option = (offer.value + value, [Int(offer.width)] + widths)
    if option > best { best = option }
  }

  best
}
