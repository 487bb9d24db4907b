// The wood that several outlines have in common, found exactly.
import ./dents { Straightedge }
import ./outlines { Outline, Point }
import ./units { max_coordinate }

// The half of the plane where a * x + b * y <= c.
pub data Limit { a: Int, b: Int, c: Int }

// The wood is to the left of the straightedge, once that's moved in to the bottom of its dent.
fn Limit.of(straightedge: Straightedge) -> Limit {
  (edge, deepest) = (straightedge.edge, straightedge.deepest)
  a = edge.to.y - edge.from.y
  b = edge.from.x - edge.to.x
  Limit { a, b, c: a * deepest.x + b * deepest.y }
}

// The point (x / scale, y / scale). It's always worked out from two limits, and never from
// other corners, so its numbers don't grow however many outlines are intersected.
pub data Corner { x: Int, y: Int, scale: Int }

// Where two limits cross. The second must turn left from the first.
fn crossing(first: Limit, second: Limit) -> Corner {
  Corner {
    x: first.c * second.b - second.c * first.b,
    y: first.a * second.c - second.a * first.c,
    scale: first.a * second.b - second.a * first.b,
  }
}

// Positive if the corner is beyond the limit, and zero if it's on it.
fn Limit.excess(self, corner: Corner) -> i128 {
  i128(@a) * corner.x + i128(@b) * corner.y - i128(@c) * corner.scale
}

// A side runs from its corner along its limit, to the next side's corner.
pub data Side { from: Corner, limit: Limit }

// A convex polygon, counterclockwise. It has no sides if the outlines share no area.
pub type Wood { pub readonly sides: List<Side> }

// A square that holds every outline, for an intersection to start from.
pub fn Wood.everywhere() -> Wood {
  limits = [(0, -1), (1, 0), (0, 1), (-1, 0)].map(((a, b)) => Limit { a, b, c: max_coordinate })
  Wood {
    sides: List.filled_by(4, i => Side {
      from: crossing(limits[(i + 3) % 4], limits[i]),
      limit: limits[i],
    }),
  }
}

pub fn Wood.of(outline: Outline) -> Wood {
  var wood = Wood.everywhere()
  wood.keep_inside(outline)
  wood
}

// Removes whatever is outside the outline, and a strip as deep as each dent from that dent's side.
pub fn Wood.keep_inside(edit self, outline: Outline) {
  for straightedge in outline.band { @clip(Limit.of(straightedge)) }
}

// The wood that's in both.
pub fn Wood.shared_with(self, other: Wood) -> Wood {
  if @sides.is_empty() { return self }
  var shared = other
  for side in @sides { shared.clip(side.limit) }
  shared
}

fn Wood.clip(edit self, limit: Limit) {
  if @sides.all(side => limit.excess(side.from) <= 0) { return }
  var kept = List<Side>()
  for i, side in @sides {
    here = limit.excess(side.from)
    next = limit.excess(@sides[(i + 1) % @sides.size].from)
    if here < 0 {
      kept.push(side)
      if next >= 0 { kept.push(Side { from: crossing(side.limit, limit), limit }) }
    } else if next < 0 {
      kept.push(Side { from: crossing(limit, side.limit), limit: side.limit })
    }
  }

  @sides = kept
}

// A distance that no two points of the wood are further apart than.
pub fn Wood.max_width(self) -> Size {
  xs = @sides.map(side => side.from.x.floor_div(side.from.scale))
  ys = @sides.map(side => side.from.y.floor_div(side.from.scale))
  extent(xs) + extent(ys)
}

// The values were rounded down, so what they stand for may reach almost 1 further.
fn extent(values: [Int]) -> Int {
  if values.min() is some(low) and values.max() is some(high) { high - low + 1 } else { 0 }
}

// The corners in tenths of a millimeter, rounded, for drawing and for reporting an area.
pub fn Wood.corners(self) -> List<(F64, F64)> {
  @sides.map(
    side => (F64(side.from.x) / F64(side.from.scale), F64(side.from.y) / F64(side.from.scale))
  )
}

// In square tenths of a millimeter.
pub fn Wood.area(self) -> F64 {
  corners = @corners()
  var doubled = 0.0
  for i, (x, y) in corners {
    (next_x, next_y) = corners[(i + 1) % corners.size]
    doubled += x * next_y - next_x * y
  }

  doubled.abs() / 2.0
}
