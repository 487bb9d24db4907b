// Whether a closed path, which needn't be convex, goes round the whole of an upright rectangle.
part proofs/enclosure

// This holds a Coordinate that has been turned, and not divided by its direction's scale.
pub type Scaled = Int where -400_000_000_000_000_000 <= it <= 400_000_000_000_000_000

pub data Spot { x: Scaled, y: Scaled }
pub data Segment { from: Spot, to: Spot }

pub data Rectangle { left: Scaled, bottom: Scaled, right: Scaled, top: Scaled }
  where left < right, bottom < top

pub spec fn is_joined(path: [Segment]) -> Bool {
  every i in 1..path.size { path[i - 1].to == path[i].from }
}

// How many times a closed path goes counterclockwise round the point (x / parts, y / parts). That's
// how often it crosses a ray from there to the right going up, less how often it does going down.
pub spec fn winding(path: [Segment], x: Int, y: Int, parts: Int) -> Int {
  path.sum(segment => ray_crossing(segment, x, y, parts))
}

spec fn ray_crossing(segment: Segment, x: Int, y: Int, parts: Int) -> Int {
  (from, to) = (segment.from, segment.to)
  leftness = (to.x - from.x) * (y - from.y * parts) - (to.y - from.y) * (x - from.x * parts)
  if from.y * parts <= y < to.y * parts and leftness > 0 { return 1 }
  if to.y * parts <= y < from.y * parts and leftness < 0 { -1 } else { 0 }
}

// Whether the path goes round every point within these sides, including those between the grid's.
pub spec fn winds_round(path: [Segment], left: Int, bottom: Int, right: Int, top: Int) -> Bool {
  every x: Int, y: Int, parts: Int {
    if parts > 0 and left * parts < x < right * parts and bottom * parts < y < top * parts {
      winding(path, x, y, parts) != 0
    }
  }
}

// The path may touch the rectangle. It isn't enough that it stays out, since the rectangle could
// be in a dent, so it also has to pass on the right more often going one way than the other.
pub fn surrounds(path: [Segment], rectangle: Rectangle) -> Bool {
  proved require path.size > 0 and is_joined(path) and path[path.size - 1].to == path[0].from
  claim if result {
    winds_round(path, rectangle.left, rectangle.bottom, rectangle.right, rectangle.top)
  }

  if path.any(segment => rectangle.course_of(segment) == :through) { return false }
  proof winding_is_same_throughout(path, rectangle)
  path.sum(segment => rectangle.passes(segment)) != 0
}

// Where a segment is at the heights between the rectangle's bottom and its top.
type Course = absent | left | right | through

fn Rectangle.course_of(self, segment: Segment) -> Course {
  (from, to) = (segment.from, segment.to)
  (low, high) = if from.y <= to.y { (from, to) } else { (to, from) }
  if high.y <= @bottom or low.y >= @top { return :absent }
  if max(low.x, high.x) <= @left { return :left }
  if min(low.x, high.x) >= @right { return :right }
  if low.y == high.y { return :through }
  if side(low, high, @left, @bottom) <= 0 and side(low, high, @left, @top) <= 0 { return :left }
  if side(low, high, @right, @bottom) >= 0 and side(low, high, @right, @top) >= 0 { return :right }
  :through
}

// Positive if (x, y) is to the left of the line from one spot to the other.
fn side(from: Spot, to: Spot, x: Scaled, y: Scaled) -> i128 {
  i128(to.x - from.x) * (y - from.y) - i128(to.y - from.y) * (x - from.x)
}

// 1 if the segment rises above the rectangle's bottom on its right, and -1 if it falls back there.
fn Rectangle.passes(self, segment: Segment) -> Int {
  (was_above, is_above) = (segment.from.y > @bottom, segment.to.y > @bottom)
  if @course_of(segment) != :right or was_above == is_above { 0 } else if is_above { 1 } else { -1 }
}
