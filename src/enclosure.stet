// Whether a closed path, which needn't be convex, goes round the whole of an upright rectangle.

// This holds a Coordinate that has been turned, and not divided by its direction's scale.
pub type Scaled = Int where -400_000_000_000_000_000 <= it <= 400_000_000_000_000_000

pub data Spot { x: Scaled, y: Scaled }
pub data Segment { from: Spot, to: Spot }

pub data Rectangle { left: Scaled, bottom: Scaled, right: Scaled, top: Scaled }
  where left < right, bottom < top

// The path may touch the rectangle. It isn't enough that it stays out, since the rectangle could
// be in a dent, so it also has to pass on the right more often going one way than the other.
pub fn surrounds(path: [Segment], rectangle: Rectangle) -> Bool {
  path.all(segment => rectangle.place_of(segment) != :through)
    and path.sum(segment => rectangle.passes(segment)) != 0
}

// Where a segment is at the heights between the rectangle's bottom and its top.
type Place = absent | left | right | through

fn Rectangle.place_of(self, segment: Segment) -> Place {
  (from, to) = (segment.from, segment.to)
  (low, high) = if from.y <= to.y { (from, to) } else { (to, from) }
  if high.y <= @bottom or low.y >= @top { return :absent }
  if max(low.x, high.x) <= @left { return :left }
  if min(low.x, high.x) >= @right { return :right }
  if low.y == high.y { return :through }
  if side(low, high, @left, @bottom) <= 0 and side(low, high, @left, @top) <= 0 { return :left }
  if side(low, high, @right, @bottom) >= 0 and side(low, high, @right, @top) >= 0 { return :right }
  :through
}

// Positive if (x, y) is to the left of the line from one spot to the other.
fn side(from: Spot, to: Spot, x: Scaled, y: Scaled) -> i128 {
  i128(to.x - from.x) * (y - from.y) - i128(to.y - from.y) * (x - from.x)
}

// 1 if the segment rises above the rectangle's bottom on its right, and -1 if it falls back there.
fn Rectangle.passes(self, segment: Segment) -> Int {
  (was_above, is_above) = (segment.from.y > @bottom, segment.to.y > @bottom)
  if @place_of(segment) != :right or was_above == is_above { 0 } else if is_above { 1 } else { -1 }
}
