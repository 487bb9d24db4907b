// A sawing direction, and the turn of the log that makes its cuts level.
//
// In the turned log, `across` runs along the cuts and `height` is at right angles to them. Both are
// measured from the axis of the log's outlines.

// The angle of the cuts, counterclockwise from the x axis. Half a turn gives the same cuts again.
pub type Degrees = Int where 0 <= it < 180
pub type Step = Int where 1 <= it <= 180

type Ratio = Int where -2_000_000_000_000 <= it <= 2_000_000_000_000

// The cosine and sine are fractions over `scale`.
pub type Direction {
  pub readonly degrees: Degrees,
  pub readonly cos: Ratio,
  pub readonly sin: Ratio,
  pub readonly scale: Ratio,
}
  // The turn is exact, so it doesn't stretch a board or narrow a gap by any amount.
  claim @scale > 0 and @cos * @cos + @sin * @sin == @scale * @scale

// Builds a Pythagorean triple from the half angle. It's within 0.0001 degrees of the angle that's
// asked for, and is exact at 0 and 90.
pub fn Direction.new(degrees: Degrees) -> Direction {
  claim result.degrees == degrees

  half = F64(degrees).to_radians() / 2.0
  m = (half.cos() * 1e6).round().to_int(1, 1_000_000) else panic("the half angle is acute")
  n = (half.sin() * 1e6).round().to_int(0, 1_000_000) else panic("the half angle is acute")
  Direction { degrees, cos: m * m - n * n, sin: 2 * m * n, scale: m * m + n * n }
}

// The directions from 0 degrees, a step apart.
pub fn spaced_by(step: Step) -> List<Direction> {
  claim every i, direction in result { direction.degrees == i * step }
  claim result.size * step >= 180

  List.filled_by(Int(180).ceil_div(step), i => Direction(i * step))
}

// Returns a measured point's `across` and `height`, rounded, for drawing.
pub fn Direction.turn(self, x: F64, y: F64) -> (F64, F64) {
  (cos, sin) = (F64(@cos) / F64(@scale), F64(@sin) / F64(@scale))
  (x * cos + y * sin, y * cos - x * sin)
}

expect spaced_by(50).map(direction => direction.degrees) == [0, 50, 100, 150]
expect spaced_by(180).size == 1 and spaced_by(1).size == 180
expect Direction(0).turn(3.0, 4.0) == (3.0, 4.0)
expect Direction(90).turn(3.0, 4.0) == (4.0, -3.0)

test "every direction is as close to its angle as it says" {
  for direction in spaced_by(1) {
    degrees = F64(direction.sin).atan2(F64(direction.cos)).to_degrees()
    expect (degrees - F64(direction.degrees)).abs() < 0.0001
  }
}
