// How far the wood reaches left and right at each height of the turned log.
import ./directions { Direction }
import ./wood { Corner, Wood }

// Both ends are in the wood. Near a tip there may be no whole tenth in it, and then left > right.
pub data Span { left: Int, right: Int }

pub fn Span.width(self) -> Int { @right - @left }

// There's a row for each tenth of a millimeter, from the height `bottom` up.
pub type Profile { pub readonly bottom: Int, pub readonly rows: List<Span> }

pub fn Profile.new(wood: Wood, direction: Direction) -> Profile {
  heights = corner_heights(wood, direction)
  (bottom, size) = rows_within(heights)

  // Every row meets one side on its right and one on its left, so each of these is overwritten.
  var rows = List.filled(size, Span { left: 0, right: 0 })
  for i, side in wood.sides {
    (from, to) = (heights[i], heights[(i + 1) % heights.size])

    // In the turned log, the side's limit is a * across + b * height <= c.
    a = side.limit.a * direction.cos + side.limit.b * direction.sin
    b = side.limit.b * direction.cos - side.limit.a * direction.sin
    c = i128(side.limit.c) * direction.scale
    if a > 0 {
      follow(a, b, c, from.ceiling, to.floor, (height, reach) => {
        rows[height - bottom].right = reach
      })
    } else if a < 0 {
      follow(-a, b, c, to.ceiling, from.floor, (height, reach) => {
        rows[height - bottom].left = -reach
      })
    }
  }

  Profile { bottom, rows }
}

// Visits each height from `low` to `high`, with (c - b * height) / a rounded down. Dividing is
// slow, so it carries the remainder from one height to the next.
inline fn follow(a: Int, b: Int, c: i128, low: Int, high: Int, visit: fn(Int, Int)) {
  if low > high { return }
  first = c - i128(b) * low
  var reach = Int(first.floor_div(a)), remainder = Int(first - i128(reach) * a)
  (step, step_remainder) = ((-b).floor_div(a), (-b).floor_mod(a))
  for height in low..=high {
    visit(height, reach)
    carry = Int(remainder + step_remainder >= a)
    reach += step + carry
    remainder += step_remainder - carry * a
  }
}

// The span that's in the wood at every height of a slab. The wood is convex, so it's narrowest at
// one of the slab's two faces.
pub fn Profile.room(self, row: Int, thickness: Int) -> Span {
  (lower, upper) = (@rows[row], @rows[row + thickness])
  Span { left: max(lower.left, upper.left), right: min(lower.right, upper.right) }
}

// The bottom and the count of rows that take in the profile of each of these woods.
pub fn rows_around(woods: [read Wood], direction: Direction) -> (Int, Size) {
  rows_within(woods.flat_map(wood => corner_heights(wood, direction)))
}

// The bottom and the count of the rows from the lowest of the heights to the highest.
fn rows_within(heights: [Height]) -> (Int, Size) {
  bottom = heights.map(height => height.ceiling).min() else return (0, 0)
  top = heights.map(height => height.floor).max() else panic("there's a corner")
  (bottom, top - bottom + 1)
}

data Height { floor: Int, ceiling: Int }

fn corner_heights(wood: Wood, direction: Direction) -> List<Height> {
  wood.sides.map(side => height_of(side.from, direction))
}

fn height_of(corner: Corner, direction: Direction) -> Height {
  height = i128(corner.y) * direction.cos - i128(corner.x) * direction.sin
  scale = i128(corner.scale) * direction.scale
  Height { floor: Int(height.floor_div(scale)), ceiling: -Int((-height).floor_div(scale)) }
}
