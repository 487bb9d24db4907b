fn outline(corners: [(Int, Int)]) -> Outline { Outline(corners.map(((x, y)) => Point { x, y })) }

test "corners may run either way round, and may close the outline" {
  edges = outline([(0, 0), (9, 0), (0, 9)]).edges
  expect edges.size == 3
  expect outline([(0, 9), (9, 0), (0, 0)]).edges == edges
  expect outline([(0, 0), (9, 0), (9, 0), (0, 9), (0, 0)]).edges == edges
}

test "a corner may lie on a straight side" {
  expect outline([(0, 0), (4, 0), (9, 0), (0, 9)]).edges.size == 4
}

test "an outline needs an area" {
  expect outline([]) fails :no_area
  expect outline([(1, 1), (1, 1), (1, 1)]) fails :no_area
  expect outline([(0, 0), (2, 2), (5, 5)]) fails :no_area
}

test "a dent that's too deep is reported at its deepest corner" {
  corners = [(0, 0), (40, 1), (90, 0), (90, 90), (70, 69), (60, 80), (50, 60), (0, 90)]
  expect outline(corners) fails :not_convex(Point { x: 50, y: 60 })
}

test "an outline may not cross itself or double back" {
  expect outline([(0, 0), (9, 9), (9, 0), (0, 9)]) fails :not_convex(_)
  expect outline([(0, 10), (-6, -8), (10, 3), (-10, 3), (6, -8)]) fails :not_convex(_)
  expect outline([(0, 0), (9, 0), (4, 0), (9, 0), (0, 9)]) fails :not_convex(_)
}

test "a crossing is refused however small it is, at a corner beside it" {
  expect outline([(0, 0), (1003, 0), (1000, -1), (1000, 1000), (0, 1000)]) fails :not_convex(Point {
    x: 1000,
    y: -1,
  })
}

test "an outline may go round twice only if it's convex" {
  triangle: List<(Int, Int)> = [(0, 0), (90, 0), (0, 90)]
  expect outline(triangle + triangle).is_convex
  expect outline(triangle + [(1, 45)] + triangle) fails :not_convex(_)
}

test "a dent's depth is exact on a long, slanting side" {
  // The straightedge runs through the origin with a slope of 3 in 4.
  ends: List<(Int, Int)> = [(-50_000, -37_500), (50_000, -50_000), (50_000, 37_500)]
  expect is_accepted(ends + [(12, -16)]) and is_accepted(ends + [(0, -25)])
  expect outline(ends + [(11, -17)]) fails :not_convex(Point { x: 11, y: -17 })
  expect outline(ends + [(49_999, -49_999)]) fails :not_convex(Point { x: 49_999, y: -49_999 })
}

// Whether the corners aren't all in a line, and are all on the same side of every step between two.
fn is_convex(corners: [(Int, Int)]) -> Bool {
  var signs = Set<Int>()
  for i, (x, y) in corners {
    (next_x, next_y) = corners[(i + 1) % corners.size]
    for (other_x, other_y) in corners {
      signs.add(((next_x - x) * (other_y - y) - (next_y - y) * (other_x - x)).sign())
    }
  }

  signs.has(1) != signs.has(-1)
}

// Whether the path goes round without passing any point twice. On a grid of 3 by 3, edges can only
// meet at a multiple of a fifth, a sixth, a seventh or an eighth of the way along them.
fn is_simple(corners: [(Int, Int)]) -> Bool {
  [5, 6, 7, 8].all(parts => {
    var seen = Set<(Int, Int)>()
    for i, (x, y) in corners {
      (next_x, next_y) = corners[(i + 1) % corners.size]
      if (next_x, next_y) == (x, y) { continue }
      for part in 0..parts {
        point = (x * parts + (next_x - x) * part, y * parts + (next_y - y) * part)
        if seen.has(point) { return false }
        seen.add(point)
      }
    }

    not seen.is_empty()
  })
}

// Lays a straightedge on each pair of corners that has the whole outline to its left, and looks at
// the corners between them. That finds every dent if the outline is counterclockwise. If it isn't,
// this measures right across it.
fn is_shallow(corners: [(Int, Int)], tenths_per_step: Int) -> Bool {
  for i, (x, y) in corners {
    for count in 1..corners.size {
      (end_x, end_y) = corners[(i + count) % corners.size]
      (dx, dy) = (end_x - x, end_y - y)
      depths = List.filled_by(corners.size, k => {
        (other_x, other_y) = corners[(i + k) % corners.size]
        tenths_per_step * (dx * (other_y - y) - dy * (other_x - x))
      })

      if depths.all(depth => depth >= 0)
          and depths[..count].any(depth => depth * depth > 20 * 20 * (dx * dx + dy * dy)) {
        return false
      }
    }
  }

  true
}

fn is_accepted(corners: [(Int, Int)]) -> Bool {
  _ = outline(corners) catch _ { return false }
  true
}

test "of all paths through up to five points of a small grid, just the right ones are accepted" {
  set_time_limit(120s)
  for count in 1..=5 {
    for path in 0..Int(9).pow(count) {
      corners = List.filled_by(count, i => {
        point = path / Int(9).pow(i) % 9
        (point % 3, point / 3)
      })

      // Every dent is too deep on a grid of 10 mm.
      expect is_accepted(corners.map(((x, y)) => (100 * x, 100 * y))) == is_convex(corners)
      is_one_loop = is_simple(corners)
      for step in [1, 20, 21, 28, 29] {
        has_shallow_dents =
          is_one_loop and (is_shallow(corners, step) or is_shallow(corners.reversed(), step))
        expect is_accepted(corners.map(((x, y)) => (step * x, step * y)))
          == (is_convex(corners) or has_shallow_dents)
      }
    }
  }
}
