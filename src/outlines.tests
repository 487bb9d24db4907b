fn outline(corners: [(Int, Int)]) -> Outline { Outline(corners.map(((x, y)) => Point { x, y })) }

test "corners may run either way round, and may close the outline" {
  edges = outline([(0, 0), (9, 0), (0, 9)]).edges
  expect edges.size == 3
  expect outline([(0, 9), (9, 0), (0, 0)]).edges == edges
  expect outline([(0, 0), (9, 0), (9, 0), (0, 9), (0, 0)]).edges == edges
}

test "a corner may lie on a straight side" {
  expect outline([(0, 0), (4, 0), (9, 0), (0, 9)]).edges.size == 4
}

test "an outline needs an area" {
  expect outline([]) fails :no_area
  expect outline([(1, 1), (1, 1), (1, 1)]) fails :no_area
  expect outline([(0, 0), (2, 2), (5, 5)]) fails :no_area
}

test "a dent is reported at its corner" {
  expect outline([(0, 0), (9, 0), (9, 9), (5, 8), (0, 9)]) fails :not_convex(Point { x: 5, y: 8 })
}

test "an outline may not cross itself or double back" {
  expect outline([(0, 0), (9, 9), (9, 0), (0, 9)]) fails :not_convex(_)
  expect outline([(0, 10), (-6, -8), (10, 3), (-10, 3), (6, -8)]) fails :not_convex(_)
  expect outline([(0, 0), (9, 0), (4, 0), (9, 0), (0, 9)]) fails :not_convex(_)
}

// Whether the corners aren't all in a line, and are all on the same side of every step between two.
fn is_convex(corners: [(Int, Int)]) -> Bool {
  var signs = Set<Int>()
  for i, (x, y) in corners {
    (next_x, next_y) = corners[(i + 1) % corners.size]
    for (other_x, other_y) in corners {
      signs.add(((next_x - x) * (other_y - y) - (next_y - y) * (other_x - x)).sign())
    }
  }

  signs.has(1) != signs.has(-1)
}

fn is_accepted(corners: [(Int, Int)]) -> Bool {
  _ = outline(corners) catch _ { return false }
  true
}

test "of all paths through up to five points of a small grid, just the convex ones are accepted" {
  for count in 1..=5 {
    for path in 0..Int(9).pow(count) {
      corners = List.filled_by(count, i => {
        point = path / Int(9).pow(i) % 9
        (point % 3, point / 3)
      })

      expect is_accepted(corners) == is_convex(corners)
    }
  }
}
