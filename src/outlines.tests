fn outline(corners: [(Int, Int)]) -> Outline { Outline(corners.map(((x, y)) => Point { x, y })) }

test "corners may run either way round, and may close the outline" {
  edges = outline([(0, 0), (9, 0), (0, 9)]).edges
  expect edges.size == 3
  expect outline([(0, 9), (9, 0), (0, 0)]).edges == edges
  expect outline([(0, 0), (9, 0), (9, 0), (0, 9), (0, 0)]).edges == edges
}

test "a corner may lie on a straight side" {
  expect outline([(0, 0), (4, 0), (9, 0), (0, 9)]).edges.size == 4
}

test "an outline needs an area" {
  expect outline([]) fails :no_area
  expect outline([(1, 1), (1, 1), (1, 1)]) fails :no_area
  expect outline([(0, 0), (2, 2), (5, 5)]) fails :no_area
}

test "a dent is reported at its corner" {
  expect outline([(0, 0), (9, 0), (9, 9), (5, 8), (0, 9)]) fails :not_convex(Point { x: 5, y: 8 })
}

test "an outline may not cross itself or double back" {
  expect outline([(0, 0), (9, 9), (9, 0), (0, 9)]) fails :not_convex(_)
  expect outline([(0, 10), (-6, -8), (10, 3), (-10, 3), (6, -8)]) fails :not_convex(_)
  expect outline([(0, 0), (9, 0), (4, 0), (9, 0), (0, 9)]) fails :not_convex(_)
}
