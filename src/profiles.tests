import ./directions { Degrees }
import ./models { is_wood }
import ./samples { Shape, common_wood, polygon, rectangle }

test "a rectangle keeps its exact size when it's sawn along either side" {
  wood = common_wood([rectangle(10, 20, 110, 70)])
  level = Profile(wood, Direction(0))
  expect level.bottom == 20 and level.rows == List.filled(51, Span { left: 10, right: 110 })
  upright = Profile(wood, Direction(90))
  expect upright.bottom == -110 and upright.rows == List.filled(101, Span { left: 20, right: 70 })
}

test "a slab has the room that both of its faces have" {
  leaning = Profile(common_wood([polygon([(0, 0), (20, 0), (30, 10), (10, 10)])]), Direction(0))
  expect leaning.room(2, 5) == Span { left: 7, right: 22 }
}

test "there are no rows without wood" {
  apart = common_wood([rectangle(0, 0, 1, 1), rectangle(5, 5, 6, 6)])
  expect Profile(apart, Direction(30)).rows.is_empty()
}

test "the rows hold exactly the points that are in every outline" (
  shapes: [Shape; 2],
  degrees: Degrees,
  twist: Bool,
) {
  var outlines = shapes.map(shape => shape.outline(1))
  if twist { outlines.push(polygon([(-9, -2), (8, -7), (1, 13)])) }
  direction = Direction(degrees)
  profile = Profile(common_wood(outlines), direction)
  for height in -18..=18 {
    row = profile.rows.get(height - profile.bottom)
    for across in -18..=18 {
      expect (row is some(span) and span.left <= across <= span.right)
        == is_wood(outlines, direction, across, height)
    }
  }
}
