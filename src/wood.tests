import ./models { encloses }
import ./samples { Shape, common_wood, polygon, rectangle }

test "overlapping rectangles share a rectangle" {
  wood = common_wood([rectangle(0, 0, 100, 50), rectangle(40, 20, 200, 200)])
  expect wood.sides.size == 4 and wood.area() == 1800.0
}

test "a corner needn't be on the grid" {
  wood = common_wood([polygon([(0, 0), (3, 0), (0, 2)]), rectangle(0, 0, 1, 9)])
  expect wood.corners().has((1.0, 4.0 / 3.0))
}

test "outlines that are apart, or only touch, share nothing" {
  other = each(rectangle(20, 0, 30, 10), rectangle(10, 0, 20, 10), rectangle(10, 10, 20, 20))
  wood = common_wood([rectangle(0, 0, 10, 10), other, rectangle(0, 0, 30, 30)])
  expect wood.sides.is_empty() and wood.area() == 0.0
}

test "dents cost a strip from their own side, as deep as the deepest of them" {
  notched = polygon([(0, 0), (100, 0), (100, 50), (60, 50), (55, 43), (50, 50), (20, 47), (0, 50)])
  expect Set.of(common_wood([notched]).corners().map(((x, y)) => "{x},{y}"))
    == Set.of(["0,0", "100,0", "100,43", "0,43"])
}

test "dents on opposite sides may leave no wood" {
  zigzag = polygon([(0, 0), (9, 15), (20, 0), (40, 0), (40, 20), (31, 5), (20, 20), (0, 20)])
  expect common_wood([zigzag]).sides.is_empty()
}

test "the largest outlines don't overflow" {
  far = max_coordinate
  rising = polygon([(-far, -far), (far, -far), (far, far - 1)])
  falling = polygon([(-far, -far), (far, -far), (-far, far)])
  expect common_wood([rectangle(-far, -far, far, far), rising, falling]).sides.size == 3
}

test "a point is in the common wood exactly if it's in every outline" (
  first: Shape,
  others: [Shape; 3],
  twist: Bool,
) {
  var outlines = others.map(shape => shape.outline(1))
  outlines.push(first.outline(1))
  if twist { outlines.push(polygon([(-9, -2), (8, -7), (1, 13)])) }
  wood = common_wood(outlines)
  for side in wood.sides {
    corner = side.from
    expect corner.scale > 0 and side.limit.excess(corner) == 0
    expect outlines.all(outline => encloses(outline, corner.x, corner.y, corner.scale))
  }

  for x in -25..=25 {
    for y in -25..=25 {
      expect wood.sides.all(side => side.limit.excess(Corner { x, y, scale: 2 }) <= 0)
        == outlines.all(outline => encloses(outline, x, y, 2))
    }
  }
}
