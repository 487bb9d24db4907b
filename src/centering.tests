// These tests also use the helpers in slabbing.tests.
import ./directions { Degrees }
import ./edging { Board }
import ./models { expect_centered, is_wood, model_edging, wood_across }
import ./outlines { Outline }
import ./samples { Shape, UpTo, polygon, rectangle }

test "a slab that's centered gets the widest boards that then fit, if they're worth the same" {
  diamond = polygon([(-100, 0), (0, -100), (100, 0), (0, 100)])
  offers = [100, 110].map(width => Offer { thickness: 80, width, value: 2 })
  expect saw(diamond, offers, 3) == [
    Slab {
      bottom: -40,
      thickness: 80,
      run: meter,
      boards: [Board { left: -55, width: 110, value: 2 }],
    },
  ]
}

// The points across the log that are in the wood at both faces of a slab, from left to right.
fn model_room(outline: Outline, direction: Direction, bottom: Int, top: Int) -> List<Int> {
  wood_across([outline], direction, bottom)
    .filter(across => is_wood([outline], direction, across, top))
}

test "each slab has the widest boards of its value, and spare wood is shared evenly" (
  shape: Shape,
  degrees: Degrees,
  sizes: [(UpTo<2>, UpTo<7>, UpTo<2>); 4],
  kerf: UpTo<7>,
) {
  (outline, direction) = (shape.outline(2), Direction(degrees))
  offers = sizes.map(((t, w, value)) => Offer {
    thickness: 10 + t / 2 * 7,
    width: 10 + 2 * w,
    value: 1 + value,
  })

  slabs = saw_turned([outline], direction, offers, kerf)
  for slab in slabs {
    room = model_room(outline, direction, slab.bottom, slab.top())
    same_thickness = offers.filter(offer => offer.thickness == slab.thickness)
    expect (slab.value(), slab.boards.map(board => Int(board.width)))
      == model_edging(same_thickness, room.size - 1, kerf)
    spare_left = slab.boards[0].left - room[0]
    spare_right = room[room.size - 1] - slab.boards[slab.boards.size - 1].right()
    expect 0 <= spare_right - spare_left <= 1
  }

  if slabs.is_empty() { return }
  expect_centered(lift => slabs.all(slab => {
    model_room(outline, direction, slab.bottom + lift, slab.top() + lift).size
      > slab.boards[slab.boards.size - 1].right() - slab.boards[0].left
  }))
}

test "spare wood is measured along each slab's own stretch" {
  expect saw_stretches([rectangle(0, 0, 100, 40), rectangle(0, 23, 100, 53)]) == [(28, 1), (5, 0)]
}

test "a slab that's centered into a better stretch is centered again in that one" {
  expect saw_stretches([rectangle(0, 8, 100, 38), rectangle(0, 0, 100, 40)]) == [(13, 0)]
}
