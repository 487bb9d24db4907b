import ./runs { Run }
import ./samples { polygon, rectangle }

fn one_board(left: Int, bottom: Int, run: Run = Run.whole(0, 100)) -> Slab {
  Slab { bottom, thickness: 20, run, boards: [Board { left, width: 100, value: 1 }] }
}

test "a board may touch the outline, but not pass it by a tenth" {
  outline = rectangle(0, 0, 100, 20)
  (left, bottom) = (each(-1, 0, 1), each(-1, 0, 1))
  expect fits(outline, Direction(0), one_board(left, bottom)) == (left == 0 and bottom == 0)
}

test "a board is placed in the turned log" {
  upright = rectangle(0, 0, 20, 100)
  expect fits(upright, Direction(90), one_board(0, -20))
  expect not fits(upright, Direction(90), one_board(0, 0))
  expect not fits(upright, Direction(89), one_board(0, -20))
}

test "a board may touch a dent, but not reach into it or lie in it" {
  notched = [(0, 0), (100, 0), (100, 40), (55, 40), (50, 20), (45, 40), (0, 40)]
  bottom = each(0, 1)
  expect fits(polygon(notched), Direction(0), one_board(0, bottom)) == (bottom == 0)
  upright = polygon(notched.map(((x, y)) => (-y, x)))
  expect fits(upright, Direction(90), one_board(0, bottom)) == (bottom == 0)

  hollowed =
    polygon([(-9, -9), (109, -9), (109, 20), (100, 20), (100, 0), (0, 0), (0, 20), (-9, 20)])
  expect not fits(hollowed, Direction(0), one_board(0, 0))
}

test "a thin section counts until a board ends at or before its neighbor" {
  (wide, thin) = (rectangle(0, 0, 100, 20), rectangle(0, 0, 99, 20))
  sections =
    List.filled_by(5, i => Section { position: 100 * i, outline: if i == 2 { thin } else { wide } })
  for run in [Run.whole(0, 100), Run.whole(300, 400)] {
    expect check(sections, Direction(0), one_board(0, 0, run))
  }

  (from, to) = each((0, 101), (0, 200), (0, 400), (150, 160), (200, 400), (299, 400))
  expect not check(sections, Direction(0), one_board(0, 0, Run.whole(from, to)))
}
