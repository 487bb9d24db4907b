import ./directions { Degrees, Direction }
import ./outlines { Outline }
import ./pieces { Mill }
import ./prices { Price }
import ./runs { Stock }
import ./samples { Shape, UpTo, common_wood, log_of, polygon, rectangle }

fn piece_of(outline: Outline, thickness: Int, width: Int, kerf: Kerf, degrees: Degrees) -> Piece {
  price = Price { thickness, width, min_length: 1, cents_per_meter: 100 }
  mill = Mill { prices: [price], kerf, directions: [Direction(degrees)] }
  pieces.saw(log_of([(0, outline), (10_000, outline)]), mill, 0, 10_000, common_wood([outline]))
}

test "boards are numbered boxes in the dotted wood" {
  piece = piece_of(polygon([(0, 0), (1200, 0), (900, 330), (300, 330)]), 150, 280, 30, 0)
  expect draw(piece, 30) == """
                   +---------------+--------------+
                   |               |              |
                 ..|       1       |      2       |..
               ....|               |              |....
              .....|               |              |......
            +------+-------+-------+-------+------+-------+
          ..|              |               |              |.
        ....|      3       |       4       |      5       |...
      ......|              |               |              |.....
            +--------------+---------------+--------------+

    """
}

test "any piece with a board can be drawn, within a terminal" (
  shape: Shape,
  degrees: Degrees,
  size: (UpTo<30>, UpTo<30>),
  kerf: Kerf,
) {
  piece = piece_of(shape.outline(10), 10 + size.0, 10 + size.1, kerf, degrees)
  lines = draw(piece, kerf).lines().map(line => line.size)
  expect lines.size <= 33 and lines.all(width => width <= 65)
}

// Boards are 150 by 280, and can be had from either end of the log, but not from its whole length.
fn docked_piece(near: Outline, far: Outline, kerf: Kerf, degrees: Degrees) -> Piece {
  price = Price { thickness: 150, width: 280, min_length: 1, cents_per_meter: 100 }
  mill = Mill { prices: [price], kerf, directions: [Direction(degrees)], stock: Stock([1000], 0) }
  log = log_of([(0, near), (1000, near), (1001, far), (2001, far)])
  pieces.saw(log, mill, 0, 2001, common_wood([near, far]))
}

test "a short board may reach outside the dotted wood" {
  piece = docked_piece(rectangle(0, 0, 1100, 200), rectangle(700, 100, 1200, 330), 30, 0)
  expect draw(piece, 30) == """
                                              +-----------------+
                                              |                 |
                                              |        1        |
                                              |                 |
                                              |                 |
    +-----------------+-----------------+-----+------------+----+
    |                 |                 |                  |....
    |                 |                 |                  |....
    |        2        |        3        |        4         |
    |                 |                 |                  |
    |                 |                 |                  |
    +-----------------+-----------------+------------------+

    """
}

test "boards are drawn within a terminal, however little wood the sections share" (
  shape: Shape,
  corner: (UpTo<30>, UpTo<30>),
  degrees: Degrees,
  kerf: Kerf,
) {
  (left, bottom) = (40 * corner.0 - 900, 40 * corner.1 - 900)
  far = rectangle(left, bottom, left + 400, bottom + 400)
  lines =
    draw(docked_piece(shape.outline(40), far, kerf, degrees), kerf).lines().map(line => line.size)
  expect lines.size <= 33 and lines.all(width => width <= 65)
}
