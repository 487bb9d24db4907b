import ./directions { Degrees, Direction }
import ./outlines { Outline }
import ./pieces { Mill }
import ./prices { Price }
import ./samples { Shape, common_wood, log_of, polygon }

fn piece_of(outline: Outline, thickness: Int, width: Int, kerf: Kerf, degrees: Degrees) -> Piece {
  price = Price { thickness, width, min_length: 1, cents_per_meter: 100 }
  mill = Mill { prices: [price], kerf, directions: [Direction(degrees)] }
  pieces.saw(log_of([(0, outline), (10_000, outline)]), mill, 0, 10_000, common_wood([outline]))
}

test "boards are numbered boxes in the dotted wood" {
  piece = piece_of(polygon([(0, 0), (1200, 0), (900, 330), (300, 330)]), 150, 280, 30, 0)
  expect draw(piece, 30) == """
                   +---------------+--------------+
                   |               |              |
                 ..|       1       |      2       |..
               ....|               |              |....
              .....|               |              |......
            +------+-------+-------+-------+------+-------+
          ..|              |               |              |.
        ....|      3       |       4       |      5       |...
      ......|              |               |              |.....
            +--------------+---------------+--------------+

    """
}

type Small = Int where 0 <= it <= 30

test "any piece with a board can be drawn, within a terminal" (
  shape: Shape,
  degrees: Degrees,
  size: (Small, Small),
  kerf: Kerf,
) {
  piece = piece_of(shape.outline(10), 10 + size.0, 10 + size.1, kerf, degrees)
  lines = draw(piece, kerf).lines().map(line => line.size)
  expect lines.size <= 33 and lines.all(width => width <= 65)
}
