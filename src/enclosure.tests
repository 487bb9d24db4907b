fn path_through(corners: [(Int, Int)]) -> List<Segment> {
  spots = corners.map(((x, y)) => Spot { x, y })
  List.filled_by(spots.size, i => Segment { from: spots[i], to: spots[(i + 1) % spots.size] })
}

// It has a notch with a slanting side on top, and a slot that runs under the surface on the right.
const dented: List<(Int, Int)> = [
  (0, 0),
  (8, 0),
  (8, 2),
  (6, 2),
  (6, 5),
  (7, 5),
  (7, 3),
  (8, 3),
  (8, 7),
  (4, 7),
  (4, 4),
  (1, 7),
  (0, 7),
]

// The unit squares that are wholly inside it, from the top down.
const squares: List<Text> = [
  "#...####",
  "##..####",
  "###.##.#",
  "######.#",
  "######..",
  "########",
  "########",
]

fn is_solid(x: Int, y: Int) -> Bool { squares.get(6 - y)?.get(x) == '#' }

test "a path surrounds a rectangle just if every square of it is inside, whichever way it runs" {
  path = path_through(each(dented, dented.reversed()))
  for left in -1..=8 {
    for bottom in -1..=7 {
      for right in left + 1..=9 {
        var is_inside = true
        for top in bottom + 1..=8 {
          for x in left..right { is_inside = is_inside and is_solid(x, top - 1) }
          expect surrounds(path, Rectangle { left, bottom, right, top }) == is_inside
        }
      }
    }
  }
}
