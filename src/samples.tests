// Makes outlines and logs for the tests of several modules. Distances are in tenths of a
// millimeter.
import ./logs { MeasuredLog }
import ./outlines { Outline, Point }
import ./units { mm }
import ./wood { Wood }

// A small number for a test to generate.
pub type UpTo<limit> = Int where 0 <= it <= limit

pub fn polygon(corners: [(Int, Int)]) -> Outline {
  Outline(corners.map(((x, y)) => Point { x, y })) catch _ { panic("a sample must be accepted") }
}

pub fn rectangle(left: Int, bottom: Int, right: Int, top: Int) -> Outline {
  polygon([(left, bottom), (right, bottom), (right, top), (left, top)])
}

pub fn common_wood(outlines: [Outline]) -> Wood {
  var wood = Wood.everywhere()
  for outline in outlines { wood.keep_inside(outline) }
  wood
}

// Each section is a position and an outline.
pub fn log_of(sections: [(Int, Outline)]) -> MeasuredLog {
  lines = sections.map(((position, outline)) => {
    corners = outline.edges.map(edge => "{mm(edge.from.x)},{mm(edge.from.y)}")
    "{mm(position)}: {corners.join(" ")}"
  })

  logs.parse(lines.join("\n")) catch _ { panic("a sample must be accepted") }
}

// A log whose sections are each 1 more than their gap beyond the one before.
pub fn short_log(sections: [(UpTo<7>, Shape)], step: Int) -> MeasuredLog {
  var placed = List<(Int, Outline)>(), position = 0
  for (gap, shape) in sections {
    position += 1 + gap
    placed.push((position, shape.outline(step)))
  }

  log_of(placed)
}

// A square around the origin, with each side moved in and each corner cut off by some steps. Few
// values are used, so that generated shapes often share corners and sides.
pub data Shape { insets: [UpTo<4>; 4], cuts: [UpTo<4>; 8] }

// The outline is at most 24 steps across.
pub fn Shape.outline(self, step: Int) -> Outline {
  (left, bottom) = (2 * @insets[0] - 12, 2 * @insets[1] - 12)
  (right, top) = (12 - 2 * @insets[2], 12 - 2 * @insets[3])
  corners = [
    (left, bottom + @cuts[0]),
    (left + @cuts[1], bottom),
    (right - @cuts[2], bottom),
    (right, bottom + @cuts[3]),
    (right, top - @cuts[4]),
    (right - @cuts[5], top),
    (left + @cuts[6], top),
    (left, top - @cuts[7]),
  ]

  polygon(corners.map(((x, y)) => (x * step, y * step)))
}
