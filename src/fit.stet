// Checks boards against the measured outlines themselves. It shares no geometry with the search, so
// a slip there can't hide here.
import ./directions { Direction }
import ./edging { Board }
import ./enclosure { Rectangle, Segment, Spot }
import ./logs { Section }
import ./outlines { Edge, Outline, Point }
import ./slabs { Slab }

// Whether the point (across / parts, height / parts) of the turned log is on the wood's side of
// the edge. With `parts`, claims cover the points between those of the grid too.
pub spec fn is_within(
  edge: Edge,
  direction: Direction,
  across: Int,
  height: Int,
  parts: Int,
) -> Bool {
  x = across * direction.cos - height * direction.sin
  y = across * direction.sin + height * direction.cos
  outlines.is_left_of(edge, x, y, direction.scale * parts)
}

// A convex outline has the board's corners inside all of its edges. One with dents goes round every
// point of the board.
pub spec fn holds_board(outline: Outline, direction: Direction, slab: Slab, board: Board) -> Bool {
  if not outline.is_convex {
    return enclosure.winds_round(
      turned_edges(outline, direction),
      left: board.left * direction.scale,
      bottom: slab.bottom * direction.scale,
      right: (board.left + board.width) * direction.scale,
      top: (slab.bottom + slab.thickness) * direction.scale,
    )
  }

  every edge in outline.edges {
    is_within(edge, direction, board.left, slab.bottom, 1)
      and is_within(edge, direction, board.left + board.width, slab.bottom, 1)
      and is_within(edge, direction, board.left, slab.bottom + slab.thickness, 1)
      and is_within(edge, direction, board.left + board.width, slab.bottom + slab.thickness, 1)
  }
}

pub spec fn holds_slab(outline: Outline, direction: Direction, slab: Slab) -> Bool {
  every board in slab.boards { holds_board(outline, direction, slab, board) }
}

// A convex outline that holds a board's four corners holds every point of it.
pub proof fn corners_are_enough(
  outline: Outline,
  direction: Direction,
  slab: Slab,
  board: Board,
  across: Int,
  height: Int,
  parts: Int,
) {
  require outline.is_convex, holds_board(outline, direction, slab, board), parts > 0
  require board.left * parts <= across <= (board.left + board.width) * parts
  require slab.bottom * parts <= height <= (slab.bottom + slab.thickness) * parts
  claim every edge in outline.edges { is_within(edge, direction, across, height, parts) } by {
    // Along a line, the distance past an edge is greatest at one end, so some corner is the worst.
    a = (edge.to.y - edge.from.y) * direction.cos - (edge.to.x - edge.from.x) * direction.sin
    b = (edge.from.y - edge.to.y) * direction.sin - (edge.to.x - edge.from.x) * direction.cos
    worst_across = if a >= 0 { board.left + board.width } else { board.left }
    worst_height = if b >= 0 { slab.bottom + slab.thickness } else { slab.bottom }

    // The worst corner is inside the edge, and the point is no further out than that corner.
    prove is_within(edge, direction, worst_across, worst_height, 1)
    prove a * across <= a * worst_across * parts
    prove b * height <= b * worst_height * parts
  }
}

// Whether the slab's boards are inside each section along its run, and inside the sections at both
// ends of every gap that the run enters, however briefly.
pub spec fn stays_inside(sections: [Section], direction: Direction, slab: Slab) -> Bool {
  (from, to) = (slab.run.from, slab.run.to)
  every i in 0..sections.size {
    is_along = from <= sections[i].position <= to
    ends_gap = i > 0 and sections[i - 1].position < to and from < sections[i].position
    begins_gap =
      i + 1 < sections.size and sections[i].position < to and from < sections[i + 1].position
    if is_along or ends_gap or begins_gap { holds_slab(sections[i].outline, direction, slab) }
  }
}

pub fn check(sections: [Section], direction: Direction, slab: Slab) -> Bool {
  claim if result { stays_inside(sections, direction, slab) }

  (from, to) = (slab.run.from, slab.run.to)
  for i, section in sections {
    is_before =
      section.position < from and (i + 1 == sections.size or sections[i + 1].position <= from)
    is_after = section.position > to and (i == 0 or sections[i - 1].position >= to)
    if not is_before and not is_after and not fits(section.outline, direction, slab) {
      return false
    }
  }

  true
}

fn fits(outline: Outline, direction: Direction, slab: Slab) -> Bool {
  claim if result { holds_slab(outline, direction, slab) }
  claim if outline.is_convex { result == holds_slab(outline, direction, slab) }

  if not outline.is_convex { return fits_dented(outline, direction, slab) }
  slab.boards.all(board => outline.edges.all(edge => {
    clears(edge, direction, board.left, slab.bottom)
      and clears(edge, direction, board.right(), slab.bottom)
      and clears(edge, direction, board.left, slab.top())
      and clears(edge, direction, board.right(), slab.top())
  }))
}

fn clears(edge: Edge, direction: Direction, across: Int, height: Int) -> Bool {
  claim result == is_within(edge, direction, across, height, 1)

  x = i128(across) * direction.cos
    - i128(height) * direction.sin
    - i128(direction.scale) * edge.from.x
  y = i128(across) * direction.sin
    + i128(height) * direction.cos
    - i128(direction.scale) * edge.from.y
  y * (edge.to.x - edge.from.x) >= x * (edge.to.y - edge.from.y)
}

// A board may be to the right of a dent's edge, far from the dent, and still be inside the outline.
fn fits_dented(outline: Outline, direction: Direction, slab: Slab) -> Bool {
  require not outline.is_convex
  claim if result { holds_slab(outline, direction, slab) }

  path = turned_edges(outline, direction)
  slab.boards.all(board => enclosure.surrounds(path, Rectangle {
    left: board.left * direction.scale,
    bottom: slab.bottom * direction.scale,
    right: board.right() * direction.scale,
    top: slab.top() * direction.scale,
  }))
}

fn turned_edges(outline: Outline, direction: Direction) -> List<Segment> {
  claim result.size == outline.edges.size
  claim every i, edge in outline.edges {
    result[i].from == turned(edge.from, direction) and result[i].to == turned(edge.to, direction)
  }

  outline.edges.map(edge => Segment {
    from: turned(edge.from, direction),
    to: turned(edge.to, direction),
  })
}

// The point's `across` and `height`, each times the direction's scale.
fn turned(point: Point, direction: Direction) -> Spot {
  // Turning it back, as `is_within` does, gives the point that was measured.
  claim result.x * direction.cos - result.y * direction.sin
    == point.x * direction.scale * direction.scale
  claim result.x * direction.sin + result.y * direction.cos
    == point.y * direction.scale * direction.scale

  Spot {
    x: point.x * direction.cos + point.y * direction.sin,
    y: point.y * direction.cos - point.x * direction.sin,
  }
}
