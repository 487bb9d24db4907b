// The convex outline of one cross section.
import ./units { Coordinate }

pub data Point { x: Coordinate, y: Coordinate }
pub data Edge { from: Point, to: Point }

// Twice the signed area of the triangle that the edge makes with the point. It's positive if the
// point is to the left of the edge.
fn Edge.side_of(self, point: Point) -> Int {
  (@to.x - @from.x) * (point.y - @from.y) - (@to.y - @from.y) * (point.x - @from.x)
}

// The edges run counterclockwise, so the wood is what's on or to the left of them all.
pub type Outline { pub readonly edges: List<Edge> }

pub type OutlineError = no_area | not_convex(near: Point)

// Joins the corners in the order given, which may run either way round. Repeated corners, such as a
// last one that closes the outline, are ignored.
pub fn Outline.new(corners: [Point]) -> Outline {
  var edges = join(corners)
  if edges.all(edge => edge.side_of(corners[0]) == 0) { fail OutlineError.no_area }
  if edges.sum(edge => edge.side_of(corners[0])) < 0 { edges = join(corners.reversed()) }

  // Testing each turn gives a message that points at the dent. Only the second test catches an
  // outline that crosses itself, as a star does.
  for i, edge in edges {
    if edge.side_of(edges[(i + 1) % edges.size].to) < 0 { fail OutlineError.not_convex(edge.to) }
  }

  for edge in edges {
    if corners.any(corner => edge.side_of(corner) < 0) { fail OutlineError.not_convex(edge.to) }
  }

  Outline { edges }
}

fn join(corners: [Point]) -> List<Edge> {
  var edges = List<Edge>()
  for i, from in corners {
    to = corners[(i + 1) % corners.size]
    if from != to { edges.push(Edge { from, to }) }
  }

  edges
}
