// The outline of one cross section, which is convex apart from any shallow dents.
part proofs/outlines

import ./dents { Straightedge }
import ./units { Coordinate }

pub data Point { x: Coordinate, y: Coordinate }
pub data Edge { from: Point, to: Point }

// Twice the signed area of the triangle that the edge makes with the point. It's positive if the
// point is to the left of the edge.
pub fn Edge.side_of(self, point: Point) -> Int {
  claim result == bend(@from, @to, point)

  (@to.x - @from.x) * (point.y - @from.y) - (@to.y - @from.y) * (point.x - @from.x)
}

// The same for claims, which don't rely on `side_of`: positive if a path through the three points
// turns left, negative if it turns right, and zero if they're in a line.
pub spec fn bend(a: Point, b: Point, c: Point) -> Int {
  (a.x * b.y - b.x * a.y) + (b.x * c.y - c.x * b.y) + (c.x * a.y - a.x * c.y)
}

// Whether the point (x / scale, y / scale) is on the edge or to its left.
pub spec fn is_left_of(edge: Edge, x: Int, y: Int, scale: Int) -> Bool {
  (edge.to.x - edge.from.x) * (y - scale * edge.from.y)
    >= (edge.to.y - edge.from.y) * (x - scale * edge.from.x)
}

// The edges are as they were measured, and run counterclockwise. So if it's convex, the wood is
// what's on or to the left of them all.
pub type Outline {
  pub readonly edges: List<Edge>,
  pub readonly is_convex: Bool,
  pub readonly band: List<Straightedge>,
}
  // Each edge begins where the one before it ends, all the way round.
  claim @edges.size > 0 and @edges[@edges.size - 1].to == @edges[0].from
  claim every i in 1..@edges.size { @edges[i - 1].to == @edges[i].from }
  claim every edge in @edges { edge.from != edge.to }

  // It has an area, and `is_convex` says whether it's convex and counterclockwise.
  claim any edge in @edges { bend(edge.from, edge.to, @edges[0].from) > 0 }
  claim @is_convex == every edge in @edges {
    every other in @edges { bend(edge.from, edge.to, other.from) >= 0 }
  }

  // With no dent, the band is the outline itself.
  claim if @is_convex {
    @band == @edges.map(edge => Straightedge { edge, deepest: edge.from })
  }

// The edge from each corner to the next, and from the last to the first, unless it has no length.
pub spec fn edges_around(corners: [Point]) -> [Edge] { first_edges(corners, corners.size) }

spec fn first_edges(corners: [Point], count: Int) -> [Edge] {
  require count <= corners.size

  if count <= 0 { return [] }
  (from, to) = (corners[count - 1], corner_at(corners, count))
  first_edges(corners, count - 1) + if from == to { [] } else { [Edge { from, to }] }
}

// After the last corner comes the first.
spec fn corner_at(corners: [Point], index: Int) -> Point {
  require corners.size > 0, index >= 0

  corners[if index < corners.size { index } else { 0 }]
}

// A convex outline's edges take in nothing beyond its corners. If the line a * x + b * y = c has
// every corner on one side, it has every point (x / scale, y / scale) that's inside the edges on
// that side too.
pub proof fn stays_between_corners(
  outline: Outline,
  x: Int,
  y: Int,
  scale: Int,
  a: Int,
  b: Int,
  c: Int,
) {
  require outline.is_convex, scale > 0
  require every edge in outline.edges { is_left_of(edge, x, y, scale) }
  require every edge in outline.edges { a * edge.from.x + b * edge.from.y <= c }
  claim a * x + b * y <= c * scale

  bound_by_furthest_corner(outline, x, y, scale, a, b, c)
}

pub type OutlineError = no_area | not_convex(near: Point)

// Joins the corners in the order given, which may run either way round. Repeated corners, such as a
// last one that closes the outline, are ignored.
pub fn Outline.new(corners: [Point]) -> Outline {
  // The edges are just those that were measured, and no corner is lost.
  claim if succeeds {
    result.edges == edges_around(corners) or result.edges == edges_around(corners.reversed())
  }

  claim if succeeds {
    every corner in corners {
      any edge in result.edges { edge.from == corner }
    }
  }

  claim if succeeds {
    every edge in result.edges { corners.has(edge.from) }
  }

  var edges = join(corners)
  if edges.sum(edge => edge.side_of(corners[0])) < 0 { edges = join(corners.reversed()) }
  if edges.all(edge => edge.side_of(edges[0].from) <= 0) { fail OutlineError.no_area }
  if edges.all(edge => corners.all(corner => edge.side_of(corner) >= 0)) {
    band = edges.map(edge => Straightedge { edge, deepest: edge.from })
    return Outline { edges, is_convex: true, band }
  }

  if dents.find_crossing(edges) is some(corner) { fail OutlineError.not_convex(corner) }
  band = dents.band_around(edges)
  if band.first_where(side => side.is_too_deep()) is some(side) {
    fail OutlineError.not_convex(side.deepest)
  }

  Outline { edges, is_convex: false, band }
}

fn join(corners: [Point]) -> List<Edge> {
  claim result == edges_around(corners)
  claim if result.size > 0 {
    result[0].from == corners[0] and result[result.size - 1].to == corners[0]
  }

  claim every i in 1..result.size { result[i - 1].to == result[i].from }
  claim every edge in result { edge.from != edge.to and corners.has(edge.from) }
  claim if result.size > 0 {
    every corner in corners {
      any edge in result { edge.from == corner }
    }
  }

  var edges = List<Edge>()
  for i, from in corners {
    // The edges so far lead from the first corner to this one.
    invariant if edges.size > 0 {
      edges[0].from == corners[0] and edges[edges.size - 1].to == corner_at(corners, i)
    }

    invariant every j in 0..i {
      corners[j] == corner_at(corners, i) or any edge in edges { edge.from == corners[j] }
    }

    to = corners[(i + 1) % corners.size]
    if from != to { edges.push(Edge { from, to }) }
  }

  edges
}
