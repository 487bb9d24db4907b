// The steps that show that an outline's edges take in nothing beyond its corners.
part of outlines

// How far out the point is in the direction (a, b).
spec fn reach(point: Point, a: Int, b: Int) -> Int { a * point.x + b * point.y }

proof fn bound_by_furthest_corner(
  outline: Outline,
  x: Int,
  y: Int,
  scale: Int,
  a: Int,
  b: Int,
  c: Int,
) {
  require outline.is_convex, scale > 0
  require every edge in outline.edges { is_left_of(edge, x, y, scale) }
  require every edge in outline.edges { reach(edge.from, a, b) <= c }
  claim a * x + b * y <= c * scale

  edges = outline.edges
  if a == 0 and b == 0 { return }

  // Some triangle of corners has an area, so the corners don't all reach equally far.
  top = furthest(edges, a, b)
  if edges.find_where(edge => bend(edge.from, edge.to, edges[0].from) > 0) is some(wide) {
    triangle_is_not_flat(edges[wide].from, edges[wide].to, edges[0].from, a, b)

    // So there's a furthest corner, v, from which the outline falls away.
    at = falling_edge(edges, a, b, top)
    before = if at > 0 { at - 1 } else { edges.size - 1 }
    next = if at + 1 < edges.size { at + 1 } else { 0 }
    (u, v, w) = (edges[before].from, edges[at].from, edges[at].to)
    prove edges[before].to == v and edges[next].from == w

    // The outline turns left there, or else it would have no area.
    if bend(u, v, w) == 0 {
      folds_flat(u, v, w, edges[wide].from, a, b)
      folds_flat(u, v, w, edges[wide].to, a, b)
      folds_flat(u, v, w, edges[0].from, a, b)
      in_one_line(v, w, edges[wide].from, edges[wide].to, edges[0].from)
      prove false
    }

    corner_bounds(edges[before], edges[at], x, y, scale, a, b)
  }
}

// An edge that begins as far as any does in the direction (a, b).
spec fn furthest(edges: [Edge], a: Int, b: Int) -> Int {
  require edges.size > 0
  claim 0 <= result < edges.size
  claim every edge in edges { reach(edge.from, a, b) <= reach(edges[result].from, a, b) }

  last = edges.size - 1
  if last == 0 { return 0 }
  other = furthest(edges[..last], a, b)
  if reach(edges[last].from, a, b) > reach(edges[other].from, a, b) { last } else { other }
}

// An edge that begins as far out as the one at `top` does, and ends less far out.
spec fn falling_edge(edges: [Edge], a: Int, b: Int, top: Int) -> Int {
  require 0 <= top < edges.size
  require edges[edges.size - 1].to == edges[0].from
  require every i in 1..edges.size { edges[i - 1].to == edges[i].from }
  require every edge in edges { reach(edge.from, a, b) <= reach(edges[top].from, a, b) }
  require any edge in edges { reach(edge.from, a, b) < reach(edges[top].from, a, b) }
  claim 0 <= result < edges.size
  claim reach(edges[result].from, a, b) == reach(edges[top].from, a, b)
  claim reach(edges[result].to, a, b) < reach(edges[top].from, a, b)

  most = reach(edges[top].from, a, b)
  found = edges.find_where(edge => reach(edge.from, a, b) == most and reach(edge.to, a, b) < most)
  if found is none {
    prove every i in top..edges.size { reach(edges[i].from, a, b) == most }
    prove reach(edges[edges.size - 1].from, a, b) == most
    prove every i in 0..edges.size { reach(edges[i].from, a, b) == most }
  }

  found else 0
}

proof fn triangle_is_not_flat(p: Point, q: Point, r: Point, a: Int, b: Int) {
  require bend(p, q, r) > 0, a != 0 or b != 0
  claim reach(p, a, b) != reach(q, a, b) or reach(p, a, b) != reach(r, a, b)

  (to_q, to_r) = (reach(q, a, b) - reach(p, a, b), reach(r, a, b) - reach(p, a, b))
  prove a * bend(p, q, r) == to_q * (r.y - p.y) - to_r * (q.y - p.y)
  prove b * bend(p, q, r) == to_r * (q.x - p.x) - to_q * (r.x - p.x)
}

// If a path doubles straight back at v, only a point in line with it is left of both edges.
proof fn folds_flat(u: Point, v: Point, w: Point, point: Point, a: Int, b: Int) {
  require u != v, bend(u, v, w) == 0
  require reach(u, a, b) <= reach(v, a, b), reach(w, a, b) < reach(v, a, b)
  require bend(u, v, point) >= 0, bend(v, w, point) >= 0
  claim bend(v, w, point) == 0

  (rise, fall) = (reach(v, a, b) - reach(u, a, b), reach(v, a, b) - reach(w, a, b))
  prove fall * (v.x - u.x) + rise * (w.x - v.x) == -b * bend(u, v, w)
  prove fall * (v.y - u.y) + rise * (w.y - v.y) == a * bend(u, v, w)
  prove rise > 0
  prove fall * bend(u, v, point) + rise * bend(v, w, point)
    == (reach(v, a, b) - reach(point, a, b)) * bend(u, v, w)
}

proof fn in_one_line(v: Point, w: Point, p: Point, q: Point, r: Point) {
  require v != w, bend(v, w, p) == 0, bend(v, w, q) == 0, bend(v, w, r) == 0
  claim bend(p, q, r) == 0

  prove (w.x - v.x) * bend(p, q, r)
    == (q.x - p.x) * (bend(v, w, r) - bend(v, w, p)) - (r.x - p.x) * (bend(v, w, q) - bend(v, w, p))
  prove (w.y - v.y) * bend(p, q, r)
    == (q.y - p.y) * (bend(v, w, r) - bend(v, w, p)) - (r.y - p.y) * (bend(v, w, q) - bend(v, w, p))
}

// Nothing that's left of both edges reaches further than the corner between them.
proof fn corner_bounds(first: Edge, second: Edge, x: Int, y: Int, scale: Int, a: Int, b: Int) {
  require first.to == second.from, bend(first.from, first.to, second.to) > 0
  require reach(first.from, a, b) <= reach(first.to, a, b),
    reach(second.to, a, b) <= reach(first.to, a, b)
  require is_left_of(first, x, y, scale), is_left_of(second, x, y, scale)
  claim a * x + b * y <= reach(first.to, a, b) * scale

  (u, v, w) = (first.from, first.to, second.to)
  (rise, fall) = (reach(v, a, b) - reach(u, a, b), reach(v, a, b) - reach(w, a, b))
  inside_first = (v.x - u.x) * (y - scale * u.y) - (v.y - u.y) * (x - scale * u.x)
  inside_second = (w.x - v.x) * (y - scale * v.y) - (w.y - v.y) * (x - scale * v.x)
  prove fall * inside_first + rise * inside_second
    == (reach(v, a, b) * scale - a * x - b * y) * bend(u, v, w)
  mul_nonnegative(rise, inside_second)
}
