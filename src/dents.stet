// Finds the dents of an outline that isn't convex, and any place where it runs into itself.
import ./outlines { Edge, Point }
import ./units { tenths_per_mm }

const max_depth = 2 * tenths_per_mm

// A side of a band that's stretched round an outline, and the deepest corner of the dent that it
// spans. If there's no dent, that corner is on the side itself.
pub data Straightedge { edge: Edge, deepest: Point }

pub fn Straightedge.is_too_deep(self) -> Bool {
  // This is the depth times the edge's length.
  product = i128(@edge.side_of(@deepest))
  (dx, dy) = (@edge.to.x - @edge.from.x, @edge.to.y - @edge.from.y)
  product * product > max_depth * max_depth * (dx * dx + dy * dy)
}

// The edges must run counterclockwise without meeting, so that they touch the band in its order.
pub fn band_around(edges: [Edge]) -> List<Straightedge> {
  corners = edges.map(edge => edge.from)
  order = List.filled_by(corners.size, i => i).sorted_by(i => (corners[i].x, corners[i].y))
  touched = half_band(corners, order) + half_band(corners, order.reversed())
  List.filled_by(touched.size, i => {
    (first, last) = (touched[i], touched[(i + 1) % touched.size])
    edge = Edge { from: corners[first], to: corners[last] }
    spanned = List.filled_by(
      (last - first).floor_mod(corners.size),
      count => corners[(first + count) % corners.size],
    )

    deepest = spanned.max_by(corner => edge.side_of(corner)) else panic("a side has two ends")
    Straightedge { edge, deepest }
  })
}

// The indexes of the corners where the band turns, on its way from the first in the order to just
// before the last.
fn half_band(corners: [Point], order: [Int]) -> List<Int> {
  var kept = List<Int>()
  for next in order {
    while kept.last_items(2) is [from, to]
        and Edge { from: corners[from], to: corners[to] }.side_of(corners[next]) <= 0 {
      kept.truncate(kept.size - 1)
    }

    kept.push(next)
  }

  kept.truncate(kept.size - 1)
  kept
}

// A corner at a place where the outline crosses itself, touches itself or doubles back. It goes
// from left to right, and only compares edges that overlap in x.
pub fn find_crossing(edges: [Edge]) -> Point? {
  order = List.filled_by(edges.size, i => i).sorted_by(i => left(edges[i]))
  for at, i in order {
    first = edges[i]
    for j in order[at + 1..] {
      second = edges[j]
      if left(second) > right(first) { break }

      // A corner may only be on the edge that it begins, and the one before that.
      if j != (i + 1) % edges.size and is_on(second.from, first) { return second.from }
      if i != (j + 1) % edges.size and is_on(first.from, second) { return first.from }
      if straddles(first, second) and straddles(second, first) {
        return corner_near_crossing(first, second)
      }
    }
  }

  none
}

fn left(edge: Edge) -> Int { min(edge.from.x, edge.to.x) }
fn right(edge: Edge) -> Int { max(edge.from.x, edge.to.x) }

fn is_on(point: Point, edge: Edge) -> Bool {
  edge.side_of(point) == 0
    and left(edge) <= point.x <= right(edge)
    and min(edge.from.y, edge.to.y) <= point.y <= max(edge.from.y, edge.to.y)
}

// Whether the edge's ends are on opposite sides of the other's line.
fn straddles(edge: Edge, other: Edge) -> Bool {
  other.side_of(edge.from).sign() * other.side_of(edge.to).sign() < 0
}

// The end of either edge that's nearest to the other's line.
fn corner_near_crossing(first: Edge, second: Edge) -> Point {
  ends = [(first.from, second), (first.to, second), (second.from, first), (second.to, first)]
  nearest = ends.min_by(((end, other)) => {
    length = F64(other.to.x - other.from.x).hypot(F64(other.to.y - other.from.y))
    F64(other.side_of(end).abs()) / length
  }) else panic("edges have ends")

  nearest.0
}
