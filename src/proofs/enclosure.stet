// The steps that show that a path that stays out of a rectangle winds equally round all of it.
part of enclosure

spec fn Rectangle.has(self, x: Int, y: Int, parts: Int) -> Bool {
  parts > 0 and @left * parts < x < @right * parts and @bottom * parts < y < @top * parts
}

proof fn winding_is_same_throughout(path: [Segment], rectangle: Rectangle) {
  require path.size > 0, is_joined(path), path[path.size - 1].to == path[0].from
  require every segment in path { rectangle.course_of(segment) != :through }
  claim every x: Int, y: Int, parts: Int {
    if rectangle.has(x, y, parts) {
      winding(path, x, y, parts) == path.sum(segment => rectangle.passes(segment))
    }
  } by {
    if rectangle.has(x, y, parts) { count_along(path, rectangle, x, y, parts) }
  }
}

// 1 if the spot is to the right of the rectangle, above its bottom but not above the ray. A path
// that ends there has passed one of those heights and not the other.
spec fn pending(spot: Spot, rectangle: Rectangle, y: Int, parts: Int) -> Int {
  if spot.x >= rectangle.right and rectangle.bottom < spot.y and spot.y * parts <= y {
    1
  } else {
    0
  }
}

proof fn count_along(path: [Segment], rectangle: Rectangle, x: Int, y: Int, parts: Int) {
  require path.size > 0, is_joined(path), rectangle.has(x, y, parts)
  require every segment in path { rectangle.course_of(segment) != :through }
  claim winding(path, x, y, parts) + pending(path[path.size - 1].to, rectangle, y, parts)
    == path.sum(segment => rectangle.passes(segment)) + pending(path[0].from, rectangle, y, parts)

  last = path.size - 1
  count_one(path[last], rectangle, x, y, parts)
  if last > 0 { count_along(path[..last], rectangle, x, y, parts) }
}

proof fn count_one(segment: Segment, rectangle: Rectangle, x: Int, y: Int, parts: Int) {
  require rectangle.has(x, y, parts), rectangle.course_of(segment) != :through
  claim ray_crossing(segment, x, y, parts) + pending(segment.to, rectangle, y, parts)
    == rectangle.passes(segment) + pending(segment.from, rectangle, y, parts)

  (from, to) = (segment.from, segment.to)
  (low, high) = if from.y <= to.y { (from, to) } else { (to, from) }
  if rectangle.course_of(segment) == :absent { return }

  // The segment is on its own side of the rectangle at the ray's height, and at each end's.
  if low.y * parts <= y < high.y * parts {
    keeps_to_its_side(segment, low, high, rectangle, x, y, parts)
  }

  ends_on_its_side(segment, rectangle, from)
  ends_on_its_side(segment, rectangle, to)
}

proof fn keeps_to_its_side(
  segment: Segment,
  low: Spot,
  high: Spot,
  rectangle: Rectangle,
  x: Int,
  y: Int,
  parts: Int,
) {
  require rectangle.has(x, y, parts), rectangle.course_of(segment) is :left | :right
  require (low, high) == (segment.from, segment.to) or (high, low) == (segment.from, segment.to)
  require low.y * parts <= y < high.y * parts
  claim ray_crossing(segment, x, y, parts)
    == if rectangle.course_of(segment) == :left { 0 } else if low == segment.from { 1 } else { -1 }

  (dx, dy) = (high.x - low.x, high.y - low.y)
  prove dy > 0
  rise = y - low.y * parts
  (bottom, top) = (rectangle.bottom - low.y, rectangle.top - low.y)
  if rectangle.course_of(segment) == :left {
    most = dy * (rectangle.left - low.x)
    if max(low.x, high.x) > rectangle.left { bounded_between(dx, most, bottom, top, rise, parts) }

    prove dx * rise < dy * (x - low.x * parts)
  } else {
    least = dy * (rectangle.right - low.x)
    if min(low.x, high.x) < rectangle.right {
      bounded_between(-dx, -least, bottom, top, rise, parts)
    }

    prove dx * rise > dy * (x - low.x * parts)
  }
}

proof fn ends_on_its_side(segment: Segment, rectangle: Rectangle, end: Spot) {
  require rectangle.course_of(segment) is :left | :right, end == segment.from or end == segment.to
  claim if rectangle.bottom < end.y < rectangle.top {
    (end.x >= rectangle.right) == (rectangle.course_of(segment) == :right)
  }
}

// What's true of a straight line at two heights is true between them.
proof fn bounded_between(slope: Int, most: Int, low: Int, high: Int, height: Int, parts: Int) {
  require parts > 0, low * parts <= height <= high * parts
  require slope * low <= most, slope * high <= most
  claim slope * height <= most * parts
}
