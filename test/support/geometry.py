"""Polygons, as lists of (x, y) corners."""
import math

# A slanting direction is known only to 0.0001 degrees. These say which wood to count on.
SURELY, POSSIBLY = -1, 1


def cross(a, b, p):
    return (b[0] - a[0]) * (p[1] - a[1]) - (b[1] - a[1]) * (p[0] - a[0])


def edges(corners):
    return zip(corners, corners[1:] + corners[:1])


def hull(points):
    def half(ordered):
        kept = []
        for point in ordered:
            while len(kept) > 1 and cross(kept[-2], kept[-1], point) <= 0:
                kept.pop()
            kept.append(point)
        return kept[:-1]

    return half(sorted(points)) + half(sorted(points, reverse=True))


def area(corners):
    return sum(cross(corners[0], a, b) for a, b in edges(corners)) / 2


def clipped(corners, sides):
    """The part of a polygon that's to the left of every side."""
    for a, b in sides:
        kept = []
        for p, q in edges(corners):
            here, there = cross(a, b, p), cross(a, b, q)
            if here >= 0:
                kept.append(p)
            if here * there < 0:
                kept.append(tuple(s + (t - s) * here / (here - there) for s, t in zip(p, q)))
        corners = kept
    return corners


def turned(corners, degrees):
    """The corners after the sawyer turns the log clockwise. It's exact at 0 and 90 degrees."""
    cos, sin = math.cos(math.radians(degrees)), math.sin(math.radians(degrees))
    if degrees % 90 == 0:
        cos, sin = round(cos), round(sin)
    return [(x * cos + y * sin, y * cos - x * sin) for x, y in corners]


def angle_error(degrees):
    """How far a point may be from where `turned` puts it, for each unit that it's from the axis."""
    return 0 if degrees % 90 == 0 else math.radians(0.0001)


def spans(outline, degrees, doubt):
    """The outline's [left, right] at each height, after turning."""
    corners = turned(outline, degrees)
    margin = doubt * angle_error(degrees) * max(math.hypot(*corner) for corner in corners)
    heights = [y for _, y in corners]
    bottom, top = math.ceil(min(heights) - margin), math.floor(max(heights) + margin)
    found = {y: [-math.inf, math.inf] for y in range(bottom, top + 1)}
    for (x0, y0), (x1, y1) in edges(corners):
        dx, dy = x1 - x0, y1 - y0
        offset = dy * x0 - dx * y0 + margin * math.hypot(dx, dy)
        for y in range(max(bottom, int(min(y0, y1)) - 1), min(top, int(max(y0, y1)) + 1) + 1):
            if dy > 0:
                found[y][1] = min(found[y][1], int((offset + dx * y) // dy))
            elif dy < 0:
                found[y][0] = max(found[y][0], -int((offset + dx * y) // -dy))
    return found


def common_wood(outlines):
    return clipped(outlines[0], [edge for outline in outlines[1:] for edge in edges(outline)])


def depth(corners, point):
    """How far inside the point is. It's negative if the point is outside."""
    return min(cross(a, b, point) / math.dist(a, b) for a, b in edges(corners))


def bounds(points):
    xs, ys = zip(*points)
    return min(xs), min(ys), max(xs), max(ys)


def distinct(corners):
    return [a for a, b in edges(corners) if a != b]
