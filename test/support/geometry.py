"""Polygons, as lists of (x, y) corners."""
import math


def cross(a, b, p):
    return (b[0] - a[0]) * (p[1] - a[1]) - (b[1] - a[1]) * (p[0] - a[0])


def edges(corners):
    return zip(corners, corners[1:] + corners[:1])


def hull(points):
    def half(ordered):
        kept = []
        for point in ordered:
            while len(kept) > 1 and cross(kept[-2], kept[-1], point) <= 0:
                kept.pop()
            kept.append(point)
        return kept[:-1]

    return half(sorted(points)) + half(sorted(points, reverse=True))


def area(corners):
    return sum(cross(corners[0], a, b) for a, b in edges(corners)) / 2


def clipped(corners, sides):
    """The part of a polygon that's to the left of every side."""
    for a, b in sides:
        kept = []
        for p, q in edges(corners):
            here, there = cross(a, b, p), cross(a, b, q)
            if here >= 0:
                kept.append(p)
            if here * there < 0:
                kept.append(tuple(s + (t - s) * here / (here - there) for s, t in zip(p, q)))
        corners = kept
    return corners


def turned(corners, degrees):
    """The corners after the sawyer turns the log clockwise. It's exact at 0 and 90 degrees."""
    cos, sin = math.cos(math.radians(degrees)), math.sin(math.radians(degrees))
    if degrees % 90 == 0:
        cos, sin = round(cos), round(sin)
    return [(x * cos + y * sin, y * cos - x * sin) for x, y in corners]


def angle_error(degrees):
    """How far a point may be from where `turned` puts it, for each unit that it's from the axis."""
    return 0 if degrees % 90 == 0 else math.radians(0.0001)
