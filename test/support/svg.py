"""Reads the SVG drawing, which has a panel for each piece."""
import math

# Pixels are written to 0.01, and the scale and the origin are worked out from such numbers.
PIXEL_ERROR = 0.03


def assert_near(drawn, expected):
    for a, b in zip(drawn, expected, strict=True):
        assert abs(a - b) <= PIXEL_ERROR, (drawn, expected)


def assert_same_polygon(drawn, expected):
    """The corners must come in the same order, but may start anywhere."""
    first = min(range(len(drawn)), key=lambda i: math.dist(drawn[i], expected[0]))
    for corner, other in zip(drawn[first:] + drawn[:first], expected, strict=True):
        assert_near(corner, other)


def points(polygon):
    return [tuple(map(float, pair.split(","))) for pair in polygon.get("points").split()]


def numbers(element, *names):
    return [float(element.get(name)) for name in names]
