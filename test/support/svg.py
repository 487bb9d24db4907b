"""Reads the SVG drawing, which has a panel for each piece."""
import math

from .geometry import area, bounds, distinct, turned
from .jobs import outlines_to_fit

# Pixels are written to 0.01, and the scale and the origin are worked out from such numbers.
PIXEL_ERROR = 0.03


def assert_near(drawn, expected):
    for a, b in zip(drawn, expected, strict=True):
        assert abs(a - b) <= PIXEL_ERROR, (drawn, expected)


def assert_same_polygon(drawn, expected):
    """The corners must come in the same order, but may start anywhere."""
    first = min(range(len(drawn)), key=lambda i: math.dist(drawn[i], expected[0]))
    for corner, other in zip(drawn[first:] + drawn[:first], expected, strict=True):
        assert_near(corner, other)


def points(polygon):
    return [tuple(map(float, pair.split(","))) for pair in polygon.get("points").split()]


def numbers(element, *names):
    return [float(element.get(name)) for name in names]


class Panel:
    """A piece's panel. Its gray outlines give the scale and origin that everything else shares."""

    def __init__(self, job, piece, group):
        self.piece, self.group = piece, group
        measured = outlines_to_fit(job.log, piece.start, piece.end)
        self.outlines = [turned(distinct(outline), piece.degrees or 0) for outline in measured]
        self.gray = self.painted("polygon", stroke="#999")
        assert len(self.gray) == len(measured), f"{len(measured)} sections limit {piece.heading}"
        self.left, _, right, self.top = bounds(sum(self.outlines, []))
        self.box = x0, _, x1, _ = bounds(sum(map(points, self.gray), []))
        self.scale = (x1 - x0) / (right - self.left)

    def painted(self, tag, **paint):
        """The elements of one kind that have these attributes."""
        elements = self.group.findall("{*}" + tag)
        return [one for one in elements if paint.items() <= one.attrib.items()]

    def pixel(self, across, height):
        x0, y0, _, _ = self.box
        return x0 + (across - self.left) * self.scale, y0 + (self.top - height) * self.scale


def check_outlines(panel):
    """The outlines are drawn as they were measured, counterclockwise."""
    for polygon, corners in zip(panel.gray, panel.outlines, strict=True):
        pixels = [panel.pixel(*corner) for corner in corners]
        assert_same_polygon(points(polygon), pixels if area(corners) > 0 else pixels[::-1])
