"""Reads the report that the program prints."""
import re
from collections import namedtuple

from .units import cents, counted, tenths

# `degrees` and `area` are None for an offcut.
Report = namedtuple("Report", "summary directions pieces")
Compared = namedtuple("Compared", "degrees count value")
Piece = namedtuple("Piece", "start end count value heading advice degrees area cuts boards sketch")
Cut = namedtuple("Cut", "number top bottom frees")
Board = namedtuple(
    "Board", "number slab thickness width length start end left right value bottom top"
)


def read_report(job, text):
    directions = [
        Compared(int(degrees), int(count), cents(value))
        for degrees, count, value in table(text, "Directions compared")
    ]
    pieces = [read_piece(job, part) for part in re.split(r"^== ", text, flags=re.M)[1:]]
    return Report(text.split("\n\n")[0].splitlines(), directions, pieces)


def table(text, title):
    return [line.split() for line in text.split(title)[1].split("\n\n")[0].splitlines()[2:]]


def read_piece(job, text):
    heading, rest = text.split(" ==\n")
    found = re.fullmatch(r"(\S+) to (\S+) mm: ([\d,]+) boards? worth (\S+)", heading)
    totals = tenths(found[1]), tenths(found[2]), counted(found[3]), cents(found[4])
    if rest.strip() == "This piece is an offcut.":
        return Piece(*totals, heading, rest.strip(), None, None, [], [], [])
    common, advice = rest.splitlines()[:2]
    area = float(re.fullmatch(r"Its sections have (\S+) sq cm of wood in common.", common)[1])
    degrees = 0
    if advice != "Saw it as it was measured, with level cuts.":
        degrees = int(re.match(r"Turn it (\d+) degrees? clockwise,", advice)[1])
    cuts = [
        Cut(int(number), tenths(top), tenths(bottom), int(frees[0]) if frees else None)
        for number, top, bottom, *frees in table(rest, "Blade positions")
    ]

    # The report gives a board's height only by the cut that frees its slab.
    boards, bottoms = [], {cut.frees: cut.top for cut in cuts}
    for number, slab, *distances, value in table(rest, "Boards, with"):
        if not job.lengths:
            distances[3:3] = found[1], found[2]
        bottom = bottoms[int(slab)]
        heights = bottom, bottom + tenths(distances[0])
        columns = int(number), int(slab), *map(tenths, distances), cents(value)
        boards.append(Board(*columns, *heights))
    sketch = rest.split("with the common wood dotted\n")[1].rstrip().splitlines()
    return Piece(*totals, heading, advice, degrees, area, cuts, boards, sketch)


def named_cut(report):
    """The position and the value of the report's crosscut, whether it's made or only priced."""
    if len(report.pieces) == 2:
        return report.pieces[0].end, sum(piece.value for piece in report.pieces)
    found = re.fullmatch(r"Cut in two at (\S+) mm, it would be worth (\S+)\.", report.summary[1])
    assert found, report.summary
    return tenths(found[1]), cents(found[2])
