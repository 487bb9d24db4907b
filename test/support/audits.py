"""Checks a printed plan against its job's log, blade and prices.

The audit reads only what the sawyer reads, and turns the log with ordinary trigonometry. So it
also covers the parsing, the printing and what "clockwise" means, which the proofs leave out.
"""
import math
import re
import xml.etree.ElementTree as xml
from itertools import combinations

from .geometry import angle_error, cross, edges, turned
from .jobs import board_values, cut_positions, outlines_to_fit
from .program import run
from .reports import named_cut
from .units import cents, counted, mm


def clearance(boards, degrees, corners):
    """How near the boards come to the outline. It's negative if one is surely outside."""
    points = {
        (across, height)
        for board in boards
        for across in (board.left, board.right)
        for height in (board.bottom, board.top)
    }
    error = angle_error(degrees)
    return min(
        cross(a, b, point) / math.dist(a, b) + error * math.hypot(*point)
        for a, b in edges(turned(corners, degrees))
        for point in points
    )


def audit_piece(job, piece):
    assert piece.start < piece.end
    assert piece.count == len(piece.boards)
    assert piece.value == sum(board.value for board in piece.boards)
    if not piece.boards:
        return
    for start, end in {(board.start, board.end) for board in piece.boards}:
        assert piece.start <= start < end <= piece.end
        boards = [board for board in piece.boards if (board.start, board.end) == (start, end)]
        for corners in outlines_to_fit(job.log, start, end):
            assert clearance(boards, piece.degrees, corners) >= 0, piece.heading
    assert all(cut.top - cut.bottom == job.kerf for cut in piece.cuts)
    lengths = job.lengths or [piece.end - piece.start]
    values = {length: board_values(job.prices, length) for length in lengths}
    for board in piece.boards:
        assert board.length + job.trim == board.end - board.start
        assert board.right - board.left == board.width
        assert any(cut.bottom == board.top for cut in piece.cuts)
        assert all(cut.bottom >= board.top or cut.top <= board.bottom for cut in piece.cuts)
        assert board.value == values[board.length][board.thickness, board.width]
    for a, b in combinations(piece.boards, 2):
        gap = max(b.left - a.right, a.left - b.right, b.bottom - a.top, a.bottom - b.top)
        assert gap >= job.kerf
        assert a.slab != b.slab or (a.start, a.end) == (b.start, b.end)


def audit(job):
    report = run(job, "--svg", "end.svg")
    pieces = report.pieces
    for piece in pieces:
        audit_piece(job, piece)
    total = sum(piece.value for piece in pieces)
    count, worth = re.search(r"for (\S+) boards? worth (\S+)\.$", report.summary[0]).groups()
    assert counted(count) == sum(piece.count for piece in pieces) and cents(worth) == total
    assert pieces[0].start == job.log[0][0] and pieces[-1].end == job.log[-1][0]
    assert [row.degrees for row in report.directions] == list(range(0, 180, job.step))
    full_length = max(row.value for row in report.directions)
    if len(pieces) == 1:
        assert total == full_length and report.summary[0].startswith("Saw the log at full length")
    else:
        first, second = pieces
        assert total > full_length and first.end + job.kerf == second.start
        assert job.cut_at in (None, first.end)
        assert report.summary[0].startswith("Cut the log in two")
        assert report.summary[1:] == [
            f"The blade takes from {mm(first.end)} to {mm(second.start)} mm along it.",
            f"At full length, the log would be worth {full_length / 100:.2f}.",
        ]
    assert len(xml.parse("end.svg").findall("{*}g")) == len(pieces)
    return report


def audit_with_cut(job):
    """Also asks for the crosscut that the report names, which has to give the same report."""
    report = audit(job)
    at, _ = named_cut(report)
    assert at in cut_positions(job) and job.cut_at in (None, at)
    assert job.cut_at == at or run(job._replace(cut_at=at)) == report
    return report
