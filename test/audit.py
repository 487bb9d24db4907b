#!/usr/bin/env python3
"""Runs the built program on crooked logs, and audits the report that it prints.

The audit reads only what the sawyer reads, and turns the log with ordinary trigonometry. So it
also covers the parsing, the printing and what "clockwise" means, which the proofs leave out.
"""
import math
import random
import re
import xml.etree.ElementTree as xml
from collections import Counter
from itertools import combinations

from support.geometry import angle_error, cross, edges, turned
from support.jobs import Job, board_values, cut_positions, outlines_to_fit
from support.program import run
from support.samples import PRICES, crooked_log, mill_job, stock_job, with_given_cut
from support.units import cents, counted, mm, tenths


def clearance(boards, degrees, corners):
    """How near the boards come to the outline. It's negative if one is surely outside."""
    points = {
        (across, height)
        for board in boards
        for across in (board.left, board.right)
        for height in (board.bottom, board.top)
    }
    error = angle_error(degrees)
    return min(
        cross(a, b, point) / math.dist(a, b) + error * math.hypot(*point)
        for a, b in edges(turned(corners, degrees))
        for point in points
    )


def audit_piece(job, piece):
    assert piece.start < piece.end
    assert piece.count == len(piece.boards)
    assert piece.value == sum(board.value for board in piece.boards)
    if not piece.boards:
        return
    for start, end in {(board.start, board.end) for board in piece.boards}:
        assert piece.start <= start < end <= piece.end
        boards = [board for board in piece.boards if (board.start, board.end) == (start, end)]
        for corners in outlines_to_fit(job.log, start, end):
            assert clearance(boards, piece.degrees, corners) >= 0, piece.heading
    assert all(cut.top - cut.bottom == job.kerf for cut in piece.cuts)
    lengths = job.lengths or [piece.end - piece.start]
    values = {length: board_values(job.prices, length) for length in lengths}
    for board in piece.boards:
        assert board.length + job.trim == board.end - board.start
        assert board.right - board.left == board.width
        assert any(cut.bottom == board.top for cut in piece.cuts)
        assert all(cut.bottom >= board.top or cut.top <= board.bottom for cut in piece.cuts)
        assert board.value == values[board.length][board.thickness, board.width]
    for a, b in combinations(piece.boards, 2):
        gap = max(b.left - a.right, a.left - b.right, b.bottom - a.top, a.bottom - b.top)
        assert gap >= job.kerf
        assert a.slab != b.slab or (a.start, a.end) == (b.start, b.end)


def audit(job):
    report = run(job, "--svg", "end.svg")
    pieces = report.pieces
    for piece in pieces:
        audit_piece(job, piece)
    total = sum(piece.value for piece in pieces)
    count, worth = re.search(r"for (\S+) boards? worth (\S+)\.$", report.summary[0]).groups()
    assert counted(count) == sum(piece.count for piece in pieces) and cents(worth) == total
    assert pieces[0].start == job.log[0][0] and pieces[-1].end == job.log[-1][0]
    assert [row.degrees for row in report.directions] == list(range(0, 180, job.step))
    full_length = max(row.value for row in report.directions)
    if len(pieces) == 1:
        assert total == full_length and report.summary[0].startswith("Saw the log at full length")
    else:
        first, second = pieces
        assert total > full_length and first.end + job.kerf == second.start
        assert job.cut_at in (None, first.end)
        assert report.summary[0].startswith("Cut the log in two")
        assert report.summary[1:] == [
            f"The blade takes from {mm(first.end)} to {mm(second.start)} mm along it.",
            f"At full length, the log would be worth {full_length / 100:.2f}.",
        ]
    assert len(xml.parse("end.svg").findall("{*}g")) == len(pieces)
    return report


def named_cut(report):
    """The position and the value of the report's crosscut, whether it's made or only priced."""
    if len(report.pieces) == 2:
        return report.pieces[0].end, sum(piece.value for piece in report.pieces)
    found = re.fullmatch(r"Cut in two at (\S+) mm, it would be worth (\S+)\.", report.summary[1])
    assert found, report.summary
    return tenths(found[1]), cents(found[2])


def audit_with_cut(job):
    """Also asks for the crosscut that the report names, which has to give the same report."""
    report = audit(job)
    at, _ = named_cut(report)
    assert at in cut_positions(job) and job.cut_at in (None, at)
    assert job.cut_at == at or run(job._replace(cut_at=at)) == report
    return report


def situations(job, report):
    """Names what a job has tried, so that the jobs can't all become easy ones unnoticed."""
    yield f"{len(report.pieces)} pieces"
    positions = [position for position, _ in job.log]
    for piece in report.pieces:
        outlines = outlines_to_fit(job.log, piece.start, piece.end)
        for name, at, beyond in (("start", piece.start, 0), ("end", piece.end, -1)):
            if piece.boards and at not in positions:
                if clearance(piece.boards, piece.degrees, outlines[beyond]) < 20:
                    yield f"boards within 2 mm of the section beyond their {name}"


def stock_situations(job, report):
    yield f"{len(report.pieces)} pieces"
    for piece in report.pieces:
        outlines = outlines_to_fit(job.log, piece.start, piece.end)
        if any(clearance(piece.boards, piece.degrees, corners) < 0 for corners in outlines):
            yield "boards outside the common wood"
        if any(board.start > piece.start for board in piece.boards):
            yield "runs that start later than their piece"


if __name__ == "__main__":
    rng = random.Random(1)
    seen = Counter()
    for _ in range(60):
        job = mill_job(rng)
        seen.update(situations(job, audit_with_cut(job)))
    assert len(seen) == 4 and min(seen.values()) >= 5, seen

    # A scanner's worth of sections, and then the widest and longest log that's accepted.
    audit(Job(crooked_log(rng, 200, 120, 3000, 50_000), PRICES, 32))
    square = [(-50_000, -50_000), (50_000, -50_000), (50_000, 50_000), (-50_000, 50_000)]
    audit(Job([(0, square), (1_000_000, square)], PRICES, 1000, 45))

    # The same with stock lengths.
    seen = Counter()
    for _ in range(60):
        job = stock_job(rng)
        seen.update(stock_situations(job, audit_with_cut(job)))
    assert len(seen) == 4 and min(seen.values()) >= 5, seen

    eight = range(18_000, 60_001, 6000)
    audit(Job(crooked_log(rng, 300, 120, 3000, 62_000), PRICES, 32, lengths=eight, trim=500))
    longest = [1000, 500_000, 990_000, 1_000_000]
    audit(Job([(0, square), (1_000_000, square)], PRICES, 1000, 45, lengths=longest, trim=10_000))

    # A given cut in the largest logs.
    scanned = Job(crooked_log(rng, 300, 120, 3000, 62_000), PRICES, 32)
    audit(with_given_cut(rng, scanned))
    audit(with_given_cut(rng, scanned._replace(lengths=eight, trim=500)))
    audit(Job([(0, square), (1_000_000, square)], PRICES, 1000, 45, cut_at=998_999))
