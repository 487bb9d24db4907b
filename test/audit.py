#!/usr/bin/env python3
"""Runs the built program on crooked logs, and audits the report that it prints."""
import random
from collections import Counter

from support.audits import audit, audit_with_cut, clearance
from support.jobs import Job, outlines_to_fit
from support.samples import PRICES, crooked_log, mill_job, stock_job, with_given_cut
from support.situations import CUT, WHOLE, expect_seen, outcome

NEAR_START = "boards within 2 mm of the section beyond their start"
NEAR_END = "boards within 2 mm of the section beyond their end"
OUTSIDE = "boards outside the common wood"
LATE_RUN = "runs that start later than their piece"

EIGHT_LENGTHS = range(18_000, 60_001, 6000)

# The widest and longest log that's accepted, with the widest blade.
SQUARE = [(-50_000, -50_000), (50_000, -50_000), (50_000, 50_000), (-50_000, 50_000)]
LARGEST = Job([(0, SQUARE), (1_000_000, SQUARE)], PRICES, 1000, 45)


def situations(job, report):
    yield outcome(report.pieces)
    positions = [position for position, _ in job.log]
    for piece in report.pieces:
        outlines = outlines_to_fit(job.log, piece.start, piece.end)
        for name, at, beyond in ((NEAR_START, piece.start, 0), (NEAR_END, piece.end, -1)):
            if piece.boards and at not in positions:
                if clearance(piece.boards, piece.degrees, outlines[beyond]) < 20:
                    yield name


def stock_situations(job, report):
    yield outcome(report.pieces)
    for piece in report.pieces:
        outlines = outlines_to_fit(job.log, piece.start, piece.end)
        if any(clearance(piece.boards, piece.degrees, corners) < 0 for corners in outlines):
            yield OUTSIDE
        if any(board.start > piece.start for board in piece.boards):
            yield LATE_RUN


def scanned_job(rng, count, length):
    """A scanner's worth of detailed sections."""
    return Job(crooked_log(rng, count, 120, 3000, length), PRICES, 32)


def test_mill_logs(rng):
    seen = Counter()
    for _ in range(60):
        job = mill_job(rng)
        seen.update(situations(job, audit_with_cut(job)))
    expect_seen(seen, [WHOLE, CUT, NEAR_START, NEAR_END])


def test_largest_logs(rng):
    audit(scanned_job(rng, 200, 50_000))
    audit(LARGEST)


def test_mill_logs_with_stock(rng):
    seen = Counter()
    for _ in range(60):
        job = stock_job(rng)
        seen.update(stock_situations(job, audit_with_cut(job)))
    expect_seen(seen, [WHOLE, CUT, OUTSIDE, LATE_RUN])


def test_largest_logs_with_stock(rng):
    audit(scanned_job(rng, 300, 62_000)._replace(lengths=EIGHT_LENGTHS, trim=500))
    audit(LARGEST._replace(lengths=[1000, 500_000, 990_000, 1_000_000], trim=10_000))


def test_largest_logs_with_given_cut(rng):
    job = scanned_job(rng, 300, 62_000)
    audit(with_given_cut(rng, job))
    audit(with_given_cut(rng, job._replace(lengths=EIGHT_LENGTHS, trim=500)))
    audit(LARGEST._replace(cut_at=998_999))


if __name__ == "__main__":
    rng = random.Random(1)
    test_mill_logs(rng)
    test_largest_logs(rng)
    test_mill_logs_with_stock(rng)
    test_largest_logs_with_stock(rng)
    test_largest_logs_with_given_cut(rng)
