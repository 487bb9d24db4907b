#!/usr/bin/env python3
"""Runs the built program on crooked logs, and audits the report that it prints."""
import random
from collections import Counter

from support.audits import audit, audit_with_cut, clearance
from support.jobs import Job, outlines_to_fit
from support.samples import PRICES, crooked_log, mill_job, stock_job, with_given_cut


def situations(job, report):
    """Names what a job has tried, so that the jobs can't all become easy ones unnoticed."""
    yield f"{len(report.pieces)} pieces"
    positions = [position for position, _ in job.log]
    for piece in report.pieces:
        outlines = outlines_to_fit(job.log, piece.start, piece.end)
        for name, at, beyond in (("start", piece.start, 0), ("end", piece.end, -1)):
            if piece.boards and at not in positions:
                if clearance(piece.boards, piece.degrees, outlines[beyond]) < 20:
                    yield f"boards within 2 mm of the section beyond their {name}"


def stock_situations(job, report):
    yield f"{len(report.pieces)} pieces"
    for piece in report.pieces:
        outlines = outlines_to_fit(job.log, piece.start, piece.end)
        if any(clearance(piece.boards, piece.degrees, corners) < 0 for corners in outlines):
            yield "boards outside the common wood"
        if any(board.start > piece.start for board in piece.boards):
            yield "runs that start later than their piece"


if __name__ == "__main__":
    rng = random.Random(1)
    seen = Counter()
    for _ in range(60):
        job = mill_job(rng)
        seen.update(situations(job, audit_with_cut(job)))
    assert len(seen) == 4 and min(seen.values()) >= 5, seen

    # A scanner's worth of sections, and then the widest and longest log that's accepted.
    audit(Job(crooked_log(rng, 200, 120, 3000, 50_000), PRICES, 32))
    square = [(-50_000, -50_000), (50_000, -50_000), (50_000, 50_000), (-50_000, 50_000)]
    audit(Job([(0, square), (1_000_000, square)], PRICES, 1000, 45))

    # The same with stock lengths.
    seen = Counter()
    for _ in range(60):
        job = stock_job(rng)
        seen.update(stock_situations(job, audit_with_cut(job)))
    assert len(seen) == 4 and min(seen.values()) >= 5, seen

    eight = range(18_000, 60_001, 6000)
    audit(Job(crooked_log(rng, 300, 120, 3000, 62_000), PRICES, 32, lengths=eight, trim=500))
    longest = [1000, 500_000, 990_000, 1_000_000]
    audit(Job([(0, square), (1_000_000, square)], PRICES, 1000, 45, lengths=longest, trim=10_000))

    # A given cut in the largest logs.
    scanned = Job(crooked_log(rng, 300, 120, 3000, 62_000), PRICES, 32)
    audit(with_given_cut(rng, scanned))
    audit(with_given_cut(rng, scanned._replace(lengths=eight, trim=500)))
    audit(Job([(0, square), (1_000_000, square)], PRICES, 1000, 45, cut_at=998_999))
