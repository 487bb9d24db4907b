#!/usr/bin/env python3
"""Checks against a slow search that the plans that the built program prints are the most valuable,
and that ties go the way README.md and NOTES.md say.
"""
import random
from collections import Counter

from support.audits import audit, audit_with_cut
from support.geometry import POSSIBLY, SURELY
from support.jobs import Job, Price, cut_positions
from support.program import run
from support.reports import named_cut
from support.samples import crooked_log, mill_job, stock_job, with_given_cut
from support.search import Score, Search
from support.situations import CUT, NO_BOARDS, WHOLE, expect_seen, outcome

TIE = "tied crosscuts"
LAST_POSITION = "a crosscut at the last position that's allowed"


def check_pieces(search, report):
    """Each direction's value is right, and no piece could be sawn better."""
    for row in report.directions:
        whole = search.start, search.end, row.degrees
        low, high = search.score(*whole, SURELY), search.score(*whole, POSSIBLY)
        assert low.value <= row.value <= high.value, (row, low, high)
    for piece in report.pieces:
        for degrees in search.directions:
            rival = search.score(piece.start, piece.end, degrees, SURELY)
            assert rival.value <= piece.value, (piece.heading, degrees, rival)
            if piece.boards and degrees < piece.degrees:
                assert rival.value < piece.value, (piece.heading, degrees)
            if degrees == piece.degrees:
                assert rival <= Score(piece.value, -len(piece.cuts)), (piece.heading, rival)


def check_crosscut(search, report, allow_cent_a_board):
    """The cut is worth what's said, no other place is better, and an earlier one isn't as good.

    With `allow_cent_a_board`, another place may be that much better, and ties aren't checked. The
    program's search needs that where it ignores rounding. Names any tie.
    """
    cut, found = named_cut(report)
    low, high = (search.crosscut(cut, search.value, doubt) for doubt in (SURELY, POSSIBLY))
    assert low <= found <= high and found <= sum(piece.value for piece in report.pieces)
    surely = search.crosscuts(at_least=found)
    assert allow_cent_a_board or all(value < found for at, value in surely.items() if at < cut)
    assert found > 0 or cut == search.places()[0]

    allowance = sum(piece.count for piece in report.pieces) if allow_cent_a_board else 0
    assert all(value - allowance <= found for value in surely.values())
    is_tied = not allow_cent_a_board and list(surely.values()).count(found) > 1
    if is_tied and len(report.pieces) == 2:
        yield TIE


def mirrored(job):
    """A log that's the same from either end, so that each crosscut ties with another."""
    end = job.log[-1][0]
    return job._replace(log=job.log + [(2 * end - at, outline) for at, outline in job.log[-2::-1]])


def small_job(rng, whole_cents):
    """A log that's a few millimeters long, so that sections, minimums and the blade often meet.

    With `whole_cents`, each tenth of a millimeter is worth whole cents, so no value is rounded.
    """
    length = rng.randint(12, 30)
    log = crooked_log(rng, rng.randint(2, 5), rng.randint(3, 8), rng.randint(14, 36), length)
    prices = [
        Price(
            thickness=rng.choice([10, 12, 17, 23]),
            width=rng.choice([10, 13, 20, 31]),
            min_length=rng.randint(1, length),
            per_meter=10_000 * rng.randint(1, 4) if whole_cents else rng.randint(10_000, 50_000),
        )
        for _ in range(rng.randint(1, 5))
    ]
    return Job(log, prices, rng.randint(0, 6), rng.choice([50, 90, 180]))


def lengthened(rng, job, chance_of_ends=0.7):
    """Makes a small job long enough to sell, with its sections and minimums as crowded as before.

    Each minimum gains 100 mm. So does each end of the log, and then a cut in the middle leaves
    pieces that fit the same sections and earn the same prices as they did. Or else just one place
    does, which keeps sections close to the ends.
    """
    start, end = job.log[0][0], job.log[-1][0]
    places = [start, end - 1] if rng.random() < chance_of_ends else [rng.randrange(start, end)]

    def moved(at):
        return at + 1000 * sum(place < at for place in places)

    return job._replace(
        log=[(moved(at), outline) for at, outline in job.log],
        prices=[price._replace(min_length=1000 + price.min_length) for price in job.prices],
        cut_at=None if job.cut_at is None else moved(job.cut_at),
    )


def small_stock_job(rng):
    """A thin log that's a few of the shortest stock lengths long. Its prices get rounded."""
    length = rng.randint(2000, 3500)
    log = crooked_log(rng, rng.randint(2, 7), rng.randint(3, 8), rng.randint(14, 36), length)
    prices = [
        Price(
            thickness=rng.choice([10, 12, 17, 23]),
            width=rng.choice([10, 13, 20, 31]),
            min_length=max(1000, rng.randint(900, 1500)),
            per_meter=rng.randint(10, 200),
        )
        for _ in range(rng.randint(1, 5))
    ]
    lengths = [rng.randint(1000, 2000) for _ in range(rng.randint(1, 4))]
    job = Job(log, prices, rng.randint(0, 6), rng.choice([50, 90, 180]))
    return job._replace(lengths=lengths, trim=rng.choice([0, 1, 75]))


def check_small(job, allow_cent_a_board=False):
    """Names what the job has tried."""
    search = Search(job)
    if run(job) is None:
        assert search.value(search.start, search.end, SURELY) == 0
        assert not any(search.crosscuts(at_least=1).values())
        yield NO_BOARDS
        return
    if search.places():
        report = audit_with_cut(job)
        yield from check_crosscut(search, report, allow_cent_a_board)
    else:
        report = audit(job)
        assert len(report.summary) == 1
    check_pieces(search, report)
    yield outcome(report.pieces)


def test_small_logs(rng):
    seen = Counter()
    for index in range(300):
        whole_cents = index % 3 != 0
        job = small_job(rng, whole_cents)
        job = lengthened(rng, mirrored(job) if index % 4 == 0 else job)
        seen.update(check_small(job, allow_cent_a_board=not whole_cents))
    expect_seen(seen, [NO_BOARDS, WHOLE, CUT, TIE])


def test_mill_logs(rng):
    """Real logs are too long to try every crosscut."""
    for index in range(6):
        job = mill_job(rng)._replace(step=rng.choice([45, 70]), full_length=index == 0)
        check_pieces(Search(job), audit(job))


def test_small_logs_with_stock(rng):
    """Values are rounded, but the crosscut has to be the best to the cent."""
    seen = Counter()
    for _ in range(60):
        seen.update(check_small(small_stock_job(rng)))
    expect_seen(seen, [NO_BOARDS, WHOLE, CUT, TIE])


def test_mill_logs_with_stock(rng):
    for _ in range(3):
        job = stock_job(rng)._replace(step=100)
        check_pieces(Search(job), audit(job))


def test_given_cuts(rng):
    """A given cut is made just when it beats the whole log, to the cent."""
    seen = Counter()
    for _ in range(200):
        job = with_given_cut(rng, small_job(rng, whole_cents=False))
        seen.update(check_small(lengthened(rng, job)))
    expect_seen(seen, [NO_BOARDS, WHOLE, CUT])


def test_given_cuts_with_stock(rng):
    seen = Counter()
    for _ in range(200):
        seen.update(check_small(with_given_cut(rng, small_stock_job(rng))))
    expect_seen(seen, [NO_BOARDS, WHOLE, CUT])


def test_full_length(rng):
    """A report of no board speaks for no crosscut unless one was tried."""
    seen = Counter()
    for _ in range(40):
        job = lengthened(rng, small_job(rng, whole_cents=False))
        seen.update(check_small(job._replace(full_length=True)))
    expect_seen(seen, [NO_BOARDS, WHOLE])


def test_wide_blades(rng):
    """A blade that's wider than the gaps between sections can take off a bad end by itself."""
    seen = Counter()
    for _ in range(200):
        job = small_job(rng, whole_cents=True)._replace(kerf=rng.randint(6, 10))
        job = lengthened(rng, job, chance_of_ends=0)
        seen.update(check_small(job))
        if (report := run(job)) and named_cut(report)[0] == cut_positions(job)[-1]:
            seen[LAST_POSITION] += 1
    expect_seen(seen, [LAST_POSITION])


if __name__ == "__main__":
    rng = random.Random(2)
    test_small_logs(rng)
    test_mill_logs(rng)
    test_small_logs_with_stock(rng)
    test_mill_logs_with_stock(rng)
    test_given_cuts(rng)
    test_given_cuts_with_stock(rng)
    test_full_length(rng)
    test_wide_blades(rng)
