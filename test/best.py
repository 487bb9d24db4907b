#!/usr/bin/env python3
"""Checks that the plans that the built program prints are the most valuable, and that ties go the
way NOTES.md says, against a search of its own that tries every tenth of a millimeter.
"""
import math
import random
from collections import Counter, defaultdict, namedtuple
from functools import cache, cached_property

from audit import audit, audit_with_cut, named_cut
from support.geometry import angle_error, edges, turned
from support.jobs import Job, Price, board_values, cut_positions, outlines_to_fit, sections_to_fit
from support.program import run
from support.samples import crooked_log, mill_job, stock_job, with_given_cut

# The greater is the better. `minus_cuts` is the number of slab cuts, negated.
Score = namedtuple("Score", "value minus_cuts")
NOTHING = Score(0, 0)

# A slanting direction is known only to 0.0001 degrees. These say which wood to count on.
SURELY, POSSIBLY = -1, 1


def spans(outline, degrees, doubt):
    """The outline's [left, right] at each height, after turning."""
    corners = turned(outline, degrees)
    margin = doubt * angle_error(degrees) * max(math.hypot(*corner) for corner in corners)
    heights = [y for _, y in corners]
    bottom, top = math.ceil(min(heights) - margin), math.floor(max(heights) + margin)
    found = {y: [-math.inf, math.inf] for y in range(bottom, top + 1)}
    for (x0, y0), (x1, y1) in edges(corners):
        dx, dy = x1 - x0, y1 - y0
        offset = dy * x0 - dx * y0 + margin * math.hypot(dx, dy)
        for y in range(max(bottom, int(min(y0, y1)) - 1), min(top, int(max(y0, y1)) + 1) + 1):
            if dy > 0:
                found[y][1] = min(found[y][1], int((offset + dx * y) // dy))
            elif dy < 0:
                found[y][0] = max(found[y][0], -int((offset + dx * y) // -dy))
    return found


class Search:
    def __init__(self, job):
        self.job = job
        self.directions = range(0, 180, job.step)
        self.start, self.end = job.log[0][0], job.log[-1][0]
        self.spans = cache(spans)
        self.edging = cache(self.edging)
        self.rate = cache(self.rate)
        self.yields = cache(self.yields)
        self.best_slabs = cache(self.best_slabs)

        # Every start of every stock length, grouped by the sections that it has to fit.
        self.starts = defaultdict(list)
        for length in set(job.lengths):
            for start in range(self.start, self.end - length - job.trim + 1):
                self.starts[self.stretch(start, start + length + job.trim, length)].append(start)

    def stretch(self, start, end, length):
        sections = sections_to_fit(self.job.log, start, end)
        return length, sections[0][0], sections[-1][0]

    def stretches(self, start, end):
        """The choices for a slab of a piece: a length, and the first and last section to fit."""
        if not self.job.lengths:
            return frozenset([self.stretch(start, end, end - start)])
        return frozenset(
            (length, first, last)
            for (length, first, last), starts in self.starts.items()
            if max(starts[0], start) <= min(starts[-1], end - length - self.job.trim)
        )

    def edging(self, length):
        """For each thickness, the most that a slab of each width can yield."""
        kerf, tables = self.job.kerf, {}
        widest = 2 * max(math.hypot(*point) for _, outline in self.job.log for point in outline)
        for (thickness, width), value in board_values(self.job.prices, length).items():
            # Each board takes a blade's width with it, so the slab is given one to spare.
            table = tables.setdefault(thickness, [0] * (int(widest) + kerf + 2))
            for room in range(width + kerf, len(table)):
                table[room] = max(table[room], table[room - width - kerf] + value)
        return {thickness: table[kerf:] for thickness, table in tables.items()}

    def yields(self, stretch, degrees, doubt):
        """The value of each slab that has any, by its lowest face and its thickness."""
        length, first, last = stretch
        outlines = outlines_to_fit(self.job.log, first, last)
        each = [self.spans(tuple(outline), degrees, doubt) for outline in outlines]
        wood = {
            y: (max(one[y][0] for one in each), min(one[y][1] for one in each))
            for y in set(each[0]).intersection(*each)
        }
        found = {}
        for thickness, table in self.edging(length).items():
            for y, lower in wood.items():
                if upper := wood.get(y + thickness):
                    if value := table[max(0, min(lower[1], upper[1]) - max(lower[0], upper[0]))]:
                        found[y, thickness] = value
        return found

    def score(self, start, end, degrees, doubt):
        return self.best_slabs(self.stretches(start, end), degrees, doubt)

    def best_slabs(self, stretches, degrees, doubt):
        slabs = defaultdict(dict)
        for stretch in stretches:
            for (y, thickness), value in self.yields(stretch, degrees, doubt).items():
                slabs[y][thickness] = max(value, slabs[y].get(thickness, 0))

        # The best slabs whose lowest face is at a height, and those that are anywhere above it.
        at, above = {}, {}
        for y in range(max(slabs, default=0), min(slabs, default=0) - 1, -1):
            options = []
            for thickness, value in slabs[y].items():
                rest = above.get(y + thickness + self.job.kerf, NOTHING)
                options.append((value + rest[0], rest[1] - 2))
                if rest := at.get(y + thickness + self.job.kerf):
                    options.append((value + rest[0], rest[1] - 1))
            at[y] = max(options, default=None)
            above[y] = max(above.get(y + 1, NOTHING), at[y] or NOTHING)
        return Score(*max(above.values(), default=NOTHING))

    def value(self, start, end, doubt):
        return max(self.score(start, end, degrees, doubt).value for degrees in self.directions)

    @cached_property
    def unrounded(self):
        """The same search at 10,000 times the prices, where every board is worth whole cents."""
        prices = [price._replace(per_meter=10_000 * price.per_meter) for price in self.job.prices]
        return Search(self.job._replace(prices=prices))

    def rate(self, stretch, doubt):
        """The most that the stretch yields, in cents a meter."""
        only = frozenset([stretch])
        scores = [self.unrounded.best_slabs(only, degrees, doubt) for degrees in self.directions]
        return max(scores).value // stretch[0]

    def ceiling(self, start, end, doubt):
        """A quick limit on `value`: what the piece would be worth if nothing were rounded down."""
        if self.job.lengths:
            return math.inf
        earned = [price.min_length for price in self.job.prices if price.min_length <= end - start]
        if not earned:
            return 0
        return self.rate(self.stretch(start, end, max(earned)), doubt) * (end - start) // 10_000

    def places(self):
        """Where the first piece could end."""
        if self.job.full_length:
            return []
        return cut_positions(self.job) if self.job.cut_at is None else [self.job.cut_at]

    def crosscut(self, at, worth, doubt):
        return worth(self.start, at, doubt) + worth(at + self.job.kerf, self.end, doubt)

    def crosscuts(self, at_least):
        """What the log is surely worth at each place that might give `at_least`, and a cent."""
        return {
            at: self.crosscut(at, self.value, SURELY)
            for at in self.places()
            if self.crosscut(at, self.ceiling, SURELY) >= max(at_least, 1)
        }


def check_pieces(search, report):
    """Each direction's value is right, and no piece could be sawn better."""
    for row in report.directions:
        whole = search.start, search.end, row.degrees
        low, high = search.score(*whole, SURELY), search.score(*whole, POSSIBLY)
        assert low.value <= row.value <= high.value, (row, low, high)
    for piece in report.pieces:
        for degrees in search.directions:
            rival = search.score(piece.start, piece.end, degrees, SURELY)
            assert rival.value <= piece.value, (piece.heading, degrees, rival)
            if piece.boards and degrees < piece.degrees:
                assert rival.value < piece.value, (piece.heading, degrees)
            if degrees == piece.degrees:
                assert rival <= Score(piece.value, -len(piece.cuts)), (piece.heading, rival)


def check_crosscut(search, report, is_rounded):
    """The cut is worth what's said, no other place is better, and an earlier one isn't as good.

    Names any tie.
    """
    cut, found = named_cut(report)
    low, high = (search.crosscut(cut, search.value, doubt) for doubt in (SURELY, POSSIBLY))
    assert low <= found <= high and found <= sum(piece.value for piece in report.pieces)
    surely = search.crosscuts(at_least=found)
    assert is_rounded or all(value < found for at, value in surely.items() if at < cut)
    assert found > 0 or cut == search.places()[0]

    # Rounding may cost a cent a board.
    allowance = sum(piece.count for piece in report.pieces) if is_rounded else 0
    assert all(value - allowance <= found for value in surely.values())
    if len(report.pieces) == 2 and not is_rounded and list(surely.values()).count(found) > 1:
        yield "tied crosscuts"


def mirrored(job):
    """A log that's the same from either end, so that each crosscut ties with another."""
    end = job.log[-1][0]
    return job._replace(log=job.log + [(2 * end - at, outline) for at, outline in job.log[-2::-1]])


def small_job(rng, is_rounded):
    """A log that's a few millimeters long, so that sections, minimums and the blade often meet."""
    length = rng.randint(12, 30)
    log = crooked_log(rng, rng.randint(2, 5), rng.randint(3, 8), rng.randint(14, 36), length)
    prices = [
        Price(
            thickness=rng.choice([10, 12, 17, 23]),
            width=rng.choice([10, 13, 20, 31]),
            min_length=rng.randint(1, length),
            per_meter=rng.randint(10_000, 50_000) if is_rounded else 10_000 * rng.randint(1, 4),
        )
        for _ in range(rng.randint(1, 5))
    ]
    return Job(log, prices, rng.randint(0, 6), rng.choice([50, 90, 180]))


def lengthened(rng, job, chance_of_ends=0.7):
    """Makes a small job long enough to sell, with its sections and minimums as crowded as before.

    Each minimum gains 100 mm. So does each end of the log, and then a cut in the middle leaves
    pieces that fit the same sections and earn the same prices as they did. Or else just one place
    does, which keeps sections close to the ends.
    """
    start, end = job.log[0][0], job.log[-1][0]
    places = [start, end - 1] if rng.random() < chance_of_ends else [rng.randrange(start, end)]

    def moved(at):
        return at + 1000 * sum(place < at for place in places)

    return job._replace(
        log=[(moved(at), outline) for at, outline in job.log],
        prices=[price._replace(min_length=1000 + price.min_length) for price in job.prices],
        cut_at=None if job.cut_at is None else moved(job.cut_at),
    )


def small_stock_job(rng):
    """A thin log that's a few of the shortest stock lengths long. Its prices get rounded."""
    length = rng.randint(2000, 3500)
    log = crooked_log(rng, rng.randint(2, 7), rng.randint(3, 8), rng.randint(14, 36), length)
    prices = [
        Price(
            thickness=rng.choice([10, 12, 17, 23]),
            width=rng.choice([10, 13, 20, 31]),
            min_length=max(1000, rng.randint(900, 1500)),
            per_meter=rng.randint(10, 200),
        )
        for _ in range(rng.randint(1, 5))
    ]
    lengths = [rng.randint(1000, 2000) for _ in range(rng.randint(1, 4))]
    job = Job(log, prices, rng.randint(0, 6), rng.choice([50, 90, 180]))
    return job._replace(lengths=lengths, trim=rng.choice([0, 1, 75]))


def check_small(job, is_rounded):
    """Names what the job has tried."""
    search = Search(job)
    if run(job) is None:
        assert search.value(search.start, search.end, SURELY) == 0
        assert not any(search.crosscuts(at_least=1).values())
        yield "no boards"
        return
    if search.places():
        report = audit_with_cut(job)
        yield from check_crosscut(search, report, is_rounded)
    else:
        report = audit(job)
        assert len(report.summary) == 1
    check_pieces(search, report)
    yield f"{len(report.pieces)} pieces"


if __name__ == "__main__":
    rng = random.Random(2)
    seen = Counter()
    for index in range(300):
        is_rounded = index % 3 == 0
        job = small_job(rng, is_rounded)
        job = lengthened(rng, mirrored(job) if index % 4 == 0 else job)
        seen.update(check_small(job, is_rounded))
    assert len(seen) == 4 and min(seen.values()) >= 5, seen

    # Real logs are too long to try every crosscut.
    for index in range(6):
        job = mill_job(rng)._replace(step=rng.choice([45, 70]), full_length=index == 0)
        check_pieces(Search(job), audit(job))

    # With stock lengths, nothing is allowed for rounding.
    seen = Counter()
    for _ in range(60):
        seen.update(check_small(small_stock_job(rng), is_rounded=False))
    assert len(seen) == 4 and min(seen.values()) >= 5, seen

    for _ in range(3):
        job = stock_job(rng)._replace(step=100)
        check_pieces(Search(job), audit(job))

    # Nor is anything allowed for a given cut, which is made just when it beats the whole log.
    for make_job in (
        lambda: lengthened(rng, with_given_cut(rng, small_job(rng, is_rounded=True))),
        lambda: with_given_cut(rng, small_stock_job(rng)),
    ):
        seen = Counter()
        for _ in range(200):
            seen.update(check_small(make_job(), is_rounded=False))
        assert len(seen) == 3 and min(seen.values()) >= 5, seen

    # "No board" speaks for no crosscut unless one was tried.
    seen = Counter()
    for _ in range(40):
        job = lengthened(rng, small_job(rng, is_rounded=True))
        seen.update(check_small(job._replace(full_length=True), is_rounded=False))
    assert len(seen) == 2 and min(seen.values()) >= 5, seen

    # A blade that's wider than the gaps between sections can take off a bad end by itself.
    seen = Counter()
    for _ in range(200):
        job = small_job(rng, is_rounded=False)._replace(kerf=rng.randint(6, 10))
        job = lengthened(rng, job, chance_of_ends=0)
        seen.update(check_small(job, is_rounded=False))
        if (report := run(job)) and named_cut(report)[0] == cut_positions(job)[-1]:
            seen["last position"] += 1
    assert seen["last position"] >= 5, seen
