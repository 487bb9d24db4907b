"""A slow search for the most valuable plan, which tries every tenth of a millimeter."""
import math
from collections import defaultdict, namedtuple
from functools import cache, cached_property

from .geometry import SURELY, spans
from .jobs import board_values, cut_positions, outlines_to_fit, sections_to_fit

# The greater is the better. `minus_cuts` is the number of slab cuts, negated.
Score = namedtuple("Score", "value minus_cuts")
NOTHING = Score(0, 0)


class Search:
    def __init__(self, job):
        self.job = job
        self.directions = range(0, 180, job.step)
        self.start, self.end = job.log[0][0], job.log[-1][0]
        self.spans = cache(spans)
        self.edging = cache(self.edging)
        self.rate = cache(self.rate)
        self.yields = cache(self.yields)
        self.best_slabs = cache(self.best_slabs)

        # Every start of every stock length, grouped by the sections that it has to fit.
        self.starts = defaultdict(list)
        for length in set(job.lengths):
            for start in range(self.start, self.end - length - job.trim + 1):
                self.starts[self.stretch(start, start + length + job.trim, length)].append(start)

    def stretch(self, start, end, length):
        sections = sections_to_fit(self.job.log, start, end)
        return length, sections[0][0], sections[-1][0]

    def stretches(self, start, end):
        """The choices for a slab of a piece: a length, and the first and last section to fit."""
        if not self.job.lengths:
            return frozenset([self.stretch(start, end, end - start)])
        return frozenset(
            (length, first, last)
            for (length, first, last), starts in self.starts.items()
            if max(starts[0], start) <= min(starts[-1], end - length - self.job.trim)
        )

    def edging(self, length):
        """For each thickness, the most that a slab of each width can yield."""
        kerf, tables = self.job.kerf, {}
        widest = 2 * max(math.hypot(*point) for _, outline in self.job.log for point in outline)
        for (thickness, width), value in board_values(self.job.prices, length).items():
            # Each board takes a blade's width with it, so the slab is given one to spare.
            table = tables.setdefault(thickness, [0] * (int(widest) + kerf + 2))
            for room in range(width + kerf, len(table)):
                table[room] = max(table[room], table[room - width - kerf] + value)
        return {thickness: table[kerf:] for thickness, table in tables.items()}

    def yields(self, stretch, degrees, doubt):
        """The value of each slab that has any, by its lowest face and its thickness."""
        length, first, last = stretch
        outlines = outlines_to_fit(self.job.log, first, last)
        each = [self.spans(tuple(outline), degrees, doubt) for outline in outlines]
        wood = {
            y: (max(one[y][0] for one in each), min(one[y][1] for one in each))
            for y in set(each[0]).intersection(*each)
        }
        found = {}
        for thickness, table in self.edging(length).items():
            for y, lower in wood.items():
                if upper := wood.get(y + thickness):
                    if value := table[max(0, min(lower[1], upper[1]) - max(lower[0], upper[0]))]:
                        found[y, thickness] = value
        return found

    def score(self, start, end, degrees, doubt):
        return self.best_slabs(self.stretches(start, end), degrees, doubt)

    def best_slabs(self, stretches, degrees, doubt):
        slabs = defaultdict(dict)
        for stretch in stretches:
            for (y, thickness), value in self.yields(stretch, degrees, doubt).items():
                slabs[y][thickness] = max(value, slabs[y].get(thickness, 0))

        # The best slabs whose lowest face is at a height, and those that are anywhere above it.
        at, above = {}, {}
        for y in range(max(slabs, default=0), min(slabs, default=0) - 1, -1):
            options = []
            for thickness, value in slabs[y].items():
                rest = above.get(y + thickness + self.job.kerf, NOTHING)
                options.append((value + rest[0], rest[1] - 2))
                if rest := at.get(y + thickness + self.job.kerf):
                    options.append((value + rest[0], rest[1] - 1))
            at[y] = max(options, default=None)
            above[y] = max(above.get(y + 1, NOTHING), at[y] or NOTHING)
        return Score(*max(above.values(), default=NOTHING))

    def value(self, start, end, doubt):
        return max(self.score(start, end, degrees, doubt).value for degrees in self.directions)

    @cached_property
    def unrounded(self):
        """The same search at 10,000 times the prices, where every board is worth whole cents."""
        prices = [price._replace(per_meter=10_000 * price.per_meter) for price in self.job.prices]
        return Search(self.job._replace(prices=prices))

    def rate(self, stretch, doubt):
        """The most that the stretch yields, in cents a meter."""
        only = frozenset([stretch])
        scores = [self.unrounded.best_slabs(only, degrees, doubt) for degrees in self.directions]
        return max(scores).value // stretch[0]

    def ceiling(self, start, end, doubt):
        """A quick limit on `value`: what the piece would be worth if nothing were rounded down."""
        if self.job.lengths:
            return math.inf
        earned = [price.min_length for price in self.job.prices if price.min_length <= end - start]
        if not earned:
            return 0
        return self.rate(self.stretch(start, end, max(earned)), doubt) * (end - start) // 10_000

    def places(self):
        """Where the first piece could end."""
        if self.job.full_length:
            return []
        return cut_positions(self.job) if self.job.cut_at is None else [self.job.cut_at]

    def crosscut(self, at, worth, doubt):
        return worth(self.start, at, doubt) + worth(at + self.job.kerf, self.end, doubt)

    def crosscuts(self, at_least):
        """What the log is surely worth at each place that might give `at_least`, and a cent."""
        return {
            at: self.crosscut(at, self.value, SURELY)
            for at in self.places()
            if self.crosscut(at, self.ceiling, SURELY) >= max(at_least, 1)
        }
