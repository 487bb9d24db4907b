#!/usr/bin/env python3
"""Runs the built program on outlines with dents, as a scanner or a careless hand would give them.

An outline has to be accepted just if it's one loop whose dents are at most 2 mm deep. Then no board
may reach into a dent, and no more wood may be given up than the rim that's allowed.
"""
import math
import random
import re
import xml.etree.ElementTree as xml
from collections import Counter
from fractions import Fraction
from itertools import combinations

from support.geometry import POSSIBLY, SURELY, angle_error, area, clipped, common_wood, cross
from support.geometry import distinct, edges, hull, turned
from support.jobs import Job, Price, outlines_to_fit
from support.program import Refused, run
from support.samples import PRICES, crooked_log
from support.search import Search
from support.situations import expect_seen
from support.svg import Panel, check_outlines
from support.units import tenths

MAX_DENT, SPARE_RIM = 20, 5


def crossing_corners(outline):
    """The corners of every two edges that meet, other than where one ends and the next begins."""
    found, sides = set(), list(edges(distinct(outline)))
    for (i, (a, b)), (j, (c, d)) in combinations(enumerate(sides), 2):
        turn = cross(c, d, a) - cross(c, d, b)
        if turn:
            along = Fraction(cross(c, d, a), turn), Fraction(-cross(a, b, c), turn)
            meets = j - i not in (1, len(sides) - 1) and all(0 <= part <= 1 for part in along)
        else:
            meets = cross(a, b, c) == 0 and max(min(a, b), min(c, d)) < min(max(a, b), max(c, d))
        if meets:
            found |= {a, b, c, d}
    return found


def dents(outline):
    """Each side of a band round the outline: its ends, and the depth of each corner under it."""
    corners = distinct(outline if area(outline) > 0 else outline[::-1])
    for a, b in edges(hull(corners)):
        onward = corners[corners.index(a) :] + corners
        yield a, b, {p: cross(a, b, p) / math.dist(a, b) for p in onward[: onward.index(b)]}


def faults(outline):
    """The corners that a refusal may name. There are none if the outline has to be accepted."""
    return crossing_corners(outline) or {
        corner
        for _, _, depths in dents(outline)
        for corner, depth in depths.items()
        if depth == max(depths.values()) > MAX_DENT
    }


def deepest(outline):
    return max(max(depths.values()) for _, _, depths in dents(outline))


def inset(outline, rim):
    """What's inside the band, with each side moved in by `rim` of the depth of its own dent."""
    sides = []
    for a, b, depths in dents(outline):
        part = rim(max(depths.values())) / math.dist(a, b)
        sides.append([(x - (b[1] - a[1]) * part, y + (b[0] - a[0]) * part) for x, y in (a, b)])
    far = 100_000
    return clipped([(-far, -far), (far, -far), (far, far), (-far, far)], sides)


def inset_job(job, rim):
    return job._replace(log=[(at, inset(outline, rim)) for at, outline in job.log])


def check_inside(job, piece):
    """Each measured outline covers the whole area of each board."""
    for outline in outlines_to_fit(job.log, piece.start, piece.end):
        corners = turned(outline, piece.degrees)
        doubt = angle_error(piece.degrees) * max(math.hypot(*corner) for corner in corners)
        for board in piece.boards:
            left, right = board.left + doubt, board.right - doubt
            bottom, top = board.bottom + doubt, board.top - doubt
            box = [(left, bottom), (right, bottom), (right, top), (left, top)]
            assert abs(area(clipped(corners, edges(box)))) > area(box) - 1e-6, board


def check_plan(job):
    report = run(job, "--svg", "end.svg")

    # NOTES.md says what wood is left. These are just within that and just around it.
    least, most = inset_job(job, lambda dent: dent + 1e-6), inset_job(job, lambda dent: dent - 1e-6)
    for (_, outline), (_, left) in zip(job.log, least.log):
        rim = deepest(outline) + SPARE_RIM
        core = inset(outline, lambda _: rim)
        assert all(cross(a, b, corner) >= 0 for a, b in edges(left) for corner in core)

    low, high = Search(least), Search(most)
    if report is None:
        assert low.value(low.start, low.end, SURELY) == 0
        return
    for piece, group in zip(report.pieces, xml.parse("end.svg").findall("{*}g"), strict=True):
        span = piece.start, piece.end
        assert low.value(*span, SURELY) <= piece.value <= high.value(*span, POSSIBLY), piece.heading
        check_outlines(Panel(job, piece, group))
        if piece.boards:
            check_inside(job, piece)
            wood = common_wood(outlines_to_fit(most.log, *span))
            assert abs(area(wood) / 10_000 - piece.area) <= 0.0501


def check(job):
    """Returns what came of the job."""
    for line, (_, outline) in enumerate(job.log, 1):
        if corners := faults(outline):
            try:
                run(job)
            except Refused as refusal:
                message = rf"sawplan: log: line {line}: the outline isn't convex near (\S+),(\S+)\n"
                assert tuple(map(tenths, re.fullmatch(message, str(refusal)).groups())) in corners
                return "crossed" if crossing_corners(outline) else "too deep"
            raise AssertionError(f"accepted {outline}")
    check_plan(job)
    return f"dents of up to {math.ceil(max(deepest(outline) for _, outline in job.log) / 10)} mm"


def oval(count, radius, ratio=1, twist=0, grid=1):
    angles = [twist + math.tau * k / count for k in range(count)]
    exact = [(radius * math.cos(angle), radius * ratio * math.sin(angle)) for angle in angles]
    return [(grid * round(x / grid), grid * round(y / grid)) for x, y in exact]


def scanned_job(rng, count, grid):
    def section():
        return oval(count, rng.randint(1200, 1800), rng.uniform(0.7, 1), rng.random(), grid)

    return Job([(0, section()), (30_000, section())], rng.sample(PRICES, 12), 32, 70)


def notched(rng, outline):
    """Adds corners near some sides. They may be out of order, and then overhang or cross."""
    corners = []
    for a, b in edges(outline):
        corners.append(a)
        count, length = rng.choice([0, 0, 0, 1, 2, 4]), math.dist(a, b)
        parts = [rng.random() for _ in range(count)]
        for part in parts if rng.random() < 0.2 else sorted(parts):
            inward = rng.choice([0, rng.randint(0, 12), rng.randint(0, 22)]) / length
            dx, dy = b[0] - a[0], b[1] - a[1]
            x, y = a[0] + dx * part - dy * inward, a[1] + dy * part + dx * inward
            corners.append((round(x), round(y)))
    start = rng.randrange(len(corners))
    return corners[start:] + corners[:start]


def notched_job(rng):
    """A thin log, and boards that are small enough to fit in its dents."""
    log = crooked_log(rng, rng.randint(2, 3), rng.randint(3, 7), rng.randint(80, 160), 10_000)
    sizes = [(rng.randint(10, 30), rng.randint(10, 50)) for _ in range(3)]
    prices = [Price(*size, rng.randint(1000, 9000), rng.randint(100, 900)) for size in sizes]
    log = [(at, notched(rng, outline)) for at, outline in log]
    return Job(log, prices, rng.randint(0, 4), rng.choice([50, 90]))


def test_rounded_outlines(rng):
    """Rounding each corner to a grid leaves shallow dents."""
    circle = oval(120, 1500, grid=10)
    check_plan(Job([(0, circle), (30_000, circle)], PRICES, 30, 90))
    for count, grid in [(360, 1), (120, 10), (720, 10)] * 2:
        check_plan(scanned_job(rng, count, grid))


def test_largest_logs(rng):
    """A scanner's worth of sections, and then the widest outline that's accepted."""
    many = [(400 * i, oval(360, 2000 - 5 * i, 0.9, rng.random())) for i in range(100)]
    wide = [(at, oval(20_000, 50_000)) for at in (0, 1_000_000)]
    for job in Job(many, PRICES, 32), Job(wide, [Price(20_000, 30_000, 1000, 100)], 1000, 45):
        for piece in run(job).pieces:
            check_inside(job, piece)


def test_notched_outlines(rng):
    seen = Counter(check(notched_job(rng)) for _ in range(400))
    kinds = "crossed", "too deep", "dents of up to 1 mm", "dents of up to 2 mm"
    expect_seen(seen, kinds, at_least=10)


if __name__ == "__main__":
    rng = random.Random(4)
    test_rounded_outlines(rng)
    test_largest_logs(rng)
    test_notched_outlines(rng)
