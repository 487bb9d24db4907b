"""Makes logs for the scripts, runs the built program, $PROGRAM, on them, and reads its report.

Distances are whole tenths of a millimeter, and money is whole cents.
"""
import math
import os
import re
import subprocess
from collections import namedtuple
from decimal import Decimal

# A log is a list of (position, counterclockwise corners). `lengths` are the stock lengths, if any.
Job = namedtuple(
    "Job", "log prices kerf step full_length lengths trim cut_at", defaults=(15, False, (), 0, None)
)
Price = namedtuple("Price", "thickness width min_length per_meter")

# `degrees` and `area` are None for an offcut.
Report = namedtuple("Report", "summary directions pieces")
Compared = namedtuple("Compared", "degrees count value")
Piece = namedtuple("Piece", "start end count value heading advice degrees area cuts boards sketch")
Cut = namedtuple("Cut", "number top bottom frees")
Board = namedtuple(
    "Board", "number slab thickness width length start end left right value bottom top"
)

PRICES = [
    Price(10 * thickness, 10 * width, 10 * length, round(thickness * width**1.2 * rate))
    for thickness in (19, 25, 38, 50, 75)
    for width in (50, 75, 100, 150, 200, 250)
    for length, rate in ((1200, 0.020), (3600, 0.023))
]


def cross(a, b, p):
    return (b[0] - a[0]) * (p[1] - a[1]) - (b[1] - a[1]) * (p[0] - a[0])


def edges(corners):
    return zip(corners, corners[1:] + corners[:1])


def hull(points):
    def half(ordered):
        kept = []
        for point in ordered:
            while len(kept) > 1 and cross(kept[-2], kept[-1], point) <= 0:
                kept.pop()
            kept.append(point)
        return kept[:-1]

    return half(sorted(points)) + half(sorted(points, reverse=True))


def area(corners):
    return sum(cross(corners[0], a, b) for a, b in edges(corners)) / 2


def clipped(corners, sides):
    """The part of a polygon that's to the left of every side."""
    for a, b in sides:
        kept = []
        for p, q in edges(corners):
            here, there = cross(a, b, p), cross(a, b, q)
            if here >= 0:
                kept.append(p)
            if here * there < 0:
                kept.append(tuple(s + (t - s) * here / (here - there) for s, t in zip(p, q)))
        corners = kept
    return corners


def turned(corners, degrees):
    """The corners after the sawyer turns the log clockwise. It's exact at 0 and 90 degrees."""
    cos, sin = math.cos(math.radians(degrees)), math.sin(math.radians(degrees))
    if degrees % 90 == 0:
        cos, sin = round(cos), round(sin)
    return [(x * cos + y * sin, y * cos - x * sin) for x, y in corners]


def angle_error(degrees):
    """How far a point may be from where `turned` puts it, for each unit that it's from the axis."""
    return 0 if degrees % 90 == 0 else math.radians(0.0001)


def sections_to_fit(log, start, end):
    """The sections along a piece, and the one beyond each end that falls between two."""
    first = max(position for position, _ in log if position <= start)
    last = min(position for position, _ in log if position >= end)
    return [(position, corners) for position, corners in log if first <= position <= last]


def outlines_to_fit(log, start, end):
    return [corners for _, corners in sections_to_fit(log, start, end)]


def board_values(prices, length):
    """What a board of this length is worth, by its thickness and width."""
    values = {}
    for price in prices:
        if price.min_length <= length:
            size = (price.thickness, price.width)
            values[size] = max(values.get(size, 0), price.per_meter * length // 10_000)
    return values


def crooked_log(rng, count, corners, radius, length):
    """A bowed, tapering, oval log. Either end may be the thin one."""
    start, taper, oval = rng.randint(0, length), rng.uniform(0, 0.4), rng.uniform(0.7, 1)
    bow_x, bow_y, axis_x, axis_y = (rng.uniform(-0.5, 0.5) * radius for _ in range(4))
    positions, outlines = [], []
    for i in range(count):
        along = i / (count - 1)
        size, bow, twist = radius * (1 - taper * along), 4 * along * (1 - along), rng.random()
        angles = [twist + math.tau * k / corners for k in range(corners)]
        points = [
            (
                round(axis_x + bow * bow_x + size * math.cos(angle)),
                round(axis_y + bow * bow_y + size * oval * math.sin(angle)),
            )
            for angle in angles
        ]
        positions.append(start + round(length * along))
        outlines.append(hull(points))
    return list(zip(positions, outlines[:: rng.choice([1, -1])]))


def mill_job(rng):
    """A log, a blade and prices such as a real mill has."""
    count, corners = rng.randint(2, 9), rng.randint(5, 24)
    log = crooked_log(rng, count, corners, rng.randint(1200, 3500), rng.randint(25_000, 60_000))
    return Job(log, rng.sample(PRICES, len(PRICES)), rng.randint(0, 70), rng.choice([7, 15, 45]))


def stock_job(rng):
    """The same, sawn to stock lengths."""
    lengths = rng.sample(range(12_000, 54_001, 6000), rng.randint(1, 5)) + [18_000]
    return mill_job(rng)._replace(lengths=lengths, trim=rng.choice([0, 505, 1000]))


def cut_positions(job):
    """Where the first piece may end, so that both pieces have some length."""
    return range(job.log[0][0] + 1, job.log[-1][0] - job.kerf)


def with_given_cut(rng, job):
    """The job with a --cut-at that's anywhere, or puts a face of the blade at or by a section."""
    allowed = cut_positions(job)
    near = [at - face + off for at, _ in job.log for face in (0, job.kerf) for off in (-1, 0, 1)]
    near = [at for at in near if at in allowed]
    return job._replace(cut_at=rng.choice(rng.choice([allowed, near])))


def mm(distance):
    return str(Decimal(distance) / 10)


def whole(text, places):
    number = Decimal(text).scaleb(places)
    assert number == int(number), text
    return int(number)


def tenths(text):
    return whole(text, 1)


def cents(text):
    return whole(text, 2)


def counted(text):
    return int(text.replace(",", ""))


class Refused(Exception):
    """The program ended with exit code 2 and this message."""


def ways_tried(job):
    if job.full_length or not cut_positions(job):
        return "at full length"
    where = "anywhere" if job.cut_at is None else f"at {mm(job.cut_at)} mm"
    return f"at full length, or cut in two {where}"


def run(job, *options):
    """Returns the report, or None if it says that no board can be sawn in the job's ways."""
    with open("log", "w") as file:
        for index, (position, corners) in enumerate(job.log):
            either_way = corners[::-1] if index % 3 == 1 else corners
            file.write(f"{mm(position)}: {' '.join(f'{mm(x)},{mm(y)}' for x, y in either_way)}\n")
    with open("prices", "w") as file:
        file.write("thickness,width,min_length,price_per_meter\n")
        for *sizes, per_meter in job.prices:
            file.write(f"{','.join(map(mm, sizes))},{Decimal(per_meter) / 100}\n")
    command = [os.environ["PROGRAM"], "log", "--prices", "prices", "--kerf", mm(job.kerf)]
    command += ["--step", str(job.step), *["--full-length"] * job.full_length, *options]
    if job.lengths:
        command += ["--lengths", ",".join(map(mm, job.lengths)), "--trim", mm(job.trim)]
    if job.cut_at is not None:
        command += ["--cut-at", mm(job.cut_at)]
    done = subprocess.run(command, capture_output=True, text=True)
    if done.returncode == 2 and not done.stdout:
        raise Refused(done.stderr)
    assert done.returncode == 0, done.stderr
    text = done.stdout
    if text.startswith("No board"):
        assert text == f"No board on the price list can be sawn from this log {ways_tried(job)}.\n"
        return None
    directions = [
        Compared(int(degrees), int(count), cents(value))
        for degrees, count, value in table(text, "Directions compared")
    ]
    pieces = [read_piece(job, part) for part in re.split(r"^== ", text, flags=re.M)[1:]]
    return Report(text.split("\n\n")[0].splitlines(), directions, pieces)


def table(text, title):
    return [line.split() for line in text.split(title)[1].split("\n\n")[0].splitlines()[2:]]


def read_piece(job, text):
    heading, rest = text.split(" ==\n")
    found = re.fullmatch(r"(\S+) to (\S+) mm: ([\d,]+) boards? worth (\S+)", heading)
    totals = tenths(found[1]), tenths(found[2]), counted(found[3]), cents(found[4])
    if rest.strip() == "This piece is an offcut.":
        return Piece(*totals, heading, rest.strip(), None, None, [], [], [])
    common, advice = rest.splitlines()[:2]
    area = float(re.fullmatch(r"Its sections have (\S+) sq cm of wood in common.", common)[1])
    degrees = 0
    if advice != "Saw it as it was measured, with level cuts.":
        degrees = int(re.match(r"Turn it (\d+) degrees? clockwise,", advice)[1])
    cuts = [
        Cut(int(number), tenths(top), tenths(bottom), int(frees[0]) if frees else None)
        for number, top, bottom, *frees in table(rest, "Blade positions")
    ]

    # The report gives a board's height only by the cut that frees its slab.
    boards, bottoms = [], {cut.frees: cut.top for cut in cuts}
    for number, slab, *distances, value in table(rest, "Boards, with"):
        if not job.lengths:
            distances[3:3] = found[1], found[2]
        bottom = bottoms[int(slab)]
        heights = bottom, bottom + tenths(distances[0])
        columns = int(number), int(slab), *map(tenths, distances), cents(value)
        boards.append(Board(*columns, *heights))
    sketch = rest.split("with the common wood dotted\n")[1].rstrip().splitlines()
    return Piece(*totals, heading, advice, degrees, area, cuts, boards, sketch)
