"""Makes up jobs."""
import math

from .geometry import hull
from .jobs import Job, Price, cut_positions

PRICES = [
    Price(10 * thickness, 10 * width, 10 * length, round(thickness * width**1.2 * rate))
    for thickness in (19, 25, 38, 50, 75)
    for width in (50, 75, 100, 150, 200, 250)
    for length, rate in ((1200, 0.020), (3600, 0.023))
]


def crooked_log(rng, count, corners, radius, length):
    """A bowed, tapering, oval log. Either end may be the thin one."""
    start, taper, oval = rng.randint(0, length), rng.uniform(0, 0.4), rng.uniform(0.7, 1)
    bow_x, bow_y, axis_x, axis_y = (rng.uniform(-0.5, 0.5) * radius for _ in range(4))
    positions, outlines = [], []
    for i in range(count):
        along = i / (count - 1)
        size, bow, twist = radius * (1 - taper * along), 4 * along * (1 - along), rng.random()
        angles = [twist + math.tau * k / corners for k in range(corners)]
        points = [
            (
                round(axis_x + bow * bow_x + size * math.cos(angle)),
                round(axis_y + bow * bow_y + size * oval * math.sin(angle)),
            )
            for angle in angles
        ]
        positions.append(start + round(length * along))
        outlines.append(hull(points))
    return list(zip(positions, outlines[:: rng.choice([1, -1])]))


def mill_job(rng):
    """A log, a blade and prices such as a real mill has."""
    count, corners = rng.randint(2, 9), rng.randint(5, 24)
    log = crooked_log(rng, count, corners, rng.randint(1200, 3500), rng.randint(25_000, 60_000))
    return Job(log, rng.sample(PRICES, len(PRICES)), rng.randint(0, 70), rng.choice([7, 15, 45]))


def stock_job(rng):
    """The same, sawn to stock lengths."""
    lengths = rng.sample(range(12_000, 54_001, 6000), rng.randint(1, 5)) + [18_000]
    return mill_job(rng)._replace(lengths=lengths, trim=rng.choice([0, 505, 1000]))


def with_given_cut(rng, job):
    """The job with a --cut-at that's anywhere, or puts a face of the blade at or by a section."""
    allowed = cut_positions(job)
    near = [at - face + off for at, _ in job.log for face in (0, job.kerf) for off in (-1, 0, 1)]
    near = [at for at in near if at in allowed]
    return job._replace(cut_at=rng.choice(rng.choice([allowed, near])))
