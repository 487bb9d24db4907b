#!/usr/bin/env python3
"""Runs the built program, $PROGRAM, on crooked logs, and audits the report that it prints.

The audit reads only what the sawyer reads, and turns the log with ordinary trigonometry. So it
also covers the parsing, the printing and what "clockwise" means, which the proofs leave out.
"""
import math
import os
import random
import re
import subprocess
import xml.etree.ElementTree as xml
from decimal import Decimal
from itertools import combinations

# A direction is within 0.0001 degrees of its printed angle, which moves a point by this much for
# each millimeter that it is from the axis.
ANGLE_ERROR = math.radians(0.0001)

# Thickness, width, minimum length and price per meter.
PRICES = [
    (thickness, width, length, Decimal(round(thickness * width**1.2 * rate)) / 100)
    for thickness in (19, 25, 38, 50, 75)
    for width in (50, 75, 100, 150, 200, 250)
    for length, rate in ((1200, 0.020), (3600, 0.023))
]


def cross(a, b, p):
    return (b[0] - a[0]) * (p[1] - a[1]) - (b[1] - a[1]) * (p[0] - a[0])


def hull(points):
    def half(ordered):
        kept = []
        for point in ordered:
            while len(kept) > 1 and cross(kept[-2], kept[-1], point) <= 0:
                kept.pop()
            kept.append(point)
        return kept[:-1]

    return half(sorted(points)) + half(sorted(points, reverse=True))


def crooked_log(rng, count, corners, radius):
    """A bowed, tapering, oval log, as (position, counterclockwise corners) in millimeters."""
    length, taper, oval = rng.randint(2500, 6000), rng.uniform(0, 0.4), rng.uniform(0.7, 1)
    bow_x, bow_y, axis_x, axis_y = (rng.uniform(-0.5, 0.5) * radius for _ in range(4))
    log = []
    for i in range(count):
        along = i / (count - 1)
        size, bow, twist = radius * (1 - taper * along), 4 * along * (1 - along), rng.random()
        angles = [twist + math.tau * k / corners for k in range(corners)]
        tenths = [
            (
                round(10 * (axis_x + bow * bow_x + size * math.cos(angle))),
                round(10 * (axis_y + bow * bow_y + size * oval * math.sin(angle))),
            )
            for angle in angles
        ]
        log.append((round(length * along), [(x / 10, y / 10) for x, y in hull(tenths)]))
    return log


def run(log, kerf, *options):
    with open("log", "w") as file:
        for position, corners in log:
            file.write(f"{position}: {' '.join(f'{x},{y}' for x, y in corners)}\n")
    with open("prices", "w") as file:
        file.write("thickness,width,min_length,price_per_meter\n")
        file.writelines(",".join(map(str, row)) + "\n" for row in PRICES)
    command = [os.environ["PROGRAM"], "log", "--prices", "prices", "--kerf", str(kerf), *options]
    return subprocess.run(command, check=True, stdout=subprocess.PIPE, text=True).stdout


def table(text, title):
    lines = text.split(title)[1].split("\n\n")[0].splitlines()[2:]
    return [[Decimal(cell) for cell in line.split()] for line in lines]


def assert_inside(corners, degrees, across, height):
    # The sawyer turned the log clockwise, so turn the point back.
    cos, sin = math.cos(math.radians(degrees)), math.sin(math.radians(degrees))
    point = (across * cos - height * sin, across * sin + height * cos)
    for a, b in zip(corners, corners[1:] + corners[:1]):
        assert cross(a, b, point) / math.dist(a, b) >= -ANGLE_ERROR * math.hypot(*point), point


def audit_piece(log, kerf, start, end, text):
    """Returns the value of the piece's boards."""
    if "offcut" in text:
        return 0
    turn = re.search(r"Turn it (\d+) degrees? clockwise", text)
    cuts = table(text, "Blade positions")
    assert all(cut[1] - cut[2] == kerf for cut in cuts)
    slab_bottoms = {cut[3]: cut[1] for cut in cuts if len(cut) == 4}
    boxes, total = [], 0
    for _, slab, thickness, width, length, left, right, value in table(text, "Boards, with"):
        bottom, top = slab_bottoms[slab], slab_bottoms[slab] + thickness
        assert length == end - start and right - left == width
        assert any(cut[2] == top for cut in cuts)
        assert all(cut[2] >= top or cut[1] <= bottom for cut in cuts)
        rate = max(row[3] for row in PRICES if row[:2] == (thickness, width) and row[2] <= length)
        assert value * 100 == math.floor(rate * length / 10)
        for position, corners in log:
            if start <= position <= end:
                for across in (left, right):
                    for height in (bottom, top):
                        assert_inside(corners, int(turn[1]) if turn else 0, float(across), float(height))
        boxes.append((left, right, bottom, top))
        total += value
    for a, b in combinations(boxes, 2):
        assert max(b[0] - a[1], a[0] - b[1], b[2] - a[3], a[2] - b[3]) >= kerf
    return total


def audit(log, kerf, *options):
    """Returns the number of pieces."""
    report = run(log, kerf, "--svg", "end.svg", *options)
    parts = re.findall(r"^== (\S+) to (\S+) mm(.*?)(?=^==|\Z)", report, re.M | re.S)
    pieces = [(Decimal(start), Decimal(end), text) for start, end, text in parts]
    total = sum(audit_piece(log, kerf, *piece) for piece in pieces)
    assert total == Decimal(re.search(r"worth (\d+\.\d\d)", report)[1])
    assert pieces[0][0] == log[0][0] and pieces[-1][1] == log[-1][0]
    full_length = max(row[2] for row in table(report, "Directions compared"))
    if len(pieces) == 1:
        assert total == full_length
    else:
        assert total > full_length and pieces[0][1] + kerf == pieces[1][0]
    assert len(xml.parse("end.svg").findall("{*}g")) == len(pieces)
    return len(pieces)


if __name__ == "__main__":
    rng = random.Random(1)
    piece_counts = set()
    for _ in range(40):
        log = crooked_log(rng, rng.randint(2, 9), rng.randint(5, 24), rng.randint(120, 350))
        kerf = Decimal(rng.randint(0, 70)) / 10
        piece_counts.add(audit(log, kerf, "--step", str(rng.choice([7, 15, 45]))))
    assert piece_counts == {1, 2}

    # A scanner's worth of sections, and then the widest and longest log that's accepted.
    audit(crooked_log(rng, 200, 120, 300), Decimal("3.2"))
    square = [(-5000, -5000), (5000, -5000), (5000, 5000), (-5000, 5000)]
    audit([(0, square), (100_000, square)], Decimal(100), "--step", "45")
