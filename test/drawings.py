#!/usr/bin/env python3
"""Compares the SVG drawing and the sketch in characters with the report and the measured log."""
import math
import random
import re
import xml.etree.ElementTree as xml
from collections import Counter

from support.geometry import SURELY, area, common_wood, depth, spans, turned
from support.jobs import outlines_to_fit, sections_to_fit
from support.program import run
from support.samples import mill_job, stock_job, with_given_cut
from support.situations import CUT, WHOLE, expect_seen, outcome
from support.svg import Panel, assert_near, assert_same_polygon, check_outlines, numbers, points
from support.units import mm


def check_frame(panel, panel_width, panel_height):
    """The outlines are within the panel, and 600 pixels across their longer side."""
    x0, y0, x1, y1 = panel.box
    assert 0 <= x0 and 0 <= y0 and x1 <= panel_width and y1 <= panel_height
    assert_near([max(x1 - x0, y1 - y0)], [600])


def check_dashes(job, panel, panel_height):
    """Just the section beyond the piece's end is dashed, and a caption says where it is."""
    piece = panel.piece
    positions = [at for at, _ in sections_to_fit(job.log, piece.start, piece.end)]
    beyond = [at for at in positions if not piece.start <= at <= piece.end]
    is_dashed = ["stroke-dasharray" in polygon.attrib for polygon in panel.gray]
    assert is_dashed == [at in beyond for at in positions]
    captions = [text for text in panel.painted("text") if "dashed" in text.text.lower()]
    for caption, at in zip(captions, beyond, strict=True):
        assert f" {mm(at)} mm" in caption.text and float(caption.get("y")) < panel_height


def check_words(job, panel):
    """The headings are the report's. The captions are below the view, and apart."""
    headings = [text.text for text in panel.painted("text")[:2]]
    assert headings == [panel.piece.heading, panel.piece.advice]
    captions = panel.painted("text", fill="#555")
    assert any("outside the brown wood" in text.text for text in captions) == bool(job.lengths)
    baselines = sorted(float(text.get("y")) for text in captions)
    assert all(b - a >= 16 for a, b in zip([680] + baselines, baselines))


def check_wood(job, panel):
    """The brown wood is what the outlines that are drawn share."""
    piece = panel.piece
    wood = turned(common_wood(outlines_to_fit(job.log, piece.start, piece.end)), piece.degrees or 0)
    [brown] = panel.painted("polygon", fill="#c99a62")
    assert_same_polygon(points(brown), [panel.pixel(*corner) for corner in wood])


def check_boards(job, panel):
    boxes = panel.painted("rect", fill="#fbeccb")
    labels = panel.painted("text", **{"text-anchor": "middle"})
    for board, box, label in zip(panel.piece.boards, boxes, labels, strict=True):
        x, y, width, height = numbers(box, "x", "y", "width", "height")
        assert_near((x, y), panel.pixel(board.left, board.top))
        assert_near((x + width, y + height), panel.pixel(board.right, board.bottom))
        size = [board.thickness, board.width] + [board.length] * bool(job.lengths)
        assert label.text == f"{board.number}: {' × '.join(map(mm, size))}"
        label_x, label_y = numbers(label, "x", "y")
        assert x < label_x < x + width and y < label_y < y + height


def check_blades(job, panel):
    x0, _, x1, _ = panel.box
    blades, labels = panel.painted("rect", fill="#d0342c"), panel.painted("text", fill="#a3231c")
    for cut, blade, label in zip(panel.piece.cuts, blades, labels, strict=True):
        x, y, width, height = numbers(blade, "x", "y", "width", "height")
        assert_near((y, height), (panel.pixel(0, cut.top)[1], max(job.kerf * panel.scale, 0.5)))
        assert x <= x0 and x1 <= x + width
        assert label.text == f"{mm(cut.top)} to {mm(cut.bottom)}"
        assert abs(float(label.get("y")) - (y + height / 2)) < 6


def check_axis(panel):
    """The axis is marked if it's in the square around the outlines."""
    x0, y0, x1, y1 = panel.box
    axis_x, axis_y = panel.pixel(0, 0)
    is_shown = abs(axis_x - (x0 + x1) / 2) <= 300 and abs(axis_y - (y0 + y1) / 2) <= 300
    assert len(panel.painted("path")) == is_shown
    for mark in panel.painted("path"):
        x, y = map(float, re.fullmatch(r"M(\S+) (\S+)h12m-6 -6v12", mark.get("d")).groups())
        assert_near((x + 6, y), (axis_x, axis_y))


def check_svg(job):
    """Runs the job, and returns the pieces of its report."""
    pieces = run(job, "--svg", "end.svg").pieces
    picture = xml.parse("end.svg").getroot()
    width, height = numbers(picture, "width", "height")
    assert picture.get("viewBox") == f"0 0 {width:g} {height:g}"
    panel_height = height / len(pieces)
    for index, (piece, group) in enumerate(zip(pieces, picture.findall("{*}g"), strict=True)):
        assert group.get("transform") == f"translate(0 {index * panel_height:g})"
        panel = Panel(job, piece, group)
        check_frame(panel, width, panel_height)
        check_outlines(panel)
        check_dashes(job, panel, panel_height)
        check_words(job, panel)
        check_wood(job, panel)
        check_boards(job, panel)
        check_blades(job, panel)
        check_axis(panel)
    return pieces


def check_sketch(job, piece):
    """Each number is in its board, and the dots are on the wood, to within about a character."""
    wood = turned(common_wood(outlines_to_fit(job.log, piece.start, piece.end)), piece.degrees)
    assert abs(area(wood) / 10_000 - piece.area) <= 0.0501

    # A character is twice as tall as it's wide. The longer side of the wood and the boards, on the
    # grid and with half a blade at each end, takes 64 columns.
    rows = list(spans(wood, 0, SURELY).items())
    rows += [(y, (b.left, b.right)) for b in piece.boards for y in (b.bottom, b.top)]
    left, right = min(row[0] for _, row in rows), max(row[1] for _, row in rows)
    height = max(y for y, _ in rows) - min(y for y, _ in rows)
    step = math.ceil((max(right - left, height) + job.kerf + job.kerf % 2) / 64)
    cells = {(x, y): cell for y, line in enumerate(piece.sketch) for x, cell in enumerate(line)}

    # Blank lines are left out, so the highest board says where the top is.
    first_face = min(y for (_, y), cell in cells.items() if cell == "+")

    def place(column, row):
        height = piece.boards[0].top + job.kerf / 2 - 2 * step * (row - first_face)
        return left - job.kerf / 2 + step * column, height

    def is_at(board, column, row, slack):
        across, height = place(column, row)
        return (
            board.left - slack <= across <= board.right + slack
            and board.bottom - 2 * slack <= height <= board.top + 2 * slack
        )

    for row, line in enumerate(piece.sketch):
        for label in re.finditer(r"\d+", line):
            assert is_at(piece.boards[int(label[0]) - 1], label.start(), row, step / 2), label
        for column in range(66):
            cell, inside = cells.get((column, row), " "), depth(wood, place(column, row))
            if cell == ".":
                assert inside > -2 * step
                assert not any(is_at(board, column, row, -step) for board in piece.boards)
            elif cell != " " or inside > 2 * step:
                assert any(is_at(board, column, row, step + job.kerf) for board in piece.boards)
    labeled = {int(label) for label in re.findall(r"\d+", " ".join(piece.sketch))}
    assert all(b.number in labeled for b in piece.boards if min(b.thickness, b.width) >= 4 * step)


def situations(job, pieces):
    for name, piece in zip(["first piece", "second piece"], pieces):
        if {piece.start, piece.end} - {at for at, _ in job.log}:
            yield f"{name} with a dashed section"
        if piece.boards:
            yield f"{name} slanting" if piece.degrees % 90 else f"{name} square"
    if len(pieces) == 2 and pieces[0].degrees != pieces[1].degrees:
        yield "pieces turned differently"


def test_mill_logs(rng):
    seen = Counter()
    for _ in range(40):
        job = mill_job(rng)
        pieces = check_svg(job)
        for piece in pieces:
            if piece.boards:
                check_sketch(job, piece)
        seen.update(situations(job, pieces))
    for name in "first piece", "second piece":
        ways = [f"{name} with a dashed section", f"{name} slanting", f"{name} square"]
        expect_seen(seen, ways, at_least=1)
    expect_seen(seen, ["pieces turned differently"], at_least=1)


def test_mill_logs_with_stock(rng):
    for _ in range(20):
        job = stock_job(rng)
        for piece in check_svg(job):
            check_sketch(job, piece)


def test_given_cuts(rng):
    """A given cut can fall where the search would never put one."""
    seen = Counter()
    for make_job in [mill_job, stock_job] * 20:
        seen[outcome(check_svg(with_given_cut(rng, make_job(rng))))] += 1
    expect_seen(seen, [WHOLE, CUT])


if __name__ == "__main__":
    rng = random.Random(3)
    test_mill_logs(rng)
    test_mill_logs_with_stock(rng)
    test_given_cuts(rng)
