#!/usr/bin/env python3
"""Prints sheets.html from $PROGRAM to a PDF with Chromium, and measures where the pages came out."""
import re
import zlib
from pathlib import Path

from plumbing import make_pages, run_chromium, skip_without_chromium

MM_PER_POINT = 25.4 / 72


def is_near(found, expected, tolerance):
    return all(abs(a - b) <= tolerance for a, b in zip(found, expected, strict=True))


def printed_sides():
    """Returns each side's size, and the left, top, width and height of each page on it, in mm."""
    run_chromium("--print-to-pdf=out.pdf", "pages/sheets.html")
    pdf = Path("out.pdf").read_bytes()
    for *size, number in re.findall(rb"/MediaBox \[0 0 (\S+) (\S+)\]\s*/Contents (\d+)", pdf):
        stream = re.search(rb"\n" + number + rb" 0 obj.*?stream\n(.*?)\nendstream", pdf, re.S)[1]
        drawing = zlib.decompress(stream).decode()
        unit = float(drawing.split()[0]) * MM_PER_POINT

        # A page begins with a change of scale, and then its white paper.
        papers = re.findall(
            r"(\S+) 0 0 (\S+) (\S+) (\S+) cm\n1 1 1 RG.*\n(?:.*\n){0,3}?0 0 (\S+) (\S+) re\nf", drawing
        )
        yield [float(length) * MM_PER_POINT for length in size], [
            (x * unit, y * unit, width * across * unit, height * down * unit)
            for across, down, x, y, width, height in (map(float, paper) for paper in papers)
        ]


def check(page, sheet_name, sheet):
    print(page, "on", sheet_name)
    make_pages([
        "dates: 2027-01-01 to 2027-02-10",
        f"page: {page[0]} x {page[1]} mm",
        "holes: 30 mm",
        "hole inset: 6 mm",
        f"sheet: {sheet_name}",
    ])
    sides = Path("pages/sheets.html").read_text().split("<svg class=")[1:]
    for side, (size, printed) in zip(sides, printed_sides(), strict=True):
        assert is_near(size, sheet, 0.25), size  # Chromium rounds the paper's size.
        corners = re.findall(r'<svg x="(.*?)" y="(.*?)"', side)
        assert corners
        for (x, y), found in zip(corners, printed, strict=True):
            assert is_near(found, (float(x), float(y), *page), 0.02), found


skip_without_chromium()
check((95, 171), "A4", (297, 210))
check((95, 171), "A3", (297, 420))
check((210, 297), "A4", (210, 297))  # These pages reach every edge, where a browser might add a side.
check((139.7, 215.9), "Letter", (279.4, 215.9))
check((67.3, 105), "241.823 x 439.75 mm", (241.823, 439.75))
