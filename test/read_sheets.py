#!/usr/bin/env python3
"""Makes planners for random pages and sheets with $PROGRAM, then cuts up sheets.html and piles it as
its owner would. Nothing here shares the program's code. Lengths are in millimeters."""
import itertools
import math
import random
import xml.etree.ElementTree as xml
from collections import defaultdict, namedtuple
from fractions import Fraction
from pathlib import Path

from plumbing import run_planner

NAMED = {"A3": (297, 420), "a4": (210, 297), "Letter": (Fraction("215.9"), Fraction("279.4"))}
MICROMETER = Fraction(1, 1000)

# A planner file's lines, and the sizes in them. `sheet` may be either way round.
Planner = namedtuple("Planner", "lines page sheet margin printer_margin")

# How the pages should lie. `sheet` is the way round that it's printed, and turns over on `edge`.
Grid = namedtuple("Grid", "edge sheet columns rows")


def numbers(element, *keys):
    return tuple(Fraction(element.get(key).removesuffix("mm")) for key in keys)


def written(*lengths):
    return " x ".join(f"{float(length):.3f}" for length in lengths) + " mm"


def counted(count, noun):
    return f"{count} {noun}" + "s" * (count != 1)


def random_planner(rng):
    page = rng.choice([(67, 105), (95, 171), (148, 210), (190, 90), (105, 99)])
    page = tuple(length + rng.choice([0, 0, rng.randrange(9000)]) * MICROMETER for length in page)
    margin, printer_margin = rng.choice([0, 4, 5, 7]), rng.choice([0, 5, 5, Fraction("6.35"), 20])
    size = [rng.randrange(90_000, 600_000) * MICROMETER for _ in range(2)]
    name, size = rng.choice([*NAMED.items(), (written(*size), size)])
    lines = [
        f"sheet: {name}",
        f"page: {written(*page)}",
        "holes: 30, 60 mm",
        "hole inset: 6 mm",
        f"margin: {written(margin)}",
        f"printer margin: {written(printer_margin)}",
        f"dates: 2027-01-01 to 2027-{rng.randint(1, 4):02}-{rng.randint(1, 28):02}",
        "title: <Ada> & 会議",
        "every Fri | 22:00-6:00 | Night shift",
    ]
    return Planner(lines, page, size, margin, printer_margin)


def how_many(page, sheet, margin, printer_margin):
    def fits(count):
        border = Fraction(sheet - count * page, 2)
        return border >= 0 and border + margin >= printer_margin

    return next(count for count in itertools.count() if not fits(count + 1))


def best_grid(planner):
    def turned(edge, sheet):
        pairs = zip(planner.page, sheet)
        return Grid(edge, sheet, *(how_many(*pair, planner.margin, planner.printer_margin) for pair in pairs))

    short, long = sorted(planner.sheet)
    ways = [turned("long", (short, long)), turned("short", (long, short))]
    return max(ways, key=lambda grid: grid.columns * grid.rows)  # A tie gives the first.


def contents(page, clip):
    """Returns every element below a page's own, with its clip under the name that a file has."""
    return [
        (
            element.tag.rpartition("}")[2],
            {key: value.replace(clip, "writing-area") for key, value in element.items()},
            element.text,
        )
        for element in list(page.iter())[1:]
    ]


def check_marks(side, xs, ys, sheet, printer_margin):
    """Each mark lies along a cut, is off the pages, and starts where the printer can reach."""
    found = []
    for line in side.findall("line"):
        x1, y1, x2, y2 = numbers(line, "x1", "y1", "x2", "y2")
        axis, cut, low, high, cuts = (1, x1, y1, y2, ys) if x1 == x2 else (0, y1, x1, x2, xs)
        assert (x1 == x2) != (y1 == y2) and 0 <= low < high <= min(low + 4, sheet[axis])
        assert printer_margin <= high < cuts[0] or cuts[-1] < low <= sheet[axis] - printer_margin
        found.append((axis, cut, high < cuts[0]))

    assert sorted(found) == [
        (axis, cut, is_first)
        for axis, (along, across) in enumerate([(xs, ys), (ys, xs)])
        for cut in across
        for is_first, border in [(False, sheet[axis] - along[-1]), (True, along[0])]
        if border > printer_margin
    ]


def check_sheets(files, planner, grid):
    page, printer_margin = planner.page, planner.printer_margin
    _, sheet, columns, rows = grid
    html = Path("pages/sheets.html").read_text()
    assert f"size: {float(sheet[0]):.10g}mm {float(sheet[1]):.10g}mm;" in html
    sides = xml.fromstring(html[html.index("<body>"):html.index("</html>")])
    assert len(sides) == 2 * math.ceil(len(files) / 2 / (columns * rows))
    clips = [clip.get("id") for clip in sides.iter("clipPath")]
    assert len(set(clips)) == len(clips)

    left, top = numbers(sides[0][0], "x", "y")
    xs = [left + column * page[0] for column in range(columns + 1)]
    ys = [top + row * page[1] for row in range(rows + 1)]
    assert abs(xs[0] + xs[-1] - sheet[0]) <= MICROMETER >= abs(ys[0] + ys[-1] - sheet[1])

    piles = defaultdict(list)
    for index, side in enumerate(sides):
        is_back = index % 2
        for element, size in [(side, sheet)] + [(each, page) for each in side.findall("svg")]:
            assert numbers(element, "width", "height") == size
            assert tuple(map(Fraction, element.get("viewBox").split())) == (0, 0, *size)

        for each in side.findall("svg"):
            x, y = numbers(each, "x", "y")
            piles[y, sheet[0] - x - page[0] if is_back else x].append((index, each))

            # The clip is 0.2 mm outside the writing area, for the thickness of its lines.
            dx, dy, width, height = numbers(each.find("clipPath")[0], "x", "y", "width", "height")
            reach = printer_margin - Fraction("0.2")
            assert reach <= x + dx and x + dx + width <= sheet[0] - reach
            assert reach <= y + dy and y + dy + height <= sheet[1] - reach

        if is_back:
            assert not side.findall("line")
        else:
            check_marks(side, xs, ys, sheet, printer_margin)

    assert sorted(piles) == list(itertools.product(ys[:-1], xs[:-1]))[:len(piles)]
    piled = [each for place in sorted(piles) for each in piles[place]]
    for count, ((index, each), file) in enumerate(zip(piled, files, strict=True)):
        assert index == count % len(sides)
        own = xml.parse(file).getroot()
        assert contents(each, each.find("clipPath").get("id")) == contents(own, "writing-area")


def random_reprint(rng, count):
    """Returns a list for --reprint, and the pages that it should give."""
    items, pages = [], set()
    for _ in range(rng.randint(1, 6)):
        first = rng.randint(1, count)
        last = min(first + rng.choice([0, 0, 1, 2, 9]), count)
        items.append(f"{first}-{last}" if first < last else str(first))
        for page in range(first, last + 1):
            pages |= {page, page + 1 if page % 2 else page - 1}

    return rng.choice([",", " , "]).join(items), sorted(pages)


def as_ranges(pages):
    firsts = [page for page in pages if page - 1 not in pages]
    lasts = [page for page in pages if page + 1 not in pages]
    return ", ".join(f"{first}-{last}" for first, last in zip(firsts, lasts))


def check_summary(run, page_count, printed_count, grid, third_line=""):
    places = grid.columns * grid.rows
    used = counted(math.ceil(printed_count / 2 / places), "sheet")
    assert (run.returncode, run.stderr) == (0, "")
    assert run.stdout == (
        f"Saved {page_count} pages, and sheets.html with {used}, {counted(places, 'page')} to a side.\n"
        f"Print it at actual size, on both sides, turning over on the {grid.edge} edge.\n{third_line}"
    )


def check_reprint(rng, files, planner, grid):
    before = {file: file.read_bytes() for file in files}
    listed, held = random_reprint(rng, len(files))
    run = run_planner(planner.lines, "--reprint", listed)
    check_summary(run, len(files), len(held), grid, f"It holds pages {as_ranges(held)}.\n")
    check_sheets([files[number - 1] for number in held], planner, grid)
    assert {file: file.read_bytes() for file in Path("pages").glob("*.svg")} == before


def check_planner(seed):
    print("seed", seed)
    rng = random.Random(seed)
    planner = random_planner(rng)
    grid = best_grid(planner)
    run = run_planner(planner.lines)
    if grid.columns * grid.rows == 0:
        assert run.returncode == 1 and "planner.txt:1: the page doesn't fit" in run.stderr
        return

    files = sorted(Path("pages").glob("*.svg"))
    check_summary(run, len(files), len(files), grid)
    check_sheets(files, planner, grid)
    check_reprint(rng, files, planner, grid)


for seed in range(120):
    check_planner(seed)
