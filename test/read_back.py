#!/usr/bin/env python3
"""Makes planners for random binders with $PROGRAM, and measures the saved SVG files as a reader
would. The expected dates come from Python's calendar, and nothing here shares the program's code."""
import calendar
import itertools
import os
import random
import subprocess
import xml.etree.ElementTree as xml
from datetime import date, timedelta
from fractions import Fraction
from pathlib import Path

SVG = "{http://www.w3.org/2000/svg}"


def rectangle(element):
    x, y, width, height = (Fraction(element.get(key)) for key in ("x", "y", "width", "height"))
    return x, y, x + width, y + height


class Page:
    def __init__(self, path):
        self.root = xml.parse(path).getroot()
        self.number = int(path.stem.removeprefix("page-"))
        self.drawing = self.root.find(SVG + "g")

    def labels(self, role):
        return [text for text in self.drawing.iter(SVG + "text") if text.get("class") == role]

    def boxes(self):
        drawn = self.drawing.iter(SVG + "rect")
        return [rectangle(box) for box in drawn if box.get("class") != "shade"]

    def columns(self):
        """The x of the left and the right of each day's column."""
        lines = self.drawing.iter(SVG + "line")
        edges = sorted(Fraction(line.get("x1")) for line in lines if line.get("x1") == line.get("x2"))
        return list(zip(edges, edges[1:]))


def random_appointment(rng, first):
    """Returns its words, a test of a date, and its start and end in minutes."""
    weekday, anchor = rng.randrange(7), first + timedelta(rng.randrange(-20, 20))
    name = calendar.day_name[weekday]

    def alike(day):
        weeks = calendar.monthcalendar(day.year, day.month)
        return [week[weekday] for week in weeks if week[weekday]]

    words, falls_on = rng.choice([
        (f"every {name}", lambda day: day.weekday() == weekday),
        ("every weekday", lambda day: day.weekday() < 5),
        (f"last {name} of each month", lambda day: day.day == alike(day)[-1]),
        (f"second {name} of each month", lambda day: day.day == alike(day)[1]),
        (f"every 2 weeks from {anchor}", lambda day: day >= anchor and (day - anchor).days % 14 == 0),
    ])
    start = rng.randrange(6 * 60, 20 * 60, rng.choice([1, 30]))
    return words, falls_on, start, start + rng.choice([1, 15, 30, 60, 200])


def check_holes(page, width, inset, holes):
    x = inset if page.number % 2 else width - inset
    drawn = [(Fraction(c.get("cx")), Fraction(c.get("cy"))) for c in page.root.iter(SVG + "circle")]
    assert drawn == [(x, y) for y in holes]

    assert page.drawing.get("clip-path") == "url(#writing-area)"
    left, _, right, _ = rectangle(page.root.find(SVG + "clipPath")[0])
    assert not left - 4 <= x <= right + 4  # A hole's radius is 3 mm.


def check_day(page, column, spans):
    """Reads the boxes in a column against the page's own hour labels."""
    labels = page.labels("hour")
    hours = [int(label.text) for label in labels]
    heights = [Fraction(label.get("y")) - Fraction(label.get("font-size")) / 3 for label in labels]
    per_minute = (heights[1] - heights[0]) / (60 * (hours[1] - hours[0]))
    boxes = [box for box in page.boxes() if column[0] <= box[0] and box[2] <= column[1]]
    drawn = [
        (hours[0] * 60 + round((top - heights[0]) / per_minute), (bottom - top) / per_minute)
        for _, top, _, bottom in boxes
    ]
    assert sorted(drawn) == sorted((start, end - start) for start, end in spans)
    for a, b in itertools.combinations(boxes, 2):
        assert a[2] <= b[0] or b[2] <= a[0] or a[3] <= b[1] or b[3] <= a[1]


def check_weeks(pages, days, first_weekday, appointments):
    halves = [page for page in pages if page.labels("hour")]
    remaining = iter(days)
    for left, right in zip(halves[::2], halves[1::2], strict=True):
        assert left.number % 2 == 0 and right.number == left.number + 1
        columns = [(page, column) for page in (left, right) for column in page.columns()]
        assert len(columns) == 7
        for index, (page, column) in enumerate(columns):
            head = [
                label.text
                for label in page.labels("date") + page.labels("weekday")
                if column[0] < Fraction(label.get("x")) < column[1]
            ]
            if not head:
                continue

            day = next(remaining)
            assert head in ([str(day.day), f"{day:%A}"], [str(day.day), f"{day:%a}"]), (day, head)
            assert index == (day.weekday() - first_weekday) % 7
            heading = page.labels("heading")[0].text
            assert f"{day:%b}" in heading and str(day.year) in heading
            spans = [(start, end) for _, falls_on, start, end in appointments if falls_on(day)]
            check_day(page, column, spans)

    assert next(remaining, None) is None


def check_planner(seed):
    print("seed", seed)
    rng = random.Random(seed)
    width, height = rng.choice([(62, 65), (67, 105), (95, 171), (148, 210), (297, 210)])
    inset, first_weekday = rng.randint(3, 10), rng.randrange(7)
    holes = sorted(rng.sample(range(4, height - 3), rng.randint(1, 6)))
    first = date(rng.choice([1900, 2027, 2028, 2100]), 1, 1) + timedelta(rng.randrange(365))
    days = [first + timedelta(n) for n in range(rng.choice([1, 9, 70, 366]))]
    appointments = [random_appointment(rng, first) for _ in range(rng.choice([0, 6, 25]))]
    lines = [
        f"dates: {days[0]} to {days[-1]}",
        f"page: {width} x {height} mm",
        f"holes: {', '.join(map(str, holes))} mm",
        f"hole inset: {inset} mm",
        f"week starts: {calendar.day_name[first_weekday]}",
    ] + [
        f"{words} | {start // 60}:{start % 60:02}-{end // 60}:{end % 60:02} | Meeting <{start}> & tea"
        for words, _, start, end in appointments
    ]
    Path("planner.txt").write_text("\n".join(lines))
    subprocess.run([os.environ["PROGRAM"], "planner.txt", "--out", "pages"], check=True)

    pages = [Page(path) for path in sorted(Path("pages").iterdir())]
    assert [page.number for page in pages] == list(range(1, len(pages) + 1))
    assert len(pages) % 2 == 0
    for page in pages:
        check_holes(page, width, inset, holes)
    check_weeks(pages, days, first_weekday, appointments)


for seed in range(30):
    check_planner(seed)
