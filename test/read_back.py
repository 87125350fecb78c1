#!/usr/bin/env python3
"""Makes planners for random binders with $PROGRAM, and measures the saved SVG files as a reader
would. The expected dates come from Python's calendar, and nothing here shares the program's code."""
import calendar
import itertools
import math
import random
import re
import xml.etree.ElementTree as xml
from collections import Counter, defaultdict, namedtuple
from datetime import date, timedelta
from fractions import Fraction
from functools import cache
from pathlib import Path

from plumbing import make_pages

SVG = "{http://www.w3.org/2000/svg}"
DAY = timedelta(1)
MIDNIGHT = 24 * 60
NAMES = ["A{}", "Gym", "Meeting <{}> & tea", "Überraschungsparty{} 会議", "Call {} | " + "and then " * 9 + "go"]

# What an appointment puts on one date: its box's span, and what the week and the month say of it.
# All day, the span is None.
Part = namedtuple("Part", "span name times summary")


def rectangle(element):
    x, y, width, height = (Fraction(element.get(key)) for key in ("x", "y", "width", "height"))
    return x, y, x + width, y + height


def has(area, x, y):
    return area[0] < x < area[2] and area[1] < y < area[3]


class Page:
    def __init__(self, path):
        self.root = xml.parse(path).getroot()
        self.number = int(path.stem.removeprefix("page-"))
        self.drawing = self.root.find(SVG + "g")
        self.height = Fraction(self.root.get("height").removesuffix("mm"))
        self.placed = [
            (text.get("class"), text.text, Fraction(text.get("x")), Fraction(text.get("y")))
            for text in self.drawing.iter(SVG + "text")
        ]
        self.rects = [(box.get("class"), rectangle(box)) for box in self.drawing.iter(SVG + "rect")]

    def labels(self, role):
        return [text for text in self.drawing.iter(SVG + "text") if text.get("class") == role]

    def texts(self, role, area):
        return [text for each, text, x, y in self.placed if each == role and has(area, x, y)]

    def boxes(self, area):
        return [
            box
            for paint, box in self.rects
            if paint != "shade" and has(area, *box[:2]) and has(area, *box[2:])
        ]

    def is_list(self):
        return self.labels("listed") and not self.labels("hour")

    def body_top(self):
        return Fraction(self.labels("heading")[0].get("y"))

    @cache
    def columns(self):
        """The x of the left and the right of each day's column."""
        lines = self.drawing.iter(SVG + "line")
        edges = sorted(Fraction(line.get("x1")) for line in lines if line.get("x1") == line.get("x2"))
        return list(zip(edges, edges[1:]))

    @cache
    def rules(self):
        """The y of each line that runs across all of the days."""
        columns = self.columns()
        return sorted(
            Fraction(line.get("y1"))
            for line in self.drawing.iter(SVG + "line")
            if (Fraction(line.get("x1")), Fraction(line.get("x2"))) == (columns[0][0], columns[-1][1])
        )


def random_repeat(rng, days):
    """Returns its words, and a test of a date. It's built around one of the days, so that it tends
    to fall on some."""
    near = rng.choice(days)
    weekday, name = near.weekday(), f"{near:%A}"
    weekdays = rng.sample(range(7), rng.randint(2, 6))
    months = sorted({near.month, *rng.sample(range(1, 13), 3)})
    some_months = " and ".join(calendar.month_abbr[month] for month in months)
    nth, number = rng.randrange(5), rng.choice([near.day, 1, 29, 30, 31])
    ordinal = ["first", "second", "third", "fourth", "fifth"][nth]
    count = rng.randint(2, 11)

    def alike(day):
        weeks = calendar.monthcalendar(day.year, day.month)
        return [week[weekday] for week in weeks if week[weekday]]

    def every(step):
        return lambda day: day >= near and (day - near).days % step == 0

    return rng.choice([
        ("every day", lambda day: True),
        (f"every {name}", lambda day: day.weekday() == weekday),
        ("every weekday", lambda day: day.weekday() < 5),
        (
            "every " + ", ".join(calendar.day_abbr[each] for each in weekdays),
            lambda day: day.weekday() in weekdays,
        ),
        (f"every {count} days from {near}", every(count)),
        (f"every {count} weeks from {near}", every(7 * count)),
        (f"last {name} of each month", lambda day: day.day == alike(day)[-1]),
        (f"{ordinal} {name} of each month", lambda day: day.day in alike(day)[nth:nth + 1]),
        (
            f"{ordinal} {name} of {some_months}",
            lambda day: day.month in months and day.day in alike(day)[nth:nth + 1],
        ),
        (f"day {number} of each month", lambda day: day.day == number),
        ("last day of each month", lambda day: (day + DAY).day == 1),
        (f"every {near.day} {near:%B}", lambda day: (day.month, day.day) == (near.month, near.day)),
    ]), near


def random_schedule(rng, days):
    """Returns its words, and the set of those days that it falls on."""
    (words, falls_on), near = random_repeat(rng, days)
    first, last = near - rng.randrange(40) * DAY, near + rng.randrange(40) * DAY
    dates = {day for day in days if falls_on(day)}
    if rng.random() < 0.15:
        words, dates = rng.choice([
            (f"{near}", {near}),
            (f"{first} to {last}", {day for day in days if first <= day <= last}),
        ])
    else:
        if " from " not in words and rng.random() < 0.3:
            words, dates = f"{words} from {first}", {day for day in dates if first <= day}
        if rng.random() < 0.3:
            words, dates = f"{words} until {last}", {day for day in dates if day <= last}

    if dates and rng.random() < 0.3:
        single, start = rng.choices(sorted(dates), k=2)
        end = start + rng.choice([1, 7]) * DAY
        words += f" except {single}, {start} to {end}"
        dates = {day for day in dates if day != single and not start <= day <= end}
    return words, dates


def clock(minute):
    return f"{minute // 60}:{minute % 60:02}"


def random_appointment(rng, days, name):
    """Returns its line, and a (date, Part) for each part. Labels go by the times that are written."""
    words, dates = random_schedule(rng, [days[0] - DAY] + days)
    start = rng.randrange(6 * 60, 20 * 60, rng.choice([1, 30]))
    end, morning = start + rng.choice([1, 15, 30, 60, 200]), rng.randrange(1, start)

    def first_part(bottom, ends):
        return Part((start, bottom), name, f"{clock(start)}–{clock(ends)}", f"{clock(start)} {name}")

    next_morning = Part((0, morning), name, f"until {clock(morning)}", f"–{clock(morning)} {name}")
    within_day = f"{clock(start)}-{clock(end)}", [first_part(end, end)]
    times, parts = rng.choice(6 * [within_day] + 3 * [("all day", [Part(None, name, "all day", name)])] + [
        (f"{clock(start)}-{rng.choice(['0:00', '24:00'])}", [first_part(MIDNIGHT, MIDNIGHT)]),
        (f"{clock(start)}-{clock(morning)}", [first_part(MIDNIGHT, morning), next_morning]),
    ])
    dated = [(day + later * DAY, part) for day in dates for later, part in enumerate(parts)]
    return f"{words} | {times} | {name}", dated


def check_holes(page, width, inset, holes):
    x = inset if page.number % 2 else width - inset
    drawn = [(Fraction(c.get("cx")), Fraction(c.get("cy"))) for c in page.root.iter(SVG + "circle")]
    assert drawn == [(x, y) for y in holes]

    assert page.drawing.get("clip-path") == "url(#writing-area)"
    left, _, right, _ = rectangle(page.root.find(SVG + "clipPath")[0])
    assert not left - 4 <= x <= right + 4  # A hole's radius is 3 mm.


def check_nothing_is_hidden(page):
    """Boxes and shading are opaque, so neither may be drawn over a text or an appointment."""
    drawn = []
    for element in page.drawing:
        if element.tag == SVG + "text":
            drawn.append((float(element.get("x")), float(element.get("y"))))
        elif element.tag == SVG + "rect":
            area = tuple(map(float, rectangle(element)))
            assert not any(has(area, *point) for point in drawn)
            if element.get("class") != "shade":
                drawn.append(((area[0] + area[2]) / 2, (area[1] + area[3]) / 2))


def squeezed(text):
    """A list may break a line inside a word, so it's read without its spaces."""
    return text.replace(" ", "")


def is_start_of(shown, text):
    return shown == text or shown.endswith("…") and text.startswith(shown[:-1])


def read_boxes(page, area):
    """Returns the span of each box in a column, by the page's own hour labels, and its texts."""
    labels = page.labels("hour")
    hours = [int(label.text) for label in labels]
    heights = [Fraction(label.get("y")) - Fraction(label.get("font-size")) / 3 for label in labels]
    per_minute = (heights[1] - heights[0]) / (60 * (hours[1] - hours[0]))
    boxes, rules = page.boxes(area), page.rules()
    for a, b in itertools.combinations(boxes, 2):
        assert a[2] <= b[0] or b[2] <= a[0] or a[3] <= b[1] or b[3] <= a[1]

    for box in boxes:
        _, top, _, bottom = box
        start = hours[0] * 60 + round((top - heights[0]) / per_minute)
        span = None if bottom < rules[0] else (start, start + (bottom - top) / per_minute)
        assert span is None or rules[0] <= top < bottom <= rules[-1]
        yield span, " ".join(page.texts("appointment", box)), page.texts("time", box)


def read_list(left, later_pages):
    """Returns what's listed for each weekday, beside a week and on the pages after it."""
    further = list(itertools.takewhile(Page.is_list, later_pages))
    notes = (0, 0, left.columns()[0][0], left.height)
    assert ("Moreoverleaf" in squeezed("".join(left.texts("caption", notes)))) == bool(further)

    lines = [(role, text) for role, text, x, _ in left.placed if x < notes[2]]
    lines += [(role, text) for page in further for role, text, _, _ in page.placed]
    lines = [line for line in lines if line[0] in ("time", "listed")]
    runs = itertools.groupby(lines, key=lambda line: line[0])
    texts = [squeezed("".join(text for _, text in run)) for _, run in runs]
    listed, entries = defaultdict(set), set()
    for when, name in zip(texts[::2], texts[1::2], strict=True):
        weekdays, time = re.fullmatch(r"(Daily|(?:[A-Z]..)+)(.*)", when).groups()
        assert (time, name) not in entries
        entries.add((time, name))
        for weekday in calendar.day_abbr if weekdays == "Daily" else re.findall("...", weekdays):
            listed[weekday].add((time, name))
    return listed


def in_order(agenda):
    """All-day appointments come first, then the rest by time, with the longer of a tie first."""
    return sorted(agenda, key=lambda part: (part.span[0], -part.span[1]) if part.span else (-1, 0))


def check_day(page, area, agenda, listed):
    """Each appointment has a box, and its whole name is there or in the list. No other has either."""
    drawn = list(read_boxes(page, area))
    all_day = sum(part.span is None for part in agenda)
    boxed = all_day if all_day <= 2 else 1
    assert Counter(span for span, _, _ in drawn) == Counter(
        [part.span for part in agenda if part.span] + boxed * [None]
    )
    assert page.texts("caption", area) == ([f"+{all_day - boxed}"] if boxed < all_day else [])

    # The boxes are drawn in the summary's order, which tells apart two with one span and one name.
    parts = in_order(agenda)
    unnamed = parts[boxed:all_day]
    for (span, shown, times), part in zip(drawn, parts[:boxed] + parts[all_day:], strict=True):
        assert span == part.span and (not shown or is_start_of(shown, part.name))
        assert times in ([], [part.times]), (times, part)
        if shown != part.name:
            unnamed.append(part)
    assert listed == {(squeezed(part.times), squeezed(part.name)) for part in unnamed}, (listed, unnamed)


def check_hours(page, working_hours, spans):
    """The whole hours that the week needs fill the page, and just those off work are shaded."""
    first = min(start for start, _ in [working_hours, *spans]) // 60 * 60
    last = math.ceil(max(end for _, end in [working_hours, *spans]) / 60) * 60
    top, bottom = page.rules()[0], page.rules()[-1]
    [number] = page.labels("page_number")
    assert 0 < Fraction(number.get("y")) - bottom < 3 * Fraction(number.get("font-size"))

    opens, closes = (top + (bottom - top) * (minute - first) / (last - first) for minute in working_hours)
    left, right = page.columns()[0][0], page.columns()[-1][1]
    shaded = [area for paint, area in page.rects if paint == "shade" and area[1] >= top]
    assert shaded == [(left, a, right, b) for a, b in [(top, opens), (closes, bottom)] if a < b]


def check_weeks(pages, days, first_weekday, working_hours, agendas):
    halves = [page for page in pages if page.labels("hour")]
    remaining = iter(days)
    start = days[0] - (days[0].weekday() - first_weekday) % 7 * DAY
    for count, (left, right) in enumerate(zip(halves[::2], halves[1::2], strict=True)):
        assert left.number % 2 == 0 and right.number == left.number + 1
        week = [start + (7 * count + n) * DAY for n in range(7)]
        [thursday] = (day for day in week if day.weekday() == calendar.THURSDAY)
        spans = [part.span for day in week if day in days for part in agendas[day] if part.span]
        assert left.rules() == right.rules()
        for page in (left, right):
            assert page.labels("caption")[-1].text == f"Week {thursday.isocalendar().week}"
            check_hours(page, working_hours, spans)

        listed = read_list(left, pages[right.number:])
        columns = [(page, column) for page in (left, right) for column in page.columns()]
        assert len(columns) == 7
        for index, (page, column) in enumerate(columns):
            area = (column[0], page.body_top(), column[1], page.height)
            head = page.texts("date", area) + page.texts("weekday", area)
            is_shaded = any(paint == "shade" and box[::2] == column for paint, box in page.rects)
            assert is_shaded == (not head)
            if not head:
                assert not page.boxes(area)
                continue

            day = next(remaining)
            assert head in ([str(day.day), f"{day:%A}"], [str(day.day), f"{day:%a}"]), (day, head)
            assert index == (day.weekday() - first_weekday) % 7
            heading = page.labels("heading")[0].text
            assert f"{day:%b}" in heading and str(day.year) in heading
            check_day(page, area, agendas[day], listed.pop(f"{day:%a}", set()))

        assert not listed

    assert next(remaining, None) is None


def check_summary(page, cell, agenda):
    """Those that don't fit are counted."""
    expected = [part.summary for part in in_order(agenda)]
    shown = page.texts("appointment", cell)
    assert len(shown) == len(page.boxes(cell)) <= len(expected)
    assert all(map(is_start_of, shown, expected)), (shown, expected)
    left_out = len(expected) - len(shown)
    assert page.texts("caption", cell) == ([f"+{left_out}"] if left_out else [])


def check_months(pages, days, first_weekday, agendas):
    halves = [page for page in pages if page.labels("weekday") and not page.labels("hour")]
    months = sorted({(day.year, day.month) for day in days})
    for (year, month), left, right in zip(months, halves[::2], halves[1::2], strict=True):
        assert left.number % 2 == 0 and right.number == left.number + 1
        weeks = calendar.Calendar(first_weekday).monthdatescalendar(year, month)
        dated = {day for day in days if (day.year, day.month) == (year, month)}

        # The weeks before this spread are those that end before the month's first date.
        start = days[0] - (days[0].weekday() - first_weekday) % 7 * DAY
        earlier = [page for page in pages[:left.number] if page.labels("hour")]
        assert len(earlier) == (min(dated) - start).days // 7 * 2

        columns = [(page, column) for page in (left, right) for column in page.columns()]
        for (page, (x1, x2)), down in zip(columns, zip(*weeks), strict=True):
            assert page.labels("heading")[0].text == f"{calendar.month_name[month]} {year}"
            edges = [y for y in page.rules() if y > Fraction(page.labels("weekday")[0].get("y"))]
            head = page.texts("weekday", (x1, 0, x2, edges[0]))
            assert head in ([f"{down[0]:%A}"], [f"{down[0]:%a}"]), (down[0], head)
            for day, y1, y2 in zip(down, edges[:-1], edges[1:], strict=True):
                cell = (x1, y1, x2, y2)
                assert page.texts("date", cell) == ([str(day.day)] if day in dated else [])
                assert (("shade", cell) in page.rects) == (day not in dated)
                check_summary(page, cell, agendas[day] if day in dated else [])


def check_planner(seed):
    print("seed", seed)
    rng = random.Random(seed)
    width, height = rng.choice([(62, 65), (67, 105), (95, 171), (148, 210), (297, 210)])
    inset, first_weekday = rng.randint(3, 10), rng.randrange(7)
    holes = sorted(rng.sample(range(4, height - 3), rng.randint(1, 6)))
    first = date(rng.choice([1900, 2027, 2028, 2100]), 1, 1) + timedelta(rng.randrange(365))
    days = [first + timedelta(n) for n in range(rng.choice([1, 9, 70, 366]))]
    opens = rng.choice([0, 450, 480, 541])
    closes = opens + rng.choice([45, 510, 600, 899])
    lines = [
        f"dates: {days[0]} to {days[-1]}",
        f"page: {width} x {height} mm",
        f"holes: {', '.join(map(str, holes))} mm",
        f"hole inset: {inset} mm",
        f"week starts: {calendar.day_name[first_weekday]}",
        f"hours: {clock(opens)}-{clock(closes)}",
    ]
    agendas = defaultdict(list)
    for number in range(rng.choice([0, 6, 25])):
        line, parts = random_appointment(rng, days, rng.choice(NAMES).format(number))
        lines.append(line)
        for day, part in parts:
            agendas[day].append(part)

    make_pages(lines)
    pages = [Page(path) for path in sorted(Path("pages").iterdir())]
    assert [page.number for page in pages] == list(range(1, len(pages) + 1))
    assert len(pages) % 2 == 0
    for page in pages:
        check_holes(page, width, inset, holes)
        check_nothing_is_hidden(page)
    check_weeks(pages, days, first_weekday, (opens, closes), agendas)
    check_months(pages, days, first_weekday, agendas)


for seed in range(50):
    check_planner(seed)
