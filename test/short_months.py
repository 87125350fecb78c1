#!/usr/bin/env python3
"""Gives $PROGRAM random repeats on numbered days, and checks that it warns of just those that pass
over a month's end. The months' lengths come from Python's calendar."""
import calendar
import random
from datetime import date, timedelta

from plumbing import make_pages

DAY = timedelta(1)


def near_an_end(rng, year):
    """A day either way decides it, so most dates are next to the end of a month."""
    return date(year, rng.randint(1, 12), 1) + rng.choice([-2, -1, -1, 0, 14]) * DAY


def random_repeat(rng, year):
    """Returns its words, its day's number, and a test of the dates that it's limited to."""
    number, months = rng.choice([1, 28, 29, 29, 30, 30, 31, 31]), rng.sample(range(1, 13), 3)
    words, months = rng.choice([
        (f"day {number} of each month", range(1, 13)),
        (f"day {number} of " + ", ".join(calendar.month_abbr[month] for month in months), months),
        (f"every {number} {calendar.month_name[months[0]]}", months[:1]),
        (f"every {number} February", [2]),
    ])
    first, last = sorted(near_an_end(rng, year) for _ in range(2))
    start, end = sorted(near_an_end(rng, year) for _ in range(2))
    limits = [
        (f" from {first}", lambda day: first <= day),
        (f" until {last}", lambda day: day <= last),
        rng.choice([
            (f" except {start}, {end}", lambda day: day not in (start, end)),
            (f" except {start} to {end}", lambda day: not start <= day <= end),
        ]),
    ]
    limits = [limit for limit in limits if rng.random() < 0.4]
    words += "".join(text for text, _ in limits)
    return words, number, lambda day: day.month in months and all(test(day) for _, test in limits)


def check_planner(seed):
    print("seed", seed)
    rng = random.Random(seed)
    year = rng.choice([2000, 2027, 2028, 2100])
    first, last = sorted(near_an_end(rng, year) for _ in range(2))
    days = [first + n * DAY for n in range((last - first).days + 1)]
    ends = [day for day in days if (day + DAY).day == 1]
    lines = [f"dates: {first} to {last}", "page: 95 x 171 mm", "holes: 22 mm", "hole inset: 6 mm"]
    expected = []
    for _ in range(40):
        words, number, allows = random_repeat(rng, year)
        name = f"Bill {rng.randrange(20)}"  # Lines with one name still get a warning each.
        lines.append(f"{words} | {rng.choice(['all day', '9:00-10:00', '22:00-6:00'])} | {name}")
        if any(end.day < number and allows(end) for end in ends):
            expected.append(f"'{name}' skips months with no day {number}; 'last day' doesn't")

    lines += ["fifth Friday of each month | all day | Club", "last day of each month | all day | Pay"]
    run = make_pages(lines)
    warnings = [line.removeprefix("planner: warning: ") for line in run.stderr.splitlines()]
    assert warnings[:len(expected)] == expected, (warnings[:1], expected[:1])
    assert all(line.endswith("any of the planner's dates") for line in warnings[len(expected):])


for seed in range(60):
    check_planner(seed)
