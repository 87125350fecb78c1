# Ring binder planner pages

Rules dated planner pages for any ring binder, as numbered SVG files. Each month and each week gets
two facing pages. Appointments are drawn as tall as they are long, side by side where they overlap,
and everything keeps clear of the holes.

    stet build
    tmp/main examples/personal.txt --out tmp/pages

This saves `page-001.svg` and the rest, in place of any pages from an earlier run. Print them at
actual size on both sides, turning over on the bound edge. Page 1 is a right page. A faint outline
shows where to cut, and circles show where to punch.

The exit code is 1 for a mistake in the planner file, 2 for a wrong command line or a file that can't
be read, and 3 if the pages can't be saved.

## The planner file

    # Lines like this one are ignored.
    dates: 2027
    page: 95 x 171 mm
    holes: 22, 41, 60, 111, 130, 149 mm
    hole inset: 6 mm

    last Friday of each month | 15:00-17:00 | Accounts
    every 10 December         | all day     | My birthday

| Setting | Meaning | If left out |
|-|-|-|
| `dates` | a year, or `2027-09-01 to 2028-07-31` | required |
| `page` | width x height | required |
| `holes` | from the top of the page to the center of each hole | required |
| `hole inset` | from the bound edge to the centers of the holes | required |
| `hole diameter` | | `6 mm` |
| `margin` | the least blank paper at each edge | `5 mm` |
| `hours` | the working hours | `8:00-18:00` |
| `week starts` | any weekday | `Monday` |
| `title` | puts a title page first | no title page |

Lengths are in `mm`, `cm` or `in`, with a point for decimals. Commas divide a list.

An appointment is `WHEN | TIME | NAME`. TIME is `all day`, or like `9:00-10:30` on a 24-hour clock,
and `22:00-6:00` ends the next morning. WHEN is like one of these:

    2027-03-05
    2027-08-02 to 2027-08-13
    every day
    every weekday
    every Mon, Wed and Fri
    every 2 weeks from 2027-01-12
    every 10 days from 2027-01-01
    last Friday of each month
    second Tuesday of Jan, Apr, Jul and Oct
    day 15 of each month
    last day of each month
    every 14 March
    every Monday from 2027-02-01 until 2027-06-28 except 2027-03-29, 2027-05-01 to 2027-05-31

Any repeat may end with `from`, `until` and `except`, in that order. Both ends are included.

A week's hours grow to take in an appointment outside the working hours. If a box is too small for
its name, the name is listed beside the week, and on further pages if need be.

## How sure it is

**Proved,** about the layout:
- Each date in the range has exactly one column in the weekly pages, and that column has the date's
  weekday. No other date has one.
- The two halves of a week or a month are on an even page and the next one, so they face each other.
  The number of pages is even.
- The boxes of a day's timed appointments lie side by side if they overlap, and none hides another.
  Each starts at its time on the scale, and its height is its minutes times the scale.
- A page's writing area is at least 2 mm from every hole, and the left and right ones mirror each
  other.

**Only tested:**
- That the SVG files show that layout: the printed dates, weekdays, hours and boxes, and that
  everything is clipped to the writing area and fits in it. test/read_back.py measures saved pages
  against Python's calendar.
- Reading the planner file, and finding the dates that a repeat falls on.
- That every name is printed in full in its week, and what the month spreads show.
- That saving leaves other people's files alone and never mixes two planners, even if it's cut short
  or two runs share a folder.

Text is measured as Helvetica, Arial or Liberation Sans. Beyond ASCII its width is an estimate.
