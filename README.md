# Ring binder planner pages

Rules dated planner pages for any ring binder, as numbered SVG files. Each month and each week gets
two facing pages. Appointments are drawn as tall as they are long, side by side where they overlap,
and everything keeps clear of the holes.

    stet build
    tmp/main examples/personal.txt --out tmp/pages

This saves `page-001.svg` and the rest, in place of any pages from an earlier run. Print them at
actual size on both sides, turning over on the bound edge. Page 1 is a right page. A faint outline
shows where to cut, and circles show where to punch. The rings have to be at the side: a binder with
rings along the top isn't supported. To print them all on ordinary paper in one job, see
[Printing on ordinary paper](#printing-on-ordinary-paper).

Each page ends with a seal, so that a later run can tell it from a file of yours. If you've changed a
page, or copied it to another page's name, the run stops and asks you to move it. It does the same
for pages from a version that had no seals. But a run does replace another planner's unchanged pages,
so give each planner its own folder. `sheets.html` is looked after in the same way, with or without
`sheet`: an unchanged one is removed, and any other file of that name stops the run.

The exit code is 1 for a mistake in the planner file, 2 for a wrong command line or a file that can't
be read, and 3 if the pages can't be saved.

## The planner file

    # Lines like this one are ignored.
    dates: 2027
    page: 95 x 171 mm
    holes: 22, 41, 60, 111, 130, 149 mm
    hole inset: 6 mm

    last Friday of each month | 15:00-17:00 | Accounts
    every 10 December         | all day     | My birthday

| Setting | Meaning | If left out |
|-|-|-|
| `dates` | a year, or `2027-09-01 to 2028-07-31` | required |
| `page` | width x height | required |
| `holes` | from the top of the page to the center of each hole | required |
| `hole inset` | from the bound edge to the centers of the holes | required |
| `hole diameter` | | `6 mm` |
| `margin` | the least blank paper at each edge | `5 mm` |
| `hours` | the working hours | `8:00-18:00` |
| `week starts` | any weekday | `Monday` |
| `title` | puts a title page first | no title page |
| `sheet` | the printer's paper: `A3`, `A4`, `Letter`, or a size like `page`'s, either way round | no `sheets.html` |
| `printer margin` | the strip at each edge of a sheet that the printer can't reach | `5 mm` |

Lengths are in `mm`, `cm` or `in`, with a point for decimals. Commas divide a list. In `holes`,
put a space after each comma: one with a digit on each side, as in `22,5` or `22,41,60`, is refused.
Holes may overlap, as for a slot, and get no warning if they do.

An appointment is `WHEN | TIME | NAME`. TIME is `all day`, or like `9:00-10:30` on a 24-hour clock,
and `22:00-6:00` ends the next morning. WHEN is like one of these:

    2027-03-05
    2027-08-02 to 2027-08-13
    every day
    every weekday
    every Mon, Wed and Fri
    every 2 weeks from 2027-01-12
    every 10 days from 2027-01-01
    last Friday of each month
    second Tuesday of Jan, Apr, Jul and Oct
    day 15 of each month
    last day of each month
    every 14 March
    every Monday from 2027-02-01 until 2027-06-28 except 2027-03-29, 2027-05-01 to 2027-05-31

Any repeat may end with `from`, `until` and `except`, in that order. Both ends are included.

A repeat skips a month that has no such day: the 29th, 30th or 31st, or a fifth Friday. For the end of
every month, write `last day`. A numbered day, as in `day 31 of each month` or `every 29 February`, gets
a warning if `last day` in its place would fall on one of your dates in a month that's too short. So
`from`, `until` and `except` count. A fifth weekday gets no warning.

    planner: warning: 'Rent' skips months with no day 31; 'last day' doesn't

An overnight appointment has a box on each of its two dates. For `20:00-0:30`, the evening reads
"20:00–0:30", even on the planner's last date, and the morning reads "until 0:30". The month has
"20:00" and "–0:30". One that ends at midnight exactly reads "20:00–24:00". As for any
appointment, a box that only has room for the name leaves the times out.

An appointment that starts before 13:00 and ends the next day, after 0:00, gets a warning, since
`12:30-1:30` was probably meant as `12:30-13:30`. It's still drawn as it's written, and the pages are
saved. No other slip of the clock is noticed: `13:00-1:00`, `12:00-0:00` and `2:00-3:00` get none.

A week's hours grow to take in an appointment outside the working hours. If a box is too small for
its name, the name is listed beside the week, and on further pages if need be.

## Printing on ordinary paper

Add a line such as `sheet: A4`, and the run also saves `sheets.html`, which needs no other file.

    Saved 132 pages, and sheets.html with 22 sheets, 3 pages to a side.
    Print it at actual size, on both sides, turning over on the short edge.

The pages stand edge to edge in the middle of each sheet, as many as fit. A page's blank `margin` may
lie in the `printer margin`, but its writing never does, so two A5 pages fit on A4. The sheet is
portrait, unless landscape holds more. If no page fits, the run says so and changes nothing.

1. **Print.** Open `sheets.html` in a browser, and print it with these settings. In Chrome, most are
   under "More settings".

   | Setting | Choose |
   |-|-|
   | Paper size | the same as `sheet` |
   | Layout, if it's offered | portrait if the run said "long edge", and landscape for "short edge" |
   | Pages | all |
   | Pages per sheet | 1 |
   | Margins | none |
   | Scale | 100% or "Actual size", never "Fit to page" |
   | Two-sided | on, flipping on the edge that the run named |
   | Headers and footers | off |

   The preview should have twice as many sides as there are sheets. Try sides 1 and 2 first. Measure
   a page, and hold the sheet up to the light: page 2 should be behind page 1, the same way up, with
   its holes on page 1's. If it's upside down, flip on the other edge.
2. **Stack** the sheets with their fronts up, which have the odd pages. Page 1 is at the top left of
   the top sheet. If there are more sheets, page 3 is right under it. If your printer left them in
   the opposite order, reverse them before you cut.
3. **Cut** the whole stack along the lines that join the short marks in the border. A border that's no
   wider than `printer margin` has no marks, so follow the pages' faint outlines there. Where an
   outline is too near the edge to be printed, measure from the next one. A cut takes other marks
   away with the border, so leave the outer cuts until last. Keep each pile where it lay, face up.
4. **Pile up.** Take the piles from left to right, and then down, and put each one under those that
   you've taken. The pages are now in order. Any blank leaves are at the bottom.
5. **Punch** at the circles.

## Reprinting a few pages

    tmp/main planner.txt --out tmp/pages --reprint 21-26,41,42

`--reprint PAGES` takes page numbers and ranges, divided by commas. A range includes both ends, and
there may be spaces around an item. The run saves all of the numbered pages as ever, but `sheets.html`
has just these, on the fewest sheets. They keep their numbers.

    Saved 132 pages, and sheets.html with 2 sheets, 3 pages to a side.
    Print it at actual size, on both sides, turning over on the short edge.
    It holds pages 21-26, 41-42.

A new leaf replaces an old one, so both of its sides are printed: `22-23` gives pages 21-24. The third
line names all that are there. Print, cut and pile them up as above. Where those steps say pages 1, 2
and 3, read the first three that it names. A run without `--reprint` brings back the whole planner's
sheets.

The numbers are those of the planner as it is now. If a change adds or removes pages, such as those
that a busy week's list goes on to, the later pages have other numbers than the ones in your binder. So
a reprint warns if the highest page number that it found in the folder isn't the new count:

    planner: warning: the planner had 132 pages and now has 134, so pages may have moved

One appointment can be on several pages, such as its week, that week's list and its month. So a reprint
also names each page that isn't on the sheets, and is new or drawn differently from the folder's earlier
page of that number:

    planner: warning: these pages have changed too, and aren't on the sheets: 24, 29-134

To bring the binder up to date, run it again with those pages added to your list. **The run knows your
folder and not your binder.** Every run saves all of the pages, so after any run, with or without
`--reprint`, the same change isn't reported again. A folder with no earlier pages gets neither warning,
and nor does a run without `--reprint`.

The run exits with 2 and changes nothing if the list is empty or isn't understood, has page 0, a range
that runs backwards or a page beyond the last, or if the planner has no `sheet`.

## How sure it is

Every proof starts from what was read from your planner file and the command line. The reading itself
is only tested, and so is the command that passes one step's answer to the next.

**Proved,** about the dates and appointments:
- A repeat falls on the dates that it asks for and no others, within its `from`, `until` and `except`.
  The last Friday of a month is a Friday with no later one in that month, and every month has exactly
  one. The second Tuesday has just one Tuesday before it in its month.
- A numbered day is picked for the warning about short months just when one of your dates ends a month
  that's too short for it, and its months, `from`, `until` and `except` allow that date. So in a month
  that's wholly within those and your dates, it either falls on a date or is picked for the warning.
- A date gets each appointment that falls on it, the morning of each that began the night before, and
  nothing else. An overnight appointment's two parts add up to its length, and its real end isn't lost
  when it's divided at midnight.

**Proved,** about the pages. These proofs stop at a page's list of boxes, lines and labels, just
before it's written as SVG.
- Each date in the range has exactly one column in the weekly pages, and no other date has one. Each
  week starts on the day that you chose, and its weekdays run in order.
- That column is headed by the date's number and its true weekday. It has a box for each of that
  date's appointments, except that of three or more all-day ones, only the first has a box. A weekly
  page has no other dates or appointment boxes.
- A timed box starts at its time on the page's scale, and is as tall as the appointment is long.
  The scale takes in all of the page's boxes and ends within the writing area, and each hour that's
  labeled is at its true height. Appointments that overlap lie side by side.
- An appointment is only picked for a week's list with weekdays that it's on in that week. Writing out
  the list, with those weekdays, and dividing it among pages is only tested.
- The two halves of a week or a month are on an even page and the next one, so they face each other.
  The number of pages is even.
- A page's writing area is at least 2 mm from every hole, and the left and right ones mirror each
  other.

**Proved,** about the sheets. These proofs stop at the list of pages and places for each side, just
before it's written as HTML.
- The grid of pages stays on the sheet and is centered, to a micrometer. No grid that fits, either way
  round, holds more pages, and a sheet is only refused if none fits. It's only landscape if that holds
  more.
- The fewest sheets are used, and each page of the planner, or of the reprint, is on them exactly once.
  Each even page is exactly behind the page before it, holes on holes.
- A reprint has every page that you list, the other side of each, and no other page. It's refused if
  there's no `sheet` or a page is beyond the last, and any other valid list is accepted.
- The ranges in "It holds pages" are exactly the reprint's pages. They rise, and no two could be joined.
- Given a fingerprint of each earlier page and each new one, the pages that are picked for a reprint's
  warning are exactly those that are new or differ, and aren't on the sheets. Their ranges rise, and no
  two could be joined. The earlier count is the highest earlier number, and is picked just when it
  isn't the new count. Finding the earlier pages' numbers and taking the fingerprints is only tested.
- Cut and piled up, from left to right and then down, the pages are in order.
- Each place is the size of a page, no two overlap, and no writing area lies in the printer's margin.
- No cut mark touches a page.

**Proved,** about saving, where `sheets.html` counts as a page:
- A file is only removed after it has been read, and has passed the check of its seal. Every page
  that's sealed passes that check. No file is ever saved over.
- Nothing is removed until every file that's named like a page has passed, and nothing is saved until
  all of those are gone.

The seal is checked again just before each removal, but an editor that saves between that check and
the removal would still lose its change. On a disk that can't claim a name in one step, such as some
shared folders, so would one that creates a page's file just as that page is saved.

**Only tested:**
- Reading the planner file: its sizes, holes, dates, times and repeats, and that a decimal comma is
  refused.
- Which appointments get the warnings about the clock, and about being on none of the dates.
- That the warnings are printed, with their words and in their order.
- That two pages have one fingerprint just when they're drawn alike.
- That every name is printed in full, in its own box or in the week's list, under the right days.
- That the times in the boxes, the lists and the months are the appointment's own.
- That the weeks come in order, and their numbers.
- That the scale fills the page and is the same on both halves of a week, that a box has its lane's
  full width, and that nothing is drawn over a box or a name.
- What the month spreads show, that each month has one, and where it comes.
- Where the columns lie and how they are ruled and shaded, the headings, the spelling of the
  weekdays, and that the hours are labeled at all.
- That the SVG files show the layout, under the right page numbers, and that everything is clipped to
  the writing area and fits in it.
- That `sheets.html` has each front and then its back, with each page in its place and drawn as in its
  own file, and that every cut has its marks.
- That Chromium prints it to a PDF at actual size, with no extra sides. No other browser has been
  tried, and no real printer.
- What the run says about the sheets, and which edge it says to turn them on.
- Reading the list for `--reprint`, writing out "It holds pages", and that a reprint that's refused
  changes nothing.
- That a page you've changed or renamed is kept, which needs the change to break its seal. Also that
  the seal is checked a second time, which names count as a page's, and that links are spared.
- That a folder gets the same pages however its path is spelled, such as `pages/.`.
- That every page is saved, with its seal, and that saving never mixes two planners, even if it's cut
  short or two runs share a folder.

test/read_back.py makes random planners, with every kind of repeat and any first weekday. It reads the
dates, boxes, names, times, lists and months from the saved files, and compares them with Python's
calendar. test/read_sheets.py cuts up and piles the sheets for random sizes and random reprints, and
test/print.py measures what Chromium prints. test/short_months.py compares the warnings for random
numbered days with Python's calendar.

Text is measured as Helvetica, Arial or Liberation Sans. Beyond ASCII its width is an estimate, which
is tested to leave room for emoji, for Liberation Sans, and for Armenian and Georgian as DejaVu Sans
draws them. test/names_fit.py measures names in those two scripts with Chromium. Any other script that
needs another font, or any text in a font that isn't named here, may come out wider. It can then lose
the end of a line, with no warning and without being in the week's list. Lines run from left to right,
so a name that mixes Hebrew or Arabic with Latin letters has its parts in that order.
