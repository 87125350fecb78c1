# Ring binder planner pages

This program makes dated planner pages for a ring binder of any size, for when nobody sells refills
that fit. You describe the binder, the dates and your appointments in a text file, and it saves the
pages as numbered SVG files. It can also lay them out on ordinary paper, for you to print and cut.

Each month and each week gets two facing pages. Appointments are drawn as tall as they are long, side
by side where they overlap, and everything keeps clear of the holes. The rings have to be at the side,
since a binder with rings along the top isn't supported.

## A first planner

Run these commands from the top of the project. They build the program, write a planner file for one
month, and make its pages.

```sh
stet build
cat > tmp/planner.txt <<'EOF'
dates: 2027-03-01 to 2027-03-31
page: 95 x 171 mm
holes: 22, 41, 60, 111, 130, 149 mm
hole inset: 6 mm
sheet: A4

every Tuesday             | 10:00-12:30 | Class
last Friday of each month | 15:00-17:00 | Accounts
EOF
tmp/main tmp/planner.txt --out tmp/pages
```

```text
Saved 14 pages, and sheets.html with 3 sheets, 3 pages to a side.
Print it at actual size, on both sides, turning over on the short edge.
```

The folder tmp/pages now has `page-001.svg` to `page-014.svg`, and `sheets.html`. Open that in a
browser, and follow [Printing on ordinary paper](#printing-on-ordinary-paper).

Say that you later add an appointment on 18 March, which is on page 9. You can reprint just its leaf.

```sh
echo '2027-03-18 | 14:00-15:00 | Dentist' >> tmp/planner.txt
tmp/main tmp/planner.txt --out tmp/pages --reprint 9
```

```text
planner: warning: these pages have changed too, and aren't on the sheets: 3
Saved 14 pages, and sheets.html with 1 sheet, 3 pages to a side.
Print it at actual size, on both sides, turning over on the short edge.
It holds pages 9-10.
```

The warning is there because the month, on page 3, shows the appointment too. To print both leaves, run
the command again with `--reprint 3,9`.

examples/personal.txt is a fuller planner, for a whole year. It has no `sheet`, so it makes just the SVG
files. Print those at actual size on both sides, turning over on the bound edge. Page 1 is a right page.
A faint outline shows where to cut, and circles show where to punch.

## The planner file

Each line is a setting, such as `dates: 2027`, or an appointment. Blank lines are ignored, and so are
those that start with `#`.

### Settings

| Setting | Meaning | If left out |
|-|-|-|
| `dates` | a year, or `2027-09-01 to 2028-07-31` | required |
| `page` | width x height | required |
| `holes` | from the top of the page to the center of each hole | required |
| `hole inset` | from the bound edge to the centers of the holes | required |
| `hole diameter` | the size of each hole | `6 mm` |
| `margin` | the least blank paper at each edge | `5 mm` |
| `hours` | the working hours | `8:00-18:00` |
| `week starts` | any weekday | `Monday` |
| `title` | puts a title page first | no title page |
| `sheet` | the printer's paper: `A3`, `A4`, `Letter`, or a size like `page`'s, either way round | no `sheets.html` |
| `printer margin` | the strip at each edge of a sheet that the printer can't reach | `5 mm` |

Lengths are in `mm`, `cm` or `in`, with a point for decimals. Commas divide a list. In `holes`,
put a space after each comma: one with a digit on each side, as in `22,5` or `22,41,60`, is refused.
Holes may overlap, as for a slot, and get no warning if they do.

### Appointments

An appointment is `WHEN | TIME | NAME`. TIME is `all day`, or like `9:00-10:30` on a 24-hour clock,
and `22:00-6:00` ends the next morning. WHEN is like one of these:

    2027-03-05
    2027-08-02 to 2027-08-13
    every day
    every weekday
    every Mon, Wed and Fri
    every 2 weeks from 2027-01-12
    every 10 days from 2027-01-01
    last Friday of each month
    second Tuesday of Jan, Apr, Jul and Oct
    day 15 of each month
    last day of each month
    every 14 March
    every Monday from 2027-02-01 until 2027-06-28 except 2027-03-29, 2027-05-01 to 2027-05-31

Any repeat may end with `from`, `until` and `except`, in that order. Both ends are included.

A repeat skips a month that has no such day: the 29th, 30th or 31st, or a fifth Friday. For the end of
every month, write `last day`. A numbered day, as in `day 31 of each month` or `every 29 February`, gets
a warning if `last day` in its place would fall on one of your dates in a month that's too short. So
`from`, `until` and `except` count. A fifth weekday gets no warning.

    planner: warning: 'Rent' skips months with no day 31; 'last day' doesn't

Write one night with just the date on which it starts, as in `2027-03-05 | 22:00-6:00 | Ferry`. It
starts again on each date that you give, so `2027-03-05 to 2027-03-06 | 22:00-6:00` is two nights.

An overnight appointment has a box on the date that it starts and on the next one. For `20:00-0:30`,
the evening reads "20:00–0:30", even on the planner's last date, and the morning reads "until 0:30". The
month has "20:00" and "–0:30". One that ends at midnight exactly reads "20:00–24:00". As for any
appointment, a box that only has room for the name leaves the times out.

An appointment that starts before 13:00 and ends the next day, after 0:00, gets a warning, since
`12:30-1:30` was probably meant as `12:30-13:30`. It's still drawn as it's written, and the pages are
saved. No other slip of the clock is noticed: `13:00-1:00`, `12:00-0:00` and `2:00-3:00` get none.

A week's hours grow to take in an appointment outside the working hours. If a box is too small for
its name, the name is listed beside the week, and on further pages if need be.

Text is measured as Helvetica, Arial or Liberation Sans. Beyond ASCII its width is an estimate, which
is tested to leave room for emoji, for Liberation Sans, and for Armenian and Georgian as DejaVu Sans
draws them. Any other script or font may come out wider. A name can then lose the end of a line, with no
warning and without being in the week's list. Lines run from left to right, so a name that mixes Hebrew
or Arabic with Latin letters has its parts in that order.

## Printing on ordinary paper

With a line such as `sheet: A4`, the run also saves `sheets.html`, which needs no other file. It says
how many sheets there are, and which edge to turn them over on.

The pages stand edge to edge in the middle of each sheet, as many as fit. A page's blank `margin` may
lie in the `printer margin`, but its writing never does, so two A5 pages fit on A4. The sheet is
portrait, unless landscape holds more. If no page fits, the run says so and changes nothing.

1. **Print.** Open `sheets.html` in a browser, and print it with these settings. In Chrome, most are
   under "More settings".

   | Setting | Choose |
   |-|-|
   | Paper size | the same as `sheet` |
   | Layout, if it's offered | portrait if the run said "long edge", and landscape for "short edge" |
   | Pages | all |
   | Pages per sheet | 1 |
   | Margins | none |
   | Scale | 100% or "Actual size", never "Fit to page" |
   | Two-sided | on, flipping on the edge that the run named |
   | Headers and footers | off |

   The preview should have twice as many sides as there are sheets. Try sides 1 and 2 first. Measure
   a page, and hold the sheet up to the light: page 2 should be behind page 1, the same way up, with
   its holes on page 1's. If it's upside down, flip on the other edge.
2. **Stack** the sheets with their fronts up, which have the odd pages. Page 1 is at the top left of
   the top sheet. If there are more sheets, page 3 is right under it. If your printer left them in
   the opposite order, reverse them before you cut.
3. **Cut** the whole stack along the lines that join the short marks in the border. A border that's no
   wider than `printer margin` has no marks, so follow the pages' faint outlines there. Where an
   outline is too near the edge to be printed, measure from the next one. A cut takes other marks
   away with the border, so leave the outer cuts until last. Keep each pile where it lay, face up.
4. **Pile up.** Take the piles from left to right, and then down, and put each one under those that
   you've taken. The pages are now in order. Any blank leaves are at the bottom.
5. **Punch** at the circles.

## Reprinting a few pages

`--reprint PAGES` takes page numbers and ranges, divided by commas, as in `--reprint 21-26,41,42`. A
range includes both ends, and there may be spaces around an item. The run saves all of the numbered
pages as ever, but `sheets.html` has just these, on the fewest sheets. They keep their numbers.

A new leaf replaces an old one, so both of its sides are printed: `22-23` gives pages 21-24. The line
"It holds pages" names all that are there. Print, cut and pile them up as above. Where those steps say
pages 1, 2 and 3, read the first three that it names. A run without `--reprint` brings back the whole
planner's sheets.

The numbers are those of the planner as it is now. If a change adds or removes pages, such as those
that a busy week's list goes on to, the later pages have other numbers than the ones in your binder. So
a reprint warns if the highest page number that it found in the folder isn't the new count:

    planner: warning: the planner had 132 pages and now has 134, so pages may have moved

One appointment can be on several pages, such as its week, that week's list and its month. So a reprint
also names each page that isn't on the sheets, and is new or drawn differently from the folder's earlier
page of that number:

    planner: warning: these pages have changed too, and aren't on the sheets: 24, 29-134

To bring the binder up to date, run it again with those pages added to your list. **The run knows your
folder and not your binder.** Every run saves all of the pages, so after any run, with or without
`--reprint`, the same change isn't reported again. A folder with no earlier pages gets neither warning,
and nor does a run without `--reprint`.

The run exits with 2 and changes nothing if the list is empty or isn't understood, has page 0, a range
that runs backwards or a page beyond the last, or if the planner has no `sheet`.

## The folder, and exit codes

Give each planner its own folder, since a run replaces any planner's unchanged pages that it finds
there. Each page ends with a seal, which lets a later run tell it from a file of yours. If you've changed
a page, or copied it to another page's name, the run stops and asks you to move it. It does the same for
pages from a version that had no seals. `sheets.html` is looked after in the same way, with or without
`sheet`: an unchanged one is removed, and any other file of that name stops the run.

The exit code is 1 for a mistake in the planner file, 2 for a wrong command line or a file that can't
be read, and 3 if the pages can't be saved.

## How sure it is

`stet prove` proves the rules below for every planner. The proofs start once your file has been read,
and they end with the layout, before it's written as SVG or HTML.

**These are proved:**
- Each of your dates is on the weekly pages exactly once, under its true weekday, and no other date is.
  Each week starts on the day that you chose.
- The two halves of a week or a month face each other.
- The writing area is at least 2 mm from every hole, on both sides of a leaf.
- A repeat falls on the dates that it asks for and no others.
- In a week, each date has a box for each of its appointments and no others. Of three or more all-day
  ones, only the first has a box. A timed box starts at its time and is as tall as it is long, and
  overlapping ones lie side by side.
- A sheet has the largest grid of full-size pages that fits. No page overlaps another or touches a cut
  mark, and no writing area lies in the printer's margin.
- Each page is on the sheets exactly once, and each even page is behind the one before it, holes on
  holes. The fewest sheets are used. Cut and piled up, the pages are in order.
- A reprint has the pages that you list, the other side of each, and no other page.
- A file is only removed once it has passed the check of its seal, and none is ever saved over. Nothing
  is removed until every file that's named like a page has passed, and nothing is saved until all of
  those are gone.

**For these messages, what to report is proved, and printing it is only tested:**
- A numbered day gets its warning exactly when `last day` in its place would fall on one of your dates
  in a month that's too short.
- "It holds pages" names exactly the reprint's pages.
- A reprint reports a different count of pages, and exactly the changed pages that aren't on the sheets.
  Finding the earlier pages, and telling whether two pages look alike, is only tested.

**Everything else is only tested,** by `stet test --scripts`. That includes the following:
- The planner file and the command line are read correctly, and each step of a run gets the right input.
- The months, the order and numbers of the weeks, the headings and the times on the labels are right.
- Every name is printed in full, in its box or in the week's list, and nothing is drawn over it.
- The other warnings and messages come when they should.
- The saved files show the layout, and all of the drawing stays in the writing area.
- The right names count as a page's, a change to a page breaks its seal, and a link is spared.
- Every page is saved, and two planners are never mixed, even if a run is cut short or two runs share a
  folder.
- Chromium prints the sheets to a PDF at actual size. No other browser or real printer has been tried.

The scripts in test/ read the saved files for random planners, and compare them with Python's calendar.

Saving has two known gaps. An edit that you save in the instant between a page's last check and its
removal is lost. On some shared disks, so is a file that you create under a page's name just as that page
is saved.
