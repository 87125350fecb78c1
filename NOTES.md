# Notes

## Open questions
None.

## Rules that must always hold
1. Every date in my range is on the weekly pages exactly once, under its correct weekday.
2. The two halves of a week, or of a month, always face each other.
3. Appointments that overlap in time never share a lane.
4. No writing space touches a hole, on either side of a leaf.
5. Each appointment is drawn at its time, and as tall as it is long. No label says that it starts or
   ends at a time when it doesn't.
6. An appointment is there on every day that I asked for and no other, and I can read its name. One in
   Armenian or Georgian, as DejaVu Sans draws it, also lies whole within its box or the week's list.
7. Making a planner never destroys a file of mine, or leaves old pages or sheets among the new ones. The
   one exception is an edit that's saved in the instant before its page is removed, which may be lost.
8. A number that I wrote with a decimal comma never becomes two holes.
9. A repeat on a numbered day never skips a short month without telling me.
10. Each page is on the sheets exactly once, and looks just as in its own file. With `--reprint`, that's
    each page that I list and the other side of its leaf, and no other page.
11. Each even page is exactly behind the page before it, holes on holes. Cut and piled up, the leaves
    are in order.
12. No page on a sheet is scaled or overlaps another, and no writing space lies in my printer's margin.
13. The third line that a reprint prints names exactly the pages that are on the sheets.
14. In a folder with earlier pages, a reprint warns me if their highest number isn't the new count of
    pages. It also names every changed page that isn't on the sheets, and no other.

## Other rules
### Pages
- A month's spread comes just before the first week that has one of its dates. A week that's in two
  months is printed once.
- A week has three days on the left page and four on the right. Days outside the range are shaded and
  have no date, in months too.
- A week's number is the ISO 8601 number of its Thursday, whichever day it starts on.
- With no title, page 1 is a note page. A note page also fills the back of the last leaf.
- The time scale covers whole hours, and is shaded outside the working hours.
- Month spreads are summaries, which shorten names and count what doesn't fit.
- A binder is refused if a hole breaks the top or the bottom edge, or less than 40 x 55 mm is left to
  write on. A hole may break the bound edge, as the slots for discs do. No length is over 10 m.
- The message for a line that isn't understood lists every setting.

### Appointments
- Appointments that only touch, such as 9:00-10:00 and 10:00-11:00, don't overlap.
- An appointment can't start and end at the same time, and working hours can't pass midnight.
- Times are those on the wall, so a change of the clocks doesn't change a box's height.
- `from`, `until`, `except` and the warning about short months go by the date on which an overnight
  appointment starts.
- Up to two all-day appointments go above a day's hours. If there are more, it shows the first and a
  count, and the rest are listed beside the week.
- Entries in a week's list share their weekdays if they have one name and their times read the same.
- An appointment's color comes from its name, so different ones may share a color.

### Warnings
- An appointment that's on none of the planner's dates gets a warning, and the pages are still saved.
- Each line of the file gets every warning that applies to it. Those about the clock come first, then
  short months, and then appointments that are on none of the dates, each kind in the file's order. A
  reprint's two come last, with the count's first, and only once all is saved.

### Sheets
- A square sheet counts as portrait.
- The first place gets the first leaves, one on each sheet, and the next place goes on from there. So
  whole places may be blank, and they still get their cut marks.
- A cut mark is up to 4 mm long, and stops up to 1 mm short of the pages, or less in a narrow border.
  It starts where the printer can reach, and may run on into the printer's margin.
- A `printer margin` that isn't a length is a mistake, even without `sheet`.

### Reprints
- The list may be in any order, and may name a page twice. If `--reprint` is given more than once, the
  lists are joined. An empty item, as in `21,`, or a space inside one, as in `21 - 26`, isn't understood.
- A mistake in how the list is written is reported before the planner file is read. A missing `sheet`
  is reported before a page that's beyond the last.
- A page hasn't changed if just its file's name has, as at 1,000 pages, or the order of `holes`. If the
  folder has two files with its number, it has changed if it differs from either.
- A folder with just `sheets.html` has no earlier pages.

### Saving
- A run removes the earlier pages before it saves its own, so one that's cut short leaves pages
  missing. `sheets.html` is saved last, so it's only there if all of its pages were saved.
- A file that's named like a page or like `sheets.html`, in any case of letters, stops the run before
  anything changes, unless the program wrote it. So does a link. If such a file turns up during a run,
  the run stops when it comes to that name, and keeps the file.
- A page's seal is a comment with its file's name and a digest. So a run replaces an unchanged page
  that I copied in from another planner under the same name.
