# Notes

## Open questions
None.

## Rules that must always hold
1. Every date in my range is on the weekly pages exactly once, under its correct weekday.
2. The two halves of a week, or of a month, always face each other.
3. Appointments that overlap in time never share a lane.
4. No writing space touches a hole, on either side of a leaf.
5. Each appointment is drawn at its time, and as tall as it is long.
6. An appointment is there on every day that I asked for and no other, and I can read its name.
7. Making a planner never destroys a file of mine, or leaves old pages among the new ones. The one
   exception is an edit that's saved in the instant before its page is removed, which may be lost.
8. A number that I wrote with a decimal comma never becomes two holes.
9. No label says that an appointment starts or ends at a time when it doesn't.
10. Each page is on the sheets exactly once, and each even page is exactly behind the page before it,
    holes on holes. With `--reprint`, that's each page of the leaves that I list a page of, and no other.
11. Cut and piled up, the leaves are in order, so a week's halves still face each other.
12. No page on a sheet is scaled or overlaps another, and no writing space lies in my printer's margin.
13. Every page that I list for `--reprint` is on the sheets, and looks just as in its own file.
14. The third line that a reprint prints names exactly the pages that are on the sheets.
15. `--reprint` prints both sides of a leaf, even if I list just one, since the new leaf replaces the old.
16. A reprint warns me if the folder's highest earlier page number isn't the new count of pages.
17. In a folder with earlier pages, a reprint's warning names every changed page that isn't on the
    sheets, and no other.
18. A repeat on a numbered day never skips a short month without telling me.
19. A name in Armenian or Georgian, as DejaVu Sans draws it, lies whole within its box or the week's list.

## Other rules
- A month's spread comes just before the first week that has one of its dates. A week that's in two
  months is printed once.
- A week has three days on the left page and four on the right. Days outside the range are shaded and
  have no date, in months too.
- A week's number is the ISO 8601 number of its Thursday, whichever day it starts on.
- With no title, page 1 is a note page. A note page also fills the back of the last leaf.
- Appointments that only touch, such as 9:00-10:00 and 10:00-11:00, don't overlap.
- An appointment can't start and end at the same time, and working hours can't pass midnight.
- Times are those on the wall, so a change of the clocks doesn't change a box's height.
- Entries in a week's list share their weekdays if they have one name and their times read the same.
- `from`, `until` and `except` go by the date on which an overnight appointment starts. So does the
  warning about short months.
- An appointment that's on none of the planner's dates gets a warning, and the pages are still saved.
- Each line that may be on a 12-hour clock gets its own warning, even if it's on none of the dates.
  Those come first, in the file's order. Then come those about short months, one for each line, and
  then those about appointments that are on none of the dates.
- The time scale covers whole hours, and is shaded outside the working hours. A week's scale grows to
  take in an appointment outside them, so that week's hours are shorter on paper.
- Up to two all-day appointments go above a day's hours. If there are more, it shows the first and a
  count, and the rest are listed beside the week.
- Month spreads are summaries, which shorten names and count what doesn't fit.
- An appointment's color comes from its name, so different ones may share a color.
- Lines run from left to right, in any script.
- Pages are left and right ones, of any width and height. Rings along the top aren't supported.
- Holes may overlap, as two circles may stand for a slot.
- A binder is refused if a hole breaks the top or the bottom edge, or less than 40 x 55 mm is left to
  write on. A hole may break the bound edge, as the slots for discs do. No length is over 10 m.
- A sheet's grid has as many columns and rows as stay on the sheet and leave, at each edge, a border
  that with `margin` is at least `printer margin`. The sheet is portrait unless landscape holds more,
  and a square one counts as portrait.
- The fewest sheets are used. The first place gets the first leaves, one on each sheet, and the next
  place goes on from there. So whole places may be blank, and they still get their cut marks.
- A cut mark is up to 4 mm long, and stops up to 1 mm short of the pages, or less in a narrow border.
  It starts where the printer can reach, and may run on into the printer's margin.
- A `printer margin` that isn't a length is a mistake, even without `sheet`. The message for a line
  that isn't understood lists every setting, these two included.
- The list for `--reprint` may be in any order, and may name a page twice, which is still printed once.
  If the option is given more than once, the lists are joined.
- That list isn't understood if it has an empty item, as in `21,`, or a space inside one, as in `21 - 26`.
- A mistake in how that list is written is reported before the planner file is read. A missing `sheet`
  is reported before a page that's beyond the last.
- A reprint's two warnings come after all others, with the count's first, and only once all is saved.
  `sheets.html` isn't an earlier page for them.
- A page hasn't changed if just its file's name has, as at 1,000 pages, or the order of `holes`. If the
  folder has two files with its number, it has changed if it differs from either.
- `sheets.html` counts as a page in rule 7 and in the rules below, with or without `sheet`. It's saved
  last, so it's only there if all of its pages were saved.
- A run removes the earlier pages before it saves its own, so one that's cut short leaves pages
  missing. It changes nothing if a file that it didn't write is named like a page, in any case of
  letters. That includes a link, and a page that I've changed, or copied or renamed to another number.
- If such a file turns up during a run, the run stops when it comes to that name, and keeps the file.
- Pages without a seal are never replaced, since they can't be told from pages that I've written on.
- A page's seal is a comment with its file's name and a digest. So a run replaces another planner's
  unchanged pages, even one that I copied in under the same name. Each planner wants its own folder.
