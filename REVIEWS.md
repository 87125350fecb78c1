# Reviews

## 2027-01-07, at 55f4606

**No bug found.**

### For the owner to decide
README.md or NOTES.md names each of these gaps. I tried them, and they could hurt a user. The worst is
first. Each planner has `dates: 2027`, `page: 95 x 171 mm`, `holes: 22, 149 mm`, `hole inset: 6 mm`
and `sheet: A4`, unless it says otherwise.

1. **A reprint can take dates out of the binder, with no warning.** Print a planner with 20 five-minute
   calls on 1-5 March. It has 132 pages: that week is on 26-27, and 8-10 March is on 28. Add 11 more
   calls, and run with `--reprint 26-27`. The week's list now needs a further page, so there are 134
   pages, and the sheets hold 25-28. The new page 28 is that list. Once the new leaves replace the old
   ones, 8-10 March is nowhere in the binder. Every later page has moved by two as well, so reprinting
   the binder's page 42 (19-21 April) gives 12-14 April. The page count is the run's only sign of this.
   Should a reprint warn when the pages have moved?
2. **An afternoon on a 12-hour clock is drawn at night, with no warning.** `every Mon | 2:00-3:00 | Piano`
   is accepted in silence, though the working hours are 8:00-18:00. Should one that ends before
   the working hours get a warning?
3. **A second planner silently replaces the first in a folder.** A run for 2028 into the folder of 2027
   removes all of 2027's pages. They can be made again if its planner file is still there.
4. **A name that mixes Hebrew with Latin letters reads in the wrong order.** In `פגישה עם Bob בבית`, the
   second line has "Bob" at the left, so a Hebrew reader comes to it after the word that follows it.
5. **An edit that's saved just as its page is removed is lost,** and the run exits with 0. I only saw
   this by holding up the removal for two seconds.

### What I tried
- **Input:** about 110 odd lengths, holes, dates, repeats, times, sheets and `--reprint` lists. Also
  UTF-16, bare carriage returns, and names with markup or control characters.
- **Reprints:** 150 random ones, with repeated options and overlapping ranges, on five page sizes and
  four sheets. I cut and piled each, and compared it with the pages' own files and the third line.
- **Printing:** 41 pairs of page and sheet, up to A0, printed to PDF with Chromium and measured. All
  were at actual size, with no extra sides. I tried no other browser, and no real printer.
- **Text:** 24 crowded planners, from 56 x 65 mm to A4, with names in seven scripts and emoji, measured
  in Chromium. No text was clipped or overlapped other text, and none left its box by over 0.03 mm.
  I had no fonts for Indian or East Asian scripts.
- **Saving:** killed runs, two runs at once, a write that fails, a page that's cut short, a folder
  reached through a link, a planner file in the pages' folder or from a pipe, and a page as input.
- **Size:** 10,000 appointments in a year take 1.5 s, and 20,000 in ten years take 23 s. A name of
  200,000 letters with a title of 20,000 words takes 0.4 s.

## 2027-01-07, at 8e3e036

**One small bug, which loses nothing.** This review looked where the one above didn't. Each planner has
the same five lines as there.

### Bug
1. **A folder whose path ends in `/.` is refused.** Run with `--out pages/.`, whether or not `pages` is
   there. It should save the pages, since that's a valid name for the folder, and `--out .`,
   `--out pages/./` and `--out pages/..` all work. It saves nothing, and exits with 3 and a message that
   doesn't name the path: "couldn't save the pages: (an invalid path, such as one with a name that's
   empty, . or .., or contains a slash): the path or the operation is invalid". Earlier pages are kept.

### For the owner to decide
These follow the rules as they're written, but could hurt a user. The worst is first, and the five above
still stand.

1. **Reprinting the page of an appointment that moved can leave its old time in the binder.** Print
   `2027-03-04 | 10:00-10:05 | Call the bank`, move it to `15:00-15:05`, and run with `--reprint 27`, the
   page that has 4 March. The sheets hold 27-28, with a nameless box at 15:00. Its name is in the week's
   list on page 26, so the binder still says "Thu 10:00–10:05 Call the bank". The month on page 25 keeps
   the old time too. Should README.md or the run say to reprint the week's left page and the month?
2. **`day 31 of each month | all day | Rent` is in only seven months,** with no warning. NOTES.md says
   that such months are skipped, but README.md doesn't. Should it warn, and suggest `last day`?
3. **One night that's written with both of its dates becomes two.**
   `2027-03-05 to 2027-03-06 | 22:00-6:00 | Ferry` is drawn on Friday night and again on Saturday night,
   with no warning. Should README.md say to give just the date on which it starts?
4. **An Armenian name can lose its end,** as README.md allows for a script that needs another font. In
   Chromium with DejaVu Sans, `2027-03-07 | 10:00-12:00 | Աշխատատախտակ` has most of its last letter cut
   off, and isn't in the week's list. On another weekday, the next day's box covers that letter.

### What I tried
- **Extremes:** 1,000 random planners, with writing areas from 40 x 55 mm to 9 x 9 m, years from 0000 to
  9999, any first weekday, working days of a minute, huge repeat counts, and names with joiners, NULs or
  markup. None failed, every page parsed as XML, and each date was there once, under its true weekday.
- **Looks:** I compared Chromium's pictures of `sheets.html` and of six pages' own files, pixel by pixel,
  with 16 odd names. No color differed by over 1 in 255. I also looked at a week with Armenian, Georgian
  and Hebrew names, the same line twice, three all-day appointments and a night shift.
- **Printing:** the example's whole year, and ten years of it, to PDF with Chromium. They had the right
  44 and 430 sides, and took 2 s and 12 s. I too had no other browser, and no real printer.
- **The command line:** about 50 spellings and orders of the options and the folder, with `..`, links and
  bytes that aren't UTF-8. Also a folder that holds a pipe, broken links and another run's folder.
