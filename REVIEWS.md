# Reviews

## 2027-01-07, at 55f4606

**No bug found.**

### For the owner to decide
README.md or NOTES.md names each of these gaps. I tried them, and they could hurt a user. The worst is
first. Each planner has `dates: 2027`, `page: 95 x 171 mm`, `holes: 22, 149 mm`, `hole inset: 6 mm`
and `sheet: A4`, unless it says otherwise.

1. **A reprint can take dates out of the binder, with no warning.** Print a planner with 20 five-minute
   calls on 1-5 March. It has 132 pages: that week is on 26-27, and 8-10 March is on 28. Add 11 more
   calls, and run with `--reprint 26-27`. The week's list now needs a further page, so there are 134
   pages, and the sheets hold 25-28. The new page 28 is that list. Once the new leaves replace the old
   ones, 8-10 March is nowhere in the binder. Every later page has moved by two as well, so reprinting
   the binder's page 42 (19-21 April) gives 12-14 April. The page count is the run's only sign of this.
   Should a reprint warn when the pages have moved?
2. **An afternoon on a 12-hour clock is drawn at night, with no warning.** `every Mon | 2:00-3:00 | Piano`
   is accepted in silence, though the working hours are 8:00-18:00. Should one that ends before
   the working hours get a warning?
3. **A second planner silently replaces the first in a folder.** A run for 2028 into the folder of 2027
   removes all of 2027's pages. They can be made again if its planner file is still there.
4. **A name that mixes Hebrew with Latin letters reads in the wrong order.** In `פגישה עם Bob בבית`, the
   second line has "Bob" at the left, so a Hebrew reader comes to it after the word that follows it.
5. **An edit that's saved just as its page is removed is lost,** and the run exits with 0. I only saw
   this by holding up the removal for two seconds.

### What I tried
- **Input:** about 110 odd lengths, holes, dates, repeats, times, sheets and `--reprint` lists. Also
  UTF-16, bare carriage returns, and names with markup or control characters.
- **Reprints:** 150 random ones, with repeated options and overlapping ranges, on five page sizes and
  four sheets. I cut and piled each, and compared it with the pages' own files and the third line.
- **Printing:** 41 pairs of page and sheet, up to A0, printed to PDF with Chromium and measured. All
  were at actual size, with no extra sides. I tried no other browser, and no real printer.
- **Text:** 24 crowded planners, from 56 x 65 mm to A4, with names in seven scripts and emoji, measured
  in Chromium. No text was clipped or overlapped other text, and none left its box by over 0.03 mm.
  I had no fonts for Indian or East Asian scripts.
- **Saving:** killed runs, two runs at once, a write that fails, a page that's cut short, a folder
  reached through a link, a planner file in the pages' folder or from a pipe, and a page as input.
- **Size:** 10,000 appointments in a year take 1.5 s, and 20,000 in ten years take 23 s. A name of
  200,000 letters with a title of 20,000 words takes 0.4 s.
