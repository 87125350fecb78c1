# Notes

## Open questions
- **What should happen to an appointment outside the working hours?** The spec doesn't say. Cutting
  it short would break "as tall as it is long", so that week's time scale grows to take it in. The
  hours of such a week are shorter on paper than those of the other weeks.
- **Are binders with rings along the top meant by "any binder"?** They aren't supported. The spec's
  facing halves and mirrored margins are read as left and right pages, of any width and height.

## Rules that must always hold
1. Every date in my range is on the weekly pages exactly once, under its correct weekday.
2. The two halves of a week, or of a month, always face each other.
3. Appointments that overlap in time never share a lane.
4. No writing space touches a hole, on either side of a sheet.
5. Each appointment is drawn at its time, and as tall as it is long.
6. An appointment is there on every day that I asked for and no other, and I can read its name.
7. Making a planner never destroys a file of mine, or leaves old pages among the new ones.
