import ./samples { date, with_appointments }

fn on(day: Str, lines: Str) -> Text {
  found = agenda(with_appointments(lines).appointments, date(day))
  timed = found.bookings.map(each => "{each.span().start}-{each.span().end} {each.title}")
  (found.all_day + timed).join(", ")
}

test "a day's bookings are in order, with the longer of a tie first" {
  lines = """
    every day | 2:00-3:00 | C
    every Wed | 1:00-2:00 | B
    every Thu | 1:00-2:00 | Not today
    2027-01-06 | 1:00-4:00 | A
    every 6 January | all day | Epiphany
    """
  expect on("2027-01-06", lines) == "Epiphany, 60-240 A, 60-120 B, 120-180 C"
}

test "an overnight appointment goes on into the next morning" {
  shift = "2026-12-31 to 2027-01-01 | 23:00-1:00 | Shift"
  expect on("2027-01-01", shift) == "0-60 Shift, 1380-1440 Shift"
  expect on("2027-01-02", shift) == "0-60 Shift"
  expect on("2027-01-03", shift) == ""
  expect on("0000-01-01", "every day | 23:00-1:00 | Shift") == "1380-1440 Shift"
}

test "one that ends at midnight doesn't" {
  expect timing_between(1380, 0) == :within_day(Span { start: 1380, end: 1440 })
  expect timing_between(1440, 60) is none
}
