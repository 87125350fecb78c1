import ./samples { date }

// Lists the days of 2027, as "month/day".
fn in_2027(text: Str) -> Text {
  schedule = parse(text)
  days = date("2027-01-01").through(date("2027-12-31")).filter(day => schedule.falls_on(day))
  days.map(day => "{day.month}/{day.day}").join(" ")
}

test "dates" {
  expect in_2027("2027-03-05") == "3/5"
  expect in_2027("2027-02-27 to 2027-03-02 except 2027-02-28") == "2/27 3/1 3/2"
}

test "daily and weekly repeats" {
  expect in_2027("every day until 2027-01-02") == "1/1 1/2"
  expect in_2027("every weekday from 2027-12-24") == "12/24 12/27 12/28 12/29 12/30 12/31"
  expect in_2027("Every Mon, Wed and Friday from 2027-01-04 until 2027-01-11") == "1/4 1/6 1/8 1/11"
  expect in_2027("every 2 weeks from 2026-12-29 until 2027-02-10") == "1/12 1/26 2/9"
  expect in_2027("every 100 days from 2027-03-01") == "3/1 6/9 9/17 12/26"
  expect in_2027("every Sunday except 2027-01-10, 2027-01-18 to 2027-12-25") == "1/3 1/17 12/26"
}

test "monthly and yearly repeats" {
  expect in_2027("the last Friday of each month")
    == "1/29 2/26 3/26 4/30 5/28 6/25 7/30 8/27 9/24 10/29 11/26 12/31"
  expect in_2027("fifth Friday of every month") == "1/29 4/30 7/30 10/29 12/31"
  expect in_2027("fourth Thursday of November") == "11/25"
  expect in_2027("first day of Jan, Apr and July") == "1/1 4/1 7/1"
  expect in_2027("day 31 of each month until 2027-05-31") == "1/31 3/31 5/31"
  expect in_2027("last day of February") == "2/28"
  expect in_2027("every 14 March") == "3/14"
}

test "a leap day comes only in a leap year" {
  expect in_2027("every 29 February") == ""
  expect parse("every 29 February").falls_on(date("2028-02-29"))
  expect not parse("last day of February").falls_on(date("2028-02-28"))
}

test "what isn't understood is refused" {
  text = each(
    "",
    "Monday",
    "every",
    "every Funday",
    "every 2 weeks",
    "every 0 days from 2027-01-01",
    "every 9223372036854775807 weeks from 2027-01-01",
    "sixth Friday of May",
    "day 32 of May",
    "last Friday of",
    "second day of May",
    "every day from 2027-02-01 until 2027-01-01",
    "every day except",
    "every day except 2027-01-01,",
    "every day from tomorrow",
    "2027-01-01 until 2027-01-05",
  )
  expect parse(text) fails Mistake { .. }
}
