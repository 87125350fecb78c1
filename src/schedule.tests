// The model lists all of the month's days that have the weekday, as a person would.
test "the nth and the last weekday of a month match a count" (date: Date, nth: Nth) {
  month = date.year_month()
  weekday = each(Weekday.all)
  alike =
    month.first_day().through(month.last_day()).filter(day => day.weekday() == Int(weekday) + 1)
  expect DayOfMonth.nth(nth, weekday).matches(date) == (alike.get(nth - 1) == date)
  expect DayOfMonth.last(weekday).matches(date) == (alike.last() == date)
}

test "the last day of a month is the one before a first" (date: Date) {
  next = date.plus_days(1) else return
  expect DayOfMonth.last_day.matches(date) == (next.day == 1)
}
