import ./samples { date, dates }

fn shown(columns: [Column]) -> Text {
  columns.map(column => "{column.weekday.short_title()} {column.date?.day else 0}").join(", ")
}

test "known dates have their weekdays" {
  expect weekday_of(date("2027-01-06")).title == "Wednesday"
  expect weekday_of(date("2000-02-29")).title == "Tuesday"
  expect weekday_of(date("1969-07-20")).title == "Sunday"
  expect weekday_of(date("2100-03-01")).title == "Monday"
}

test "a week's columns are blank outside the range" {
  year = dates("2027-01-01", "2027-12-31")
  week = week_of(year.first, :monday)
  expect shown(week.columns(:left, year)) == "Mon 0, Tue 0, Wed 0"
  expect shown(week.columns(:right, year)) == "Thu 0, Fri 1, Sat 2, Sun 3"
  expect week.number() == 53
}

test "a week may start on Sunday" {
  year = dates("2027-01-01", "2027-12-31")
  week = week_of(date("2027-01-06"), :sunday)
  expect shown(week.columns(:left, year)) == "Sun 3, Mon 4, Tue 5"
  expect shown(week.columns(:right, year)) == "Wed 6, Thu 7, Fri 8, Sat 9"
  expect week.number() == 1
}

test "weeks reach both ends of the calendar" {
  always = dates("0000-01-01", "9999-12-31")
  expect week_of(always.first, :monday).dates(always) == [always.first, date("0000-01-02")]
  expect week_of(always.first, :monday).number() is none
  expect week_of(always.last, :friday).dates(always) == [always.last]
}
