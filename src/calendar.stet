// Weekdays, the planner's range of dates, and how a week is divided between two pages.
import time { Date }
import ./binder { Side }

pub table Weekday | title: Str {
  monday          | "Monday"
  tuesday         | "Tuesday"
  wednesday       | "Wednesday"
  thursday        | "Thursday"
  friday          | "Friday"
  saturday        | "Saturday"
  sunday          | "Sunday"
}

pub fn Weekday.short_title(self) -> Str { @title.first_bytes(3) }

// Days are numbered from January 1, 1970, which was a Thursday.
pub fn weekday_of_day(day: Int) -> Weekday {
  claim Int(result) == (day + 3).floor_mod(7)

  Weekday.all[(day + 3).floor_mod(7)]
}

pub fn weekday_of(date: Date) -> Weekday {
  claim Int(result) + 1 == date.weekday()

  weekday_of_day(date.day_number())
}

pub fn month_name(month: time.Month) -> Str { time.month_names[month - 1] }

// Returns a date as in "5 March 2027".
pub fn long_date(date: Date) -> Text { "{date.day} {month_name(date.month)} {date.year}" }

// Both ends are included.
pub data DateRange { first: Date, last: Date } where first.day_number() <= last.day_number()

fn DateRange.has_day(self, day: Int) -> Bool { @first.day_number() <= day <= @last.day_number() }

pub fn DateRange.has(self, date: Date) -> Bool {
  claim result == not (date.is_before(@first) or date.is_after(@last))

  @has_day(date.day_number())
}

// Seven days, from the day whose number is `start`. It isn't a Date, as the first and the last week
// may reach outside the years that a Date can hold.
pub data Week { start: NearbyDay }

// A day that's at most a week outside the range of `time.DayNumber`.
pub type NearbyDay = Int where -719_528 - 7 <= it <= 2_932_896 + 7

pub fn week_of(date: Date, first_weekday: Weekday) -> Week {
  claim result.start <= date.day_number() < result.start + 7
  claim weekday_of_day(result.start) == first_weekday

  Week { start: date.day_number() - (Int(weekday_of(date)) - Int(first_weekday)).floor_mod(7) }
}

// Returns the number that ISO 8601 gives to the week of this one's Thursday.
pub fn Week.number(self) -> Int? {
  thursday = @start + (Int(Weekday.thursday) - Int(weekday_of_day(@start))).floor_mod(7)
  Date.from_day_number(try time.DayNumber.of(thursday)).iso_week().1
}

// A day's place on a page. It has no date if the day is outside the range.
pub data Column { weekday: Weekday, date: Date? }

// The left page has three days, beside a column for notes, and the right page has four.
pub const days_on_left = 3

pub spec fn is_on_side(day: Int, week: Week, side: Side) -> Bool {
  match side {
    :left => week.start <= day < week.start + days_on_left
    :right => week.start + days_on_left <= day < week.start + 7
  }
}

// Returns the columns of one half of a week, from left to right.
pub fn Week.columns(self, side: Side, range: DateRange) -> List<Column> {
  // The weekdays run in order from the week's first, on the left page and then the right.
  claim result.size == if side == :left { 3 } else { 4 }
  claim every i, column in result {
    Int(column.weekday) == (@start + 3 + i + if side == :left { 0 } else { 3 }).floor_mod(7)
  }

  claim every column in result {
    if column.date is some(date) { Int(column.weekday) + 1 == date.weekday() }
  }

  claim every date: Date {
    result.count(column => column.date == date)
      == if range.has(date) and is_on_side(date.day_number(), self, side) { 1 } else { 0 }
  }

  (from, to) = match side {
    :left => (@start, @start + days_on_left)
    :right => (@start + days_on_left, @start + 7)
  }

  var columns = List<Column>()
  for day in from..to {
    // The prover can find this itself, but only by a long search.
    invariant every each: Date {
      columns.count(column => column.date == each)
        == if range.has(each) and from <= each.day_number() < day { 1 } else { 0 }
    }

    date: Date? = if range.has_day(day) { Date.from_day_number(day) } else { none }
    columns.push(Column { weekday: weekday_of_day(day), date })
  }

  columns
}

// Returns those of the week's dates that are in the range.
pub fn Week.dates(self, range: DateRange) -> List<Date> {
  (@columns(:left, range) + @columns(:right, range)).filter_map(column => column.date)
}
