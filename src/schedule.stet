// The dates that an appointment falls on.
import time { Date }
import ./calendar { DateRange, Weekday, weekday_of }

pub type Nth = Int where 1 <= it <= 5
pub type DayCount = Int where it >= 1

pub type DayOfMonth = numbered(time.Day) | last_day | nth(Nth, Weekday) | last(Weekday)

pub type Repeat =
  | every_days(DayCount)  // counted from the start of the schedule's period
  | weekly(List<Weekday>)
  | monthly(DayOfMonth, months: List<time.Month>)

pub data Schedule { repeat: Repeat, period: DateRange, exceptions: List<DateRange> = [] }

pub fn Schedule.falls_on(self, date: Date) -> Bool {
  if not @period.has(date) or @exceptions.any(range => range.has(date)) { return false }

  match @repeat {
    :every_days(count) => time.days_between(@period.first, date) % count == 0
    :weekly(weekdays) => weekdays.has(weekday_of(date))
    :monthly(day, months) => months.has(date.month) and day.matches(date)
  }
}

// A month that has no such day, such as a 31st or a fifth Friday, is skipped.
fn DayOfMonth.matches(self, date: Date) -> Bool {
  month_length = time.days_in_month(date.year, date.month)
  match self {
    :numbered(day) => date.day == day
    :last_day => date.day == month_length
    :nth(nth, weekday) => weekday_of(date) == weekday and date.day.ceil_div(7) == nth
    :last(weekday) => weekday_of(date) == weekday and date.day + 7 > month_length
  }
}
