// The dates that an appointment falls on.
import time { Date }
import ./calendar { DateRange, Weekday, weekday_of }

pub type Nth = Int where 1 <= it <= 5
pub type DayCount = Int where it >= 1

pub type DayOfMonth = numbered(time.Day) | last_day | nth(Nth, Weekday) | last(Weekday)

pub type Repeat =
  | every_days(DayCount)  // counted from the start of the schedule's period
  | weekly(List<Weekday>)
  | monthly(DayOfMonth, months: List<time.Month>)

pub data Schedule { repeat: Repeat, period: DateRange, exceptions: List<DateRange> = [] }

// What a schedule means, in a calendar's terms and without the code's arithmetic.
pub spec fn asks_for(schedule: Schedule, date: Date) -> Bool {
  is_between(date, schedule.period)
    and every exception in schedule.exceptions { not is_between(date, exception) }
    and match schedule.repeat {
      :every_days(count) => (date.day_number() - schedule.period.first.day_number()) % count == 0
      :weekly(weekdays) => any weekday in weekdays { is_a(weekday, date) }
      :monthly(day, months) => months.has(date.month) and is_the(day, date)
    }
}

spec fn is_between(date: Date, range: DateRange) -> Bool {
  not (date.is_before(range.first) or date.is_after(range.last))
}

spec fn is_a(weekday: Weekday, date: Date) -> Bool { date.weekday() == Int(weekday) + 1 }

spec fn is_the(day: DayOfMonth, date: Date) -> Bool {
  match day {
    :numbered(number) => date.day == number
    :last_day => every other: Date { not is_later_in_month(other, date) }
    :nth(nth, weekday) => is_a(weekday, date) and count_in_month(weekday, date, date.day) == nth
    :last(weekday) => is_a(weekday, date) and every other: Date {
      not (is_later_in_month(other, date) and is_a(weekday, other))
    }
  }
}

spec fn is_later_in_month(other: Date, date: Date) -> Bool {
  other.year_month() == date.year_month() and other.day > date.day
}

// Counts a weekday among the first days of the date's month.
spec fn count_in_month(weekday: Weekday, date: Date, days: Int) -> Int {
  if not 1 <= days <= 31 { return 0 }
  count_in_month(weekday, date, days - 1) + if is_a(weekday, date.with_day(days)) { 1 } else { 0 }
}

pub fn Schedule.falls_on(self, date: Date) -> Bool {
  claim result == asks_for(self, date)

  if not @period.has(date) or @exceptions.any(range => range.has(date)) { return false }

  match @repeat {
    :every_days(count) => time.days_between(@period.first, date) % count == 0
    :weekly(weekdays) => weekdays.has(weekday_of(date))
    :monthly(day, months) => months.has(date.month) and day.matches(date)
  }
}

// Says that the date ends a month that's too short for the schedule's day, and that nothing else in
// the schedule rules it out.
spec fn skips_month_at(schedule: Schedule, date: Date) -> Bool {
  schedule.repeat is :monthly(:numbered(day), months)
    and date.day == time.days_in_month(date.year, date.month)
    and date.day < day
    and months.has(date.month)
    and is_between(date, schedule.period)
    and every exception in schedule.exceptions { not is_between(date, exception) }
}

// Returns the number of its day, if `last day` in that day's place would fall on a date of the
// range in a month that's too short for it.
pub fn Schedule.skipped_day(self, range: DateRange) -> time.Day? {
  claim if result is some(day) { @repeat is :monthly(:numbered(number), _) and number == day }
  claim (result is not none) == any date: Date { range.has(date) and skips_month_at(self, date) }

  :monthly(:numbered(day), months) = @repeat else return none
  on_last_days = Schedule { ..self, repeat: :monthly(:last_day, months) }
  dates = range.first.through(range.last)
  if dates.any(date => date.day < day and on_last_days.falls_on(date)) { day } else { none }
}

// No rent is missed unannounced: if a whole month is in the planner and in the schedule, a numbered
// day either falls in it or gets the warning.
pub proof fn no_month_is_skipped_silently(
  schedule: Schedule,
  range: DateRange,
  month: time.YearMonth,
) {
  require schedule.repeat is :monthly(:numbered(_), months) and months.has(month.month)
  require every date: Date {
    if date.year_month() == month {
      range.has(date)
        and schedule.period.has(date)
        and not schedule.exceptions.any(each => each.has(date))
    }
  }

  claim schedule.skipped_day(range) is not none
    or any date: Date { date.year_month() == month and schedule.falls_on(date) }

  :monthly(:numbered(day), _) = schedule.repeat else return
  end = month.last_day()
  if day <= end.day {
    found = end.with_day(day)
    prove found.year_month() == month and schedule.falls_on(found)
  } else {
    prove range.has(end) and skips_month_at(schedule, end)
  }
}

// A month that has no such day, such as a 31st or a fifth Friday, is skipped.
fn DayOfMonth.matches(self, date: Date) -> Bool {
  claim result == is_the(self, date)

  proof weekdays_recur(date)
  proof counts_weeks(date, date.day)
  prove if date.day < time.days_in_month(date.year, date.month) {
    is_later_in_month(date.with_day(date.day + 1), date)
  }

  prove if date.day + 7 <= time.days_in_month(date.year, date.month) {
    is_later_in_month(date.with_day(date.day + 7), date)
  }

  month_length = time.days_in_month(date.year, date.month)
  match self {
    :numbered(day) => date.day == day
    :last_day => date.day == month_length
    :nth(nth, weekday) => weekday_of(date) == weekday and date.day.ceil_div(7) == nth
    :last(weekday) => weekday_of(date) == weekday and date.day + 7 > month_length
  }
}

proof fn weekdays_recur(date: Date) {
  claim every other: Date {
    if other.year_month() == date.year_month() {
      (other.weekday() == date.weekday()) == ((other.day - date.day) % 7 == 0)
    }
  }
}

proof fn counts_weeks(date: Date, days: Int) {
  require 0 <= days <= date.day

  claim count_in_month(weekday_of(date), date, days) == (days + 6 - (date.day - 1) % 7) / 7

  if days > 0 { counts_weeks(date, days - 1) }
}

// Nobody misses the accounts, or does them twice: every month has exactly one last Friday, and it's
// a Friday. The same goes for the other weekdays.
pub proof fn each_month_has_one_last(weekday: Weekday, month: time.YearMonth) {
  claim any date: Date {
    date.year_month() == month and DayOfMonth.last(weekday).matches(date)
  }

  claim every a: Date {
    every b: Date {
      if a.year_month() == month
          and b.year_month() == month
          and DayOfMonth.last(weekday).matches(a)
          and DayOfMonth.last(weekday).matches(b) {
        a == b
      }
    }
  }

  end = month.last_day()
  found = end.with_day(end.day - (end.weekday() + 6 - Int(weekday)) % 7)
  prove found.year_month() == month and DayOfMonth.last(weekday).matches(found)
}
