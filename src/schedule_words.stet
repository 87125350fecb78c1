// Reads a schedule from words such as "last Friday of each month until 2027-06-30".
import time { Date }
import ./calendar { DateRange, Weekday }
import ./schedule { DayCount, DayOfMonth, Repeat, Schedule }
import ./values { Mistake, expected }

const earliest = Date { year: 0, month: 1, day: 1 }
const latest = Date { year: 9999, month: 12, day: 31 }
const workweek: List<Weekday> = [:monday, :tuesday, :wednesday, :thursday, :friday]
const ordinals: List<Text> = ["first", "second", "third", "fourth", "fifth"]

pub fn parse(text: Str) -> Schedule {
  lower = text.lower_ascii()
  (rule, excepted) = lower.cut_text(" except ")
  exceptions = if excepted is some(list) { list.split(',').map(values.date_range) } else { [] }

  spaced = rule.replace(",", " ")
  var words = spaced.words().filter(word => word != "and" and word != "the")
  if words is [_] | [_, "to", _] {
    return Schedule { repeat: :every_days(1), period: values.date_range(rule), exceptions }
  }

  until = take_last_date(edit words, "until")
  from = take_last_date(edit words, "from")
  repeat = read_repeat(words)
  if repeat is :every_days(count) and count > 1 and from is none {
    fail Mistake { message: "'{text}' needs a date to count from, as in 'from 2027-01-05'" }
  }

  Schedule {
    repeat,
    period: values.range_between(from else earliest, until else latest),
    exceptions,
  }
}

// If the words end with this keyword and one more, removes both and returns that date.
fn take_last_date(edit words: List<Str>, keyword: Str) -> Date? {
  if words.size < 2 or words[words.size - 2] != keyword { return none }
  date = values.date(words[words.size - 1])
  words.truncate(words.size - 2)
  date
}

fn read_repeat(words: [Str]) -> Repeat {
  match words {
    ["every", "day"] => :every_days(1)
    ["every", "weekday"] => :weekly(workweek)
    ["every", count, "days"] => :every_days(day_count(count, 1))
    ["every", count, "weeks"] => :every_days(day_count(count, 7))
    ["every", day, name] if day.to_int() is not none => :monthly(numbered(day), [month(name)])
    ["every", _, ..] => :weekly(words[1..].map(values.weekday))
    [which, day, "of", _, ..] => :monthly(day_of_month(which, day), months(words[3..]))
    else => fail expected(
      "a date, or a repeat such as 'every Monday' or 'last Friday of each month'",
      words.join(" "),
    )
  }
}

fn day_count(word: Str, days_each: Int) -> DayCount {
  if word.to_int() is some(count) and count >= 1 and count.checked_mul(days_each) is some(days) {
    return days
  }

  fail expected("a count of 1 or more", word)
}

fn day_of_month(which: Str, day: Str) -> DayOfMonth {
  if which == "day" { return numbered(day) }
  if which == "last" {
    return if day == "day" { :last_day } else { :last(values.weekday(day)) }
  }

  index = ordinals.find_where(ordinal => ordinal == which)
    else fail expected("first, second, third, fourth, fifth, last or day", which)
  if index == 0 and day == "day" { :numbered(1) } else { :nth(index + 1, values.weekday(day)) }
}

fn numbered(word: Str) -> DayOfMonth {
  if word.to_int() is some(day) and 1 <= day <= 31 { return :numbered(day) }
  fail expected("a day from 1 to 31", word)
}

fn months(words: [Str]) -> List<time.Month> {
  if words is ["each" | "every", "month"] { return [1, 2, 3, 4, 5, 6, 7, 8, 9, 10, 11, 12] }
  words.map(month)
}

fn month(word: Str) -> time.Month {
  index = time.month_names.find_where(name => values.is_name(word, name))
    else fail expected("a month, such as March or Mar", word)
  index + 1
}
