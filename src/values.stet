// Reads the lengths, dates and times in a planner file.
import time { Date }
import ./calendar { DateRange, Weekday }
import ./clock { Minute }
import ./geometry { Length }

// Something that the user wrote and has to change.
pub data Mistake { message: Text }

pub fn expected(what: Str, found: Str) -> Mistake {
  Mistake { message: "expected {what}, but found '{found}'" }
}

table Unit   | suffix: Str | micrometers: Int {
  millimeter | "mm"        | 1000
  centimeter | "cm"        | 10_000
  inch       | "in"        | 25_400
}

type Amount = Decimal(6)

// Reads numbers that share one unit, as in "95 x 171 mm".
pub fn lengths(text: Str, separator: Str) -> List<Length> {
  lower = text.lower_ascii()
  for unit in Unit.all {
    numbers = lower.strip_suffix(unit.suffix) else continue
    return numbers.split_text(separator).map(number => in_unit(number.trim(), unit))
  }

  fail expected("mm, cm or in at the end", text)
}

fn in_unit(number: Str, unit: Unit) -> Length {
  amount = Amount.read(number) else fail expected("a number such as 12.5", number)
  to_length(amount, unit)
    else fail expected("a length from 0 to 10 meters", "{number} {unit.suffix}")
}

fn to_length(amount: Amount, unit: Unit) -> Length? {
  Length.of(try amount.units.mul_div(unit.micrometers, 1_000_000, :half_up))
}

pub fn length(text: Str) -> Length {
  [only] = lengths(text, ",") else fail expected("one length, such as 5.5 mm", text)
  only
}

pub fn date(text: Str) -> Date {
  Date.parse(text) else fail expected("a real date, written like 2027-03-05", text)
}

// Reads one date, or two with "to" between them.
pub fn date_range(text: Str) -> DateRange {
  (first, last) = match text.lower_ascii().words().list() {
    [only] => (date(only), date(only))
    [from, "to", until] => (date(from), date(until))
    else => fail expected("dates such as 2027-01-01 to 2027-12-31", text)
  }

  range_between(first, last)
}

pub fn range_between(first: Date, last: Date) -> DateRange {
  if last.day_number() < first.day_number() {
    fail Mistake { message: "the last date, {last}, is before the first, {first}" }
  }

  DateRange { first, last }
}

// Reports whether `word` is this name, or its first three letters, in any case.
pub fn is_name(word: Str, name: Str) -> Bool {
  word.equals_no_case_ascii(name) or word.equals_no_case_ascii(name.first_bytes(3))
}

pub fn weekday(word: Str) -> Weekday {
  Weekday.all.first_where(day => is_name(word, day.title))
    else fail expected("a weekday, such as Monday or Mon", word)
}

// Reads two times, as in "9:00-17:30". The second may be the earlier.
pub fn times(text: Str) -> (Minute, Minute) {
  if text.replace("–", "-").split('-').map(part => minute(part.trim()))
      is [some(start), some(end)] {
    return (start, end)
  }

  fail expected("times on a 24-hour clock, such as 9:00-17:30", text)
}

fn minute(text: Str) -> Minute? {
  (hour_digits, some(minute_digits)) = text.cut(':') else return none
  if hour_digits.size > 2 or minute_digits.size != 2 { return none }
  hours = try hour_digits.parse_digits(10)
  minutes = try minute_digits.parse_digits(10)
  if minutes >= 60 { return none }
  Minute.of(hours * 60 + minutes)
}
