// Values that several modules' tests share.
import time { Date }
import ./calendar { DateRange }

pub fn date(text: Str) -> Date { Date.parse(text) else panic("that isn't a date") }

pub fn dates(first: Str, last: Str) -> DateRange {
  DateRange { first: date(first), last: date(last) }
}
