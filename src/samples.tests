// Values that several modules' tests share.
import time { Date }
import ./binder { Binder }
import ./calendar { DateRange }
import ./geometry { mm }

pub fn date(text: Str) -> Date { Date.parse(text) else panic("that isn't a date") }

pub fn dates(first: Str, last: Str) -> DateRange {
  DateRange { first: date(first), last: date(last) }
}

pub const personal = Binder {
  width: 95 * mm,
  height: 171 * mm,
  holes: [22 * mm, 149 * mm],
  hole_diameter: 5 * mm,
  hole_inset: 6 * mm,
  margin: 4 * mm,
}
