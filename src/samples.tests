// Values that several modules' tests share.
import time { Date }
import ./binder { Binder }
import ./calendar { DateRange }
import ./clock { Span }
import ./geometry { Length, mm }
import ./planner { Planner }
import ./planner_file
import ./sheet { Sheet }

pub fn date(text: Str) -> Date { Date.parse(text) else panic("that isn't a date") }

pub fn dates(first: Str, last: Str) -> DateRange {
  DateRange { first: date(first), last: date(last) }
}

pub type MinuteOfDay = Int where 0 <= it < 24 * 60

// Returns a time as a planner file has it.
pub fn written(minute: Int) -> Text { "{minute / 60}:{(minute % 60).zero_pad(2)}" }

pub const personal = Binder {
  width: 95 * mm,
  height: 171 * mm,
  holes: [22 * mm, 149 * mm],
  hole_diameter: 5 * mm,
  hole_inset: 6 * mm,
  margin: 4 * mm,
}

pub const a4: (Length, Length) = (210 * mm, 297 * mm)

pub fn a4_for(paper: Binder) -> Sheet { sheet.fit(paper, a4, 5 * mm) else panic("it doesn't fit") }

// The smallest page that's accepted, two thin ones, and larger ones up to the largest.
pub const binders: List<Binder> = [
  Binder { ..personal, width: 54_500, height: 63 * mm, holes: [30 * mm] },
  Binder { ..personal, width: 54_500, height: 400 * mm },
  Binder { ..personal, width: 400 * mm, height: 63 * mm, holes: [30 * mm] },
  personal,
  Binder { ..personal, width: 210 * mm, height: 297 * mm },
  Binder { ..personal, width: 10_000 * mm, height: 10_000 * mm },
]

pub const year_2027 = Planner {
  title: none,
  binder: personal,
  range: dates("2027-01-01", "2027-12-31"),
  first_weekday: :monday,
  working_hours: Span { start: 8 * 60, end: 18 * 60 },
}

// Returns `year_2027` with the appointments on these lines of a planner file.
pub fn with_appointments(lines: Str) -> Planner {
  required = "dates: 2027\npage: 95 x 171 mm\nholes: 22 mm\nhole inset: 6 mm\n"
  Planner { ..year_2027, appointments: planner_file.parse(required + lines).appointments }
}
