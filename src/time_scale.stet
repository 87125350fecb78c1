// Turns times into heights on a page.
import ./clock { Minute, Span }

// Every minute is a whole number of micrometers tall, so nothing is rounded.
pub data TimeScale { hours: Span, top: Int, per_minute: Int } where per_minute >= 1

// Returns the whole hours that take in the working hours and all of these spans.
pub fn hours_covering(working_hours: Span, spans: [Span]) -> Span {
  claim result.start <= working_hours.start and working_hours.end <= result.end
  claim every span in spans { result.start <= span.start and span.end <= result.end }

  var start = working_hours.start, end = working_hours.end
  for span in spans {
    start = min(start, span.start)
    end = max(end, span.end)
  }

  Span { start: start / 60 * 60, end: end.round_up(60) }
}

// Returns the largest scale that fits these hours between `top` and `bottom`.
pub fn TimeScale.new(hours: Span, top: Int, bottom: Int) -> TimeScale {
  require bottom - top >= clock.minutes_per_day

  claim result.hours == hours and result.top == top
  claim top + hours.minutes() * result.per_minute <= bottom

  TimeScale { hours, top, per_minute: (bottom - top) / hours.minutes() }
}

pub fn TimeScale.y(self, minute: Minute) -> Int { @top + (minute - @hours.start) * @per_minute }

pub fn TimeScale.bottom(self) -> Int { @y(@hours.end) }

test "the hours are whole, and grow to take in early and late appointments" {
  working_hours = Span { start: 510, end: 1050 }
  expect hours_covering(working_hours, []) == Span { start: 480, end: 1080 }
  expect hours_covering(working_hours, [
    Span { start: 1400, end: 1401 },
    Span { start: 419, end: 600 },
  ]) == Span { start: 360, end: 1440 }
}

test "equal times are equal heights" {
  scale = TimeScale(Span { start: 480, end: 1080 }, 1000, 61_599)
  expect scale.y(480) == 1000 and scale.y(481) == 1100 and scale.bottom() == 61_000
}
