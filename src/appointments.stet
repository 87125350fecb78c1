// Appointments, and what they put on each date.
import time { Date }
import ./calendar { DateRange }
import ./clock { Minute, Span, clock_time, minutes_per_day }
import ./lanes
import ./schedule { Schedule, asks_for }

pub type Timing =
  | all_day
  | within_day(Span)
  | overnight(evening: Span, morning: Span)  // the morning is on the day after the schedule's

pub data Appointment { schedule: Schedule, timing: Timing, title: Text }

spec fn minutes_from(start: Minute, end: Minute) -> Int {
  end - start + if end < start { minutes_per_day } else { 0 }
}

// Returns the timing from one time to another, which is on the next day if it's the earlier.
// Returns none if the two are the same, or the start is 24:00.
pub fn timing_between(start: Minute, end: Minute) -> Timing? {
  claim match result {
    none => start == end or start == minutes_per_day
    some(:all_day) => false
    some(:within_day(span)) => span.start == start and span.minutes() == minutes_from(start, end)
    some(:overnight(evening, morning)) => evening.start == start
      and evening.end == minutes_per_day
      and morning.start == 0
      and evening.minutes() + morning.minutes() == minutes_from(start, end)
  }

  if start == end or start == minutes_per_day { return none }
  if start < end { return :within_day(Span { start, end }) }

  evening = Span { start, end: minutes_per_day }
  if end == 0 { :within_day(evening) } else { :overnight(evening, Span { start: 0, end }) }
}

// Returns the start and the end, if it's overnight but may have been meant on a 12-hour clock.
pub fn Timing.doubtful_times(self) -> (Minute, Minute)? {
  :overnight(evening, morning) = self else return none
  if evening.start < 13 * 60 { (evening.start, morning.end) } else { none }
}

// The part of an appointment's time that's on one date. Midnight cuts the span of an evening or a
// morning, so a label has to come from the part and not from its span.
pub type Part = whole(Span) | evening(Span, ends_next_day: Minute) | morning(Span)

pub fn Part.span(self) -> Span {
  // The claims about boxes go by this too, so they couldn't notice a slip in it.
  claim self is :whole(span) | :evening(span, _) | :morning(span) and result == span

  match self {
    :whole(span) | :evening(span, _) | :morning(span) => span
  }
}

// Returns the times for a week's box or list, as in "20:00–0:30" or "until 0:30".
pub fn Part.times(self) -> Text {
  match self {
    :whole(span) => "{clock_time(span.start)}–{clock_time(span.end)}"
    :evening(span, end) => "{clock_time(span.start)}–{clock_time(end)}"
    :morning(span) => "until {clock_time(span.end)}"
  }
}

// Returns the one time that a month has room for, as in "20:00" or "–0:30".
pub fn Part.short_time(self) -> Text {
  match self {
    :whole(span) | :evening(span, _) => clock_time(span.start)
    :morning(span) => "–{clock_time(span.end)}"
  }
}

pub data Booking { part: Part, title: Text }

pub fn Booking.span(self) -> Span { @part.span() }

// All that's on one date. The bookings are in order of their starts, and then the longest first.
pub data Agenda { all_day: List<Text> = [], bookings: List<Booking> = [] }

pub fn Agenda.spans(self) -> List<Span> { @bookings.map(booking => booking.span()) }

// The names of the all-day appointments that were asked for on this date.
pub spec fn all_day_on(appointments: [Appointment], date: Date) -> [Text] {
  appointments
    .filter(each => each.timing == :all_day and asks_for(each.schedule, date))
    .map(each => each.title)
}

// What was asked for at a time on this date, or on the night before it.
pub spec fn booked_on(appointments: [Appointment], date: Date) -> [Booking] {
  appointments.flat_map(each => parts_on(each, date))
}

spec fn parts_on(appointment: Appointment, date: Date) -> [Booking] {
  Appointment { schedule, timing, title } = appointment
  starts_today = asks_for(schedule, date)
  started_yesterday = date.plus_days(-1) is some(yesterday) and asks_for(schedule, yesterday)
  match timing {
    :all_day => []
    :within_day(span) => if starts_today { [Booking { part: :whole(span), title }] } else { [] }
    :overnight(evening, morning) => (if starts_today {
      [Booking { part: :evening(evening, morning.end), title }]
    } else {
      []
    }) + if started_yesterday { [Booking { part: :morning(morning), title }] } else { [] }
  }
}

pub fn agenda(appointments: [Appointment], date: Date) -> Agenda {
  claim result.all_day == all_day_on(appointments, date)
  claim is_permutation(result.bookings, booked_on(appointments, date))
  claim lanes.in_order(result.spans())

  var found = Agenda {}
  for at, Appointment { schedule, timing, title } in appointments {
    invariant found.all_day == all_day_on(appointments[..at], date)
    invariant found.bookings == booked_on(appointments[..at], date)

    if schedule.falls_on(date) {
      match timing {
        :all_day => found.all_day.push(title)
        :within_day(span) => found.bookings.push(Booking { part: :whole(span), title })
        :overnight(evening, morning) =>
          found.bookings.push(Booking { part: :evening(evening, morning.end), title })
      }
    }

    if timing is :overnight(_, morning)
        and date.plus_days(-1) is some(day_before)
        and schedule.falls_on(day_before) {
      found.bookings.push(Booking { part: :morning(morning), title })
    }
  }

  found.bookings.sort_by(booking => (booking.span().start, -booking.span().end))
  found
}

// Returns the titles of the appointments that are on no date of the range, which may be a slip.
pub fn unused(appointments: [Appointment], range: DateRange) -> List<Text> {
  dates = range.first.through(range.last)
  var titles = List<Text>()
  for one in appointments.chunks(1) {
    if dates.all(date => agenda(one, date) == Agenda {}) { titles.push(one[0].title) }
  }

  titles
}
