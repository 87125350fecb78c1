// What a reader should find on a week's page. Only claims use these.
part of week_pages

// Says that this is the whole timetable for one page of a week. Each column has what belongs to its
// own date, and outside the columns there are only the hours.
pub spec fn shows_week(drawn: [Mark], planner: Planner, week: Week, side: Side) -> Bool {
  layout = Layout(planner, week, side)
  columns = week.columns(side, planner.range)
  layout.scale.bottom() <= planner.binder.writing_area(side).bottom
    and every index, column in columns {
      layout.shows_column(layout.under(drawn, index), planner, index, column)
    }
    and every mark in drawn { layout.has_a_place(mark, columns.size) }
}

// Returns the marks that lie in a column, going by their positions alone.
spec fn Layout.under(self, drawn: [Mark], index: Int) -> [Mark] {
  drawn.filter(mark => is_in(mark, @grid.day(index)))
}

spec fn Layout.has_a_place(self, mark: Mark, column_count: Int) -> Bool {
  @is_true_hour(mark) or any index in 0..column_count { is_in(mark, @grid.day(index)) }
}

spec fn Layout.shows_column(
  self,
  drawn: [Mark],
  planner: Planner,
  index: Int,
  column: Column,
) -> Bool {
  date = column.date else return drawn == []
  found = agenda(planner.appointments, date)
  drawn.size >= 2
    and is_head(drawn[0], drawn[1], date, column.weekday)
    and day_column.shows(drawn[2..], found, @grid.day(index), @scale)
    and is_covered(found, @scale)
}

spec fn is_covered(found: Agenda, scale: TimeScale) -> Bool {
  every booking in found.bookings {
    scale.hours.start <= booking.span().start and booking.span().end <= scale.hours.end
  }
}

spec fn Layout.is_true_hour(self, mark: Mark) -> Bool {
  mark is :label(label)
    and label.role == :hour
    and label.x < @grid.days().left
    and any hour in 0..=24 {
      label.text == "{hour}"
        and label.y - label.size / 3
          == @scale.top + (60 * hour - @scale.hours.start) * @scale.per_minute
    }
}

spec fn is_head(number: Mark, name: Mark, date: Date, weekday: Weekday) -> Bool {
  number is :label(first)
    and first.role == :date
    and first.text == "{date.day}"
    and name is :label(second)
    and second.role == :weekday
    and (second.text == weekday.title or second.text == weekday.short_title())
}

spec fn is_in(mark: Mark, column: Rect) -> Bool {
  match mark {
    :line(_, area) | :box(_, area) => column.left < area.left < column.right
    :label(label) => column.left < label.x < column.right
  }
}

// Says that an appointment is only listed under a weekday if it's on that day of this week.
spec fn has_true_weekdays(entries: Entries, planner: Planner, week: Week) -> Bool {
  every appointment: Unnamed {
    every weekday: Weekday {
      if entries.has(appointment, weekday) {
        any date in week.dates(planner.range) {
          date.weekday() == Int(weekday) + 1
            and appointment.is_on(agenda(planner.appointments, date))
        }
      }
    }
  }
}

proof fn Layout.columns_are_apart(self, before: [Mark], added: [Mark], index: Int, other: Int) {
  require 0 <= index < 4 and 0 <= other < 4
  require every mark in added { is_in(mark, @grid.day(index)) }

  claim @under(before + added, other)
    == @under(before, other) + if other == index { added } else { [] }

  filter_join(before, added, mark => is_in(mark, @grid.day(other)))
  if other == index {
    filter_all(added, mark => is_in(mark, @grid.day(other)))
  } else {
    filter_none(added, mark => is_in(mark, @grid.day(other)))
  }
}

proof fn Layout.hours_are_apart(self, hours: [Mark], index: Int) {
  require 0 <= index < 4
  require every mark in hours { @is_true_hour(mark) }

  claim @under(hours, index) == []
}
