// What a reader should find on a week's page. Only claims use these.
part of week_pages

spec fn is_covered(found: Agenda, scale: TimeScale) -> Bool {
  every booking in found.bookings {
    scale.hours.start <= booking.span.start and booking.span.end <= scale.hours.end
  }
}

spec fn Layout.is_true_hour(self, mark: Mark) -> Bool {
  mark is :label(label)
    and label.role == :hour
    and label.x < @grid.days().left
    and any hour in 0..=24 {
      label.text == "{hour}"
        and label.y - label.size / 3
          == @scale.top + (60 * hour - @scale.hours.start) * @scale.per_minute
    }
}

spec fn is_head(number: Mark, name: Mark, date: Date, weekday: Weekday) -> Bool {
  number is :label(first)
    and first.role == :date
    and first.text == "{date.day}"
    and name is :label(second)
    and second.role == :weekday
    and (second.text == weekday.title or second.text == weekday.short_title())
}

spec fn is_in(mark: Mark, column: Rect) -> Bool {
  match mark {
    :line(_, area) | :box(_, area) => column.left < area.left < column.right
    :label(label) => column.left < label.x < column.right
  }
}
