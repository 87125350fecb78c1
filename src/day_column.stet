// Draws one day's appointments in its column of a week.
import ./appointments { Agenda, Booking, Part }
import ./boxes
import ./clock { Span }
import ./geometry { Rect }
import ./lanes
import ./lettering
import ./marks { Label, Mark, timetable }
import ./time_scale { TimeScale }

// An appointment whose whole name there was no room for. It has no part if it lasts all day.
pub data Unnamed { part: Part?, title: Text }

pub spec fn Unnamed.is_on(self, agenda: Agenda) -> Bool {
  match @part {
    none => agenda.all_day.has(@title)
    some(part) => agenda.bookings.has(Booking { part, title: @title })
  }
}

pub data DrawnDay { marks: List<Mark> = [], unnamed: List<Unnamed> = [] }

// The band for all-day appointments has the same height in every week, so that they don't change
// the time scale.
const all_day_rows = 2

pub fn all_day_height(em: Int) -> Int { all_day_rows * lettering.line_height(em) + em / 2 }

// Says that these marks are the agenda's boxes and no others, with the all-day ones first.
pub spec fn shows(drawn: [Mark], agenda: Agenda, column: Rect, scale: TimeScale) -> Bool {
  above = boxed_count(agenda.all_day.size)
  drawn.size == above + agenda.bookings.size
    and every i in 0..above { is_above_hours(drawn[i], agenda.all_day[i], column, scale) }
    and every i, booking in agenda.bookings {
      is_at_its_time(drawn[above + i], booking, column, scale)
    }
    and every j in 0..agenda.bookings.size {
      every i in 0..j {
        if lanes.overlap(agenda.bookings[i].span(), agenda.bookings[j].span()) {
          are_side_by_side(drawn[above + i], drawn[above + j])
        }
      }
    }
}

// Up to two all-day appointments have boxes. If there are more, just the first has one.
spec fn boxed_count(all_day_count: Int) -> Int {
  if all_day_count <= 2 { all_day_count } else { 1 }
}

pub spec fn is_box_in(mark: Mark, column: Rect) -> Bool {
  mark is :box(_, box) and column.left < box.left <= box.right < column.right
}

spec fn is_above_hours(mark: Mark, title: Str, column: Rect, scale: TimeScale) -> Bool {
  is_box_in(mark, column)
    and mark is :box(paint, box)
    and paint == boxes.tint(title)
    and box.bottom <= scale.top
}

spec fn is_at_its_time(mark: Mark, booking: Booking, column: Rect, scale: TimeScale) -> Bool {
  Span { start, end } = booking.span()
  is_box_in(mark, column)
    and mark is :box(paint, box)
    and paint == boxes.tint(booking.title)
    and box.top == scale.top + (start - scale.hours.start) * scale.per_minute
    and box.bottom - box.top == (end - start) * scale.per_minute
}

spec fn are_side_by_side(one: Mark, other: Mark) -> Bool {
  one is :box(_, a) and other is :box(_, b) and (a.right <= b.left or b.right <= a.left)
}

// The column's top is that of the all-day band.
pub fn draw(agenda: Agenda, column: Rect, scale: TimeScale, em: Int) -> DrawnDay {
  proved require lanes.in_order(agenda.spans())
  proved require em >= 8 and column.top + all_day_height(em) <= scale.top

  claim shows(timetable(result.marks), agenda, column, scale)
  claim every mark in timetable(result.marks) { is_box_in(mark, column) }
  claim every each in result.unnamed { each.is_on(agenda) }

  inner = column.grown(-em / 8)
  var day = DrawnDay {}
  day.add_all_day(agenda.all_day, Rect { ..inner, bottom: scale.top - em / 4 }, em)
  spec above = timetable(day.marks)
  placed = lanes.place(agenda.spans(), scale, inner.left, inner.right)
  for index, box in placed {
    // The all-day boxes stay as they are, and each booking so far has its box after them.
    invariant every i in 0..above.size { timetable(day.marks)[i] == above[i] }
    invariant timetable(day.marks).size == above.size + index
    invariant every i in 0..index {
      timetable(day.marks)[above.size + i] == :box(boxes.tint(agenda.bookings[i].title), placed[i])
    }

    day.add_box(box, agenda.bookings[index].title, agenda.bookings[index].part, em)
  }

  day
}

fn DrawnDay.add_box(edit self, box: Rect, title: Str, part: Part?, em: Int) {
  claim timetable(@marks) == timetable(old @marks) + [:box(boxes.tint(title), box)]
  claim @unnamed == old @unnamed or @unnamed == old @unnamed + [Unnamed { part, title }]

  time = part.map(each => each.times())
  drawn = boxes.draw(box, title, time, em)
  @marks.append(drawn.marks)
  if not drawn.is_named { @unnamed.push(Unnamed { part, title }) }
}

spec fn is_in_band(mark: Mark, title: Str, band: Rect) -> Bool {
  mark is :box(paint, box)
    and paint == boxes.tint(title)
    and box.left == band.left
    and box.right == band.right
    and box.bottom <= band.bottom
}

// If there are too many, the last row counts those that are left out.
fn DrawnDay.add_all_day(edit self, titles: [Text], band: Rect, em: Int) {
  proved require self == DrawnDay {} and band.top <= band.bottom

  claim timetable(@marks).size == boxed_count(titles.size)
  claim every i, mark in timetable(@marks) { is_in_band(mark, titles[i], band) }
  claim every each in @unnamed { each.part is none and titles.has(each.title) }

  rows = min(titles.size, all_day_rows)
  shown = if titles.size > rows { rows - 1 } else { rows }
  for row in 0..shown {
    // Each row so far has its title's box.
    invariant every i, mark in timetable(@marks) { is_in_band(mark, titles[i], band) }
    invariant timetable(@marks).size == row

    top = band.top + band.height() * row / rows
    @add_box(Rect { ..band, top, bottom: top + band.height() / rows }, titles[row], none, em)
  }

  if shown == titles.size { return }

  for title in titles[shown..] { @unnamed.push(Unnamed { part: none, title }) }
  @marks.push(:label(Label {
    role: :caption,
    text: "+{titles.size - shown}",
    size: lettering.small_size(em),
    x: band.left + em / 4,
    y: band.bottom - em / 4,
  }))
}
