// Draws one day's appointments in its column of a week.
import ./appointments { Agenda }
import ./boxes
import ./clock { Span }
import ./geometry { Rect }
import ./lanes
import ./lettering
import ./marks { Label, Mark }
import ./time_scale { TimeScale }

// An appointment whose whole name there was no room for. It has no span if it lasts all day.
pub data Unnamed { span: Span?, title: Text }

pub data DrawnDay { marks: List<Mark> = [], unnamed: List<Unnamed> = [] }

// The band for all-day appointments has the same height in every week, so that they don't change
// the time scale.
const all_day_rows = 2

pub fn all_day_height(em: Int) -> Int { all_day_rows * lettering.line_height(em) + em / 2 }

// The column's top is that of the all-day band.
pub fn draw(agenda: Agenda, column: Rect, scale: TimeScale, em: Int) -> DrawnDay {
  proved require lanes.in_order(agenda.spans())

  inner = column.grown(-em / 8)
  var day = DrawnDay {}
  day.add_all_day(agenda.all_day, Rect { ..inner, bottom: scale.top - em / 4 }, em)
  for index, box in lanes.place(agenda.spans(), scale, inner.left, inner.right) {
    day.add_box(box, agenda.bookings[index].title, agenda.bookings[index].span, em)
  }

  day
}

fn DrawnDay.add_box(edit self, box: Rect, title: Str, span: Span?, em: Int) {
  time = span.map(each => each.times())
  drawn = boxes.draw(box, title, time, em)
  @marks.append(drawn.marks)
  if not drawn.is_named { @unnamed.push(Unnamed { span, title }) }
}

// If there are too many, the last row counts those that are left out.
fn DrawnDay.add_all_day(edit self, titles: [Text], band: Rect, em: Int) {
  rows = min(titles.size, all_day_rows)
  shown = if titles.size > rows { rows - 1 } else { rows }
  for row in 0..shown {
    top = band.top + band.height() * row / rows
    @add_box(Rect { ..band, top, bottom: top + band.height() / rows }, titles[row], none, em)
  }

  if shown == titles.size { return }

  for title in titles[shown..] { @unnamed.push(Unnamed { span: none, title }) }
  @marks.push(:label(Label {
    role: :caption,
    text: "+{titles.size - shown}",
    size: em * 17 / 20,
    x: band.left + em / 4,
    y: band.bottom - em / 4,
  }))
}
