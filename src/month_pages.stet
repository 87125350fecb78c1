// Draws a month: a row for each week, divided between the pages as a week's own spread is.
import time { Date, YearMonth }
import ./appointments { Agenda }
import ./binder { Side }
import ./boxes
import ./calendar { Column, Week, Weekday, month_name }
import ./frame { Frame }
import ./geometry { Rect }
import ./grid { Grid }
import ./lettering
import ./marks { Label, Mark, across, down, ruled_lines }
import ./planner { Planner }

pub fn draw(planner: Planner, month: YearMonth, side: Side) -> List<Mark> {
  frame = Frame(planner.binder, side)
  layout = Grid { frame, gutter: 0 }
  rows = weeks_of(month, planner.first_weekday).map(week => week.columns(side, planner.range))
  top = frame.body().top + frame.em * 2
  row_height = (frame.body().bottom - top) / rows.size

  var page = weekday_heads(layout, rows[0])
  for row, columns in rows {
    for index, column in columns {
      cell_top = top + row * row_height
      cell = Rect { ..layout.day(index), top: cell_top, bottom: cell_top + row_height }
      if column.date is some(date) and date.year_month() == month {
        page.append(day_cell(date, appointments.agenda(planner.appointments, date), cell, frame.em))
      } else {
        page.push(:box(:shade, cell))
      }
    }
  }

  (days, bottom) = (layout.days(), top + rows.size * row_height)
  for row in 0..=rows.size {
    page.push(across(:border, days.left, days.right, top + row * row_height))
  }

  for index in 0..=layout.day_count() {
    page.push(down(:border, layout.day(index).left, days.top, bottom))
  }

  if side == :left {
    page.append(ruled_lines(Rect { ..layout.notes(), bottom }, frame.ruling()))
  }

  page + frame.header("{month_name(month.month)} {month.year}")
}

fn weeks_of(month: YearMonth, first_weekday: Weekday) -> List<Week> {
  first = calendar.week_of(month.first_day(), first_weekday)
  last = calendar.week_of(month.last_day(), first_weekday)
  List.filled_by((last.start - first.start) / 7 + 1, row => Week { start: first.start + 7 * row })
}

fn weekday_heads(layout: Grid, columns: [Column]) -> List<Mark> {
  em = layout.frame.em
  var heads = List<Mark>()
  for index, column in columns {
    area = layout.day(index)
    text = grid.weekday_label(column.weekday, em, area.width() - em)
    (x, y) = ((area.left + area.right) / 2, area.top + em * 7 / 5)
    heads.push(:label(Label { role: :weekday, text, size: em, x, y, anchor: :middle }))
  }

  heads
}

// Draws the date, and a strip for each appointment that there's room for. This is only a summary,
// as the week has them in full.
fn day_cell(date: Date, agenda: Agenda, cell: Rect, em: Int) -> List<Mark> {
  x = cell.left + em * 2 / 5
  var page: List<Mark> = [
    :label(Label {
      role: :date,
      text: "{date.day}",
      size: em * 13 / 10,
      x,
      y: cell.top + em * 3 / 2,
    }),
  ]

  // Each is a title, and the text to show for it.
  entries = agenda.all_day.map(title => (title, title))
    + agenda.bookings.map(each => (each.title, "{each.part.short_time()} {each.title}"))
  area = Rect { ..cell.grown(-em / 5), top: cell.top + em * 19 / 10 }
  (size, row_height) = (lettering.small_size(em), em * 5 / 4)
  rows = area.height() / row_height
  shown = if entries.size > rows { rows - 1 } else { entries.size }
  for row, (title, summary) in entries[..shown] {
    top = area.top + row * row_height
    page.push(:box(boxes.tint(title), Rect { ..area, top, bottom: top + row_height - em / 6 }))
    if lettering.shorten(summary, size, area.right - x - em / 10) is some(text) {
      page.push(:label(Label { role: :appointment, text, size, x, y: top + size }))
    }
  }

  if shown < entries.size {
    y = area.top + shown * row_height + size
    page.push(:label(Label { role: :caption, text: "+{entries.size - shown}", size, x, y }))
  }

  page
}
