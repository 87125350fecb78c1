// Draws a week: a column for each day, all on one time scale.
part week_reading

import time { Date }
import ./appointments { Agenda, agenda }
import ./binder { Side }
import ./calendar { Column, Week, Weekday, month_name }
import ./clock { Span }
import ./day_column { DrawnDay, Unnamed }
import ./frame { Frame }
import ./geometry { Rect }
import ./grid { Grid }
import ./lettering
import ./listing { Entries, Line, Listing }
import ./marks { Label, Mark, across, down, timetable }
import ./planner { Planner }
import ./time_scale { TimeScale }

// The measurements of one page of a week.
type Layout { grid: Grid, scale: TimeScale }
  claim @grid.frame.em >= 1400 and 0 <= @grid.gutter <= 10_000_000
  claim @grid.frame.area.is_on_paper()
  claim @scale.top == day_heads_bottom(@grid.frame) + day_column.all_day_height(@grid.frame.em)
  claim @grid.column_width() >= 5 * @grid.frame.em

// Both pages get the hours that the whole week needs, so that they line up.
fn Layout.new(planner: Planner, week: Week, side: Side) -> Layout {
  claim result.grid.frame.side == side
  claim result.scale.bottom() <= planner.binder.writing_area(side).bottom
  claim every date in week.dates(planner.range) {
    is_covered(agenda(planner.appointments, date), result.scale)
  }

  frame = Frame(planner.binder, side)
  spans = week.dates(planner.range).flat_map(date => agenda(planner.appointments, date).spans())
  hours = time_scale.hours_covering(planner.working_hours, spans)
  top = day_heads_bottom(frame) + day_column.all_day_height(frame.em)
  Layout {
    grid: Grid { frame, gutter: frame.em * 8 / 5 },
    scale: TimeScale(hours, top, frame.body().bottom),
  }
}

fn day_heads_bottom(frame: Frame) -> Int { frame.body().top + frame.em * 11 / 5 }

pub fn draw(planner: Planner, week: Week, side: Side) -> List<Mark> {
  claim shows_week(timetable(result), planner, week, side)

  layout = Layout(planner, week, side)
  frame = layout.grid.frame
  columns = week.columns(side, planner.range)
  var page = layout.shading(columns, planner.working_hours) + layout.hour_lines()
  prove every index in 0..4 { layout.under(timetable(page), index) == [] } by {
    layout.hours_are_apart(timetable(page), index)
  }

  for index, column in columns {
    invariant every done in 0..index {
      layout.shows_column(layout.under(timetable(page), done), planner, done, columns[done])
    }

    invariant every later in index..4 { layout.under(timetable(page), later) == [] }
    invariant every mark in timetable(page) { layout.has_a_place(mark, columns.size) }

    prove if column.date is some(date) { week.dates(planner.range).has(date) }
    added = layout.column(planner, index, column)
    prove every other in 0..4 {
      layout.under(timetable(page) + timetable(added), other)
        == layout.under(timetable(page), other) + if other == index { timetable(added) } else { [] }
    } by {
      layout.columns_are_apart(timetable(page), timetable(added), index, other)
    }

    page.append(added)
  }

  if side == :left {
    lines = list_unnamed(planner, week).beside_week
    page.append(listing.draw(lines, layout.grid.notes(), frame.em, frame.ruling()))
  }

  page + header(frame, planner, week)
}

// Lists the week's appointments that aren't named in full in their boxes.
pub fn list_unnamed(planner: Planner, week: Week) -> Listing {
  left = Layout(planner, week, :left).grid
  unnamed_entries(planner, week).lay_out(left.notes(), left.frame.body(), left.frame.em)
}

fn unnamed_entries(planner: Planner, week: Week) -> Entries {
  claim has_true_weekdays(result, planner, week)

  var entries = Entries()
  for side in Side.all {
    invariant has_true_weekdays(entries, planner, week)

    layout = Layout(planner, week, side)
    for index, column in week.columns(side, planner.range) {
      date = column.date else continue
      prove week.dates(planner.range).has(date)
      for each in layout.day(planner, index, date).unnamed { entries.add(each, column.weekday) }
    }
  }

  entries
}

// Draws one of the further pages of a week's list.
pub fn draw_continued(planner: Planner, week: Week, lines: [Line], side: Side) -> List<Mark> {
  frame = Frame(planner.binder, side)
  listing.draw(lines, frame.body(), frame.em, frame.ruling()) + header(frame, planner, week)
}

fn Layout.column(self, planner: Planner, index: Int, column: Column) -> List<Mark> {
  proved require 0 <= index < 4
  proved require if column.date is some(date) {
    is_covered(agenda(planner.appointments, date), @scale)
  }

  claim @shows_column(timetable(result), planner, index, column)
  claim every mark in timetable(result) { is_in(mark, @grid.day(index)) }

  date = column.date else return []
  @day_head(index, date, column.weekday) + @day(planner, index, date).marks
}

fn Layout.day(self, planner: Planner, index: Int, date: Date) -> DrawnDay {
  claim day_column.shows(
    timetable(result.marks),
    agenda(planner.appointments, date),
    @grid.day(index),
    @scale,
  )
  claim every mark in timetable(result.marks) { is_in(mark, @grid.day(index)) }

  claim every each in result.unnamed { each.is_on(agenda(planner.appointments, date)) }

  column = Rect { ..@grid.day(index), top: day_heads_bottom(@grid.frame) }
  day_column.draw(agenda(planner.appointments, date), column, @scale, @grid.frame.em)
}

fn header(frame: Frame, planner: Planner, week: Week) -> List<Mark> {
  dates = week.dates(planner.range)
  heading = months_between(dates[0], dates[dates.size - 1])
  if week.number() is some(number) {
    frame.header(heading, "Week {number}")
  } else {
    frame.header(heading)
  }
}

fn months_between(first: Date, last: Date) -> Text {
  if first.month == last.month { return "{month_name(first.month)} {first.year}" }

  (from, to) = (month_name(first.month).first_bytes(3), month_name(last.month).first_bytes(3))
  if first.year == last.year {
    "{from} – {to} {last.year}"
  } else {
    "{from} {first.year} – {to} {last.year}"
  }
}

// Shades the time before and after work, and the days that are outside the range.
fn Layout.shading(self, columns: [Column], working_hours: Span) -> List<Mark> {
  claim timetable(result) == []

  days = Rect { ..@grid.days(), bottom: @scale.bottom() }
  var areas: List<Rect> = [
    Rect { ..days, top: @scale.top, bottom: @scale.y(working_hours.start) },
    Rect { ..days, top: @scale.y(working_hours.end) },
  ]
  for index, column in columns {
    if column.date is none { areas.push(Rect { ..@grid.day(index), bottom: days.bottom }) }
  }

  areas.filter(area => area.height() > 0).map(area => Mark.box(:shade, area))
}

fn Layout.hour_lines(self) -> List<Mark> {
  claim every mark in timetable(result) { @is_true_hour(mark) }

  (days, em) = (@grid.days(), @grid.frame.em)
  size = em * 9 / 10
  hour_height = 60 * @scale.per_minute
  hours_per_label = (size * 5 / 4).ceil_div(hour_height)
  var lines = List<Mark>()
  for minute in @scale.hours.start..=@scale.hours.end by 60 {
    invariant every mark in timetable(lines) { @is_true_hour(mark) }

    y = @scale.y(minute)
    lines.push(across(:ruling, days.left, days.right, y))
    if minute < @scale.hours.end and hour_height >= 3 * em {
      lines.push(across(:faint, days.left, days.right, @scale.y(minute + 30)))
    }

    if minute / 60 % hours_per_label == 0 { lines.push(@hour_label(minute / 60, size)) }
  }

  for index in 0..=@grid.day_count() {
    invariant every mark in timetable(lines) { @is_true_hour(mark) }

    lines.push(down(:border, @grid.day(index).left, days.top, @scale.bottom()))
  }

  lines
}

fn Layout.hour_label(self, hour: Int, size: Int) -> Mark {
  claim @is_true_hour(result)

  (x, y) = (@grid.days().left - @grid.frame.em * 2 / 5, @scale.y(hour * 60) + size / 3)
  :label(Label { role: :hour, text: "{hour}", size, x, y, anchor: :end })
}

// Draws the date and the weekday at the top of a column. They stay together at its left, since a
// weekday at the right would read as the next column's.
fn Layout.day_head(self, index: Int, date: Date, weekday: Weekday) -> List<Mark> {
  claim result.size == 2 and is_head(result[0], result[1], date, weekday)
  claim every mark in result { is_in(mark, @grid.day(index)) }

  (area, em) = (@grid.day(index), @grid.frame.em)
  (x, y) = (area.left + em * 2 / 5, area.top + em * 9 / 5)
  number = Label { role: :date, text: "{date.day}", size: em * 8 / 5, x, y }
  weekday_x = x + lettering.width(number.text, number.size) + em * 2 / 5
  text = grid.weekday_label(weekday, em, area.width() - 3 * em)
  [:label(number), :label(Label { role: :weekday, text, size: em, x: weekday_x, y })]
}
