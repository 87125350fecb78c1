import ./inspect { labels, strays, texts }
import ./samples { binders, dates, with_appointments, year_2027 }

test "a month has each of its dates, under its weekday" {
  planner = Planner { ..year_2027, first_weekday: each(Weekday.all) }
  month = YearMonth { year: 2027, month: each(1..13) }
  var days = List<Int>()
  for side in Side.all {
    page = draw(planner, month, side)
    for label in labels(page, :date) {
      day = label.text.to_int() else panic("a date is a number")
      head = labels(page, :weekday).min_by(head => (head.x - label.x).abs()) else panic("no heads")
      expect head.text == calendar.weekday_of(month.first_day().with_day(day)).title
      days.push(day)
    }
  }

  expect days.sorted() == List.filled_by(month.last_day().day, index => index + 1)
}

test "a month's rows begin on the week's first day, and read in order across the spread" {
  first = each(0..7)
  planner = Planner { ..year_2027, first_weekday: Weekday.all[first] }
  month = YearMonth { year: 2027, month: each(1..13) }
  (left, right) = (draw(planner, month, :left), draw(planner, month, :right))
  expect texts(left + right, :weekday)
    == List.filled_by(7, n => "{Weekday.all[(first + n) % 7].title}")

  // The sort is stable, so each row's left half stays before its right half.
  as_read = labels(left + right, :date).sorted_by(label => label.y).map(label => label.text)
  expect as_read == List.filled_by(month.last_day().day, index => "{index + 1}")
}

test "a month has from four to six rows" {
  expect [2, 3, 5].map(month => weeks_of(YearMonth { year: 2027, month }, :monday).size)
    == [4, 5, 6]
}

test "a month leaves out the dates that aren't in the range" {
  planner = Planner { ..year_2027, range: dates("2027-03-30", "2027-04-30") }
  expect texts(draw(planner, YearMonth { year: 2027, month: 3 }, :left), :date) == ["30", "31"]
}

test "a month stays inside the writing area" {
  planner = Planner { ..year_2027, binder: each(binders) }
  side = each(Side.all)
  page = draw(planner, YearMonth { year: 2027, month: each(2, 5, 9) }, side)
  expect strays(page, planner.binder.writing_area(side)) == []
}

test "a day has a summary of its appointments" {
  planner = with_appointments("""
    last Friday of each month | 15:00-17:00 | Month-end accounts and invoices
    2027-03-26 | all day | Good Friday
    """)
  expect texts(draw(planner, YearMonth { year: 2027, month: 3 }, :right), :appointment)
    == ["Good Friday", "15:00 Month-end ac…"]
}

test "those that don't fit are counted" {
  count = each(0..30)
  planner = with_appointments("2027-05-05 | 9:00-10:00 | A\n".repeat(count))
  page =
    draw(Planner { ..planner, binder: each(binders) }, YearMonth { year: 2027, month: 5 }, :left)
  left_out = texts(page, :caption).sum(text => text.to_int() else panic("that's a count"))
  expect texts(page, :appointment).size + left_out == count
}

test "the morning of an overnight appointment has its end, and no start" {
  planner = with_appointments("""
    2027-03-02 | 20:00-0:30 | Gig
    2027-03-10 | 0:00-0:30 | Vigil
    """)
  expect texts(draw(planner, YearMonth { year: 2027, month: 3 }, :left), :appointment)
    == ["20:00 Gig", "–0:30 Gig", "0:00 Vigil"]
}
