import ./calendar { Weekday }
import ./inspect { labels, strays, texts }
import ./samples { binders, date, year_2027 }

fn week_with(text: Str) -> Week { calendar.week_of(date(text), :monday) }

test "each date is beside its weekday" {
  left = draw(year_2027, week_with("2027-03-31"), :left)
  right = draw(year_2027, week_with("2027-03-31"), :right)
  expect texts(left + right, :date) == ["29", "30", "31", "1", "2", "3", "4"]
  expect texts(left + right, :weekday) == Weekday.all.map(day => "{day.title}")
  expect texts(left + right, :heading) == ["Mar – Apr 2027", "Mar – Apr 2027"]
  expect texts(left, :caption) == ["Week 13"]
}

test "a day outside the range has no date" {
  expect texts(draw(year_2027, week_with("2027-01-01"), :left), :date) == []
  expect texts(draw(year_2027, week_with("2027-01-01"), :right), :date) == ["1", "2", "3"]
}

test "the hours line up across the spread" {
  left = labels(draw(year_2027, week_with("2027-03-31"), :left), :hour)
  right = labels(draw(year_2027, week_with("2027-03-31"), :right), :hour)
  expect left.map(label => label.text).join(" ") == "8 9 10 11 12 13 14 15 16 17 18"
  expect left.map(label => label.y) == right.map(label => label.y)
}

test "a week stays inside the writing area" {
  working_hours = each(Span { start: 0, end: 1440 }, Span { start: 601, end: 602 })
  planner = Planner { ..year_2027, binder: each(binders), working_hours }
  side = each(Side.all)
  expect strays(draw(planner, week_with("2027-09-15"), side), planner.binder.writing_area(side))
    == []
}
