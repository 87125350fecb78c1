import ./appointments { Part }
import ./binder { Binder }
import ./geometry { mm }
import ./inspect { appointment_boxes, labels, strays, texts }
import ./samples { binders, date, with_appointments, year_2027 }

fn week_with(text: Str) -> Week { calendar.week_of(date(text), :monday) }

test "each date is beside its weekday" {
  left = draw(year_2027, week_with("2027-03-31"), :left)
  right = draw(year_2027, week_with("2027-03-31"), :right)
  expect texts(left + right, :date) == ["29", "30", "31", "1", "2", "3", "4"]
  expect texts(left + right, :weekday) == Weekday.all.map(day => "{day.title}")
  expect texts(left + right, :heading) == ["Mar – Apr 2027", "Mar – Apr 2027"]
  expect texts(left, :caption) == ["Week 13"]
}

test "a day outside the range has no date" {
  expect texts(draw(year_2027, week_with("2027-01-01"), :left), :date) == []
  expect texts(draw(year_2027, week_with("2027-01-01"), :right), :date) == ["1", "2", "3"]
}

test "the hours line up across the spread" {
  left = labels(draw(year_2027, week_with("2027-03-31"), :left), :hour)
  right = labels(draw(year_2027, week_with("2027-03-31"), :right), :hour)
  expect left.map(label => label.text).join(" ") == "8 9 10 11 12 13 14 15 16 17 18"
  expect left.map(label => label.y) == right.map(label => label.y)
}

test "a week stays inside the writing area" {
  working_hours = each(Span { start: 0, end: 1440 }, Span { start: 601, end: 602 })
  planner = Planner { ..year_2027, binder: each(binders), working_hours }
  side = each(Side.all)
  expect strays(draw(planner, week_with("2027-09-15"), side), planner.binder.writing_area(side))
    == []
}

test "appointments are as tall as they're long, and side by side if they overlap" {
  planner = with_appointments("""
    every Monday | 9:00-10:00 | Hour
    every Monday | 9:30-12:30 | Three
    every Tuesday | 10:00-10:01 | Minute
    """)
  page = draw(planner, week_with("2027-03-31"), :left)
  [hour, three, minute] = appointment_boxes(page) else panic("there are three")
  expect hour.height() == 60 * minute.height() and three.height() == 3 * hour.height()
  expect three.top == hour.top + 30 * minute.height() and minute.top == hour.bottom
  expect hour.right == three.left and three.right < minute.left
}

test "an early appointment widens the hours of both pages, in its own week alone" {
  planner = with_appointments("2027-04-04 | 5:45-7:00 | Flight")
  expect texts(draw(planner, week_with("2027-04-04"), each(Side.all)), :hour)[0] == "5"
  expect texts(draw(planner, week_with("2027-04-05"), :right), :hour)[0] == "8"
}

test "all-day appointments go above the hours, and the rest are counted" {
  planner = with_appointments("""
    every Mon, Tue, Wed | all day | A
    every Tue, Wed | all day | B
    every Wed | all day | C
    """)
  page = draw(planner, week_with("2027-03-31"), :left)
  expect texts(page, :appointment).first_items(4) == ["A", "A", "B", "A"]
  expect texts(page, :caption).has("+2")
  expect appointment_boxes(page).all(box => box.bottom < labels(page, :hour)[0].y)
}

test "the list has the true weekdays, whichever day the week starts on" {
  planner = Planner {
    ..with_appointments("""
      every Tuesday | 12:00-12:05 | Ferns
      every Sunday | 13:00-13:05 | Clock
      """),
    first_weekday: each(Weekday.all),
  }

  week = calendar.week_of(date("2027-03-31"), planner.first_weekday)
  (ferns, clock) = ("Tue 12:00–12:05 Ferns", "Sun 13:00–13:05 Clock")
  listed = list_unnamed(planner, week).beside_week.map(line => line.text).join(" ")
  is_tuesday_first = planner.first_weekday is :monday | :tuesday
  expect listed == if is_tuesday_first { "{ferns} {clock}" } else { "{clock} {ferns}" }
}

test "what's too short to be named is listed beside the week, once" {
  planner = with_appointments("""
    every day | 12:00-12:05 | Pills
    every Tue and Sun | 13:00-13:05 | Ferns
    every day | 14:00-15:00 | Walk
    """)
  listed = list_unnamed(planner, week_with("2027-03-31"))
  expect listed.beside_week.map(line => line.text).join(" ")
    == "Daily 12:00–12:05 Pills Tue Sun 13:00–13:05 Ferns"
  expect listed.further_pages == []
  expect texts(draw(planner, week_with("2027-03-31"), :left), :listed) == ["Pills", "Ferns"]
}

test "on the narrowest page, the list breaks a time after its dash" {
  planner = Planner { ..with_appointments("every Wed | 12:30-12:35 | Tea"), binder: binders[0] }
  expect list_unnamed(planner, week_with("2027-03-31")).beside_week.map(line => line.text)
    == ["Wed", "12:30–", "12:35", "Tea"]
}

test "on any page, the list keeps each weekday and each time on one line" (
  wider: u16,
  part: Part,
  days: List<Weekday>,
) {
  narrowest = binders[0]
  paper = Binder { ..narrowest, width: narrowest.width + Int(wider), height: each(63, 400) * mm }
  layout = Layout(Planner { ..year_2027, binder: paper }, week_with("2027-03-31"), :left).grid
  var entries = Entries()
  for day in days { entries.add(Unnamed { part, title: "Tea" }, day) }

  listed = entries.lay_out(layout.notes(), layout.frame.body(), layout.frame.em)
  whole = Weekday.all.map(day => "{day.short_title()}")
    + ["Daily"]
    + part.times().replace("–", " ").words().map(word => "{word}")
  for line in listed.beside_week.filter(each => each.role == :time) {
    expect line.text.replace("–", " ").words().all(word => whole.has(word))
  }
}

fn first_of_march(planner: Planner) -> List<Mark> {
  Side.all.flat_map(side => draw(planner, week_with("2027-03-01"), side))
}

test "an overnight appointment's boxes have its real times" {
  planner = with_appointments("""
    2027-03-01 | 20:00-2:30 | Gig
    2027-03-03 | 20:00-0:00 | Ball
    2027-03-04 | 20:00-24:00 | Ball
    2027-03-06 | 0:00-2:30 | Vigil
    """)
  expect texts(first_of_march(planner), :time)
    == ["20:00–2:30", "until 2:30", "20:00–24:00", "20:00–24:00", "0:00–2:30"]
}

test "entries share their weekdays if their times read the same, and only then" {
  planner = with_appointments("""
    2027-03-01 | 23:50-0:05 | Meter
    2027-03-02 | 23:50-0:10 | Meter
    2027-03-03 | 23:55-0:05 | Meter
    2027-03-04 | 23:50-24:00 | Meter
    2027-03-05 | 0:00-0:05 | Meter
    2027-03-07 | 23:50-0:05 | Meter
    """)
  listed = list_unnamed(planner, week_with("2027-03-01")).beside_week
  expect listed.map(line => line.text).join(" ")
    == [
      "Mon Sun 23:50–0:05 Meter",
      "Tue Thu until 0:05 Meter",
      "Tue 23:50–0:10 Meter",
      "Wed until 0:10 Meter",
      "Wed 23:55–0:05 Meter",
      "Thu 23:50–24:00 Meter",
      "Fri 0:00–0:05 Meter",
    ].join(" ")
}
