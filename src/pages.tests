import ./binder { Binder }
import ./geometry { mm }
import ./inspect { strays, texts }
import ./samples { MinuteOfDay, binders, dates, personal, with_appointments, written }

fn draw_all(planner: Planner) -> List<List<Mark>> {
  book = plan(planner)
  List.filled_by(book.page_count(), index => draw(planner, book, index + 1))
}

fn stays_inside(planner: Planner) {
  for index, page in draw_all(planner) {
    expect strays(page, planner.binder.writing_area(side_of(index + 1))) == []
  }
}

test "however crowded a day is, every name is printed in full" {
  count = each(1, 9, 150)
  time = each("9:00-9:05", "9:00-17:00", "all day")
  lines = List.filled_by(count, n => "2027-03-05 | {time} | n{n}x").join("\n")
  planner = Planner {
    ..with_appointments(lines),
    binder: each(binders),
    range: dates("2027-03-05", "2027-03-08"),
  }

  names =
    Set.of(draw_all(planner).flat_map(page => texts(page, :appointment) + texts(page, :listed)))
  for n in 0..count { expect names.has("n{n}x") }
  stays_inside(planner)
}

test "a name that's longer than a page goes on over the next ones" {
  title = "word ".repeat(3000) + "end"
  planner = Planner {
    ..with_appointments("2027-03-05 | 9:00-10:00 | {title}"),
    range: dates("2027-03-05", "2027-03-05"),
  }

  expect draw_all(planner).flat_map(page => texts(page, :listed)).join(" ") == title
  stays_inside(planner)
}

test "any page that's accepted keeps its marks in the writing area" (wider: u8, taller: u8) {
  paper = Binder { ..personal, width: 54_500 + Int(wider) * mm, height: (63 + Int(taller)) * mm }
  busy = with_appointments("""
    every day | all day | A birthday party
    every Fri | 22:00-6:00 | Night shift
    every weekday | 9:00-9:20 | Stand-up
    every Thu | 9:00-11:00 | Überraschungsparty
    """)
  stays_inside(Planner {
    ..busy,
    binder: paper,
    title: "Ada",
    range: dates("2027-12-29", "2028-01-02"),
  })
}

// A time is a start if it's before a dash or a name, and an end if it's after a dash or "until".
test "no label on any page has a start or an end that the appointment doesn't have" (
  start: MinuteOfDay,
  end: MinuteOfDay,
) {
  if start == end { return }  // That's refused.

  title = each("I", "a name that no box has room for ".repeat(4))
  planner = Planner {
    ..with_appointments("every Tue and Sun | {written(start)}-{written(end)} | {title}"),
    binder: each(binders),
    range: dates("2027-03-01", "2027-03-07"),
  }

  printed =
    draw_all(planner).flat_map(page => texts(page, :time) + texts(page, :appointment)).join(" ")
  words = printed.replace("– ", "–").replace("until ", "–").replace("…", "").words().list()
  (starts, ends) = (written(start), if end == 0 { "24:00" } else { written(end) })
  for word in words.filter(word => word.bytes.any(byte => byte.is_digit())) {
    expect [starts, "{starts}–{ends}", "–{ends}"].has(word)
  }
}
