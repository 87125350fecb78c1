// Lists the appointments whose boxes are too small for their names. The list begins in a week's
// column for notes, and goes on to pages of its own if it has to.
import ./appointments { Part }
import ./calendar { Weekday }
import ./day_column { Unnamed }
import ./geometry { Rect }
import ./lettering
import ./marks { Label, Mark, Role, across, ruled_lines, timetable }

pub data Line { role: Role, text: Text } where role is :time | :listed | :caption

pub data Listing { beside_week: List<Line>, further_pages: List<List<Line>> }

// An appointment is listed once, with all of the days on which its times read the same.
pub type Entries { weekdays: Map<Unnamed, List<Weekday>> }

pub spec fn Entries.has(self, appointment: Unnamed, weekday: Weekday) -> Bool {
  @weekdays.get(appointment) is some(weekdays) and weekdays.has(weekday)
}

pub fn Entries.new() -> Entries { Entries { weekdays: Map() } }

pub fn Entries.add(edit self, appointment: Unnamed, weekday: Weekday) {
  claim every other: Unnamed {
    every day: Weekday {
      @has(other, day) == ((old self).has(other, day) or (other == appointment and day == weekday))
    }
  }

  _ = @weekdays.get_or_insert(appointment, []).push_unique(weekday)
}

fn text_size(em: Int) -> Int { em * 9 / 10 }

fn row_height(em: Int) -> Int { em * 5 / 4 }

fn wrapped(role: Role, text: Str, area: Rect, em: Int) -> List<Line> {
  lettering.wrap(text, text_size(em), area.width()).map(line => Line { role, text: line })
}

// If the two times need more than a line, a space after the dash lets them break there.
fn times(part: Part, area: Rect, em: Int) -> Text {
  text = part.times()
  if lettering.words_fit(text, text_size(em), area.width()) {
    text
  } else {
    text.replace("–", "– ")
  }
}

// Returns each entry's lines, wrapped for this area.
fn Entries.paragraphs(self, area: Rect, em: Int) -> List<List<Line>> {
  @weekdays.map((appointment, weekdays) => {
    days = if weekdays.size == 7 {
      "Daily"
    } else {
      weekdays.map(day => day.short_title()).join(" ")
    }

    time = if appointment.part is some(part) { times(part, area, em) } else { "all day" }
    wrapped(:time, "{days} {time}", area, em) + wrapped(:listed, appointment.title, area, em)
  })
}

// Fills the column with whole entries, and puts the rest on pages whose bodies are like `page`.
pub fn Entries.lay_out(self, column: Rect, page: Rect, em: Int) -> Listing {
  paragraphs = @paragraphs(column, em)
  rows = column.height() / row_height(em)
  if paragraphs.sum(lines => lines.size) <= rows {
    return Listing { beside_week: paragraphs.flat_map(lines => copy lines), further_pages: [] }
  }

  pointer = wrapped(:caption, "More overleaf", column, em)
  var beside_week = List<Line>(), listed = 0
  for lines in paragraphs {
    if beside_week.size + lines.size + pointer.size > rows { break }
    beside_week.extend(lines)
    listed += 1
  }

  Listing {
    beside_week: beside_week + pointer,
    further_pages: into_pages(@paragraphs(page, em)[listed..], page.height() / row_height(em)),
  }
}

// A paragraph is only divided if it's longer than a page.
fn into_pages(paragraphs: [List<Line>], rows: Int) -> List<List<Line>> {
  var pages = List<List<Line>>()
  for lines in paragraphs {
    if edit pages.last() is some(page) and page.size + lines.size <= rows {
      page.extend(lines)
    } else {
      for part in lines.chunks(rows) { pages.push(part) }
    }
  }

  pages
}

// Draws the lines from the top of an area, and rules what's left of it for writing.
pub fn draw(lines: [Line], area: Rect, em: Int, ruling: Int) -> List<Mark> {
  claim timetable(result) == []

  var drawn = List<Mark>()
  for row, Line { role, text } in lines {
    invariant timetable(drawn) == []

    top = area.top + row * row_height(em)

    // A rule under each entry shows which time goes with which name.
    if row > 0 and lines[row - 1].role == :listed and role != :listed {
      drawn.push(across(:ruling, area.left, area.right, top + em / 8))
    }

    y = top + row_height(em) - em / 5
    drawn.push(:label(Label { role, text, size: text_size(em), x: area.left, y }))
  }

  drawn + ruled_lines(Rect { ..area, top: area.top + lines.size * row_height(em) }, ruling)
}
