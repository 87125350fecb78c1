// Reads a planner file. README.md describes the format.
import time { Date }
import ./appointments { Appointment, Timing }
import ./binder { Binder }
import ./calendar { DateRange, Weekday }
import ./clock { Span }
import ./geometry { Length, in_mm, mm }
import ./planner { Planner }
import ./schedule_words
import ./sheet { Sheet }
import ./values { Mistake, expected }

// `line` is none if no one line is at fault.
pub data Invalid { line: Int?, message: Text }

table Setting    | label: Str {
  title          | "title"
  dates          | "dates"
  page           | "page"
  holes          | "holes"
  hole_diameter  | "hole diameter"
  hole_inset     | "hole inset"
  margin         | "margin"
  hours          | "hours"
  week_starts    | "week starts"
  sheet          | "sheet"
  printer_margin | "printer margin"
}

table NamedSheet | width: Length | height: Length {
  a3             | 297 * mm      | 420 * mm
  a4             | 210 * mm      | 297 * mm
  letter         | 215_900       | 279_400
}

// What the lines have said so far.
type Draft {
  lines: Map<Setting, Int> = Map(),  // where each setting was given
  title: Text? = none,
  range: DateRange? = none,
  page: (Length, Length)? = none,
  holes: List<Length>? = none,
  hole_diameter: Length = 6 * mm,
  hole_inset: Length? = none,
  margin: Length = 5 * mm,
  working_hours: Span = Span { start: 8 * 60, end: 18 * 60 },
  first_weekday: Weekday = :monday,
  sheet_size: (Length, Length)? = none,
  printer_margin: Length = 5 * mm,
  appointments: List<Appointment> = [],
}

pub fn parse(text: Str) -> Planner {
  var draft = Draft {}
  for index, line in text.trim_prefix("\u{feff}").lines() {
    if line.is_blank() or line.trim().starts_with("#") { continue }
    draft.read_line(line.trim(), index + 1) catch mistake {
      fail Invalid { line: index + 1, message: mistake.message }
    }
  }

  draft.finish()
}

fn Draft.read_line(edit self, line: Str, number: Int) {
  (label, rest) = line.cut(':')
  if Setting.all.first_where(each => label.trim().equals_no_case_ascii(each.label)) is some(setting)
      and rest is some(value) {
    if @lines.get(setting) is some(earlier) {
      fail Mistake { message: "'{setting.label}' was already given on line {earlier}" }
    }

    @lines[setting] = number
    return @set(setting, value.trim())
  }

  if line.has('|') { return @appointments.push(appointment(line)) }

  labels = Setting.all.map(setting => setting.label).join(", ")
  fail expected("'WHEN | TIME | NAME' or a setting ({labels})", line)
}

fn Draft.set(edit self, setting: Setting, value: Str) {
  if value.is_empty() { fail Mistake { message: "'{setting.label}' needs a value" } }

  match setting {
    :title => @title = value
    :dates => @range = year_or_range(value)
    :page => @page = page_size(value)
    :holes => @holes = hole_positions(value)
    :hole_diameter => @hole_diameter = values.length(value)
    :hole_inset => @hole_inset = values.length(value)
    :margin => @margin = values.length(value)
    :hours => @working_hours = working_hours(value)
    :week_starts => @first_weekday = values.weekday(value)
    :sheet => @sheet_size = sheet_size(value)
    :printer_margin => @printer_margin = values.length(value)
  }
}

fn year_or_range(text: Str) -> DateRange {
  if Date.parse("{text}-01-01") is some(first) {
    return values.range_between(first, Date { year: first.year, month: 12, day: 31 })
  }

  values.date_range(text)
}

fn page_size(text: Str) -> (Length, Length) {
  [width, height] = values.lengths(text.replace("×", "x"), "x")
    else fail expected("a width and a height, such as 95 x 171 mm", text)
  (width, height)
}

fn sheet_size(text: Str) -> (Length, Length) {
  if not text[0].is_letter() { return page_size(text) }

  named = NamedSheet.from_name(text.lower_ascii())
    else fail expected("A3, A4, Letter or a size such as 210 x 297 mm", text)
  (named.width, named.height)
}

// A comma between two digits could be a decimal comma or divide two holes, so it's refused.
fn hole_positions(text: Str) -> List<Length> {
  for at in 1..text.size - 1 {
    if text[at] == ',' and text[at - 1].is_digit() and text[at + 1].is_digit() {
      fail expected("a point for decimals and a space after each comma", text)
    }
  }

  values.lengths(text, ",")
}

fn working_hours(text: Str) -> Span {
  (start, end) = values.times(text)
  if end <= start { fail expected("hours that end after they start", text) }
  Span { start, end }
}

// The name comes last, so it may have a bar in it.
fn appointment(line: Str) -> Appointment {
  (when, rest) = line.cut('|')
  (times, some(title)) = (rest else "").cut('|') else fail expected("'WHEN | TIME | NAME'", line)
  if title.is_blank() { fail Mistake { message: "the appointment needs a name" } }

  Appointment {
    schedule: schedule_words.parse(when.words().list().join(" ")),
    timing: timing(times.trim()),
    title: title.words().list().join(" "),
  }
}

fn timing(text: Str) -> Timing {
  if text.equals_no_case_ascii("all day") { return :all_day }

  (start, end) = values.times(text)
  appointments.timing_between(start, end)
    else fail expected("a start before 24:00, and a different end", text)
}

fn missing(setting: Setting, example: Str) -> Invalid {
  Invalid { line: none, message: "a line such as '{setting.label}: {example}' is missing" }
}

fn Draft.finish(self) -> Planner {
  range = @range else fail missing(:dates, "2027")
  (width, height) = @page else fail missing(:page, "95 x 171 mm")
  holes = @holes else fail missing(:holes, "22, 41, 130, 149 mm")
  hole_inset = @hole_inset else fail missing(:hole_inset, "6 mm")
  paper = Binder {
    width,
    height,
    holes,
    hole_diameter: @hole_diameter,
    hole_inset,
    margin: @margin,
  }

  if holes.first_where(y => not paper.fits_hole(y)) is some(y) {
    fail Invalid {
      line: @lines.get(:holes),
      message: "the hole at {in_mm(y)} mm doesn't fit on a page that's {in_mm(height)} mm tall",
    }
  }

  if not paper.has_room() {
    fail Invalid { line: @lines.get(:page), message: too_small(paper) }
  }

  Planner {
    title: @title,
    binder: paper,
    range,
    first_weekday: @first_weekday,
    working_hours: @working_hours,
    appointments: @appointments,
    sheet: @sheet_for(paper),
  }
}

fn Draft.sheet_for(self, paper: Binder) -> Sheet? {
  size = try @sheet_size
  if sheet.fit(paper, size, @printer_margin) is some(fitted) { return fitted }

  fail Invalid { line: @lines.get(:sheet), message: too_large(paper, size, @printer_margin) }
}

fn too_large(paper: Binder, size: (Length, Length), printer_margin: Length) -> Text {
  across = sheet.room(size.0, paper, printer_margin)
  down = sheet.room(size.1, paper, printer_margin)
  "the page doesn't fit: it's {in_mm(paper.width)} x {in_mm(paper.height)} mm, and a sheet of "
    + "{in_mm(size.0)} x {in_mm(size.1)} mm with a printer margin of {in_mm(printer_margin)} mm "
    + "has room for {in_mm(across)} x {in_mm(down)} mm"
}

fn too_small(paper: Binder) -> Text {
  area = paper.writing_area(:right)
  "the holes and margins leave {in_mm(max(area.width(), 0))} x {in_mm(max(area.height(), 0))} mm "
    + "to write on, and a week needs "
    + "{in_mm(binder.min_writing_width)} x {in_mm(binder.min_writing_height)} mm"
}
