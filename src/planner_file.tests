import tasks
import ./samples { dates }

const required = "dates: 2027\npage: 95 x 171 mm\nholes: 22, 149 mm\nhole inset: 6 mm\n"

fn refusal(text: Str) -> Text {
  _ = parse(text) catch invalid { return "{invalid.line else 0}: {invalid.message}" }
  "accepted"
}

test "four settings are enough" {
  expect parse(required) == Planner {
    title: none,
    binder: Binder {
      width: 95_000,
      height: 171_000,
      holes: [22_000, 149_000],
      hole_diameter: 6000,
      hole_inset: 6000,
      margin: 5000,
    },
    range: dates("2027-01-01", "2027-12-31"),
    first_weekday: :monday,
    working_hours: Span { start: 480, end: 1080 },
  }
}

test "the other settings, in a file from Windows" {
  found = parse(
    "\u{feff}# Mine\r\n\r\n Title : Ada: 2027 | #1\r\nhours: 7:30-16:00\r\nweek starts: sun\r\n"
      + "margin: 3 mm\r\nhole diameter: 0.25 in\r\n{required}"
  )
  expect found.title == "Ada: 2027 | #1"
  expect found.working_hours == Span { start: 450, end: 960 }
  expect found.first_weekday == :sunday
  expect found.binder.margin == 3000 and found.binder.hole_diameter == 6350
}

test "a mistake in a setting is reported with its line" {
  expect refusal("") == "0: a line such as 'dates: 2027' is missing"
  expect refusal(required + "page: 1 x 1 mm") == "5: 'page' was already given on line 2"
  expect refusal("\ntitle:") == "2: 'title' needs a value"
  expect refusal("page: 95 mm")
    == "1: expected a width and a height, such as 95 x 171 mm, but found '95 mm'"
  expect refusal("hours: 9:00-9:00")
    == "1: expected hours that end after they start, but found '9:00-9:00'"
  expect refusal("color: red").starts_with("1: expected 'WHEN | TIME | NAME' or a setting (title,")
}

test "a binder that can't work is refused" {
  expect refusal(required.replace("149", "169"))
    == "3: the hole at 169 mm doesn't fit on a page that's 171 mm tall"
  expect refusal(required + "margin: 30 mm")
    == "2: the holes and margins leave 35 x 111 mm to write on, and a week needs 40 x 55 mm"
}

test "a sheet has a name in any case of letters, or a size either way round" {
  (written, short, long) = each(
    ("A3", 297_000, 420_000),
    ("a4", 210_000, 297_000),
    ("LETTER", 215_900, 279_400),
    ("8.5 x 11 in", 215_900, 279_400),
    ("29.7 × 21 cm", 210_000, 297_000),
  )
  found = parse("Sheet: {written}\n{required}").sheet else panic("there's no sheet")
  expect min(found.width, found.height) == short and max(found.width, found.height) == long
  expect found.printer_margin == 5 * mm
}

test "a printer margin has no effect without a sheet" {
  expect parse(required + "printer margin: 900 mm") == parse(required)
  expect parse(required + "printer margin: 1 cm\nsheet: A4").sheet?.printer_margin == 10 * mm
}

test "a sheet that's unknown or too small is refused" {
  expect refusal("sheet: Legal")
    == "1: expected A3, A4, Letter or a size such as 210 x 297 mm, but found 'Legal'"
  expect refusal("sheet: 210 x 297") == "1: expected mm, cm or in at the end, but found '210 x 297'"
  expect refusal("sheet: 100 x 180 mm\n{required}printer margin: 8 mm")
    == "1: the page doesn't fit: it's 95 x 171 mm, and a sheet of 100 x 180 mm "
      + "with a printer margin of 8 mm has room for 94 x 174 mm"
}

test "an appointment's name may have any sign in it" {
  found = parse(required + "every  day|All Day|  Call:\tAnn | #2 ")
  expect found.appointments.map(each => (each.timing, each.title)) == [(:all_day, "Call: Ann | #2")]
}

test "a mistake in an appointment is reported with its line" {
  expect refusal("every day | Run")
    == "1: expected 'WHEN | TIME | NAME', but found 'every day | Run'"
  expect refusal("every day | all day | ") == "1: the appointment needs a name"
  expect refusal("every day | 9:00-9:00 | Run")
    == "1: expected a start before 24:00, and a different end, but found '9:00-9:00'"
  expect refusal("every Fryday | all day | Run")
    == "1: expected a weekday, such as Monday or Mon, but found 'fryday'"
}

test "a damaged file is read or refused" (position: u16, new_byte: u8?) {
  var input = concat([
    required,
    "hours: 8:00-18:00\nlast Fri of May, Jun from 2027-01-01 except 2027-05-28 | 22:00-6:00 | A\n",
    "every 2 weeks from 2027-01-05 until 2027-06-01 | all day | B\n",
    "sheet: 210 x 297 mm\nprinter margin: 6 mm\n",
  ])
  index = Int(position) % input.size
  if new_byte is some(byte) { input[index] = byte } else { input.truncate(index) }
  _ = tasks.isolated(limits: tasks.Limits { cpu: :total(1s) }, () => refusal(input.utf8_lossy()))
}

type Whole = Int where 3 <= it <= 300
type Tenths = Int where 0 <= it <= 9

// A number as someone might write it. It has a decimal comma or a point, if it has tenths.
data Written { whole: Whole, tenths: Tenths?, has_comma: Bool }

fn Written.spelled(self) -> Text {
  tenths = @tenths else return "{@whole}"
  if @has_comma { "{@whole},{tenths}" } else { "{@whole}.{tenths}" }
}

fn Written.meant(self, unit: Int) -> Int { (@whole * 10 + (@tenths else 0)) * unit / 10 }

// Any of those numbers fits on this page, in any unit.
const huge_page = "dates: 2027\npage: 10000 x 10000 mm\nhole inset: 6 mm\nhole diameter: 1 mm\n"

test "the holes are the ones that I meant, unless a decimal comma has the line refused" (
  first: Written,
  others: List<Written>,
) {
  numbers = [first] + others
  separator = each(", ", " , ", " ,", ",\t")
  (suffix, unit) = each(("mm", mm), (" cm", 10 * mm), (" in", 25_400))
  text = "{huge_page}holes: {numbers.map(number => number.spelled()).join(separator)}{suffix}"
  if numbers.any(number => number.spelled().has(',')) {
    expect parse(text) fails Invalid { line: some(5), .. }
  } else {
    expect parse(text).binder.holes == numbers.map(number => number.meant(unit))
  }
}

test "no other length is misread for its decimal comma" (whole: Whole, tenths: Tenths) {
  line = each(
    "page: N x 400 mm",
    "page: 400 x N mm",
    "hole inset: N mm",
    "hole diameter: N mm",
    "margin: N mm",
    "sheet: N x 400 mm",
    "sheet: 400 x N mm",
    "printer margin: N mm",
  )
  expect refusal(line.replace("N", "{whole},{tenths}")).starts_with("1: expected ")
}
