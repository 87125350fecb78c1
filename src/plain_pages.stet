// The pages that have no calendar on them.
import ./calendar { DateRange, long_date }
import ./frame { Frame }
import ./geometry { Rect }
import ./lettering
import ./marks { Label, Mark, Role, across, ruled_lines, timetable }

pub fn notes(frame: Frame) -> List<Mark> {
  frame.header("Notes") + ruled_lines(frame.body(), frame.ruling())
}

pub fn title(frame: Frame, text: Str, range: DateRange) -> List<Mark> {
  claim timetable(result) == []

  area = frame.body()
  rule_y = area.top + area.height() * 2 / 5
  (lines, size) = fit_title(text, frame.em * 4, Rect { ..area, bottom: rule_y - frame.em })
  var page = List<Mark>()
  for row, line in lines {
    invariant timetable(page) == []

    y = rule_y - frame.em - size / 4 - (lines.size - 1 - row) * lettering.line_height(size)
    page.push(centered(area, :heading, line, size, y))
  }

  indent = area.width() / 8
  dates = "{long_date(range.first)} – {long_date(range.last)}"
  page.push(across(:accent, area.left + indent, area.right - indent, rule_y))
  page.push(centered(area, :caption, dates, frame.em * 6 / 5, rule_y + frame.em * 5 / 2))

  owner = Rect {
    left: area.left + indent,
    top: area.bottom - 3 * frame.ruling(),
    right: area.right - indent,
    bottom: area.bottom,
  }

  page.push(centered(area, :caption, "If found, please return to", frame.em, owner.top))
  page + ruled_lines(owner, frame.ruling())
}

// Shrinks a title until it fits in the room, and returns its lines and their size.
fn fit_title(text: Str, largest: Int, room: Rect) -> (List<Text>, Int) {
  var size = largest
  loop {
    lines = lettering.wrap(text, size, room.width())
    may_break_words = size < largest / 3
    if lines.size * lettering.line_height(size) <= room.height()
        and (may_break_words or lettering.words_fit(text, size, room.width())) {
      return (lines, size)
    }

    size = size * 9 / 10
  }
}

fn centered(area: Rect, role: Role, text: Str, size: Int, y: Int) -> Mark {
  :label(Label { role, text, size, x: (area.left + area.right) / 2, y, anchor: :middle })
}
