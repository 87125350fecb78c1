// Draws an appointment's box, and fits its name into it.
import ./geometry { Rect }
import ./lettering
import ./marks { Label, Mark, Paint, Role, timetable }

// `is_named` is false if the box is too small for the whole title.
pub data DrawnBox { marks: List<Mark>, is_named: Bool }

const tints: List<Paint> = [:blue, :green, :yellow, :orange, :pink, :purple, :teal]

// The title picks the color, so that an appointment keeps it all year and in the next planner too.
pub fn tint(title: Str) -> Paint {
  claim result != :shade

  var hash = 0
  for byte in title.bytes { hash = (hash * 31 + byte) % 1_000_003 }
  tints[hash % tints.size]
}

// Tries the title upright and then turned on its side, each in two sizes, before it shortens it.
// The time comes under it if there's room.
pub fn draw(box: Rect, title: Str, time: Str?, em: Int) -> DrawnBox {
  claim timetable(result.marks) == [:box(tint(title), box)]

  outline: List<Mark> = [:box(tint(title), box)]
  small = lettering.small_size(em)
  for is_turned in [false, true] {
    for size in [em, small] {
      room = Room { box, is_turned, size }
      if not lettering.words_fit(title, size, room.line_length()) { continue }

      lines = lettering.wrap(title, size, room.line_length())
      if lines.size > room.rows() { continue }

      var marks = copy outline
      for row, line in lines { marks.push(room.label(:appointment, line, row, size)) }
      if time is some(text)
          and lines.size < room.rows()
          and lettering.width(text, small) <= room.line_length() {
        marks.push(room.label(:time, text, lines.size, small))
      }

      return DrawnBox { marks, is_named: true }
    }
  }

  room = Room { box, is_turned: box.height() > box.width(), size: small }
  if room.rows() > 0 and lettering.shorten(title, small, room.line_length()) is some(start) {
    return DrawnBox {
      marks: outline + [room.label(:appointment, start, 0, small)],
      is_named: false,
    }
  }

  DrawnBox { marks: outline, is_named: false }
}

// One way to write in a box. Turned text reads upward, and its rows go from left to right.
type Room { box: Rect, is_turned: Bool, size: Int }

fn Room.padding(self) -> Int { @size / 4 }

fn Room.line_length(self) -> Int {
  (if @is_turned { @box.height() } else { @box.width() }) - 2 * @padding()
}

fn Room.rows(self) -> Int {
  (if @is_turned { @box.width() } else { @box.height() }) / lettering.line_height(@size)
}

fn Room.label(self, role: Role, text: Str, row: Int, size: Int) -> Mark {
  depth = row * lettering.line_height(@size) + @size * 19 / 20
  :label(
    if @is_turned {
      Label {
        role,
        text,
        size,
        x: @box.left + depth,
        y: @box.top + @padding(),
        anchor: :end,
        is_turned: true,
      }
    } else {
      Label { role, text, size, x: @box.left + @padding(), y: @box.top + depth }
    }
  )
}
