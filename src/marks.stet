// What a page is drawn with. Pages are laid out as lists of marks, and only then written as SVG.
import ./geometry { Rect }

pub type Mark = line(Pen, Rect) | box(Paint, Rect) | label(Label)

pub table Pen | color: Str | thickness: Int {
  accent      | "#2f4b6e"  | 300
  border      | "#8e99a6"  | 160
  ruling      | "#bcc4cd"  | 120
  faint       | "#e1e5ea"  | 100
  cut         | "#000000"  | 150
}

pub table Paint | fill: Str | outline: Str {
  shade         | "#f2f4f6" | "none"
  blue          | "#d9e8fa" | "#5b87bd"
  green         | "#dff0d5" | "#679a4e"
  yellow        | "#fcf3c8" | "#b39a2e"
  orange        | "#fde2cb" | "#cc8242"
  pink          | "#fadde3" | "#c76c80"
  purple        | "#e8dff5" | "#8d72b8"
  teal          | "#d3efec" | "#479a92"
}

// What a text is for. Its name becomes the text's class in the SVG.
pub table Role | color: Str {
  heading      | "#2f4b6e"
  caption      | "#66717e"
  weekday      | "#2f4b6e"
  date         | "#1c2733"
  hour         | "#66717e"
  appointment  | "#1c2733"
  listed       | "#1c2733"
  time         | "#55606c"
  page_number  | "#66717e"
}

pub type Anchor = start | middle | end

// A line of text, whose anchor is at (x, y) on its baseline.
pub data Label {
  role: Role,
  text: Text,
  size: Int,
  x: Int,
  y: Int,
  anchor: Anchor = :start,
  is_turned: Bool = false,  // it reads upward
}

// The marks that say what happens when: the dates, weekdays and hours, and the appointments' boxes.
pub spec fn timetable(page: [Mark]) -> [Mark] { page.filter(mark => is_in_timetable(mark)) }

pub spec fn is_in_timetable(mark: Mark) -> Bool {
  match mark {
    :line(_, _) => false
    :box(paint, _) => paint != :shade
    :label(label) => label.role is :date | :weekday | :hour
  }
}

pub fn across(pen: Pen, left: Int, right: Int, y: Int) -> Mark {
  :line(pen, Rect { left, top: y, right, bottom: y })
}

pub fn down(pen: Pen, x: Int, top: Int, bottom: Int) -> Mark {
  :line(pen, Rect { left: x, top, right: x, bottom })
}

// Rules lines to write on, from one gap below the top.
pub fn ruled_lines(area: Rect, gap: Int) -> List<Mark> {
  claim timetable(result) == []

  List.filled_by(
    max(area.height(), 0) / gap,
    row => across(:ruling, area.left, area.right, area.top + (row + 1) * gap),
  )
}
