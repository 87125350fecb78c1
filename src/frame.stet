// What every page has: a heading, a body and a page number.
import ./binder { Binder, Side }
import ./geometry { Rect, mm }
import ./marks { Anchor, Label, Mark, Role, across, timetable }

pub data Frame {
  side: Side,
  area: Rect,  // the whole writing area
  em: Int,     // the size of ordinary text, which sets most other sizes
}

pub fn Frame.new(paper: Binder, side: Side) -> Frame {
  require paper.has_room()

  // Text grows more slowly than the page: 2.1 mm on a Personal page, and 3.1 mm on A4.
  area = paper.writing_area(side)
  Frame { side, area, em: 1400 + min(area.width(), area.height() * 7 / 10) / 110 }
}

// Returns the space between the heading and the page number.
pub fn Frame.body(self) -> Rect {
  Rect { ..@area, top: @area.top + @em * 5 / 2, bottom: @area.bottom - @em * 3 / 2 }
}

// Returns the distance between lines that are written on by hand.
pub fn Frame.ruling(self) -> Int { 3 * mm + @em }

// Draws the heading at the outer edge, where it's seen when leafing through, and the caption at the
// bound edge.
pub fn Frame.header(self, heading: Str, caption: Str? = none) -> List<Mark> {
  claim timetable(result) == []

  y = @area.top + @em * 17 / 10
  var header: List<Mark> = [
    @at_edge(@side, :heading, heading, @em * 17 / 10, y),
    across(:accent, @area.left, @area.right, @body().top),
  ]
  if caption is some(text) {
    inner_edge: Side = if @side == :left { :right } else { :left }
    header.push(@at_edge(inner_edge, :caption, text, @em * 11 / 10, y))
  }

  header
}

pub fn Frame.page_number(self, number: Int) -> Mark {
  @at_edge(@side, :page_number, "{number}", @em * 9 / 10, @area.bottom - @em / 4)
}

fn Frame.at_edge(self, edge: Side, role: Role, text: Str, size: Int, y: Int) -> Mark {
  (x, anchor) = match edge {
    :left => (@area.left, Anchor.start)
    :right => (@area.right, Anchor.end)
  }

  :label(Label { role, text, size, x, y, anchor })
}
