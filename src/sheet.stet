// A sheet of the printer's paper, and the grid of places for pages on it.
import ./binder { Binder }
import ./geometry { Length, Rect }

pub type Face = front | back

pub type Sheet {
  pub readonly width: Length,
  pub readonly height: Length,
  pub readonly printer_margin: Length,
  pub readonly binder: Binder,  // whose pages it's for
  pub readonly columns: Size,
  pub readonly rows: Size,
}

// Turns a sheet the way that holds the most pages, or returns none if it holds none either way.
pub fn fit(binder: Binder, size: (Length, Length), printer_margin: Length) -> Sheet? {
  require binder.has_room()

  (short, long) = (min(size.0, size.1), max(size.0, size.1))
  portrait = fill(binder, short, long, printer_margin)
  landscape = fill(binder, long, short, printer_margin)
  best = if landscape.places() > portrait.places() { landscape } else { portrait }
  if best.places() > 0 { best } else { none }
}

// Returns how much of a sheet's width or height the pages may take. A page's own margin is blank,
// so it may lie where the printer can't reach.
pub fn room(length: Length, binder: Binder, printer_margin: Length) -> Int {
  max(length - 2 * max(printer_margin - binder.margin, 0), 0)
}

fn fill(binder: Binder, width: Length, height: Length, printer_margin: Length) -> Sheet {
  require binder.has_room()

  columns = room(width, binder, printer_margin) / binder.width
  rows = room(height, binder, printer_margin) / binder.height
  Sheet { width, height, printer_margin, binder, columns, rows }
}

// Returns the number of pages that one side has room for.
pub fn Sheet.places(self) -> Int { @columns * @rows }

pub fn Sheet.is_landscape(self) -> Bool { @width > @height }

// Returns what the places cover on the front. If the border doesn't halve, the odd micrometer goes
// to the right or the bottom.
pub fn Sheet.grid(self) -> Rect {
  (width, height) = (@columns * @binder.width, @rows * @binder.height)
  (left, top) = ((@width - width) / 2, (@height - height) / 2)
  Rect { left, top, right: left + width, bottom: top + height }
}

// Returns where a place is, for someone who's looking at this face. The front's places run left to
// right and then down, and a sheet turns over from left to right.
pub fn Sheet.area(self, place: Size, face: Face) -> Rect {
  require place < @places()

  from_left = @grid().left + place % @columns * @binder.width
  top = @grid().top + place / @columns * @binder.height
  left = match face {
    :front => from_left
    :back => @width - from_left - @binder.width
  }

  Rect { left, top, right: left + @binder.width, bottom: top + @binder.height }
}
