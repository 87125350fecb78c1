// A sheet of the printer's paper, and the grid of places for pages on it.
import ./binder { Binder, Side }
import ./geometry { Length, Rect }

pub type Face = front | back

pub type Sheet {
  pub readonly width: Length,
  pub readonly height: Length,
  pub readonly printer_margin: Length,
  pub readonly binder: Binder,  // whose pages it's for
  pub readonly columns: Size,
  pub readonly rows: Size,
}
  claim @binder.width > 0 and @binder.height > 0
  claim grid_fits(@binder, @width, @height, @printer_margin, @columns, @rows)

// Says that a centered line of pages stays on the sheet, and that the border at each end plus the
// page's margin is at least the printer's. It's doubled, so that a border needn't be rounded.
spec fn spans(count: Int, page: Int, length: Int, margin: Int, printer_margin: Int) -> Bool {
  count >= 1 and count * page <= length and length - count * page + 2 * margin >= 2 * printer_margin
}

spec fn grid_fits(
  binder: Binder,
  width: Int,
  height: Int,
  printer_margin: Int,
  columns: Int,
  rows: Int,
) -> Bool {
  spans(columns, binder.width, width, binder.margin, printer_margin)
    and spans(rows, binder.height, height, binder.margin, printer_margin)
}

// Turns a sheet the way that holds the most pages, or returns none if it holds none either way.
pub fn fit(binder: Binder, size: (Length, Length), printer_margin: Length) -> Sheet? {
  require binder.has_room()

  claim if result is some(sheet) {
    sheet.binder == binder
      and sheet.printer_margin == printer_margin
      and ((sheet.width, sheet.height) == size or (sheet.height, sheet.width) == size)
  }

  // No grid that fits either way has more places, and no portrait one has as many as a landscape.
  claim every columns: Int, rows: Int {
    if grid_fits(binder, size.0, size.1, printer_margin, columns, rows)
        or grid_fits(binder, size.1, size.0, printer_margin, columns, rows) {
      result is some(sheet) and columns * rows <= sheet.places()
    }
  }

  claim every columns: Int, rows: Int {
    if result is some(sheet)
        and sheet.is_landscape()
        and grid_fits(binder, sheet.height, sheet.width, printer_margin, columns, rows) {
      columns * rows < sheet.places()
    }
  }

  (short, long) = (min(size.0, size.1), max(size.0, size.1))
  portrait = fill(binder, short, long, printer_margin)
  landscape = fill(binder, long, short, printer_margin)
  if (landscape?.places() else 0) > (portrait?.places() else 0) { landscape } else { portrait }
}

// Returns how much of a sheet's width or height the pages may take. A page's own margin is blank,
// so it may lie where the printer can't reach.
pub fn room(length: Length, binder: Binder, printer_margin: Length) -> Int {
  max(length - 2 * max(printer_margin - binder.margin, 0), 0)
}

fn fill(binder: Binder, width: Length, height: Length, printer_margin: Length) -> Sheet? {
  require binder.has_room()

  claim every columns: Int, rows: Int {
    if grid_fits(binder, width, height, printer_margin, columns, rows) {
      result is some(sheet) and columns * rows <= sheet.places()
    }
  }

  across = room(width, binder, printer_margin) / binder.width
  down = room(height, binder, printer_margin) / binder.height
  if across == 0 or down == 0 { return none }

  Sheet { width, height, printer_margin, binder, columns: across, rows: down }
}

// Returns the number of pages that one side has room for.
pub fn Sheet.places(self) -> Int { @columns * @rows }

pub fn Sheet.is_landscape(self) -> Bool { @width > @height }

// Returns what the places cover on the front. If the border doesn't halve, the odd micrometer goes
// to the right or the bottom.
pub fn Sheet.grid(self) -> Rect {
  claim result.width() == @columns * @binder.width and result.height() == @rows * @binder.height
  claim @width - 1 <= result.left + result.right <= @width
  claim @height - 1 <= result.top + result.bottom <= @height

  (width, height) = (@columns * @binder.width, @rows * @binder.height)
  (left, top) = ((@width - width) / 2, (@height - height) / 2)
  Rect { left, top, right: left + width, bottom: top + height }
}

// Returns where a place is, for someone who's looking at this face. The front's places run left to
// right and then down, and a sheet turns over from left to right.
pub fn Sheet.area(self, place: Size, face: Face) -> Rect {
  require place < @places()

  // A page keeps its size, and is on the sheet. On the front, it's within the grid.
  claim result.width() == @binder.width and result.height() == @binder.height
  claim 0 <= result.left and result.right <= @width and 0 <= result.top and result.bottom <= @height
  claim if face == :front {
    @grid().left <= result.left and result.right <= @grid().right
  }

  claim @grid().top <= result.top and result.bottom <= @grid().bottom

  from_left = @grid().left + place % @columns * @binder.width
  top = @grid().top + place / @columns * @binder.height
  left = match face {
    :front => from_left
    :back => @width - from_left - @binder.width
  }

  Rect { left, top, right: left + @binder.width, bottom: top + @binder.height }
}

// On the front, a later place is further along the same row, or on a lower one. No two overlap.
pub proof fn places_are_in_order(sheet: Sheet, earlier: Size, later: Size, face: Face) {
  require earlier < later < sheet.places()

  spec (a, b) = (sheet.area(earlier, face), sheet.area(later, face))
  claim a.bottom <= b.top
    or (a.top == b.top and if face == :front { a.right <= b.left } else { b.right <= a.left })
}

// A point that's x from the left of the front is x from the right of the back.
pub proof fn holes_are_on_holes(sheet: Sheet, place: Size) {
  require place < sheet.places()

  spec (front, back) = (sheet.area(place, :front), sheet.area(place, :back))
  claim front.top == back.top and front.left == sheet.width - back.right
  claim front.left + sheet.binder.hole_x(:right)
    == sheet.width - (back.left + sheet.binder.hole_x(:left))
}

pub proof fn the_printer_reaches_all_writing(sheet: Sheet, place: Size, face: Face, side: Side) {
  require place < sheet.places()

  spec (page, writing) = (sheet.area(place, face), sheet.binder.writing_area(side))
  claim page.left + writing.left >= sheet.printer_margin
  claim page.top + writing.top >= sheet.printer_margin
  claim page.left + writing.right <= sheet.width - sheet.printer_margin
  claim page.top + writing.bottom <= sheet.height - sheet.printer_margin
}
