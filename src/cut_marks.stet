// The short lines in the border of a sheet's front that show where to cut it.
import ./geometry { Rect, mm }
import ./marks { Mark, across, down }
import ./sheet { Sheet }

const max_gap = 1 * mm
const max_length = 4 * mm

// Returns how far from the grid a mark starts and ends, or none if the printer can't reach this
// border. In a narrow one, the gap shrinks to leave most of what it can reach for the mark.
fn extent(border: Int, printer_margin: Int) -> (Int, Int)? {
  if border <= printer_margin { return none }

  gap = min(max_gap, (border - printer_margin).ceil_div(3))
  (gap, min(gap + max_length, border))
}

spec fn is_clear_of(a: Rect, b: Rect) -> Bool {
  max(a.left, a.right) < b.left
    or b.right < min(a.left, a.right)
    or max(a.top, a.bottom) < b.top
    or b.bottom < min(a.top, a.bottom)
}

pub fn draw(sheet: Sheet) -> List<Mark> {
  // No mark touches the grid, where the pages are.
  claim every mark in result { mark is :line(_, ends) and is_clear_of(ends, sheet.grid()) }

  grid = sheet.grid()
  xs = List.filled_by(sheet.columns + 1, column => grid.left + column * sheet.binder.width)
  ys = List.filled_by(sheet.rows + 1, row => grid.top + row * sheet.binder.height)
  var lines = List<Mark>()
  if extent(grid.top, sheet.printer_margin) is some((near, far)) {
    lines += xs.map(x => down(:cut, x, grid.top - far, grid.top - near))
  }

  if extent(sheet.height - grid.bottom, sheet.printer_margin) is some((near, far)) {
    lines += xs.map(x => down(:cut, x, grid.bottom + near, grid.bottom + far))
  }

  if extent(grid.left, sheet.printer_margin) is some((near, far)) {
    lines += ys.map(y => across(:cut, grid.left - far, grid.left - near, y))
  }

  if extent(sheet.width - grid.right, sheet.printer_margin) is some((near, far)) {
    lines += ys.map(y => across(:cut, grid.right + near, grid.right + far, y))
  }

  lines
}
