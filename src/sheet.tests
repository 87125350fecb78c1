import ./geometry { mm }
import ./samples { a4, a4_for, personal }

const a5 = Binder { ..personal, width: 148 * mm, height: 210 * mm, margin: 5 * mm }

fn shape(binder: Binder, size: (Length, Length), printer_margin: Length) -> Text {
  sheet = fit(binder, size, printer_margin) else return "none"
  "{sheet.columns} x {sheet.rows} on {sheet.width / mm} x {sheet.height / mm}"
}

test "a sheet is portrait unless landscape holds more, whichever way its size is given" {
  size = each(a4, (a4.1, a4.0))
  expect shape(personal, size, 5 * mm) == "3 x 1 on 297 x 210"
  expect shape(Binder { ..personal, width: 81 * mm, height: 120 * mm }, size, 5 * mm)
    == "2 x 2 on 210 x 297"
  expect shape(Binder { ..personal, width: 100 * mm, height: 100 * mm }, size, 5 * mm)
    == "2 x 2 on 210 x 297"
}

test "a page's margin may lie in the printer's, but nothing more of it" {
  expect shape(a5, a4, 5 * mm) == "2 x 1 on 297 x 210"
  expect shape(a5, a4, 5 * mm + 1) == "1 x 1 on 210 x 297"
  expect shape(personal, a4, 10 * mm) == "3 x 1 on 297 x 210"
  expect shape(personal, a4, 10 * mm + 1) == "2 x 1 on 210 x 297"
}

test "a page stays on the sheet, however wide its margin is" {
  expect shape(a5, (148 * mm, 210 * mm), 0) == "1 x 1 on 148 x 210"
  expect shape(a5, each((148 * mm - 1, 210 * mm), (148 * mm, 210 * mm - 1)), 0) == "none"
}

test "nothing fits on no paper, or in a printer that reaches none of it" {
  expect shape(personal, (0, 0), 0) == "none"
  expect shape(personal, a4, 10_000 * mm) == "none"
}

test "the grid is centered, and a place's back is right behind it" {
  sheet = a4_for(Binder { ..personal, width: 95_001 })
  expect sheet.grid() == Rect { left: 5998, top: 19_500, right: 291_001, bottom: 190_500 }
  expect sheet.area(0, :front) == Rect { ..sheet.grid(), right: 100_999 }
  expect sheet.area(0, :back) == Rect { ..sheet.grid(), left: 196_001, right: 291_002 }
}
