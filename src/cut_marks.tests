import ./binder { Binder }
import ./samples { a4, a4_for, personal }

// Three Personal pages leave borders of 6 mm at the sides of A4, and 19.5 mm above and below.
fn marks_with(printer_margin: Int) -> List<Mark> {
  paper = Binder { ..personal, margin: 15 * mm }
  draw(sheet.fit(paper, a4, printer_margin) else panic("it doesn't fit"))
}

test "every cut has a mark at both ends, short of the pages" {
  xs = [6 * mm, 101 * mm, 196 * mm, 291 * mm]
  ys = [19_500, 190_500]
  expect marks_with(5 * mm)
    == xs.map(x => down(:cut, x, 14_500, 18_500))
      + xs.map(x => down(:cut, x, 191_500, 195_500))
      + ys.map(y => across(:cut, 1666, 5666, y))
      + ys.map(y => across(:cut, 291_334, 295_334, y))
}

test "only a border that's wider than the printer's margin has marks" {
  expect [0, 5999, 6000, 19_499, 19_500].map(margin => marks_with(margin).size) == [12, 12, 8, 8, 0]
  expect draw(a4_for(Binder { ..personal, width: 148 * mm, height: 210 * mm, margin: 5 * mm }))
    == []
}
