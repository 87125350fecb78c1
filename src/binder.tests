import ./samples { personal }

test "the inner margin clears the holes, and changes sides" {
  expect personal.writing_area(:right)
    == Rect { left: 10_500, top: 4000, right: 91_000, bottom: 167_000 }
  expect personal.writing_area(:left)
    == Rect { left: 4000, top: 4000, right: 84_500, bottom: 167_000 }
}

test "a wide margin applies to the bound edge too" {
  expect Binder { ..personal, margin: 15 * mm }.writing_area(:right).left == 15 * mm
}

test "holes or margins can leave no room" {
  expect personal.has_room()
  expect not Binder { ..personal, hole_inset: 50 * mm }.has_room()
  expect not Binder { ..personal, margin: 200 * mm }.has_room()
  expect not Binder { ..personal, height: 62 * mm }.has_room()
}

test "a hole can't break the top or the bottom edge" {
  expect [2500, 2501, 168_499, 168_500].map(y => personal.fits_hole(y))
    == [false, true, true, false]
}
