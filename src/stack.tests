import ./binder { Binder }
import ./geometry { mm }
import ./samples { a4_for, personal }

// Returns the numbers of a side's pages, as they're read: left to right, and then down.
fn Stack.reads(self, number: Size, face: Face) -> List<Int> {
  @pages_on(number, face)
    .sorted_by(placed => (placed.area.top, placed.area.left))
    .map(placed => placed.page)
}

test "a year of Personal pages takes 22 sheets of A4" {
  stack = Stack { sheet: a4_for(personal), leaves: List.filled_by(66, leaf => leaf) }
  expect stack.sheet_count() == 22
  expect stack.reads(0, :front) == [1, 45, 89] and stack.reads(0, :back) == [90, 46, 2]
  expect stack.reads(1, :front) == [3, 47, 91] and stack.reads(21, :back) == [132, 88, 44]
}

test "places go across and then down, and those left over are blank" {
  stack = Stack {
    sheet: a4_for(Binder { ..personal, width: 81 * mm, height: 120 * mm }),
    leaves: [0, 1, 2, 3, 4],
  }

  expect stack.sheet_count() == 2
  expect stack.reads(0, :front) == [1, 5, 9] and stack.reads(0, :back) == [6, 2, 10]
  expect stack.reads(1, :front) == [3, 7] and stack.reads(1, :back) == [8, 4]
}

test "scattered leaves keep their numbers, and share the sheets" {
  stack = Stack { sheet: a4_for(personal), leaves: [10, 11, 12, 20] }
  expect stack.sheet_count() == 2
  expect stack.reads(0, :front) == [21, 25] and stack.reads(0, :back) == [26, 22]
  expect stack.reads(1, :front) == [23, 41] and stack.reads(1, :back) == [42, 24]
}

test "cut and piled up, the pages are in order" (
  wider: u16,
  taller: u16,
  leaf_count: u8,
  left_out: List<u8>,
) {
  paper = Binder { ..personal, width: 54_500 + Int(wider), height: 63 * mm + Int(taller) }
  var leaves: List<Leaf> = List.filled_by(Int(leaf_count), leaf => leaf)
  leaves.retain(leaf => not left_out.has(u8(leaf)))
  stack = Stack { sheet: a4_for(paper), leaves }

  // A pile is known by its top and its left, as seen from the front.
  var piles = Map<(Int, Int), List<Int>>()
  for number in 0..stack.sheet_count() {
    for Placed { page, area } in stack.pages_on(number, :front) {
      piles.get_or_insert((area.top, area.left), []).push(page)
    }

    for Placed { page, area } in stack.pages_on(number, :back) {
      piles.get_or_insert((area.top, stack.sheet.width - area.right), []).push(page)
    }
  }

  piled = piles.entry_list().sorted_by(pile => pile.key).flat_map(pile => pile.value)
  expect piled == leaves.flat_map(leaf => [2 * leaf + 1, 2 * leaf + 2])
}
