// Chooses the leaves for a reprint. A new leaf takes an old one's place in the binder, so it gets
// both of its pages, even if only one was listed.
import ./page_list { PageRange }
import ./stack { Stack }
import ./values { Mistake }

// Returns the stack for the listed pages. `whole` is the one for all `page_count` pages, if the
// planner has a sheet.
pub fn choose(take whole: Stack?, page_count: Size, listed: [PageRange]) -> Stack {
  stack = whole
    else fail Mistake { message: "the planner needs a sheet, so add a line such as 'sheet: A4'" }
  if listed.any(range => range.last > page_count) {
    fail Mistake { message: "the planner has only {page_count} pages" }
  }

  leaves = stack.leaves.filter(leaf => {
    listed.any(range => range.first <= 2 * leaf + 2 and 2 * leaf + 1 <= range.last)
  })

  Stack { sheet: stack.sheet, leaves }
}
