// Chooses the leaves for a reprint. A new leaf takes an old one's place in the binder, so it gets
// both of its pages, even if only one was listed.
import ./page_list { PageRange }
import ./stack { Stack }
import ./values { Mistake }

// Returns the stack for the listed pages. `whole` is the one for all `page_count` pages, if the
// planner has a sheet.
pub fn choose(take whole: Stack?, page_count: Size, listed: [PageRange]) -> Stack {
  stack = whole
    else fail Mistake { message: "the planner needs a sheet, so add a line such as 'sheet: A4'" }
  if listed.any(range => range.last > page_count) {
    fail Mistake { message: "the planner has only {page_count} pages" }
  }

  leaves = stack.leaves.filter(leaf => {
    listed.any(range => range.first <= 2 * leaf + 2 and 2 * leaf + 1 <= range.last)
  })

  Stack { sheet: stack.sheet, leaves }
}

// Returns the pages that are on the sheets, with each run of numbers as one range.
pub fn held_pages(stack: Stack) -> List<PageRange> {
  var runs = List<PageRange>()
  for leaf in stack.leaves {
    (front, back) = (2 * leaf + 1, 2 * leaf + 2)
    if runs.last() is some(run) and run.last + 1 == front {
      runs[runs.size - 1] = PageRange { first: run.first, last: back }
    } else {
      runs.push(PageRange { first: front, last: back })
    }
  }

  runs
}
