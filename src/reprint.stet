// Chooses the leaves for a reprint. A new leaf takes an old one's place in the binder, so it gets
// both of its pages, even if only one was listed.
import ./page_list { PageRange, names, rise_with_gaps }
import ./paging { Leaf, page_on }
import ./stack { Stack }
import ./values { Mistake }

pub spec fn has_page(leaves: [Leaf], page: Int) -> Bool {
  any leaf in leaves { page == 2 * leaf + 1 or page == 2 * leaf + 2 }
}

fn pages_of(leaf: Leaf) -> PageRange {
  PageRange { first: page_on(leaf, :front), last: page_on(leaf, :back) }
}

// Returns the stack for the listed pages. `whole` is the one for all `page_count` pages, if the
// planner has a sheet.
pub fn choose(take whole: Stack?, page_count: Size, listed: [PageRange]) -> Stack {
  proved require if whole is some(all) {
    2 * all.leaves.size == page_count and every at, leaf in all.leaves { leaf == at }
  }

  claim fails == (old whole is none or any range in listed { range.last > page_count })
  claim if succeeds { result.sheet == (old whole)?.sheet }

  // Every page that I list is there, and no leaf is printed for nothing.
  claim if succeeds {
    every page: Int {
      if names(listed, page) { has_page(result.leaves, page) }
    }
  }

  claim if succeeds {
    every leaf in result.leaves { names(listed, 2 * leaf + 1) or names(listed, 2 * leaf + 2) }
  }

  stack = whole
    else fail Mistake { message: "the planner needs a sheet, so add a line such as 'sheet: A4'" }
  if listed.any(range => range.last > page_count) {
    fail Mistake { message: "the planner has only {page_count} pages" }
  }

  leaves = stack.leaves.filter(leaf => {
    pages = pages_of(leaf)
    listed.any(range => range.first <= pages.last and pages.first <= range.last)
  })

  prove every page in 1..=page_count {
    stack.leaves[(page - 1) / 2] == (page - 1) / 2
      and if names(listed, page) { leaves.has((page - 1) / 2) }
  }

  Stack { sheet: stack.sheet, leaves }
}

// Returns the pages that are on the sheets, with each run of numbers as one range.
pub fn held_pages(stack: Stack) -> List<PageRange> {
  claim every page: Int { names(result, page) == has_page(stack.leaves, page) }
  claim rise_with_gaps(result)

  var runs = List<PageRange>()
  for leaf in stack.leaves { page_list.extend(edit runs, pages_of(leaf)) }
  runs
}
