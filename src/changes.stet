// Compares the pages that a run saved with those that it replaced.
import ./page_list { PageRange, names, rise_with_gaps }
import ./paging { leaf_of }
import ./reprint { has_page }
import ./stack { Stack }
import ./svg { Fingerprint }

// Both go by the page's number. `saved` has every page from 1 up. `earlier` has the numbers in the
// files' names, and two files can have one number, as page-007.svg and page-0007.svg do.
pub data Changes {
  earlier: Map<Size, List<Fingerprint>> = Map(),
  saved: Map<Size, Fingerprint> = Map(),
}

spec fn Changes.is_highest(self, number: Size) -> Bool {
  @earlier.has(number) and every other, _ in @earlier { other <= number }
}

spec fn Changes.has_changed(self, page: Int) -> Bool {
  1 <= page <= @saved.size and @saved.get(page) is some(now) and @earlier.get(page) != [now]
}

// Returns the highest earlier page number, unless that's the new count or there were no pages.
pub fn Changes.other_count(self) -> Size? {
  claim match result {
    some(count) => count != @saved.size and @is_highest(count)
    none => @earlier.is_empty() or @is_highest(@saved.size)
  }

  highest = try @earlier.keys().max()
  if highest == @saved.size { none } else { highest }
}

// Returns the pages that are new or drawn differently, and aren't on these sheets. There are none
// if the folder had no pages to compare with.
pub fn Changes.left_out(self, sheets: Stack) -> List<PageRange> {
  claim every page: Int {
    names(result, page)
      == (not @earlier.is_empty() and @has_changed(page) and not has_page(sheets.leaves, page))
  }

  claim rise_with_gaps(result)

  if @earlier.is_empty() { return [] }

  printed = Set.of(sheets.leaves)
  var runs = List<PageRange>()
  for page in 1..=@saved.size {
    invariant every done: Int {
      names(runs, done)
        == (done < page and @has_changed(done) and not has_page(sheets.leaves, done))
    }

    fingerprint = @saved[page]
    is_the_same = @earlier.get(page) is some(found) and found == [fingerprint]
    if not is_the_same and not printed.has(leaf_of(page)) {
      page_list.extend(edit runs, PageRange { first: page, last: page })
    }
  }

  runs
}
