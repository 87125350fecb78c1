import ./samples { a4_for, personal }

type PageNumber = Int where 1 <= it <= 40

test "a reprint holds each listed page and its other side, in the fewest ranges" (
  drawn: List<(PageNumber, PageNumber)>,
) {
  listed = drawn.map(((a, b)) => PageRange { first: min(a, b), last: max(a, b) })
  whole = Stack { sheet: a4_for(personal), leaves: List.filled_by(20, leaf => leaf) }

  var wanted = Set<Int>()
  for range in listed {
    for page in range.first..=range.last {
      wanted.extend([page, if page % 2 == 1 { page + 1 } else { page - 1 }])
    }
  }

  pages = wanted.keys().sorted()
  runs = held_pages(choose(whole, 40, listed))
  expect runs.map(run => Int(run.first)) == pages.filter(page => not wanted.has(page - 1))
  expect runs.map(run => Int(run.last)) == pages.filter(page => not wanted.has(page + 1))
}
