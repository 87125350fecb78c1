// How pages, leaves and sides relate. A page goes by the number that's printed on it, from 1, and
// only the list in a Book has it at an index. A leaf is an odd page with the next page on its back,
// and leaves count from 0.
//
// Claims spell out this arithmetic for themselves, so that they'd notice a slip in it.
import ./binder { Side }
import ./sheet { Face }

pub type PageNumber = Size where it >= 1

// There are half as many leaves as pages, whose count is a Size.
pub type Leaf = Int where 0 <= it < 1 << 55

pub fn page_on(leaf: Leaf, face: Face) -> PageNumber {
  match face {
    :front => 2 * leaf + 1
    :back => 2 * leaf + 2
  }
}

pub fn leaf_of(page: PageNumber) -> Leaf { (page - 1) / 2 }

// Page 1 lies on the right, so odd pages are right pages.
pub fn side_of(page: PageNumber) -> Side {
  claim (result == :left) == (page % 2 == 0)

  if page % 2 == 1 { :right } else { :left }
}

// Returns the leaves of a planner with an even count of pages.
pub fn all_leaves(page_count: Size) -> List<Leaf> { List.filled_by(page_count / 2, leaf => leaf) }

expect page_on(0, :front) == 1 and page_on(0, :back) == 2 and page_on(10, :front) == 21
expect leaf_of(1) == 0 and leaf_of(2) == 0 and leaf_of(3) == 1 and all_leaves(6) == [0, 1, 2]
