// Puts the pages on a stack of sheets, so that it can be cut and piled up without sorting.
// Sheets and places count from 0, as leaves do.
import ./geometry { Rect }
import ./paging { Leaf, PageNumber, page_on }
import ./sheet { Face, Sheet }

// `leaves` are those of the planner's leaves that are printed.
pub data Stack { sheet: Sheet, leaves: List<Leaf> }
  where every at in 1..leaves.size { leaves[at - 1] < leaves[at] }

pub data Placed { page: PageNumber, area: Rect }

pub fn Stack.sheet_count(self) -> Size {
  // These have room for every leaf, and one fewer wouldn't.
  claim (result - 1) * @sheet.places() < @leaves.size <= result * @sheet.places()

  @leaves.size.ceil_div(@sheet.places())
}

// Returns the pages on one side of a sheet, in the order of their places. Each place has a run of
// leaves, which goes down through the stack.
pub fn Stack.pages_on(self, number: Size, face: Face) -> List<Placed> {
  require number < @sheet_count()

  // Each is on one of the stack's leaves, in a place of its own. The odd pages are on the fronts.
  claim result.size <= @sheet.places()
  claim every place, placed in result {
    @leaves.has((placed.page - 1) / 2)
      and (placed.page % 2 == 1) == (face == :front)
      and placed.area == @sheet.area(place, face)
  }

  filled = (@leaves.size - number).ceil_div(@sheet_count())
  List.filled_by(filled, place => {
    leaf = @leaves[place * @sheet_count() + number]
    Placed { page: page_on(leaf, face), area: @sheet.area(place, face) }
  })
}

// Neither page of any of its leaves is left off the sheets.
pub proof fn a_page_is_printed(stack: Stack, at: Size, face: Face) {
  require at < stack.leaves.size

  spec (number, place) = (at % stack.sheet_count(), at / stack.sheet_count())
  spec side = stack.pages_on(number, face)
  claim place < side.size and side[place].page == 2 * stack.leaves[at] + 1 + Int(face)
}

// Each place's back has the page after its front's, or else both are blank.
pub proof fn backs_follow_fronts(stack: Stack, number: Size) {
  require number < stack.sheet_count()

  claim stack.pages_on(number, :back).size == stack.pages_on(number, :front).size
  claim every place, front in stack.pages_on(number, :front) {
    stack.pages_on(number, :back)[place].page == front.page + 1
  }
}

// Where a leaf lies on the uncut stack.
pub data Position { place: Size, number: Size }

// Piled up with each place's leaves on top of the next place's, a leaf that's higher up has earlier
// pages. So no page is printed twice.
pub proof fn the_pile_is_in_order(stack: Stack, upper: Position, lower: Position) {
  require upper.number < stack.sheet_count() and lower.number < stack.sheet_count()
  require upper.place < stack.pages_on(upper.number, :back).size
  require lower.place < stack.pages_on(lower.number, :front).size
  require upper.place < lower.place or (upper.place == lower.place and upper.number < lower.number)

  claim stack.pages_on(upper.number, :back)[upper.place].page
    < stack.pages_on(lower.number, :front)[lower.place].page
}
