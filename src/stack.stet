// Puts the pages on a stack of sheets, so that it can be cut and piled up without sorting.
// A leaf is an odd page with the next page on its back. Leaves, sheets and places count from 0.
import ./geometry { Rect }
import ./sheet { Face, Sheet }

pub data Stack { sheet: Sheet, leaves: Size }

// `index` is one less than the page's number.
pub data Placed { index: Size, area: Rect }

pub fn Stack.sheet_count(self) -> Size { @leaves.ceil_div(@sheet.places()) }

// Returns the pages on one side of a sheet, in the order of their places. Each place has a run of
// leaves, which goes down through the stack.
pub fn Stack.pages_on(self, number: Size, face: Face) -> List<Placed> {
  require number < @sheet_count()

  filled = (@leaves - number).ceil_div(@sheet_count())
  List.filled_by(filled, place => {
    leaf = place * @sheet_count() + number
    Placed { index: 2 * leaf + Int(face), area: @sheet.area(place, face) }
  })
}
