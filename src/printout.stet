// What a run puts in sheets.html.
import ./book { Book }
import ./page_list { PageRange }
import ./pages
import ./planner { Planner }
import ./reprint
import ./stack { Stack }

pub type Printout = no_sheets | whole(Stack) | reprint(Stack)

// `listed` has the pages to reprint, and is empty if the run isn't a reprint.
pub fn choose(planner: Planner, book: Book, listed: [PageRange]) -> Printout {
  proved require book.pages.size % 2 == 0

  whole = pages.on_sheets(planner, book)
  if not listed.is_empty() {
    return :reprint(reprint.choose(whole, book.page_count(), listed))
  }

  if take whole is some(stack) { :whole(stack) } else { :no_sheets }
}

pub fn Printout.to_html(self, planner: Planner, book: Book) -> Text? {
  match self {
    :no_sheets => none
    :whole(stack) | :reprint(stack) => pages.to_html(planner, book, stack)
  }
}
