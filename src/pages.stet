// Joins the order of the pages to their drawings.
import time { Date }
import ./book { Book }
import ./frame { Frame }
import ./marks { Mark, timetable }
import ./month_pages
import ./paging { PageNumber, side_of }
import ./plain_pages
import ./planner { Planner }
import ./sheets_html
import ./stack { Stack }
import ./svg
import ./week_pages

pub fn plan(planner: Planner) -> Book {
  // Each of my dates has exactly one column on the weekly pages, and no other date has one.
  claim every date: Date {
    book.columns_with(result.pages, planner.range, date)
      == if planner.range.has(date) { 1 } else { 0 }
  }

  claim book.weeks_start_on(result.pages, planner.first_weekday)

  book.plan(
    planner.range,
    planner.first_weekday,
    planner.title,
    week => week_pages.list_unnamed(planner, week).further_pages,
  )
}

pub fn draw(planner: Planner, book: Book, number: PageNumber) -> List<Mark> {
  // A week's page shows the columns that `plan` counts, laid out for the side that it lies on.
  claim if book.pages[number - 1] is :half(:week(week), _) {
    week_pages.shows_week(timetable(result), planner, week, side_of(number))
  }

  // Only spreads have dates and boxes.
  claim if book.pages[number - 1] is not :half(_, _) { timetable(result) == [] }

  frame = Frame(planner.binder, side_of(number))
  var page = match book.page(number) {
    :title(text) => return plain_pages.title(frame, text, planner.range)
    :notes => plain_pages.notes(frame)
    :half(:month(month), side) => month_pages.draw(planner, month, side)
    :half(:week(week), side) => week_pages.draw(planner, week, side)
    :continued(week, lines) => week_pages.draw_continued(planner, week, lines, frame.side)
  }

  page.push(frame.page_number(number))
  page
}

pub fn to_svg(planner: Planner, book: Book, number: PageNumber) -> Text {
  svg.page(planner.binder, side_of(number), draw(planner, book, number))
}

// Returns the sheets that the pages are printed on, if the planner asks for any.
pub fn on_sheets(planner: Planner, book: Book) -> Stack? {
  proved require book.pages.size % 2 == 0

  claim result?.sheet == planner.sheet
  claim if result is some(stack) {
    2 * stack.leaves.size == book.pages.size and every at, leaf in stack.leaves { leaf == at }
  }

  Stack { sheet: try planner.sheet, leaves: paging.all_leaves(book.page_count()) }
}

pub fn to_html(planner: Planner, book: Book, stack: Stack) -> Text {
  sheets_html.document(stack, number => draw(planner, book, number))
}
