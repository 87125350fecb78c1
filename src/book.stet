// The order of the pages.
import time { Date, YearMonth }
import ./binder { Side }
import ./calendar { DateRange, Week, Weekday }
import ./listing { Line }
import ./paging { PageNumber, side_of }

// Two pages that are read together.
pub type Spread = month(YearMonth) | week(Week)

pub type Page =
  | title(Text)
  | notes
  | half(Spread, Side)
  | continued(Week, List<Line>)  // lists what there was no room for on the week's spread

pub type Book { pub readonly pages: List<Page> }
  // Each half of a spread lies on its own side, and the other half faces it.
  claim every index, page in @pages {
    if page is :half(spread, side) {
      side == side_of(index + 1) and match side {
        :left => index + 1 < @pages.size and @pages[index + 1] == :half(spread, :right)
        :right => index > 0 and @pages[index - 1] == :half(spread, :left)
      }
    }
  }

pub fn Book.page_count(self) -> Size { @pages.size }

pub fn Book.page(self, number: PageNumber) -> read Page { @pages[number - 1] }

fn Book.add_single(edit self, take page: Page) {
  require page is not :half(_, _)

  @pages.push(page)
}

// Adds a note page if the next page wouldn't otherwise lie on this side.
fn Book.turn_to(edit self, side: Side) {
  if side_of(@page_count() + 1) != side { @add_single(:notes) }
}

fn Book.add_spread(edit self, spread: Spread) {
  @turn_to(:left)
  @pages.push(:half(spread, :left))
  @pages.push(:half(spread, :right))
}

spec fn has_column_for(page: Page, day: Int) -> Bool {
  page is :half(:week(week), side) and calendar.is_on_side(day, week, side)
}

spec fn pages_with(pages: [Page], day: Int) -> Int {
  pages.count(page => has_column_for(page, day))
}

// Counts the columns that a date has on the weekly pages.
pub spec fn columns_with(pages: [Page], range: DateRange, date: Date) -> Int {
  pages.sum(page => columns_on(page, range, date))
}

spec fn columns_on(page: Page, range: DateRange, date: Date) -> Int {
  :half(:week(week), side) = page else return 0
  week.columns(side, range).count(column => column.date == date)
}

proof fn a_page_has_one_column(pages: [Page], range: DateRange, date: Date) {
  claim columns_with(pages, range, date)
    == if range.has(date) { pages_with(pages, date.day_number()) } else { 0 }
}

spec fn starts_on(week: Week, weekday: Weekday) -> Bool {
  (week.start + 3).floor_mod(7) == Int(weekday)
}

pub spec fn weeks_start_on(pages: [Page], weekday: Weekday) -> Bool {
  every page in pages {
    if page is :half(:week(week), _) { starts_on(week, weekday) }
  }
}

fn Book.add_week(edit self, week: Week, months: [YearMonth], further_pages: [List<Line>]) {
  claim every day: Int {
    pages_with(@pages, day)
      == pages_with(old @pages, day) + if week.start <= day < week.start + 7 { 1 } else { 0 }
  }

  claim every weekday: Weekday {
    if weeks_start_on(old @pages, weekday) and starts_on(week, weekday) {
      weeks_start_on(@pages, weekday)
    }
  }

  for month in months { @add_spread(:month(month)) }

  @add_spread(:week(week))
  spec with_week = @pages
  for lines in further_pages {
    invariant every day: Int { pages_with(@pages, day) == pages_with(with_week, day) }

    @add_single(:continued(week, lines))
  }
}

// Puts the pages in order. A month's spread comes just before the first week that has one of its
// dates. `further_pages` returns the lines of each page that has to follow a week.
pub fn plan(
  range: DateRange,
  first_weekday: Weekday,
  title: Text?,
  further_pages: fn(Week) -> List<List<Line>>,
) -> Book {
  claim every day: Int {
    if range.first.day_number() <= day <= range.last.day_number() {
      pages_with(result.pages, day) == 1
    }
  }

  claim every date: Date {
    columns_with(result.pages, range, date) == if range.has(date) { 1 } else { 0 }
  }

  claim weeks_start_on(result.pages, first_weekday)
  claim result.pages.size % 2 == 0

  var book = Book { pages: [] }
  if title is some(text) { book.add_single(:title(text)) }

  first_week = calendar.week_of(range.first, first_weekday)
  var week = first_week
  while week.start <= range.last.day_number() {
    invariant every day: Int {
      pages_with(book.pages, day) == if first_week.start <= day < week.start { 1 } else { 0 }
    }

    invariant starts_on(week, first_weekday) and weeks_start_on(book.pages, first_weekday)

    book.add_week(week, months_begun(week, range), further_pages(week))
    week = Week { start: week.start + 7 }
  }

  book.turn_to(:right)  // The last leaf has a back too.
  prove every date: Date {
    columns_with(book.pages, range, date) == if range.has(date) { 1 } else { 0 }
  } by {
    a_page_has_one_column(book.pages, range, date)
  }

  book
}

// Returns the months whose first date in the range is in this week.
fn months_begun(week: Week, range: DateRange) -> List<YearMonth> {
  week.dates(range)
    .filter(date => date == range.first or date.day == 1)
    .map(date => date.year_month())
}
