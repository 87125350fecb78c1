import ./samples { dates }

fn outline(book: Book) -> Text {
  book.pages
    .map(page => match page {
      :title(_) => "title"
      :continued(_, _) => "list"
      :notes => "notes"
      :half(:month(month), side) => "{month} {side.name}"
      :half(:week(week), side) => "W{week.number() else 0} {side.name}"
    })
    .join(", ")
}

test "note pages keep the first spread whole and finish the last leaf" {
  expect outline(plan(dates("2027-01-06", "2027-01-06"), :monday, none, _ => []))
    == "notes, 2027-01 left, 2027-01 right, W1 left, W1 right, notes"
}

test "a title page takes the place of the first note page" {
  expect outline(plan(dates("2027-01-06", "2027-01-06"), :monday, "Ada", _ => []))
    == "title, 2027-01 left, 2027-01 right, W1 left, W1 right, notes"
}

test "a week in two months comes once, after both" {
  expect outline(plan(dates("2027-03-31", "2027-04-05"), :monday, none, _ => []))
    == "notes, 2027-03 left, 2027-03 right, 2027-04 left, 2027-04 right, "
      + "W13 left, W13 right, W14 left, W14 right, notes"
}

test "a year has each month once, in order" {
  pages = plan(dates("2027-01-01", "2027-12-31"), each(Weekday.all), none, _ => []).pages
  months =
    pages.filter_map(page => if page is :half(:month(month), :left) { month.month } else { none })
  expect months == [1, 2, 3, 4, 5, 6, 7, 8, 9, 10, 11, 12]
  expect pages.size == 1 + 2 * 12 + 2 * 53 + 1
}

test "a note page follows an odd number of further pages" {
  two_weeks = dates("2027-01-04", "2027-01-17")
  expect outline(plan(two_weeks, :monday, "Ada", _ => [[]]))
    == "title, 2027-01 left, 2027-01 right, W1 left, W1 right, list, notes, W2 left, W2 right, list"
  expect outline(plan(two_weeks, :monday, "Ada", _ => [[], []])).contains("list, list, W2 left")
}
