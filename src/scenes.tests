// Helpers for the tests that run the real main on a simulated machine.
import server/scenarios { CommandResult, read_file, run_command, write_file }
import ./main

// The first week of March, which makes six pages.
pub const march = "2027-03-01 to 2027-03-07"

pub const six_holes = "22, 41, 60, 111, 130, 149 mm"

// Returns a planner file. `lines` has any further settings and appointments, from line 5 on.
pub fn planner_text(
  dates: Str,
  lines: Str = "",
  page: Str = "95 x 171 mm",
  holes: Str = "22, 149 mm",
) -> Text {
  "dates: {dates}\npage: {page}\nholes: {holes}\nhole inset: 6 mm\n{lines}"
}

// Returns a year of 132 pages, with an appointment in each month.
pub fn with_accounts(lines: Str) -> Text {
  accounts = "last Friday of each month | 15:00-17:00 | Accounts"
  planner_text("2027", "{accounts}\n{lines}", holes: six_holes)
}

// The machine starts with two planners, each with and without a sheet. week.txt makes six pages
// that say "January", and june.txt makes eight that say "June".
pub fn with_tool(scene: fn()) {
  (one_week, two_weeks) = ("2027-01-04 to 2027-01-10", "2027-06-07 to 2027-06-20")
  scenarios.run(
    main.main,
    autostart: false,
    files: [
      ("week.txt", planner_text(one_week)),
      ("june.txt", planner_text(two_weeks)),
      ("week-a4.txt", planner_text(one_week, "sheet: A4")),
      ("june-a4.txt", planner_text(two_weeks, "sheet: A4")),
    ],
    scene,
  )
}

// Runs any other planner, as p.txt, into the folder pages.
pub fn run_planner(file: Str, options: Str = "") -> CommandResult {
  write_file("p.txt", file)
  run_command("p.txt --out pages {options}")
}

pub fn saved(path: Str) -> Text { read_file(path) else panic("{path} wasn't saved") }

pub fn page_file(number: Int) -> Text { "pages/page-{number.zero_pad(3)}.svg" }

// Returns the folder's pages by their numbers, for a planner of up to 12.
pub fn saved_pages() -> Map<Int, Text> {
  var found = Map<Int, Text>()
  for number in 1..=12 {
    if read_file(page_file(number)) is some(page) { found[number] = page }
  }

  found
}

// Returns those pages and their sheets.
pub fn saved_files() -> (Map<Int, Text>, Text) { (saved_pages(), saved("pages/sheets.html")) }

pub const saved_six = "Saved 6 pages. Print them at actual size, on both sides.\n"

pub fn sheets_summary(page_count: Int, sheets: Str, edge: Str) -> Text {
  "Saved {page_count} pages, and sheets.html with {sheets} to a side.\n"
    + "Print it at actual size, on both sides, turning over on the {edge} edge.\n"
}

pub fn reprint_summary(
  page_count: Int,
  held: Str,
  sheets: Str = "1 sheet, 3 pages",
  edge: Str = "short",
) -> Text {
  sheets_summary(page_count, sheets, edge) + "It holds pages {held}.\n"
}
