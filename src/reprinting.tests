// Runs the command with --reprint: what's on the sheets, what's refused, and then the warnings.
import tasks
import server/scenarios { CommandResult, read_file, remove_file, run_command, write_file }
import ./samples { written }
import ./scenes {
  march, page_file, planner_text, reprint_summary, run_planner, saved, saved_files, saved_pages,
  with_accounts, with_tool,
}
import ./seal

// Returns the numbers of the pages on each side of the saved sheets.
fn printed_sides() -> List<List<Int>> {
  saved("pages/sheets.html").split_text(`<svg class="`).list()[1..].map(side => {
    side.split_text(`id="writing-area-`).list()[1..].filter_map(rest => rest.cut('"').0.to_int())
  })
}

test "a reprint counts its own sheets, and says which pages they hold" with scenarios {
  with_tool(() => {
    (sheet, list, sheets, edge, held) = each(
      ("A4", "21-26", "1 sheet, 3 pages", "short", "21-26"),
      ("A4", "21-26,41,42", "2 sheets, 3 pages", "short", "21-26, 41-42"),
      ("A4", "1-4, 5-132", "22 sheets, 3 pages", "short", "1-132"),
      ("Letter", "1-2,129-132", "2 sheets, 2 pages", "long", "1-2, 129-132"),
      ("A4", "132,22-23,22", "1 sheet, 3 pages", "short", "21-24, 131-132"),
    )
    expect run_planner(with_accounts("sheet: {sheet}"), "--reprint '{list}'")
      == CommandResult { stdout: reprint_summary(132, held, sheets, edge) }
  })
}

test "a reprint has the leaves of the listed pages once each, and the same pages are saved"
    with scenarios {
  with_tool(() => {
    expect run_command("june-a4.txt -o pages").exit_code == 0
    before = saved_pages()
    (list, sides) = each<(Str, List<List<Int>>)>(
      ("3-4,7,8", [[3, 7], [4, 8]]),
      ("3", [[3], [4]]),
      ("8", [[7], [8]]),
      ("4-5", [[3, 5], [4, 6]]),
      ("8,1-2,2,7-8", [[1, 7], [2, 8]]),
      ("7 --reprint 2", [[1, 7], [2, 8]]),
      ("2-7", [[1, 5], [2, 6], [3, 7], [4, 8]]),
    )
    expect run_command("june-a4.txt -o pages --reprint {list}").exit_code == 0
    expect printed_sides() == sides and saved_pages() == before
  })
}

test "a reprint that's refused says why, and nothing is saved or removed" with scenarios {
  with_tool(() => {
    expect run_command("week-a4.txt -o pages").exit_code == 0
    before = saved_files()
    (sheet, list, message) = each(
      ("sheet: A4", "", "expected pages such as 21-26,41,42, but found ''"),
      ("sheet: A4", "-3", "expected pages such as 21-26,41,42, but found '-3'"),
      ("sheet: A4", "0-2", "there's no page 0"),
      ("sheet: A4", "26-21", "the range 26-21 runs backwards"),
      ("sheet: A4", "131-134", "the planner has only 132 pages"),
      ("sheet: A4", "133,1", "the planner has only 132 pages"),
      ("sheet: A4", "1-99999999999999999999", "the planner has only 132 pages"),
      ("", "21-26", "the planner needs a sheet, so add a line such as 'sheet: A4'"),
    )
    expect run_planner(with_accounts(sheet), "--reprint '{list}'")
      == CommandResult { exit_code: 2, stderr: "planner: --reprint: {message}\n" }
    expect saved_files() == before
  })
}

test "a list that isn't understood is refused before the planner file is read" with scenarios {
  with_tool(() => {
    expect run_command("none.txt --out pages --reprint 21,") == CommandResult {
      exit_code: 2,
      stderr: "planner: --reprint: expected pages such as 21-26,41,42, but found '21,'\n",
    }
  })
}

fn count_warning(had: Int, has: Int) -> Text {
  "planner: warning: the planner had {had} pages and now has {has}, so pages may have moved\n"
}

fn changed_warning(pages: Str) -> Text {
  "planner: warning: these pages have changed too, and aren't on the sheets: {pages}\n"
}

// Returns a year on A4 with short calls on 1-5 March, whose names go in that week's list.
fn with_calls(count: Int) -> Text {
  var file = planner_text("2027", "sheet: A4\n")
  for index in 0..count {
    start = 9 * 60 + index / 5 * 30
    times = "{written(start)}-{written(start + 5)}"
    file.add("2027-03-0{index % 5 + 1} | {times} | Call number {index + 1}\n")
  }

  file
}

test "a reprint warns if a week's list has gained or lost a page" with scenarios {
  set_time_limit(120s)
  with_tool(() => {
    expect run_planner(with_calls(20)).stderr == ""
    expect run_planner(with_calls(31), "--reprint 26-27") == CommandResult {
      stdout: reprint_summary(134, "25-28"),
      stderr: count_warning(132, 134) + changed_warning("24, 29-134"),
    }

    expect run_planner(with_calls(20), "--reprint 24-28") == CommandResult {
      stdout: reprint_summary(132, "23-28"),
      stderr: count_warning(134, 132) + changed_warning("29-132"),
    }
  })
}

test "a reprint names the month and the list that still have the old time, once" with scenarios {
  set_time_limit(120s)
  with_tool(() => {
    first = planner_text("2027", "sheet: A4\n2027-03-04 | 10:00-10:05 | Call the bank")
    moved = first.replace("10:00-10:05", "15:00-15:05")
    expect run_planner(first).stderr == ""
    expect run_planner(moved, "--reprint 27")
      == CommandResult { stdout: reprint_summary(132, "27-28"), stderr: changed_warning("25-26") }
    expect run_planner(moved, "--reprint 27")
      == CommandResult { stdout: reprint_summary(132, "27-28") }
  })
}

test "only a reprint into a folder with earlier pages warns of what has changed" with scenarios {
  with_tool(() => {
    expect run_command("june-a4.txt -o pages --reprint 1").stderr == ""
    expect run_command("week-a4.txt -o pages").stderr == ""
    for number in 1..=6 { remove_file(page_file(number)) }
    expect read_file("pages/sheets.html") is not none
    expect run_command("june-a4.txt -o pages --reprint 1").stderr == ""
  })
}

test "the order in which I list the holes doesn't change a page, but moving one does"
    with scenarios {
  with_tool(() => {
    (holes, stderr) = each<(Str, Text)>(("149, 22 mm", ""), ("22, 148 mm", changed_warning("3-6")))
    expect run_planner(planner_text(march, "sheet: A4")).exit_code == 0
    expect run_planner(planner_text(march, "sheet: A4", holes: holes), "--reprint 1").stderr
      == stderr
  })
}

test "each reprint in a row is compared with the one before it" with scenarios {
  with_tool(() => {
    (dates, titled) = ("2027-03-01 to 2027-03-14", "sheet: A4\ntitle: March")
    expect run_planner(planner_text(dates, "sheet: A4"), "--reprint 8 --reprint 3,3")
      == CommandResult { stdout: reprint_summary(8, "3-4, 7-8") }
    expect run_planner(planner_text(dates, titled, holes: "149, 22 mm"), "--reprint 6")
      == CommandResult { stdout: reprint_summary(8, "5-6"), stderr: changed_warning("1") }
    expect run_planner(planner_text(dates, titled, holes: "148, 22 mm"), "--reprint 3-4")
      == CommandResult { stdout: reprint_summary(8, "3-4"), stderr: changed_warning("1-2, 5-8") }
  })
}

test "a page that's in the folder under two names has changed if either differs" with scenarios {
  with_tool(() => {
    expect run_command("week-a4.txt -o pages").exit_code == 0
    page = saved("pages/page-004.svg").cut_text("<!--").0 + ""
    (other, stderr) =
      each<(Text, Text)>((page, ""), (page.replace("January", "June"), changed_warning("4")))
    write_file("pages/page-0004.svg", seal.sealed("page-0004.svg", other))
    expect run_command("week-a4.txt -o pages --reprint 1").stderr == stderr
  })
}

test "of two reprints at once, just the first finds the change" with scenarios {
  with_tool(() => {
    expect run_command("week-a4.txt -o pages").exit_code == 0
    runs = tasks.map([1, 2], _ => run_command("june-a4.txt -o pages --reprint 1"))
    expect runs.map(run => run.stderr).sorted()
      == ["", count_warning(6, 8) + changed_warning("3-8")]
  })
}

type DayInMarch = Int where 1 <= it <= 15
type ShortPageNumber = Int where 1 <= it <= 12
type ListedPage = Int where 1 <= it <= 6

// A planner of 6 to 10 pages, from 1 March.
data ShortPlanner { last_day: DayInMarch, call: DayInMarch? = none, is_titled: Bool = false }

fn ShortPlanner.file(self) -> Text {
  var file = planner_text("2027-03-01 to 2027-03-{@last_day.zero_pad(2)}", "sheet: A4\n")
  if @is_titled { file.add("title: March\n") }
  if @call is some(day) and day <= @last_day {
    file.add("2027-03-{day.zero_pad(2)} | 10:00-10:05 | Call the bank\n")
  }

  file
}

// Writes rising numbers as the warning has them, as in "24, 29-134".
fn as_runs(pages: [Int]) -> Text {
  var text = ""
  for page in pages {
    if not pages.has(page - 1) {
      text.add(if text.is_empty() { "{page}" } else { ", {page}" })
    } else if not pages.has(page + 1) {
      text.add("-{page}")
    }
  }

  text
}

test "a reprint's warnings say just how the folder's pages changed" (
  earlier: ShortPlanner,
  lost: List<ShortPageNumber>,
  now: ShortPlanner,
  listed: ListedPage,
) with scenarios {
  set_time_limit(120s)
  with_tool(() => {
    expect run_planner(earlier.file()).exit_code == 0
    for number in lost {
      if read_file(page_file(number)) is not none { remove_file(page_file(number)) }
    }

    before = saved_pages()
    run = run_planner(now.file(), "--reprint {listed}")
    after = saved_pages()
    var expected = ""
    if before.keys().max() is some(highest) and highest != after.size {
      expected.add(count_warning(highest, after.size))
    }

    printed = printed_sides().flat_map(side => copy side)
    stale =
      after.keys().filter(page => before.get(page) != after.get(page) and not printed.has(page))
    if not before.is_empty() and not stale.is_empty() {
      expected.add(changed_warning(as_runs(stale)))
    }

    expect run.exit_code == 0 and run.stderr == expected
  })
}
