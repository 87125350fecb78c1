// These tests run the real main on a simulated machine.
import tasks
import server/scenarios { CommandResult, read_file, remove_file, run_command, write_file }
import ./samples { written }
import ./scenes {
  march, page_file, planner_text, reprint_summary, run_planner, saved, saved_files, saved_pages,
  saved_six, sheets_summary, six_holes, with_accounts, with_tool,
}
import ./seal

test "the pages are saved with their numbers" with scenarios {
  with_tool(() => {
    expect run_command("week.txt --out pages") == CommandResult { stdout: saved_six }
    expect saved("pages/page-001.svg").contains(">Notes<")
    expect saved("pages/page-002.svg").contains(">January 2027<")
    expect saved("pages/page-004.svg").contains(">Monday<")
    expect saved("pages/page-005.svg").contains(">Sunday<")
    expect saved("pages/page-006.svg").contains(">6</text>")
    expect read_file("pages/page-007.svg") is none
  })
}

test "each failure has its message and exit code" with scenarios {
  with_tool(() => {
    write_file("bad.txt", planner_text("2027-02-30"))
    expect run_command("bad.txt -o pages") == CommandResult {
      exit_code: 1,
      stderr: "planner: bad.txt:1: expected a real date, written like 2027-03-05, but found '2027-02-30'\n",
    }

    expect run_command("none.txt -o pages")
      == CommandResult { exit_code: 2, stderr: "planner: none.txt: no such file or folder\n" }
    expect run_command("week.txt").exit_code == 2
    expect run_command("week.txt -o bad.txt").exit_code == 3
    expect read_file("pages/page-001.svg") is none
  })
}

test "a comma between two digits of the holes is refused, and nothing changes" with scenarios {
  with_tool(() => {
    expect run_command("june.txt -o pages").exit_code == 0
    before = saved_pages()
    holes = each("22,5, 41,5 mm", "22,41,60 mm", "2.2, 4.1, 11,1, 13 cm")
    expect run_planner(planner_text(march, holes: holes)) == CommandResult {
      exit_code: 1,
      stderr: "planner: p.txt:3: expected a point for decimals and a space after each comma, "
        + "but found '{holes}'\n",
    }

    expect saved_pages() == before
  })
}

test "other commas are read as usual" with scenarios {
  with_tool(() => {
    class = "every Mon,Wed except 2027-03-01,2027-03-08 | 9:00-10:00 | Class"
    expect run_planner(planner_text(march, class, holes: "22.5, 41.5 , 44 mm"))
      == CommandResult { stdout: saved_six }
    expect saved("pages/page-004.svg").count(">Class<") == 1
  })
}

test "overnight appointments are saved with their real times, on the last date too" with scenarios {
  with_tool(() => {
    lines = """
      2027-03-02 | 20:00-0:30 | Gig
      2027-03-04 | 23:50-0:05 | Meter reading
      2027-03-07 | 22:00-6:00 | Night shift
      """
    expect run_planner(planner_text(march, lines, holes: six_holes))
      == CommandResult { stdout: saved_six }
    pages = saved_pages().values().join("")
    for label in ["20:00–0:30", "Thu 23:50–0:05", "Fri until 0:05", "22:00–6:00"] {
      expect pages.contains(">{label}<")
    }

    expect pages.contains(">20:00 Gig<") and pages.contains(">–0:30 Gig<")
    expect not pages.contains("24:00")
      and not pages.contains(">0:00")
      and not pages.contains(" 0:00")
  })
}

test "with a sheet, it says how many there are and how to turn them over" with scenarios {
  with_tool(() => {
    (file, pages, sheets, edge) = each(
      (with_accounts("sheet: A4"), 132, "22 sheets, 3 pages", "short"),
      (
        planner_text("2027", "sheet: a4", "81 x 120 mm", "12.5, 31.5, 50.5, 69.5, 88.5, 107.5 mm"),
        132,
        "17 sheets, 4 pages",
        "long",
      ),
      (
        planner_text(march, "sheet: Letter", "5.5 x 8.5 in", "1.5, 4.25, 7 in"),
        6,
        "2 sheets, 2 pages",
        "short",
      ),
      (
        planner_text(march, "sheet: A4\nmargin: 4.9 mm", "148 x 210 mm", "65, 145 mm"),
        6,
        "3 sheets, 1 page",
        "long",
      ),
      (
        planner_text(march, "sheet: 29.7 x 21 cm\nprinter margin: 11 mm", holes: six_holes),
        6,
        "1 sheet, 3 pages",
        "short",
      ),
      (
        planner_text(march, "sheet: 29.7 x 21 cm\nprinter margin: 11.1 mm", holes: six_holes),
        6,
        "2 sheets, 2 pages",
        "long",
      ),
      (planner_text(march, "sheet: A3", holes: six_holes), 6, "1 sheet, 6 pages", "long"),
    )
    expect run_planner(file) == CommandResult { stdout: sheets_summary(pages, sheets, edge) }
    expect saved("pages/sheets.html").count(`class="paper"`) == pages
  })
}

test "if no page fits, nothing is saved or removed" with scenarios {
  with_tool(() => {
    expect run_command("june-a4.txt -o pages").exit_code == 0
    before = saved_files()
    file = planner_text(march, "sheet: Letter", "210 x 297 mm", "108.5, 188.5 mm")
    expect run_planner(file) == CommandResult {
      exit_code: 1,
      stderr: "planner: p.txt:5: the page doesn't fit: it's 210 x 297 mm, and a sheet of "
        + "215.9 x 279.4 mm with a printer margin of 5 mm has room for 215.9 x 279.4 mm\n",
    }

    expect saved_files() == before
  })
}

// Returns the numbers of the pages on each side of the saved sheets.
fn printed_sides() -> List<List<Int>> {
  saved("pages/sheets.html").split_text(`<svg class="`).list()[1..].map(side => {
    side.split_text(`id="writing-area-`).list()[1..].filter_map(rest => rest.cut('"').0.to_int())
  })
}

test "a reprint counts its own sheets, and says which pages they hold" with scenarios {
  with_tool(() => {
    (sheet, list, sheets, edge, held) = each(
      ("A4", "21-26", "1 sheet, 3 pages", "short", "21-26"),
      ("A4", "21-26,41,42", "2 sheets, 3 pages", "short", "21-26, 41-42"),
      ("A4", "1-4, 5-132", "22 sheets, 3 pages", "short", "1-132"),
      ("Letter", "1-2,129-132", "2 sheets, 2 pages", "long", "1-2, 129-132"),
      ("A4", "132,22-23,22", "1 sheet, 3 pages", "short", "21-24, 131-132"),
    )
    expect run_planner(with_accounts("sheet: {sheet}"), "--reprint '{list}'")
      == CommandResult { stdout: reprint_summary(132, held, sheets, edge) }
  })
}

test "a reprint has the leaves of the listed pages once each, and the same pages are saved"
    with scenarios {
  with_tool(() => {
    expect run_command("june-a4.txt -o pages").exit_code == 0
    before = saved_pages()
    (list, sides) = each<(Str, List<List<Int>>)>(
      ("3-4,7,8", [[3, 7], [4, 8]]),
      ("3", [[3], [4]]),
      ("8", [[7], [8]]),
      ("4-5", [[3, 5], [4, 6]]),
      ("8,1-2,2,7-8", [[1, 7], [2, 8]]),
      ("7 --reprint 2", [[1, 7], [2, 8]]),
      ("2-7", [[1, 5], [2, 6], [3, 7], [4, 8]]),
    )
    expect run_command("june-a4.txt -o pages --reprint {list}").exit_code == 0
    expect printed_sides() == sides and saved_pages() == before
  })
}

test "a reprint that's refused says why, and nothing is saved or removed" with scenarios {
  with_tool(() => {
    expect run_command("week-a4.txt -o pages").exit_code == 0
    before = saved_files()
    (sheet, list, message) = each(
      ("sheet: A4", "", "expected pages such as 21-26,41,42, but found ''"),
      ("sheet: A4", "-3", "expected pages such as 21-26,41,42, but found '-3'"),
      ("sheet: A4", "0-2", "there's no page 0"),
      ("sheet: A4", "26-21", "the range 26-21 runs backwards"),
      ("sheet: A4", "131-134", "the planner has only 132 pages"),
      ("sheet: A4", "133,1", "the planner has only 132 pages"),
      ("sheet: A4", "1-99999999999999999999", "the planner has only 132 pages"),
      ("", "21-26", "the planner needs a sheet, so add a line such as 'sheet: A4'"),
    )
    expect run_planner(with_accounts(sheet), "--reprint '{list}'")
      == CommandResult { exit_code: 2, stderr: "planner: --reprint: {message}\n" }
    expect saved_files() == before
  })
}

// Returns a year on A4 with short calls on 1-5 March, whose names go in that week's list.
fn with_calls(count: Int) -> Text {
  var file = planner_text("2027", "sheet: A4\n")
  for index in 0..count {
    start = 9 * 60 + index / 5 * 30
    times = "{written(start)}-{written(start + 5)}"
    file.add("2027-03-0{index % 5 + 1} | {times} | Call number {index + 1}\n")
  }

  file
}

fn count_warning(had: Int, has: Int) -> Text {
  "planner: warning: the planner had {had} pages and now has {has}, so pages may have moved\n"
}

fn changed_warning(pages: Str) -> Text {
  "planner: warning: these pages have changed too, and aren't on the sheets: {pages}\n"
}

test "a reprint warns if a week's list has gained or lost a page" with scenarios {
  set_time_limit(120s)
  with_tool(() => {
    expect run_planner(with_calls(20)).stderr == ""
    expect run_planner(with_calls(31), "--reprint 26-27") == CommandResult {
      stdout: reprint_summary(134, "25-28"),
      stderr: count_warning(132, 134) + changed_warning("24, 29-134"),
    }

    expect run_planner(with_calls(20), "--reprint 24-28") == CommandResult {
      stdout: reprint_summary(132, "23-28"),
      stderr: count_warning(134, 132) + changed_warning("29-132"),
    }
  })
}

test "a reprint names the month and the list that still have the old time, once" with scenarios {
  set_time_limit(120s)
  with_tool(() => {
    moved = planner_text("2027", "sheet: A4\n2027-03-04 | 15:00-15:05 | Call the bank")
    expect run_planner(
      planner_text("2027", "sheet: A4\n2027-03-04 | 10:00-10:05 | Call the bank")
    ).stderr == ""
    expect run_planner(moved, "--reprint 27")
      == CommandResult { stdout: reprint_summary(132, "27-28"), stderr: changed_warning("25-26") }
    expect run_planner(moved, "--reprint 27")
      == CommandResult { stdout: reprint_summary(132, "27-28") }
  })
}

type DayInMarch = Int where 1 <= it <= 15
type ShortPageNumber = Int where 1 <= it <= 12
type ListedPage = Int where 1 <= it <= 6

// A planner of 6 to 10 pages, from 1 March.
data ShortPlanner { last_day: DayInMarch, call: DayInMarch? = none, is_titled: Bool = false }

fn ShortPlanner.file(self) -> Text {
  var file = planner_text("2027-03-01 to 2027-03-{@last_day.zero_pad(2)}", "sheet: A4\n")
  if @is_titled { file.add("title: March\n") }
  if @call is some(day) and day <= @last_day {
    file.add("2027-03-{day.zero_pad(2)} | 10:00-10:05 | Call the bank\n")
  }

  file
}

// Writes rising numbers as the warning has them, as in "24, 29-134".
fn as_runs(pages: [Int]) -> Text {
  var text = ""
  for page in pages {
    if not pages.has(page - 1) {
      text.add(if text.is_empty() { "{page}" } else { ", {page}" })
    } else if not pages.has(page + 1) {
      text.add("-{page}")
    }
  }

  text
}

test "a reprint's warnings say just how the folder's pages changed" (
  earlier: ShortPlanner,
  lost: List<ShortPageNumber>,
  now: ShortPlanner,
  listed: ListedPage,
) with scenarios {
  set_time_limit(120s)
  with_tool(() => {
    expect run_planner(earlier.file()).exit_code == 0
    for number in lost {
      if read_file(page_file(number)) is not none { remove_file(page_file(number)) }
    }

    before = saved_pages()
    run = run_planner(now.file(), "--reprint {listed}")
    after = saved_pages()
    var expected = ""
    if before.keys().max() is some(highest) and highest != after.size {
      expected.add(count_warning(highest, after.size))
    }

    printed = printed_sides().flat_map(side => copy side)
    stale =
      after.keys().filter(page => before.get(page) != after.get(page) and not printed.has(page))
    if not before.is_empty() and not stale.is_empty() {
      expected.add(changed_warning(as_runs(stale)))
    }

    expect run.exit_code == 0 and run.stderr == expected
  })
}

test "the order in which I list the holes doesn't change a page, but moving one does"
    with scenarios {
  with_tool(() => {
    (holes, stderr) = each<(Str, Text)>(("149, 22 mm", ""), ("22, 148 mm", changed_warning("3-6")))
    expect run_planner(planner_text(march, "sheet: A4")).exit_code == 0
    expect run_planner(planner_text(march, "sheet: A4", holes: holes), "--reprint 1").stderr
      == stderr
  })
}

test "a page that's in the folder under two names has changed if either differs" with scenarios {
  with_tool(() => {
    expect run_command("week-a4.txt -o pages").exit_code == 0
    page = saved("pages/page-004.svg").cut_text("<!--").0 + ""
    (other, stderr) =
      each<(Text, Text)>((page, ""), (page.replace("January", "June"), changed_warning("4")))
    write_file("pages/page-0004.svg", seal.sealed("page-0004.svg", other))
    expect run_command("week-a4.txt -o pages --reprint 1").stderr == stderr
  })
}

test "of two reprints at once, just the first finds the change" with scenarios {
  with_tool(() => {
    expect run_command("week-a4.txt -o pages").exit_code == 0
    runs = tasks.map([1, 2], _ => run_command("june-a4.txt -o pages --reprint 1"))
    expect runs.map(run => run.stderr).sorted()
      == ["", count_warning(6, 8) + changed_warning("3-8")]
  })
}

test "there's no such warning without --reprint, or without earlier pages" with scenarios {
  with_tool(() => {
    expect run_command("june-a4.txt -o pages --reprint 1").stderr == ""
    expect run_command("week-a4.txt -o pages").stderr == ""
    for number in 1..=6 { remove_file(page_file(number)) }
    expect read_file("pages/sheets.html") is not none
    expect run_command("june-a4.txt -o pages --reprint 1").stderr == ""
  })
}

// DejaVu Sans draws this name 22.6 mm long, or 19.2 mm at the smaller size. Its box is 18.4 mm wide
// and 28.3 mm tall.
test "an Armenian name that's too long for its box's width is turned to fit" with scenarios {
  with_tool(() => {
    lines = """
      2027-03-05 | 10:00-12:00 | Աշխատատախտակ
      2027-03-06 | 10:00-12:00 | Market
      2027-03-07 | 10:00-12:00 | Աշխատատախտակ
      """
    expect run_planner(planner_text(march, lines)) == CommandResult { stdout: saved_six }
    names = saved("pages/page-005.svg").lines().filter(line => line.contains(">Աշխատատախտակ<"))
    expect names.size == 2 and names.all(line => line.contains("rotate(-90"))
  })
}
