// Runs the real main on a simulated machine: what it saves and says for a planner file, and which
// files it refuses. Its other tests are in saving.tests, warnings.tests and reprinting.tests, and
// the helpers for all four are in scenes.tests.
import server/scenarios { CommandResult, read_file, run_command, write_file }
import ./scenes {
  march, planner_text, run_planner, saved, saved_files, saved_pages, saved_six, sheets_summary,
  six_holes, with_accounts, with_tool,
}

test "the pages are saved with their numbers" with scenarios {
  with_tool(() => {
    expect run_command("week.txt --out pages") == CommandResult { stdout: saved_six }
    expect saved("pages/page-001.svg").contains(">Notes<")
    expect saved("pages/page-002.svg").contains(">January 2027<")
    expect saved("pages/page-004.svg").contains(">Monday<")
    expect saved("pages/page-005.svg").contains(">Sunday<")
    expect saved("pages/page-006.svg").contains(">6</text>")
    expect read_file("pages/page-007.svg") is none
  })
}

test "Monday to Sunday takes two spreads if the week starts on Sunday" with scenarios {
  with_tool(() => {
    expect run_planner(planner_text(march, "week starts: Sunday"))
      == CommandResult { stdout: "Saved 8 pages. Print them at actual size, on both sides.\n" }
  })
}

test "overnight appointments are saved with their real times, on the last date too" with scenarios {
  with_tool(() => {
    lines = """
      2027-03-02 | 20:00-0:30 | Gig
      2027-03-04 | 23:50-0:05 | Meter reading
      2027-03-07 | 22:00-6:00 | Night shift
      """
    expect run_planner(planner_text(march, lines, holes: six_holes))
      == CommandResult { stdout: saved_six }
    pages = saved_pages().values().join("")
    for label in ["20:00–0:30", "Thu 23:50–0:05", "Fri until 0:05", "22:00–6:00"] {
      expect pages.contains(">{label}<")
    }

    expect pages.contains(">20:00 Gig<") and pages.contains(">–0:30 Gig<")
    expect not pages.contains("24:00")
      and not pages.contains(">0:00")
      and not pages.contains(" 0:00")
  })
}

// DejaVu Sans draws this name 22.6 mm long, or 19.2 mm at the smaller size. Its box is 18.4 mm wide
// and 28.3 mm tall.
test "an Armenian name that's too long for its box's width is turned to fit" with scenarios {
  with_tool(() => {
    lines = """
      2027-03-05 | 10:00-12:00 | Աշխատատախտակ
      2027-03-06 | 10:00-12:00 | Market
      2027-03-07 | 10:00-12:00 | Աշխատատախտակ
      """
    expect run_planner(planner_text(march, lines)) == CommandResult { stdout: saved_six }
    names = saved("pages/page-005.svg").lines().filter(line => line.contains(">Աշխատատախտակ<"))
    expect names.size == 2 and names.all(line => line.contains("rotate(-90"))
  })
}

test "a run with a sheet says how many sheets there are, and how to turn them over" with scenarios {
  with_tool(() => {
    (file, pages, sheets, edge) = each(
      (with_accounts("sheet: A4"), 132, "22 sheets, 3 pages", "short"),
      (
        planner_text("2027", "sheet: a4", "81 x 120 mm", "12.5, 31.5, 50.5, 69.5, 88.5, 107.5 mm"),
        132,
        "17 sheets, 4 pages",
        "long",
      ),
      (
        planner_text(march, "sheet: Letter", "5.5 x 8.5 in", "1.5, 4.25, 7 in"),
        6,
        "2 sheets, 2 pages",
        "short",
      ),
      (
        planner_text(march, "sheet: A4\nmargin: 4.9 mm", "148 x 210 mm", "65, 145 mm"),
        6,
        "3 sheets, 1 page",
        "long",
      ),
      (
        planner_text(march, "sheet: 29.7 x 21 cm\nprinter margin: 11 mm", holes: six_holes),
        6,
        "1 sheet, 3 pages",
        "short",
      ),
      (
        planner_text(march, "sheet: 29.7 x 21 cm\nprinter margin: 11.1 mm", holes: six_holes),
        6,
        "2 sheets, 2 pages",
        "long",
      ),
      (planner_text(march, "sheet: A3", holes: six_holes), 6, "1 sheet, 6 pages", "long"),
    )
    expect run_planner(file) == CommandResult { stdout: sheets_summary(pages, sheets, edge) }
    expect saved("pages/sheets.html").count(`class="paper"`) == pages
  })
}

test "commas that divide holes, weekdays or dates are read as a list" with scenarios {
  with_tool(() => {
    class = "every Mon,Wed except 2027-03-01,2027-03-08 | 9:00-10:00 | Class"
    expect run_planner(planner_text(march, class, holes: "22.5, 41.5 , 44 mm"))
      == CommandResult { stdout: saved_six }
    expect saved("pages/page-004.svg").count(">Class<") == 1
  })
}

test "a comma between two digits of the holes is refused, and nothing changes" with scenarios {
  with_tool(() => {
    expect run_command("june.txt -o pages").exit_code == 0
    before = saved_pages()
    holes = each("22,5, 41,5 mm", "22,41,60 mm", "2.2, 4.1, 11,1, 13 cm")
    expect run_planner(planner_text(march, holes: holes)) == CommandResult {
      exit_code: 1,
      stderr: "planner: p.txt:3: expected a point for decimals and a space after each comma, "
        + "but found '{holes}'\n",
    }

    expect saved_pages() == before
  })
}

test "a hole that breaks the page's edge is refused" with scenarios {
  with_tool(() => {
    expect run_planner(planner_text("2027-03-01 to 2027-03-14", holes: "22, 169 mm"))
      == CommandResult {
        exit_code: 1,
        stderr: "planner: p.txt:3: the hole at 169 mm doesn't fit on a page that's 171 mm tall\n",
      }
  })
}

test "if no page fits on the sheet, nothing is saved or removed" with scenarios {
  with_tool(() => {
    expect run_command("june-a4.txt -o pages").exit_code == 0
    before = saved_files()
    file = planner_text(march, "sheet: Letter", "210 x 297 mm", "108.5, 188.5 mm")
    expect run_planner(file) == CommandResult {
      exit_code: 1,
      stderr: "planner: p.txt:5: the page doesn't fit: it's 210 x 297 mm, and a sheet of "
        + "215.9 x 279.4 mm with a printer margin of 5 mm has room for 215.9 x 279.4 mm\n",
    }

    expect saved_files() == before
  })
}

test "each failure has its message and exit code" with scenarios {
  with_tool(() => {
    write_file("bad.txt", planner_text("2027-02-30"))
    expect run_command("bad.txt -o pages") == CommandResult {
      exit_code: 1,
      stderr: "planner: bad.txt:1: expected a real date, written like 2027-03-05, but found '2027-02-30'\n",
    }

    expect run_command("none.txt -o pages")
      == CommandResult { exit_code: 2, stderr: "planner: none.txt: no such file or folder\n" }
    expect run_command("week.txt").exit_code == 2
    expect run_command("week.txt -o bad.txt").exit_code == 3
    expect read_file("pages/page-001.svg") is none
  })
}
