// Runs the command into a folder that has earlier pages, sheets or files of my own.
import sim
import server/scenarios { CommandResult, check_concurrent, read_file, run_command, write_file }
import ./scenes { planner_text, run_planner, saved, saved_files, saved_pages, saved_six, with_tool }

test "a folder whose path ends in /. gets the pages" with scenarios {
  with_tool(() => {
    expect run_command("week.txt --out pages/.") == CommandResult { stdout: saved_six }
    expect saved("pages/page-002.svg").contains(">January 2027<")
  })
}

test "a shorter planner replaces a longer one, and other files stay" with scenarios {
  with_tool(() => {
    expect run_command("june.txt -o pages").exit_code == 0
    expect saved("pages/page-007.svg").contains("June")
    write_file("pages/cover.svg", "mine")
    expect run_command("week.txt -o pages").exit_code == 0
    expect saved("pages/page-002.svg").contains("January")
    expect read_file("pages/page-007.svg") is none and read_file("pages/page-008.svg") is none
    expect saved("pages/cover.svg") == "mine"
  })
}

test "earlier sheets are replaced, or removed, and the pages are the same either way"
    with scenarios {
  with_tool(() => {
    expect run_command("june-a4.txt -o pages").exit_code == 0
    expect run_command("week-a4.txt -o pages").exit_code == 0
    (pages, sheets) = (saved_pages(), saved("pages/sheets.html"))
    expect sheets.contains("January") and not sheets.contains("June")

    expect run_command("week.txt -o pages") == CommandResult { stdout: saved_six }
    expect read_file("pages/sheets.html") is none and saved_pages() == pages
  })
}

const not_a_page = "isn't a planner page"
const broken_seal = "has been changed or renamed, or is from an older version"

fn stopped_by(name: Str, objection: Str) -> CommandResult {
  CommandResult {
    exit_code: 3,
    stderr: "planner: couldn't save the pages: {name} {objection}, "
      + "so move it or choose another folder\n",
  }
}

test "nothing changes if someone else's file is named like a page" with scenarios {
  with_tool(() => {
    expect run_command("june.txt -o pages").exit_code == 0
    write_file("pages/page-003.svg", "mine")
    expect run_command("week.txt -o pages") == stopped_by("page-003.svg", not_a_page)
    expect saved("pages/page-002.svg").contains("June") and saved("pages/page-003.svg") == "mine"
  })
}

test "a file of mine with a page's name in capitals stops the run too" with scenarios {
  with_tool(() => {
    write_file("pages/Page-003.SVG", "<svg/>\n")
    expect run_planner(planner_text("2027-03-01 to 2027-03-14"))
      == stopped_by("Page-003.SVG", not_a_page)
    expect saved("pages/Page-003.SVG") == "<svg/>\n" and saved_pages().is_empty()
  })
}

test "a page that I've copied, changed or renamed is mine, and nothing changes" with scenarios {
  with_tool(() => {
    expect run_command("june.txt -o pages").exit_code == 0
    page = saved("pages/page-002.svg")
    (name, mine) = each(
      ("page-500.svg", page.replace("</svg>", "<text>My own</text></svg>")),
      ("page-500.svg", page),
      ("page-0002.svg", page),
      ("Page-500.SVG", page),
      ("page-003.svg", page),
      ("page-002.svg", page.replace("June", "Juni")),
      ("page-002.svg", page + "<!-- My own -->"),
      ("page-002.svg", page.cut_text("<!--").0 + ""),  // as it was saved before there were seals
    )
    write_file("pages/{name}", mine)
    before = saved_pages()
    expect run_command("week.txt -o pages") == stopped_by(name, broken_seal)
    expect saved("pages/{name}") == mine and saved_pages() == before
  })
}

test "a sheets.html that no run saved is mine, with a sheet or without, and nothing changes"
    with scenarios {
  with_tool(() => {
    expect run_command("june-a4.txt -o pages").exit_code == 0
    sheets = saved("pages/sheets.html")
    (name, mine, objection) = each(
      ("sheets.html", "<p>My own notes</p>\n", not_a_page),
      ("sheets.html", sheets.replace("June", "Juni"), broken_seal),
      ("sheets.html", saved("pages/page-001.svg"), broken_seal),
      ("Sheets.HTML", sheets, broken_seal),
    )
    write_file("pages/{name}", mine)
    before = saved_pages()
    expect run_command(each("week.txt -o pages", "week-a4.txt -o pages"))
      == stopped_by(name, objection)
    expect saved("pages/{name}") == mine and saved_pages() == before
  })
}

test "a file of mine that appears during a run is never replaced" with scenarios {
  with_tool(() => {
    operation = each(1..=120)
    (run, appeared) = sim.pause_at_file_operation(
      operation,
      1m,
      () => run_command("week.txt -o pages"),
      _ => {
        is_free = read_file("pages/page-006.svg") is none
        if is_free { write_file("pages/page-006.svg", "mine") }
        is_free
      },
    )

    if operation == 120 { expect appeared is none }  // So no operation was left out.
    if appeared == true {
      expect run.exit_code == 3 and saved("pages/page-006.svg") == "mine"
    } else {
      expect run.exit_code == 0
    }
  })
}

test "a page that I change while the ones before it are being removed is kept" with scenarios {
  with_tool(() => {
    expect run_command("june.txt -o pages").exit_code == 0
    operation = each(1..=150)
    (run, changed) = sim.pause_at_file_operation(
      operation,
      1m,
      () => run_command("week.txt -o pages"),
      _ => {
        is_in_time = read_file("pages/page-007.svg") is not none
        if is_in_time { write_file("pages/page-008.svg", "mine") }
        is_in_time
      },
    )

    if operation == 150 { expect changed is none }  // So no operation was left out.
    if changed == true {
      expect run.exit_code == 3 and saved("pages/page-008.svg") == "mine"
    } else {
      expect run.exit_code == 0
    }
  })
}

test "two runs at once leave one whole planner" with scenarios {
  with_tool(() => check_concurrent("week.txt -o pages", "june.txt -o pages"))
}

test "two runs at once leave sheets that match the pages" with scenarios {
  with_tool(() => {
    check_concurrent("week-a4.txt -o pages", each("june.txt -o pages", "june-a4.txt -o pages"))
  })
}

test "whatever fails, two planners are never mixed, and another run mends it" with scenarios {
  with_tool(() => {
    expect run_command("june.txt -o pages").exit_code == 0
    write_file("pages/cover.svg", "mine")
    simulate(() => { _ = run_command("week.txt -o pages") })
    left = saved_pages().values().join("")
    expect not (left.contains("June") and left.contains("January"))

    expect run_command("week.txt -o pages").exit_code == 0
    expect saved("pages/page-005.svg").contains("January")
      and read_file("pages/page-007.svg") is none
    expect saved("pages/cover.svg") == "mine"
  })
}

test "whatever fails, sheets never lie beside another planner's pages" with scenarios {
  with_tool(() => {
    expect run_command("june-a4.txt -o pages").exit_code == 0
    command = each("week.txt -o pages", "week-a4.txt -o pages")
    simulate(() => { _ = run_command(command) })
    sheets = read_file("pages/sheets.html") else ""
    left = sheets + saved_pages().values().join("")
    expect not (left.contains("June") and left.contains("January"))
    if sheets.contains("January") { expect saved_pages().size == 6 }

    expect run_command("week-a4.txt -o pages").exit_code == 0
    expect saved("pages/sheets.html").contains("January")
  })
}
