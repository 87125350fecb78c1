// Runs the command on appointments that may be slips. reprinting.tests has the other warnings.
import server/scenarios { CommandResult }
import ./samples { MinuteOfDay, written }
import ./scenes {
  march, planner_text, run_planner, saved, saved_six, sheets_summary, six_holes, with_tool,
}

fn unused_warning(title: Str) -> Text {
  "planner: warning: '{title}' isn't on any of the planner's dates\n"
}

fn long_day_warning(title: Str, start: Str, end: Str) -> Text {
  "planner: warning: '{title}' runs from {start} to {end} the next day; "
    + "times are on a 24-hour clock\n"
}

fn skip_warning(title: Str, day: Int) -> Text {
  "planner: warning: '{title}' skips months with no day {day}; 'last day' doesn't\n"
}

test "an appointment that's never drawn gets a warning" with scenarios {
  with_tool(() => {
    lines = """
      2026-01-04 | 9:00-10:00 | Wrong year
      2027-01-03 | 22:00-6:00 | Night shift
      """
    found = run_planner(planner_text("2027-01-04", lines))
    expect found.exit_code == 0
    expect found.stderr == unused_warning("Wrong year")
  })
}

test "an overnight appointment starts on each of its dates, so two dates are two nights"
    with scenarios {
  with_tool(() => {
    lines = """
      2027-03-05 to 2027-03-06 | 22:00-6:00 | Two nights
      2027-03-05 | 22:00-6:00 | One night
      """
    expect run_planner(planner_text("2027-03-07", lines))
      == CommandResult { stdout: saved_six, stderr: unused_warning("One night") }
    sunday = saved("pages/page-005.svg")
    expect sunday.contains(">Two nights<") and sunday.contains(">until 6:00<")
  })
}

test "what starts before 13:00 and ends the next day gets a warning" with scenarios {
  with_tool(() => {
    (lines, stderr) = each(
      ("every weekday | 12:30-1:30 | Lunch", long_day_warning("Lunch", "12:30", "1:30")),
      ("2027-03-02 | 09:00-05:00 | Office", long_day_warning("Office", "9:00", "5:00")),
      (
        """
          2027-03-01 | 13:00-1:00 | Fair
          2027-03-03 | 12:00-0:00 | Wedding
          2027-03-05 | 12:59-0:01 | On call
          """,
        long_day_warning("On call", "12:59", "0:01"),
      ),
    )
    expect run_planner(planner_text(march, lines, holes: six_holes))
      == CommandResult { stdout: saved_six, stderr }
  })
}

test "each line that may be on a 12-hour clock gets a warning, in order and first of all"
    with scenarios {
  with_tool(() => {
    lines = """
      2026-03-01 | 9:00-10:00 | Wrong year
      2027-03-05 | 12:30-1:30 | Lunch
      2026-03-02 | 9:00-5:00 | Both
      2027-03-05 | 12:30-1:30 | Lunch
      """
    expect run_planner(planner_text(march, lines, holes: six_holes)) == CommandResult {
      stdout: saved_six,
      stderr: long_day_warning("Lunch", "12:30", "1:30")
        + long_day_warning("Both", "9:00", "5:00")
        + long_day_warning("Lunch", "12:30", "1:30")
        + unused_warning("Wrong year")
        + unused_warning("Both"),
    }
  })
}

type MinuteOfHour = Int where 0 <= it < 60

// Returns the warnings for appointments at these times, which are named by their positions.
fn warnings_for(times: [(Int, Int)]) -> Text {
  var lines = ""
  for index, (start, end) in times {
    lines.add("2027-03-02 | {written(start)}-{written(end)} | n{index}\n")
  }

  found = run_planner(planner_text(march, lines, holes: six_holes))
  expect found.exit_code == 0
  found.stderr
}

test "no afternoon's end on a 12-hour clock makes a night of it unannounced" (
  past_start: MinuteOfHour,
  past_end: MinuteOfHour,
) with scenarios {
  var times = List<(Int, Int)>(), expected = ""
  for start_hour in 2..=12 {
    for end_hour in 1..start_hour {
      (start, end) = (start_hour * 60 + past_start, end_hour * 60 + past_end)
      expected.add(long_day_warning("n{times.size}", written(start), written(end)))
      times.push((start, end))
    }
  }

  with_tool(() => { expect warnings_for(times) == expected })
}

test "at any times, just what starts before 13:00 and passes midnight gets a warning" (
  drawn: List<(MinuteOfDay, MinuteOfDay)>,
) with scenarios {
  var times = List<(Int, Int)>(), expected = ""
  for (start, length) in drawn {
    if length == 0 { continue }  // That's refused.

    end = (start + length) % (24 * 60)
    if start < 13 * 60 and start + length > 24 * 60 {
      expected.add(long_day_warning("n{times.size}", written(start), written(end)))
    }

    times.push((start, end))
  }

  with_tool(() => { expect warnings_for(times) == expected })
}

test "a numbered day that skips a month gets a warning, after those about the clock"
    with scenarios {
  with_tool(() => {
    lines = """
      day 31 of each month | all day | Rent
      day 30 of each month except 2027-02-28 | all day | Gas
      day 29 of each month from 2027-03-01 | all day | Water
      fifth Friday of each month | 9:00-10:00 | Club
      day 31 of Jan and Jul | all day | Tax
      every 29 February | all day | Leap day
      day 30 of each month until 2027-02-28 | 12:30-1:30 | Lunch
      """
    expect run_planner(planner_text("2027", "sheet: A4\n{lines}")) == CommandResult {
      stdout: sheets_summary(132, "22 sheets, 3 pages", "short"),
      stderr: long_day_warning("Lunch", "12:30", "1:30")
        + skip_warning("Rent", 31)
        + skip_warning("Leap day", 29)
        + skip_warning("Lunch", 30)
        + unused_warning("Leap day"),
    }
  })
}
