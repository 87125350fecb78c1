// Words a run's warnings, its summary and its failures, for main to print.
import ./appointments
import ./changes { Changes }
import ./clock { clock_time }
import ./folder { ForeignFile }
import ./page_list
import ./planner { Planner }
import ./planner_file { Invalid }
import ./printout { Printout }
import ./reprint
import ./stack { Stack }

pub fn appointment_warnings(planner: Planner) -> List<Text> {
  var warnings = List<Text>()
  for appointment in planner.appointments {
    (start, end) = appointment.timing.doubtful_times() else continue
    warnings.push(
      "'{appointment.title}' runs from {clock_time(start)} to {clock_time(end)} the next day; "
        + "times are on a 24-hour clock"
    )
  }

  for appointment in planner.appointments {
    day = appointment.schedule.skipped_day(planner.range) else continue
    warnings.push("'{appointment.title}' skips months with no day {day}; 'last day' doesn't")
  }

  for title in appointments.unused(planner.appointments, planner.range) {
    warnings.push("'{title}' isn't on any of the planner's dates")
  }

  warnings
}

// Says how the binder may still be out of date after a reprint. Any other run has no such warnings.
pub fn reprint_warnings(sheets: Printout, changes: Changes) -> List<Text> {
  :reprint(stack) = sheets else return []
  var warnings = List<Text>()
  if changes.other_count() is some(had) {
    warnings.push(
      "the planner had {had} pages and now has {changes.saved.size}, so pages may have moved"
    )
  }

  left_out = changes.left_out(stack)
  if not left_out.is_empty() {
    warnings.push(
      "these pages have changed too, and aren't on the sheets: {page_list.written(left_out)}"
    )
  }

  warnings
}

// Returns the lines that say what was saved, and how to print it.
pub fn summary(page_count: Int, sheets: Printout) -> Text {
  match sheets {
    :no_sheets => "Saved {page_count} pages. Print them at actual size, on both sides."
    :whole(stack) => sheets_summary(page_count, stack)
    :reprint(stack) => sheets_summary(page_count, stack)
      + "\nIt holds pages {page_list.written(reprint.held_pages(stack))}."
  }
}

fn sheets_summary(page_count: Int, stack: Stack) -> Text {
  edge = if stack.sheet.is_landscape() { "short" } else { "long" }
  (used, places) = (counted(stack.sheet_count(), "sheet"), counted(stack.sheet.places(), "page"))
  "Saved {page_count} pages, and sheets.html with {used}, {places} to a side.\n"
    + "Print it at actual size, on both sides, turning over on the {edge} edge."
}

fn counted(count: Int, noun: Str) -> Text {
  if count == 1 { "1 {noun}" } else { "{count} {noun}s" }
}

pub fn invalid_planner(file: Str, invalid: Invalid) -> Text {
  place = if invalid.line is some(line) { ":{line}" } else { "" }
  "{file}{place}: {invalid.message}"
}

pub fn failed_save(reason: Str) -> Text { "couldn't save the pages: {reason}" }

pub fn file_in_the_way(file: ForeignFile) -> Text {
  failed_save("{file.name} {file.objection.message}, so move it or choose another folder")
}
