// planner FILE --out FOLDER [--reprint PAGES]
//
// Exits with 1 for a mistake in the planner file, 2 for a wrong command line or a file that can't
// be read, and 3 if the pages can't be saved.
import cli
import io
import system
import ./appointments
import ./changes { Changes }
import ./clock { clock_time }
import ./folder
import ./page_list
import ./pages
import ./planner { Planner }
import ./planner_file
import ./printout { Printout }
import ./reprint
import ./stack { Stack }
import ./values { Mistake }

// So the claims of `folder.save` cover all that's done to anyone's files.
claim never uses files except [files.read, folder.save]

// Rules dated planner pages for a ring binder, as numbered SVG files and as sheets to print.
data Options {
  file: cli.File,       // describes the binder, the dates and the appointments
  out: cli.File,        // the folder to save the pages in
  reprint: List<Text>,  // put just these pages' leaves on the sheets, such as 21-26,41,42
}

Options is cli.Cli {
  file as "FILE", out as "-o --out FOLDER", reprint as "--reprint PAGES"
}

fn report(exit_code: u8, message: Str) -> u8 {
  io.report(exit_code, "planner: {system.unquoted_line(message)}")
}

fn refuse_reprint(mistake: Mistake) -> u8 { report(2, "--reprint: {mistake.message}") }

// A name can't be put after a Path that ends in "/.", but it can if the argument had a slash there.
fn folder_path(argument: cli.File) -> Path {
  if not argument.text().ends_with("/.") { return argument.path() }

  with_slash: system.Setting = "{argument.setting()}/"
  "{with_slash}"
}

fn print_warnings(planner: Planner) {
  for appointment in planner.appointments {
    (start, end) = appointment.timing.doubtful_times() else continue
    io.print_error(
      "planner: warning: '{appointment.title}' runs from {clock_time(start)} to {clock_time(end)} "
        + "the next day; times are on a 24-hour clock"
    )
  }

  for appointment in planner.appointments {
    day = appointment.schedule.skipped_day(planner.range) else continue
    io.print_error(
      "planner: warning: '{appointment.title}' skips months with no day {day}; 'last day' doesn't"
    )
  }

  for title in appointments.unused(planner.appointments, planner.range) {
    io.print_error("planner: warning: '{title}' isn't on any of the planner's dates")
  }
}

fn print_reprint_warnings(changes: Changes, sheets: Printout) {
  :reprint(stack) = sheets else return
  if changes.other_count() is some(had) {
    io.print_error(
      "planner: warning: the planner had {had} pages and now has {changes.saved.size}, "
        + "so pages may have moved"
    )
  }

  left_out = changes.left_out(stack)
  if not left_out.is_empty() {
    io.print_error(
      "planner: warning: these pages have changed too, and aren't on the sheets: "
        + page_list.written(left_out)
    )
  }
}

fn counted(count: Int, noun: Str) -> Text {
  if count == 1 { "1 {noun}" } else { "{count} {noun}s" }
}

fn print_summary(page_count: Int, sheets: Printout) {
  match sheets {
    :no_sheets =>
      Console.print("Saved {page_count} pages. Print them at actual size, on both sides.")
    :whole(stack) => print_sheets_summary(page_count, stack)
    :reprint(stack) => {
      print_sheets_summary(page_count, stack)
      Console.print("It holds pages {page_list.written(reprint.held_pages(stack))}.")
    }
  }
}

fn print_sheets_summary(page_count: Int, stack: Stack) {
  edge = if stack.sheet.is_landscape() { "short" } else { "long" }
  (used, places) = (counted(stack.sheet_count(), "sheet"), counted(stack.sheet.places(), "page"))
  Console.print("Saved {page_count} pages, and sheets.html with {used}, {places} to a side.")
  Console.print("Print it at actual size, on both sides, turning over on the {edge} edge.")
}

fn main() -> u8 {
  options = cli.read<Options>("planner") catch e { return cli.report(e) }
  listed = options.reprint.flat_map(list => page_list.parse(list)) catch e {
    return refuse_reprint(e)
  }

  text = io.read_text(options.file.path()) catch e { return report(2, e.unquoted()) }
  planner = planner_file.parse(text) catch invalid {
    place = if invalid.line is some(line) { ":{line}" } else { "" }
    return report(1, "{options.file.text()}{place}: {invalid.message}")
  }

  print_warnings(planner)

  book = pages.plan(planner)
  sheets = printout.choose(planner, book, listed) catch e { return refuse_reprint(e) }
  html = sheets.to_html(planner, book)
  changes = folder.save(
    folder_path(options.out),
    book.pages.size,
    html,
    index => pages.to_svg(planner, book, index),
  ) catch e {
    reason = match e {
      folder.ForeignFile(file) =>
        "{file.name} {file.objection.message}, so move it or choose another folder"
      io.Error(failure) => "{failure.unquoted()}"
    }

    return report(3, "couldn't save the pages: {reason}")
  }

  print_reprint_warnings(changes, sheets)
  print_summary(book.pages.size, sheets)
  0
}
