// planner FILE --out FOLDER [--reprint PAGES]
//
// Exits with 1 for a mistake in the planner file, 2 for a wrong command line or a file that can't
// be read, and 3 if the pages can't be saved.
import cli
import io
import system
import ./book { Book }
import ./changes { Changes }
import ./folder
import ./messages
import ./page_list
import ./pages
import ./planner { Planner }
import ./planner_file
import ./printout { Printout }
import ./values { Mistake }

// So the claims of `folder.save` cover all that's done to anyone's files.
claim never uses files except [files.read, folder.save]

// Rules dated planner pages for a ring binder, as numbered SVG files and as sheets to print.
data Options {
  file: cli.File,       // describes the binder, the dates and the appointments
  out: cli.File,        // the folder to save the pages in
  reprint: List<Text>,  // put just these pages' leaves on the sheets, such as 21-26,41,42
}

Options is cli.Cli {
  file as "FILE", out as "-o --out FOLDER", reprint as "--reprint PAGES"
}

fn main() -> u8 {
  options = cli.read<Options>("planner") catch e { return cli.report(e) }
  listed = options.reprint.flat_map(page_list.parse) catch e { return refuse_reprint(e) }
  text = io.read_text(options.file.path()) catch e { return report(2, e.unquoted()) }
  planner = planner_file.parse(text) catch e {
    return report(1, messages.invalid_planner(options.file.text(), e))
  }

  warn(messages.appointment_warnings(planner))

  book = pages.plan(planner)
  sheets = printout.choose(planner, book, listed) catch e { return refuse_reprint(e) }
  changes = save(options.out, planner, book, sheets) catch e {
    return match e {
      folder.ForeignFile(file) => report(3, messages.file_in_the_way(file))
      io.Error(error) => report(3, messages.failed_save(error.unquoted()))
    }
  }

  warn(messages.reprint_warnings(sheets, changes))
  Console.print(messages.summary(book.page_count(), sheets))
  0
}

fn save(out: cli.File, planner: Planner, book: Book, sheets: Printout) -> Changes {
  html = sheets.to_html(planner, book)
  folder.save(folder_path(out), book.page_count(), html, page => pages.to_svg(planner, book, page))
}

// Each file is saved as "{folder}/{name}". Stet calls that an invalid path if the folder ends in
// "/.", so `--out pages/.` would save nothing. It accepts "pages/./", which is the same folder.
// The slash is added as a Setting, since ordinary text can't become a whole Path.
fn folder_path(argument: cli.File) -> Path {
  if not argument.text().ends_with("/.") { return argument.path() }

  with_slash: system.Setting = "{argument.setting()}/"
  "{with_slash}"
}

fn warn(warnings: [Text]) {
  for warning in warnings { io.print_error("planner: warning: {warning}") }
}

fn report(exit_code: u8, message: Str) -> u8 {
  io.report(exit_code, "planner: {system.unquoted_line(message)}")
}

fn refuse_reprint(mistake: Mistake) -> u8 { report(2, "--reprint: {mistake.message}") }
