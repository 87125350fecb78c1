// Saves the pages in a folder, in place of any from an earlier run, and takes the fingerprints of
// both for a reprint to compare. The file of sheets is replaced just as a page is, so it counts as
// one here, but it has no fingerprint.
import io
import ./changes { Changes }
import ./paging { PageNumber }
import ./seal
import ./svg

// Why a file that's named like a page can't be replaced.
pub table Objection | message: Str {
  not_a_page        | "isn't a planner page"
  broken_seal       | "has been changed or renamed, or is from an older version"
}

pub data ForeignFile { name: Text, objection: Objection }

const sheets_name = "sheets.html"

// The numbers are padded to one width, so that the names sort in the pages' order.
fn page_name(number: Int, count: Int) -> Text {
  "page-{number.zero_pad(max(3, "{count}".size))}.svg"
}

// Many disks ignore case, so a name in capitals could be in a page's way too.
fn is_page_name(name: Str) -> Bool {
  name.equals_no_case_ascii(sheets_name) or page_number(name) is not none
}

fn page_number(name: Str) -> Size? {
  lower = name.lower_ascii()
  digits = try lower.strip_prefix("page-")?.strip_suffix(".svg")
  if digits.size >= 3 { digits.parse_size_clamped() } else { none }
}

fn page_path(folder: Path, name: Str) -> Path { "{folder}/{name}" }

spec fn was_found_intact(folder: Path, name: Str) -> Bool {
  any io.read(path, _) returned contents {
    path == page_path(folder, name) and seal.is_intact(name, contents)
  }
}

spec fn were_removed(folder: Path, names: [Text]) -> Bool {
  every name in names {
    any io.remove(path, _) returned _ { path == page_path(folder, name) }
  }
}

spec fn has_every_page(names: [Text], entries: [io.Entry]) -> Bool {
  every entry in entries {
    if is_page_name(entry.name) { names.has(entry.name) }
  }
}

// Returns the file's contents.
fn check_seal(folder: Path, name: Str) -> List<u8> {
  contents = io.read(page_path(folder, name))
  if not seal.is_intact(name, contents) {
    is_a_page = contents.contains(svg.signature)
    fail ForeignFile { name, objection: if is_a_page { :broken_seal } else { :not_a_page } }
  }

  contents
}

// Returns the names of the pages that are in the folder already.
fn earlier_pages(folder: Path) -> List<Text> {
  claim if succeeds {
    every name in result { was_found_intact(folder, name) }
  }

  claim if succeeds {
    any io.list(listed) returned entries { listed == folder and has_every_page(result, entries) }
  }

  found = io.list(folder)
  var names = List<Text>()
  for at, entry in found {
    invariant has_every_page(names, found[..at])

    name = entry.name
    if not is_page_name(name) { continue }
    if entry.stat.kind != :file { fail ForeignFile { name, objection: :not_a_page } }

    _ = check_seal(folder, name)
    names.push(name)
  }

  names
}

// Saves `count` pages, and then any sheets. `page` returns the one with a number.
// Returns the fingerprints of the pages that it removed and of those that it saved. They're taken
// here because the earlier pages can only be read while the folder is locked, before they go.
pub fn save(folder: Path, count: Size, sheets: Str?, page: fn(PageNumber) -> Text) -> Changes {
  // A file is only removed if it was read, and had the seal for its name and its contents.
  claim before io.remove(path, _) {
    any name: Text {
      path == page_path(folder, name) and was_found_intact(folder, name)
    }
  }

  // None is removed until all have been looked at, and none is saved until all are gone.
  claim before io.remove(_, _) { earlier_pages(folder) returned _ }
  claim before io.save_new(_, _, _) {
    any earlier_pages(searched) returned names {
      searched == folder and were_removed(folder, names)
    }
  }

  // Nothing else changes a file, and `save_new` never replaces one.
  claim never uses files except [files.read, io.make_folders, io.lock, io.remove, io.save_new]

  io.make_folders(folder)
  _lock = io.lock("{folder}/")

  // The old pages all go first, so that a run that's cut short can't leave a mix of two planners.
  earlier = earlier_pages(folder)
  var changes = Changes {}
  for at, name in earlier {
    invariant were_removed(folder, earlier[..at])

    // An editor doesn't wait for the lock, and may have saved since.
    contents = check_seal(folder, name)
    io.remove(page_path(folder, name))
    if page_number(name) is some(number) {
      fingerprint = svg.fingerprint(seal.unsealed(name, contents))
      _ = changes.earlier.get_or_insert(number, []).push_unique(fingerprint)
    }
  }

  for number in 1..=count {
    (name, drawing) = (page_name(number, count), page(number))
    io.save_new(page_path(folder, name), seal.sealed(name, drawing))
    changes.saved[number] = svg.fingerprint(drawing)
  }

  if sheets is some(html) {
    io.save_new(page_path(folder, sheets_name), seal.sealed(sheets_name, html))
  }

  changes
}

expect page_name(7, 132) == "page-007.svg" and page_name(7, 1000) == "page-0007.svg"

expect is_page_name("page-0007.svg")
  and not ["page-7.svg", "page-one.svg", "page-007.svg~", "my sheets.html"].any(is_page_name)
