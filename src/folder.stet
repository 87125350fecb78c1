// Saves the pages in a folder, in place of any from an earlier run.
import io
import ./svg

// A file that's named like a page, but that this program didn't write.
pub data ForeignFile { name: Text }

// The numbers are padded to one width, so that the names sort in the pages' order.
fn page_name(number: Int, count: Int) -> Text {
  "page-{number.zero_pad(max(3, "{count}".size))}.svg"
}

fn is_page_name(name: Str) -> Bool {
  number = name.strip_prefix("page-")?.strip_suffix(".svg") else return false
  number.size >= 3 and number.bytes.all(byte => byte.is_digit())
}

// Returns the names of the pages that are in the folder already.
fn earlier_pages(folder: Path) -> List<Text> {
  names = io.list_names(folder).filter(is_page_name)
  for name in names {
    if not io.read("{folder}/{name}").contains(svg.signature) { fail ForeignFile { name } }
  }

  names
}

// Saves `count` pages. `page` returns the one at an index.
pub fn save(folder: Path, count: Size, page: fn(Size) -> Text) {
  io.make_folders(folder)
  _lock = io.lock("{folder}/")

  // The old pages all go first, so that a run that's cut short can't leave a mix of two planners.
  for name in earlier_pages(folder) { io.remove("{folder}/{name}") }
  for index in 0..count {
    io.save("{folder}/{page_name(index + 1, count)}", page(index))
  }
}

expect page_name(7, 132) == "page-007.svg" and page_name(7, 1000) == "page-0007.svg"

expect is_page_name("page-0007.svg")
  and not ["page-7.svg", "page-one.svg", "page-007.svg~"].any(is_page_name)
