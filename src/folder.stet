// Saves the pages in a folder.
import io

// The numbers are padded to one width, so that the names sort in the pages' order.
fn page_name(number: Int, count: Int) -> Text {
  "page-{number.zero_pad(max(3, "{count}".size))}.svg"
}

// Saves `count` pages. `page` returns the one at an index.
pub fn save(folder: Path, count: Size, page: fn(Size) -> Text) {
  io.make_folders(folder)
  for index in 0..count {
    io.save("{folder}/{page_name(index + 1, count)}", page(index))
  }
}

expect page_name(7, 132) == "page-007.svg" and page_name(7, 1000) == "page-0007.svg"
