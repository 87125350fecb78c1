// Reads a list of pages, such as "21-26,41,42".
import ./values { Mistake, expected }

// Page numbers, with both ends included.
pub data PageRange { first: Size, last: Size } where 1 <= first <= last

pub fn parse(text: Str) -> List<PageRange> {
  text.split(',').map(item => {
    (first, last) = ends(item.trim()) else fail expected("pages such as 21-26,41,42", text)
    if first == 0 or last == 0 { fail Mistake { message: "there's no page 0" } }
    if last < first {
      fail Mistake { message: "the range {item.trim()} runs backwards" }
    }

    PageRange { first, last }
  })
}

// A number that's too large for a Size is read as the largest, which is beyond any last page too.
fn ends(item: Str) -> (Size, Size)? {
  (first, last) = item.cut('-')
  (try first.parse_size_clamped(), try (last else first).parse_size_clamped())
}
