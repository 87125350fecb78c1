// Reads and writes a list of pages, such as "21-26,41,42".
import ./values { Mistake, expected }

// Page numbers, with both ends included.
pub data PageRange { first: Size, last: Size } where 1 <= first <= last

pub spec fn names(ranges: [PageRange], page: Int) -> Bool {
  any range in ranges { range.first <= page <= range.last }
}

// Says that they rise, and that no two could be joined.
pub spec fn rise_with_gaps(ranges: [PageRange]) -> Bool {
  every at in 1..ranges.size { ranges[at - 1].last + 1 < ranges[at].first }
}

pub fn parse(text: Str) -> List<PageRange> {
  text.split(',').map(item => {
    (first, last) = ends(item.trim()) else fail expected("pages such as 21-26,41,42", text)
    if first == 0 or last == 0 { fail Mistake { message: "there's no page 0" } }
    if last < first {
      fail Mistake { message: "the range {item.trim()} runs backwards" }
    }

    PageRange { first, last }
  })
}

// A number that's too large for a Size is read as the largest, which is beyond any last page too.
fn ends(item: Str) -> (Size, Size)? {
  (first, last) = item.cut('-')
  (try first.parse_size_clamped(), try (last else first).parse_size_clamped())
}

// Adds later pages to a list, as part of its last range if they follow on from that.
pub fn extend(edit ranges: List<PageRange>, later: PageRange) {
  proved require rise_with_gaps(ranges)
    and if ranges.last() is some(range) { range.last < later.first }

  claim every page: Int {
    names(ranges, page) == (names(old ranges, page) or later.first <= page <= later.last)
  }

  claim rise_with_gaps(ranges) and ranges.last()?.last == later.last

  if ranges.last() is some(range) and range.last + 1 == later.first {
    ranges[ranges.size - 1] = PageRange { first: range.first, last: later.last }
  } else {
    ranges.push(later)
  }
}

// Returns a list as in "24, 29-134".
pub fn written(ranges: [PageRange]) -> Text {
  ranges
    .map(range => if range.first == range.last {
      "{range.first}"
    } else {
      "{range.first}-{range.last}"
    })
    .join(", ")
}
