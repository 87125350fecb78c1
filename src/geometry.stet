// Lengths and rectangles on paper. All are in whole micrometers, so that the layout is exact.
// x runs to the right from a page's left edge, and y down from its top.

pub const mm = 1000

// A length that the user gives. Ten meters is beyond any binder, and keeps products far from
// overflowing.
pub type Length = Int where 0 <= it <= 10_000_000

pub data Rect { left: Int, top: Int, right: Int, bottom: Int }

pub fn Rect.width(self) -> Int { @right - @left }

pub fn Rect.height(self) -> Int { @bottom - @top }

// Says that each edge is a `Length` from the page's corner.
pub spec fn Rect.is_on_paper(self) -> Bool {
  0 <= @left <= @right <= 10_000_000 and 0 <= @top <= @bottom <= 10_000_000
}

// Moves each edge outward, or inward if `amount` is negative.
pub fn Rect.grown(self, amount: Int) -> Rect {
  Rect {
    left: @left - amount,
    top: @top - amount,
    right: @right + amount,
    bottom: @bottom + amount,
  }
}

// Returns a length in millimeters, as in "12.5".
pub fn in_mm(length: Int) -> Text { Millimeters.units(length).text().without_trailing_zeros() }

type Millimeters = Decimal(3)

expect [0, 12_500, 100_000, -1].map(in_mm) == ["0", "12.5", "100", "-0.001"]
