// The paper that a binder takes, and the part of it that's safe to write on.
import ./geometry { Length, Rect, mm }

// The side of the open binder that a page lies on. A right page has its holes at its left edge.
pub type Side = left | right

pub data Binder {
  width: Length,
  height: Length,
  holes: List<Length>,  // from the top of the page to the center of each hole
  hole_diameter: Length,
  hole_inset: Length,  // from the bound edge to the centers of the holes
  margin: Length,
}

// The blank paper between a hole and the writing area, which allows for a punch that's a bit off.
const hole_clearance = 2 * mm

// The smallest writing area in which a week can still be read.
pub const min_writing_width = 40 * mm
pub const min_writing_height = 55 * mm

// Returns the x of the holes' centers.
pub fn Binder.hole_x(self, side: Side) -> Int {
  match side {
    :left => @width - @hole_inset
    :right => @hole_inset
  }
}

// Returns the part of a page that's printed on.
pub fn Binder.writing_area(self, side: Side) -> Rect {
  // The area keeps the margin on all four sides.
  claim result.left >= @margin and result.right <= @width - @margin
  claim result.top == @margin and result.bottom == @height - @margin

  inner_margin = max(@margin, @hole_inset + @hole_diameter.ceil_div(2) + hole_clearance)
  (left, right) = match side {
    :left => (@margin, @width - inner_margin)
    :right => (inner_margin, @width - @margin)
  }

  Rect { left, top: @margin, right, bottom: @height - @margin }
}

pub fn Binder.has_room(self) -> Bool {
  area = @writing_area(:right)
  area.width() >= min_writing_width and area.height() >= min_writing_height
}

// Reports whether a hole whose center is at `y` is clear of the top and the bottom of the page.
pub fn Binder.fits_hole(self, y: Length) -> Bool {
  @hole_diameter < 2 * y < 2 * @height - @hole_diameter
}

spec fn square(n: Int) -> Int { n * n }

// Every point of the writing area is at least 2 mm from the rim of every hole. The distances are
// doubled, so that a radius needn't be rounded.
pub proof fn writing_is_clear_of_holes(binder: Binder, side: Side, hole_y: Int, x: Int, y: Int) {
  require binder.writing_area(side).left <= x <= binder.writing_area(side).right

  claim square(2 * (x - binder.hole_x(side))) + square(2 * (y - hole_y))
    >= square(binder.hole_diameter + 4 * mm)

  distance_is_at_least(
    2 * (x - binder.hole_x(side)),
    2 * (y - hole_y),
    binder.hole_diameter + 4 * mm,
  )
}

proof fn distance_is_at_least(across: Int, down: Int, least: Int) {
  require least >= 0, across >= least or across <= -least

  claim square(across) + square(down) >= square(least)
}

// A leaf's two sides mirror each other, so a hole that's punched from the front is where the back
// expects it.
pub proof fn sides_are_mirrored(binder: Binder) {
  claim binder.hole_x(:right) == binder.hole_inset
  claim binder.hole_x(:left) == binder.width - binder.hole_x(:right)
  claim binder.writing_area(:left).left == binder.width - binder.writing_area(:right).right
  claim binder.writing_area(:left).right == binder.width - binder.writing_area(:right).left
}
