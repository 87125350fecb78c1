// Looks at a page's marks, for tests.
import ./geometry { Rect }
import ./lettering
import ./marks { Label, Mark, Role }

pub fn labels(page: [Mark], role: Role) -> List<Label> {
  page.filter_map(mark => if mark is :label(label) and label.role == role { label } else { none })
}

pub fn texts(page: [Mark], role: Role) -> List<Text> { labels(page, role).map(label => label.text) }

pub fn bounds(mark: Mark) -> Rect {
  match mark {
    :line(_, area) | :box(_, area) => area
    :label(label) => label_bounds(label)
  }
}

fn label_bounds(label: Label) -> Rect {
  width = lettering.width(label.text, label.size)
  before = match label.anchor {
    :start => 0
    :middle => width / 2
    :end => width
  }

  (ascent, descent) = (label.size * 3 / 4, label.size / 5)
  if label.is_turned {
    return Rect {
      left: label.x - ascent,
      top: label.y + before - width,
      right: label.x + descent,
      bottom: label.y + before,
    }
  }

  Rect {
    left: label.x - before,
    top: label.y - ascent,
    right: label.x - before + width,
    bottom: label.y + descent,
  }
}

pub fn is_inside(inner: Rect, outer: Rect) -> Bool {
  outer.left <= inner.left <= inner.right <= outer.right
    and outer.top <= inner.top <= inner.bottom <= outer.bottom
}

// Returns the marks that aren't wholly inside the area.
pub fn strays(page: [Mark], area: Rect) -> List<Mark> {
  page.filter(mark => not is_inside(bounds(mark), area))
}

pub fn appointment_boxes(page: [Mark]) -> List<Rect> {
  page.filter_map(mark => if mark is :box(paint, area) and paint != :shade { area } else { none })
}
