// The columns of a week or month spread. Each page has four of the same width, and the first on the
// left page is for notes.
import ./calendar { Weekday }
import ./frame { Frame }
import ./geometry { Rect }
import ./lettering

const columns_per_page = 4

pub data Grid { frame: Frame, gutter: Int }  // The gutter comes just before the first day.

pub fn Grid.column_width(self) -> Int { (@frame.area.width() - @gutter) / columns_per_page }

pub fn Grid.day_count(self) -> Int {
  match @frame.side {
    :left => calendar.days_on_left
    :right => 7 - calendar.days_on_left
  }
}

// Returns the space that all of the page's days take.
pub fn Grid.days(self) -> Rect {
  body = @frame.body()
  Rect { ..body, left: body.right - @day_count() * @column_width() }
}

pub fn Grid.day(self, index: Int) -> Rect {
  left = @days().left + index * @column_width()
  Rect { ..@days(), left, right: left + @column_width() }
}

// Returns the left page's column for notes.
pub fn Grid.notes(self) -> Rect {
  body = @frame.body()
  Rect { ..body, right: body.left + @column_width() - @frame.em / 2 }
}

// Returns a weekday's full name if every weekday's would fit in this width, and else its short one.
pub fn weekday_label(weekday: Weekday, size: Int, max_width: Int) -> Text {
  claim result == weekday.title or result == weekday.short_title()

  if Weekday.all.all(day => lettering.width(day.title, size) <= max_width) {
    weekday.title
  } else {
    weekday.short_title()
  }
}
