// Divides a day's column among its appointments.
import ./clock { Span }
import ./geometry { Rect }
import ./time_scale { TimeScale }

pub spec fn overlap(a: Span, b: Span) -> Bool { a.start < b.end and b.start < a.end }

pub spec fn in_order(spans: [Span]) -> Bool {
  every j in 0..spans.size {
    every i in 0..j { spans[i].start <= spans[j].start }
  }
}

// A span has lane `index`, from the left, of `count` equal lanes.
data Lane { index: Size, count: Size }

// Gives each span the first lane that's free. A group of spans that are linked by overlaps has as
// many lanes as it needs, and doesn't narrow the rest of the day.
fn assign(spans: [Span]) -> List<Lane> {
  proved require in_order(spans)

  claim result.size == spans.size
  claim every lane in result { lane.index < lane.count }
  claim every j in 0..spans.size {
    every i in 0..j {
      if overlap(spans[i], spans[j]) {
        result[i].index != result[j].index and result[i].count == result[j].count
      }
    }
  }

  // `counts` covers the groups that are finished, and `free_at` has the lanes of the current one.
  var indexes = List<Size>(), counts = List<Size>(), free_at = List<Int>()
  for at, span in spans {
    invariant indexes.size == at and counts.size <= at
    invariant every i in 0..counts.size {
      indexes[i] < counts[i]
        and every j in counts.size..spans.size { spans[i].end <= spans[j].start }
    }

    invariant every i in counts.size..at {
      indexes[i] < free_at.size and spans[i].end <= free_at[indexes[i]]
    }

    invariant every j in 0..at {
      every i in 0..j {
        if overlap(spans[i], spans[j]) {
          indexes[i] != indexes[j] and if j < counts.size { counts[i] == counts[j] } else { true }
        }
      }
    }

    if free_at.all(minute => minute <= span.start) {
      counts.grow_to(at, free_at.size)
      free_at.clear()
    }

    if free_at.find_where(minute => minute <= span.start) is some(index) {
      indexes.push(index)
      free_at[index] = span.end
    } else {
      indexes.push(free_at.size)
      free_at.push(span.end)
    }
  }

  counts.grow_to(spans.size, free_at.size)
  List.filled_by(spans.size, at => Lane { index: indexes[at], count: counts[at] })
}

// Returns the distance from a column's left to the left of a lane.
fn lane_edge(index: Size, count: Size, width: Int) -> Int { width * index / count }

// Returns a box for each span, between `left` and `right`.
pub fn place(spans: [Span], scale: TimeScale, left: Int, right: Int) -> List<Rect> {
  require left <= right
  proved require in_order(spans)

  claim result.size == spans.size

  // Each box is in the column, starts at its time, and is as tall as its span is long.
  claim every i, box in result {
    left <= box.left <= box.right <= right
      and box.top == scale.top + (spans[i].start - scale.hours.start) * scale.per_minute
      and box.bottom - box.top == (spans[i].end - spans[i].start) * scale.per_minute
  }

  // Spans that overlap in time lie side by side.
  claim every j in 0..spans.size {
    every i in 0..j {
      if overlap(spans[i], spans[j]) {
        result[i].right <= result[j].left or result[j].right <= result[i].left
      }
    }
  }

  // No box hides any part of another.
  claim every j in 0..result.size {
    every i in 0..j {
      result[i].right <= result[j].left
        or result[j].right <= result[i].left
        or result[i].bottom <= result[j].top
    }
  }

  lanes = assign(spans)
  List.filled_by(spans.size, at => Rect {
    left: left + lane_edge(lanes[at].index, lanes[at].count, right - left),
    top: scale.y(spans[at].start),
    right: left + lane_edge(lanes[at].index + 1, lanes[at].count, right - left),
    bottom: scale.y(spans[at].end),
  })
}
