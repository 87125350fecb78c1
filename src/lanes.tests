fn spans_of(pairs: [(Int, Int)]) -> List<Span> { pairs.map(((start, end)) => Span { start, end }) }

fn lanes_of(pairs: [(Int, Int)]) -> Text {
  assign(spans_of(pairs)).map(lane => "{lane.index}/{lane.count}").join(" ")
}

test "spans that only touch keep the whole column" {
  expect lanes_of([]) == ""
  expect lanes_of([(0, 10), (10, 20)]) == "0/1 0/1"
}

test "a lane is used again, and a crowd doesn't narrow the rest of the day" {
  expect lanes_of([(0, 10), (5, 20), (10, 30), (30, 40)]) == "0/2 1/2 0/2 0/1"
  expect lanes_of([(0, 10), (0, 10), (0, 10)]) == "0/3 1/3 2/3"
}

test "boxes follow the scale" {
  scale = TimeScale { hours: Span { start: 60, end: 180 }, top: 1000, per_minute: 10 }
  expect place(spans_of([(60, 120), (90, 105)]), scale, 100, 300) == [
    Rect { left: 100, top: 1000, right: 200, bottom: 1600 },
    Rect { left: 200, top: 1300, right: 300, bottom: 1450 },
  ]
}

test "there are no more lanes than the busiest minute needs" (unsorted: List<Span>) {
  spans = unsorted.sorted_by(span => span.start)
  busiest = spans.map(span => spans.count(other => other.start <= span.start < other.end)).max()
  expect assign(spans).map(lane => Int(lane.count)).max() == busiest
}
