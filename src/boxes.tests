import ./inspect { labels, strays, texts }

fn dentist(width: Int, height: Int) -> DrawnBox {
  draw(
    Rect { left: 0, top: 0, right: width, bottom: height },
    "See the dentist",
    "9:00–10:00",
    2000,
  )
}

test "a roomy box has the name and the time" {
  expect texts(dentist(9000, 9000).marks, :appointment) == ["See the", "dentist"]
  expect texts(dentist(18_000, 9000).marks, :time) == ["9:00–10:00"]
  expect texts(dentist(18_000, 3000).marks, :time) == []
}

test "a narrow lane has the name on its side" {
  drawn = dentist(3000, 18_000)
  expect drawn.is_named
  expect labels(drawn.marks, :appointment).map(each => (each.text, each.is_turned))
    == [("See the dentist", true)]
}

test "a small box has what fits, and isn't made larger" {
  expect texts(dentist(9000, 2500).marks, :appointment) == ["See the…"]
  expect not dentist(9000, 2500).is_named
  expect dentist(18_000, 100).marks.size == 1
}

test "the text stays in the box, and is whole if it's said to be" (width: u8, height: u8) {
  box = Rect { left: 7, top: 9, right: 7 + Int(width) * 100, bottom: 9 + Int(height) * 100 }
  title = each("I", "See the dentist", "Überraschungsparty", "会議 with Ann and Bo about the roof")
  drawn = draw(box, title, "10:00–24:00", 2000)
  expect strays(drawn.marks, box) == []
  expect drawn.is_named == (texts(drawn.marks, :appointment).join(" ") == title)
}

// A browser draws this name 19 mm wide at the full size, and a day of a Personal page has less.
test "a name with emoji isn't put on a line that's too short for it" {
  box = Rect { left: 0, top: 0, right: 18_000, bottom: 6000 }
  drawn = draw(box, "1️⃣2️⃣ Dose 10 or 25", none, 2100)
  expect drawn.is_named
  expect texts(drawn.marks, :appointment) == ["1️⃣2️⃣ Dose 10 or", "25"]
}
