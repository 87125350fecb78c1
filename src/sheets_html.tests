import ./marks { Label }
import ./samples { a4_for, personal }

fn eight_pages(text: Str) -> Text {
  document(Stack { sheet: a4_for(personal), leaves: [0, 1, 2, 3] }, page => {
    [:label(Label { role: :caption, text: "{text}{page}", size: 2000, x: 0, y: 0 })]
  })
}

test "each sheet's front comes before its back, at the sheet's size" {
  html = eight_pages("#")
  expect html.contains("size: 297mm 210mm;")

  sides = html.split_text(`<svg class="`).list()[1..].map(side => {
    (side.cut('"').0, side.split_text(">#").list()[1..].map(rest => rest.cut('<').0).join(" "))
  })

  expect sides == [("front", "1 5"), ("back", "2 6"), ("front", "3 7"), ("back", "4 8")]
}

test "only the fronts have cut marks" {
  sides = eight_pages("").split_text(`<svg class="`).list()[1..]
  expect sides.map(side => side.count("<line ")) == [12, 0, 12, 0]
}

test "text can't break the HTML" {
  expect eight_pages("</svg><script>&\u{1}").contains(">&lt;/svg&gt;&lt;script&gt;&amp;\u{fffd}1<")
}
