import ./inspect { labels, strays, texts }
import ./samples { binders, dates, personal }

test "a note page is ruled, with its heading at the outer edge" {
  (left, right) = (notes(Frame(personal, :left)), notes(Frame(personal, :right)))
  expect labels(left, :heading).map(label => (label.x, label.anchor)) == [(4000, :start)]
  expect labels(right, :heading).map(label => (label.x, label.anchor)) == [(91_000, :end)]
  expect left.count(mark => mark is :line(:ruling, _)) == 30
}

test "a title of any length is printed whole, inside the writing area" {
  frame = Frame(each(binders), :right)
  text = each("2027", "Donaudampfschifffahrtsgesellschaftskapitän", "A long title ".repeat(200))
  page = title(frame, text, dates("2027-09-30", "2028-09-30"))
  expect texts(page, :heading).join("").replace(" ", "") == text.replace(" ", "")
  expect texts(page, :caption).has("30 September 2027 – 30 September 2028")
  expect strays(page, frame.area) == []
}
