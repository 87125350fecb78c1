import ./samples { personal }

test "a page has its real size, and its holes on the bound edge" {
  right = page(personal, :right, [])
  expect right.contains(`width="95mm" height="171mm" viewBox="0 0 95 171"`)
  expect right.contains(`cx="6" cy="22" r="2.5"`) and right.contains(`cx="6" cy="149"`)
  expect page(personal, :left, []).contains(`cx="89" cy="22"`)
}

test "marks are clipped to the writing area" {
  expect page(personal, :right, []).contains(`<rect x="10.3" y="3.8" width="80.9" height="163.4"/>`)
  expect page(personal, :left, []).contains(`<rect x="3.8" y="3.8" width="80.9" height="163.4"/>`)
}

test "text can't break the XML" {
  label = Label { role: :caption, text: "R&D <b>\u{1}", size: 2000, x: 0, y: 0 }
  expect page(personal, :right, [:label(label)]).contains(">R&amp;D &lt;b&gt;\u{fffd}</text>")
}

test "turned text is rotated about its anchor" {
  label = Label { role: :time, text: "9:00", size: 2000, x: 1500, y: 3000 }
  expect not page(personal, :right, [:label(label)]).contains("transform")
  expect page(personal, :right, [:label(Label { ..label, is_turned: true })])
    .contains(`transform="rotate(-90 1.5 3)"`)
}

test "a nested page is the same drawing, with a clip of its own" (label: Label) {
  (side, marks) = (each(Side.all), [Mark.label(label)])
  nested = nested_page(personal, side, marks, 7, 6000, 19_500)
  (tag, drawing) = nested.cut('\n')
  expect tag == `<svg x="6" y="19.5" width="95" height="171" viewBox="0 0 95 171">`
  renamed = page(personal, side, marks)
    .replace(`<clipPath id="writing-area`, `<clipPath id="writing-area-7`)
    .replace(`<g clip-path="url(#writing-area`, `<g clip-path="url(#writing-area-7`)
  expect drawing == renamed.cut('\n').1
}

test "each hole has a line of its own, where a fingerprint finds it" {
  side = each(Side.all)
  found = page(personal, side, []).lines().filter(line => is_hole(line))
  expect found.map(line => "{line}\n") == personal.holes.map(y => hole(personal, side, y).xml())
}
