// If this changes, the pages that people already have can't be replaced.
test "a seal has the name and the SHA-256 of the page" {
  expect sealed("page-001.svg", "abc").utf8()
    == "abc<!-- page-001.svg ba7816bf8f01cfea414140de5dae2223b00361a396177a9cb410ff61f20015ad -->\n"
}

test "a seal is for one name" (page: List<u8>) {
  expect is_intact("page-001.svg", sealed("page-001.svg", page))
  expect not is_intact(each("page-002.svg", "page-0001.svg"), sealed("page-001.svg", page))
}

test "changing, adding or removing any byte breaks the seal" {
  saved = sealed("page-001.svg", "<svg/>")
  for at in 0..saved.size {
    (before, after) = (saved[..at], saved[at + 1..])
    expect not is_intact("page-001.svg", concat([before, [saved[at] ^ 1], after]))
    expect not is_intact("page-001.svg", concat([before, [saved[at], ' '], after]))
    expect not is_intact("page-001.svg", concat([before, after]))
    expect not is_intact("page-001.svg", before)
  }
}
