fn pairs(text: Str) -> List<(Int, Int)> { parse(text).map(range => (range.first, range.last)) }

test "a list has numbers and ranges, with spaces around them or not" {
  expect pairs("21-26,41,42") == [(21, 26), (41, 41), (42, 42)]
  expect pairs(" 9 ,  1-4, 5-5 ") == [(9, 9), (1, 4), (5, 5)]
  expect pairs("007-010") == [(7, 10)]  // as in the files' names
}

test "anything else isn't understood" {
  text = each("", " ", ",", "21,", "1,,2", "-3", "3-", "1-2-3", "+3", "2.5", "1 2", "1 - 2", "all")
  expect parse(text) fails Mistake {
    message: "expected pages such as 21-26,41,42, but found '{text}'",
  }
}

test "page 0 and a range that runs backwards are refused" {
  expect parse(each("0", "0-4", "4-0", "1,00")) fails Mistake { message: "there's no page 0" }
  expect parse("1, 26-21") fails Mistake { message: "the range 26-21 runs backwards" }
}
