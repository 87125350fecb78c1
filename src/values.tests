test "lengths come in three units" {
  expect lengths("95 x 171mm", "x") == [95_000, 171_000]
  expect lengths("3.75 X 6.75 IN", "x") == [95_250, 171_450]
  expect lengths("2.2, 14.9 cm", ",") == [22_000, 149_000]
  expect length("0.28125 in") == 7144
  expect length("1e3 mm") == 1_000_000
}

test "a bad length is refused" {
  text = each("5", "mm", "-1 mm", "10001 mm", "9000000000000 in", "5,5 mm", "five mm")
  expect length(text) fails Mistake { .. }
}

test "times run from 0:00 to 24:00" {
  expect times("0:00-24:00") == (0, 1440)
  expect times("09:05 – 17:30") == (545, 1050)
}

test "a bad time is refused" {
  text =
    each("9-17", "9:00", "9:60-10:00", "9:00-24:01", "9:0-10:00", "9:00-10:00-11:00", ":00-1:00")
  expect times(text) fails Mistake { .. }
}

test "a range of dates is real and runs forward" {
  expect date_range("2028-02-29") == date_range("2028-02-29  TO 2028-02-29")
  expect date_range("2027-02-29") fails Mistake { .. }
  expect date_range("2027-01-02 to 2027-01-01") fails Mistake { .. }
}

test "a weekday may be shortened" {
  expect weekday("THU") == :thursday and weekday("thursday") == :thursday
  expect weekday("t") fails Mistake { .. }
}
