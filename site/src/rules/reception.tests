const east = Transmitter { bearing: 6, reach: 4 }

test "the signal falls from full to nothing as the aerial turns away" {
  signals = List.filled_by(13, off => east.signal(6 + off))
  expect signals == [100, 90, 80, 70, 60, 45, 38, 32, 25, 19, 12, 6, 0]
}

test "a picture is watchable up to the edge of the reach, on both sides" {
  expect east.is_watchable(2) and east.is_watchable(10)
  expect not east.is_watchable(1) and not east.is_watchable(11)
}

test "holding still, or hopping evenly over the transmitter, is the same" {
  expect east.compare(23, 1) == :better
  expect east.compare(1, 23) == :worse
  expect east.compare(3, 3) == :same
  expect east.compare(3, 9) == :same
}
