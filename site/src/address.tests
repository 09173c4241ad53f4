test "each day has its roof, even before the first and after the last" {
  (day, number) = each(
    ("2027-01-01", 1),
    ("2028-03-01", 426),
    ("2054-05-17", 9999),
    ("2054-05-18", 1),
    ("2026-12-31", 9999),
  )
  expect number_for(time.Date.parse(day) else panic("it's a date")) == number
}
