test "each day has its own seed" {
  days = ["2027-01-01", "2027-01-31", "2027-02-01", "2028-01-01", "2026-12-31"]
  expect days.filter_map(day => time.Date.parse(day)).map(seed_of_day) == [1, 31, 32, 373, 99_999]
}
