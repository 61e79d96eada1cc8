import ./fixtures { day, shown }

test "an object that was never shown has had no light" {
  expect Exposure.new([]).between(days.first_day, days.last_day) == 0
}

test "showings add up in any order, even if the records overlap" {
  history = Exposure.new([
    shown("2030-01-01", "2030-01-10", 100),
    shown("2020-01-01", "2020-01-10", 50),
    shown("2020-01-10", "2020-01-10", 1, "24"),
  ])
  expect history.between(days.first_day, days.last_day) == 8000 + 4000 + 24
  expect history.between(day("2020-01-10"), day("2030-01-01")) == 400 + 24 + 800
  expect history.between(day("2020-01-11"), day("2029-12-31")) == 0
  expect history.between(day("2030-01-10"), day("2020-01-01")) == 0
}

test "the longest and brightest showing doesn't overflow" {
  history = Exposure.new([shown("1800-01-01", "2999-12-31", showing.max_lux, "24")])
  expect history.between(days.first_day, days.last_day) == 438_291 * 24 * 200_000
}
