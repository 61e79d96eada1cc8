import ./fixtures { budget_of, day, shown }

// Ten days of eight hours at 100 lux come to 8,000 lux-hours.
fn ten_days(month: Str) -> Showing { shown("{month}-01", "{month}-10", 100) }

test "the allowance can be used to the last lux-hour" {
  expect budget_of(16_000, 5, 0, [ten_days("2025-03")]).fits(ten_days("2027-03"))
  expect not budget_of(15_999, 5, 0, [ten_days("2025-03")]).fits(ten_days("2027-03"))
}

test "a future commitment counts as fully as a past display" {
  other = ten_days(each("2025-03", "2029-03"))
  period = budget_of(15_999, 5, 0, [other]).overdrawn_period(ten_days("2027-03"))
  expect period is some(Period { used: 8000, added: 8000, .. })
}

test "showings that never share a period aren't added together" {
  expect budget_of(16_000, 5, 0, [ten_days("2024-03"), ten_days("2030-03")])
    .fits(ten_days("2027-03"))
}

test "the whole allowance comes back on the anniversary, whatever the leap days" {
  year = each(2027, 2028, 2029)
  budget = budget_of(8000, 1, 0, [ten_days("{year}-03")])
  expect budget.fits(ten_days("{year + 1}-03"))
  expect not budget.fits(shown("{year + 1}-02-28", "{year + 1}-03-08", 100))
}

test "a showing that outlasts the period is charged a period at a time" {
  decade = shown("2030-01-01", "2039-12-31", 1, "1")
  expect budget_of(366, 1, 0, []).fits(decade) and not budget_of(365, 1, 0, []).fits(decade)
}

test "old overexposure blocks only the periods that it's in" {
  budget = budget_of(8000, 5, 0, [shown("2023-01-01", "2023-12-31", 5000)])
  expect not budget.fits(shown("2028-12-30", "2028-12-30", 1))
  expect budget.fits(ten_days("2029-01"))
}

test "a showing needs its rest before the next commitment" {
  history = [ten_days("2020-01"), ten_days("2027-04")]
  expect budget_of(99_000, 5, 21, history).fits(ten_days("2027-03"))
  expect budget_of(99_000, 5, 22, history).clash(ten_days("2027-03")) == 1
}

test "the object can leave today, but not yesterday" {
  budget = budget_of(99_000, 5, 0, [])
  expect budget.fits(shown("2027-01-10", "2027-01-20", 50, travel_days: 3))
  expect not budget.fits(shown("2027-01-10", "2027-01-20", 50, travel_days: 4))
}

test "a later close can use the allowance to the last lux-hour" {
  budget = budget_of(16_800, 5, 0, [ten_days(each("2025-03", "2029-03"))])
  expect budget.has_light_until(ten_days("2027-03"), day("2027-03-11"))
  expect not budget.has_light_until(ten_days("2027-03"), day("2027-03-12"))
}

test "a period that's over already only stops a close that would add light to it" {
  // 5 March 2027 is a Friday.
  held = shown("2027-03-01", "2027-03-05", 100, "Mon-Fri 8")
  recent = budget_of(8000, 1, 0, [ten_days("2026-06")])
  expect recent.has_light_until(held, day(each("2027-03-01", "2027-03-07")))
  expect not recent.has_light_until(held, day("2027-03-08"))

  older = budget_of(8000, 1, 0, [shown("2026-03-08", "2026-03-08", 1000)])
  expect not older.fits(held) and older.has_light_until(held, day("2027-03-08"))
}

test "a later close needs its travel and rest before the next commitment leaves" {
  held = shown("2027-03-01", "2027-03-10", 100, travel_days: 2)
  budget = budget_of(99_000, 5, 10, [shown("2027-04-01", "2027-04-10", 100, travel_days: 3)])
  expect budget.is_free_until(held, day("2027-03-16"))
  expect not budget.is_free_until(held, day(each("2027-03-17", "2027-12-01")))
}

test "a clash only stops a later close, and only if it goes on after the old one" {
  (closes, is_free) = each(("2027-02-08", true), ("2027-02-09", false))
  budget = budget_of(99_000, 5, 30, [shown("2027-02-01", closes, 100)])
  expect budget.is_free_until(ten_days("2027-03"), day("2027-03-11")) == is_free
  expect budget.is_free_until(ten_days("2027-03"), day("2027-03-09"))
}
