import ./fixtures { budget_of, day, shown }

// This takes 8,000 lux-hours.
fn past_display() -> Showing { shown("2025-03-01", "2025-03-10", 100) }

// This would take 400 lux-hours a day, and 12,400 in all.
fn march() -> Showing { shown("2027-03-01", "2027-03-31", 50) }

test "a showing is cut or dimmed to the light that's left" {
  budget = budget_of(16_000, 5, 0, [past_display()])
  expect longest(budget, march()) == day("2027-03-20")
  expect brightest(budget, march()) == 32
}

test "a showing that fits is told how much room it has" {
  budget = budget_of(24_800, 5, 0, [])
  expect longest(budget, march()) == day("2027-05-01")
  expect brightest(budget, march()) == 100
}

test "closing sooner can clear a commitment, but dimming can't" {
  budget = budget_of(99_000, 5, 10, [shown("2027-04-05", "2027-04-10", 50, travel_days: 2)])
  expect longest(budget, march()) == day("2027-03-23")
  expect brightest(budget, march()) is none
}

test "nothing is offered when the allowance is spent" {
  budget = budget_of(8000, 5, 0, [past_display()])
  expect longest(budget, march()) is none and brightest(budget, march()) is none
}

test "an allowance that can't be reached leaves only the program's own limits" {
  budget = budget_of(1_000_000_000_000, 1, 0, [])
  expect longest(budget, march()) == days.last_day and brightest(budget, march()) == max_lux
}

test "a showing waits until enough old light has left the period" {
  // The last period with all the old days ends on 28 February 2030, and has room for 20 new ones.
  // Each period after it drops more light than it gains.
  budget = budget_of(16_000, 5, 0, [past_display()])
  expect earliest(budget, march()) == day("2030-02-09")
}

test "the earliest start can be in a gap between commitments" {
  history = [shown("2027-06-01", "2027-06-30", 1), shown("2027-03-20", "2027-04-10", 1)]
  expect earliest(budget_of(99_000, 5, 10, history), march()) == day("2027-04-21")
  expect earliest(budget_of(99_000, 5, 11, history), march()) == day("2027-07-12")
}

test "a date that has passed is moved to when the object could arrive" {
  stale = shown("2020-01-01", "2020-01-10", 50, travel_days: 3)
  expect earliest(budget_of(99_000, 5, 0, []), stale) == day("2027-01-10")
}

test "waiting doesn't help a showing that's too much by itself" {
  expect earliest(budget_of(12_399, 5, 0, []), march()) is none
  expect earliest(budget_of(12_400, 5, 0, []), march()) == march().first
}

test "a start with fewer open days is passed over, even if no other fits" {
  // 2 March 2027 is a Tuesday, and the showing takes 400 lux-hours.
  tuesday = shown("2027-03-02", "2027-03-02", 50, "Tue 8")
  expect earliest(budget_of(8000, 5, 0, [past_display()]), tuesday) == day("2030-03-05")
  expect earliest(budget_of(399, 5, 0, []), tuesday) is none
}

test "a later start may have more open days, or other ones" {
  // 7 March 2027 is a Sunday, so one of these two days is open.
  sunday = shown("2027-03-07", "2027-03-08", 50, "Sat-Sun 8")
  (busy_until, first) = each(("2027-03-07", "2027-03-12"), ("2027-03-12", "2027-03-13"))
  budget = budget_of(99_000, 5, 0, [shown("2027-03-01", busy_until, 1)])
  expect earliest(budget, sunday) == day(first)
}
