import ./fixtures { day, shown }

test "light is brightness times the hours that the gallery is open" {
  // March 2027 has five Mondays and four Fridays.
  march = shown("2027-03-01", "2027-03-31", 50, "Tue-Thu 7; Fri 10; Sat-Sun 7", travel_days: 9)
  expect march.light() == 50 * (22 * 7 + 4 * 10)
  expect march.light_between(day("2020-01-01"), day("2027-03-02")) == 50 * 7
  expect march.light_between(day("2027-04-01"), day("2030-01-01")) == 0
}

test "an open day is one with any hours" {
  expect shown("2027-09-14", "2028-01-09", 60, "Tue-Thu 7; Fri 10; Sat-Sun 7").open_days() == 102
  expect shown("2027-10-02", "2027-12-19", 50, "Thu-Sun 5").open_days() == 46
}

test "a showing can leave the day after another's rest ends, and no sooner" {
  // It's back on 3 April, and rests until the 13th.
  march = shown("2027-03-01", "2027-03-31", 50, travel_days: 3)
  soon = shown("2027-04-15", "2027-04-30", 50, travel_days: 2)
  later = shown("2027-04-16", "2027-04-30", 50, travel_days: 2)
  expect march.clashes_with(soon, 10) and soon.clashes_with(march, 10)
  expect not march.clashes_with(later, 10) and not later.clashes_with(march, 10)
}
