import ./fixtures { day }

test "days run from 1800 to 2999" {
  expect text(first_day) == "1 Jan 1800" and text(last_day) == "31 Dec 2999"
}

test "a period ends on the eve of its anniversary" {
  (first, years, last) = each(
    ("2027-01-01", 1, "2027-12-31"),
    ("2027-03-01", 1, "2028-02-29"),
    ("2028-02-28", 1, "2029-02-27"),
    ("2028-02-29", 1, "2029-02-28"),
    ("2028-02-29", 4, "2032-02-28"),
    ("2096-02-29", 4, "2100-02-28"),
    ("2027-06-15", 5, "2032-06-14"),
    ("1800-01-01", 100, "1899-12-31"),
  )
  expect period_end(day(first), years) == day(last)
}
