// Shorthand for the tests of several modules.
import time
import ./budget { Budget }
import ./collection { Care }
import ./days { Day }
import ./exposure { Exposure }
import ./hours { Hours }
import ./showing { Showing }

pub fn day(iso: Str) -> Day {
  days.of_date(time.Date.read(iso) else panic("that's no date")) else panic("that's out of range")
}

pub fn shown(first: Str, last: Str, lux: Int, weekly: Str = "8", travel_days: Int = 0) -> Showing {
  hours = Hours.read(weekly) else panic("those aren't hours")
  Showing { first: day(first), last: day(last), lux, hours, travel_days }
}

// Today is 7 January 2027.
pub fn budget_of(allowance: Int, years: Int, rest_days: Int, history: [Showing]) -> Budget {
  care = Care { allowance, years, rest_days }
  Budget { care, history: Exposure.new(copy history), today: day("2027-01-07") }
}
