// Days as numbers, so that lengths and overlaps are plain arithmetic.
import time { Date }
import zone

// The numbers count from 1 January 1970.
pub const first_day = -62_091  // 1 January 1800
pub const last_day = 376_199   // 31 December 2999

// A day on which something can be shown. The range keeps every sum of light inside an Int.
pub type Day = Int where first_day <= it <= last_day

// Periods, travel and rest reach up to a century beyond those days.
pub type AnyDay = Int where first_day - 100_000 <= it <= last_day + 100_000

pub type Years = Int where 1 <= it <= 100

pub fn of_date(date: Date) -> Day? { Day.of(date.day_number()) }

pub fn date(day: AnyDay) -> Date { Date.from_day_number(day) }

// As in 1 Mar 2027.
pub fn text(day: AnyDay) -> Text { zone.format("%-d %b %Y", date(day).start_of_day()) }

pub fn span_text(first: AnyDay, last: AnyDay) -> Text {
  if first == last { text(first) } else { "{text(first)} to {text(last)}" }
}

// No run of that many calendar years has more days than this.
pub fn longest_period(years: Years) -> Int { 366 * years }

// The last day of the run of `years` calendar years that begins on `first`, which is the eve of its
// anniversary. A run from 29 February takes in all of a last February that is shorter.
pub fn period_end(first: Int, years: Years) -> AnyDay {
  require first_day - 40_000 <= first <= last_day
  claim first + 365 * years - 1 <= result <= first + 366 * years - 1
  claim is_anniversary(date(first), years, date(result + 1))

  start = date(first)
  proof time.date_round_trip_from_day(first)
  proof years_have_365_or_366_days(start.year, years)
  anniversary = Date.of(start.year + years, start.month, start.day)
    else Date.of(start.year + years, 3, 1)
    else panic("every year has a 1 March")
  proof time.epoch_day_round_trip(anniversary)
  anniversary.day_number() - 1
}

spec fn is_anniversary(start: Date, years: Int, later: Date) -> Bool {
  is_missing = start.month == 2 and start.day == 29 and time.month_length(later.year, 2) == 28
  later.year == start.year + years
    and (later.month, later.day) == if is_missing { (3, 1) } else { (start.month, start.day) }
}

spec fn month_start(year: time.Year, month: time.Month) -> Int {
  time.epoch_day(Date { year, month, day: 1 })
}

proof fn years_have_365_or_366_days(year: time.Year, years: Int) {
  require 0 <= years <= 9999 - year
  claim every month: time.Month {
    365 * years <= month_start(year + years, month) - month_start(year, month) <= 366 * years
  }

  if years > 0 {
    years_have_365_or_366_days(year, years - 1)
    time.year_length(year + years - 1)
  }
}
