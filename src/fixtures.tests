// Shorthand for the tests of several modules.
import time
import ./booking { Booking }
import ./budget { Budget }
import ./collection { Care, Object }
import ./days { Day }
import ./exposure { Exposure }
import ./hours { Hours }
import ./ledger { Ledger }
import ./sheets
import ./showing { Showing }

// What a terminal sends for these keys.
pub const up = "\x1b[A"
pub const down = "\x1b[B"
pub const right = "\x1b[C"
pub const left = "\x1b[D"
pub const escape = "\x1b"

pub fn day(iso: Str) -> Day {
  days.of_date(time.Date.read(iso) else panic("that's no date")) else panic("that's out of range")
}

// The date in every test that doesn't give another.
pub const usual_date = "2027-01-07"

pub fn today() -> Day { day(usual_date) }

pub fn shown(first: Str, last: Str, lux: Int, weekly: Str = "8", travel_days: Int = 0) -> Showing {
  hours = Hours.read(weekly) else panic("those aren't hours")
  Showing { first: day(first), last: day(last), lux, hours, travel_days }
}

// Each object has that many days, one after another, at 400 lux-hours a day.
pub fn turns_of(opens: Str, lengths: [(Str, Int)]) -> List<Booking> {
  var turns = List<Booking>(), first = day(opens)
  for (object, length) in lengths {
    showing = Showing { ..shown(opens, opens, 50), first, last: first + length - 1 }
    turns.push(Booking { object, venue: "Hall", showing })
    first += length
  }

  turns
}

pub fn budget_of(allowance: Int, years: Int, rest_days: Int, history: [Showing]) -> Budget {
  care = Care { allowance, years, rest_days }
  Budget { care, history: Exposure.new(copy history), today: today() }
}

pub const objects_header = "id,title,medium,group,allowance,years,rest_days\n"
pub const showings_header = "object,venue,opens,closes,lux,hours,travel_days\n"
pub const requests_header = "id,object,venue,opens,closes,lux,hours,travel_days\n"

pub fn two_objects() -> Map<Text, Object> {
  sheets.read_objects(objects_header + "A,,,,1,1,0\nB,,,,1,1,0\n")
}

pub const example_objects: Str = embed "../example/objects.csv"
pub const example_showings: Str = embed "../example/showings.csv"
pub const example_requests: Str = embed "../example/requests.csv"

// The collection in example/, before anything is decided.
pub fn example_books() -> Ledger {
  objects = sheets.read_objects(example_objects)
  recorded = sheets.read_showings(example_showings, objects)
  requests = sheets.read_requests(example_requests, objects)
  Ledger.new(objects, recorded, requests, [])
}

// The example's objects and showings, with just this row of requests.csv.
pub fn books_asked(row: Str) -> Ledger {
  books = example_books()
  text = "{requests_header}{row}\n"
  Ledger.new(books.objects, books.recorded, sheets.read_requests(text, books.objects), [])
}
