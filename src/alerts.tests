import ./booking { Request }
import ./collection { Object }
import ./decision { Outcome }
import ./fixtures { day, shown }

type Step = Int where 0 <= it <= 20
type Few = Int where 0 <= it <= 4

// Showings on a coarse grid are often just a year apart. With no outcome, it's in showings.csv.
data Visit { step: Step, delay: Few, is_of_a: Bool, outcome: Outcome? }

fn Visit.first(self) -> Day { day("2027-01-01") + 51 * @step + @delay }

// A week, which gives 7 lux-hours. The second turn is of the other object.
fn Visit.booking(self, turn: Int) -> Booking {
  first = @first() + 7 * turn
  showing = Showing { ..shown("2027-01-01", "2027-01-01", 1, "1"), first, last: first + 6 }
  Booking { object: if @is_of_a == (turn == 0) { "A" } else { "B" }, venue: "", showing }
}

fn books_of(visits: [Visit], allowance: Step) -> Ledger {
  care = Care { allowance, years: 1, rest_days: 40 }
  var objects = Map<Text, Object>()
  var recorded = Map<Text, List<Booking>>()
  var decisions = List<Decision>()
  for id in ["A", "B"] {
    objects[id] = Object { id, title: "", medium: "", group: "Sea", care }
  }

  for at, visit in visits {
    booking = visit.booking(0)
    if visit.outcome is some(outcome) {
      bookings =
        List.filled_by(if outcome is :rotation { 2 } else { 1 }, turn => visit.booking(turn))
      decisions.push(Decision { request: "R{at}", outcome, decided_on: 0, bookings, asked: none })
    } else {
      recorded.get_or_insert(booking.object, []).push(booking)
    }
  }

  // The queue isn't in the order of the decisions, and some requests have been deleted.
  requests =
    decisions.last_items(3).map(made => Request { id: made.request, asked: made.bookings[0] })
  Ledger.new(objects, recorded, requests.reversed(), decisions)
}

type Week = Int where 0 <= it <= 30

// Showings on a grid of weeks often touch or tie. Today is in its first week.
data Commitment { week: Week, extra_weeks: Few, travel_days: Few }
type Commitments = List<Commitment> where it.size <= 5

fn Commitment.showing(self) -> Showing {
  first = day("2027-01-01") + 7 * @week
  plain = shown("2027-01-01", "2027-01-01", 100, travel_days: @travel_days)
  Showing { ..plain, first, last: first + 7 * @extra_weeks }
}

fn books_committed_to(showings: [Showing], rest_days: Few) -> Ledger {
  care = Care { allowance: 32_000, years: 1, rest_days }
  object = Object { id: "A", title: "", medium: "", group: "", care }
  rows = showings.map(showing => Booking { object: "A", venue: "", showing })
  Ledger.new(Map.of_pairs([("A", object)]), Map.of_pairs([("A", rows)]), [], [])
}

test "commitments are pointed out if they need an object twice on some day from today on" (
  commitments: Commitments,
  rest_days: Few,
  weeks_later: Week,
) {
  now = fixtures.today() + 7 * weeks_later
  showings = commitments.map(each => each.showing())
  is_twice = any on in now..now + 300 {
    showings.count(
      each => each.first - each.travel_days <= on <= each.last + each.travel_days + rest_days
    ) > 1
  }

  expect double_booked(books_committed_to(showings, rest_days), now)
    == if is_twice { ["A"] } else { [] }
}

test "an object is named if its budget has no room for one of its rows that isn't over" (
  visits: [Visit; 6],
  allowance: Step,
) {
  books = books_of(visits, allowance)
  today = visits[0].first() + each(6, 7)
  var expected = List<Text>()
  for id, rows in books.recorded {
    for at, row in rows {
      var others = books.other_bookings(id, "").map(each => each.showing)
      _ = others.remove(at)
      budget = fixtures.budget_of(allowance, 1, 40, others)
      if row.showing.last >= today and budget.overdrawn_period(row.showing) is not none {
        expected.push_unique(id)
      }
    }
  }

  expect overlit_objects(books, today) == expected
}

test "the requests to check are those that the queue marks, unless their run is over" (
  visits: [Visit; 6],
  allowance: Step,
) {
  books = books_of(visits, allowance)
  today = visits[0].first() + each(-1000, 6, 7, 13, 14)
  marked = books.queue().filter(
    row => standing.of_request(books, row, today).text.ends_with("check!")
      and books.current_booking(row).showing.last >= today
  )
  expect requests_to_check(books, today) == marked.map(row => row.id)
}
