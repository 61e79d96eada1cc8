// What was decided for one request. The ledger makes these, and has the rules for doing so.
import ./booking { Booking, Request }
import ./collection { Id }
import ./days { Day }
import ./rotation
import ./showing { Showing }

// `offered` is for a related object in place of the one that was asked for.
pub type Outcome = approved | offered | declined | rotation

// A decision has all of its terms, so it still counts if its request is edited or cleared away.
pub data Decision {
  request: Id,
  outcome: Outcome,
  decided_on: Day,
  bookings: List<Booking>,  // one, or a rotation's turns
  asked: Booking?,          // what its request asked for that day, which older files don't say
} where if outcome is :rotation { rotation.is_rotation(bookings) } else { bookings.size == 1 }

pub fn Decision.is_held(self) -> Bool { @outcome is not :declined }

// As in "R-01 was approved".
pub fn Decision.verb(self) -> Str {
  if @outcome is :rotation { "approved as a rotation" } else { @outcome.name }
}

pub fn Decision.has_begun(self, today: Day) -> Bool {
  @is_held() and @bookings.any(each => each.showing.leaves() < today)
}

// The booking that has the close. In a rotation, that's the last turn.
pub fn Decision.last_booking(self) -> read Booking { @bookings[@bookings.size - 1] }

// One of its bookings, as it would be if that object took the whole run.
pub fn Decision.whole_run(self, booking: Booking) -> Booking {
  Booking { ..booking, showing: rotation.run_of(@bookings) }
}

// Whether the request now asks for something that this decision didn't judge.
pub fn Decision.is_outdated_by(self, request: Request) -> Bool {
  @asked is some(asked)
    and request.asked != asked
    and not (@is_held() and @bookings.any(each => @whole_run(each) == request.asked))
}

// Whether a request's terms, apart from its close, are all as they were at this decision, or all as
// they're held.
pub fn Decision.matches_but_for_close(self, row: Booking) -> Bool {
  @asked is some(asked) and row.is_same_but_for_close(asked)
    or @bookings.any(each => row.is_same_but_for_close(@whole_run(each)))
}

// The showings for which it holds this object.
pub spec fn Decision.showings(self, id: Text) -> [Showing] {
  @bookings
    .filter(each => @outcome is not :declined and each.object == id)
    .map(each => each.showing)
}

// Whether this is `was` with the request's close, and with nothing else changed in what it holds.
pub spec fn Decision.takes_close_of(self, request: Request, was: Decision) -> Bool {
  (@request, @outcome) == (was.request, was.outcome)
    and @asked == request.asked
    and @bookings.size == was.bookings.size
    and every at, held in was.bookings {
      last = if at == was.bookings.size - 1 {
        request.asked.showing.last
      } else {
        held.showing.last
      }

      has_terms(@bookings[at], held, held.showing.first) and @bookings[at].showing.last == last
    }
}

// Whether the row opens on that day, and has all the booking's terms other than its dates.
pub spec fn has_terms(row: Booking, booking: Booking, opens: Day) -> Bool {
  (row.object, row.venue, row.showing.first) == (booking.object, booking.venue, opens)
    and row.showing.lux == booking.showing.lux
    and row.showing.hours == booking.showing.hours
    and row.showing.travel_days == booking.showing.travel_days
}
