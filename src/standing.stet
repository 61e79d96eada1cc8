// How a showing stands against an object's allowance and diary, in words.
import extra/tui { Style }
import ./budget { Budget }
import ./days { Day }
import ./exposure { Exposure }
import ./ledger { Ledger, Request }
import ./palette
import ./review { Review }
import ./showing { Showing }

pub data Finding { text: Text, is_good: Bool }

pub fn Finding.style(self) -> Style {
  if @is_good { palette.good } else { palette.bad }
}

fn good(text: Str) -> Finding { Finding { text, is_good: true } }

fn bad(text: Str) -> Finding { Finding { text, is_good: false } }

// A few words, for a list.
pub fn summary(budget: Budget, showing: Showing) -> Finding {
  if budget.is_too_soon(showing) {
    bad("date has passed")
  } else {
    conflict(budget, showing) else good("fits")
  }
}

fn conflict(budget: Budget, showing: Showing) -> Finding? {
  if budget.overdrawn_period(showing) is not none { return bad("too much light") }
  if budget.clash(showing) is not none { return bad("dates clash") }
  none
}

// A showing that's held is checked again, since the records may have changed since its approval.
pub fn of_request(books: Ledger, request: Request, today: Day) -> Finding {
  booking = books.current_booking(request)
  budget = books.budget(booking.object, request.id, today)
  decision = books.decision(request.id) else return summary(budget, booking.showing)
  if decision.is_held() and conflict(budget, booking.showing) is not none {
    return bad("{decision.outcome.name}: check!")
  }

  good(
    if decision.outcome is :offered { "offered {booking.object}" } else { decision.outcome.name }
  )
}

pub fn light(budget: Budget, showing: Showing) -> Finding {
  period =
    budget.fullest_period(showing) else return good("The gallery is closed on all these days")
  left = budget.care.allowance - period.total()
  dates = days.span_text(period.first, period.last)
  if left < 0 {
    return bad("{(-left).with_commas()} lux-hours over the allowance from {dates}")
  }

  good("{left.with_commas()} lux-hours left in the fullest period, {dates}")
}

pub fn diary(review: Review) -> Finding {
  showing = review.proposal()
  rest_days = review.object.care.rest_days
  if review.decision is none and review.budget.is_too_soon(showing) {
    return bad("It would have had to leave on {days.text(showing.leaves())}")
  }

  if review.budget.clash(showing) is some(at) {
    other = review.others[at]
    dates = days.span_text(other.showing.leaves(), other.showing.rests_until(rest_days))
    return bad("Booked, with travel and rest, {dates} for {other.venue}")
  }

  good(
    "Free for travel, display and rest, {days.span_text(showing.leaves(), showing.rests_until(rest_days))}"
  )
}

// Returns the other waiting requests that fit now, but wouldn't if the proposal were approved.
pub fn crowded_out(books: Ledger, review: Review) -> List<Text> {
  before = review.budget.value
  after = Budget { ..before, history: Exposure.new(before.history.showings + [review.proposal()]) }
  var ids = List<Text>()
  for other in books.requests {
    if other.asked.object != review.object.id or other.id == review.request.id { continue }
    if books.decision(other.id) is not none { continue }
    if before.fits(other.asked.showing) and not after.fits(other.asked.showing) {
      ids.push(other.id)
    }
  }

  ids
}

// Returns the objects whose commitments need them twice on some day from today on. No approval
// causes that, but the files can say anything.
pub fn double_booked(books: Ledger, today: Day) -> List<Text> {
  var ids = List<Text>()
  for id, bookings in books.recorded {
    rest_days = books.object(id).care.rest_days
    var coming =
      bookings.map(each => each.showing).filter(each => each.rests_until(rest_days) >= today)

    // In order of leaving, if any two clash then two neighbors do.
    coming.sort_by(each => each.leaves())
    if any at in 1..coming.size { coming[at - 1].clashes_with(coming[at], rest_days) } {
      ids.push(id)
    }
  }

  ids
}
