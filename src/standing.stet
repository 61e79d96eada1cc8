// How a showing stands against an object's allowance and diary, in words.
import extra/tui { Style }
import ./booking { Booking, Request }
import ./budget { Budget }
import ./collection { Care }
import ./days { Day, period_end }
import ./decision { Decision }
import ./ledger { Ledger }
import ./palette
import ./rotation
import ./rules
import ./showing { Showing }

pub data Finding { text: Text, is_good: Bool }

pub fn Finding.style(self) -> Style {
  if @is_good { palette.good } else { palette.bad }
}

fn good(text: Str) -> Finding { Finding { text, is_good: true } }

fn bad(text: Str) -> Finding { Finding { text, is_good: false } }

// A few words, for a list.
pub fn summary(budget: Budget, showing: Showing) -> Finding {
  claim result.is_good == budget.allows(showing) and result.is_good == (result.text == "fits")

  if budget.is_too_soon(showing) {
    bad("date has passed")
  } else {
    conflict(budget, showing) else good("fits")
  }
}

// A few words on one turn of a rotation: the lux-hours that it leaves, or why it doesn't fit.
pub fn of_turn(budget: Budget, showing: Showing, is_waiting: Bool) -> Finding {
  claim if is_waiting {
    result.is_good == budget.allows(showing)
  } else {
    result.is_good == (conflict(budget, showing) is none)
  }

  if is_waiting and budget.is_too_soon(showing) { return bad("date has passed") }
  if budget.overdrawn_period(showing) is some(period) {
    return bad("over by {(period.total() - budget.care.allowance).with_commas()}")
  }

  if budget.clash(showing) is not none { return bad("dates clash") }
  period = budget.fullest_period(showing) else return good("gallery closed")
  good("{(budget.care.allowance - period.total()).with_commas()} left")
}

fn conflict(budget: Budget, showing: Showing) -> Finding? {
  claim (result is none)
    == (rules.stays_within_allowance(budget.care, budget.history.showings, showing)
      and rules.keeps_clear(budget.care, budget.history.showings, showing))

  if budget.overdrawn_period(showing) is not none { return bad("too much light") }
  if budget.clash(showing) is not none { return bad("dates clash") }
  none
}

// Whether all of the object's showings, including this one, overfill a period that it lights.
spec fn is_overlit(books: Ledger, held: Booking, care: Care) -> Bool {
  any first: Day {
    held.showing.received(first, period_end(first, care.years)) > 0
      and books.light(held.object, first, period_end(first, care.years)) > care.allowance
  }
}

// Whether they need the object twice on a day that this one needs it.
spec fn is_needed_twice(books: Ledger, held: Booking, care: Care) -> Bool {
  any day: Int {
    held.showing.needs_day(care.rest_days, day)
      and books.demands(held.object, care.rest_days, day) > 1
  }
}

pub spec fn is_in_trouble(books: Ledger, held: Booking) -> Bool {
  books.objects.get(held.object) is some(object)
    and (is_overlit(books, held, object.care) or is_needed_twice(books, held, object.care))
}

proof fn history_shows_trouble(books: Ledger, made: Decision, held: Booking, care: Care) {
  require books.decisions.has(made) and made.is_held() and made.bookings.has(held)

  spec others = books.showings_apart_from(held.object, made.request)
  claim is_overlit(books, held, care)
    == not rules.stays_within_allowance(care, others, held.showing)
  claim is_needed_twice(books, held, care) == not rules.keeps_clear(care, others, held.showing)

  ledger.history_lacks_only_its_own(books, made, held)
}

// Whether the request differs from what it's known to have asked for, and from anything it holds.
spec fn has_changed(request: Request, made: Decision) -> Bool {
  is_given = match made.outcome {
    :approved | :offered => made.bookings == [request.asked]
    :rotation => request.asked.showing == rotation.run_of(made.bookings)
      and any turn in made.bookings {
        turn.object == request.asked.object and turn.venue == request.asked.venue
      }
    :declined => false
  }

  made.asked is not none and made.asked != request.asked and not is_given
}

// A showing that's held is checked again, since the records may have changed since its approval.
pub fn of_request(books: Ledger, request: Request, today: Day) -> Finding {
  claim match books.decision(request.id) {
    none => (result.text == "fits") == rules.fits(
      books.object(request.asked.object).care,
      books.showings(request.asked.object),
      today,
      request.asked.showing,
    )
    some(made) => {
      if made.is_held() and any held in made.bookings { is_in_trouble(books, held) } {
        not result.is_good and result.text == "{made.outcome.name}: check!"
      } else if has_changed(request, made) {
        not result.is_good and result.text == "{made.outcome.name}: changed!"
      } else if made.outcome is :offered {
        result.is_good and result.text == "offered {made.bookings[0].object}"
      } else {
        result.is_good and result.text == made.outcome.name
      }
    }
  }

  asked = request.asked
  decision = books.decision(request.id)
    else return summary(books.budget(asked.object, request.id, today), asked.showing)

  if decision.is_held() {
    for at, held in decision.bookings {
      invariant every done in 0..at { not is_in_trouble(books, decision.bookings[done]) }

      budget = books.budget(held.object, request.id, today)
      proof history_shows_trouble(books, decision, held, budget.care)
      if conflict(budget, held.showing) is not none {
        return bad("{decision.outcome.name}: check!")
      }
    }
  }

  if decision.is_outdated_by(request) { return bad("{decision.outcome.name}: changed!") }

  good(
    if decision.outcome is :offered {
      "offered {decision.bookings[0].object}"
    } else {
      decision.outcome.name
    }
  )
}

pub fn light(budget: Budget, showing: Showing) -> Finding {
  period =
    budget.fullest_period(showing) else return good("The gallery is closed on all these days")
  left = budget.care.allowance - period.total()
  dates = days.span_text(period.first, period.last)
  if left < 0 {
    return bad("{(-left).with_commas()} lux-hours over the allowance from {dates}")
  }

  good("{left.with_commas()} lux-hours left in the fullest period, {dates}")
}

// `others` are the bookings of the budget's history.
pub fn diary(budget: Budget, others: [Booking], showing: Showing, is_waiting: Bool) -> Finding {
  rest_days = budget.care.rest_days
  if is_waiting and budget.is_too_soon(showing) {
    return bad("It would have had to leave on {days.text(showing.leaves())}")
  }

  if budget.clash(showing) is some(at) {
    other = others[at]
    dates = days.span_text(other.showing.leaves(), other.showing.rests_until(rest_days))
    return bad("Booked, with travel and rest, {dates} for {other.venue}")
  }

  good(
    "Free for travel, display and rest, {days.span_text(showing.leaves(), showing.rests_until(rest_days))}"
  )
}

// Returns the other waiting requests that fit now, but wouldn't if this one were given these
// bookings, which are each of a different object, in place of any that it holds of those objects.
pub fn crowded_out(books: Ledger, request: Str, bookings: [Booking], today: Day) -> List<Text> {
  held = books.decisions
    .filter(each => each.request == request and each.is_held())
    .flat_map(each => each.bookings)
  budgets = Map.of(bookings, booking => {
    others = books.budget(booking.object, request, today)
    own = held.filter(each => each.object == booking.object).map(each => each.showing)
    (booking.object, (others.including(own), others.including([booking.showing])))
  })

  var ids = List<Text>()
  for other in books.requests {
    (before, after) = budgets.get(other.asked.object) else continue
    if other.id == request or books.decision(other.id) is not none { continue }
    if before.fits(other.asked.showing) and not after.fits(other.asked.showing) {
      ids.push(other.id)
    }
  }

  ids
}
