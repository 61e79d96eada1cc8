// The request that the curator has open, and the terms that she could give it.
import ./budget { Budget }
import ./collection { Object }
import ./days { Day }
import ./ledger { Booking, Decision, Ledger, Request }
import ./offers
import ./showing { Lux, Showing }

pub type Choice = unchanged | shorter | dimmer | later

// How far each term can go while the other two stay as they are.
pub data Limits { last: Day?, lux: Lux?, first: Day? }

pub type Review {
  pub readonly request: Request,
  pub readonly decision: Decision?,
  pub readonly object: Object,
  pub readonly others: Frozen<List<Booking>>,  // in the order of the budget's history
  pub readonly budget: Frozen<Budget>,
  pub readonly asked: Showing,  // or what is held, once the request has been given a showing
  pub readonly terms: Showing,
  pub readonly limits: Limits,
  pub readonly choice: Choice = :unchanged,
}
  // The limits are never left over from other terms or another object.
  claim @limits == limits_of(@budget.value, @terms, @asked)

fn limits_of(budget: Budget, terms: Showing, asked: Showing) -> Limits {
  Limits {
    last: offers.longest(budget, terms),
    lux: offers.brightest(budget, terms),
    first: offers.earliest(budget, terms.moved_to(asked.first)),
  }
}

// Opens a request as it was asked for, or as it was decided.
pub fn Review.new(books: Ledger, request: Request, today: Day) -> Review {
  booking = books.current_booking(request)
  Review.of(books, request, booking.object, booking.showing, today)
}

// Opens a waiting request as it was asked for, but with another object.
pub fn Review.with_object(books: Ledger, request: Request, object: Str, today: Day) -> Review {
  Review.of(books, request, object, request.asked.showing, today)
}

fn Review.of(books: Ledger, request: Request, object: Str, asked: Showing, today: Day) -> Review {
  budget = books.budget(object, request.id, today)
  limits = limits_of(budget, asked, asked)
  Review {
    request,
    decision: books.decision(request.id),
    object: books.object(object),
    others: Frozen.of(books.other_bookings(object, request.id)),
    budget: Frozen.of(budget),
    asked,
    terms: asked,
    limits,
  }
}

pub fn Review.is_substitute(self) -> Bool { @object.id != @request.asked.object }

// Returns the terms with one of them taken to its limit, or none if nothing fits. It's never longer
// or brighter than was asked for, even if there's room.
pub fn Review.at_limit(self, choice: Choice) -> Showing? {
  match choice {
    :unchanged => @terms
    :shorter => @terms.ending_on(min(try @limits.last, @terms.first + @asked.day_count() - 1))
    :dimmer => @terms.lit_at(min(try @limits.lux, @asked.lux))
    :later => @terms.moved_to(try @limits.first)
  }
}

// Returns the showing that a choice stands for. A change that leaves the gallery closed on all of
// its days is no offer.
pub fn Review.option(self, choice: Choice) -> Showing? {
  offer = try @at_limit(choice)
  if offer == @terms or offer.light() > 0 { offer } else { none }
}

// The showing that's on the chart, and that an approval would be for.
pub fn Review.proposal(self) -> Showing {
  @option(@choice) else panic("only a choice that has a showing is taken")
}

// Returns false if that choice has no showing.
pub fn Review.choose(edit self, choice: Choice) -> Bool {
  if @option(choice) is none { return false }
  @choice = choice
  true
}

pub type Step = sooner | later | shorter | longer | dimmer | brighter

const lux_step = 5
const days_step = 7

// Takes one step from the proposal. The limits then follow the new terms, so that a showing can
// give up a little of each.
pub fn Review.adjust(edit self, step: Step) {
  require @decision is none

  terms = stepped(@proposal(), @asked, step)
  limits = limits_of(@budget.value, terms, @asked)
  (@terms, @limits, @choice) = (terms, limits, :unchanged)
}

// Steps stop at what was asked for.
fn stepped(terms: Showing, asked: Showing, step: Step) -> Showing {
  latest_close = min(terms.first + asked.day_count() - 1, days.last_day)
  match step {
    :sooner => terms.moved_to(max(terms.first - days_step, asked.first))
    :later => terms.moved_to(min(terms.first + days_step, terms.latest_start()))
    :shorter => terms.ending_on(max(terms.last - days_step, terms.first))
    :longer => terms.ending_on(min(terms.last + days_step, latest_close))
    :dimmer => terms.lit_at(max(terms.lux.round_up(lux_step) - lux_step, 1))
    :brighter => terms.lit_at(min((terms.lux + 1).round_up(lux_step), asked.lux))
  }
}
