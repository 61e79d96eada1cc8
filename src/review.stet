// The request that the curator has open, and the terms that she could give it.
import ./booking { Booking, Request }
import ./budget { Budget }
import ./collection { Object }
import ./days { Day }
import ./decision { Decision }
import ./ledger { Ledger }
import ./offers
import ./showing { Lux, Showing }

pub type Choice = unchanged | shorter | dimmer | later

// How far each term can go while the other two stay as they are.
pub data Limits { last: Day?, lux: Lux?, first: Day? }

pub type Review {
  pub readonly request: Request,
  pub readonly decision: Decision?,
  pub readonly object: Object,
  pub readonly others: Frozen<List<Booking>>,  // in the order of the budget's history
  pub readonly budget: Frozen<Budget>,
  pub readonly asked: Showing,  // or what is held, once the request has been given a showing
  pub readonly terms: Showing,
  pub readonly limits: Limits,
  pub readonly choice: Choice = :unchanged,
}
  claim @budget.care == @object.care
  claim @others.map(each => each.showing) == @budget.history.showings
  claim if @decision is none { @asked == @request.asked.showing }
  claim is_within(@terms, @asked)
  // The limits are never left over from other terms or another object.
  claim @limits == limits_of(@budget.value, @terms, @asked)
  claim @limits.are_exact(@budget.value, @terms, @asked)

// Whether a showing is no longer, brighter or earlier than another, and has its hours and travel.
pub spec fn is_within(given: Showing, asked: Showing) -> Bool {
  given.last - given.first <= asked.last - asked.first
    and given.lux <= asked.lux
    and given.first >= asked.first
    and given.hours == asked.hours
    and given.travel_days == asked.travel_days
}

// Whether `other` differs from the terms only in the way that the choice is about.
spec fn is_variation(other: Showing, terms: Showing, choice: Choice) -> Bool {
  has_same_length = other.last - other.first == terms.last - terms.first
  (choice == :shorter or has_same_length)
    and (choice == :dimmer or other.lux == terms.lux)
    and (choice == :later or other.first == terms.first)
    and other.hours == terms.hours
    and other.travel_days == terms.travel_days
}

// Whether each limit fits, and nothing beyond it does. A start also has to keep the open days, and
// is sought from the date that was asked for.
spec fn Limits.are_exact(self, budget: Budget, terms: Showing, asked: Showing) -> Bool {
  is_longest = (@last else terms.first) >= terms.first and every other: Showing {
    if is_variation(other, terms, :shorter) {
      budget.allows(other) == (@last is some(last) and other.last <= last)
    }
  }

  is_brightest = every other: Showing {
    if is_variation(other, terms, :dimmer) {
      budget.allows(other) == (@lux is some(lux) and other.lux <= lux)
    }
  }

  is_earliest = asked.first <= (@first else asked.first) <= terms.latest_start()
    and every other: Showing {
      if is_variation(other, terms, :later) and other.first >= asked.first {
        if offers.would_do(budget, other, asked.first) {
          @first is some(first) and first <= other.first
        } else {
          @first != other.first
        }
      }
    }

  is_longest and is_brightest and is_earliest
}

// Whether the review's object, history and decision are what the ledger has for its request.
pub spec fn Review.is_from(self, books: Ledger, today: Day) -> Bool {
  books.objects.get(@object.id) == @object
    and @budget.history.showings == books.showings_apart_from(@object.id, @request.id)
    and (@decision is not none or @budget.history.showings == books.showings(@object.id))
    and @budget.today == today
    and @decision == books.decision(@request.id)
}

fn limits_of(budget: Budget, terms: Showing, asked: Showing) -> Limits {
  claim result.are_exact(budget, terms, asked)

  soonest = terms.moved_to(asked.first)
  first = offers.earliest(budget, soonest)
  prove every other: Showing {
    if is_variation(other, terms, :later) and other.first >= asked.first {
      other.first <= soonest.latest_start() and other == offers.moved(soonest, other.first)
    }
  }

  Limits { last: offers.longest(budget, terms), lux: offers.brightest(budget, terms), first }
}

// Opens a request as it was asked for, or as it was decided.
pub fn Review.new(books: Ledger, request: Request, today: Day) -> Review {
  claim result.request == request and result.is_from(books, today)
  claim result.object.id == books.current_booking(request).object
  claim result.terms == books.current_booking(request).showing and result.choice == :unchanged

  booking = books.current_booking(request)
  Review.of(books, request, booking.object, booking.showing, today)
}

// Opens a waiting request as it was asked for, but with another object.
pub fn Review.with_object(books: Ledger, request: Request, object: Str, today: Day) -> Review {
  claim result.request == request and result.is_from(books, today)
  claim result.object.id == object
  claim result.terms == request.asked.showing and result.choice == :unchanged

  Review.of(books, request, object, request.asked.showing, today)
}

fn Review.of(books: Ledger, request: Request, object: Str, asked: Showing, today: Day) -> Review {
  proved require books.decision(request.id) is not none or asked == request.asked.showing

  budget = books.budget(object, request.id, today)
  limits = limits_of(budget, asked, asked)
  Review {
    request,
    decision: books.decision(request.id),
    object: books.object(object),
    others: Frozen.of(books.other_bookings(object, request.id)),
    budget: Frozen.of(budget),
    asked,
    terms: asked,
    limits,
  }
}

pub fn Review.is_substitute(self) -> Bool { @object.id != @request.asked.object }

// Whether `other` is of the kind that the choice offers. A later one has to keep its open days.
spec fn Review.is_of_kind(self, other: Showing, choice: Choice) -> Bool {
  is_variation(other, @terms, choice) and (choice != :later or other.keeps_open_days(@asked.first))
}

// Returns the terms with one of them taken to its limit, or none if nothing fits. It's never longer
// or brighter than was asked for, even if there's room.
pub fn Review.at_limit(self, choice: Choice) -> Showing? {
  claim if result is some(offer) { is_within(offer, @asked) and @is_of_kind(offer, choice) }

  claim if result is some(offer) { choice == :unchanged or @budget.allows(offer) }

  // It gives up no more than it has to.
  claim every other: Showing {
    if @is_of_kind(other, choice) and is_within(other, @asked) and @budget.allows(other) {
      result is some(offer) and is_within(other, offer)
    }
  }

  // Nor is it none if anything would fit, even beyond the request.
  claim every other: Showing {
    if @is_of_kind(other, choice) and other.first >= @asked.first and @budget.allows(other) {
      result is not none
    }
  }

  match choice {
    :unchanged => @terms
    :shorter => @terms.ending_on(min(try @limits.last, @terms.first + @asked.day_count() - 1))
    :dimmer => @terms.lit_at(min(try @limits.lux, @asked.lux))
    :later => @terms.moved_to(try @limits.first)
  }
}

// Returns the showing that a choice stands for. A change that leaves the gallery closed on all of
// its days is no offer.
pub fn Review.option(self, choice: Choice) -> Showing? {
  claim result is none or result == @at_limit(choice)
  claim if result is some(offer) {
    is_within(offer, @asked) and (choice == :unchanged or @budget.allows(offer))
  }

  claim if result is some(offer) { offer == @terms or offer.is_lit() }

  // The borrower never loses an open day by waiting.
  claim if choice == :later and result is some(offer) { offer.keeps_open_days(@asked.first) }

  claim if @at_limit(choice) is some(offer) and offer.is_lit() { result == offer }

  // The curator is never left without an offer while a real showing of that kind would fit. But if
  // the gallery is closed on all the days from the requested start, so may it be from the earliest.
  claim every other: Showing {
    if @is_of_kind(other, choice)
        and is_within(other, @asked)
        and @budget.allows(other)
        and other.is_lit()
        and (choice != :later or @terms.moved_to(@asked.first).is_lit()) {
      result is some(offer) and offer.is_lit()
    }
  }

  offer = try @at_limit(choice)
  proof showing.lit_if_open(offer)
  proof showing.lit_if_open(@terms.moved_to(@asked.first))
  if offer == @terms or offer.light() > 0 { offer } else { none }
}

// The showing that's on the chart, and that an approval would be for.
pub fn Review.proposal(self) -> Showing {
  claim result == @option(@choice)
  claim is_within(result, @asked) and (@choice == :unchanged or @budget.allows(result))

  @option(@choice) else panic("only a choice that has a showing is taken")
}

// The proposal, with the object that's open.
pub fn Review.booking(self) -> Booking {
  claim result.object == @object.id and result.showing == @proposal()

  Booking { object: @object.id, venue: @request.asked.venue, showing: @proposal() }
}

// Returns false if that choice has no showing.
pub fn Review.choose(edit self, choice: Choice) -> Bool {
  if @option(choice) is none { return false }
  @choice = choice
  true
}

pub type Step = sooner | later | shorter | longer | dimmer | brighter

const lux_step = 5
const days_step = 7

// Takes one step from the proposal. The limits then follow the new terms, so that a showing can
// give up a little of each.
pub fn Review.adjust(edit self, step: Step) {
  require @decision is none

  terms = stepped(@proposal(), @asked, step)
  limits = limits_of(@budget.value, terms, @asked)
  (@terms, @limits, @choice) = (terms, limits, :unchanged)
}

// Steps stop at what was asked for.
fn stepped(terms: Showing, asked: Showing, step: Step) -> Showing {
  proved require is_within(terms, asked)
  claim is_within(result, asked)

  latest_close = min(terms.first + asked.day_count() - 1, days.last_day)
  match step {
    :sooner => terms.moved_to(max(terms.first - days_step, asked.first))
    :later => terms.moved_to(min(terms.first + days_step, terms.latest_start()))
    :shorter => terms.ending_on(max(terms.last - days_step, terms.first))
    :longer => terms.ending_on(min(terms.last + days_step, latest_close))
    :dimmer => terms.lit_at(max(terms.lux.round_up(lux_step) - lux_step, 1))
    :brighter => terms.lit_at(min((terms.lux + 1).round_up(lux_step), asked.lux))
  }
}
