// How far one of a showing's terms can go, if the others stay as they are.
import ./budget { Budget }
import ./days { Day }
import ./rules
import ./showing { Lux, Showing, max_lux }

// Returns the latest day on which the showing could close, or none if even one day is too much.
pub fn longest(budget: Budget, asked: Showing) -> Day? {
  claim if result is some(latest) { latest >= asked.first }
  claim every last: Day {
    if last >= asked.first {
      budget.allows(Showing { ..asked, last }) == (result is some(latest) and last <= latest)
    }
  }

  var fitting = asked.first - 1, refused = days.last_day + 1
  while refused - fitting > 1 {
    // Everything up to `fitting` fits, and nothing from `refused` on does.
    invariant every last: Day {
      if asked.first <= last <= fitting { budget.allows(Showing { ..asked, last }) }
    }

    invariant every last: Day {
      if last >= refused { not budget.allows(Showing { ..asked, last }) }
    }

    // Long showings are slow to check, so the length at most doubles before the search narrows.
    middle = fitting + min((refused - fitting) / 2, fitting - asked.first + 2)
    tried = asked.ending_on(middle)
    prove every last: Day {
      if last >= asked.first { rank_alike(budget, Showing { ..asked, last }, tried) }
    } by {
      less_fits_too(budget, Showing { ..asked, last }, tried)
    }

    if budget.fits(tried) { fitting = middle } else { refused = middle }
  }

  if fitting < asked.first { none } else { fitting }
}

// Returns the most lux that the showing could have, or none if even one is too much.
pub fn brightest(budget: Budget, asked: Showing) -> Lux? {
  claim every lux: Lux {
    budget.allows(Showing { ..asked, lux }) == (result is some(most) and lux <= most)
  }

  var fitting = 0, refused = max_lux + 1
  while refused - fitting > 1 {
    // Everything up to `fitting` fits, and nothing from `refused` on does.
    invariant every lux: Lux {
      if lux <= fitting { budget.allows(Showing { ..asked, lux }) }
    }

    invariant every lux: Lux {
      if lux >= refused { not budget.allows(Showing { ..asked, lux }) }
    }

    middle = (fitting + refused) / 2
    tried = asked.lit_at(middle)
    prove every lux: Lux { rank_alike(budget, Showing { ..asked, lux }, tried) } by {
      less_fits_too(budget, Showing { ..asked, lux }, tried)
    }

    if budget.fits(tried) { fitting = middle } else { refused = middle }
  }

  Lux.of(fitting)
}

// Returns the first day, from the one that was asked for, on which the whole showing could open and
// have at least as many open days.
pub fn earliest(budget: Budget, asked: Showing) -> Day? {
  claim if result is some(first) {
    asked.first <= first <= asked.latest_start()
      and would_do(budget, moved(asked, first), asked.first)
  }

  claim every first in asked.first..asked.latest_start() + 1 {
    if would_do(budget, moved(asked, first), asked.first) {
      result is some(found) and found <= first
    }
  }

  open_days = asked.open_days()
  var obstacle = asked.first
  for first in asked.first..asked.latest_start() + 1 {
    // No earlier start would do.
    invariant every done in asked.first..first {
      not would_do(budget, moved(asked, done), asked.first)
    }

    tried = asked.moved_to(first)
    if tried.open_days() < open_days { continue }

    // A period that ruled out one day usually rules out the next. If the showing is too much by
    // itself, so does one that begins in its first week. Trying those saves looking at all the
    // rest.
    if budget.is_overdrawn(obstacle, tried) { continue }
    if any day in first..min(first + 7, tried.last + 1) { budget.is_overdrawn(day, tried) } {
      continue
    }

    if budget.is_too_soon(tried) or budget.clash(tried) is not none { continue }
    period = budget.overdrawn_period(tried) else return first
    obstacle = period.first
  }

  none
}

// Whether a showing could be offered in place of one of its length from the requested start.
pub spec fn would_do(budget: Budget, later: Showing, requested: Int) -> Bool {
  budget.allows(later) and later.keeps_open_days(requested)
}

pub spec fn moved(asked: Showing, first: Int) -> Showing {
  require days.first_day <= first <= asked.latest_start()

  Showing { ..asked, first, last: asked.last + (first - asked.first) }
}

// Whether `a` is `b`, perhaps cut short or dimmed.
spec fn is_no_more_than(a: Showing, b: Showing) -> Bool {
  a.first == b.first
    and a.last <= b.last
    and a.lux <= b.lux
    and a.hours == b.hours
    and a.travel_days == b.travel_days
}

// If the greater of two showings fits, so does the lesser, which is why halving finds the limit.
spec fn rank_alike(budget: Budget, a: Showing, b: Showing) -> Bool {
  (not (is_no_more_than(a, b) and budget.allows(b)) or budget.allows(a))
    and (not (is_no_more_than(b, a) and budget.allows(a)) or budget.allows(b))
}

proof fn less_fits_too(budget: Budget, a: Showing, b: Showing) {
  claim rank_alike(budget, a, b)

  // Either of the two may be the lesser.
  if is_no_more_than(a, b) and budget.allows(b) { lesser_fits(budget, a, b) }
  if is_no_more_than(b, a) and budget.allows(a) { lesser_fits(budget, b, a) }
}

proof fn lesser_fits(budget: Budget, lesser: Showing, greater: Showing) {
  require is_no_more_than(lesser, greater) and budget.allows(greater)
  claim budget.allows(lesser)

  prove every first: Day {
    not rules.overdraws(budget.care, budget.history.showings, lesser, first)
  }
}
