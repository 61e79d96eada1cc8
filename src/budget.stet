// One object's allowance and history, and whether another showing would fit into them.
import ./collection { Care }
import ./days { AnyDay, Day, period_end }
import ./excess
import ./exposure { Exposure, total_received }
import ./rules
import ./showing { Showing }

pub data Budget { care: Care, history: Exposure, today: Day }

// A rolling period, with the lux-hours from the history and those that a new showing would add.
pub data Period { first: Day, last: AnyDay, used: Int, added: Int }

pub fn Period.total(self) -> Int { @used + @added }

pub spec fn Budget.allows(self, added: Showing) -> Bool {
  rules.fits(@care, @history.showings, @today, added)
}

pub fn Budget.fits(self, added: Showing) -> Bool {
  claim result == @allows(added)

  not @is_too_soon(added) and @clash(added) is none and @stays_within_allowance(added)
}

fn Budget.stays_within_allowance(self, added: Showing) -> Bool {
  claim result == rules.stays_within_allowance(@care, @history.showings, added)

  not excess.in_any_period(@care, @history, :added(added), days.first_day, days.last_day)
}

// What's left once these showings are held too.
pub fn Budget.including(self, showings: [Showing]) -> Budget {
  claim result.care == @care and result.history.showings == @history.showings + showings

  Budget { ..self, history: Exposure.new(@history.showings + showings) }
}

// Whether there's the light for a held showing, which isn't in the history, to close on `last`.
pub fn Budget.has_light_until(self, held: Showing, last: Day) -> Bool {
  claim result == rules.has_light_until(@care, @history.showings, held, last)

  if last <= held.last { return true }
  added = Showing { ..held, first: held.last + 1, last }
  prove every first: Day {
    end = period_end(first, @care.years)
    held.ending_on(last).received(first, end)
        == held.received(first, end) + added.received(first, end)
      and total_received(@history.showings + [held], first, end)
        == total_received(@history.showings, first, end) + held.received(first, end)
  } by {
    showing.later_close_adds_its_days(held, last, first, period_end(first, @care.years))
  }

  @including([held]).stays_within_allowance(added)
}

// Whether the object is free for that close, and for the travel and rest that would follow it.
pub fn Budget.is_free_until(self, held: Showing, last: Day) -> Bool {
  claim result == rules.is_free_until(@care, @history.showings, held, last)

  if last <= held.last { return true }
  rests_until = held.ending_on(last).rests_until(@care.rest_days)
  prove every other in @history.showings {
    other.rests_until(@care.rest_days) <= held.last
      or other.needs_day(@care.rest_days, max(other.leaves(), held.last + 1))
  }

  @history.showings.all(
    other => other.rests_until(@care.rest_days) <= held.last or other.leaves() > rests_until
  )
}

// Whether the object would have had to leave already.
pub fn Budget.is_too_soon(self, added: Showing) -> Bool { added.leaves() < @today }

// Returns the position in the history of a showing that needs the object on one of the same days.
pub fn Budget.clash(self, added: Showing) -> Size? {
  claim (result is none) == rules.keeps_clear(@care, @history.showings, added)

  @history.showings.find_where(other => added.clashes_with(other, @care.rest_days))
}

pub fn Budget.period(self, first: Day, added: Showing) -> Period {
  claim result.first == first and result.last == period_end(first, @care.years)
  claim result.used == total_received(@history.showings, first, result.last)
  claim result.added == added.received(first, result.last)

  last = period_end(first, @care.years)
  Period {
    first,
    last,
    used: @history.between(first, last),
    added: added.light_between(first, last),
  }
}

pub fn Budget.is_overdrawn(self, first: Day, added: Showing) -> Bool {
  claim result == rules.overdraws(@care, @history.showings, added, first)

  period = @period(first, added)
  period.added > 0 and period.total() > @care.allowance
}

// Of the periods that the showing gives any light to, returns the one with the most in all.
pub fn Budget.fullest_period(self, added: Showing) -> Period? {
  claim if result is some(found) { found.added > 0 and found == @period(found.first, added) }
  claim every first: Day { @is_no_fuller(first, added, result) }

  // Periods that begin sooner than this are over before the showing opens.
  from = max(added.first - days.longest_period(@care.years), days.first_day)
  prove every first: Day {
    if first < from or first > added.last { @is_no_fuller(first, added, none) }
  } by {
    showing.received_is_lux_times_hours(added, first, period_end(first, @care.years))
  }

  var fullest: Period? = none
  for first in from..added.last + 1 {
    invariant every done: Day {
      if done < first or done > added.last { @is_no_fuller(done, added, fullest) }
    }

    period = @period(first, added)
    if period.added > 0 and period.total() >= (fullest?.total() else period.total()) {
      fullest = period
    }
  }

  fullest
}

// Whether the period from `first` gets nothing from the showing, or holds no more than `fullest`.
spec fn Budget.is_no_fuller(self, first: Day, added: Showing, fullest: Period?) -> Bool {
  last = period_end(first, @care.years)
  added.received(first, last) == 0
    or fullest is some(found)
      and total_received(@history.showings, first, last) + added.received(first, last)
        <= found.used + found.added
}

// Returns the period that the showing would take furthest over the allowance.
pub fn Budget.overdrawn_period(self, added: Showing) -> Period? {
  claim (result is none) == rules.stays_within_allowance(@care, @history.showings, added)
  claim if result is some(found) {
    rules.overdraws(@care, @history.showings, added, found.first)
  }

  fullest = try @fullest_period(added)
  if fullest.total() > @care.allowance { fullest } else { none }
}
