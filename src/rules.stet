// What it means for a showing to fit, in the brief's terms. The claims in other modules refer to
// this, and none of it is built into the program.
import ./collection { Care }
import ./days { Day, period_end }
import ./exposure { total_received }
import ./showing { Showing }

// Whether the added showing gives light to the period that begins on `first`, and leaves it over
// the allowance. A period that's already over doesn't stand in the way of a showing outside it.
pub spec fn overdraws(care: Care, others: [Showing], added: Showing, first: Day) -> Bool {
  last = period_end(first, care.years)
  added.received(first, last) > 0
    and total_received(others, first, last) + added.received(first, last) > care.allowance
}

pub spec fn stays_within_allowance(care: Care, others: [Showing], added: Showing) -> Bool {
  every first: Day { not overdraws(care, others, added, first) }
}

pub spec fn keeps_clear(care: Care, others: [Showing], added: Showing) -> Bool {
  every other in others {
    every day: Int {
      not (added.needs_day(care.rest_days, day) and other.needs_day(care.rest_days, day))
    }
  }
}

pub spec fn fits(care: Care, others: [Showing], today: Day, added: Showing) -> Bool {
  added.first - added.travel_days >= today
    and keeps_clear(care, others, added)
    and stays_within_allowance(care, others, added)
}

// Whether no period gains light and ends up over the allowance if `held` closes on `last` instead.
pub spec fn has_light_until(care: Care, others: [Showing], held: Showing, last: Day) -> Bool {
  last <= held.last or every first: Day {
    end = period_end(first, care.years)
    light = held.ending_on(last).received(first, end)
    light == held.received(first, end)
      or total_received(others, first, end) + light <= care.allowance
  }
}

// Whether the object is free for all that a close on `last` would add or put off, which is every
// day from after the old close to the end of the new rest.
pub spec fn is_free_until(care: Care, others: [Showing], held: Showing, last: Day) -> Bool {
  last <= held.last or every other in others {
    every day: Int {
      not (held.last < day <= last + held.travel_days + care.rest_days
        and other.needs_day(care.rest_days, day))
    }
  }
}
