// The search for a rolling period that some showings give light to, and that's over the allowance.
import ./collection { Care }
import ./days { AnyDay, Day, period_end }
import ./exposure { Exposure, total_received }
import ./showing { Showing }

// The showings that are in question, and how they stand to the object's history.
pub type Suspects =
  | added(Showing)           // one that isn't in it yet
  | included(read Exposure)  // some that are

// Whether the suspects give any light from `first` to `last`, and the object gets more than its
// allowance in those days.
pub spec fn is_excess(
  care: Care,
  history: Exposure,
  suspects: Suspects,
  first: Int,
  last: Int,
) -> Bool {
  used = total_received(history.showings, first, last)
  match suspects {
    :added(showing) =>
      showing.received(first, last) > 0 and used + showing.received(first, last) > care.allowance
    :included(part) => total_received(part.showings, first, last) > 0 and used > care.allowance
  }
}

// Whether there's an excess in a period that begins on any day from `from` to `to`. A load and the
// search for a rotation ask this thousands of times, so it rules out whole ranges of periods at
// once.
pub fn in_any_period(
  care: Care,
  history: Exposure,
  suspects: Suspects,
  from: Day,
  to: Day,
) -> Bool {
  require from <= to
  claim result == any first: Day {
    from <= first <= to and is_excess(care, history, suspects, first, period_end(first, care.years))
  }

  decreases to - from

  if from == to {
    return in_span(care, history, suspects, from, period_end(from, care.years))
  }

  // None of those periods has more light than the span that takes in all of them.
  last = to + days.longest_period(care.years)
  prove every first: Day {
    if from <= first <= to
        and is_excess(care, history, suspects, first, period_end(first, care.years)) {
      is_excess(care, history, suspects, from, last)
    }
  } by {
    more_days_have_more_light(history, suspects, first, period_end(first, care.years), from, last)
  }

  if not in_span(care, history, suspects, from, last) { return false }

  middle = from + (to - from) / 2
  in_any_period(care, history, suspects, from, middle)
    or in_any_period(care, history, suspects, middle + 1, to)
}

fn in_span(care: Care, history: Exposure, suspects: Suspects, first: Day, last: AnyDay) -> Bool {
  claim result == is_excess(care, history, suspects, first, last)

  match suspects {
    :added(showing) => {
      light = showing.light_between(first, last)
      light > 0 and history.between(first, last) + light > care.allowance
    }
    :included(part) =>
      part.between(first, last) > 0 and history.between(first, last) > care.allowance
  }
}

proof fn more_days_have_more_light(
  history: Exposure,
  suspects: Suspects,
  first: Int,
  last: Int,
  earlier: Int,
  later: Int,
) {
  require earlier <= first and last <= later
  claim total_received(history.showings, first, last)
    <= total_received(history.showings, earlier, later)
  claim match suspects {
    :added(showing) => showing.received(first, last) <= showing.received(earlier, later)
    :included(part) =>
      total_received(part.showings, first, last) <= total_received(part.showings, earlier, later)
  }
}
