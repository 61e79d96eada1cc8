// Finds the trouble that's still to come, anywhere in the collection. This runs at every load, so
// it looks only at the years around each showing, and not at a whole history as a budget does.
import ./booking { Booking }
import ./collection { Care, DarkDays, Id }
import ./days { Day, period_end }
import ./decision { Decision }
import ./excess
import ./exposure { Exposure, total_received }
import ./ledger { Ledger }
import ./showing { Showing }
import ./standing

// Returns a line for each kind of trouble that there is.
pub fn warnings(books: Ledger, today: Day) -> List<Text> {
  var lines = List<Text>()
  if name_first(double_booked(books, today), "object") is some(named) {
    lines.push("In showings.csv, dates, travel or rest overlap for {named}.")
  }

  if name_first(overlit_objects(books, today), "object") is some(named) {
    lines.push("In showings.csv, light goes over the allowance for {named}.")
  }

  if name_first(requests_to_check(books, today), "request") is some(named) {
    lines.push("The queue says \"check!\" for {named}.")
  }

  lines
}

// As in "P-413 and 2 other objects".
fn name_first(ids: [Text], noun: Str) -> Text? {
  first = try ids.first()
  if ids.size == 1 { return first }
  "{first} and {(ids.size - 1).with_noun("other {noun}", "other {noun}s")}"
}

// Returns the objects whose commitments need them twice on some day from today on. No approval
// causes that, but the files can say anything.
pub fn double_booked(books: Ledger, today: Day) -> List<Text> {
  var ids = List<Text>()
  for id, bookings in books.recorded {
    rest_days = books.object(id).care.rest_days
    var coming =
      bookings.map(each => each.showing).filter(each => each.rests_until(rest_days) >= today)

    // In order of leaving, if any two clash then two neighbors do.
    coming.sort_by(each => each.leaves())
    if any at in 1..coming.size { coming[at - 1].clashes_with(coming[at], rest_days) } {
      ids.push(id)
    }
  }

  ids
}

// Whether `one` gives light to a period in which `all` go over the allowance.
spec fn lights_excess(care: Care, all: [Showing], one: Showing) -> Bool {
  any first: Day {
    one.received(first, period_end(first, care.years)) > 0
      and total_received(all, first, period_end(first, care.years)) > care.allowance
  }
}

spec fn is_heading_over(books: Ledger, id: Text, today: Day) -> Bool {
  books.objects.get(id) is some(object)
    and books.recorded.get(id) is some(rows)
    and any row in rows {
      row.showing.last >= today and lights_excess(object.care, books.showings(id), row.showing)
    }
}

spec fn is_to_check(books: Ledger, made: Decision, today: Day) -> Bool {
  made.is_held()
    and made.bookings[made.bookings.size - 1].showing.last >= today
    and any booking in made.bookings { standing.is_in_trouble(books, booking) }
}

// Returns the objects with a row in showings.csv that closes today or later, and gives light to a
// period that's over the allowance.
pub fn overlit_objects(books: Ledger, today: Day) -> List<Text> {
  claim every id: Text { result.has(id) == is_heading_over(books, id, today) }

  held = held_by_object(books)
  var ids = List<Text>()
  for id, rows in books.recorded {
    invariant every other: Text {
      ids.has(other) == (is_heading_over(books, other, today) and not _rest.has(other))
    }

    coming = rows.map(row => row.showing).filter(each => each.last >= today)
    if adds_to_excess(books.object(id).care, showings_of(books, held, id), coming) { ids.push(id) }
  }

  ids
}

// Returns the requests that are marked "check!" and close today or later, in the queue's order.
pub fn requests_to_check(books: Ledger, today: Day) -> List<Id> {
  claim every id: Id {
    result.has(id)
      == any made in books.decisions { made.request == id and is_to_check(books, made, today) }
  }

  held = held_by_object(books)
  marked = books.decisions.filter(made => needs_check(books, held, made, today))
  prove every made in books.decisions { marked.has(made) == is_to_check(books, made, today) }
  in_queue_order(books, marked)
}

fn in_queue_order(books: Ledger, decisions: [Decision]) -> List<Id> {
  proved require every made in decisions { books.decisions.has(made) and made.is_held() }
  claim every id: Id {
    result.has(id) == any made in decisions { made.request == id }
  }

  ids = Set.of(decisions.map(made => made.request))
  books.queue().map(row => row.id).filter(id => ids.has(id))
}

fn needs_check(books: Ledger, held: ShowingsByObject, made: Decision, today: Day) -> Bool {
  proved require has_held_showings(held, books.decisions) and books.decisions.has(made)
  claim result == is_to_check(books, made, today)

  if not made.is_held() or made.last_booking().showing.last < today { return false }
  prove every booking in made.bookings { books.showings(booking.object).has(booking.showing) }
  made.bookings.any(booking => has_conflict(books, held, booking))
}

fn has_conflict(books: Ledger, held: ShowingsByObject, booking: Booking) -> Bool {
  proved require has_held_showings(held, books.decisions)
  proved require books.showings(booking.object).has(booking.showing)
  claim result == standing.is_in_trouble(books, booking)

  care = books.object(booking.object).care
  all = showings_of(books, held, booking.object)

  // It's one of those, and so clashes with itself.
  proof second_clash_is_a_shared_day(all, booking.showing, care.rest_days)
  all.count(each => each.clashes_with(booking.showing, care.rest_days)) > 1
    or adds_to_excess(care, all, [booking.showing])
}

proof fn second_clash_is_a_shared_day(all: [Showing], one: Showing, rest_days: DarkDays) {
  require all.has(one)
  claim (all.count(each => each.clashes_with(one, rest_days)) > 1) == any day: Int {
    one.needs_day(rest_days, day) and all.count(each => each.needs_day(rest_days, day)) > 1
  }

  at = all.find(one) else return
  others = all[..at] + all[at + 1..]
  prove every day: Int {
    if one.needs_day(rest_days, day) {
      all.count(each => each.needs_day(rest_days, day))
        == 1 + others.count(each => each.needs_day(rest_days, day))
    }
  }

  other = others.first_where(each => each.clashes_with(one, rest_days)) else return
  both_left = max(one.leaves(), other.leaves())
  prove one.needs_day(rest_days, both_left)
    and others.count(each => each.needs_day(rest_days, both_left)) > 0
}

type ShowingsByObject = Map<Text, List<Showing>>

spec fn has_held_showings(held: ShowingsByObject, decisions: [Decision]) -> Bool {
  every id: Text {
    (held.get(id) else []) == decisions.flat_map(each => each.showings(id))
  }
}

fn held_by_object(books: Ledger) -> ShowingsByObject {
  claim has_held_showings(result, books.decisions)

  var held = ShowingsByObject()
  for at, made in books.decisions {
    invariant has_held_showings(held, books.decisions[..at])

    if made.is_held() { add_bookings(edit held, made.bookings) }
  }

  held
}

fn add_bookings(edit held: ShowingsByObject, bookings: [Booking]) {
  claim every id: Text {
    (held.get(id) else [])
      == ((old held).get(id) else [])
        + bookings.filter(each => each.object == id).map(each => each.showing)
  }

  for booking in bookings { held.get_or_insert(booking.object, []).push(booking.showing) }
}

fn showings_of(books: Ledger, held: ShowingsByObject, id: Str) -> List<Showing> {
  proved require has_held_showings(held, books.decisions)
  claim result == books.showings(id)

  (books.recorded.get(id) else []).map(row => row.showing) + (held.get(id) else [])
}

// Whether any of `chosen` gives light to a period in which `all` go over the allowance.
fn adds_to_excess(care: Care, all: [Showing], chosen: [Showing]) -> Bool {
  claim result == any one in chosen { lights_excess(care, all, one) }
  decreases chosen.size

  opens = chosen.min_by(each => each.first)?.first else return false
  closes = chosen.max_by(each => each.last)?.last else return false
  reach = days.longest_period(care.years)

  // Showings that are far apart are taken one at a time, to skip the years between them.
  if chosen.size > 1 and (closes - opens) / chosen.size > reach {
    for at, one in chosen {
      invariant every done in chosen[..at] { not lights_excess(care, all, done) }

      if adds_to_excess(care, all, [one]) { return true }
    }

    return false
  }

  from = max(opens - reach, days.first_day)
  near = all.filter(each => each.last >= from and each.first <= closes + reach)
  prove every first: Day {
    last = period_end(first, care.years)
    (total_received(chosen, first, last) > 0) == any one in chosen { one.received(first, last) > 0 }
  }

  prove every first: Day {
    if first < from or first > closes {
      total_received(chosen, first, period_end(first, care.years)) == 0
    }
  } by {
    no_light_outside_showings(chosen, first, period_end(first, care.years))
  }

  prove every first: Day {
    last = period_end(first, care.years)
    if from <= first <= closes {
      total_received(near, first, last) == total_received(all, first, last)
    }
  }

  suspects = Exposure.new(copy chosen)
  excess.in_any_period(care, Exposure.new(near), :included(suspects), from, closes)
}

proof fn no_light_outside_showings(all: [Showing], first: Int, last: Int) {
  claim if every each in all { each.last < first or each.first > last } {
    total_received(all, first, last) == 0
  }

  if all.last() is some(one) {
    showing.received_is_lux_times_hours(one, first, last)
    no_light_outside_showings(all[..all.size - 1], first, last)
  }
}
