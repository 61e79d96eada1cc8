// Finds the trouble that's still to come, anywhere in the collection. This runs at every load, so
// it looks only at the years around each showing, and not at a whole history as a budget does.
import ./collection { Care }
import ./days { Day, period_end }
import ./exposure { Exposure }
import ./ledger { Booking, Ledger }
import ./showing { Showing }

// Returns the objects with a row in showings.csv that closes today or later, and gives light to a
// period that's over the allowance.
pub fn overlit_objects(books: Ledger, today: Day) -> List<Text> {
  held = held_by_object(books)
  var ids = List<Text>()
  for id, rows in books.recorded {
    coming = rows.map(row => row.showing).filter(each => each.last >= today)
    if adds_to_excess(books.object(id).care, showings_of(books, held, id), coming) { ids.push(id) }
  }

  ids
}

// Returns the requests that are marked "check!" and close today or later, in the queue's order.
pub fn requests_to_check(books: Ledger, today: Day) -> List<Text> {
  held = held_by_object(books)
  var marked = Set<Text>()
  for made in books.decisions {
    if not made.is_held() or made.last_booking().showing.last < today { continue }
    if made.bookings.any(booking => needs_check(books, held, booking)) { marked.add(made.request) }
  }

  books.queue().map(row => "{row.id}").filter(id => marked.has(id))
}

fn needs_check(books: Ledger, held: ShowingsByObject, booking: Booking) -> Bool {
  care = books.object(booking.object).care
  all = showings_of(books, held, booking.object)

  // It's one of those, and so clashes with itself.
  all.count(each => each.clashes_with(booking.showing, care.rest_days)) > 1
    or adds_to_excess(care, all, [booking.showing])
}

type ShowingsByObject = Map<Text, List<Showing>>

fn held_by_object(books: Ledger) -> ShowingsByObject {
  var held = ShowingsByObject()
  for made in books.decisions {
    if not made.is_held() { continue }
    for booking in made.bookings { held.get_or_insert(booking.object, []).push(booking.showing) }
  }

  held
}

fn showings_of(books: Ledger, held: ShowingsByObject, id: Str) -> List<Showing> {
  (books.recorded.get(id) else []).map(row => row.showing) + (held.get(id) else [])
}

// Whether any of `chosen` gives light to a period in which `all` go over the allowance.
fn adds_to_excess(care: Care, all: [Showing], chosen: [Showing]) -> Bool {
  opens = chosen.min_by(each => each.first)?.first else return false
  closes = chosen.max_by(each => each.last)?.last else return false
  reach = 366 * care.years

  // Showings that are far apart are taken one at a time, to skip the years between them.
  if chosen.size > 1 and (closes - opens) / chosen.size > reach {
    return chosen.any(each => adds_to_excess(care, all, [each]))
  }

  from = max(opens - reach, days.first_day)
  near = all.filter(each => each.last >= from and each.first <= closes + reach)
  has_excess(care, Exposure.new(near), Exposure.new(copy chosen), from, closes)
}

// The same, for the periods that begin on any day from `from` to `to`.
fn has_excess(care: Care, all: Exposure, chosen: Exposure, from: Day, to: Day) -> Bool {
  require from <= to

  // None of those periods has more light than the span that takes in all of them.
  last = if from == to { period_end(to, care.years) } else { to + 366 * care.years }
  if chosen.between(from, last) == 0 or all.between(from, last) <= care.allowance { return false }

  middle = from + (to - from) / 2
  from == to
    or has_excess(care, all, chosen, from, middle)
    or has_excess(care, all, chosen, middle + 1, to)
}
