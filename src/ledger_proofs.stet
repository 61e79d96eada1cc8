// The lemmas behind the ledger's claims.
part of ledger

proof fn light_by_decision(decisions: [Decision], id: Text, first: Int, last: Int) {
  claim total_received(decisions.flat_map(each => each.showings(id)), first, last)
    == decisions.sum(each => total_received(each.showings(id), first, last))

  if not decisions.is_empty() {
    light_by_decision(decisions[..decisions.size - 1], id, first, last)
  }
}

proof fn demands_by_decision(decisions: [Decision], id: Text, rest_days: Int, day: Int) {
  claim decisions.flat_map(each => each.showings(id)).count(held => held.needs_day(rest_days, day))
    == decisions.sum(each => each.showings(id).count(held => held.needs_day(rest_days, day)))

  if not decisions.is_empty() {
    demands_by_decision(decisions[..decisions.size - 1], id, rest_days, day)
  }
}

// No decision holds an object twice.
proof fn holds_once(made: Decision, held: Booking) {
  require made.is_held() and made.bookings.has(held)
  claim made.showings(held.object) == [held.showing] by { cases made.bookings.size }
}

// A held showing and the history that it's checked against make up the whole, with nothing left out
// and nothing counted twice.
pub proof fn history_lacks_only_its_own(books: Ledger, made: Decision, held: Booking) {
  require books.decisions.has(made) and made.is_held() and made.bookings.has(held)

  spec id = held.object
  spec others = books.showings_apart_from(id, made.request)
  claim every first: Int {
    every last: Int {
      books.light(id, first, last)
        == total_received(others, first, last) + held.showing.received(first, last)
    }
  }

  claim every rest_days: Int {
    every day: Int {
      books.demands(id, rest_days, day)
        == others.count(each => each.needs_day(rest_days, day))
          + if held.showing.needs_day(rest_days, day) { 1 } else { 0 }
    }
  }

  at = books.decisions.find(made) else return
  before = books.decisions[..at]
  after = books.decisions[at + 1..]

  // Taking the decision out of the list leaves none for its request.
  prove books.decisions == before + [made] + after
  prove every each in before + after { each.request != made.request }
  prove books.decisions.filter(each => each.request != made.request) == before + after
  recorded = (books.recorded.get(id) else []).map(booking => booking.showing)
  earlier = before.flat_map(each => each.showings(id))
  later = after.flat_map(each => each.showings(id))
  prove others == recorded + earlier + later
  holds_once(made, held)
  prove books.showings(id) == recorded + earlier + [held.showing] + later
}

// Each object has at most one turn, so it's enough that each turn fits by itself.
proof fn turns_keep_the_rules(books: Ledger, request: Request, made: Decision, today: Day) {
  require made.is_held() and every turn in made.bookings { books.can_take(request, turn, today) }
  claim every id, object in books.objects {
    made.showings(id) == []
      or made.showings(id) is [added] and rules.fits(object.care, books.showings(id), today, added)
  }

  prove every turn in made.bookings { made.showings(turn.object) == [turn.showing] } by {
    holds_once(made, turn)
  }
}

// Only one object's showings change, and that object has the light and the days for it.
proof fn new_close_keeps_the_rules(
  books: Ledger,
  request: Request,
  was: Decision,
  now: Decision,
  today: Day,
) {
  require was.is_held()
    and books.allows_new_close(request, was, today)
    and now.takes_close_of(request, was)
  claim every id: Text {
    every first: Int {
      total_received(now.showings(id), first, today - 1)
        == total_received(was.showings(id), first, today - 1)
    }
  }

  claim every id, object in books.objects {
    every first: Day {
      end = period_end(first, object.care.years)
      added =
        total_received(now.showings(id), first, end) - total_received(was.showings(id), first, end)
      added <= 0 or books.light(id, first, end) + added <= object.care.allowance
    }
  }

  claim every id, object in books.objects {
    every day: Int {
      rest_days = object.care.rest_days
      added = now.showings(id).count(each => each.needs_day(rest_days, day))
        - was.showings(id).count(each => each.needs_day(rest_days, day))
      added <= 0 or books.demands(id, rest_days, day) + added <= 1
    }
  }

  held = was.bookings[was.bookings.size - 1]
  close = request.asked.showing.last
  moved = held.showing.ending_on(close)
  holds_once(was, held)
  holds_once(now, now.bookings[now.bookings.size - 1])
  prove now.showings(held.object) == [moved]
  prove every id: Text { id == held.object or now.showings(id) == was.showings(id) } by {
    cases was.bookings.size
  }

  history_lacks_only_its_own(books, was, held)
  rest = books.objects.get(held.object)?.care.rest_days else return
  others = books.showings_apart_from(held.object, request.id)
  prove every day: Int {
    if moved.needs_day(rest, day) and not held.showing.needs_day(rest, day) {
      others.count(each => each.needs_day(rest, day)) == 0
        and books.demands(held.object, rest, day) == 0
    }
  }

  prove every first: Int {
    every last: Int {
      (close > held.showing.last
          or moved.received(first, last) <= held.showing.received(first, last))
        and (last >= today or moved.received(first, last) == held.showing.received(first, last))
    }
  } by {
    showing.new_close_spares_the_past(held.showing, close, first, last)
  }
}
