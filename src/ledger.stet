// The collection, what it has been shown for, what is asked of it and what has been decided.
part ledger_proofs

import ./booking { Booking, Request }
import ./budget { Budget }
import ./collection { Id, Object }
import ./days { Day, period_end }
import ./decision { Decision, Outcome, has_terms }
import ./exposure { Exposure, total_received }
import ./rotation
import ./rules
import ./showing { Showing }

pub table Refusal  | message: Str {
  request_changed  | "That request has changed in the files."
  already_decided  | "That request has already been decided."
  not_related      | "That object isn't related to the one that was asked for."
  does_not_fit     | "That showing doesn't fit with what the files hold now."
  decision_changed | "That decision has changed in the files."
  has_left         | "The object has already left for that showing, so its light stays counted."
  request_gone     | "That request is no longer in requests.csv, so it has no close to take."
  same_close       | "The request's close is the one that's held."
  other_edits      | "The request's other terms are neither as they were at the decision nor as they're held."
  has_closed       | "That showing closed before today."
  close_has_passed | "The new close is before today."
  before_opening   | "The new close is before the opening."
  turn_too_short   | "The new close would leave the last turn under seven days."
  too_much_light   | "The new close would add light beyond the object's allowance."
  dates_clash      | "The new close, with its travel and rest, would overlap another showing."
}

Refusal is Shown {
  fn text(self) -> Text { @message }
}

pub type Ledger {
  pub readonly objects: Map<Text, Object>,
  pub readonly recorded: Map<Text, List<Booking>>,  // past displays and commitments, by object
  pub readonly requests: List<Request>,
  pub readonly decisions: List<Decision>,
}
  claim is_keyed_by_id(@objects)
  claim is_one_per_request(@decisions)
  claim every method { keeps_allowances(old self, self) }
  claim every method { keeps_days_apart(old self, self) }
  claim every method {
    identical(@objects, old @objects)
      and identical(@recorded, old @recorded)
      and @requests == old @requests
  }

pub spec fn is_keyed_by_id(objects: Map<Text, Object>) -> Bool {
  every id, object in objects { object.id == id }
}

pub spec fn is_one_per_request(decisions: [Decision]) -> Bool {
  every each in decisions { decisions.count(other => other.request == each.request) == 1 }
}

// Whether going from `was` to `now` adds no light to a period that it leaves over the allowance.
pub spec fn keeps_allowances(was: Ledger, now: Ledger) -> Bool {
  every id, object in was.objects {
    every first: Day {
      now.light(id, first, period_end(first, object.care.years))
        <= max(object.care.allowance, was.light(id, first, period_end(first, object.care.years)))
    }
  }
}

// Whether it books no object for a day on which it's already needed.
pub spec fn keeps_days_apart(was: Ledger, now: Ledger) -> Bool {
  every id, object in was.objects {
    every day: Int {
      now.demands(id, object.care.rest_days, day)
        <= max(1, was.demands(id, object.care.rest_days, day))
    }
  }
}

// Every showing of the object, whether it's past, committed, approved or offered.
pub spec fn Ledger.showings(self, id: Text) -> [Showing] {
  (@recorded.get(id) else []).map(booking => booking.showing)
    + @decisions.flat_map(each => each.showings(id))
}

// The same, apart from the one that's held for this request.
pub spec fn Ledger.showings_apart_from(self, id: Text, request: Text) -> [Showing] {
  (@recorded.get(id) else []).map(booking => booking.showing)
    + @decisions.filter(each => each.request != request).flat_map(each => each.showings(id))
}

// The lux-hours that all of its showings give the object from `first` to `last`.
pub spec fn Ledger.light(self, id: Text, first: Int, last: Int) -> Int {
  claim result == total_received(@showings(id), first, last) by {
    light_by_decision(@decisions, id, first, last)
  }

  (@recorded.get(id) else []).sum(booking => booking.showing.received(first, last))
    + @decisions.sum(each => total_received(each.showings(id), first, last))
}

// How many of them need the object on this day.
pub spec fn Ledger.demands(self, id: Text, rest_days: Int, day: Int) -> Int {
  claim result == @showings(id).count(each => each.needs_day(rest_days, day)) by {
    demands_by_decision(@decisions, id, rest_days, day)
  }

  (@recorded.get(id) else []).count(booking => booking.showing.needs_day(rest_days, day))
    + @decisions.sum(each => each.showings(id).count(held => held.needs_day(rest_days, day)))
}

pub fn Ledger.new(
  take objects: Map<Text, Object>,
  take recorded: Map<Text, List<Booking>>,
  take requests: List<Request>,
  take decisions: List<Decision>,
) -> Ledger {
  proved require is_keyed_by_id(objects) and is_one_per_request(decisions)

  Ledger { objects, recorded, requests, decisions }
}

pub fn Ledger.object(self, id: Str) -> read Object {
  @objects.get(id) else panic("files that name an unknown object aren't loaded")
}

// The object and those that are related to it, in the order of objects.csv.
pub fn Ledger.group(self, id: Str) -> List<Id> {
  claim @is_group(result, id)

  asked = @object(id)
  var ids = List<Id>()
  for _, object in @objects {
    invariant ids.all_distinct(each => each)
    invariant every other: Id {
      ids.has(other) == (@can_stand_for(other, id) and not _rest.has(other))
    }

    if object.id == id or object.is_related_to(asked) { ids.push(object.id) }
  }

  ids
}

// Whether `ids` has each object that can stand for this one, once, and no other.
pub spec fn Ledger.is_group(self, ids: [Id], id: Text) -> Bool {
  ids.all_distinct(each => each) and every other: Id { ids.has(other) == @can_stand_for(other, id) }
}

// The object of each of the decision's bookings.
pub fn Ledger.objects_of(self, decision: Decision) -> List<Object> {
  decision.bookings.map(each => @object(each.object))
}

pub fn Ledger.decision(self, request: Str) -> read Decision? {
  @decisions.first_where(each => each.request == request)
}

pub fn Ledger.has_request(self, id: Str) -> Bool { @requests.any(each => each.id == id) }

// The requests, and then a stand-in for each one that was cleared away while it held a showing.
pub fn Ledger.queue(self) -> List<Request> {
  claim result.size >= @requests.size and result[..@requests.size] == @requests
  claim every each in @decisions {
    if each.is_held() {
      any row in result { row.id == each.request }
    }
  }

  listed = Set.of(@requests.map(each => each.id))
  cleared = @decisions.filter(each => each.is_held() and not listed.has(each.request))
  @requests
    + cleared.map(each => Request { id: each.request, asked: each.whole_run(each.bookings[0]) })
}

// What is held for the request, or else what it asks for. For a rotation that's the whole run, with
// the object that's asked for if it has a turn, and otherwise the first.
pub fn Ledger.current_booking(self, request: Request) -> Booking {
  made = @decision(request.id) else return request.asked
  if not made.is_held() { return request.asked }
  made.whole_run(
    made.bookings.first_where(each => each.object == request.asked.object) else made.bookings[0]
  )
}

// Returns the object's bookings, apart from the one that's held for this request.
pub fn Ledger.other_bookings(self, id: Str, request: Str) -> List<Booking> {
  claim result.map(booking => booking.showing) == @showings_apart_from(id, request)

  var bookings = copy @recorded.get(id) else []
  for at, made in @decisions {
    invariant bookings.map(booking => booking.showing)
      == (@recorded.get(id) else []).map(booking => booking.showing)
        + @decisions[..at]
          .filter(each => each.request != request)
          .flat_map(each => each.showings(id))

    if made.is_held() and made.request != request {
      bookings.append(made.bookings.filter(each => each.object == id))
    }
  }

  bookings
}

// What the object has left for this request. Its history is in the order of `other_bookings`.
pub fn Ledger.budget(self, id: Str, request: Str, today: Day) -> Budget {
  claim result.care == @object(id).care and result.today == today
  claim result.history.showings == @showings_apart_from(id, request)
  claim if @decision(request) is none { result.history.showings == @showings(id) }

  history = Exposure.new(@other_bookings(id, request).map(booking => booking.showing))
  Budget { care: @object(id).care, history, today }
}

// Whether the booking fits among its object's showings, apart from any that this request holds.
pub spec fn Ledger.has_room_for(self, request: Text, booking: Booking, today: Day) -> Bool {
  @objects.get(booking.object) is some(object)
    and rules.fits(
      object.care,
      @showings_apart_from(booking.object, request),
      today,
      booking.showing,
    )
}

// Holds an object for a request. `request` is the one that the curator saw.
pub fn Ledger.approve(edit self, request: Request, object: Id, showing: Showing, today: Day) {
  claim succeeds
    == (old @is_waiting(request)
      and old @can_stand_for(object, request.asked.object)
      and rules.fits(@object(object).care, (old self).showings(object), today, showing))
  claim if fails { @decisions == old @decisions }
  claim if succeeds {
    @decisions
      == old @decisions + [
        Decision {
          request: request.id,
          outcome: if object == request.asked.object { :approved } else { :offered },
          decided_on: today,
          bookings: [Booking { object, venue: request.asked.venue, showing }],
          asked: request.asked,
        },
      ]
  }

  @ensure_waiting(request)
  if not @can_stand_for(object, request.asked.object) { fail Refusal.not_related }
  if not @budget(object, request.id, today).fits(showing) { fail Refusal.does_not_fit }

  outcome: Outcome = if object == request.asked.object { :approved } else { :offered }
  booking = Booking { object, venue: request.asked.venue, showing }
  @decisions.push(Decision {
    request: request.id,
    outcome,
    decided_on: today,
    bookings: [booking],
    asked: request.asked,
  })
}

// Holds the objects for all of a rotation's turns, or for none.
pub fn Ledger.rotate(edit self, request: Request, turns: [Booking], today: Day) {
  require rotation.is_rotation(turns)
  claim succeeds
    == (old @is_waiting(request)
      and every turn in turns { (old self).can_take(request, turn, today) })
  claim if fails { @decisions == old @decisions }
  claim if succeeds {
    @decisions
      == old @decisions + [
        Decision {
          request: request.id,
          outcome: :rotation,
          decided_on: today,
          bookings: turns,
          asked: request.asked,
        },
      ]
  }

  @ensure_waiting(request)
  for turn in turns {
    if not @can_stand_for(turn.object, request.asked.object) { fail Refusal.not_related }
    if not @budget(turn.object, request.id, today).fits(turn.showing) { fail Refusal.does_not_fit }
  }

  made = Decision {
    request: request.id,
    outcome: :rotation,
    decided_on: today,
    bookings: copy turns,
    asked: request.asked,
  }

  proof turns_keep_the_rules(self, request, made, today)
  @decisions.push(made)
}

// Whether the turn's object may stand for the request, and has the light and the days for it.
pub spec fn Ledger.can_take(self, request: Request, turn: Booking, today: Day) -> Bool {
  @can_stand_for(turn.object, request.asked.object)
    and @objects.get(turn.object) is some(object)
    and rules.fits(object.care, @showings(turn.object), today, turn.showing)
}

pub fn Ledger.decline(edit self, request: Request, today: Day) {
  claim succeeds == old @is_waiting(request)
  claim every id: Text { @showings(id) == (old self).showings(id) }
  claim if fails { @decisions == old @decisions }
  claim if succeeds {
    @decisions
      == old @decisions + [
        Decision {
          request: request.id,
          outcome: :declined,
          decided_on: today,
          bookings: [request.asked],
          asked: request.asked,
        },
      ]
  }

  @ensure_waiting(request)
  @decisions.push(Decision {
    request: request.id,
    outcome: :declined,
    decided_on: today,
    bookings: [request.asked],
    asked: request.asked,
  })
}

// Puts a request back in the queue. `decision` is the one that the curator saw.
pub fn Ledger.undo(edit self, decision: Decision, today: Day) {
  claim succeeds == ((old @decisions).has(decision) and not decision.has_begun(today))
  claim if fails { @decisions == old @decisions }
  claim if succeeds { is_permutation(@decisions + [decision], old @decisions) }

  // Light that has been received is never given back.
  claim every id: Text {
    every first: Int {
      @light(id, first, today - 1) == (old self).light(id, first, today - 1)
    }
  }

  at = @decisions.find(decision) else fail Refusal.decision_changed
  if decision.has_begun(today) { fail Refusal.has_left }

  prove every first: Int {
    not decision.is_held()
      or every held in decision.bookings { held.showing.received(first, today - 1) == 0 }
  }

  _ = @decisions.remove(at)
}

// Whether the held showing may take the close that's in its request.
pub spec fn Ledger.allows_new_close(self, request: Request, made: Decision, today: Day) -> Bool {
  held = made.bookings[made.bookings.size - 1]
  last = request.asked.showing.last
  fewest_days = if made.outcome is :rotation { 7 } else { 1 }
  others = @showings_apart_from(held.object, request.id)
  @requests.has(request)
    and @decision(request.id) == made
    and last != held.showing.last
    and min(last, held.showing.last) >= today
    and last - held.showing.first + 1 >= fewest_days
    and (made.asked is some(asked) and has_terms(request.asked, asked, asked.showing.first)
      or any turn in made.bookings {
        has_terms(request.asked, turn, made.bookings[0].showing.first)
      })
    and @objects.get(held.object) is some(object)
    and rules.has_light_until(object.care, others, held.showing, last)
    and rules.is_free_until(object.care, others, held.showing, last)
}

// Why a held showing can't take the close that's in its request, if it can't. `request` and
// `decision` are the ones that the curator saw.
pub fn Ledger.new_close_refusal(
  self,
  request: Request,
  decision: Decision,
  today: Day,
) -> Refusal? {
  require decision.is_held()
  claim (result is none) == @allows_new_close(request, decision, today)

  if not @has_request(request.id) { return :request_gone }
  if not @requests.has(request) { return :request_changed }
  if @decision(request.id) != decision { return :decision_changed }

  Booking { object, showing: held, .. } = decision.last_booking()
  last = request.asked.showing.last
  if last == held.last { return :same_close }
  if not decision.matches_but_for_close(request.asked) { return :other_edits }
  if held.last < today { return :has_closed }
  if last < today { return :close_has_passed }
  if last < decision.bookings[0].showing.first { return :before_opening }
  if decision.outcome is :rotation and last + 1 - held.first < rotation.week {
    return :turn_too_short
  }

  budget = @budget(object, request.id, today)
  if not budget.has_light_until(held, last) { return :too_much_light }
  if not budget.is_free_until(held, last) { return :dates_clash }
  none
}

// Gives a held showing the close that's in its request, even if the object has left.
pub fn Ledger.change_close(edit self, request: Request, decision: Decision, today: Day) {
  require decision.is_held()
  claim succeeds == (old self).allows_new_close(request, decision, today)
  claim if fails { @decisions == old @decisions }
  claim if succeeds {
    (old @decisions).find(decision) is some(at)
      and @decisions.size == (old @decisions).size
      and @decisions == (old @decisions)[..at] + [@decisions[at]] + (old @decisions)[at + 1..]
      and @decisions[at].takes_close_of(request, decision)
      and @decisions[at].decided_on == today
  }

  // Light that has been received is never given back.
  claim every id: Text {
    every first: Int {
      @light(id, first, today - 1) == (old self).light(id, first, today - 1)
    }
  }

  if @new_close_refusal(request, decision, today) is some(refusal) { fail refusal }

  at = @decisions.find(decision) else panic("a decision that has changed is refused")
  bookings = decision.bookings[..decision.bookings.size - 1]
    + [decision.last_booking().ending_on(request.asked.showing.last)]

  // allow(slow-guard): a rotation has at most four turns to check.
  made = Decision { ..decision, decided_on: today, bookings, asked: request.asked }
  proof new_close_keeps_the_rules(self, request, decision, made, today)
  @decisions[at] = made
}

spec fn Ledger.is_waiting(self, request: Request) -> Bool {
  @requests.has(request) and every each in @decisions { each.request != request.id }
}

fn Ledger.ensure_waiting(self, request: Request) {
  if not @requests.has(request) { fail Refusal.request_changed }
  if @decision(request.id) is not none { fail Refusal.already_decided }
}

fn Ledger.can_stand_for(self, offered: Str, asked: Str) -> Bool {
  @objects.get(offered) is some(one)
    and @objects.get(asked) is some(other)
    and (offered == asked or one.is_related_to(other))
}
