import ./collection { Care }
import ./fixtures { day, shown, today, turns_of }

// Each object can have two of these in five years, and A has had one.
fn ten_days(month: Str) -> Showing { shown("{month}-01", "{month}-10", 100) }

fn request_for(id: Id, object: Id, month: Str) -> Request {
  Request { id, asked: Booking { object, venue: "Hall", showing: ten_days(month) } }
}

fn first_request() -> Request { request_for("R1", "A", "2028-03") }

fn second_request() -> Request { request_for("R2", "A", "2027-03") }

fn museum() -> Ledger {
  care = Care { allowance: 16_000, years: 5, rest_days: 30 }
  var objects = Map<Text, Object>()
  for (id, group) in [("A", "Sea"), ("B", "Sea"), ("C", ""), ("D", "")] {
    objects[id] = Object { id, title: "", medium: "", group, care }
  }

  past = Booking { object: "A", venue: "Hall", showing: ten_days("2025-03") }
  requests = [first_request(), second_request(), request_for("R3", "C", "2027-03")]
  Ledger.new(objects, Map.of_pairs([("A", [past])]), requests, [])
}

fn Ledger.give(edit self, request: Request, object: Id) {
  @approve(request, object, request.asked.showing, today())
}

test "an approval uses light that a request for an earlier date then can't have" {
  var ledger = museum()
  ledger.give(first_request(), "A")
  expect ledger.decision("R1")?.outcome == :approved
  expect ledger.give(second_request(), "A") fails :does_not_fit
}

test "an offer holds the related object, and leaves the one that was asked for" {
  var ledger = museum()
  ledger.give(first_request(), "B")
  expect ledger.decision("R1")?.outcome == :offered
  expect ledger.other_bookings("B", "R2").size == 1
  ledger.give(second_request(), "A")
}

test "only an object of the same group can be offered, and a blank group is none" {
  var ledger = museum()
  expect ledger.give(first_request(), each("C", "unknown")) fails :not_related
  expect ledger.give(request_for("R3", "C", "2027-03"), "D") fails :not_related
}

test "a request is decided once, and as the curator saw it" {
  var ledger = museum()
  expect ledger.give(request_for("R1", "A", "2029-03"), "A") fails :request_changed
  ledger.give(first_request(), "A")
  expect ledger.give(first_request(), "B") fails :already_decided
}

fn Ledger.decided(self, request: Str) -> Decision { @decision(request) else panic("it's waiting") }

test "a request that's declined uses no light" {
  var ledger = museum()
  ledger.decline(first_request(), today())
  expect ledger.give(first_request(), "A") fails :already_decided
  ledger.give(second_request(), "A")
}

test "undoing an approval frees its light" {
  var ledger = museum()
  ledger.give(first_request(), "A")
  decision = ledger.decided("R1")
  ledger.undo(decision, day("2028-03-01"))
  ledger.give(second_request(), "A")
  expect ledger.undo(decision, today()) fails :decision_changed
}

test "an approval can't be undone once the object has left, but a refusal can" {
  var ledger = museum()
  ledger.give(first_request(), "A")
  ledger.decline(second_request(), today())
  expect ledger.undo(ledger.decided("R1"), day("2028-03-02")) fails :has_left
  ledger.undo(ledger.decided("R2"), day("2028-03-02"))
}

test "a request that's cleared away stays in the queue only if it holds a showing" {
  var ledger = museum()
  ledger.give(first_request(), "B")
  ledger.decline(second_request(), today())
  expect ledger.queue() == ledger.requests

  third = ledger.requests[2]
  cleared = Ledger.new(ledger.objects, ledger.recorded, [third], ledger.decisions)
  expect cleared.queue() == [third, request_for("R1", "B", "2028-03")]
}

// A has the light for 20 days of this, and B for 40.
fn two_turns(days_of_a: Int, other: Str = "B") -> List<Booking> {
  turns_of("2028-03-01", [("A", days_of_a), (other, 28)])
}

test "each turn of a rotation holds its object, and an undo frees them all" {
  var ledger = museum()
  ledger.rotate(first_request(), two_turns(7), today())
  expect ledger.decisions.size == 1 and ledger.decided("R1").outcome == :rotation
  expect ledger.other_bookings("B", "R2") == two_turns(7)[1..]
  object: Id = each("A", "B")
  expect ledger.give(second_request(), object) fails :does_not_fit

  ledger.undo(ledger.decided("R1"), today())
  ledger.give(second_request(), object)
}

test "no turn is held if any of them is refused" {
  var ledger = museum()
  expect ledger.rotate(first_request(), two_turns(21), today()) fails :does_not_fit
  expect ledger.rotate(
    first_request(),
    two_turns(7, each("C", "unknown")),
    today(),
  ) fails :not_related
  ledger.give(second_request(), "B")
  expect ledger.rotate(first_request(), two_turns(7), today()) fails :does_not_fit
  expect ledger.rotate(second_request(), two_turns(7), today()) fails :already_decided
  expect ledger.decisions.size == 1
}

test "a rotation can be undone up to the day that its first object leaves" {
  var ledger = museum()
  ledger.rotate(first_request(), two_turns(7), today())
  expect ledger.undo(ledger.decided("R1"), day("2028-03-02")) fails :has_left
  ledger.undo(ledger.decided("R1"), day("2028-03-01"))
}

test "a rotation whose request is cleared away stays in the queue, and hasn't changed" {
  var ledger = museum()
  ledger.rotate(first_request(), two_turns(7), today())
  queue = Ledger.new(ledger.objects, ledger.recorded, [], ledger.decisions).queue()
  expect queue.size == 1 and not ledger.decided("R1").is_outdated_by(queue[0])
}

fn Ledger.asking(self, request: Request) -> Ledger {
  Ledger.new(@objects, @recorded, [request], @decisions)
}

fn closing_on(date: Str) -> Request {
  Request { id: "R1", asked: first_request().asked.ending_on(day(date)) }
}

// Edits R1's row, and takes its close.
fn Ledger.after_new_close(self, request: Request, on: Str = fixtures.usual_date) -> Ledger {
  var edited = @asking(request)
  edited.change_close(request, @decided("R1"), day(on))
  edited
}

// R1 holds the object from 1 to 10 March 2028.
fn museum_holding(object: Id, lux: Int = 100) -> Ledger {
  var ledger = museum()
  ledger.approve(first_request(), object, ten_days("2028-03").lit_at(lux), today())
  ledger
}

test "a new close moves only the close, and dates the decision anew, even once the object has left" {
  ledger = museum_holding("B", lux: 50)
  close = each("2028-03-05", "2028-03-20")
  expect ledger.after_new_close(closing_on(close), on: "2028-03-05").decisions == [
    Decision {
      request: "R1",
      outcome: :offered,
      decided_on: day("2028-03-05"),
      bookings: [Booking { object: "B", venue: "Hall", showing: shown("2028-03-01", close, 50) }],
      asked: closing_on(close).asked,
    },
  ]
}

test "neither close may be before today, and the new one has to be another" {
  ledger = museum_holding("B")
  expect ledger.after_new_close(closing_on("2028-03-12"), on: "2028-03-10") succeeds
  expect ledger.after_new_close(closing_on("2028-03-12"), on: "2028-03-11") fails :has_closed
  expect ledger.after_new_close(closing_on("2028-03-04"), on: "2028-03-05") fails :close_has_passed
  expect ledger.after_new_close(closing_on("2028-03-10")) fails :same_close
}

test "a showing that was moved later keeps its opening, and can't close before it" {
  var ledger = museum()
  ledger.approve(first_request(), "A", ten_days("2028-04"), today())
  expect ledger.after_new_close(closing_on("2028-03-31")) fails :before_opening
  expect ledger.after_new_close(closing_on("2028-04-01")).decided("R1").last_booking().showing
    == shown("2028-04-01", "2028-04-01", 100)
}

test "the row's other terms are all as they were asked for, or all as they're held" {
  (object, lux, is_recorded) = (each("A", "B"), each(100, 50, 45), each(true, false))
  held = museum_holding("B", lux: 50)
  made = Decision {
    ..held.decided("R1"),
    asked: if is_recorded { first_request().asked } else { none },
  }

  ledger = Ledger.new(held.objects, held.recorded, [], [made])
  asked = Booking { object, venue: "Hall", showing: shown("2028-03-01", "2028-03-12", lux) }
  request = Request { id: "R1", asked }
  if (object, lux) == ("B", 50) or (object, lux) == ("A", 100) and is_recorded {
    expect not ledger.after_new_close(request).decided("R1").is_outdated_by(request)
  } else {
    expect ledger.after_new_close(request) fails :other_edits
  }
}

test "any other edit of the row stops a new close" {
  (venue, showing) = each(
    ("Annex", shown("2028-03-01", "2028-03-12", 100)),
    ("Hall", shown("2028-03-02", "2028-03-12", 100)),
    ("Hall", shown("2028-03-11", "2028-03-12", 100)),
    ("Hall", shown("2028-03-01", "2028-03-12", 100, "7")),
    ("Hall", shown("2028-03-01", "2028-03-12", 100, travel_days: 1)),
  )
  request = Request { id: "R1", asked: Booking { object: "A", venue, showing } }
  expect museum_holding("B").after_new_close(request) fails :other_edits
}

test "a new close is for the row and the decision that the curator saw" {
  request = closing_on("2028-03-08")
  var ledger = museum_holding("A")
  made = ledger.decided("R1")
  expect ledger.change_close(request, made, today()) fails :request_changed
  ledger = ledger.asking(second_request())
  expect ledger.change_close(request, made, today()) fails :request_gone
  ledger = each(museum(), museum_holding("B")).asking(request)
  expect ledger.change_close(request, made, today()) fails :decision_changed
}

test "a later close needs the light and the days of the object that's held" {
  expect museum_holding("A").after_new_close(closing_on("2028-03-11")) fails :too_much_light

  later = request_for("R4", "B", "2028-05")
  var ledger = museum_holding("B", lux: 10).asking(later)
  ledger.give(later, "B")
  expect ledger.after_new_close(closing_on("2028-03-31")) succeeds
  expect ledger.after_new_close(closing_on("2028-04-01")) fails :dates_clash
}

test "in a rotation only the last turn changes, and it keeps at least seven days" {
  var ledger = museum()
  ledger.rotate(first_request(), two_turns(7), today())
  (close, length) = each(("2028-03-14", 7), ("2028-04-16", 40))
  expect ledger.after_new_close(closing_on(close)).decided("R1").bookings
    == turns_of("2028-03-01", [("A", 7), ("B", length)])
  expect ledger.after_new_close(closing_on(each("2028-03-13", "2028-03-02"))) fails :turn_too_short
  expect ledger.after_new_close(closing_on("2028-04-17")) fails :too_much_light
}

test "a rotation's row may ask for the whole run as it's held, with any of its objects" {
  var ledger = museum()
  ledger.rotate(first_request(), two_turns(7), today())
  asked = turns_of("2028-03-01", [(each("A", "B"), 30)])[0]
  expect ledger.after_new_close(Request { id: "R1", asked }).decided("R1").bookings
    == turns_of("2028-03-01", [("A", 7), ("B", 23)])
}
