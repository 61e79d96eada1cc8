// A decisions.csv that has lost a showing or holds other terms, and conditions that can't be read.
import io
import /src/audit { Doubt }
import /src/booking { Booking }
import /src/conditions
import /src/decision { Decision, Outcome }
import /src/decisions_csv
import /src/fixtures { shown, today }
import /src/folder { open, save, saved_books }
import /src/showing { Showing }
import ./helpers {
  Wish, approval, change_capitals, delete_rows, edit_file, expect_standstill, file, museum_disk,
  refusal, rotation_for, stock_two_objects,
}

with Fs, Disk, FileInfo, FileControl = museum_disk()

type Pick = Int where 0 <= it <= 3

// Some of these ids begin with another.
const similar_ids: [Str; 4] = ["A", "A 1", "A1", "B\tB"]

fn stock_similar_objects(cells: Str) {
  rows = similar_ids.map(id => "{id},{cells}\n")
  io.save("m/objects.csv", "id,title,medium,group,allowance,years,rest_days\n" + rows.join(""))
}

// A decision for R1, with a pick for each of its terms.
fn promise(picks: [Pick; 8]) -> Decision {
  [object, extra_turns, delay, extra_weeks, extra_days, brightness, week, travel_days] = picks
  weeks: [Str; 4] = ["0", "Mon-Fri 1", "Mon-Fri 10", "Mon-Fri 1; Sat 4"]
  terms =
    shown("2028-03-01", "2028-03-01", [1, 10, 1000, 1001][brightness], weeks[week], travel_days)
  var bookings = List<Booking>(), first = terms.first + delay
  for at in 0..=extra_turns {
    length = if at < extra_turns { 7 + 7 * extra_weeks } else { 1 + 7 * at + extra_days }
    showing = Showing { ..terms, first, last: first + length - 1 }
    bookings.push(Booking { object: similar_ids[(object + at) % 4], venue: "Hall", showing })
    first += length
  }

  outcome: Outcome = if extra_turns > 0 { :rotation } else { :offered }
  Decision { request: "R1", outcome, decided_on: today(), bookings, asked: none }
}

// R1's conditions are for B, and decisions.csv holds A.
fn take_back_an_offer() {
  stock_two_objects()
  _ = save("m", Wish.first.given("B"), today())
  edit_file("m/decisions.csv", ",B,", ",A,")
}

test "a showing is missed even if its request was deleted too" {
  change = approval(each(0, 1))
  _ = save("m", change, today())
  delete_rows("m/requests.csv", change.request_id())
  expect open("m", today()).unwritten is none and io.list_names("m/conditions").size == 1

  delete_rows("m/decisions.csv", change.request_id())
  expect refusal().contains(" for {change.request_id()}, whose")
  expect io.list_names("m/conditions").size == 1
}

test "a showing is missed if an older copy of the decisions declines it" {
  declined = save("m", :decline(saved_books().requests[0]), today()).books.decisions[0]
  older = io.read("m/decisions.csv")
  _ = save("m", :undo(declined), today())
  _ = save("m", approval(0), today())
  io.save("m/decisions.csv", older)
  expect refusal().contains(" for R1, whose") and refusal(:undo(declined)) == refusal()
}

test "a rotation whose rows have all gone is missed like any other showing" {
  stock_two_objects()
  _ = save("m", rotation_for(:first), today())
  delete_rows("m/decisions.csv", "R1")
  expect_standstill([:first])
}

test "the first five lost showings are named, and the rest are counted" {
  (count, named) = each((5, "L1, L2, L3, L4, L5"), (7, "L1, L2, L3, L4, L5 and 2 more"))
  _ = save("m", approval(0), today())
  written = io.read_text("m/conditions/R1.txt")
  for n in 1..=count {
    io.save("m/conditions/L{n}.txt", written.replace("R1,", "L{n},"))
  }

  expect refusal().contains(" for {named}, whose")
}

test "conditions stop everything if any term isn't as it's held, and are otherwise rewritten" (
  picks: [Pick; 8],
  other_pick: Pick,
  are_objects_edited: Bool,
) {
  set_time_limit(120s)
  stock_similar_objects("Dawn,Brightness 5 lux,,8000,5,0")
  promised = promise(picks)
  io.save("m/decisions.csv", decisions_csv.encode([promised]))
  _ = open("m", today())

  var other_picks = picks
  other_picks[each(0..8)] = other_pick
  var older = Decision { ..promise(other_picks), decided_on: today() - 1 }
  has_same_terms = older.bookings == promised.bookings
  older.bookings = older.bookings.map(booking => Booking { ..booking, venue: "Annex" })
  io.save("m/decisions.csv", decisions_csv.encode([older]))
  if are_objects_edited { stock_similar_objects(",,Sea,9000,3,30") }

  if not has_same_terms { return expect_standstill([:first]) }
  books = open("m", today()).books
  expect file("m/conditions/R1.txt") == conditions.text(older, books.objects_of(older))
}

test "conditions with other terms aren't removed for a change of capitals" {
  Fs.ignores_case = each(false, true)
  take_back_an_offer()
  change_capitals()
  expect_standstill([:first])
}

test "whatever fails, conditions with other terms are kept and nothing is decided" {
  take_back_an_offer()
  before = (file("m/conditions/R1.txt"), file("m/decisions.csv"))
  _ = simulate(() => refusal() + refusal(:decline(Wish.third.request())))
  expect (file("m/conditions/R1.txt"), file("m/decisions.csv")) == before
}

test "conditions that can't be read aren't taken to be none" {
  rival = approval(1)
  _ = save("m", approval(0), today())
  io.remove("m/decisions.csv")
  is_listed = each(true, false)
  if not is_listed { delete_rows("m/requests.csv", "R1") }
  Fs.denied = ["m/conditions/R1.txt"]
  expect save("m", rival, today()) fails Doubt.unreadable(_)

  // For all that a start can tell, a file that's named for no request is the curator's.
  if is_listed {
    expect open("m", today()) fails Doubt.unreadable(_)
  } else {
    expect open("m", today()).unwritten?.contains("R1.txt") == true
  }

  expect file("m/conditions/R1.txt") is not none and file("m/decisions.csv") is none
}

test "a held request's conditions that can't be read stop a decision, and a start only warns" {
  take_back_an_offer()
  Fs.denied = ["m/conditions/R1.txt"]
  expect save("m", :decline(Wish.third.request()), today()) fails Doubt.unreadable(_)
  expect open("m", today()).unwritten?.contains("R1.txt") == true
}

test "nothing is decided while conditions/ can't be listed" {
  io.save("m/conditions", "")
  expect open("m", today()).unwritten is not none
  expect save("m", approval(0), today()) fails Doubt.unreadable(_)
}
