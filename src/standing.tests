import ./collection { Id, Object }
import ./decision { Outcome }
import ./fixtures { day, example_books, shown, today, turns_of }

// R-02 is for June to September 2027, and either robe can take it at 5 lux.
fn books_holding(object: Str) -> Ledger {
  var books = example_books()
  request = books.requests[1]
  books.approve(request, object, request.asked.showing.lit_at(5), today())
  books
}

fn with_record(books: Ledger, object: Str, showing: Showing) -> Ledger {
  var recorded = copy books.recorded
  recorded.get_or_insert(object, []).push(Booking { object, venue: "Hall", showing })
  Ledger.new(books.objects, recorded, books.requests, books.decisions)
}

fn standing_of_robe(books: Ledger, on: Day = today()) -> Finding {
  of_request(books, books.requests[1], on)
}

test "a held showing is marked for the light or the dates of the object that it holds" {
  (object, other, plain, marked) = each(
    ("T-211", "T-210", "approved", "approved: check!"),
    ("T-210", "T-211", "offered T-210", "offered: check!"),
  )
  too_bright = shown("2025-06-01", "2025-06-30", 1000)
  during_rest = shown("2027-12-01", "2027-12-01", 1)
  record = each(too_bright, during_rest)
  books = books_holding(object)
  expect standing_of_robe(with_record(books, object, record)) == bad(marked)
  expect standing_of_robe(with_record(books, other, record)) == good(plain)
}

test "a held showing isn't marked for its own light and dates, or because it's over" {
  on = day(each("2027-01-07", "2027-07-01", "2040-01-01"))
  expect standing_of_robe(books_holding("T-211"), on) == good("approved")
}

test "a showing that has to be checked says so, even if its request has changed too" {
  books = books_holding("T-211")
  edited = Request { id: "R-02", asked: Booking { ..books.requests[1].asked, venue: "Annex" } }
  expect of_request(books, edited, today()) == bad("approved: changed!")

  overlit = with_record(books, "T-211", shown("2025-06-01", "2025-06-30", 1000))
  expect of_request(overlit, edited, today()) == bad("approved: check!")
}

test "two decisions that were edited into a clash are both marked" {
  books = books_holding("T-211")
  decisions = books.decisions + [Decision { ..books.decisions[0], request: "R-04" }]
  edited = Ledger.new(books.objects, books.recorded, books.requests, decisions)
  expect of_request(edited, edited.requests[each(1, 3)], today()) == bad("approved: check!")
}

test "a rotation is marked for the light or the dates of any of its turns" {
  var books = example_books()
  books.rotate(books.requests[1], turns_of("2027-06-01", [("T-210", 7), ("T-211", 9)]), today())
  expect standing_of_robe(books) == good("rotation")

  record = each(shown("2025-06-01", "2025-06-30", 1000), shown("2027-08-01", "2027-08-01", 1))
  expect standing_of_robe(with_record(books, each("T-210", "T-211"), record))
    == bad("rotation: check!")
}

test "a request that was declined is never marked for its light" {
  var books = example_books()
  books.decline(books.requests[0], today())
  expect of_request(books, books.requests[0], today()) == good("declined")
}

type Week = Int where 0 <= it <= 30
type Few = Int where 0 <= it <= 4

// Showings on a coarse grid often touch or tie. Today is in its first week.
data Visit { week: Week, extra_weeks: Few, travel_days: Few }

fn Visit.booking(self, object: Id) -> Booking {
  first = day("2027-01-01") + 7 * @week
  plain = shown("2027-01-01", "2027-01-01", 100, travel_days: @travel_days)
  Booking { object, venue: "", showing: Showing { ..plain, first, last: first + 7 * @extra_weeks } }
}

// Each object has the light for 40 days.
fn books_of(recorded: [Visit], requests: [Request], rest_days: Few) -> Ledger {
  care = Care { allowance: 32_000, years: 1, rest_days }
  var objects = Map<Text, Object>()
  for id in ["A", "B"] {
    objects[id] = Object { id, title: "", medium: "", group: "Sea", care }
  }

  Ledger.new(
    objects,
    Map.of_pairs([("A", recorded.map(each => each.booking("A")))]),
    copy requests,
    [],
  )
}

fn can_approve(books: Ledger, request: Request) -> Bool {
  var tried = copy books
  tried.approve(request, request.asked.object, request.asked.showing, today()) catch _ {
    return false
  }

  true
}

test "the requests that are said to be crowded out are those that could no longer be approved" (
  visits: [(Visit, Bool); 4],
  outcome: Outcome,
  declines_last: Bool,
) {
  var requests = List<Request>()
  for at, (visit, is_for_a) in visits {
    requests.push(Request {
      id: "R{at}",
      asked: visit.booking(if is_for_a or at == 0 { "A" } else { "B" }),
    })
  }

  var books = books_of([], requests, 3)
  if declines_last { books.decline(requests[3], today()) }
  var after = copy books
  asked = requests[0].asked.showing
  match outcome {
    :approved => after.approve(requests[0], "A", asked, today())
    :offered => after.approve(requests[0], "B", asked, today())
    :rotation => after.rotate(
      requests[0],
      turns_of("{days.date(asked.first)}", [("B", 14), ("A", 14)]),
      today(),
    )
    :declined => return
  } catch :does_not_fit {
    return
  }

  lost = requests[1..].filter(each => can_approve(books, each) and not can_approve(after, each))
  given = after.decision("R0")?.bookings else []
  expect crowded_out(books, "R0", given, today()) == lost.map(each => "{each.id}")
}

test "a new close crowds out only the requests that could be approved with the old one" (
  visits: [Visit; 4],
  extra_weeks: Few,
) {
  var requests = List.filled_by(4, at => Request { id: "R{at}", asked: visits[at].booking("A") })
  held = requests[0].asked.showing
  moved = Visit { ..visits[0], extra_weeks }.booking("A")
  requests[0].asked = moved
  var books = books_of([], requests, 3)
  books.approve(requests[0], "A", held, today()) catch :does_not_fit { return }

  var after = copy books
  after.change_close(requests[0], books.decisions[0], today()) catch :same_close {}
  lost = requests[1..].filter(each => can_approve(books, each) and not can_approve(after, each))
  expect crowded_out(books, "R0", [moved], today()) == lost.map(each => "{each.id}")
}
