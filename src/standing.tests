import ./fixtures { day, example_books, shown }

fn today() -> Day { day("2027-01-07") }

// R-02 is for June to September 2027, and either robe can take it at 5 lux.
fn books_holding(object: Str) -> Ledger {
  var books = example_books()
  request = books.requests[1]
  books.approve(request, object, request.asked.showing.lit_at(5), today())
  books
}

fn with_record(books: Ledger, object: Str, showing: Showing) -> Ledger {
  var recorded = copy books.recorded
  recorded.get_or_insert(object, []).push(Booking { object, venue: "Hall", showing })
  Ledger.new(books.objects, recorded, books.requests, books.decisions)
}

fn standing_of_robe(books: Ledger, on: Day = today()) -> Finding {
  of_request(books, books.requests[1], on)
}

test "a held showing is marked for the light or the dates of the object that it holds" {
  (object, other, plain, marked) = each(
    ("T-211", "T-210", "approved", "approved: check!"),
    ("T-210", "T-211", "offered T-210", "offered: check!"),
  )
  too_bright = shown("2025-06-01", "2025-06-30", 1000)
  during_rest = shown("2027-12-01", "2027-12-01", 1)
  record = each(too_bright, during_rest)
  books = books_holding(object)
  expect standing_of_robe(with_record(books, object, record)) == bad(marked)
  expect standing_of_robe(with_record(books, other, record)) == good(plain)
}

test "a held showing isn't marked for its own light and dates, or because it's over" {
  on = day(each("2027-01-07", "2027-07-01", "2040-01-01"))
  expect standing_of_robe(books_holding("T-211"), on) == good("approved")
}

test "two decisions that were edited into a clash are both marked" {
  books = books_holding("T-211")
  decisions = books.decisions + [Decision { ..books.decisions[0], request: "R-04" }]
  edited = Ledger.new(books.objects, books.recorded, books.requests, decisions)
  expect of_request(edited, edited.requests[each(1, 3)], today()) == bad("approved: check!")
}

test "a request that was declined is never marked" {
  var books = example_books()
  books.decline(books.requests[0], today())
  expect of_request(books, books.requests[0], today()) == good("declined")
}
