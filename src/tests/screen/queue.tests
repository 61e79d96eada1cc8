// What a row of the queue says, and the note under a request that has changed.
import /src/booking { Booking, Request }
import /src/decision { Outcome }
import /src/fixtures { books_asked, day, down, example_books, today, up }
import /src/ledger { Ledger }
import /src/showing { Showing }
import ./helpers { Desk, books_closing, books_with_approval, has_line, reloaded, screen_after }

// A request's cells, as they were when it was decided and as they might be edited.
table Term | was: Str     | edited: Str  | drawn: Str {
  object   | "W-102"      | "W-103"      | "W-103 for"
  venue    | "Hall"       | "Annex"      | "for Annex"
  opens    | "2035-03-06" | "2035-03-07" | "7 Mar 2035 to"
  closes   | "2035-03-30" | "2035-03-29" | "to 29 Mar 2035"
  lux      | "50"         | "40"         | "at 40 lux"
  hours    | "Tue-Sun 7"  | "Tue-Sat 7"  | "Tue-Sat 7"
  travel   | "2"          | "3"          | "3 travel days"
}

fn books_edited(edits: [Term]) -> Ledger {
  cells = Term.all.map(term => if edits.has(term) { term.edited } else { term.was })
  books_asked("R-9,{cells.join(",")}")
}

test "the queue says how each request stands" {
  screen = screen_after("")
  expect has_line(screen, "14 Sep 2027 too much light")
  expect has_line(screen, "1 Jun 2027 fits") and has_line(screen, "2 Oct 2027 dates clash")
}

test "an empty queue says so" {
  var desk = Desk(Ledger.new(Map(), Map(), [], []))
  expect desk.press("s{down}").contains("There are no requests")
}

test "the queue opens at the first request that's waiting, and a decided one can only be undone" {
  var desk = Desk(books_with_approval())
  expect desk.app.selected == 1
  expect has_line(desk.press("{up}ayx"), "R-01 was approved on 7 Jan 2027") and desk.actions == []
  _ = desk.press("uy")
  expect desk.actions == [:save(:undo(desk.app.books.decisions[0]))]
}

test "an approval's row names the object that was approved, after its request is edited" {
  edited = books_asked("R-01,T-210,Northgate Art Gallery,2027-09-14,2028-01-09,60,8,5")
  decisions = books_with_approval().decisions
  var desk = Desk(Ledger.new(edited.objects, edited.recorded, edited.requests, decisions))
  screen = desk.press("")
  expect has_line(screen, "R-01 Harbor at Dawn") and not screen.contains("Wedding Kimono")
}

test "a row that holds a showing says what its conditions do, whatever its request says now" {
  is_offer = each(false, true)
  var books = example_books()
  request = books.requests[0]
  (object, standing) = if is_offer { ("W-102", "offered W-102") } else { ("W-101", "approved") }
  later = request.asked.showing.moved_to(day("2031-01-07"))
  books.approve(request, object, later, today())

  // It's rewritten as each request in the example, and then deleted.
  var requests = List<Request>()
  at = each(0..=6)
  if books.requests.get(at) is some(other) { requests.push(Request { ..other, id: request.id }) }

  var desk = Desk(Ledger.new(books.objects, books.recorded, requests, books.decisions), (120, 24))
  screen = desk.press("")
  marked = if 1 <= at <= 5 { "{books.decisions[0].outcome.name}: changed!" } else { standing }
  expect has_line(screen, "Northgate Art Gallery 7 Jan 2031 {marked}")
  expect has_line(screen, "{object} Harbor")

  // An offer's standing names the object that it holds, and an approval's doesn't.
  expect is_offer or has_line(screen, "R-01 Harbor at Dawn Northgate")
}

test "whichever terms are edited, a decided request is marked unless it asks for what it holds" (
  outcome: Outcome,
  is_dimmed: Bool,
  picks: [Term?; 3],
) {
  set_time_limit(120s)
  var books = books_edited([])
  request = books.requests[0]
  var given = List<Term>()
  if outcome == :declined {
    books.decline(request, today())
  } else {
    given = Term.all.filter(
      term => term == :lux and is_dimmed or term == :object and outcome != :approved
    )
    held = books_edited(given).requests[0].asked
    if outcome == :rotation {
      first = Booking {
        ..held,
        object: "W-102",
        showing: held.showing.ending_on(day("2035-03-12")),
      }

      second = Booking { ..held, showing: Showing { ..held.showing, first: day("2035-03-13") } }
      books.rotate(request, [first, second], today())
    } else {
      books.approve(request, held.object, held.showing, today())
    }
  }

  // A rotation holds its run with either of its objects.
  also_given = given.filter(term => outcome != :rotation or term != :object)
  with_close = Term.all.filter(term => term == :closes or given.has(term))
  edits = each(Term.all.filter(term => picks.has(term)), given, also_given, with_close)
  var desk = Desk(reloaded(books, books_edited(edits)))
  screen = desk.press("")
  is_changed = edits != [] and edits != given and edits != also_given
  expect has_line(screen, "2035 {outcome.name}: changed!") == is_changed
  others = edits.filter(term => term != :closes)
  is_new_close = outcome != :declined
    and edits.has(:closes)
    and (others == [] or others == given or others == also_given)
  expect has_line(screen, "press e to take its new close") == is_new_close
  expect has_line(screen, "needs an undo or a new id to be judged")
    == (is_changed and not is_new_close)
  if not is_changed { return }

  // Each term is drawn on both sides, as it stands on that side. A rotation's objects are above.
  expect (has_line(screen, "1 W-102") and has_line(screen, "2 W-103")) == (outcome == :rotation)
  (decided, asked) = (screen.cut_text("Decided").1 else "").cut_text("Now asks")
  for term in Term.all {
    expect decided.contains(term.drawn) == also_given.has(term)
    expect asked?.contains(term.drawn) == edits.has(term)
  }
}

test "whatever was decided, the note advises an undo exactly when u would work" {
  var books = example_books()
  request = books.requests[0]
  match each(Outcome.all) {
    :approved => books = books_with_approval()
    :offered => books.approve(request, "W-102", request.asked.showing, today())
    :declined => books.decline(request, today())
    :rotation =>
      books.rotate(request, fixtures.turns_of("2027-09-09", [("W-101", 7), ("W-102", 7)]), today())
  }

  books = reloaded(books, books_closing("2028-01-09", lux: 45))
  var desk = Desk(books, on: day(each("2027-09-08", "2027-09-09", "2027-09-10", "2030-01-01")))
  screen = desk.press("")
  _ = desk.press("uy")
  expect screen.contains("a new id to be judged")
  expect screen.contains("an undo") == (desk.actions == [:save(:undo(books.decisions[0]))])
}
