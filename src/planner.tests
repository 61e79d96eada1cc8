import ./collection { Object }
import ./fixtures { books_asked, day, example_books, shown, today }

fn proposed(books: Ledger, request: Request, lux: Int? = none) -> List<Text>? {
  asked = request.asked
  wanted = Booking { ..asked, showing: asked.showing.lit_at(lux else asked.showing.lux) }
  turns = try propose(books, request, wanted, today())
  turns.map(turn => "{turn.object} {days.span_text(turn.showing.first, turn.showing.last)}")
}

fn proposed_for(row: Str) -> List<Text>? {
  books = books_asked(row)
  proposed(books, books.requests[0])
}

test "the wanted object gets the most days that it can" {
  books = example_books()
  expect proposed(books, books.requests[3])
    == ["T-210 4 Mar 2028 to 7 Apr 2028", "T-211 8 Apr 2028 to 27 Aug 2028"]
  expect proposed(books, books.requests[0])
    == ["W-101 14 Sep 2027 to 29 Nov 2027", "W-102 30 Nov 2027 to 9 Jan 2028"]
}

test "an approval counts against a rotation, and the odd days can make the last turn the best" {
  var books = example_books()
  books.approve(books.requests[1], "T-211", books.requests[1].asked.showing, today())
  expect proposed(books, books.requests[3], each(75, 70, 65)) is none
  expect proposed(books, books.requests[3], 60)
    == ["T-211 4 Mar 2028 to 14 Jul 2028", "T-210 15 Jul 2028 to 27 Aug 2028"]
}

test "a year takes three turns, a fortnight takes two, and less can't be divided" {
  row = "G-3,W-101,Harbor year,2027-09-14,2028-09-10,60,Tue-Sun 7,2"
  expect proposed_for(row) == [
    "W-102 14 Sep 2027 to 3 Apr 2028",
    "W-101 4 Apr 2028 to 17 Jul 2028",
    "W-103 18 Jul 2028 to 10 Sep 2028",
  ]
  expect proposed_for(row.replace(",60,", ",70,")) is none
  expect proposed_for(row.replace("2028-09-10", each("2027-09-14", "2027-09-20", "2027-09-26")))
    is none
  expect proposed_for(row.replace("2028-09-10", "2027-09-27"))
    == ["W-101 14 Sep 2027 to 20 Sep 2027", "W-102 21 Sep 2027 to 27 Sep 2027"]
}

test "an object that's resting takes over once it's free" {
  expect proposed_for("G-4,W-101,Winter harbors,2029-11-06,2030-02-24,50,Tue-Sun 7,2")
    == ["W-102 6 Nov 2029 to 31 Dec 2029", "W-101 1 Jan 2030 to 24 Feb 2030"]
}

test "a run may end with the calendar, and can't have begun" {
  expect proposed_for("G,W-101,Hall,2999-12-17,2999-12-31,50,8,9")
    == ["W-102 17 Dec 2999 to 23 Dec 2999", "W-101 24 Dec 2999 to 31 Dec 2999"]
  expect proposed_for("G,W-101,Hall,2027-01-08,2027-03-01,50,8,2") is none
}

// The rest compares the search with a model, which lists every rotation and ranks them in the order
// that NOTES.md gives.
type Few = Int where 0 <= it <= 3
type Offset = Int where 0 <= it <= 70

// An object has the light for some days of the run, and may be wanted elsewhere for a day or two.
data Sheet { room: Few, odd_days: Few, busy: [Offset?; 2], rest_days: Few }

const names: [Str; 6] = ["E", "B", "F", "A", "D", "C"]

fn books_of(sheets: [Sheet], request: Request) -> Ledger {
  var objects = Map<Text, Object>(), recorded = Map<Text, List<Booking>>()
  objects["X"] = Object {
    id: "X",
    title: "",
    medium: "",
    group: "Land",
    care: Care { allowance: 99_000, years: 1, rest_days: 0 },
  }

  for at, sheet in sheets {
    allowance = 400 * (week * (1 + sheet.room) + 2 * sheet.odd_days - 1)
    care = Care { allowance, years: 1, rest_days: sheet.rest_days }
    object: Id = names[at]
    objects[object] = Object { id: object, title: "", medium: "", group: "Sea", care }
    recorded[object] = sheet.busy.filter_map(offset => offset).map(offset => Booking {
      object,
      venue: "",
      showing: shown("2030-01-01", "2030-01-01", 1).moved_to(day("2030-01-01") + offset),
    })
  }

  Ledger.new(objects, recorded, [request], [])
}

// Adds each way to go on from the turns that are `done`, with any of the turns that fit.
fn list_rotations(
  edit found: List<List<Booking>>,
  fitting: [Booking],
  run: Showing,
  done: [Booking],
) {
  opens = done.last().map(turn => turn.showing.last + 1) else run.first
  if opens > run.last and done.size >= 2 { found.push(copy done) }
  if done.size == 4 { return }
  for turn in fitting {
    if turn.showing.first == opens and not done.any(each => each.object == turn.object) {
      list_rotations(edit found, fitting, run, done + [turn])
    }
  }
}

fn model_best(books: Ledger, wanted: Booking) -> List<Booking>? {
  run = wanted.showing
  var fitting = List<Booking>(), found = List<List<Booking>>()
  for id, object in books.objects {
    if object.group != "Sea" { continue }
    budget = books.budget(id, "R", today())
    for first in run.first..=run.last by 7 {
      for last in first + 6..=run.last {
        showing = Showing { ..run, first, last }
        if (last == run.last or (last - first + 1) % 7 == 0) and budget.fits(showing) {
          fitting.push(Booking { ..wanted, object: id, showing })
        }
      }
    }
  }

  list_rotations(edit found, fitting, run, [])
  found.retain(turns => turns.any(turn => turn.object == wanted.object))
  copy found.min_by(turns => {
    own = turns.filter(turn => turn.object == wanted.object)[0].showing
    order =
      turns.map(turn => (names.find(turn.object) else panic("it's named"), -turn.showing.last))
    (turns.size, own.first - own.last, own.first, order)
  })
}

type Weeks = Int where 2 <= it <= 9
type Odd = Int where 0 <= it <= 6
type Sheets = List<Sheet> where 2 <= it.size <= 6

test "the proposal is the best of all rotations" (
  sheets: Sheets,
  weeks: Weeks,
  odd_days: Odd,
  travel_days: Few,
  pick: u8,
) {
  set_time_limit(120s)
  run = shown("2030-01-01", "2030-01-01", 50, travel_days: travel_days)
    .ending_on(day("2030-01-01") + 7 * weeks + odd_days - 1)
  request = Request { id: "R", asked: Booking { object: "B", venue: "Hall", showing: run } }
  books = books_of(sheets, request)
  wanted = Booking { ..request.asked, object: names[pick % sheets.size] }
  expect propose(books, request, wanted, today()) == model_best(books, wanted)
}

test "an object is kept for the turn that only it can take, however many could open the run" {
  // Each has the light for a week. All but the first two are busy in the third and fourth.
  free = Sheet { room: 0, odd_days: 1, busy: [none, none], rest_days: 0 }
  busy = Sheet { ..free, busy: [14, 21] }
  request = Request {
    id: "R",
    asked: Booking { object: "C", venue: "Hall", showing: shown("2030-01-01", "2030-01-28", 50) },
  }

  books = books_of([free, free, busy, busy, busy, Sheet { ..busy, busy: [0, 21] }], request)
  expect propose(books, request, request.asked, today())?.map(turn => "{turn.object}")
    == ["F", "C", "E", "B"]
}
