import ./collection { Care }
import ./fixtures { day, shown, today }

// This would take 400 lux-hours a day, and 12,400 in all.
fn march() -> Showing { shown("2027-03-01", "2027-03-31", 50) }

// The object has had 8,000 lux-hours, in 2025.
fn books_with(allowance: Int, showing: Showing) -> Ledger {
  care = Care { allowance, years: 5, rest_days: 0 }
  object = Object { id: "A", title: "", medium: "", group: "", care }
  past = Booking { object: "A", venue: "", showing: shown("2025-03-01", "2025-03-10", 100) }
  request = Request { id: "R1", asked: Booking { object: "A", venue: "", showing } }
  Ledger.new(Map.of_pairs([("A", object)]), Map.of_pairs([("A", [past])]), [request], [])
}

fn review_with(allowance: Int, showing: Showing) -> Review {
  books = books_with(allowance, showing)
  Review(books, books.requests[0], today())
}

test "each offer changes one term" {
  var review = review_with(16_000, march())
  expect review.proposal() == march()
  expect review.choose(:shorter) and review.proposal() == shown("2027-03-01", "2027-03-20", 50)
  expect review.choose(:dimmer) and review.proposal() == shown("2027-03-01", "2027-03-31", 32)
  expect review.choose(:later) and review.proposal() == shown("2030-02-09", "2030-03-11", 50)
}

test "spare light is reported, but isn't given away" {
  review = review_with(32_800, march())
  expect review.limits == Limits { last: day("2027-05-01"), lux: 100, first: march().first }
  expect review.option(each(Choice.all)) == march()
}

test "a showing of one closed day isn't offered" {
  // 1 March 2027 is a Monday.
  var review = review_with(8000, shown("2027-03-01", "2027-03-31", 50, "Tue-Sun 7"))
  expect review.limits.last == day("2027-03-01")
  expect not review.choose(:shorter) and review.choice == :unchanged
}

test "a decided request opens with the terms that it was given" {
  var books = books_with(16_000, march())
  request = books.requests[0]
  books.approve(request, "A", march().lit_at(30), today())
  review = Review(books, request, today())
  expect review.proposal().lux == 30 and review.budget.fits(review.proposal())
}

test "the limits follow the terms as they're adjusted" {
  var review = review_with(16_000, march())
  expect review.choose(:dimmer)
  review.adjust(:brighter)
  review.adjust(:brighter)
  expect review.proposal() == march().lit_at(40)
  expect review.choose(:shorter) and review.proposal() == shown("2027-03-01", "2027-03-25", 40)
}

test "the earliest start is found from the requested date, even after a step later" {
  var review = review_with(32_800, march())
  review.adjust(:later)
  expect review.limits.first == march().first
  expect review.choose(:later) and review.proposal() == march()
}

test "a decided request opens even if its dates were edited since" {
  var books = books_with(16_000, march())
  books.approve(books.requests[0], "A", march().lit_at(30), today())
  edited = books_with(16_000, shown("2999-12-31", "2999-12-31", 1)).requests
  now = Ledger.new(books.objects, books.recorded, edited, books.decisions)
  expect Review(now, edited[0], today()).option(each(Choice.all)) == march().lit_at(30)
}

type Move = step(Step) | choose(Choice)

// Eleven steps are enough to reach the least of any term.
type Moves = List<Move> where it.size <= 16

test "no keys give more than was asked for, and every offer fits" (moves: Moves) {
  set_time_limit(120s)
  asked = shown("2027-03-01", "2027-03-31", 52, "Tue-Sun 7", travel_days: 2)
  var review = review_with(16_000, asked)
  for move in moves {
    match move {
      :step(step) => review.adjust(step)
      :choose(choice) => _ = review.choose(choice)
    }

    given = review.proposal()
    expect given.first >= asked.first and given.day_count() <= 31 and given.lux <= 52
    expect given.hours == asked.hours and given.travel_days == 2
    expect review.choice == :unchanged or review.budget.fits(given)
  }
}

test "steps stop at the end of the calendar" {
  var review = review_with(16_000, shown("2999-12-20", "2999-12-29", 1))
  for step in [Step.shorter, :shorter, :later, :later, :longer, :dimmer] { review.adjust(step) }
  expect review.proposal() == shown("2999-12-31", "2999-12-31", 1)
}
