// The display calendar. Each year has a strip for every object that's in use, and a list of dates.
import time
import unicode
import zone
import ./booking { Booking }
import ./collection { Object }
import ./days { AnyDay, Day }
import ./ledger { Ledger }

// Where one cell of a strip covers several uses, it shows the last of them in this table.
table Use | mark: Char {
  free    | ' '
  rest    | '·'
  travel  | '▒'
  display | '█'
}

const cells_per_month = 5
const cells_per_year = 12 * cells_per_month

data Event { day: AnyDay, object: Text, what: Text }
type Page { strips: Map<Text, [Use; cells_per_year]> = Map(), events: List<Event> = [] }

// Nothing before `start` is shown.
type Calendar { start: AnyDay, pages: Map<Int, Page> = Map() }

// Covers this year and all later ones.
pub fn text(books: Ledger, today: Day) -> Text {
  var calendar = Calendar { start: today - days.date(today).day_of_year() + 1 }
  for id, bookings in books.recorded {
    for booking in bookings { calendar.add(books.object(id), booking, "") }
  }

  for decision in books.decisions.filter(each => each.is_held()) {
    for at, booking in decision.bookings {
      turn = if decision.outcome is :rotation {
        ", turn {at + 1} of {decision.bookings.size}"
      } else {
        ""
      }

      calendar.add(
        books.object(booking.object),
        booking,
        ", {decision.request} {decision.outcome.name}{turn}",
      )
    }
  }

  var out = "DISPLAY CALENDAR   {Use.display.mark} on display   {Use.travel.mark} travel   {Use.rest.mark} rest\n"
  if calendar.pages.is_empty() { out.add("\nNothing is booked.\n") }
  for year in calendar.pages.keys().sorted() { out.add("\n" + calendar.pages[year].text(year)) }
  out
}

fn Calendar.add(edit self, object: Object, booking: Booking, note: Str) {
  terms = booking.showing
  rests_until = terms.rests_until(object.care.rest_days)
  for day in max(terms.leaves(), @start)..=rests_until {
    use: Use = if day > terms.is_back() {
      :rest
    } else if terms.first <= day <= terms.last {
      :display
    } else {
      :travel
    }

    @mark(object.id, day, use)
  }

  if terms.travel_days > 0 {
    @note(object.id, terms.leaves(), "leaves for {booking.venue}")
  }

  @note(object.id, terms.first, "opens at {booking.venue}, {terms.lux} lux{note}")
  @note(object.id, terms.last, "closes at {booking.venue}")
  if terms.travel_days > 0 { @note(object.id, terms.is_back(), "is back") }
  if object.care.rest_days > 0 { @note(object.id, rests_until, "ends its rest") }
}

fn Calendar.mark(edit self, object: Str, day: AnyDay, use: Use) {
  date = days.date(day)
  within_month = (date.day - 1) * cells_per_month / time.days_in_month(date.year, date.month)
  edit strip = @pages
    .get_or_insert(date.year, Page {}).strips
    .get_or_insert(object, [Use.free; cells_per_year])
  edit cell = strip[(date.month - 1) * cells_per_month + within_month]
  if Int(use) > Int(cell) { cell = use }
}

fn Calendar.note(edit self, object: Str, day: AnyDay, what: Str) {
  if day < @start { return }
  @pages.get_or_insert(days.date(day).year, Page {}).events.push(Event { day, object, what })
}

fn Page.text(self, year: Int) -> Text {
  var strips: List<List<Text>> = [
    ["{year}", "Jan  Feb  Mar  Apr  May  Jun  Jul  Aug  Sep  Oct  Nov  Dec"],
  ]
  for object in @strips.keys().sorted() {
    strips.push([object, @strips[object].map(use => "{use.mark}").join("").trim_end()])
  }

  dates = @events.sorted_by(event => (event.day, event.object[..])).map(event => {
    row: List<Text> = [
      zone.format("%a %e %b", days.date(event.day).start_of_day()),
      event.object,
      event.what,
    ]
    row
  })

  unicode.format_table(strips, [])
    + if dates.is_empty() { "" } else { "\n" + unicode.format_table(dates, []) }
}
