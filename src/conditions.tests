import ./collection { Care, Id }
import ./decision { Outcome }
import ./fixtures { example_books, shown, today }

fn conditions_for(outcome: Outcome, travel_days: Int, rest_days: Int, request: Str = "R1") -> Text {
  care = Care { allowance: 75_000, years: 5, rest_days }
  object = Object { id: "W1", title: "Harbor", medium: "Watercolor", group: "", care }
  showing = shown("2027-03-01", "2027-03-31", 50, "Tue-Sun 7", travel_days)
  booking = Booking { object: "W1", venue: "North\x1bgate", showing }
  text(Decision { request, outcome, decided_on: today(), bookings: [booking], asked: booking }, [
    object,
  ])
}

test "the conditions give every term of the showing" {
  expect conditions_for(:approved, 3, 10) == """
    CONDITIONS OF DISPLAY

    Request       R1, approved on 7 Jan 2027
    Venue         North\u{fffd}gate
    Object        W1 Harbor
                  Watercolor

    Travels out   26 Feb 2027 to 28 Feb 2027
    On display    1 Mar 2027 to 31 Mar 2027 (31 days)
    Travels back  1 Apr 2027 to 3 Apr 2027
    Rests         4 Apr 2027 to 13 Apr 2027

    Brightness    At most 50 lux on the object
    Hours a day   At most Tue-Sun 7
    Light in all  At most 9,100 lux-hours
    Allowance     75,000 lux-hours in any 5 years

    The object is to be kept dark at all other times, including on days that
    have no hours above, and while it travels and rests. Other dates, more
    hours or brighter light need a new approval.

    """
}

test "a rotation's conditions give each turn's terms, and the changeover" {
  var books = example_books()
  request = books.requests[3]
  turns = [("T-210", "2028-03-04", "2028-04-07"), ("T-211", "2028-04-08", "2028-08-27")].map(
    ((object, opens, closes)) => Booking {
      ..request.asked,
      object,
      showing: shown(opens, closes, 75, "9", 10),
    }
  )
  books.rotate(request, turns, today())
  written = text(books.decisions[0], books.objects_of(books.decisions[0]))
  expect are_for(written, "R-04")
  expect written == """
    CONDITIONS OF DISPLAY

    Request       R-04, approved as a rotation on 7 Jan 2027
    Venue         Silk Routes tour
    Whole run     4 Mar 2028 to 27 Aug 2028 (177 days)
    Changeover    8 Apr 2028, from T-210 to T-211

    Turn 1        T-210 Wedding Kimono
                  Safflower-dyed silk

    Travels out   23 Feb 2028 to 3 Mar 2028
    On display    4 Mar 2028 to 7 Apr 2028 (35 days)
    Travels back  8 Apr 2028 to 17 Apr 2028
    Rests         18 Apr 2028 to 17 Apr 2029

    Brightness    At most 75 lux on the object
    Hours a day   At most Mon-Sun 9
    Light in all  At most 23,625 lux-hours
    Allowance     60,000 lux-hours in any 10 years

    Turn 2        T-211 Summer Robe
                  Indigo-dyed ramie

    Travels out   29 Mar 2028 to 7 Apr 2028
    On display    8 Apr 2028 to 27 Aug 2028 (142 days)
    Travels back  28 Aug 2028 to 6 Sep 2028
    Rests         7 Sep 2028 to 4 Jan 2029

    Brightness    At most 75 lux on the object
    Hours a day   At most Mon-Sun 9
    Light in all  At most 95,850 lux-hours
    Allowance     150,000 lux-hours in any 5 years

    Each object is to be kept dark at all other times, including on days that
    have no hours above, and while it travels and rests. Other dates, more
    hours or brighter light need a new approval.

    """
}

test "an offer says that it's for another object" {
  expect conditions_for(:offered, 3, 10).contains("In place of the object that was asked for")
}

test "travel and rest are left out if there are none" {
  written = conditions_for(:approved, 0, 0)
  expect not written.contains("Travels") and not written.contains("Rests")
}

test "conditions are recognized, whatever their request's id" (id: Id) {
  expect are_for(conditions_for(:approved, 3, 10, id), id)
}

test "a file's name gives back its request" (id: Id) {
  expect request_named_by(file_name(id)) == id
}

test "conditions are recognized after an edit, and only for their own request" {
  written = conditions_for(each(Outcome.approved, :offered), 0, 0, "R12")
  expect are_for("\u{feff}Sent 8 Jan\r\n" + written.replace("\n", "\r\n"), "R12")
  expect are_for("\u{feff}" + written, "R12")
  expect not are_for(written, each("R1", "R123", "12"))
}

// Curators have files that begin this way, so a later version has to go on recognizing them.
expect are_for("CONDITIONS OF DISPLAY\n\nRequest       R1, approved on 7 Jan 2027\n", "R1")
