import ./collection { Care }
import ./decision { Decision, Outcome }
import ./fixtures { day, shown }
import ./showing { Showing }

fn calendar_of(recorded: [Showing], decisions: List<Decision>) -> Text {
  care = Care { allowance: 75_000, years: 5, rest_days: 30 }
  object = Object { id: "W1", title: "Harbor", medium: "", group: "", care }
  bookings = recorded.map(showing => Booking { object: "W1", venue: "Hall", showing })
  books =
    Ledger.new(Map.of_pairs([("W1", object)]), Map.of_pairs([("W1", bookings)]), [], decisions)
  text(books, day("2027-06-01"))
}

fn winter_loan(outcome: Outcome) -> Decision {
  showing = shown("2027-11-01", "2028-01-31", 40, travel_days: 6)
  booking = Booking { object: "W1", venue: "Northgate", showing }
  Decision {
    request: "R1",
    outcome,
    decided_on: day("2027-06-01"),
    bookings: [booking],
    asked: booking,
  }
}

test "the calendar has commitments and approvals, from the start of this year" {
  recorded = [shown("2020-01-01", "2020-02-01", 50), shown("2026-12-01", "2027-02-28", 50)]
  expect calendar_of(recorded, [winter_loan(:approved)]) == """
    DISPLAY CALENDAR   █ on display   ▒ travel   · rest

    2027  Jan  Feb  Mar  Apr  May  Jun  Jul  Aug  Sep  Oct  Nov  Dec
    W1    ██████████·····                                  ▒██████████

    Sun 28 Feb  W1  closes at Hall
    Tue 30 Mar  W1  ends its rest
    Tue 26 Oct  W1  leaves for Northgate
    Mon  1 Nov  W1  opens at Northgate, 40 lux, R1 approved

    2028  Jan  Feb  Mar  Apr  May  Jun  Jul  Aug  Sep  Oct  Nov  Dec
    W1    █████▒·····

    Mon 31 Jan  W1  closes at Northgate
    Sun  6 Feb  W1  is back
    Tue  7 Mar  W1  ends its rest

    """
}

test "an offer is on the calendar, and a request that was declined isn't" {
  expect calendar_of([], [winter_loan(:offered)]).contains("R1 offered")
  expect calendar_of([], [winter_loan(:declined)]).contains("Nothing is booked.")
}

test "the calendar has 1 January of this year, and not the day before" {
  written = calendar_of([shown("2026-12-31", "2027-01-01", 50)], [])
  expect written.contains("Fri  1 Jan  W1  closes at Hall") and not written.contains("opens")
}
