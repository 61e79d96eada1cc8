// The one showing that the chart and the findings under it are about. It's the chosen turn of a
// rotation, and otherwise the review's proposal.
import ./app { App }
import ./booking { Booking }
import ./budget { Budget }
import ./collection { Object }
import ./days { Day }
import ./ledger { Ledger }
import ./review { Review }
import ./rotation { Rotation }
import ./showing { Showing }

pub data Subject {
  lead: Text,  // goes before the object's name
  object: Object,
  showing: Showing,
  budget: Frozen<Budget>,
  others: Frozen<List<Booking>>,  // in the order of the budget's history
  latest_close: Day,              // which the chart leaves room for
}

// Returns none if the queue is empty.
pub fn Subject.of(app: App) -> Subject? {
  open = try app.review
  shown = app.stage.rotation() else return of_proposal(open)
  of_turn(shown, open.request.id, app.books.value, app.today)
}

fn of_proposal(open: Review) -> Subject {
  Subject {
    lead: if open.is_substitute() { "Instead: " } else { "" },
    object: open.object,
    showing: open.proposal(),
    budget: open.budget,
    others: open.others,
    latest_close: (open.option(:later) else open.terms).last,
  }
}

fn of_turn(shown: Rotation, request: Str, books: Ledger, today: Day) -> Subject {
  Booking { object, showing, .. } = shown.turn()
  Subject {
    lead: "Turn {shown.chosen + 1}: ",
    object: books.object(object),
    showing,
    budget: Frozen.of(books.budget(object, request, today)),
    others: Frozen.of(books.other_bookings(object, request)),
    latest_close: rotation.run_of(shown.turns).last,
  }
}
