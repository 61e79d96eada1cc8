// What the curator can do to the decisions. The screen asks about a change, and the folder saves
// it.
import ./booking { Booking, Request }
import ./collection { Id }
import ./days { Day }
import ./decision { Decision }
import ./ledger { Ledger }
import ./showing { Showing }

pub type Change =
  | approve(request: Request, object: Id, showing: Showing)
  | rotate(request: Request, turns: List<Booking>)
  | decline(request: Request)
  | undo(decision: Decision)
  | change_close(request: Request, decision: Decision)

pub fn Change.request_id(self) -> Text {
  match self {
    :approve(request, _, _) | :rotate(request, _) | :decline(request) => request.id
    :undo(decision) | :change_close(_, decision) => decision.request
  }
}

// Fails with a Refusal if the rules don't allow it.
pub fn Change.apply_to(self, edit books: Ledger, today: Day) {
  claim ledger.keeps_allowances(old books, books) and ledger.keeps_days_apart(old books, books)

  match self {
    :approve(request, object, showing) => books.approve(request, object, showing, today)
    :rotate(request, turns) => books.rotate(request, turns, today)
    :decline(request) => books.decline(request, today)
    :undo(decision) => books.undo(decision, today)
    :change_close(request, decision) => books.change_close(request, decision, today)
  }
}

// Whether `now` has the decisions of `was` with this change made, and no other.
pub spec fn Change.leads_to(self, was: [Decision], now: [Decision]) -> Bool {
  adds_one = now.size == was.size + 1 and now[..was.size] == was
  match self {
    :approve(request, object, showing) => adds_one
      and now.last() is some(made)
      and made.request == request.id
      and made.asked == request.asked
      and made.is_held()
      and made.bookings is [held]
      and held.object == object
      and held.showing == showing
    :rotate(request, turns) => adds_one
      and now.last() is some(made)
      and made.request == request.id
      and made.asked == request.asked
      and made.outcome is :rotation
      and made.bookings == turns
    :decline(request) => adds_one
      and now.last() is some(made)
      and made.request == request.id
      and made.asked == request.asked
      and not made.is_held()
    :undo(decision) => is_permutation(now + [decision], was)
    :change_close(request, decision) => was.find(decision) is some(at)
      and now.size == was.size
      and now == was[..at] + [now[at]] + was[at + 1..]
      and now[at].takes_close_of(request, decision)
  }
}
