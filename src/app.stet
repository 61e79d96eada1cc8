// The state of the interface. There are no ports here, so main reads and saves for it.
import ./alerts
import ./booking { Booking, Request }
import ./calendar
import ./change { Change }
import ./collection { Id, Object }
import ./conditions
import ./days { Day }
import ./folder { Contents }
import ./ledger { Ledger, Refusal }
import ./pages
import ./planner
import ./review { Choice, Review, Step }
import ./rotation { Rotation }
import ./stage { Stage }
import ./standing { Finding }

pub data Notice { text: Text, is_problem: Bool }

// What main is asked to do with the folder.
pub type Action = save(Change) | reload | read_new_close(request: Id)

// A related object, and how it would stand if it took the request as it was made, or a turn.
pub data Candidate { object: Object, finding: Finding }

pub type Dialog =
  | confirm(change: Change, crowded_out: List<Text>)
  | related(candidates: List<Candidate>, selected: Size)
  | page(title: Text, lines: Frozen<List<Text>>, first_column: Size)

pub type App {
  pub readonly books: Frozen<Ledger>,
  pub readonly queue: Frozen<List<Request>>,
  pub readonly today: Day,
  pub readonly selected: Size,
  pub readonly review: Review?,  // of the selected request, if there are any
  pub readonly stage: Stage,
  pub dialog: Dialog? = none,
  pub notice: Notice? = none,
}
  claim @queue.value == @books.queue()
  // What's on the screen is never left over from another request, or from before a reload.
  claim @review?.request == @queue.get(@selected)
  claim if @review is some(open) { open.is_from(@books.value, @today) }
  claim @stage.agrees_with(@review)

pub fn App.new(take contents: Contents, today: Day) -> App {
  claim identical(result.books.value, (old contents).books) and result.today == today

  books = Frozen.of(take contents.books)
  queue = Frozen.of(books.queue())
  selected = queue.find_where(each => books.decision(each.id) is none) else 0
  review = review_of_row(books.value, queue.value, selected, today)
  var app = App { books, queue, today, selected, review, stage: Stage.of(review) }
  app.report_problems(contents.unwritten)
  app
}

// Shows what the folder holds now, and stays on the same request if it's still there.
pub fn App.refresh(edit self, take contents: Contents, today: Day, take notice: Notice) {
  claim identical(@books.value, (old contents).books) and @today == today

  @books = Frozen.of(take contents.books)
  @queue = Frozen.of(@books.queue())
  @today = today
  @selected = @queue.find_where(each => each.id == @review?.request.id) else 0
  @review = review_of_row(@books.value, @queue.value, @selected, today)
  @stage = Stage.of(@review)
  @notice = notice
  @report_problems(contents.unwritten)
}

fn review_of_row(books: Ledger, queue: [Request], row: Size, today: Day) -> Review? {
  Review(books, try queue.get(row), today)
}

fn App.report_problems(edit self, unwritten: Text?) {
  if unwritten is some(reason) {
    @drop_good_news()
    lead = if @notice is none { "Decisions are saved, but" } else { "Also," }
    @add_warning("{lead} the conditions or the calendar couldn't be written: {reason}")
  }

  for line in alerts.warnings(@books.value, @today) { @add_warning(line) }
}

// Replaces any earlier notice.
pub fn App.warn(edit self, text: Str) { @notice = Notice { text, is_problem: true } }

// Keeps any earlier notice, on the lines above.
fn App.add_warning(edit self, text: Str) {
  earlier = if @notice is some(notice) { "{notice.text}\n" } else { "" }
  @warn(earlier + text)
}

// Clears a notice of success, which would mislead beside a failure. An earlier problem stays.
fn App.drop_good_news(edit self) {
  if @notice?.is_problem == false { @notice = none }
}

// Opens a request afresh, and forgets any terms that were being tried.
pub fn App.select(edit self, row: Size) {
  @selected = row
  @review = review_of_row(@books.value, @queue.value, row, @today)
  @stage = Stage.of(@review)
}

pub fn App.choose(edit self, choice: Choice) {
  edit open = @review else return
  if open.choose(choice) { return }
  if open.at_limit(choice) is none {
    @warn("No {choice.name} showing would fit by itself.")
  } else {
    @warn("The gallery would be closed on every day of that showing.")
  }
}

pub fn App.adjust(edit self, step: Step) {
  if edit @review is some(open) { open.adjust(step) }
}

// Goes back from a rotation or an offer to the terms that it came from, and from those to the
// request itself.
pub fn App.go_back(edit self) {
  if @stage is :trying_rotation(_) {
    @stage = :waiting
  } else if @review?.choice == :unchanged {
    @select(@selected)
  } else {
    @choose(:unchanged)
  }
}

pub fn App.propose_rotation(edit self) {
  // If any rotation would do for the object and the showing on the screen, one is shown that has no
  // more turns.
  claim if @review is some(open) and open.decision is none {
    every rival: List<Booking> {
      if planner.would_do(@books.value, open.request, open.booking(), @today, rival) {
        @stage is :trying_rotation(shown)
          and shown.turns.size <= rival.size
          and planner.would_do(@books.value, open.request, open.booking(), @today, shown.turns)
      }
    }
  }

  claim identical(@review, old @review)

  open = @review else return
  if open.decision is not none { return }
  asked = open.request.asked
  wanted = open.booking()
  run = wanted.showing
  if @books.group(asked.object).size < 2 {
    return @warn("There's no related object to rotate with {asked.object}.")
  }

  if run.day_count() < 2 * rotation.week {
    return @warn("The run is under 14 days, which is too short for a rotation.")
  }

  turns = planner.propose(@books.value, open.request, wanted, @today) else return @warn(
    "No rotation fits these dates at {run.lux.with_commas()} lux with {wanted.object} in it."
  )

  @stage = :trying_rotation(Rotation(turns))
}

pub fn App.choose_turn(edit self, at: Size) {
  if edit @stage is :trying_rotation(shown) | :holding_rotation(_, shown) { shown.choose(at) }
}

pub fn App.move_turn_close(edit self, weeks: Int) {
  if edit @stage is :trying_rotation(tried) { tried.move_close(weeks) }
}

// Those that would fit come first.
pub fn App.list_related(edit self) {
  request = @review?.request else return
  turn = @stage.rotation()?.turn()
  var candidates = List<Candidate>()
  for id in @books.group(request.asked.object) {
    if id == (turn?.object else request.asked.object) { continue }
    budget = @books.budget(id, request.id, @today)
    finding = match turn {
      some(booking) => standing.of_turn(budget, booking.showing, is_waiting: true)
      none => standing.summary(budget, request.asked.showing)
    }

    candidates.push(Candidate { object: @books.object(id), finding })
  }

  if candidates.is_empty() {
    return @warn("No other object is in a group with {request.asked.object}.")
  }

  candidates.sort_by(candidate => not candidate.finding.is_good)
  @dialog = :related(candidates, 0)
}

pub fn App.try_object(edit self, object: Id) {
  request = @review?.request else return
  @dialog = none
  if edit @stage is :trying_rotation(tried) { return tried.put_in(object) }
  if @stage is :waiting {
    @review = Review.with_object(@books.value, request, object, @today)
  }
}

pub fn App.ask_to_approve(edit self) {
  // The question is about the object and the showing on the screen, and is asked if they fit.
  claim if @review is some(open) and open.budget.allows(open.proposal()) {
    @dialog is some(:confirm(:approve(request, object, showing), _))
      and (request, object, showing) == (open.request, open.object.id, open.proposal())
  } else {
    identical(@dialog, old @dialog)
  }

  open = @review else return
  proposal = open.proposal()
  if not open.budget.fits(proposal) {
    return @warn("That doesn't fit. Try one of the offers above.")
  }

  crowded_out = standing.crowded_out(@books.value, open.request.id, [open.booking()], @today)
  @dialog = :confirm(:approve(open.request, open.object.id, proposal), crowded_out)
}

pub fn App.ask_to_rotate(edit self) {
  // The question is about the turns on the screen, and is asked if they all fit.
  claim if @review is some(open)
      and @stage is :trying_rotation(tried)
      and every turn in tried.turns { @books.has_room_for(open.request.id, turn, @today) } {
    @dialog is some(:confirm(:rotate(request, turns), _))
      and request == open.request
      and turns == tried.turns
  } else {
    identical(@dialog, old @dialog)
  }

  request = @review?.request else return
  :trying_rotation(Rotation { turns, .. }) = @stage else return
  for at, turn in turns {
    if not @books.budget(turn.object, request.id, @today).fits(turn.showing) {
      return @warn("Turn {at + 1} doesn't fit. Move a close, or put in another object.")
    }
  }

  crowded_out = standing.crowded_out(@books.value, request.id, turns, @today)
  @dialog = :confirm(:rotate(request, turns), crowded_out)
}

pub fn App.ask_to_decline(edit self) {
  open = @review else return
  @dialog = :confirm(:decline(open.request), [])
}

pub fn App.ask_to_undo(edit self) {
  decision = @review?.decision else return
  if decision.has_begun(@today) { return @warn(Refusal.has_left.message) }
  @dialog = :confirm(:undo(decision), [])
}

// This follows a reload, which may have taken that request out of the queue, or undone its
// decision.
pub fn App.ask_to_change_close(edit self, request: Str) {
  // The question is about the row and the decision on the screen, and is asked if the rules allow
  // it.
  claim if @review is some(open)
      and open.request.id == request
      and open.decision is some(made)
      and made.is_held()
      and @books.allows_new_close(open.request, made, @today) {
    @dialog is some(:confirm(:change_close(row, decision), _))
      and row == open.request
      and decision == made
  } else {
    identical(@dialog, old @dialog)
  }

  open = @review else return
  decision = open.decision else return
  if open.request.id != request or not decision.is_held() { return }
  if @books.new_close_refusal(open.request, decision, @today) is some(refusal) {
    @drop_good_news()
    return @add_warning(refusal.message)
  }

  moved = decision.last_booking().ending_on(open.request.asked.showing.last)
  crowded_out = standing.crowded_out(@books.value, open.request.id, [moved], @today)
  @dialog = :confirm(:change_close(open.request, decision), crowded_out)
}

fn App.show_page(edit self, title: Str, text: Str) {
  var lines = List<Text>()
  for line in text.lines() { lines.push(line) }
  @dialog = :page(title, Frozen.of(lines), 0)
}

pub fn App.show_help(edit self) { @show_page("Keys", pages.help) }

pub fn App.show_calendar(edit self) {
  @show_page("calendar.txt", calendar.text(@books.value, @today))
}

pub fn App.show_history(edit self) {
  open = @review else return
  object = @books.object(@stage.rotation()?.turn().object else open.object.id)
  others = @books.other_bookings(object.id, open.request.id)
  @show_page(object.name(), pages.history(object.care, others))
}

pub fn App.show_conditions(edit self) {
  open = @review else return
  decision = open.decision else return
  if not decision.is_held() { return }
  @show_page(
    conditions.file_name(decision.request),
    conditions.text(decision, @books.objects_of(decision)),
  )
}

// What the curator is told once a change has been saved.
pub fn outcome_message(change: Change, books: Ledger) -> Text {
  match change {
    :approve(request, object, _) => {
      verb = if object == request.asked.object { "Approved" } else { "Offered" }
      "{verb}. Wrote conditions/{conditions.file_name(request.id)} and calendar.txt."
    }
    :rotate(request, _) =>
      "Approved. Wrote conditions/{conditions.file_name(request.id)} and calendar.txt."
    :decline(request) => "Declined {request.id}."
    :undo(decision) if books.has_request(decision.request) =>
      "{decision.request} is back in the queue."
    :undo(decision) => "{decision.request} is undone, and has left the queue."
    :change_close(request, _) =>
      "Changed the close. Wrote conditions/{conditions.file_name(request.id)} and calendar.txt."
  }
}
