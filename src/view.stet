// What the screen shows.
import extra/term_ui as ui
import extra/tui { Run, Style }
import ./app { Action, App }
import ./booking { Booking, Request }
import ./budget { Budget }
import ./chart
import ./collection { Object }
import ./conditions
import ./days { Day }
import ./decision { Decision }
import ./dialogs
import ./keys
import ./ledger { Ledger }
import ./palette
import ./review { Choice, Review }
import ./rotation { Rotation }
import ./showing { Showing }
import ./standing { Finding }

const queue_columns = [
  ui.TableColumn { title: "Request", width: :at_most(14) },
  ui.TableColumn { title: "Object" },
  ui.TableColumn { title: "Venue" },
  ui.TableColumn { title: "Opens", width: :fixed(11), align: :right },
  ui.TableColumn { title: "Standing", width: :fixed(18) },
]

// The queue's usual share of the screen, and the rows for its headings and one request.
const queue_percent = 22
const min_queue_rows = 2

// A separator, the object's line and the legend.
const rows_above_chart = 3

// This runs again after every key, so the state changes only inside handlers.
pub fn show(edit app: App) -> Action? {
  // A notice lasts until the next key, which then goes on to its handler.
  ui.intercept_keys(_ => {
    app.notice = none
    false
  })

  ui.with_size((_, rows) => ui.column(padding: (1, 0), () => {
    title_line(app)
    queue_and_chart(edit app, rows * queue_percent / 100)
    match (app.review, app.stage.rotation()) {
      (some(open), some(shown)) => rotation_detail(open, shown, app.books.value, app.today)
      (some(open), none) => request_detail(open, app.books.value, app.today)
      (none, _) => {}
    }

    notice_line(app)
  }))

  // The hints for a waiting request take all 80 columns.
  if app.dialog is none { ui.key_help() } else { ui.label("") }

  if app.dialog is none { keys.handle(edit app) } else { dialogs.show(edit app) }
}

fn title_line(app: App) {
  ui.row(() => {
    ui.label("How Much Light Is Left", style: Style { ..palette.proposed, bold: true })
    ui.spacer()
    ui.label("Today is {days.text(app.today)}", style: palette.muted)
  })
}

// These share the rows that the text below leaves. The queue gives some up, if that's enough for
// the chart.
fn queue_and_chart(edit app: App, usual_queue_rows: Size) {
  ui.with_size((_, rows) => {
    spare = rows - rows_above_chart - chart.wanted_rows
    queue(
      edit app,
      if spare < min_queue_rows { usual_queue_rows } else { min(spare, usual_queue_rows) },
    )
    match (app.review, app.stage.rotation()) {
      (some(open), some(shown)) => turn_chart(open, shown, app.books.value, app.today)
      (some(open), none) => request_chart(open)
      (none, _) => {}
    }
  })
}

fn queue(edit app: App, rows: Size) {
  books = copy app.books
  requests = copy app.queue
  if requests.is_empty() { return ui.text("There are no requests in requests.csv.") }

  selected = ui.table_list(
    "queue",
    queue_columns,
    requests.size,
    app.selected,
    height: :fixed(rows),
    (row, column) => {
      request = requests[row]
      booking = books.current_booking(request)
      outcome = books.decision(request.id)?.outcome
      is_decided = outcome is not none
      style = if is_decided { palette.muted } else { palette.plain }
      match column {
        0 => ui.label(request.id, style: style)
        1 => {
          // An offer's standing names the object that it holds, so this is the one it replaces.
          object = if outcome == :offered { request.asked.object } else { booking.object }

          ui.label(books.object(object).title, style: style)
        }
        2 => ui.label(booking.venue, style: style)
        3 => ui.label(days.text(booking.showing.first), style: style, align: :right)
        else => {
          finding = standing.of_request(books.value, request, app.today)
          ui.label(
            finding.text,
            style: if is_decided and finding.is_good { style } else { finding.style() },
          )
        }
      }
    },
  )
  if selected != app.selected { app.select(selected) }
}

fn object_chart(lead: Str, object: Object, budget: Budget, showing: Showing, latest_close: Day) {
  ui.separator()
  ui.styled_text(
    [
      Run { text: lead, style: palette.proposed },
      Run { text: object.name(), style: palette.strong },
      Run { text: "  {object.care.allowance_text()}" },
      Run { text: "  {object.medium}", style: palette.muted },
    ],
    wraps: false,
  )
  ui.with_size((columns, rows) => if chart.has_room(budget, columns, rows - 1) {
    chart_legend(object)
    ui.canvas((edit frame) => chart.draw(edit frame, budget, showing, latest_close))
  })
}

fn request_chart(open: Review) {
  lead = if open.is_substitute() { "Instead: " } else { "" }
  latest_close = (open.option(:later) else open.terms).last
  object_chart(lead, open.object, open.budget.value, open.proposal(), latest_close)
}

fn turn_chart(open: Review, shown: Rotation, books: Ledger, today: Day) {
  Booking { object, showing, .. } = shown.turn()
  budget = books.budget(object, open.request.id, today)
  latest_close = rotation.run_of(shown.turns).last
  object_chart("Turn {shown.chosen + 1}: ", books.object(object), budget, showing, latest_close)
}

fn finding_lines(budget: Budget, others: [Booking], showing: Showing, is_waiting: Bool) {
  finding_line(standing.light(budget, showing))
  finding_line(standing.diary(budget, others, showing, is_waiting))
}

fn request_detail(open: Review, books: Ledger, today: Day) {
  finding_lines(open.budget.value, open.others.value, open.proposal(), open.decision is none)
  if open.decision is some(made) and made.is_outdated_by(open.request) {
    return changed_lines(made, open.request, books, today)
  }

  ui.column(height: :fixed(Choice.all.size), () => {
    if open.decision is some(decision) {
      decision_lines(decision, books)
    } else {
      for choice in Choice.all { option_line(open, choice) }
    }
  })
}

fn rotation_detail(open: Review, shown: Rotation, books: Ledger, today: Day) {
  Booking { object, showing, .. } = shown.turn()
  budgets = shown.turns.map(turn => books.budget(turn.object, open.request.id, today))
  budget = budgets[shown.chosen]
  run = rotation.run_of(shown.turns)
  is_waiting = open.decision is none

  // With four turns, there's room for either the findings or the request's new terms.
  if open.decision is some(made) and made.is_outdated_by(open.request) {
    turn_lines(shown, budgets, books, is_waiting)
    ui.text(
      "It has changed since its approval, and {remedy(made, open.request, books, today)}.",
      style: palette.bad,
    )
    booking_lines("Decided", made.bookings, palette.plain)
    return booking_lines("Now asks", [open.request.asked], palette.proposed)
  }

  finding_lines(budget, books.other_bookings(object, open.request.id), showing, is_waiting)
  if open.decision is some(made) {
    decision_heading(made)
    cleared_line(made, books)
  }

  ui.row(gap: 1, () => {
    ui.label("Rotation, {run.text()}", width: :fill)
    ui.label("lux-hours", style: palette.muted)
  })

  turn_lines(shown, budgets, books, is_waiting)
}

// The objects' names get whatever width the rest leaves.
fn turn_lines(shown: Rotation, budgets: [Budget], books: Ledger, is_waiting: Bool) {
  styles = List.filled_by(shown.turns.size, at => choice_style(at == shown.chosen))
  ui.row(gap: 2, () => {
    ui.column(
      width: :fill,
      () => for at, turn in shown.turns {
        mark = if at == shown.chosen { "▶" } else { " " }
        ui.label("{mark} {at + 1} {books.object(turn.object).name()}", style: styles[at])
      },
    )
    ui.column(
      () => for at, turn in shown.turns {
        ui.label(days.span_text(turn.showing.first, turn.showing.last), style: styles[at])
      }
    )
    ui.column(
      () => for at, turn in shown.turns {
        ui.label(
          turn.showing.day_count().with_noun("day", "days"),
          style: styles[at],
          align: :right,
        )
      }
    )
    ui.column(
      () => for at, turn in shown.turns {
        finding_line(standing.of_turn(budgets[at], turn.showing, is_waiting))
      }
    )
  })
}

fn choice_style(is_chosen: Bool) -> Style {
  if is_chosen { Style { ..palette.proposed, bold: true } } else { palette.plain }
}

fn decision_heading(decision: Decision) {
  ui.label(
    "{decision.request} was {decision.verb()} on {days.text(decision.decided_on)}",
    style: palette.strong,
  )
}

// These take their extra rows from the chart.
fn changed_lines(decision: Decision, request: Request, books: Ledger, today: Day) {
  decision_heading(decision)
  ui.text(
    "It has changed since, and {remedy(decision, request, books, today)}.",
    style: palette.bad,
  )
  booking_lines("Decided", decision.bookings, palette.plain)
  booking_lines("Now asks", [request.asked], palette.proposed)
}

// What can be done about a request that has changed since its decision.
fn remedy(decision: Decision, request: Request, books: Ledger, today: Day) -> Str {
  if decision.is_held() and books.new_close_refusal(request, decision, today) is none {
    "you can press e to take its new close"
  } else if decision.has_begun(today) {
    "needs a new id to be judged"
  } else {
    "needs an undo or a new id to be judged"
  }
}

fn booking_lines(title: Str, bookings: [Booking], style: Style) {
  showing = rotation.run_of(bookings)
  objects: Text = if bookings is [only] { only.object } else { "{bookings.size} turns" }
  travel = showing.travel_days.with_noun("travel day", "travel days")
  ui.row(() => {
    ui.label(title, style: style, width: :fixed(10))
    ui.text(
      "{showing.text()}, {travel}\n{objects} for {bookings[0].venue}, {showing.hours}",
      style: style,
      width: :fill,
    )
  })
}

fn decision_lines(decision: Decision, books: Ledger) {
  decision_heading(decision)
  ui.label(decision.bookings[0].showing.text())
  if decision.is_held() {
    ui.label(
      "The conditions are in conditions/{conditions.file_name(decision.request)}",
      style: palette.muted,
    )
  }

  cleared_line(decision, books)
}

fn cleared_line(decision: Decision, books: Ledger) {
  if not books.has_request(decision.request) {
    ui.label("Its request is no longer in requests.csv", style: palette.muted)
  }
}

fn chart_legend(object: Object) {
  ui.styled_text(
    [
      Run { text: "Light in the {object.care.period_text()} to each date:", style: palette.muted },
      Run { text: "  ■ shown or booked", style: palette.booked },
      Run { text: "  ◆ this one", style: palette.proposed },
      Run { text: "  ▲ over", style: palette.bad },
    ],
    wraps: false,
  )
}

fn finding_line(finding: Finding) {
  ui.label("{if finding.is_good { "✓" } else { "✗" }} {finding.text}", style: finding.style())
}

table choice_label(choice: Choice) -> (Str, Str) {
  :unchanged => ("esc", "As asked")
  :shorter   => ("s", "Longest")
  :dimmer    => ("d", "Brightest")
  :later     => ("l", "Earliest")
}

fn option_line(open: Review, choice: Choice) {
  is_adjusted = choice == :unchanged and open.terms != open.asked
  (key, title) = if is_adjusted { ("esc", "Adjusted") } else { choice_label(choice) }
  is_chosen = choice == open.choice
  style = choice_style(is_chosen)
  limit = limit_text(open, choice).pad_end(13)
  (detail, detail_style) = match open.option(choice) {
    none if open.at_limit(choice) is none => ("none fits", palette.muted)
    none => ("{limit}but the gallery would never open", palette.muted)
    some(showing) if choice != :unchanged and showing == open.terms =>
      ("{limit}no change is needed", style)
    some(showing) => (limit + showing.text(), style)
  }

  ui.styled_text(
    [
      Run {
        text: "{if is_chosen { "▶" } else { " " }} {key.pad_start(3)} ",
        style: Style { ..style, bold: true },
      },
      Run { text: title.pad_end(10), style },
      Run { text: detail, style: detail_style },
    ],
    wraps: false,
  )
}

// The limit itself, which may be more than the offer beside it gives.
fn limit_text(open: Review, choice: Choice) -> Text {
  limits = open.limits
  text = match choice {
    :unchanged => none
    :shorter => limits.last.map(last => (last - open.terms.first + 1).with_noun("day", "days"))
    :dimmer => limits.lux.map(lux => "{lux.with_commas()} lux")
    :later => limits.first.map(first => days.text(first))
  }

  text else ""
}

fn notice_line(app: App) {
  notice = app.notice else return ui.label("")
  ui.text(notice.text, style: if notice.is_problem { palette.bad } else { palette.good })
}
