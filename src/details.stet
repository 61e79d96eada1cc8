// The text under the chart: how the showing stands, and the offers, the turns or the decision.
import extra/term_ui as ui
import extra/tui { Run, Style }
import ./app { App }
import ./booking { Booking, Request }
import ./conditions
import ./days { Day }
import ./decision { Decision }
import ./ledger { Ledger }
import ./palette
import ./review { Choice, Review }
import ./rotation { Rotation }
import ./stage { Stage }
import ./standing { Finding }
import ./subject { Subject }

// A decision takes as many rows as the offers do, so that the chart keeps its height.
const offers_height = ui.Length.fixed(Choice.all.size)

pub fn show(app: App) {
  open = app.review else return
  subject = Subject.of(app) else return
  request = open.request
  match app.stage {
    :empty_queue => {}
    :waiting => {
      finding_lines(subject, app.stage)
      ui.column(height: offers_height, () => for choice in Choice.all { option_line(open, choice) })
    }
    :trying_rotation(tried) => {
      finding_lines(subject, app.stage)
      run_line(tried)
      turn_lines(tried, subject, request, app)
    }
    :decided(made) if made.is_outdated_by(request) => {
      finding_lines(subject, app.stage)
      decision_heading(made)
      changed_lines("It has changed since", made, request, app)
    }
    :decided(made) => {
      finding_lines(subject, app.stage)
      ui.column(height: offers_height, () => decision_lines(made, app.books.value))
    }
    // With four turns, there's room for either the findings or the request's new terms.
    :holding_rotation(made, held) if made.is_outdated_by(request) => {
      turn_lines(held, subject, request, app)
      changed_lines("It has changed since its approval", made, request, app)
    }
    :holding_rotation(made, held) => {
      finding_lines(subject, app.stage)
      decision_heading(made)
      cleared_line(made, app.books.value)
      run_line(held)
      turn_lines(held, subject, request, app)
    }
  }
}

fn finding_lines(subject: Subject, stage: Stage) {
  Subject { budget, others, showing, .. } = subject
  finding_line(standing.light(budget.value, showing))
  finding_line(standing.diary(budget.value, others.value, showing, stage.is_undecided()))
}

fn finding_line(finding: Finding) {
  ui.label("{if finding.is_good { "✓" } else { "✗" }} {finding.text}", style: finding.style())
}

table choice_label(choice: Choice) -> (Str, Str) {
  :unchanged => ("esc", "As asked")
  :shorter   => ("s", "Longest")
  :dimmer    => ("d", "Brightest")
  :later     => ("l", "Earliest")
}

fn option_line(open: Review, choice: Choice) {
  is_adjusted = choice == :unchanged and open.terms != open.asked
  (key, title) = if is_adjusted { ("esc", "Adjusted") } else { choice_label(choice) }
  is_chosen = choice == open.choice
  style = choice_style(is_chosen)
  limit = limit_text(open, choice).pad_end(13)
  (detail, detail_style) = match open.option(choice) {
    none if open.at_limit(choice) is none => ("none fits", palette.muted)
    none => ("{limit}but the gallery would never open", palette.muted)
    some(showing) if choice != :unchanged and showing == open.terms =>
      ("{limit}no change is needed", style)
    some(showing) => (limit + showing.text(), style)
  }

  ui.styled_text(
    [
      Run {
        text: "{if is_chosen { "▶" } else { " " }} {key.pad_start(3)} ",
        style: Style { ..style, bold: true },
      },
      Run { text: title.pad_end(10), style },
      Run { text: detail, style: detail_style },
    ],
    wraps: false,
  )
}

// The limit itself, which may be more than the offer beside it gives.
fn limit_text(open: Review, choice: Choice) -> Text {
  limits = open.limits
  text = match choice {
    :unchanged => none
    :shorter => limits.last.map(last => (last - open.terms.first + 1).with_noun("day", "days"))
    :dimmer => limits.lux.map(lux => "{lux.with_commas()} lux")
    :later => limits.first.map(first => days.text(first))
  }

  text else ""
}

fn choice_style(is_chosen: Bool) -> Style {
  if is_chosen { Style { ..palette.proposed, bold: true } } else { palette.plain }
}

fn decision_lines(decision: Decision, books: Ledger) {
  decision_heading(decision)
  ui.label(decision.bookings[0].showing.text())
  if decision.is_held() {
    ui.label(
      "The conditions are in conditions/{conditions.file_name(decision.request)}",
      style: palette.muted,
    )
  }

  cleared_line(decision, books)
}

fn decision_heading(decision: Decision) {
  ui.label(
    "{decision.request} was {decision.verb()} on {days.text(decision.decided_on)}",
    style: palette.strong,
  )
}

fn cleared_line(decision: Decision, books: Ledger) {
  if not books.has_request(decision.request) {
    ui.label("Its request is no longer in requests.csv", style: palette.muted)
  }
}

// These wrap, and so can take more rows than the offers do. The chart gives up rows first, down to
// three of bars, and then the queue does.
fn changed_lines(lead: Str, decision: Decision, request: Request, app: App) {
  advice = remedy(decision, request, app.books.value, app.today)
  ui.text("{lead}, and {advice}.", style: palette.bad)
  booking_lines("Decided", decision.bookings, palette.plain)
  booking_lines("Now asks", [request.asked], palette.proposed)
}

// What can be done about a request that has changed since its decision.
fn remedy(decision: Decision, request: Request, books: Ledger, today: Day) -> Str {
  if decision.is_held() and books.new_close_refusal(request, decision, today) is none {
    "you can press e to take its new close"
  } else if decision.has_begun(today) {
    "needs a new id to be judged"
  } else {
    "needs an undo or a new id to be judged"
  }
}

fn booking_lines(title: Str, bookings: [Booking], style: Style) {
  showing = rotation.run_of(bookings)
  objects: Text = if bookings is [only] { only.object } else { "{bookings.size} turns" }
  travel = showing.travel_days.with_noun("travel day", "travel days")
  ui.row(() => {
    ui.label(title, style: style, width: :fixed(10))
    ui.text(
      "{showing.text()}, {travel}\n{objects} for {bookings[0].venue}, {showing.hours}",
      style: style,
      width: :fill,
    )
  })
}

fn run_line(shown: Rotation) {
  ui.row(gap: 1, () => {
    ui.label("Rotation, {rotation.run_of(shown.turns).text()}", width: :fill)
    ui.label("lux-hours", style: palette.muted)
  })
}

// The objects' names get whatever width the rest leaves.
fn turn_lines(shown: Rotation, subject: Subject, request: Request, app: App) {
  findings = shown.turns.map(turn => {
    // A budget is slow to make for a long history, and the chosen turn's is at hand.
    budget = if turn == shown.turn() {
      subject.budget
    } else {
      Frozen.of(app.books.budget(turn.object, request.id, app.today))
    }

    standing.of_turn(budget.value, turn.showing, app.stage.is_undecided())
  })

  styles = List.filled_by(shown.turns.size, at => choice_style(at == shown.chosen))
  ui.row(gap: 2, () => {
    ui.column(
      width: :fill,
      () => for at, turn in shown.turns {
        mark = if at == shown.chosen { "▶" } else { " " }
        ui.label("{mark} {at + 1} {app.books.object(turn.object).name()}", style: styles[at])
      },
    )
    ui.column(
      () => for at, turn in shown.turns {
        ui.label(days.span_text(turn.showing.first, turn.showing.last), style: styles[at])
      }
    )
    ui.column(
      () => for at, turn in shown.turns {
        ui.label(
          turn.showing.day_count().with_noun("day", "days"),
          style: styles[at],
          align: :right,
        )
      }
    )
    ui.column(() => for finding in findings { finding_line(finding) })
  })
}
