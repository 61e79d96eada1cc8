// The boxes that open over the queue.
import extra/term_ui as ui
import extra/tui
import ./app { Action, App, Candidate }
import ./change { Change }
import ./days
import ./ledger { Ledger }
import ./palette
import ./rotation

const width = ui.Length.fixed(72)

pub fn show(edit app: App) -> Action? {
  match try copy app.dialog {
    :confirm(change, crowded_out) => return confirm(edit app, change, crowded_out)
    :related(candidates, selected) => related(edit app, candidates, selected)
    :page(title, lines, first_column) => page(edit app, title, lines, first_column)
  }

  none
}

const sideways_step = 10

// A page's lines are tables and strips of months, so they scroll sideways and aren't wrapped.
fn page(edit app: App, title: Str, lines: Frozen<List<Text>>, first_column: Size) {
  ui.dialog("page", title, width: :percent(100), height: :percent(100), () => {
    ui.scroll_list("lines", lines.size, at => ui.label(lines[at], first_column: first_column))
    if ui.is_pressed(:left, help: "see the start") {
      app.dialog = :page(title, lines, max(first_column - sideways_step, 0))
    }

    if ui.is_pressed(:right, help: "see the rest") {
      next = first_column + sideways_step
      if lines.any(line => tui.display_width(line) > next) {
        app.dialog = :page(title, lines, next)
      }
    }

    if ui.is_pressed(:escape, help: "back") or ui.is_pressed(:char('q')) { app.dialog = none }
    ui.key_help()
  })
}

const candidate_columns = [
  ui.TableColumn { title: "Object" },
  ui.TableColumn { title: "Medium", width: :at_most(24) },
  ui.TableColumn { title: "As asked", width: :fixed(15) },
]

const turn_columns = [
  ui.TableColumn { title: "Object" },
  ui.TableColumn { title: "Trades", width: :fixed(6) },
  ui.TableColumn { title: "Lux-hours", width: :fixed(20) },
]

fn related(edit app: App, candidates: [Candidate], selected: Size) {
  tried = copy app.stage.rotation()
  columns = if tried is none { candidate_columns } else { turn_columns }
  title = tried.map(each => "Related objects for turn {each.chosen + 1}") else "Related objects"
  ui.dialog("related", title, width: width, gap: 1, () => {
    height = ui.Length.fixed(min(candidates.size, 10) + 1)
    now_selected = ui.table_list(
      "candidates",
      columns,
      candidates.size,
      selected,
      height: height,
      (row, column) => {
        Candidate { object, finding } = candidates[row]
        match column {
          0 => ui.label(object.name())
          1 if tried is none => ui.label(object.medium)
          1 => ui.label(tried?.turn_of(object.id).map(at => "turn {at + 1}") else "")
          else => ui.label(finding.text, style: finding.style())
        }
      },
    )
    if now_selected != selected { app.dialog = :related(copy candidates, now_selected) }
    if ui.is_pressed(:enter, help: "try it") { app.try_object(candidates[now_selected].object.id) }
    if ui.is_pressed(:escape, help: "back") { app.dialog = none }
    ui.key_help()
  })
}

fn confirm(edit app: App, change: Change, crowded_out: [Text]) -> Action? {
  var action: Action? = none
  ui.dialog("confirm", question(change, app.books.value), width: width, () => {
    match change {
      :approve(request, object, showing) => {
        ui.text(
          "{app.books.object(object).name()}, for {request.asked.venue}",
          style: palette.strong,
        )
        ui.label(showing.text())
        ui.text("Hours a day: {showing.hours}")
        ui.label("This uses {showing.light().with_commas()} lux-hours.")
      }
      :rotate(request, turns) => {
        ui.text("For {request.asked.venue}", style: palette.strong)
        ui.label(rotation.run_of(turns).text())
        ui.text("Hours a day: {turns[0].showing.hours}")
        for turn in turns {
          dates = days.span_text(turn.showing.first, turn.showing.last)
          ui.text("{turn.object}, {dates}, uses {turn.showing.light().with_commas()} lux-hours.")
        }
      }
      :decline(request) => ui.text("It's from {request.asked.venue}.")
      :undo(decision) => if decision.is_held() {
        ui.text("Its light and its dates will be free again, and its conditions will be deleted.")
      }
      :change_close(request, decision) => {
        held = decision.last_booking()
        moved = held.showing.ending_on(request.asked.showing.last)
        ui.text("{app.books.object(held.object).name()}, for {held.venue}", style: palette.strong)
        ui.label(
          "It would close on {days.text(moved.last)}, instead of {days.text(held.showing.last)}."
        )
        ui.label(moved.text())
        subject = if decision.outcome is :rotation { "The last turn" } else { "It" }
        ui.label("{subject} would use {moved.light().with_commas()} lux-hours in all.")
      }
    }

    if not crowded_out.is_empty() {
      ui.text(
        "It leaves too little light or time for {crowded_out.join(", ")}",
        style: palette.proposed,
      )
    }

    ui.label("")
    if ui.is_pressed(:char('y'), help: "yes") { (action, app.dialog) = (:save(change), none) }
    if ui.is_pressed(:char('n'), help: "no") or ui.is_pressed(:escape) { app.dialog = none }
    ui.key_help()
  })

  action
}

fn question(change: Change, books: Ledger) -> Text {
  match change {
    :approve(request, object, _) if object != request.asked.object =>
      "Offer {object} for {request.id}?"
    :approve(request, _, _) => "Approve {request.id}?"
    :rotate(request, _) => "Approve a rotation for {request.id}?"
    :decline(request) => "Decline {request.id}?"
    :undo(decision) if books.has_request(decision.request) =>
      "Put {decision.request} back in the queue?"
    :undo(decision) => "Undo {decision.request}?"
    :change_close(request, _) => "Give {request.id} a new close?"
  }
}
