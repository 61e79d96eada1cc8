// The boxes that open over the queue.
import extra/term_ui as ui
import ./app { Action, App }
import ./folder { Change }
import ./palette

const width = ui.Length.fixed(72)

pub fn show(edit app: App) -> Action? {
  match try copy app.dialog {
    :confirm(change) => confirm(edit app, change)
  }
}

fn confirm(edit app: App, change: Change) -> Action? {
  var action: Action? = none
  ui.dialog("confirm", question(change), width: width, () => {
    match change {
      :approve(request, object, showing) => {
        ui.label(
          "{app.books.object(object).name()}, for {request.asked.venue}",
          style: palette.strong,
        )
        ui.label(showing.text())
        ui.text("Hours a day: {showing.hours}")
        ui.label("This uses {showing.light().with_commas()} lux-hours.")
      }
      :decline(request) => ui.label("It's from {request.asked.venue}.")
      :withdraw(decision) => if decision.is_held() {
        ui.text("Its light and its dates will be free again, and its conditions will be deleted.")
      }
    }

    ui.label("")
    if ui.is_pressed(:char('y'), help: "yes") { (action, app.dialog) = (:save(change), none) }
    if ui.is_pressed(:char('n'), help: "no") or ui.is_pressed(:escape) { app.dialog = none }
    ui.key_help()
  })

  action
}

fn question(change: Change) -> Text {
  match change {
    :approve(request, object, _) if object != request.asked.object =>
      "Offer {object} for {request.id}?"
    :approve(request, _, _) => "Approve {request.id}?"
    :decline(request) => "Decline {request.id}?"
    :withdraw(decision) => "Put {decision.request} back in the queue?"
  }
}
