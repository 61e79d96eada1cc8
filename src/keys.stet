// What each key does while no dialog is open. The hints are in the order that they're given here.
import extra/term_ui as ui
import extra/tui { Key }
import ./app { Action, App }
import ./decision { Decision }
import ./review { Step }
import ./rotation

const step_keys: [(Key, Step); 7] = [
  (:left, :sooner),
  (:right, :later),
  (:char('['), :shorter),
  (:char(']'), :longer),
  (:char('-'), :dimmer),
  (:char('+'), :brighter),
  (:char('='), :brighter),  // + without Shift
]

const turn_keys: [Char; rotation.max_turns] = ['1', '2', '3', '4']

pub fn handle(edit app: App) -> Action? {
  action = handle_request_keys(edit app)
  if ui.is_pressed(:char('c'), help: "calendar") { app.show_calendar() }
  if ui.is_pressed(:char('?'), help: "keys") { app.show_help() }
  if ui.is_pressed(:char('q'), help: "quit") { ui.quit() }
  if ui.is_pressed(:char('R')) { :reload } else { action }
}

fn handle_request_keys(edit app: App) -> Action? {
  var action: Action? = none
  match copy app.stage {
    :empty_queue => return none
    :waiting => handle_waiting_keys(edit app)
    :trying_rotation(_) => {
      handle_turn_keys(edit app)
      handle_rotation_keys(edit app)
    }
    :decided(made) => action = handle_decided_keys(edit app, made)
    :holding_rotation(made, _) => {
      handle_turn_keys(edit app)
      action = handle_decided_keys(edit app, made)
    }
  }

  if ui.is_pressed(:char('h'), help: "history") { app.show_history() }
  action
}

fn handle_waiting_keys(edit app: App) {
  if ui.is_pressed(:char('s')) { app.choose(:shorter) }
  if ui.is_pressed(:char('d')) { app.choose(:dimmer) }
  if ui.is_pressed(:char('l')) { app.choose(:later) }
  if ui.is_pressed(:escape) { app.go_back() }
  for (key, step) in step_keys {
    if ui.is_pressed(key) { app.adjust(step) }
  }

  verb = if app.review?.is_substitute() == true { "offer" } else { "approve" }
  if ui.is_pressed(:char('a'), help: verb) { app.ask_to_approve() }
  if ui.is_pressed(:char('r'), help: "related") { app.list_related() }
  if ui.is_pressed(:char('o'), help: "rotate") { app.propose_rotation() }
  if ui.is_pressed(:char('x'), help: "decline") { app.ask_to_decline() }
}

fn handle_rotation_keys(edit app: App) {
  if ui.is_pressed(:char('a'), help: "approve") { app.ask_to_rotate() }
  if ui.is_pressed(:char('[')) { app.move_turn_close(-1) }
  if ui.is_pressed(:char(']')) { app.move_turn_close(1) }
  if ui.is_pressed(:char('r'), help: "related") { app.list_related() }
  if ui.is_pressed(:char('x')) { app.ask_to_decline() }
  if ui.is_pressed(:escape, help: "back") { app.go_back() }
}

fn handle_turn_keys(edit app: App) {
  for at, key in turn_keys {
    if ui.is_pressed(:char(key)) { app.choose_turn(at) }
  }
}

fn handle_decided_keys(edit app: App, made: Decision) -> Action? {
  var action: Action? = none
  if made.is_held() {
    if ui.is_pressed(:char('v'), help: "conditions") { app.show_conditions() }
    if ui.is_pressed(:char('e'), help: "new close") { action = :read_new_close(made.request) }
  }

  if ui.is_pressed(:char('u'), help: "undo") { app.ask_to_undo() }
  action
}
