// What the screen shows, and what each key does.
import extra/term_ui as ui
import ./collection { Object }

pub fn show(objects: Map<Text, Object>) {
  ui.panel("How Much Light Is Left", height: :fill, () => {
    for id, object in objects {
      ui.label("{id} {object.title}: {object.care.allowance_text()}")
    }
  })

  if ui.is_pressed(:char('q'), help: "quit") { ui.quit() }
  ui.key_help()
}
