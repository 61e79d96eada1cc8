// What the screen shows, and what each key does.
import extra/term_ui as ui
import ./ledger { Ledger }

pub fn show(books: Ledger) {
  ui.panel("How Much Light Is Left", height: :fill, () => {
    for request in books.requests {
      object = books.object(request.asked.object)
      ui.label("{request.id} {object.title}: {object.care.allowance_text()}")
    }
  })

  if ui.is_pressed(:char('q'), help: "quit") { ui.quit() }
  ui.key_help()
}
