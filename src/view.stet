// What the screen shows, and what each key does.
import extra/term_ui as ui
import ./app { App }

// This runs again after every key, so change the state only inside a handler.
pub fn show(edit app: App) {
  ui.scroll_list("spans", app.spans.size, index => {
    ui.label("{app.spans[index].service} {app.spans[index].name}")
  })

  if ui.is_pressed(:char('q'), help: "quit") { ui.quit() }
  ui.key_help()
}
