// How the screen is laid out, and what each key does.
import extra/term_ui as ui
import extra/tui
import ./app { App }
import ./waterfall

// This runs again after every key, so change the state only inside a handler.
pub fn show(edit app: App) {
  ui.with_size((_, rows) => {
    handle_row_keys(edit app, max(rows - waterfall.heading_rows, 1))
    ui.canvas((edit frame) => waterfall.draw(edit frame, app))
  })

  if is_typed('q') { ui.quit() }
}

fn is_typed(char: Char) -> Bool { ui.is_pressed(:char(char)) }

fn is_either(key: tui.Key, char: Char) -> Bool { ui.is_pressed(key) or is_typed(char) }

fn handle_row_keys(edit app: App, page_rows: Size) {
  if is_either(:down, 'j') { app.move_selection(1) }
  if is_either(:up, 'k') { app.move_selection(-1) }
  if ui.is_pressed(:page_down) { app.move_selection(page_rows) }
  if ui.is_pressed(:page_up) { app.move_selection(-page_rows) }
  if is_either(:end, 'G') { app.move_selection(app.rows.size) }
  if is_either(:home, 'g') { app.move_selection(-app.rows.size) }
}
