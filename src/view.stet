// How the screen is laid out, and what each key does.
import extra/term_ui as ui
import extra/tui
import ./app { App, Dialog }
import ./bars
import ./dialogs
import ./palette
import ./panels
import ./waterfall

// On a screen with fewer rows, the waterfall gets the panels' room.
const min_rows_for_panels = 18
const panel_border_rows = 2

const hints = " ? keys  ←→ along path  b biggest  +- zoom  0 all  c path only  f flags  q quit"

// This runs again after every key, so change the state only inside a handler.
pub fn show(edit app: App) {
  var screen_columns = 0
  ui.with_size((columns, rows) => {
    screen_columns = columns
    panels.summary(app)
    ui.canvas(height: :fixed(1), (edit frame) => bars.draw_overview(edit frame, app))
    ui.with_size((_, waterfall_rows) => {
      handle_row_keys(edit app, max(waterfall_rows - waterfall.heading_rows, 1))
      ui.canvas((edit frame) => waterfall.draw(edit frame, app))
    })

    if rows >= min_rows_for_panels { show_panels(app, (rows / 3).clamp(8, 12)) }
    ui.label(hints, style: palette.muted)
  })

  handle_time_keys(edit app)
  for dialog in Dialog.all {
    if is_typed(dialog.key) { app.dialog = dialog }
  }

  if is_typed('q') { ui.quit() }
  if app.dialog is some(dialog) { dialogs.show(edit app, dialog, screen_columns) }
}

fn show_panels(app: App, rows: Size) {
  id = app.timeline().spans[app.selected_span()].id
  ui.row(height: :fixed(rows), () => {
    ui.panel("Span {id}", width: :fill, border_style: palette.muted, () => panels.details(app))
    ui.panel("Shares of the critical path", width: :fill, border_style: palette.muted, () => {
      ui.with_size((columns, _) => panels.share_table(app, columns, rows - panel_border_rows - 1))
    })
  })
}

fn is_typed(char: Char) -> Bool { ui.is_pressed(:char(char)) }

fn is_either(key: tui.Key, char: Char) -> Bool { ui.is_pressed(key) or is_typed(char) }

fn handle_row_keys(edit app: App, page_rows: Size) {
  if is_either(:down, 'j') { app.move_selection(1) }
  if is_either(:up, 'k') { app.move_selection(-1) }
  if ui.is_pressed(:page_down) { app.move_selection(page_rows) }
  if ui.is_pressed(:page_up) { app.move_selection(-page_rows) }
  if is_either(:end, 'G') { app.move_selection(app.rows.size) }
  if is_either(:home, 'g') { app.move_selection(-app.rows.size) }
  if is_typed('f') { app.visit_flagged(:forward) }
  if is_typed('F') { app.visit_flagged(:backward) }
  if is_typed(' ') { app.toggle_fold() }
  if is_typed('c') { app.toggle_only_path() }
}

fn handle_time_keys(edit app: App) {
  if is_either(:right, 'l') { app.move_cursor(:forward) }
  if is_either(:left, 'h') { app.move_cursor(:backward) }
  if is_typed('n') { app.visit_next_piece(:forward) }
  if is_typed('p') { app.visit_next_piece(:backward) }
  if is_typed('b') { app.visit_longest(:forward) }
  if is_typed('B') { app.visit_longest(:backward) }
  if is_typed('+') or is_typed('=') { app.zoom_in() }
  if is_typed('-') { app.zoom_out() }
  if is_either(:enter, 'z') { app.zoom_to_selection() }
  if is_typed('0') { app.zoom_to_request() }
  if is_typed('r') { app.toggle_clocks() }
}
