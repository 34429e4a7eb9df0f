// How the screen is laid out, and what each key does.
import extra/term_ui as ui
import extra/tui
import ./app { App }
import ./bars
import ./dialogs { Dialog }
import ./labels
import ./operation_list { OperationList }
import ./palette
import ./panels
import ./share_table
import ./waterfall

// On a screen with fewer rows, the waterfall gets the panels' room.
const min_rows_for_panels = 18
const panel_border_rows = 2

// Each key redraws the screen, which adds up the whole path. For a longer one, that would slow the
// mark in the list of operations, so the waterfall and the panels aren't drawn behind it.
const max_pieces_behind_list = 10_000

const hints = " ? keys  ←→ move  b biggest  t totals  +- zoom  0 all  c path  f flags  q quit"
const focus_hint = "  Esc ends the focus"

// The app, and whatever is open over its waterfall.
pub data Viewer { app: App, dialog: Dialog? = none, list: OperationList? = none }

// This runs again after every key, so change the state only inside a handler.
pub fn show(edit viewer: Viewer) {
  var screen_columns = 0, screen_rows = 0
  ui.with_size((columns, rows) => {
    (screen_columns, screen_rows) = (columns, rows)
    panels.summary(viewer.app)
    if viewer.list is none or viewer.app.timeline().path.size <= max_pieces_behind_list {
      show_trace(edit viewer.app, rows)
    } else {
      ui.spacer()
    }

    show_bottom_line(viewer.app, columns)
  })

  handle_time_keys(edit viewer.app)
  for dialog in Dialog.all {
    if is_typed(dialog.key) { viewer.dialog = dialog }
  }

  if is_typed('t') { viewer.list = OperationList.of(viewer.app) }
  if ui.is_pressed(:escape) { viewer.app.end_focus() }
  if is_typed('q') { ui.quit() }
  show_dialog(edit viewer, screen_columns)
  show_list(edit viewer, screen_columns, screen_rows)
}

fn show_trace(edit app: App, screen_rows: Size) {
  ui.canvas(height: :fixed(1), (edit frame) => bars.draw_overview(edit frame, app))
  ui.with_size((_, waterfall_rows) => {
    handle_row_keys(edit app, max(waterfall_rows - waterfall.heading_rows, 1))
    ui.canvas((edit frame) => waterfall.draw(edit frame, app))
  })

  if screen_rows >= min_rows_for_panels { show_panels(app, (screen_rows / 3).clamp(8, 12)) }
}

fn show_dialog(edit viewer: Viewer, screen_columns: Size) {
  dialog = viewer.dialog else return
  ui.dialog(dialog.name, "{dialog.title} (Esc closes)", width: :fixed(dialogs.width), () => {
    dialogs.show(viewer.app, dialog, screen_columns)
    if is_either(:escape, 'q') or is_typed(dialog.key) { viewer.dialog = none }
  })
}

fn show_list(edit viewer: Viewer, screen_columns: Size, screen_rows: Size) {
  var list = viewer.list else return
  width = operation_list.width(list, screen_columns)
  ui.dialog("operations", "Operations (Enter focuses, Esc closes)", width: :fixed(width), () => {
    operation_list.show(viewer.app, list, screen_columns, screen_rows)
    if rows_to_move(operation_list.page_rows(screen_rows), list.totals.size) is some(rows) {
      list.move_mark(rows)
      viewer.list = list
    }

    if ui.is_pressed(:enter) {
      viewer.list = none
      viewer.app.begin_focus(list.marked_operation())
    }

    if is_either(:escape, 'q') or is_typed('t') { viewer.list = none }
  })
}

fn show_panels(app: App, rows: Size) {
  id = app.timeline().spans[app.selected_span()].id
  ui.row(height: :fixed(rows), () => {
    ui.panel("Span {id}", width: :fill, border_style: palette.muted, () => panels.details(app))
    ui.panel("Shares of the critical path", width: :fill, border_style: palette.muted, () => {
      ui.with_size(
        (columns, _) => share_table.show_in_view(app, columns, rows - panel_border_rows - 1)
      )
    })
  })
}

fn show_bottom_line(app: App, columns: Size) {
  focus = app.tour.focus else return ui.label(hints, style: palette.muted)
  operation = app.analysis.operations.all[focus]
  room = max(columns - 1 - focus_hint.size, 0)
  var runs: List<tui.Run> = [tui.Run { text: " " }]
  runs.append(
    labels.runs(app.analysis.value, operation.service, operation.name, room, palette.strong)
  )
  runs.push(tui.Run { text: focus_hint, style: palette.muted })
  ui.styled_text(runs, wraps: false)
}

fn is_typed(char: Char) -> Bool { ui.is_pressed(:char(char)) }

fn is_either(key: tui.Key, char: Char) -> Bool { ui.is_pressed(key) or is_typed(char) }

// If a key that moves up or down was pressed, returns how far down it goes.
fn rows_to_move(page_rows: Size, all_rows: Size) -> Int? {
  if is_either(:down, 'j') { return 1 }
  if is_either(:up, 'k') { return -1 }
  if ui.is_pressed(:page_down) { return page_rows }
  if ui.is_pressed(:page_up) { return -page_rows }
  if is_either(:end, 'G') { return all_rows }
  if is_either(:home, 'g') { return -all_rows }
  none
}

fn handle_row_keys(edit app: App, page_rows: Size) {
  if rows_to_move(page_rows, app.rows.size) is some(rows) { app.move_selection(rows) }
  if is_typed('f') { app.visit_flagged(:forward) }
  if is_typed('F') { app.visit_flagged(:backward) }
  if is_typed(' ') { app.toggle_fold() }
  if is_typed('c') { app.toggle_only_path() }
  if is_typed('x') { app.toggle_only_long() }
}

fn handle_time_keys(edit app: App) {
  if is_either(:right, 'l') { app.move_cursor(:forward) }
  if is_either(:left, 'h') { app.move_cursor(:backward) }
  if is_typed('n') { app.visit_next_piece(:forward) }
  if is_typed('p') { app.visit_next_piece(:backward) }
  if is_typed('b') { app.visit_longest(:forward) }
  if is_typed('B') { app.visit_longest(:backward) }
  if is_typed('+') or is_typed('=') { app.zoom(:inward) }
  if is_typed('-') { app.zoom(:outward) }
  if is_either(:enter, 'z') { app.zoom(:to_selection) }
  if is_typed('0') { app.zoom(:to_request) }
  if is_typed('r') { app.toggle_clocks() }
}
