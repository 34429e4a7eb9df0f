// The pages that open over the waterfall.
import extra/term_ui as ui
import ./app { App }
import ./bars { Activity }
import ./palette
import ./readable
import ./share_table

// Each is opened and closed by its key.
pub table Dialog | key: Char | title: Str {
  help           | '?'       | "Keys"
  shares         | 's'       | "Shares of the critical path"
  clocks         | 'o'       | "Clock offsets"
}

// What the border and the padding take of any dialog's width.
pub const border_columns = 4

pub const width = 64
const term_columns = 16
const shift_columns = 12

const key_guide: List<(Str, Str)> = [
  ("← → or h l", "move along the critical path"),
  ("n p", "go to its next or previous piece"),
  ("b B", "zoom to its biggest pieces in turn, or back"),
  ("+ -", "zoom in or out at the cursor"),
  ("Enter or z", "zoom to the selected span"),
  ("0", "zoom to the whole request"),
  ("↑ ↓ or k j", "select a span (also PgUp, PgDn, Home, End)"),
  ("Space", "fold or unfold it"),
  ("c", "show only the critical path, or everything"),
  ("x", "hide or show the short spans (under 1%)"),
  ("f F", "go to the next or previous flagged span"),
  ("r", "switch between corrected and recorded clocks"),
  ("t", "list the operations, with their totals"),
  ("Enter in it", "focus on the marked operation"),
  ("Esc", "close a list, or else end the focus"),
  ("s o", "list all shares, or the clocks' offsets"),
  ("q", "quit"),
]

// It's told the screen's width, since a dialog doesn't scroll what's inside a `ui.with_size`.
pub fn show(app: App, dialog: Dialog, screen_columns: Size) {
  match dialog {
    :help => help()
    :shares => share_table.show_all(app, min(width, screen_columns) - border_columns)
    :clocks => clock_table(app)
  }
}

fn help() {
  for (keys, action) in key_guide { definition(keys, action) }
  ui.separator()
  for activity in Activity.all { definition(activity.mark.repeat(4), activity.meaning) }
  definition("! ✗", "flagged, and failed")
}

fn definition(term: Str, meaning: Str) {
  ui.row(() => {
    ui.label(term, style: palette.strong, width: :fixed(term_columns))
    ui.label(meaning, width: :fill)
  })
}

// The largest corrections come first.
fn clock_table(app: App) {
  ui.label(
    "Each clock is corrected to agree with {readable.name(app.timeline().request().host)}.",
    style: palette.muted,
  )
  for entry in app.analysis.shifts.entry_list().sorted_by(each => -each.value.abs()) {
    shift = if entry.value == 0 { "not moved" } else { readable.shift(entry.value) }
    ui.row(() => {
      ui.label(readable.name(entry.key), width: :fill)
      ui.label(shift, align: :right, width: :fixed(shift_columns))
    })
  }
}
