// Draws the waterfall: a row for each span, with its name on the left and its bar on the right.
import extra/tui { Frame, Run, Style }
import ./app { App }
import ./bars
import ./labels
import ./palette
import ./readable
import ./tree { Row }

// The axis and the critical path come above the spans.
pub const heading_rows = 2

const max_label_columns = 60
const duration_columns = 9

pub fn draw(edit frame: Frame, app: App) {
  label_columns = min(frame.columns * 9 / 20, max_label_columns)
  left = min(label_columns + 1, frame.columns)
  cells = bars.cells(app.viewport.window, frame.columns - left)
  bars.draw_axis(edit frame, left, 0, app, cells)
  bars.draw_path(edit frame, left, 1, app, cells)
  frame.put(0, 0, tui.truncate(cursor_caption(app), label_columns), palette.muted)
  frame.put(0, 1, tui.truncate(path_caption(app), label_columns), palette.strong)

  // The selection stays in the middle, so that there's context on both sides of it.
  count = min(max(frame.rows - heading_rows, 0), app.rows.size)
  first = (app.selected - count / 2).clamp(0, app.rows.size - count)

  // In a deep trace, the outer levels give up their indentation to those around the selection.
  max_indent = label_columns / 3
  base_depth = max(app.rows[app.selected].depth + 2 - max_indent, 0)
  cursor_column = left + bars.column_of(cells, app.viewport.cursor)
  for line, row in app.rows[first..first + count] {
    indent = (row.depth - base_depth).clamp(0, max_indent)
    frame.put_frame(0, heading_rows + line, label(app, row, indent, label_columns))
    frame.put(cursor_column, heading_rows + line, "│", palette.muted)
    bars.draw_bar(edit frame, left, heading_rows + line, app, cells, row.span)
  }
}

fn cursor_caption(app: App) -> Text {
  (length, since_start) =
    (app.viewport.window.length(), app.viewport.cursor - app.timeline().time.start)
  " At {readable.offset(since_start, length / 100, since_start)}, showing {readable.duration(length)}"
}

fn path_caption(app: App) -> Text {
  path = app.timeline().path
  position = app.current_piece() else return " Critical path"
  " Path piece {position + 1}/{path.size}: {readable.duration(path[position].time.length())}"
}

// Names come from the trace, so each label has a frame of its own that they can't spill out of.
fn label(app: App, row: Row, indent: Size, columns: Size) -> Frame {
  timeline = app.timeline()
  span = timeline.spans[row.span]
  style = Style { reverse: row.span == app.selected_span() }
  text_style = Style { ..style, dim: not timeline.is_on_path(row.span) and not style.reverse }
  var frame = Frame.new((columns, 1))
  frame.put(0, 0, " ".repeat(columns), style)
  if timeline.is_flagged(row.span) {
    frame.put(0, 0, "!", Style { ..palette.warning, reverse: style.reverse })
  }

  marker =
    fold_marker(not timeline.family.children[row.span].is_empty(), app.hiding.folded.has(row.span))
  var runs: List<Run> = [Run { text: " ".repeat(indent) + marker + " ", style: text_style }]
  if span.has_failed {
    runs.push(Run { text: "✗ ", style: Style { ..style, color: :red } })
  }

  room = max(columns - 1 - duration_columns - tui.row_width(runs), 0)
  runs.append(labels.runs(app.analysis.value, span.service, span.name, room, text_style))
  frame.put_row(1, 0, runs)

  duration = readable.duration(span.time.length())
  frame.put(columns - tui.display_width(duration), 0, duration, text_style)
  frame
}

table fold_marker(has_children: Bool, is_folded: Bool) -> Str {
  false | _     => " "
  true  | false => "▾"
  true  | true  => "▸"
}
