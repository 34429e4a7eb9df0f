// The list of operations, which opens over the waterfall.
import extra/term_ui as ui
import extra/tui { Run, Style }
import ./app { App }
import ./operations { Operation }
import ./palette
import ./readable
import ./span { Nanos }
import ./totals { Total }
import ./waterfall

const min_width = 64
const border_columns = 4
const border_and_heading_rows = 3
const min_label_columns = 20
const figure_gap = 2

// The list may be long, so all but the mark is worked out once, as it opens.
pub type OperationList {
  pub readonly totals: Frozen<List<Total>>,
  time_in_view: Nanos,
  // The widths of its widest service and name, and of its widest count of calls.
  label_columns: Size = 0,
  calls_columns: Size = 0,
  // A position in `totals`.
  marked: Size = 0,
}

pub fn OperationList.of(app: App) -> OperationList {
  all = totals.by_operation(app.analysis.operations, app.timeline(), app.viewport.window)
  var list = OperationList { time_in_view: all.sum(total => total.time), totals: Frozen.of(all) }
  for total in list.totals.value {
    operation = app.analysis.operations.all[total.operation]
    list.label_columns = max(list.label_columns, label_width(operation))
    list.calls_columns = max(list.calls_columns, calls_text(total).size)
  }

  list
}

fn label_width(operation: Operation) -> Size {
  (service, name) = (readable.name(operation.service), readable.name(operation.name))
  tui.display_width(service) + tui.display_width(" " + name)
}

pub fn OperationList.move_mark(edit self, rows: Int) {
  @marked = (@marked + rows).clamp(0, @totals.size - 1)
}

pub fn OperationList.marked_operation(self) -> Size { @totals[@marked].operation }

// A narrow list leaves out the figures that matter least. The column of calls grows to fit, and a
// time that's rounded up to "10.00 min" takes one column of the gap before it.
table Figure | title: Str | min_columns: Size | importance: Int {
  time       | "time"     | 8                 | 0
  of_view    | "of view"  | 7                 | 3
  overall    | "overall"  | 7                 | 1
  calls      | "calls"    | 5                 | 2
}

fn Figure.columns(self, list: OperationList) -> Size {
  if self is :calls { max(@min_columns, list.calls_columns) } else { @min_columns }
}

fn Figure.text(self, app: App, list: OperationList, total: Total) -> Text {
  match self {
    :time => readable.duration(total.time)
    :of_view => readable.share(total.time, list.time_in_view)
    :overall => readable.share(total.overall, app.timeline().time.length())
    :calls => calls_text(total)
  }
}

fn calls_text(total: Total) -> Text { "{total.calls_in_view}/{total.calls}" }

// Returns the figures for a list that's this wide, and the columns that they leave for the labels.
fn lay_out(list: OperationList, columns: Int) -> (List<Figure>, Size) {
  for least in 0..Figure.all.size {
    figures = Figure.all.filter(figure => figure.importance >= least)
    room = columns - room_for(figures, list)
    if room >= min(list.label_columns, min_label_columns) { return (figures, room) }

    // The last figure stays for as long as it's whole.
    if figures.size == 1 and room >= -figure_gap { return (figures, max(room, 0)) }
  }

  ([], max(columns, 0))
}

fn room_for(figures: [Figure], list: OperationList) -> Int {
  figures.sum(figure => figure_gap + figure.columns(list))
}

// Returns how many operations a screen this tall can show.
pub fn page_rows(screen_rows: Size) -> Size { max(screen_rows - border_and_heading_rows, 1) }

pub fn show(app: App, list: OperationList, screen_columns: Size, screen_rows: Size) {
  (figures, label_columns) = lay_out(list, width(list, screen_columns) - border_columns)
  heading = [Run { text: tui.truncate("operation", label_columns), style: palette.muted }]
  show_row(list, heading, label_columns, figures, palette.muted, figure => "{figure.title}")

  count = min(page_rows(screen_rows), list.totals.size)
  first = (list.marked - count / 2).clamp(0, list.totals.size - count)
  for position in first..first + count {
    total = list.totals[position]
    Operation { service, name } = app.analysis.operations.all[total.operation]
    style = Style { reverse: position == list.marked }
    label = waterfall.name_runs(app, service, name, label_columns, style)
    show_row(list, label, label_columns, figures, style, figure => figure.text(app, list, total))
  }
}

pub fn width(list: OperationList, screen_columns: Size) -> Size {
  needed = border_columns + list.label_columns + room_for(Figure.all, list)
  min(max(needed, min_width), screen_columns)
}

fn show_row(
  list: OperationList,
  label: [Run],
  label_columns: Size,
  figures: [Figure],
  style: Style,
  text_of: fn(Figure) -> Text,
) {
  padding = Run { text: " ".repeat(max(label_columns - tui.row_width(label), 0)), style }
  texts = figures.map(figure => text_of(figure).pad_start(figure.columns(list)))
  ui.row(() => {
    ui.styled_text(label + [padding], wraps: false, width: :fixed(label_columns))
    ui.label(texts.join(" ".repeat(figure_gap)), style: style, align: :right, width: :fill)
  })
}
