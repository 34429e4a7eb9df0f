// The list of operations, which opens over the waterfall.
import extra/term_ui as ui
import extra/tui { Run, Style }
import ./app { App }
import ./dialogs { border_columns }
import ./figures { Figure, PathTime }
import ./labels
import ./operations { Operation }
import ./palette
import ./totals { Total }

const min_width = 64
const border_and_heading_rows = 3
const min_label_columns = 20
const figure_gap = 2

// The list may be long, so all but the mark is worked out once, as it opens.
pub type OperationList {
  pub readonly totals: Frozen<List<Total>>,
  // The time of all of the operations together.
  whole: PathTime,
  // The widths of its widest service and name, and of its widest count of calls.
  label_columns: Size = 0,
  calls_columns: Size = 0,
  // A position in `totals`.
  marked: Size = 0,
}

pub fn OperationList.of(app: App) -> OperationList {
  all = totals.by_operation(app.analysis.operations, app.timeline(), app.viewport.window)
  whole = PathTime { in_view: all.sum(total => total.time), overall: app.timeline().time.length() }
  var list = OperationList { totals: Frozen.of(all), whole }
  for total in list.totals.value {
    Operation { service, name } = app.analysis.operations.all[total.operation]
    list.label_columns = max(list.label_columns, labels.width(service, name))
    list.calls_columns = max(list.calls_columns, calls_text(total).size)
  }

  list
}

pub fn OperationList.move_mark(edit self, rows: Int) {
  @marked = (@marked + rows).clamp(0, @totals.size - 1)
}

pub fn OperationList.marked_operation(self) -> Size { @totals[@marked].operation }

// What a row has beside its service and name.
type Field = figure(Figure) | calls

// A narrow list leaves out the fields that matter least, so it has the first of these that fits.
const layouts: List<List<Field>> = [
  [:figure(:time), :figure(:of_view), :figure(:overall), :calls],
  [:figure(:of_view), :figure(:overall), :calls],
  [:figure(:of_view), :calls],
  [:figure(:of_view)],
]

fn Field.title(self) -> Text {
  match self {
    :figure(figure) => "{figure.title}"
    :calls => "calls"
  }
}

// A time that's rounded up to "10.00 min" takes one column of the gap before it.
fn Field.width(self, list: OperationList) -> Size {
  match self {
    :figure(:time) => 8
    :figure(:of_view | :overall) => 7
    :calls => max(5, list.calls_columns)
  }
}

fn Field.text(self, list: OperationList, total: Total) -> Text {
  match self {
    :figure(figure) =>
      figure.text(PathTime { in_view: total.time, overall: total.overall }, list.whole)
    :calls => calls_text(total)
  }
}

fn calls_text(total: Total) -> Text { "{total.calls_in_view}/{total.calls}" }

// Returns the layout for a list that's this wide, and the room that it leaves for the labels.
fn lay_out(list: OperationList, inner_width: Int) -> (List<Field>, Size) {
  for layout in layouts {
    room = inner_width - room_for(layout, list)
    if room >= min(list.label_columns, min_label_columns) { return (layout, room) }

    // The last figure stays for as long as it's whole.
    if layout.size == 1 and room >= -figure_gap { return (layout, max(room, 0)) }
  }

  ([], max(inner_width, 0))
}

fn room_for(layout: [Field], list: OperationList) -> Int {
  layout.sum(field => figure_gap + field.width(list))
}

// Returns how many operations a screen this tall can show.
pub fn page_rows(screen_rows: Size) -> Size { max(screen_rows - border_and_heading_rows, 1) }

pub fn show(app: App, list: OperationList, screen_columns: Size, screen_rows: Size) {
  (layout, label_columns) = lay_out(list, width(list, screen_columns) - border_columns)
  heading = [Run { text: tui.truncate("operation", label_columns), style: palette.muted }]
  show_row(list, heading, label_columns, layout, palette.muted, field => field.title())

  count = min(page_rows(screen_rows), list.totals.size)
  first = (list.marked - count / 2).clamp(0, list.totals.size - count)
  for position in first..first + count {
    total = list.totals[position]
    Operation { service, name } = app.analysis.operations.all[total.operation]
    style = Style { reverse: position == list.marked }
    label = labels.runs(app.analysis.value, service, name, label_columns, style)
    show_row(list, label, label_columns, layout, style, field => field.text(list, total))
  }
}

pub fn width(list: OperationList, screen_columns: Size) -> Size {
  needed = border_columns + list.label_columns + room_for(layouts[0], list)
  min(max(needed, min_width), screen_columns)
}

fn show_row(
  list: OperationList,
  label: [Run],
  label_columns: Size,
  layout: [Field],
  style: Style,
  text_of: fn(Field) -> Text,
) {
  padding = Run { text: " ".repeat(max(label_columns - tui.row_width(label), 0)), style }
  texts = layout.map(field => text_of(field).pad_start(field.width(list)))
  ui.row(() => {
    ui.styled_text(label + [padding], wraps: false, width: :fixed(label_columns))
    ui.label(texts.join(" ".repeat(figure_gap)), style: style, align: :right, width: :fill)
  })
}
