// Draws what's laid out along time: the axis, the critical path and each span's bar.
import extra/tui { Frame, Style }
import ./analysis { Involvement }
import ./app { App }
import ./critical
import ./palette
import ./readable
import ./shares
import ./span { Interval, Nanos }

const min_columns_per_tick = 9

// Returns the time that each column stands for. Columns repeat if there are more than nanoseconds.
pub fn cells(window: Interval, columns: Size) -> List<Interval> {
  List.filled_by(columns, column => {
    start = window.start + window.length() * column / columns
    Interval { start, end: window.start + window.length() * (column + 1) / columns }.or_instant()
  })
}

pub fn column_of(cells: [Interval], moment: Nanos) -> Size {
  cells.partition_point(cell => cell.end <= moment)
}

// Marks the cursor, and round times since the request's start.
pub fn draw_axis(edit frame: Frame, left: Size, row: Size, app: App, cells: [Interval]) {
  if cells.is_empty() { return }
  (window, origin) = (app.viewport.window, app.timeline().time.start)
  step = round_step(window.length() * min_columns_per_tick / cells.size)
  largest = max((window.start - origin).abs(), (window.end - origin).abs())
  cursor = column_of(cells, app.viewport.cursor)
  frame.put(left + cursor, row, "▼", palette.strong)
  var tick = (window.start - origin + step - 1).floor_div(step) * step, free_column = 0
  while origin + tick < window.end {
    column = column_of(cells, origin + tick)
    label = "▏" + readable.offset(tick, step, largest)
    end = column + tui.display_width(label)
    if column >= free_column and end <= cells.size and not column <= cursor < end {
      frame.put(left + column, row, label, palette.muted)
      free_column = end + 1
    }

    tick += step
  }
}

// Returns the first of 1, 2, 5, 10, 20 and so on that's no less than `least`.
fn round_step(least: Nanos) -> Nanos {
  var power: Nanos = 1
  loop {
    for factor in [1, 2, 5] {
      if power * factor >= least { return power * factor }
    }

    power *= 10
  }
}

// Returns the service that has the most of the critical path in this time.
fn main_service(app: App, time: Interval) -> Text? {
  pieces = critical.within(app.timeline().path, time)
  shares.by_service(app.timeline().spans, pieces).first()?.service
}

// Draws the path as one band, in the colors of its services and with their names where they fit.
pub fn draw_path(edit frame: Frame, left: Size, row: Size, app: App, cells: [Interval]) {
  var column = left
  for run in cells.map(cell => main_service(app, cell)).chunks_by(service => service) {
    if run[0] is some(service) {
      color = palette.color_of(app.analysis.value, service)
      frame.put(column, row, "█".repeat(run.size), Style { color })
      name = readable.name(service)
      if tui.display_width(name) + 2 <= run.size {
        frame.put(column + 1, row, name, Style { color, reverse: true })
      }
    }

    column += run.size
  }
}

// Draws the whole request's path across the frame, and raises the part that's in view.
pub fn draw_overview(edit frame: Frame, app: App) {
  for column, cell in cells(app.timeline().time, frame.columns) {
    service = main_service(app, cell) else continue
    mark = if cell.overlap(app.viewport.window) is none { "▁" } else { "▄" }
    frame.put(column, 0, mark, Style { color: palette.color_of(app.analysis.value, service) })
  }
}

// What a span is doing in one column.
pub table Activity | mark: Str | meaning: Str {
  awaited          | "█"       | "on the critical path"
  waiting          | "━"       | "waiting for a child that's on the path"
  off_path         | "┄"       | "running, but not being waited for"
}

fn activity(time: Interval, involvement: Involvement, cell: Interval) -> Activity? {
  _ = try time.or_instant().overlap(cell)
  on_path = involvement.reach?.overlap(cell) else return :off_path
  var own: Nanos = 0
  for piece in involvement.own[involvement.own.partition_point(each => each.end <= cell.start)..] {
    own += (piece.overlap(cell) else break).length()
  }

  if own * 2 >= on_path.length() { :awaited } else { :waiting }
}

// However short a span is, it gets a column. One that's out of sight gets an arrow toward it.
pub fn draw_bar(edit frame: Frame, left: Size, row: Size, app: App, cells: [Interval], span: Size) {
  (time, involvement) = (app.timeline().spans[span].time, app.timeline().involvement[span])
  color = palette.color_of(app.analysis.value, app.timeline().spans[span].service)
  for column, cell in cells {
    shown = activity(time, involvement, cell) else continue
    frame.put(left + column, row, shown.mark, Style { color })
  }

  window = app.viewport.window
  if time.or_instant().end <= window.start { frame.put(left, row, "‹", palette.muted) }
  if time.start >= window.end { frame.put(left + cells.size - 1, row, "›", palette.muted) }
}
