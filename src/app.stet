// What the user is looking at, and what they can do to it. This module knows nothing about the
// screen.
import ./analysis { Analysis, Timeline }
import ./tree { Row }
import ./viewport { Viewport }

// The state is copied for each key, so its large parts are frozen.
pub type App {
  pub readonly analysis: Frozen<Analysis>,
  // How many traces the file has, counting this one.
  pub readonly trace_count: Size,
  pub readonly rows: Frozen<List<Row>>,
  // A position in `rows`.
  pub readonly selected: Size = 0,
  pub readonly viewport: Viewport,
}

pub fn App.new(take analysis: Analysis, trace_count: Size) -> App {
  viewport = Viewport.new(analysis.corrected.extent, analysis.corrected.time)
  rows = Frozen.of(analysis.corrected.family.rows)
  App { analysis: Frozen.of(analysis), trace_count, rows, viewport }
}

pub fn App.timeline(self) -> read Timeline { @analysis.corrected }

pub fn App.selected_span(self) -> Size { @rows[@selected].span }

pub fn App.move_selection(edit self, rows: Int) {
  @selected = (@selected + rows).clamp(0, @rows.size - 1)
  time = @timeline().spans[@selected_span()].time
  @viewport.reveal_part_of(time.or_instant())
}
