// What the user is looking at, and what they can do to it. This module knows nothing about the
// screen.
import ./analysis { Analysis, Timeline }
import ./span { Interval }
import ./tree { Row }
import ./viewport { Viewport }

pub table Direction | sign: Int {
  forward           | 1
  backward          | -1
}

// The state is copied for each key, so its large parts are frozen.
pub type App {
  pub readonly analysis: Frozen<Analysis>,
  // How many traces the file has, counting this one.
  pub readonly trace_count: Size,
  pub readonly rows: Frozen<List<Row>>,
  // A position in `rows`.
  pub readonly selected: Size = 0,
  pub readonly viewport: Viewport,
  // The rank by length of the piece that `visit_longest` last went to.
  longest_rank: Size = 0,
}

pub fn App.new(take analysis: Analysis, trace_count: Size) -> App {
  viewport = Viewport.new(analysis.corrected.extent, analysis.corrected.time)
  rows = Frozen.of(analysis.corrected.family.rows)
  App { analysis: Frozen.of(analysis), trace_count, rows, viewport }
}

pub fn App.timeline(self) -> read Timeline { @analysis.corrected }

pub fn App.selected_span(self) -> Size { @rows[@selected].span }

pub fn App.move_selection(edit self, rows: Int) {
  @selected = (@selected + rows).clamp(0, @rows.size - 1)
  @viewport.reveal_part_of(@selected_time().or_instant())
}

fn App.selected_time(self) -> Interval { @timeline().spans[@selected_span()].time }

pub fn App.zoom_in(edit self) { @viewport.zoom_in() }

pub fn App.zoom_out(edit self) { @viewport.zoom_out() }

pub fn App.zoom_to_selection(edit self) { @viewport.fit(@selected_time()) }

pub fn App.zoom_to_request(edit self) {
  cursor = @viewport.cursor
  @viewport = Viewport.new(@timeline().extent, @timeline().time)
  if @viewport.window.has(cursor) { @viewport.move_to(cursor) }
}

// Returns the position in the path of the piece under the cursor. There's none outside the request.
pub fn App.current_piece(self) -> Size? {
  position = @pieces_before_cursor()
  if (try @timeline().path.get(position)).time.has(@viewport.cursor) { position } else { none }
}

fn App.pieces_before_cursor(self) -> Size {
  @timeline().path.partition_point(piece => piece.time.end <= @viewport.cursor)
}

pub fn App.move_cursor(edit self, direction: Direction) {
  @viewport.step(direction.sign)
  @select_current_piece()
}

pub fn App.visit_next_piece(edit self, direction: Direction) {
  is_before_request = @viewport.cursor < @timeline().time.start
  position = if is_before_request { -1 } else { @pieces_before_cursor() }
  time = (@timeline().path.get(position + direction.sign) else return).time
  @viewport.move_to(time.middle())
  @select_current_piece()
}

// Zooms to the path's longest piece. If the view is still on the piece that it last zoomed to, it
// goes on to a shorter one, or back to a longer one.
pub fn App.visit_longest(edit self, direction: Direction) {
  times = @timeline().path.map(piece => piece.time).sorted_by(time => -time.length())
  is_continuing = times.get(@longest_rank) is some(last) and @viewport.is_fitted_to(last)
  rank = if is_continuing { @longest_rank + direction.sign } else { 0 }
  @viewport.fit(times.get(rank) else return)
  @longest_rank = rank
  @select_current_piece()
}

fn App.select_current_piece(edit self) {
  @select(@timeline().path[@current_piece() else return].span)
}

fn App.select(edit self, span: Size) {
  @selected = @rows.find_where(row => row.span == span) else panic("every span has a row")
}
