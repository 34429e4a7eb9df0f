// What the user is looking at, and what they can do to it. This module knows nothing about the
// screen.
import ./analysis { Analysis, Timeline }
import ./hiding { Hiding }
import ./span { Interval }
import ./tour { Direction, Tour }
import ./tree { Row }
import ./viewport { Viewport }

pub type Zoom = inward | outward | to_selection | to_request

// The state is copied for each key, so its large parts are frozen.
pub type App {
  pub readonly analysis: Frozen<Analysis>,
  // How many traces the file has, counting this one.
  pub readonly trace_count: Size,
  pub readonly tour: Tour,
  pub readonly hiding: Hiding = Hiding {},
  // The rows that aren't hidden. The request's is always the first.
  pub readonly rows: Frozen<List<Row>>,
  // A position in `rows`.
  pub readonly selected: Size = 0,
  pub readonly viewport: Viewport,
}

pub fn App.new(take analysis: Analysis, trace_count: Size) -> App {
  // The viewer opens with a row for every span.
  claim result.rows.value == result.analysis.corrected.family.rows

  viewport = Viewport.new(analysis.extent(), analysis.corrected.time)
  rows = Frozen.of(analysis.corrected.family.rows)
  tour = Tour.new(uses_recorded_clocks: false, focus: none)
  App { analysis: Frozen.of(analysis), trace_count, tour, rows, viewport }
}

// This borrows the whole App. Beside a field that's being edited, ask the analysis instead, or the
// timeline would be copied.
pub fn App.timeline(self) -> read Timeline { @analysis.timeline(@tour.uses_recorded_clocks) }

pub fn App.selected_span(self) -> Size { @rows[@selected].span }

pub fn App.move_selection(edit self, rows: Int) {
  @selected = (@selected + rows).clamp(0, @rows.size - 1)
  @viewport.reveal_part_of(@selected_time().or_instant())
}

fn App.selected_time(self) -> Interval { @timeline().spans[@selected_span()].time }

// Any zoom starts the longest pieces again, even if it gives the same view.
pub fn App.zoom(edit self, zoom: Zoom) {
  @tour.restart()
  match zoom {
    :inward => @viewport.zoom_in()
    :outward => @viewport.zoom_out()
    :to_selection => @viewport.fit(@selected_time())
    :to_request => @show_whole_request()
  }
}

fn App.show_whole_request(edit self) {
  cursor = @viewport.cursor
  @viewport = Viewport.new(@analysis.extent(), @timeline().time)
  if @viewport.window.has(cursor) { @viewport.move_to(cursor) }
}

// Returns the position in the path of the piece under the cursor. There's none outside the request.
pub fn App.current_piece(self) -> Size? { tour.piece_at(@timeline().path, @viewport.cursor) }

pub fn App.move_cursor(edit self, direction: Direction) {
  @viewport.step(direction.sign)
  @select_current_piece()
}

pub fn App.visit_next_piece(edit self, direction: Direction) {
  time = @tour.next_piece(@analysis.value, @viewport.cursor, direction) else return
  @viewport.move_to(time.middle())
  @select_current_piece()
}

pub fn App.visit_longest(edit self, direction: Direction) {
  if @tour.visit_longest(@analysis.value, edit @viewport, direction) { @select_current_piece() }
}

fn App.select_current_piece(edit self) {
  @select(@timeline().path[@current_piece() else return].span)
}

// Selects a span, or if that's hidden, its nearest ancestor that isn't, or else the request.
fn App.select(edit self, span: Size) {
  var lineage = Set<Size>(), next: Size? = span
  while next is some(ancestor) {
    lineage.add(ancestor)
    next = @timeline().family.parent_of(ancestor)
  }

  @selected = @rows.find_last_where(row => lineage.has(row.span)) else 0
}

pub fn App.toggle_fold(edit self) {
  span = @selected_span()
  if @timeline().family.children[span].is_empty() { return }
  @hiding.toggle_fold(span)
  @refresh_rows(span)
}

pub fn App.toggle_only_path(edit self) {
  @hiding.shows_only_path = not @hiding.shows_only_path
  @refresh_rows(@selected_span())
}

pub fn App.toggle_only_long(edit self) {
  // Rule 10 in NOTES.md. Only the rows and the selection change, and no figure comes from those.
  claim identical(self, App {
    ..old self,
    hiding: Hiding { ..old @hiding, shows_only_long: not old @hiding.shows_only_long },
    rows: @rows,
    selected: @selected,
  })

  @hiding.shows_only_long = not @hiding.shows_only_long
  @refresh_rows(@selected_span())
}

// The window stays where it is, so that the bars can be seen to move.
pub fn App.toggle_clocks(edit self) {
  @tour = Tour.new(not @tour.uses_recorded_clocks, @tour.focus)
  @refresh_rows(@selected_span())
}

// Goes to the next flagged span, even if it's hidden. After the last one comes the first.
pub fn App.visit_flagged(edit self, direction: Direction) {
  span = @next_flagged(direction) else return
  if not @rows_in_focus().any(row => row.span == span) { @end_focus() }
  @hiding.reveal_span(span, @analysis.timeline(@tour.uses_recorded_clocks))
  @refresh_rows(span)
  @viewport.reveal_part_of(@selected_time().or_instant())
}

fn App.next_flagged(self, direction: Direction) -> Size? {
  all = @timeline().family.rows
  from = all.find_where(row => row.span == @selected_span()) else panic("every span has a row")
  for distance in 1..=all.size {
    span = all[(from + distance * direction.sign).floor_mod(all.size)].span
    if @timeline().is_flagged(span) { return span }
  }

  none
}

pub fn App.begin_focus(edit self, operation: Size) {
  // Rule 9 in NOTES.md.
  claim every span, its_operation in @analysis.operations.of_span {
    if its_operation == operation { @rows.count(row => row.span == span) == 1 }
  }

  claim identical(@analysis, old @analysis)
    and @tour.uses_recorded_clocks == old @tour.uses_recorded_clocks

  @tour = Tour.new(@tour.uses_recorded_clocks, focus: operation)
  rows = @rows_in_focus()
  @hiding.reveal_focus(rows, @analysis.timeline(@tour.uses_recorded_clocks))

  calls = rows.filter(row => @tour.is_in_focus(@analysis.value, row.span))
  slowest = calls.min_by(row => -@timeline().involvement[row.span].own_time())
    else panic("every operation has a span")
  @refresh_rows(slowest.span)
  @viewport.reveal_part_of(@selected_time().or_instant())
}

pub fn App.end_focus(edit self) {
  claim identical(@analysis, old @analysis)
    and @tour.uses_recorded_clocks == old @tour.uses_recorded_clocks

  if @tour.focus is none { return }
  @tour = Tour.new(@tour.uses_recorded_clocks, focus: none)
  @refresh_rows(@selected_span())
}

fn App.rows_in_focus(self) -> List<Row> {
  hiding.rows_in_focus(@tour.focus, @analysis.operations, @timeline().family.rows)
}

fn App.refresh_rows(edit self, selected_span: Size) {
  claim @rows.value == @hiding.visible_rows(@rows_in_focus(), @timeline())

  @rows = Frozen.of(@hiding.visible_rows(@rows_in_focus(), @timeline()))
  @select(selected_span)
}
