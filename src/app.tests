import ./samples {
  Flaw, Sketch, cart, damaged_cart, from_sketches, page, sample, with_operations, with_short_spans,
}
import ./span { Span }
import ./totals

fn open(spans: [Span]) -> App { App.new(Analysis.of(spans), 1) }

fn App.selected_id(self) -> Text { @timeline().spans[@selected_span()].id }

// The path is r, a, inner, a, r, b and r. Two spans are off it, and one of those has no parent.
fn small_app() -> App {
  open([
    sample("r", "", 0, 1000),
    sample("a", "r", 100, 500),
    sample("inner", "a", 150, 450),
    sample("beside", "r", 110, 200),
    sample("b", "r", 520, 920),
    sample("lost", "gone", -500, -400),
  ])
}

test "stepping visits every piece of the path in turn, at any zoom" (
  sketches: List<Sketch>,
  zooms: u8,
) {
  var app = open(from_sketches(sketches))
  path = copy app.timeline().path
  for _ in 0..zooms % 8 { app.zoom(:inward) }
  for _ in path { app.visit_next_piece(:backward) }
  for position, piece in path {
    expect app.current_piece() == position
    if position > 0 { expect app.selected_span() == piece.span }
    app.visit_next_piece(:forward)
  }

  expect app.current_piece() == path.size - 1
}

test "from outside the request, a step leads to the nearest piece" {
  var app = small_app()
  app.move_selection(99)
  expect app.selected_id() == "lost" and app.current_piece() is none
  app.visit_next_piece(:forward)
  expect app.selected_id() == "r" and app.current_piece() == 0
}

test "the longest pieces are visited in order, and from the top after a change of view" {
  var app = small_app(), visited = List<Text>()
  for _ in 0..3 {
    app.visit_longest(:forward)
    visited.push(app.selected_id())
  }

  expect visited == ["b", "inner", "r"]
  app.zoom(:to_request)
  app.visit_longest(:forward)
  expect app.selected_id() == "b" and app.viewport.window == Interval { start: 479, end: 961 }
}

test "the longest piece isn't skipped when it fills nearly all of the view" {
  var app = open([sample("r", "", 0, 9000), sample("query", "r", 20, 8880)])
  app.zoom(:outward)
  app.visit_longest(:forward)
  expect app.selected_id() == "query"
}

type ViewChange = zoom(Zoom) | clocks

fn App.change_view(edit self, change: ViewChange) {
  match change {
    :zoom(zoom) => @zoom(zoom)
    :clocks => @toggle_clocks()
  }
}

test "after any other zoom or a switch of clocks, the pieces are visited from the longest down" (
  sketches: List<Sketch>,
  changes: List<ViewChange>,
) {
  var app = open(from_sketches(sketches))
  for round, change in changes {
    app.change_view(change)
    lengths = app.timeline().path.map(piece => piece.time.length()).sorted().reversed()
    for length in lengths.first_items(1 + round % 3) {
      app.visit_longest(:forward)
      expect app.current_piece() is some(at) and app.timeline().path[at].time.length() == length
    }
  }
}

fn App.listed_ids(self) -> Text { @rows.map(row => @timeline().spans[row.span].id).join(" ") }

test "folding hides a span's descendants, and the path then selects the fold" {
  var app = small_app()
  app.move_selection(1)
  app.toggle_fold()
  expect app.listed_ids() == "r a beside b lost" and app.selected_id() == "a"
  app.visit_longest(:forward)
  app.visit_longest(:forward)
  expect app.current_piece() == 2 and app.selected_id() == "a"
  app.toggle_fold()
  expect app.listed_ids() == "r a inner beside b lost"
}

test "showing only the path moves the selection off a span that it hides" {
  var app = small_app()
  app.move_selection(each(3, 5))
  app.toggle_only_path()
  expect app.listed_ids() == "r a inner b" and app.selected_id() == "r"
}

test "a request with no length keeps its row when only the path is shown" {
  var app = open([sample("r", "", 5, 5), sample("a", "r", 5, 5)])
  app.toggle_only_path()
  expect app.listed_ids() == "r"
}

test "every flagged span can be reached, however it's hidden" {
  var app = open([
    sample("r", "", 100, 1000),
    sample("a", "r", 200, 500),
    sample("early", "a", 150, 450),
    sample("lost", "gone", 5000, 5100),
  ])
  app.toggle_fold()
  app.toggle_only_path()
  app.visit_flagged(:forward)
  expect app.selected_id() == "early" and app.hiding.shows_only_path
  app.visit_flagged(:forward)
  expect app.selected_id() == "lost" and app.viewport.cursor == 5050
  app.visit_flagged(:forward)
  expect app.selected_id() == "early"
  app.visit_flagged(:backward)
  expect app.selected_id() == "lost"
}

test "switching clocks keeps the selected span, even if the rows change places" {
  var app =
    open([sample("r", "", 100, 900), sample("a", "r", 100, 200), sample("b", "r", 50, 90, "b")])
  app.move_selection(1)
  expect app.listed_ids() == "r a b"
  app.toggle_clocks()
  expect app.listed_ids() == "r b a" and app.selected_id() == "a"
  expect app.timeline().is_flagged(2)
}

type Action =
  | select(i8)
  | fold
  | only_path
  | only_long
  | clocks
  | flagged(Direction)
  | piece(Direction)
  | focus(u8)
  | end_focus

// Focuses on the operation at this position in the list, counting on from the first after the last.
fn App.focus_on(edit self, position: Int) {
  listed = totals.by_operation(@analysis.operations, @timeline(), @viewport.window)
  @begin_focus(listed[position % listed.size].operation)
}

fn App.perform(edit self, action: Action) {
  match action {
    :select(rows) => @move_selection(rows)
    :fold => @toggle_fold()
    :only_path => @toggle_only_path()
    :only_long => @toggle_only_long()
    :clocks => @toggle_clocks()
    :flagged(direction) => @visit_flagged(direction)
    :piece(direction) => @visit_next_piece(direction)
    :focus(position) => @focus_on(position)
    :end_focus => @end_focus()
  }
}

fn App.is_call_of(self, span: Size, operation: Size) -> Bool {
  @analysis.operations.of_span[span] == operation
}

fn App.is_above_call_of(self, span: Size, operation: Size) -> Bool {
  @timeline().family.children[span].any(child => {
    @is_call_of(child, operation) or @is_above_call_of(child, operation)
  })
}

fn App.is_hidden_by_focus(self, span: Size) -> Bool {
  operation = @tour.focus else return false
  span != @timeline().family.request()
    and not @is_call_of(span, operation)
    and not @is_above_call_of(span, operation)
}

fn App.is_folded_away(self, span: Size) -> Bool {
  parent = @timeline().family.parent_of(span) else return false
  @hiding.folded.has(parent) or @is_folded_away(parent)
}

fn App.is_hidden_as_short(self, span: Size) -> Bool {
  timeline = @timeline()
  @hiding.shows_only_long
    and not timeline.spans[span].has_failed
    and 100 * timeline.spans[span].time.length() < timeline.request().time.length()
    and timeline.family.children[span].all(child => @is_hidden_as_short(child))
}

fn open_drawn(drawn: [(Sketch, Flaw)], has_many_short: Bool) -> App {
  open(if has_many_short { with_short_spans(drawn) } else { with_operations(drawn) })
}

test "after any actions, a span is hidden only by a fold, a focus, or being short or off the path" (
  drawn: List<(Sketch, Flaw)>,
  has_many_short: Bool,
  actions: List<Action>,
) {
  var app = open_drawn(drawn, has_many_short)
  for action in actions {
    app.perform(action)
    timeline = app.timeline()
    expect app.rows.value == timeline.family.rows.filter(row => {
      row.span == timeline.family.request()
        or (not app.is_folded_away(row.span)
          and not app.is_hidden_by_focus(row.span)
          and not app.is_hidden_as_short(row.span)
          and (timeline.is_on_path(row.span) or not app.hiding.shows_only_path))
    })
  }
}

test "going from flag to flag visits every flagged span, whatever was hidden" (
  drawn: List<(Sketch, Flaw)>,
  folds: List<i8>,
  direction: Direction,
  focus: u8?,
  hides_short: Bool,
) {
  var app = open_drawn(drawn, has_many_short: hides_short), visited = List<Size>()
  if focus is some(position) { app.focus_on(position) }
  for rows in folds {
    app.move_selection(rows)
    app.toggle_fold()
  }

  app.toggle_only_path()
  if hides_short { app.toggle_only_long() }
  indexes: List<Size> = List.filled_by(drawn.size + 1, index => index)
  flagged = indexes.filter(index => not app.timeline().problems[index].is_empty())
  for _ in flagged {
    app.visit_flagged(direction)
    visited.push(app.selected_span())
  }

  expect visited.sorted() == flagged
}

test "a focus undoes what hid its spans" {
  var app = open(cart())
  app.toggle_only_path()
  app.toggle_fold()
  app.focus_on(3)
  expect app.listed_ids() == "GET /cart GET 7" and app.selected_id() == "GET 7"
}

test "a focus has its copies and lost spans, and lasts until a flag that it hides" {
  var app = open(damaged_cart())
  app.focus_on(0)
  expect app.rows.size == 7 and app.selected_id() == "SELECT item 2"
  app.visit_flagged(:forward)
  expect app.rows.size == 7 and app.selected_id() == "SELECT item 5"
  app.visit_flagged(:forward)
  expect app.rows.size == 10 and app.selected_id() == "send" and app.tour.focus is none
}

test "a focus opens just the folds over its spans, and selects the slowest at the same zoom" (
  drawn: List<(Sketch, Flaw)>,
  has_many_short: Bool,
  folds: List<Bool>,
  actions: List<Action>,
  choice: u8,
) {
  var app = open_drawn(drawn, has_many_short)
  app.zoom(:inward)
  for span, is_folded in folds.first_items(drawn.size + 1) {
    if is_folded { app.hiding.folded.add(span) }
  }

  app.refresh_rows(app.selected_span())
  for action in actions { app.perform(action) }
  before = app
  app.focus_on(choice)
  operation = app.tour.focus else panic("it has no focus")

  timeline = app.timeline()
  calls = timeline.family.rows.filter(row => app.is_call_of(row.span, operation))
  expect app.rows.filter(row => app.is_call_of(row.span, operation)) == calls
  expect app.hiding.folded
    == Set.of(before.hiding.folded.keys().filter(span => not app.is_above_call_of(span, operation)))
  expect not app.hiding.shows_only_path

  slowest = calls.sorted_by(row => -timeline.involvement[row.span].own_time())[0].span
  expect app.selected_span() == slowest
  expect timeline.spans[slowest].time.or_instant().has(app.viewport.cursor)
  expect app.viewport.window.length() == before.viewport.window.length()
}

test "a focus ends only when it's asked to, or at a flagged span that it hides" (
  drawn: List<(Sketch, Flaw)>,
  choice: u8,
  actions: List<Action>,
) {
  var app = open(with_operations(drawn))
  app.focus_on(choice)
  for action in actions {
    before = app
    app.perform(action)
    match action {
      :focus(_) => expect app.tour.focus is not none
      :end_focus => {
        expect app.tour.focus is none and app.viewport == before.viewport
        expect app.selected_span() == before.selected_span()
      }
      :flagged(_) if before.is_hidden_by_focus(app.selected_span()) => expect app.tour.focus is none
      else => expect app.tour.focus == before.tour.focus
    }
  }
}

test "in a focus, the steps and the longest pieces are those of its operation" {
  var app = open(cart())
  app.focus_on(0)
  for _ in 0..2 {
    app.visit_next_piece(:forward)
    expect app.selected_id() == "SELECT item 3"
  }

  for item in [2, 1, 3, 3] {
    app.visit_longest(:forward)
    expect app.selected_id() == "SELECT item {item}"
  }

  view = app.viewport
  app.end_focus()
  expect app.rows.size == 7 and app.selected_id() == "SELECT item 3" and app.viewport == view
}

test "an operation that's off the path has no piece to go to" (direction: Direction) {
  var app = open(cart())
  app.focus_on(3)
  view = app.viewport
  app.visit_next_piece(direction)
  app.visit_longest(direction)
  expect app.selected_id() == "GET 7" and app.viewport == view
}

test "the longest pieces start again when a focus begins or ends, even in the same view" {
  var app = open([sample("r", "", 0, 1000), sample("1", "r", 0, 300), sample("2", "r", 400, 900)])
  app.visit_longest(:forward)
  for action in [Action.focus(0), Action.focus(0), Action.end_focus] {
    app.perform(action)
    app.visit_longest(:forward)
    expect app.selected_id() == "2"
  }

  // There's no focus to end this time.
  app.end_focus()
  app.visit_longest(:forward)
  expect app.selected_id() == "1"
}

test "a focus visits each of its pieces, in turn or by length, with either clocks" (
  drawn: List<(Sketch, Flaw)>,
  choice: u8,
  switches_clocks: Bool,
) {
  var app = open(with_operations(drawn))
  app.focus_on(choice % 3)
  if switches_clocks { app.toggle_clocks() }
  operation = app.tour.focus else panic("it has no focus")
  pieces = app.timeline().path.filter(piece => app.is_call_of(piece.span, operation))

  // This reaches the last piece from either side.
  app.visit_next_piece(:backward)
  for _ in pieces { app.visit_next_piece(:forward) }
  for piece in reverse pieces {
    expect piece.time.has(app.viewport.cursor)
    app.visit_next_piece(:backward)
  }

  for piece in pieces {
    expect piece.time.has(app.viewport.cursor)
    app.visit_next_piece(:forward)
  }

  for piece in pieces.sorted_by(each => -each.time.length()) {
    app.visit_longest(:forward)
    expect piece.time.has(app.viewport.cursor) and app.selected_span() == piece.span
  }
}

test "the cursor crosses a span that a focus hides, and selects its nearest ancestor" {
  var app = small_app()
  app.focus_on(3)
  expect app.listed_ids() == "r a" and app.viewport.cursor == 300
  app.move_selection(-1)
  app.move_cursor(:forward)
  expect app.viewport.cursor == 325 and app.current_piece() == 2 and app.selected_id() == "a"
}

const long_ids = "GET /page SELECT user render SET key publish send"

test "the short spans are hidden at any zoom, and shown again" {
  var app = open(page())
  app.toggle_only_long()
  expect app.listed_ids() == long_ids
  app.move_selection(1)
  app.zoom(:to_selection)
  expect app.selected_id() == "SELECT user" and app.listed_ids() == long_ids
  app.toggle_only_long()
  expect app.rows.size == 8
}

test "hiding the selected short span selects its ancestor, with the same cursor and zoom" {
  var app = open(page())
  app.move_selection(4)
  app.zoom(:inward)
  expect app.selected_id() == "escape"
  view = app.viewport
  for _ in 0..2 {
    app.toggle_only_long()
    expect app.selected_id() == "render" and app.viewport == view
  }
}

test "hiding a short span that has no ancestor selects the request" {
  var app = open([sample("r", "", 0, 1000), sample("a", "r", 0, 50), sample("lost", "gone", 0, 9)])
  app.move_selection(2)
  app.toggle_only_long()
  expect app.listed_ids() == "r a" and app.selected_id() == "r"
}

test "a short span keeps its row for a long descendant that's off the path or folded away" (
  folds: Bool,
) {
  var app = open(page())
  app.toggle_only_long()
  app.move_selection(4)
  if folds { app.toggle_fold() } else { app.toggle_only_path() }
  expect app.listed_ids() == "GET /page SELECT user render SET key publish"
  app.toggle_only_long()
  expect app.listed_ids() == "GET /page GET key SELECT user render escape SET key publish"
}

test "going to a flagged span shows the short spans only if it's hidden as one" {
  var app = open([
    sample("r", "", 100, 1100),
    sample("short but above", "r", 99, 101),
    sample("long", "short but above", 100, 200),
    sample("short", "long", 99, 101),
  ])
  app.toggle_only_long()
  app.visit_flagged(:forward)
  expect app.selected_id() == "short but above"
    and app.hiding.shows_only_long
    and app.rows.size == 3
  app.visit_flagged(:forward)
  expect app.selected_id() == "short" and not app.hiding.shows_only_long and app.rows.size == 4
}

test "a focus shows the short spans only if one of its own is hidden as one" {
  var app = open(page())
  app.toggle_only_long()
  app.focus_on(7)
  expect app.listed_ids() == "GET /page publish send" and app.hiding.shows_only_long
  app.focus_on(4)
  expect app.listed_ids() == "GET /page render escape" and not app.hiding.shows_only_long
  app.toggle_only_long()
  expect app.listed_ids() == "GET /page render" and app.tour.focus is not none
  app.end_focus()
  expect app.listed_ids() == long_ids
}

test "the short spans stay hidden, unless a flag or a focus needs one of them" (
  drawn: List<(Sketch, Flaw)>,
  actions: List<Action>,
) {
  var app = open(with_short_spans(drawn))
  app.toggle_only_long()
  for action in actions {
    before = app
    app.perform(action)
    is_needed = match action {
      :flagged(_) => before.is_hidden_as_short(app.selected_span())
      :focus(_) => app.rows.any(
        row => app.tour.is_in_focus(app.analysis.value, row.span)
          and before.is_hidden_as_short(row.span)
      )
      :only_long => true
      else => false
    }

    expect app.hiding.shows_only_long == not is_needed
    if is_needed { app.toggle_only_long() }
  }
}

fn App.nearest_shown(self, span: Size) -> Size {
  if @rows.any(row => row.span == span) { return span }
  @nearest_shown(@timeline().family.parent_of(span) else return @timeline().family.request())
}

type Move = cursor | piece | longest

fn App.move_along_path(edit self, move: Move, direction: Direction) {
  match move {
    :cursor => @move_cursor(direction)
    :piece => @visit_next_piece(direction)
    :longest => @visit_longest(direction)
  }
}

test "hiding the short spans leaves the same pieces to visit, and selects the nearest row" (
  drawn: List<(Sketch, Flaw)>,
  actions: List<Action>,
  moves_before: List<(Move, Direction)>,
  moves_after: List<(Move, Direction)>,
) {
  var app = open(with_short_spans(drawn))
  for action in actions { app.perform(action) }
  if app.hiding.shows_only_long { app.toggle_only_long() }
  for (move, direction) in moves_before { app.move_along_path(move, direction) }

  var long_only = copy app
  long_only.toggle_only_long()
  expect long_only.selected_span() == long_only.nearest_shown(app.selected_span())
  for (move, direction) in moves_after {
    app.move_along_path(move, direction)
    long_only.move_along_path(move, direction)
    expect long_only.viewport == app.viewport
    expect long_only.selected_span() == long_only.nearest_shown(app.selected_span())
  }
}
