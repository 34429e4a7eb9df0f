import ./actions { Action, focus_on, is_call_of, open, perform, selected_id, small_app }
import ./app { App, Zoom }
import ./samples { Flaw, Sketch, cart, from_sketches, in_ms, sample, web_request, with_operations }
import ./screens { frame_of }
import ./span { Span }

test "stepping visits every piece of the path in turn, at any zoom" (
  sketches: List<Sketch>,
  zooms: u8,
) {
  var app = open(from_sketches(sketches))
  path = copy app.timeline().path
  for _ in 0..zooms % 8 { app.zoom(:inward) }
  for _ in path { app.visit_next_piece(:backward) }
  for position, piece in path {
    expect app.current_piece() == position
    if position > 0 { expect app.selected_span() == piece.span }
    app.visit_next_piece(:forward)
  }

  expect app.current_piece() == path.size - 1
}

test "from outside the request, a step leads to the nearest piece" {
  var app = small_app()
  app.move_selection(99)
  expect selected_id(app) == "lost" and app.current_piece() is none
  app.visit_next_piece(:forward)
  expect selected_id(app) == "r" and app.current_piece() == 0
}

test "the longest pieces are visited in order, and from the top after a change of view" {
  var app = small_app(), visited = List<Text>()
  for _ in 0..3 {
    app.visit_longest(:forward)
    visited.push(selected_id(app))
  }

  expect visited == ["b", "inner", "r"]
  app.zoom(:to_request)
  app.visit_longest(:forward)
  expect selected_id(app) == "b" and app.viewport.window == Interval { start: 479, end: 961 }
}

test "the longest piece isn't skipped when it fills nearly all of the view" {
  var app = open([sample("r", "", 0, 9000), sample("query", "r", 20, 8880)])
  app.zoom(:outward)
  app.visit_longest(:forward)
  expect selected_id(app) == "query"
}

type ViewChange = zoom(Zoom) | clocks

fn App.change_view(edit self, change: ViewChange) {
  match change {
    :zoom(zoom) => @zoom(zoom)
    :clocks => @toggle_clocks()
  }
}

test "after any other zoom or a switch of clocks, the pieces are visited from the longest down" (
  sketches: List<Sketch>,
  changes: List<ViewChange>,
) {
  var app = open(from_sketches(sketches))
  for round, change in changes {
    app.change_view(change)
    lengths = app.timeline().path.map(piece => piece.time.length()).sorted().reversed()
    for length in lengths.first_items(1 + round % 3) {
      app.visit_longest(:forward)
      expect app.current_piece() is some(at) and app.timeline().path[at].time.length() == length
    }
  }
}

test "b goes on after the cursor has left its piece and come back, unless the view moved" {
  spans = in_ms(
    web_request(1000) + [
      sample("load", "request", 0, 500, "web"),
      sample("query", "request", 500, 800, "web"),
      sample("render", "request", 820, 1000, "web"),
    ]
  )
  (keys, id) = each(("bb", "query"), ("bbnb", "load"), ("bbnpb", "render"), ("bbnnppb", "load"))
  expect frame_of(spans, keys).text().contains("Span {id} ")
}

test "in a focus, the steps and the longest pieces are those of its operation" {
  var app = open(cart())
  focus_on(edit app, 0)
  for _ in 0..2 {
    app.visit_next_piece(:forward)
    expect selected_id(app) == "SELECT item 3"
  }

  for item in [2, 1, 3, 3] {
    app.visit_longest(:forward)
    expect selected_id(app) == "SELECT item {item}"
  }

  view = app.viewport
  app.end_focus()
  expect app.rows.size == 7 and selected_id(app) == "SELECT item 3" and app.viewport == view
}

test "an operation that's off the path has no piece to go to" (direction: Direction) {
  var app = open(cart())
  focus_on(edit app, 3)
  view = app.viewport
  app.visit_next_piece(direction)
  app.visit_longest(direction)
  expect selected_id(app) == "GET 7" and app.viewport == view
}

test "the longest pieces start again when a focus begins or ends, even in the same view" {
  var app = open([sample("r", "", 0, 1000), sample("1", "r", 0, 300), sample("2", "r", 400, 900)])
  app.visit_longest(:forward)
  for action in [Action.focus(0), Action.focus(0), Action.end_focus] {
    perform(edit app, action)
    app.visit_longest(:forward)
    expect selected_id(app) == "2"
  }

  // There's no focus to end this time.
  app.end_focus()
  app.visit_longest(:forward)
  expect selected_id(app) == "1"
}

test "a focus visits each of its pieces, in turn or by length, with either clocks" (
  drawn: List<(Sketch, Flaw)>,
  choice: u8,
  switches_clocks: Bool,
) {
  var app = open(with_operations(drawn))
  focus_on(edit app, choice % 3)
  if switches_clocks { app.toggle_clocks() }
  operation = app.tour.focus else panic("it has no focus")
  pieces = app.timeline().path.filter(piece => is_call_of(app, piece.span, operation))

  // This reaches the last piece from either side.
  app.visit_next_piece(:backward)
  for _ in pieces { app.visit_next_piece(:forward) }
  for piece in reverse pieces {
    expect piece.time.has(app.viewport.cursor)
    app.visit_next_piece(:backward)
  }

  for piece in pieces {
    expect piece.time.has(app.viewport.cursor)
    app.visit_next_piece(:forward)
  }

  for piece in pieces.sorted_by(each => -each.time.length()) {
    app.visit_longest(:forward)
    expect piece.time.has(app.viewport.cursor) and app.selected_span() == piece.span
  }
}
