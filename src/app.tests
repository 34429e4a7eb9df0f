import ./samples { Sketch, from_sketches, sample }
import ./span { Span }

fn open(spans: [Span]) -> App { App.new(Analysis.of(spans), 1) }

fn App.selected_id(self) -> Text { @timeline().spans[@selected_span()].id }

// The path is r, a, inner, a, r, b and r. Two spans are off it, and one of those has no parent.
fn small_app() -> App {
  open([
    sample("r", "", 0, 1000),
    sample("a", "r", 100, 500),
    sample("inner", "a", 150, 450),
    sample("beside", "r", 110, 200),
    sample("b", "r", 520, 920),
    sample("lost", "gone", -500, -400),
  ])
}

test "stepping visits every piece of the path in turn, at any zoom" (
  sketches: List<Sketch>,
  zooms: u8,
) {
  var app = open(from_sketches(sketches))
  path = copy app.timeline().path
  for _ in 0..zooms % 8 { app.zoom_in() }
  for _ in path { app.visit_next_piece(:backward) }
  for position, piece in path {
    expect app.current_piece() == position
    if position > 0 { expect app.selected_span() == piece.span }
    app.visit_next_piece(:forward)
  }

  expect app.current_piece() == path.size - 1
}

test "from outside the request, a step leads to the nearest piece" {
  var app = small_app()
  app.move_selection(99)
  expect app.selected_id() == "lost" and app.current_piece() is none
  app.visit_next_piece(:forward)
  expect app.selected_id() == "r" and app.current_piece() == 0
}

test "the longest pieces are visited in order, and from the top after a change of view" {
  var app = small_app(), visited = List<Text>()
  for _ in 0..3 {
    app.visit_longest(:forward)
    visited.push(app.selected_id())
  }

  expect visited == ["b", "inner", "r"]
  app.zoom_to_request()
  app.visit_longest(:forward)
  expect app.selected_id() == "b" and app.viewport.window == Interval { start: 479, end: 961 }
}
