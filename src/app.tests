// Switching clocks, and beginning and ending a focus. The moves along the path are in tour.tests,
// and the other ways to hide rows are in hiding.tests.
import ./actions {
  Action, focus_on, is_above_call_of, is_call_of, is_hidden_by_focus, listed_ids, open, open_drawn,
  perform, selected_id, small_app,
}
import ./samples { Flaw, Sketch, cart, damaged_cart, sample, with_operations }

test "switching clocks keeps the selected span, even if the rows change places" {
  var app =
    open([sample("r", "", 100, 900), sample("a", "r", 100, 200), sample("b", "r", 50, 90, "b")])
  app.move_selection(1)
  expect listed_ids(app) == "r a b"
  app.toggle_clocks()
  expect listed_ids(app) == "r b a" and selected_id(app) == "a"
  expect app.timeline().is_flagged(2)
}

test "a focus undoes what hid its spans" {
  var app = open(cart())
  app.toggle_only_path()
  app.toggle_fold()
  focus_on(edit app, 3)
  expect listed_ids(app) == "GET /cart GET 7" and selected_id(app) == "GET 7"
}

test "a focus has its copies and lost spans, and lasts until a flag that it hides" {
  var app = open(damaged_cart())
  focus_on(edit app, 0)
  expect app.rows.size == 7 and selected_id(app) == "SELECT item 2"
  app.visit_flagged(:forward)
  expect app.rows.size == 7 and selected_id(app) == "SELECT item 5"
  app.visit_flagged(:forward)
  expect app.rows.size == 10 and selected_id(app) == "send" and app.tour.focus is none
}

test "a focus opens just the folds over its spans, and selects the slowest at the same zoom" (
  drawn: List<(Sketch, Flaw)>,
  has_many_short: Bool,
  folds: List<Bool>,
  actions: List<Action>,
  choice: u8,
) {
  var app = open_drawn(drawn, has_many_short)
  app.zoom(:inward)
  for span, is_folded in folds.first_items(drawn.size + 1) {
    if is_folded { app.hiding.folded.add(span) }
  }

  app.refresh_rows(app.selected_span())
  for action in actions { perform(edit app, action) }
  before = app
  focus_on(edit app, choice)
  operation = app.tour.focus else panic("it has no focus")

  timeline = app.timeline()
  calls = timeline.family.rows.filter(row => is_call_of(app, row.span, operation))
  expect app.rows.filter(row => is_call_of(app, row.span, operation)) == calls
  expect app.hiding.folded == Set.of(
    before.hiding.folded.keys().filter(span => not is_above_call_of(app, span, operation))
  )
  expect not app.hiding.shows_only_path

  slowest = calls.sorted_by(row => -timeline.involvement[row.span].own_time())[0].span
  expect app.selected_span() == slowest
  expect timeline.spans[slowest].time.or_instant().has(app.viewport.cursor)
  expect app.viewport.window.length() == before.viewport.window.length()
}

test "a focus ends only when it's asked to, or at a flagged span that it hides" (
  drawn: List<(Sketch, Flaw)>,
  choice: u8,
  actions: List<Action>,
) {
  var app = open(with_operations(drawn))
  focus_on(edit app, choice)
  for action in actions {
    before = app
    perform(edit app, action)
    match action {
      :focus(_) => expect app.tour.focus is not none
      :end_focus => {
        expect app.tour.focus is none and app.viewport == before.viewport
        expect app.selected_span() == before.selected_span()
      }
      :flagged(_) if is_hidden_by_focus(before, app.selected_span()) =>
        expect app.tour.focus is none
      else => expect app.tour.focus == before.tour.focus
    }
  }
}

test "the cursor crosses a span that a focus hides, and selects its nearest ancestor" {
  var app = small_app()
  focus_on(edit app, 3)
  expect listed_ids(app) == "r a" and app.viewport.cursor == 300
  app.move_selection(-1)
  app.move_cursor(:forward)
  expect app.viewport.cursor == 325 and app.current_piece() == 2 and selected_id(app) == "a"
}
