import extra/term_ui as ui
import ./actions {
  Action, focus_on, is_hidden_by_focus, listed_ids, open, open_drawn, perform, selected_id,
  small_app,
}
import ./app { App }
import ./demo
import ./samples { Flaw, Sketch, page, sample, with_short_spans }
import ./screens { frame_of, has_words, list_rows, render, viewer_of, words_between }
import ./span { Span }
import ./tour { Direction }

fn App.is_folded_away(self, span: Size) -> Bool {
  parent = @timeline().family.parent_of(span) else return false
  @hiding.folded.has(parent) or @is_folded_away(parent)
}

fn App.is_hidden_as_short(self, span: Size) -> Bool {
  timeline = @timeline()
  @hiding.shows_only_long
    and not timeline.spans[span].has_failed
    and 100 * timeline.spans[span].time.length() < timeline.request().time.length()
    and timeline.family.children[span].all(child => @is_hidden_as_short(child))
}

test "after any actions, a span is hidden only by a fold, a focus, or being short or off the path" (
  drawn: List<(Sketch, Flaw)>,
  has_many_short: Bool,
  actions: List<Action>,
) {
  var app = open_drawn(drawn, has_many_short)
  for action in actions {
    perform(edit app, action)
    timeline = app.timeline()
    expect app.rows.value == timeline.family.rows.filter(row => {
      row.span == timeline.family.request()
        or (not app.is_folded_away(row.span)
          and not is_hidden_by_focus(app, row.span)
          and not app.is_hidden_as_short(row.span)
          and (timeline.is_on_path(row.span) or not app.hiding.shows_only_path))
    })
  }
}

test "folding hides a span's descendants, and the path then selects the fold" {
  var app = small_app()
  app.move_selection(1)
  app.toggle_fold()
  expect listed_ids(app) == "r a beside b lost" and selected_id(app) == "a"
  app.visit_longest(:forward)
  app.visit_longest(:forward)
  expect app.current_piece() == 2 and selected_id(app) == "a"
  app.toggle_fold()
  expect listed_ids(app) == "r a inner beside b lost"
}

test "showing only the path moves the selection off a span that it hides" {
  var app = small_app()
  app.move_selection(each(3, 5))
  app.toggle_only_path()
  expect listed_ids(app) == "r a inner b" and selected_id(app) == "r"
}

test "a request with no length keeps its row when only the path is shown" {
  var app = open([sample("r", "", 5, 5), sample("a", "r", 5, 5)])
  app.toggle_only_path()
  expect listed_ids(app) == "r"
}

test "every flagged span can be reached, however it's hidden" {
  var app = open([
    sample("r", "", 100, 1000),
    sample("a", "r", 200, 500),
    sample("early", "a", 150, 450),
    sample("lost", "gone", 5000, 5100),
  ])
  app.toggle_fold()
  app.toggle_only_path()
  app.visit_flagged(:forward)
  expect selected_id(app) == "early" and app.hiding.shows_only_path
  app.visit_flagged(:forward)
  expect selected_id(app) == "lost" and app.viewport.cursor == 5050
  app.visit_flagged(:forward)
  expect selected_id(app) == "early"
  app.visit_flagged(:backward)
  expect selected_id(app) == "lost"
}

test "going from flag to flag visits every flagged span, whatever was hidden" (
  drawn: List<(Sketch, Flaw)>,
  folds: List<i8>,
  direction: Direction,
  focus: u8?,
  hides_short: Bool,
) {
  var app = open_drawn(drawn, has_many_short: hides_short), visited = List<Size>()
  if focus is some(position) { focus_on(edit app, position) }
  for rows in folds {
    app.move_selection(rows)
    app.toggle_fold()
  }

  app.toggle_only_path()
  if hides_short { app.toggle_only_long() }
  indexes: List<Size> = List.filled_by(drawn.size + 1, index => index)
  flagged = indexes.filter(index => not app.timeline().problems[index].is_empty())
  for _ in flagged {
    app.visit_flagged(direction)
    visited.push(app.selected_span())
  }

  expect visited.sorted() == flagged
}

const long_ids = "GET /page SELECT user render SET key publish send"

test "the short spans are hidden at any zoom, and shown again" {
  var app = open(page())
  app.toggle_only_long()
  expect listed_ids(app) == long_ids
  app.move_selection(1)
  app.zoom(:to_selection)
  expect selected_id(app) == "SELECT user" and listed_ids(app) == long_ids
  app.toggle_only_long()
  expect app.rows.size == 8
}

test "hiding the selected short span selects its ancestor, with the same cursor and zoom" {
  var app = open(page())
  app.move_selection(4)
  app.zoom(:inward)
  expect selected_id(app) == "escape"
  view = app.viewport
  for _ in 0..2 {
    app.toggle_only_long()
    expect selected_id(app) == "render" and app.viewport == view
  }
}

test "hiding a short span that has no ancestor selects the request" {
  var app = open([sample("r", "", 0, 1000), sample("a", "r", 0, 50), sample("lost", "gone", 0, 9)])
  app.move_selection(2)
  app.toggle_only_long()
  expect listed_ids(app) == "r a" and selected_id(app) == "r"
}

test "a short span keeps its row for a long descendant that's off the path or folded away" (
  folds: Bool,
) {
  var app = open(page())
  app.toggle_only_long()
  app.move_selection(4)
  if folds { app.toggle_fold() } else { app.toggle_only_path() }
  expect listed_ids(app) == "GET /page SELECT user render SET key publish"
  app.toggle_only_long()
  expect listed_ids(app) == "GET /page GET key SELECT user render escape SET key publish"
}

test "going to a flagged span shows the short spans only if it's hidden as one" {
  var app = open([
    sample("r", "", 100, 1100),
    sample("short but above", "r", 99, 101),
    sample("long", "short but above", 100, 200),
    sample("short", "long", 99, 101),
  ])
  app.toggle_only_long()
  app.visit_flagged(:forward)
  expect selected_id(app) == "short but above" and app.hiding.shows_only_long and app.rows.size == 3
  app.visit_flagged(:forward)
  expect selected_id(app) == "short" and not app.hiding.shows_only_long and app.rows.size == 4
}

test "a focus shows the short spans only if one of its own is hidden as one" {
  var app = open(page())
  app.toggle_only_long()
  focus_on(edit app, 7)
  expect listed_ids(app) == "GET /page publish send" and app.hiding.shows_only_long
  focus_on(edit app, 4)
  expect listed_ids(app) == "GET /page render escape" and not app.hiding.shows_only_long
  app.toggle_only_long()
  expect listed_ids(app) == "GET /page render" and app.tour.focus is not none
  app.end_focus()
  expect listed_ids(app) == long_ids
}

test "the short spans stay hidden, unless a flag or a focus needs one of them" (
  drawn: List<(Sketch, Flaw)>,
  actions: List<Action>,
) {
  var app = open(with_short_spans(drawn))
  app.toggle_only_long()
  for action in actions {
    before = app
    perform(edit app, action)
    is_needed = match action {
      :flagged(_) => before.is_hidden_as_short(app.selected_span())
      :focus(_) => app.rows.any(
        row => app.tour.is_in_focus(app.analysis.value, row.span)
          and before.is_hidden_as_short(row.span)
      )
      :only_long => true
      else => false
    }

    expect app.hiding.shows_only_long == not is_needed
    if is_needed { app.toggle_only_long() }
  }
}

fn App.nearest_shown(self, span: Size) -> Size {
  if @rows.any(row => row.span == span) { return span }
  @nearest_shown(@timeline().family.parent_of(span) else return @timeline().family.request())
}

type Move = cursor | piece | longest

fn App.move_along_path(edit self, move: Move, direction: Direction) {
  match move {
    :cursor => @move_cursor(direction)
    :piece => @visit_next_piece(direction)
    :longest => @visit_longest(direction)
  }
}

test "hiding the short spans leaves the same pieces to visit, and selects the nearest row" (
  drawn: List<(Sketch, Flaw)>,
  actions: List<Action>,
  moves_before: List<(Move, Direction)>,
  moves_after: List<(Move, Direction)>,
) {
  var app = open(with_short_spans(drawn))
  for action in actions { perform(edit app, action) }
  if app.hiding.shows_only_long { app.toggle_only_long() }
  for (move, direction) in moves_before { app.move_along_path(move, direction) }

  var long_only = copy app
  long_only.toggle_only_long()
  expect long_only.selected_span() == long_only.nearest_shown(app.selected_span())
  for (move, direction) in moves_after {
    app.move_along_path(move, direction)
    long_only.move_along_path(move, direction)
    expect long_only.viewport == app.viewport
    expect long_only.selected_span() == long_only.nearest_shown(app.selected_span())
  }
}

// Returns the words of each span's label, on a screen that has room for 43 of them.
fn labels_after(spans: [Span], keys: Str) -> List<Text> {
  lines = frame_of(spans, keys, (120, 60)).text().lines()[4..47].filter(line => not line.is_blank())
  lines.map(line => words_between(line, 0, 54))
}

fn top_line_after(spans: [Span], keys: Str) -> Text { frame_of(spans, keys).text().lines()[0] }

test "x leaves the long spans at any zoom, and another x brings back the rest" {
  keys = each("x", "xjz")
  expect labels_after(page(), keys) == [
    "▾ web GET /page 1.00 s",
    "db SELECT user 10.0 ms",
    "▾ web render 400 ms",
    "✗ cache SET key 2.00 ms",
    "▾ web publish 4.00 ms",
    "mailer send 80.0 ms",
  ]
  expect top_line_after(page(), keys)
    .contains("8 spans · 0 flagged · 0 clocks corrected · long only")
  expect labels_after(page(), keys + "x").size == 8
  expect not top_line_after(page(), keys + "x").contains("long only")
  expect frame_of(page(), keys).text().lines()[23] == frame_of(page(), "").text().lines()[23]
}

test "x selects the ancestor of a span that it hides, with the same cursor and zoom" {
  before = frame_of(page(), "jjjj").text()
  after = frame_of(page(), "jjjj" + each("x", "xx")).text()
  expect before.contains("Span escape ") and after.contains("Span render ")
  expect after.lines()[1..4] == before.lines()[1..4]
}

test "x changes no share and no total" {
  screen = frame_of(page(), "x").text()
  for share in ["web 979 ms", "cache 11.0 ms", "db 10.0 ms"] { expect has_words(screen, share) }
  listed = list_rows(frame_of(page(), "xt"))
  expect listed.has("cache GET key 9.00 ms 0.9% 0.9% 1/1")
  expect listed == list_rows(frame_of(page(), "t"))
}

test "the piece of a span that x hides is still visited, and selects its ancestor" {
  expect frame_of(page(), "").text().contains("At 500 ms")
  screen = frame_of(page(), "xp").text()
  expect screen.contains("Path piece 7/13: 5.00 ms") and screen.contains("Span render ")
  expect labels_after(page(), "xp").size == 6
}

test "c or a fold hides more than x, and stays when x is turned off" {
  expect top_line_after(page(), each("xc", "cx")).contains("path only · long only")
  keys = each("xc", "xGk ")
  rows = labels_after(page(), keys)
  expect rows.size == 5 and rows[4].contains("publish")
  rows_without_x = labels_after(page(), keys + "x")
  expect rows_without_x.size == 7 and rows_without_x[6].contains("publish")
}

test "x leaves 32 of the demo's rows, with either clocks" {
  // As recorded, the database's clock is wrong, so its query is flagged.
  (keys, flag) = each(("x", ""), ("xr", "! "))
  rows = labels_after(demo.spans(), keys)
  expect rows.size == 32 and rows.any(row => row.ends_with("publish order 4.00 ms"))
  expect rows.filter(row => row.contains("SELECT item")) == ["{flag}postgres SELECT item 1.35 s"]
}

test "in the demo, x stays on at the flagged span that it shows, and not at the one it hides" {
  var viewer = viewer_of(demo.spans()), session = ui.Session.new((80, 24))
  for (keys, name, rows) in [("xF", "SMTP send", 32), ("\x1b[Hf", "UPDATE stock #160", 3233)] {
    session.send_keys(keys)
    screen = render(edit session, edit viewer).text()
    app = viewer.app
    expect app.timeline().spans[app.selected_span()].name == name and app.rows.size == rows
    expect screen.contains("long only") == (rows == 32)
  }
}
