// A Session runs the view with no terminal.
import ./analysis { Analysis }
import ./samples { Sketch, from_sketches, sample }
import ./span { Span }
import ./trace_file

const example: [u8] = embed "../examples/login.json"

fn render(edit session: ui.Session, edit app: App) -> tui.Frame {
  session.render((edit provider) => with ui.View = edit provider { show(edit app) })
}

fn frame_of(spans: [Span], keys: Str, size: (Int, Int) = (80, 24)) -> tui.Frame {
  var app = App.new(Analysis.of(spans), 1), session = ui.Session.new(size)
  session.send_keys(keys)
  render(edit session, edit app)
}

// Returns the screen after these keys are typed at the example.
fn screen_after(keys: Str) -> Text { frame_of(trace_file.read(example, none).spans, keys).text() }

fn selection_after(keys: Str) -> Text {
  highlighted = ui.highlighted_text(frame_of(trace_file.read(example, none).spans, keys))
  highlighted.lines().last() else ""
}

test "the arrows select a span, and stop at the ends" {
  expect selection_after(each("", "k", "Gg", "\x1b[6~\x1b[5~")).contains("POST /login")
  expect selection_after(each("jj", "\x1b[B\x1b[B\x1b[B\x1b[A")).contains("verify password")
  expect selection_after(each("G", "Gj", "\x1b[6~")).contains("record login")
}

test "the keys move along the path, and select what was being waited for" {
  expect selection_after(each("l", "\x1b[D", "np", "b", "bbB")).contains("SELECT user")
  expect selection_after(each("n", "llll", "bbb")).contains("verify password")
  expect screen_after("bb").contains("Path piece 8/9: 240 ms")
}

test "the keys zoom" {
  expect screen_after(each("", "+-", "b0")).contains("showing 900 ms")
  expect screen_after(each("+", "=")).contains("At 450 ms, showing 450 ms")
  expect screen_after(each("Gz", "G\r")).contains("showing 72.0 ms")
}

test "the keys fold, filter and go to flags" {
  expect screen_after("j ").contains("▸ web call auth")
    and not screen_after("j ").contains("SELECT")
  expect screen_after("").contains("load banner") and not screen_after("c").contains("load banner")
  expect selection_after(each("f", "F", "rfff")).contains("record login")
  expect selection_after("rf").contains("verify password")
}

test "a span that's out of sight has an arrow toward it" {
  lines = screen_after("+++").lines()
  expect lines.any(line => line.contains("load banner") and line.contains("‹"))
  expect lines.any(line => line.contains("render") and line.ends_with("›"))
}

test "a span that's far shorter than a column still has a bar" {
  spans = [sample("r", "", 0, 1_000_000), sample("blip", "r", 500, 501), sample("mark", "r", 9, 9)]
  lines = frame_of(spans, "").text().lines()
  expect lines.any(line => line.contains("blip") and line.count("█") == 1)
  expect lines.any(line => line.contains("mark") and line.count("┄") == 1)
}

test "names from a trace can't send commands to the terminal" {
  screen = frame_of([sample("\x1b[2Jx", "", 0, 9, host: "\x1b]0;y\x07")], "").text()
  expect screen.contains("?[2Jx") and not screen.contains("\x1b") and not screen.contains("\x07")
}

test "any trace can be drawn at any size, after any keys" (
  sketches: List<Sketch>,
  choices: List<u8>,
  columns: u8,
  rows: u8,
) {
  spans = from_sketches(sketches)
  var app = App.new(Analysis.of(spans[min(sketches.size % 2, 1)..]), 1)
  var session = ui.Session.new((Int(columns) % 130, Int(rows) % 32))
  _ = render(edit session, edit app)
  for choice in choices.first_items(30) {
    events = session.active_events()
    session.send_event(events[Int(choice) % events.size])
    _ = render(edit session, edit app)
    expect app.selected < app.rows.size
  }
}
