// Types into the built program, PROGRAM, on a terminal of its own, and checks what it draws.
//
// This covers starting, quitting and very large traces. Whole screens are tested with a ui.Session.
import exec
import io
import json
import net
import settings
import tasks
import extra/tui

const example: [u8] = embed "../examples/login.json"

const large_count = 100_000
const patience = 30s

// Plays the program's output on `screen`, which is a terminal emulator, until that shows `text`.
fn wait_for(terminal: net.Conn, edit screen: tui.Pane, text: Str) {
  while not screen.frame(0).text().contains(text) {
    output = tasks.limit_waits(patience, () => terminal.next()) catch _ { none }
    _ = screen.push(output else panic("it didn't show {text}, but {screen.frame(0).text()}"))
  }
}

// Opens a trace and waits for `opening`. It then types each step's keys and waits for its text.
fn play(contents: [u8], opening: Str, steps: [(Str, Str)]) {
  program = settings.program("PROGRAM") else panic("PROGRAM isn't set")
  options = exec.Start {
    input: :terminal,
    output: :terminal,
    rows: 30,
    columns: 100,
    input_permit: exec.any_input(),
  }

  io.save("trace.json", contents)
  :started(child) = exec.start("{program} trace.json", options) else panic("it didn't start")
  terminal = Exec.stream(child, :input) else panic("it has no terminal")
  var screen = tui.Pane.new(100, 30, 0)
  wait_for(terminal, edit screen, opening)
  for (keys, text) in steps {
    terminal.add(keys.bytes)
    wait_for(terminal, edit screen, text)
  }

  terminal.add("q".bytes)

  // Read to the end, since it can't end while the terminal's buffer is full.
  while tasks.limit_waits(patience, () => terminal.next()) is not none {}
  if not exec.wait_for_end(child) is :exited(0) { panic("it didn't end cleanly") }
}

// Writes a line of the collector's output. Each host's clock is a second behind the one before.
fn span_line(number: Int, parent: Int, host: Int, start_ms: Int, end_ms: Int) -> Text {
  epoch_ms = 1_799_215_200_000 - host * 1000
  span = json.object()
    .text("traceId", "t")
    .text("spanId", "{number}")
    .text("parentSpanId", "{parent}")
    .text("name", "step-{number}")
    .int("startTimeUnixNano", (epoch_ms + start_ms) * 1_000_000)
    .int("endTimeUnixNano", (epoch_ms + end_ms) * 1_000_000)
    .finish()
  resource = `{"attributes":[{"key":"service.name","value":{"stringValue":"h` + "{host}" + `"}}]}`
  `{"resourceSpans":[{"resource":` + resource + `,"scopeSpans":[{"spans":[` + span + "]}]}]}\n"
}

// The request makes all of the calls itself, one after another, to a thousand hosts.
fn wide_trace() -> Text {
  var lines = span_line(1, 0, 0, 0, large_count)
  for number in 2..=large_count {
    lines.add(span_line(number, 1, number % 1000, number - 1, number))
  }

  lines
}

// Each span is the child of the one before.
fn deep_trace() -> Text {
  var lines = ""
  for number in 1..=large_count {
    lines.add(
      span_line(number, number - 1, (number - 1) % 50, number, 2 * large_count + 1 - number)
    )
  }

  lines
}

// All on one host. A third of the children are a loop at the request's end. At each of its calls,
// another third count as finished but end further away, and the rest are far from finished.
fn overlapping_trace() -> Text {
  end = 30 * large_count
  var lines = span_line(1, 0, 0, 0, end)
  for number in 1..=large_count {
    (from, to) = match number % 3 {
      0 => (end - number, end - number + 2)
      1 => (number, end + number)
      else => (end - 2 * large_count, end + large_count + number)
    }

    lines.add(span_line(number + 1, 1, 0, from, to))
  }

  lines
}

fn main() {
  play(example, "1 clock corrected", [("b", "Path piece 4/9: 440 ms"), ("f", "Missing parent")])

  play(wide_trace(), "100,000 spans · 0 flagged", [("G", "step-100000"), ("r", "as recorded")])

  play(wide_trace().repeat(2), "200,000 spans · 100000 flagged", [("f", "Has another span's id")])

  play(overlapping_trace(), "100,001 spans · 0 flagged", [("b", "Path piece 2/66668: 48.3 min")])

  play(deep_trace(), "0 flagged · 49 clocks corrected", [("Gz", "Span 100000"), ("c", "path only")])

  // x hides all but the request, or the innermost thousand of a chain whose last span is selected.
  play(wide_trace(), "100,000 spans", [
    ("Gx", "long only"),
    ("G", "Span 1 "),
    ("xG", "Span 100000"),
  ])
  play(deep_trace(), "100,000 spans", [("G", "Span 100000"), ("x", "Span 99000 ")])

  // Every span is in one operation.
  play(overlapping_trace(), "100,001 spans", [
    ("t", "/100001 "),
    ("\r", "h0 step-*  Esc ends"),
    ("\x1b", "t totals"),
  ])

  // Every span is an operation of its own, and the mark keeps up with a key that's held.
  play(wide_trace().replace("step-", "step"), "100,000 spans", [
    ("t", "Operations"),
    ("j".repeat(2000) + "G\r", "h999 step9999  Esc ends"),
  ])
}
