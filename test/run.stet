// Types into the built program, PROGRAM, on a terminal of its own, and checks what it draws.
//
// This covers starting, quitting and very large traces. Whole screens are tested with a ui.Session.
import exec
import io
import json
import net
import random
import settings
import tasks
import extra/tui

const example: [u8] = embed "../examples/login.json"

const large_count = 100_000
const patience = 30s

// Plays the program's output on `screen`, which is a terminal emulator, until that shows `text`.
fn wait_for(terminal: net.Conn, edit screen: tui.Pane, text: Str) {
  while not screen.frame(0).text().contains(text) {
    output = tasks.limit_waits(patience, () => terminal.next()) catch _ { none }
    _ = screen.push(output else panic("it didn't show {text}, but {screen.frame(0).text()}"))
  }
}

// Opens a trace and waits for `opening`. It then types each step's keys and waits for its text.
fn play(contents: [u8], opening: Str, steps: [(Str, Str)]) {
  _ = time_to_open(contents, opening, steps)
}

// Plays a trace, and returns how long it took to show `opening`.
fn time_to_open(contents: [u8], opening: Str, steps: [(Str, Str)]) -> Duration {
  program = settings.program("PROGRAM") else panic("PROGRAM isn't set")
  options = exec.Start {
    input: :terminal,
    output: :terminal,
    rows: 30,
    columns: 100,
    input_permit: exec.any_input(),
  }

  io.save("trace.json", contents)
  started = Clock.monotonic()
  :started(child) = exec.start("{program} trace.json", options) else panic("it didn't start")
  terminal = Exec.stream(child, :input) else panic("it has no terminal")
  var screen = tui.Pane.new(100, 30, 0)
  wait_for(terminal, edit screen, opening)
  taken = Clock.monotonic() - started
  for (keys, text) in steps {
    terminal.add(keys.bytes)
    wait_for(terminal, edit screen, text)
  }

  terminal.add("q".bytes)

  // Read to the end, since it can't end while the terminal's buffer is full.
  while tasks.limit_waits(patience, () => terminal.next()) is not none {}
  if not exec.wait_for_end(child) is :exited(0) { panic("it didn't end cleanly") }
  taken
}

const us = 1000
const ms = 1000 * us
const epoch = 1_799_215_200_000 * ms

// Writes a line of the collector's output. The times are in nanoseconds, and a host's service is
// the part of its name before any hyphen.
fn line_of(number: Int, parent: Int, host: Str, kind: Int, start: Int, end: Int) -> Text {
  span = json.object()
    .text("traceId", "t")
    .text("spanId", "{number}")
    .text("parentSpanId", "{parent}")
    .text("name", "step-{number}")
    .int("kind", kind)
    .int("startTimeUnixNano", epoch + start)
    .int("endTimeUnixNano", epoch + end)
    .finish()
  attributes = attribute("service.name", host.cut('-').0) + "," + attribute("host.name", host)
  resource = `{"attributes":[` + attributes + "]}"
  `{"resourceSpans":[{"resource":` + resource + `,"scopeSpans":[{"spans":[` + span + "]}]}]}\n"
}

fn attribute(key: Str, value: Str) -> Text {
  json.object().text("key", key).object("value", json.object().text("stringValue", value)).finish()
}

const internal_kind = 1
const server_kind = 2
const client_kind = 3

// Writes a trace by its true times. `errors` says how far ahead each wrong clock is.
type Writer { errors: Map<Text, Int>, lines: Text = "", count: Int = 0 }

// Returns the span's number. They count from 1, and a parent of 0 is none.
fn Writer.span(edit self, parent: Int, host: Str, kind: Int, start: Int, end: Int) -> Int {
  error = @errors.get(host) else 0
  @count += 1
  @lines.add(line_of(@count, parent, host, kind, start + error, end + error))
  @count
}

// Each side is a host, a start and an end. It returns the answer's number.
fn Writer.call(edit self, parent: Int, client: (Str, Int, Int), server: (Str, Int, Int)) -> Int {
  call = @span(parent, client.0, client_kind, client.1, client.2)
  @span(call, server.0, server_kind, server.1, server.2)
}

// The hosts are h0, h1 and so on, and each one's clock is a second behind the one before.
fn staggered_clocks(hosts: Size) -> Map<Text, Int> {
  Map.of_pairs(List.filled_by(hosts, host => ("h{host}", -host * 1000 * ms)))
}

// The request makes all of the calls itself, one after another, to a thousand hosts.
fn wide_trace() -> Text {
  var writer = Writer { errors: staggered_clocks(1000) }
  request = writer.span(0, "h0", internal_kind, 0, large_count * ms)
  for number in 2..=large_count {
    _ = writer.span(request, "h{number % 1000}", internal_kind, (number - 1) * ms, number * ms)
  }

  writer.lines
}

// Each span is the child of the one before.
fn deep_trace() -> Text {
  var writer = Writer { errors: staggered_clocks(50) }, parent = 0
  for number in 1..=large_count {
    (start, end) = (number * ms, (2 * large_count + 1 - number) * ms)
    parent = writer.span(parent, "h{(number - 1) % 50}", internal_kind, start, end)
  }

  writer.lines
}

// All on one host. A third of the children are a loop at the request's end. At each of its calls,
// another third count as finished but end further away, and the rest are far from finished.
fn overlapping_trace() -> Text {
  end = 30 * large_count
  var writer = Writer { errors: Map() }
  request = writer.span(0, "h0", internal_kind, 0, end * ms)
  for number in 1..=large_count {
    (from, to) = match number % 3 {
      0 => (end - number, end - number + 2)
      1 => (number, end + number)
      else => (end - 2 * large_count, end + large_count + number)
    }

    _ = writer.span(request, "h0", internal_kind, from * ms, to * ms)
  }

  writer.lines
}

// How web reaches a gateway, which passes each call to one of 4,900 hosts in turn.
table Route    | calls: Int | flagged: Int {
  direct       | 24_999     | 0
  // Eleven gateways share the calls.
  spread       | 24_999     | 0
  // A balancer is between them, and web makes one call of its own that has a wild timestamp.
  balanced     | 16_666     | 1
  // The gateway closes each answer late, and starts each a little later than the one before.
  closing_late | 24_999     | 24_999
}

fn gateway_trace(route: Route, wrong_host: Str, error_ms: Int) -> Text {
  var writer = Writer { errors: Map() }, rng = random.new(8)
  writer.errors[wrong_host] = error_ms * ms
  request = writer.span(0, "web", server_kind, 0, 250_000 * ms)
  for number in 0..route.calls {
    (at, api) = (number * 10 * ms, "api-{number % 4900}")
    (start, end) = (at + rng.between(100 * us, 500 * us), at + 8500 * us)
    client = ("web", at, at + 9 * ms)
    gateway = if route is :spread and number % 11 > 0 { "gateway-{number % 11}" } else { "gateway" }
    answer = match route {
      :direct | :spread => writer.call(request, client, (gateway, start, end))
      :balanced => {
        passed = writer.call(request, client, ("balancer", start, end))
        writer.call(passed, ("balancer", start, end), (gateway, start + rng.below(100 * us), end))
      }
      :closing_late => writer.call(request, client, (gateway, at + 16 * number, at + 10 * ms))
    }

    _ = writer.call(answer, (gateway, at + ms, at + 8 * ms), (api, at + 2 * ms, at + 7 * ms))
  }

  if route is :balanced {
    _ = writer.call(request, ("web", 9 * ms, 10 * ms), ("api-7", 5000 * ms, 5001 * ms))
  }

  writer.lines
}

// The time is compared with that for right clocks, so that a slow machine passes too.
fn expect_quick(route: Route, wrong_host: Str, error_ms: Int, with_right_clocks: Duration) {
  trace = gateway_trace(route, wrong_host, error_ms)
  taken = if route is :direct and wrong_host == "web" {
    time_to_open(trace, "99,997 spans · 0 flagged · 4,901 clocks corrected", [
      ("", "│api                   2.08 min    50.0%    50.0%│"),
      ("", "│gateway               1.33 min    32.0%    32.0%│"),
      ("", "│web                     45.0 s    18.0%    18.0%│"),
    ])
  } else {
    time_to_open(trace, " {route.flagged} flagged", [])
  }

  if taken > with_right_clocks * 4 + 1s {
    panic("{route}, {wrong_host} out by {error_ms} ms: {taken}, against {with_right_clocks}")
  }
}

fn try_each_wrong_clock() {
  usual = time_to_open(gateway_trace(:direct, "web", 0), "0 flagged · 0 clocks corrected", [])
  for route in Route.all {
    for wrong_host in ["web", "gateway"] {
      for error_ms in [1000, -1000] { expect_quick(route, wrong_host, error_ms, usual) }
    }
  }
}

fn main() {
  try_each_wrong_clock()

  play(example, "1 clock corrected", [("b", "Path piece 4/9: 440 ms"), ("f", "Missing parent")])

  play(wide_trace(), "100,000 spans · 0 flagged", [("G", "step-100000"), ("r", "as recorded")])

  play(wide_trace().repeat(2), "200,000 spans · 100000 flagged", [("f", "Has another span's id")])

  play(overlapping_trace(), "100,001 spans · 0 flagged", [("b", "Path piece 2/66668: 48.3 min")])

  play(deep_trace(), "0 flagged · 49 clocks corrected", [("Gz", "Span 100000"), ("c", "path only")])

  // x hides all but the request, or the innermost thousand of a chain whose last span is selected.
  play(wide_trace(), "100,000 spans", [
    ("Gx", "long only"),
    ("G", "Span 1 "),
    ("xG", "Span 100000"),
  ])
  play(deep_trace(), "100,000 spans", [("G", "Span 100000"), ("x", "Span 99000 ")])

  // Every span is in one operation.
  play(overlapping_trace(), "100,001 spans", [
    ("t", "/100001 "),
    ("\r", "h0 step-*  Esc ends"),
    ("\x1b", "t totals"),
  ])

  // Every span is an operation of its own, and the mark keeps up with a key that's held.
  play(wide_trace().replace("step-", "step"), "100,000 spans", [
    ("t", "Operations"),
    ("j".repeat(2000) + "G\r", "h999 step9999  Esc ends"),
  ])
}
