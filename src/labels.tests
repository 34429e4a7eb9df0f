import ./samples { Sketch, from_sketches, in_ms, local_span, sample, web_request }
import ./screens { frame_of, has_words, list_rows }
import ./span { Span }

fn queries_on_two_lines() -> List<Span> {
  [
    local_span("web", "GET /cart", "", 0, 1000),
    local_span("db", "SELECT price\n\tFROM books", "GET /cart", 10, 400),
    local_span("db", "SELECT price\n\tFROM games", "GET /cart", 400, 900),
  ]
}

test "a name with a line feed and a tab is whole, in the waterfall and in the list" {
  keys = each("", "t")
  screen = frame_of(queries_on_two_lines(), keys, (120, 24)).text().lines()
  for table_name in ["books", "games"] {
    expect screen.any(line => {
      line.contains("db SELECT price  FROM {table_name} ") and line.contains("1/1") == (keys == "t")
    })
  }
}

test "on a narrow screen, the list shows that a name is cut" {
  rows = list_rows(frame_of(queries_on_two_lines(), "t", (each(40, 45), 24)))
  expect rows[1..3].all(row => row.starts_with("db SELECT price") and row.contains("… "))
}

type Blank = tab | line_feed | carriage_return | space

// Puts `gap` inside every name of a span, a service and a host.
fn with_gaps(spans: [Span], gap: Str) -> List<Span> {
  spans.map(span => Span {
    ..span,
    name: "{span.name}{gap}name",
    service: "{span.service}{gap}s",
    host: "{span.host}{gap}h",
  })
}

test "on every screen, a tab, a line feed or a carriage return in a name is one space" (
  sketches: List<Sketch>,
  blanks: [Blank; 2],
  columns: u8,
) {
  spans = from_sketches(sketches.first_items(4))
  gap = blanks.map(blank => ["\t", "\n", "\r", " "][Int(blank)]).join("")
  size = (160 - Int(columns) % 130, 24)
  for keys in ["", "t", "t\r", "s", "o"] {
    expect frame_of(with_gaps(spans, gap), keys, size).text()
      == frame_of(with_gaps(spans, "  "), keys, size).text()
  }
}

test "names that only look alike are still different operations" {
  spans = [sample("r", "", 0, 9), sample("a b", "r", 0, 4), sample("a\tb", "r", 4, 8)]
  expect list_rows(frame_of(spans, "t")).count(row => row == "a a b 4 ns 44.4% 44.4% 1/1") == 2
}

test "names from a trace can't send commands to the terminal" {
  screen = frame_of([sample("\x1b[2Jx", "", 0, 9, host: "\x1b]0;y\x07")], "").text()
  expect screen.contains("?[2Jx") and not screen.contains("\x1b") and not screen.contains("\x07")
}

test "a long service is cut to keep the name whole, in the waterfall, the list and the bottom line" {
  spans = in_ms(web_request(1000) + [sample("GET /", "request", 100, 900, "s".repeat(70))])
  expect frame_of(spans, "").text().lines()[5].contains("s… GET / ")
  expect list_rows(frame_of(spans, "t"))[1].contains("s… GET / ")
  expect frame_of(spans, "t\r").text().lines()[23].ends_with("s… GET /  Esc ends the focus")
}

test "a long name leaves room to say how the focus ends" {
  spans = [sample(each("long ", "長い", "a\tb").repeat(30), "", 0, 9)]
  line = frame_of(spans, "t\r", (each(50, 61, 80), 16)).text().lines()[15]
  expect line.starts_with(" a ") and has_words(line, "… Esc ends the focus")
}
