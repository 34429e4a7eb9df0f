import random
import ./exports { as_jaeger, as_otlp }
import ./samples { Sketch, answered_call, from_sketches, in_ms, sample, web_request }
import ./verdicts { verdict_on }

const example: [u8] = embed "../examples/login.json"

// Returns a line of the collector's output that holds one root span.
fn batch(trace_id: Str, span_id: Str, length: Int) -> Text {
  root = json.object()
    .text("traceId", trace_id)
    .text("spanId", span_id)
    .int("startTimeUnixNano", 0)
    .int("endTimeUnixNano", length)
    .finish()
  `{"resourceSpans":[{"scopeSpans":[{"spans":[` + root + "]}]}]}\n"
}

fn ids_in(contents: Str, trace_id: Str? = none) -> Text {
  read(contents, trace_id).spans.map(each => each.id).join(" ")
}

test "a document may take many lines" {
  chosen = read(example, none)
  expect chosen.spans.size == 8 and chosen.trace_count == 1
}

test "Jaeger's format is recognized" {
  contents = `{"data":[{"processes":{"p":{"serviceName":"web"}},"spans":[{"traceID":"t",`
    + `"spanID":"a","operationName":"x","processID":"p","startTime":1,"duration":2}]}]}`
  expect ids_in(contents) == "a"
}

test "a trace is gathered from all of the lines, and the slowest is the default" {
  contents = batch("quick", "a", 5) + batch("slow", "b", 9) + "\r\n" + batch("slow", "c", 1)
  expect ids_in(contents) == "b c" and read(contents, none).trace_count == 2
  expect ids_in(contents, "quick") == "a"
  expect ids_in(contents, "other") fails Unusable.no_such_trace
}

test "a trace isn't split by exporters that write its id in different cases" {
  contents = batch("5b8e", "1", 9) + batch("5B8E", "2", 5)
  expect ids_in(contents, each(none, "5b8e", "5B8E")) == "1 2"
}

test "the first line may have a byte-order mark or half of a character, like any other" {
  line = batch("t", "a", 9)
  first = each("\u{FEFF}" + line, line.replace(`"spanId"`, `"name":"cut \ud83d","spanId"`))
  expect ids_in(first) == "a" and ids_in(batch("t", "b", 5) + first) == "b a"
  expect ids_in(first + batch("t", "b", 5)) == "a b"
}

test "a damaged line is refused by its number" {
  expect ids_in(batch("t", "a", 5) + `{"resourceSpans":[`) fails BadLine { number: 2, .. }
}

test "a file whose first line is damaged is read as one document, and a blank one is passed over" {
  (damaged, first, second) = (`{"resourceSpans":[` + "\n", batch("t", "a", 9), batch("t", "b", 5))
  expect ids_in(damaged + first + second) fails json.Error(cause)
    and "{cause}".contains("syntax error at line 3, column 1")
  expect ids_in(first + damaged + second) fails BadLine { number: 2, .. }
  expect ids_in("\n" + first + second) == "a b"
}

test "the metrics that a collector wrote to the same file are passed over" {
  expect ids_in(batch("t", "a", 9) + `{"resourceMetrics":[]}` + "\n" + batch("t", "b", 5)) == "a b"
}

table Line   | text: Str                  | is_sound: Bool {
  blank      | " "                        | true
  no_spans   | `{"resourceSpans":[]}`     | true
  metrics    | `{"resourceMetrics":[{}]}` | true
  logs       | `{"resourceLogs":[{}]}`    | true
  cut_short  | `{"resourceSpans":[`       | false
  bad_spans  | `{"resourceSpans":7}`      | false
  foreign    | `{"spans":[]}`             | false
  not_object | "7"                        | false
}

test "among any lines, every span is read, or else the first bad line is named" (
  lines: List<Line>,
) {
  var contents = batch("t", "first", 9)
  for line in lines { contents.add(line.text + "\n" + batch("t", "more", 5)) }

  if lines.find_where(line => not line.is_sound) is some(at) {
    expect ids_in(contents) fails BadLine { number, .. } and number == 2 * at + 2
  } else {
    expect ids_in(contents) == "first" + " more".repeat(lines.size)
  }
}

// Returns web's batch and db's, with their spans under these names.
fn two_batches(web_list: Str, db_list: Str) -> Text {
  call = answered_call("query", "request", ("web", 100, 900), ("db", 110, 890))
  spans = in_ms(web_request(1000) + call)
  web = as_otlp(spans[..2]).replace(`]}` + "\n" + `{"resourceSpans":[`, ",")
  db = as_otlp(spans[2..])
  web.replace("scopeSpans", web_list) + "\n" + db.replace("scopeSpans", db_list) + "\n"
}

test "a batch in the older spelling is read, and one with no spans changes nothing" {
  older = "instrumentationLibrarySpans"
  empty = each("", `{"resourceSpans":[{"resource":{}}]}`, `{"resourceSpans":[{"scopeSpans":[]}]}`)
  spans = read(two_batches(each("scopeSpans", older), older) + empty, none).spans
  expect spans.size == 3 and verdict_on(spans) == "moves [], flags 0, shares [db 780, web 220]"
}

test "a batch in an unknown spelling is refused, with its line and that spelling" {
  expect read(two_batches("scopeSpans", "scope_spans"), none) fails BadLine { number: 2, cause }
    and cause.path == "resourceSpans[0].scope_spans"
}

// The api's two instances are on the hosts "first" and "second". The first's clock is 1 s behind.
fn two_instances() -> List<Span> {
  spans = answered_call("a", "request", ("web", 1100, 1700), ("first", 110, 690))
    + answered_call("b", "request", ("web", 1800, 1900), ("second", 1810, 1890))
  in_ms([sample("request", "", 1000, 2000, "web", :server)] + spans).map(each => {
    if each.host == "web" { each } else { Span { ..each, service: "api" } }
  })
}

test "instances that are named by numbers have clocks of their own" {
  contents = as_otlp(two_instances())
    .replace(`"host.name","value":{"stringValue":"first"}`, `"ID","value":{"intValue":"1"}`)
    .replace(`"host.name","value":{"stringValue":"second"}`, `"ID","value":{"intValue":2}`)
    .replace("ID", "service.instance.id")
  expect verdict_on(read(contents, none).spans)
    == "moves [api/1 990], flags 0, shares [api 660, web 340]"
}

test "Jaeger's processes whose addresses are numbers have clocks of their own" {
  contents = as_jaeger(two_instances())
    .replace(`"hostname","value":"first"`, `"ip","value":167772161`)
    .replace(`"hostname","value":"second"`, `"ip","value":167772162`)
  expect verdict_on(read(contents, none).spans)
    == "moves [10.0.0.1 990], flags 0, shares [api 660, web 340]"
}

test "a file with nothing to show is refused" {
  expect ids_in(each(`{"resourceSpans":[]}`, `{"data":[]}`)) fails Unusable.no_spans
  expect ids_in(each("\{}", "[]", "7")) fails Unusable.unknown_format
  expect ids_in(each("", "hello")) fails json.Error { .. }
}

test "a damaged file is read or refused, and never causes a panic" (damage: List<(u16, u8)>) {
  var contents = copy example
  for (at, byte) in damage.first_items(3) { contents[Int(at) * 37 % contents.size] = byte }
  chosen = read(contents, none) catch _ { return }
  expect not chosen.spans.is_empty()
}

fn with_ids(spans: [Span], spell: fn(Str) -> Text) -> List<Span> {
  spans.map(each => Span {
    ..each,
    trace_id: spell(each.trace_id),
    id: spell(each.id),
    parent_id: each.parent_id.map(id => spell(id)),
  })
}

fn in_any_case(edit rng: random.Rng, id: Str) -> Text {
  if rng.below(2) == 0 { id.upper_ascii() } else { id }
}

test "a trace is read as it was written, in either format, whatever the case of its ids" (
  sketches: List<Sketch>,
  seed: u64,
) {
  var rng = random.new(seed)
  spans = with_ids(in_ms(from_sketches(sketches)), id => "abcdef" + id.trim_prefix("s"))
  written = with_ids(spans, id => in_any_case(edit rng, id))
  for contents in [as_otlp(written), as_jaeger(written)] {
    expect read(contents, none) == Chosen { spans, trace_count: 1 }
    expect read(contents, in_any_case(edit rng, "abcdef")).spans == spans
  }
}

test "ids that aren't hexadecimal, such as those in base 64, are told apart by their case" {
  contents = batch("W47/9w==", "Zg==", 9) + batch("w47/9w==", "zg==", 5)
  expect ids_in(contents, "W47/9w==") == "Zg==" and ids_in(contents, "w47/9w==") == "zg=="
}
