import ./analysis { Analysis, Timeline }
import ./exports { as_jaeger }
import ./samples { Sketch, from_sketches, in_ms }

fn read_one(members: Str, process_tags: Str = "null") -> Span {
  processes = `"processes":{"p1":{"serviceName":"web","tags":` + process_tags + "}}"
  spans = `"spans":[{"traceID":"t","spanID":"a","operationName":"GET /",` + members + "}]"
  document = json.parse(`{"data":[{` + processes + "," + spans + "}]}")
  read_spans(document.root())[0]
}

fn reference(kind: Str, trace: Str, id: Str) -> Text {
  json.object().text("refType", kind).text("traceID", trace).text("spanID", id).finish()
}

fn with_references(references: [Text]) -> Span {
  read_one(
    `"processID":"p1","startTime":5,"duration":4,"references":[` + references.join(",") + "]"
  )
}

test "a span is read, with its times in microseconds" {
  members = `"processID":"p1","startTime":1799215200000001,"duration":250,"tags":[`
    + `{"key":"span.kind","value":"client"},{"key":"error","value":true},{"key":"n","value":3}]`
  expect read_one(members, `[{"key":"ip","value":"10.0.0.1"},{"key":"hostname","value":"web-1"}]`)
    == Span {
      trace_id: "t",
      id: "a",
      name: "GET /",
      service: "web",
      host: "web-1",
      time: Interval { start: 1799215200000001000, end: 1799215200000251000 },
      kind: :client,
      has_failed: true,
    }
}

test "an instance's id names a host only together with its service" {
  tags = `[{"key":"service.instance.id","value":"1"}]`
  expect read_one(`"processID":"p1","startTime":5,"duration":4`, tags).host == "web/1"
}

// Returns the host of a process with this tag, and with any of `others` as text.
fn host_with(key: Str, value: Str, others: Str = "") -> Text {
  tags = others.words().map(other => json.object().text("key", other).text("value", "x").finish())
    + [`{"key":"` + key + `","value":` + value + "}"]
  read_one(`"processID":"p1","startTime":5,"duration":4`, "[" + tags.join(",") + "]").host
}

test "in any tag but ip that names a host, a whole number is its digits" (number: Int) {
  (key, others) = each(
    ("host.name", ""),
    ("host.id", ""),
    ("k8s.node.name", ""),
    ("k8s.pod.name", ""),
    ("k8s.namespace.name", "k8s.pod.name"),
    ("service.instance.id", ""),
    ("service.namespace", "service.instance.id"),
    ("hostname", ""),
  )
  host = host_with(key, "{number}", others)
  expect host == host_with(key, json.quote("{number}"), others) and host.contains("{number}")
}

test "an ip that's a number is that IPv4 address, if it can be one" (bytes: [u8; 4], beyond: u32) {
  var number = 0
  for byte in bytes { number = number * 256 + byte }
  (value, host) = each(
    (number, bytes.map(byte => "{byte}").join(".")),
    (4_294_967_295, "255.255.255.255"),
    (4_294_967_296 + Int(beyond), "{4_294_967_296 + Int(beyond)}"),
    (-1 - Int(beyond), "{-1 - Int(beyond)}"),
  )
  expect host_with("ip", "{value}") == host and host_with("ip", json.quote("{value}")) == host
}

test "the parent is the span that it's a child of, or else one that it follows from" {
  (follows, child_of) = (reference("FOLLOWS_FROM", "t", "f"), reference("CHILD_OF", "t", "c"))
  expect with_references([follows, child_of])
    is Span { parent_id: some("c"), kind: :internal, only_follows: false, .. }
  expect with_references([follows])
    is Span { parent_id: some("f"), kind: :internal, only_follows: true, .. }
  expect with_references([reference("FOLLOWS_FROM", "other", "f")]).parent_id is none
}

test "a call that only follows from its parent still corrects its server's clock" {
  contents = `{"data":[{"processes":{"w":{"serviceName":"web"},"d":{"serviceName":"db"}},"spans":[`
    + `{"traceID":"t","spanID":"r","operationName":"","processID":"w","startTime":0,"duration":900},`
    + `{"traceID":"t","spanID":"c","operationName":"","processID":"w","startTime":100,"duration":90,`
    + `"tags":[{"key":"span.kind","value":"client"}],`
    + `"references":[{"refType":"FOLLOWS_FROM","traceID":"t","spanID":"r"}]},`
    + `{"traceID":"t","spanID":"s","operationName":"","processID":"d","startTime":710,"duration":80,`
    + `"tags":[{"key":"span.kind","value":"server"}],`
    + `"references":[{"refType":"CHILD_OF","traceID":"t","spanID":"c"}]}]}]}`
  analysis = Analysis.of(read_spans(json.parse(contents).root()))
  expect analysis.recorded.problems == [[], [], [:ends_late(600_000)]]
  expect analysis.shifts["db"] == -600_000 and not analysis.corrected.is_on_path(1)
}

fn as_recorded(contents: Str) -> Timeline {
  Analysis.of(read_spans(json.parse(contents).root())).recorded
}

test "following from a parent only means that the parent didn't wait" (
  drawn: List<(Sketch, Bool)>,
) {
  spans = in_ms(from_sketches(drawn.map(((sketch, _)) => sketch)))
  var marked = copy spans
  for at, (_, follows) in drawn {
    marked[at + 1].only_follows = follows and spans[at + 1].parent_id is not none
  }

  (plain, mixed) = (as_recorded(as_jaeger(spans)), as_recorded(as_jaeger(marked)))
  for index, each in marked {
    follows = each.only_follows
    expect not (follows and mixed.is_on_path(index))
    expect mixed.problems[index]
      == plain.problems[index].filter(problem => not (follows and problem is :ends_late(_)))
  }
}

test "a span with a negative duration is kept, with no length" {
  backward = read_one(`"processID":"p1","startTime":5,"duration":-4`)
  expect backward.has_bad_end and backward.time.length() == 0 and backward.host == "web"
}

test "a span whose negative duration was written as an unsigned number is kept, with no length" {
  backward = read_one(`"processID":"p1","startTime":5,"duration":18446744073709551612`)
  expect backward.has_bad_end and backward.time.length() == 0
}

test "any duration is read exactly or is a bad end, however its sign was written" (micros: Int) {
  unsigned = u64.wrap(micros)
  var spellings: List<Text> = ["{micros}", "{unsigned}"]

  // A download from the web page has been through JavaScript's floats.
  if micros < 0 { spellings.push(F64(unsigned).to_fixed(0)) }
  for spelling in spellings {
    read = read_one(`"processID":"p1","startTime":5,"duration":` + spelling)
    expect read.has_bad_end == (micros < 0) and read.time.length() == Nanos(max(micros, 0)) * 1000
  }
}

test "a duration that's no 64-bit number is refused" {
  duration = each("1.5", "null", `"4"`, "28446744073709551616")
  expect read_one(`"processID":"p1","startTime":5,"duration":` + duration) fails json.Error { .. }
}

test "a span of an unknown process is refused" {
  expect read_one(`"processID":"p2","startTime":5,"duration":4`) fails json.Error { .. }
}
