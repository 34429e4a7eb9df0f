// Spans for tests.
import ./span { Interval, Kind, Span }

// A span that's named after its id, in a service that's named after its host. "" is no parent.
pub fn sample(
  id: Str,
  parent: Str,
  start: Int,
  end: Int,
  host: Str = "a",
  kind: Kind = :internal,
) -> Span {
  parent_id: Text? = if parent.is_empty() { none } else { parent }
  Span { id, parent_id, name: id, service: host, host, time: Interval { start, end }, kind }
}

// The ranges are small, so that generated spans often tie, overlap and share a host.
pub type Tick = Int where 0 <= it <= 40
pub type HostNumber = Int where 0 <= it <= 3

// A generated span's parent is usually an earlier span. It may also be any span, or a missing one.
pub type ParentChoice = earlier(u8) | previous | first | anywhere(u8) | no_parent

pub data Sketch {
  parent: ParentChoice,
  host: HostNumber,
  start: Tick,
  length: Tick,
  kind: Kind,
  has_failed: Bool,
}

// Returns a long root span, followed by one span for each sketch.
pub fn from_sketches(sketches: [Sketch]) -> List<Span> {
  var spans: List<Span> = [sample("s0", "", 5, 70, host: "h0", kind: :client)]
  for sketch in sketches {
    parent = match sketch.parent {
      :earlier(choice) => "s{Int(choice) % spans.size}"
      :previous => "s{spans.size - 1}"
      :first => "s0"
      :anywhere(choice) => "s{Int(choice) % (sketches.size + 2)}"
      :no_parent => ""
    }

    end = sketch.start + sketch.length
    made = sample("s{spans.size}", parent, sketch.start, end, "h{sketch.host}", sketch.kind)
    spans.push(Span { ..made, has_failed: sketch.has_failed })
  }

  spans
}

// `same_id` and `copy_of` choose one of the earlier spans.
pub type Flaw = sound | overruns(Overrun) | bad_end | only_follows | same_id(u8) | copy_of(u8)
pub type Overrun = Int where 1 <= it <= 80

// Like `from_sketches`, but with the flaws of a real file. Times are rounded to hundreds, so a span
// often ends just where another starts, and an overrun may be over or under a tenth of its span.
pub fn from_flawed_sketches(drawn: [(Sketch, Flaw)]) -> List<Span> {
  var spans = from_sketches(drawn.map(((sketch, _)) => sketch))
  spans[0].time = Interval { start: 100, end: 900 }
  for at, (sketch, flaw) in drawn {
    start = sketch.start % 9 * 100
    end = start + sketch.length % 7 * 100
    var made = Span { ..spans[at + 1], time: Interval { start, end } }
    match flaw {
      :sound => {}
      :overruns(overrun) => made.time = Interval { start, end: end + overrun }
      :bad_end => made = Span { ..made, time: Interval { start, end: start }, has_bad_end: true }
      :only_follows => made.only_follows = true
      :same_id(choice) => made.id = spans[Int(choice) % (at + 1)].id
      :copy_of(choice) => made = spans[Int(choice) % (at + 1)]
    }

    spans[at + 1] = made
  }

  spans
}

// Takes the spans' times to be in units of this many nanoseconds.
pub fn scaled(spans: [Span], unit: Int) -> List<Span> {
  spans.map(span => Span {
    ..span,
    time: Interval { start: span.time.start * unit, end: span.time.end * unit },
  })
}

pub fn in_ms(spans: [Span]) -> List<Span> { scaled(spans, 1_000_000) }

// A span of a trace whose services are all on one host. Its times are in milliseconds.
pub fn local_span(service: Str, name: Str, parent: Str, start: Int, end: Int) -> Span {
  Span { ..sample(name, parent, start * 1_000_000, end * 1_000_000), service }
}

// Three of its four queries are on the path. The last one and the cache's call run beside the bank.
pub fn cart() -> List<Span> {
  [
    local_span("web", "GET /cart", "", 0, 1000),
    local_span("db", "SELECT item 1", "GET /cart", 100, 200),
    local_span("db", "SELECT item 2", "GET /cart", 200, 350),
    local_span("db", "SELECT item 3", "GET /cart", 400, 500),
    local_span("bank", "charge", "GET /cart", 600, 900),
    local_span("cache", "GET 7", "GET /cart", 610, 650),
    local_span("db", "SELECT item 4", "GET /cart", 620, 700),
  ]
}

// The cart trace, with an exact copy and two spans whose parents are missing.
pub fn damaged_cart() -> List<Span> {
  cart() + [
    cart()[1],
    local_span("db", "SELECT item 5", "gone", 700, 800),
    local_span("mailer", "send", "gone", 900, 950),
  ]
}

// Like `from_flawed_sketches`, but the spans of one service and kind are one operation.
pub fn with_operations(drawn: [(Sketch, Flaw)]) -> List<Span> {
  from_flawed_sketches(drawn).map(span => Span { ..span, name: "{span.kind} {span.name[1..]}" })
}

// Like `with_operations`, but about half of the spans last under 1% of the first, and few fail.
pub fn with_short_spans(drawn: [(Sketch, Flaw)]) -> List<Span> {
  var spans = with_operations(drawn)
  spans[0].time = Interval { start: 100, end: 30_100 }
  for edit span in spans { span.has_failed = span.has_failed and span.kind is :client }
  spans
}

// `GET key`, `escape`, `SET key` and `publish` are short, and `SELECT user` lasts exactly 1%.
pub fn page() -> List<Span> {
  [
    local_span("web", "GET /page", "", 0, 1000),
    local_span("cache", "GET key", "GET /page", 100, 109),
    local_span("db", "SELECT user", "GET /page", 200, 210),
    local_span("web", "render", "GET /page", 300, 700),
    local_span("web", "escape", "render", 400, 405),
    Span { ..local_span("cache", "SET key", "GET /page", 800, 802), has_failed: true },
    Span { ..local_span("web", "publish", "GET /page", 900, 904), kind: :producer },
    Span { ..local_span("mailer", "send", "publish", 910, 990), kind: :consumer },
  ]
}

// A request to web, which is a server span.
pub fn web_request(end: Int) -> List<Span> { [sample("request", "", 0, end, "web", :server)] }

// A client span named `id` under `parent`, and its answer, which is named "`id` answer". Each side
// is a host, a start and an end.
pub fn answered_call(
  id: Str,
  parent: Str,
  client: (Str, Int, Int),
  server: (Str, Int, Int),
  has_failed: Bool = false,
) -> List<Span> {
  [
    Span { ..sample(id, parent, client.1, client.2, client.0, :client), has_failed },
    sample("{id} answer", id, server.1, server.2, server.0, :server),
  ]
}

// The start and end of web's call, and then those of db's answer.
pub type Query = (Int, Int, Int, Int)

// A request to web that makes these calls to db, each of which is named after its start.
pub fn request_with_queries(length: Int, queries: [Query]) -> List<Span> {
  web_request(length) + queries.flat_map(((start, end, from, to)) => {
    answered_call("{start}", "request", ("web", start, end), ("db", from, to))
  })
}

// Returns `count` calls with no parent, which are in order if the callee is moved `middle` more
// than the caller, give or take 5.
pub fn agreeing_calls(caller: Str, callee: Str, count: Size, middle: Int) -> List<Span> {
  List.filled_by(count, number => "{caller}{callee}{number}").flat_map(id => {
    answered_call(id, "", (caller, 100, 200), (callee, 105 - middle, 195 - middle))
  })
}

// A request on host a that calls seven others, each for longer than the last.
pub fn eight_services() -> List<Span> {
  calls = List.filled_by(7, n => sample("call {n}", "r", n * 10, n * 11 + 1, host: "host{n}"))
  calls + [sample("r", "", 0, 100)]
}
