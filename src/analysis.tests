import ./exports { as_jaeger }
import ./samples {
  Flaw, Sketch, answered_call, from_flawed_sketches, from_sketches, in_ms, sample, web_request,
}
import ./trace_file
import ./verdicts { verdict_on }

test "correcting a clock gives its service its real share" {
  analysis = Analysis.of([
    sample("r", "", 100, 200, "web", :client),
    sample("query", "r", 20, 110, "db", :server),
  ])
  expect analysis.recorded.shares
    == [Share { service: "web", time: 90 }, Share { service: "db", time: 10 }]
  expect analysis.corrected.shares
    == [Share { service: "db", time: 90 }, Share { service: "web", time: 10 }]
  expect analysis.recorded.is_flagged(1) and not analysis.corrected.is_flagged(1)
  expect analysis.recorded.extent == Interval { start: 20, end: 200 }
}

// A job on a worker whose clock is 5 s ahead. It calls db, whose clock is `db_error` ahead.
fn background_job(db_error: Int) -> List<Span> {
  answered_call("write", "job", ("worker", 5040, 5080), ("db", 45 + db_error, 75 + db_error)) + [
    sample("publish", "request", 10, 20, "web", :producer),
    sample("job", "publish", 5030, 5090, "worker", :consumer),
  ]
}

fn timeout_beside_a_job(db_error: Int) -> List<Span> {
  answer = ("db", 110 + db_error, 4000 + db_error)
  query = answered_call("query", "request", ("web", 100, 2100), answer, has_failed: true)
  in_ms(web_request(2200) + query + background_job(db_error))
}

test "a worker's wrong clock doesn't move that of a database which the request waited for" {
  verdict = "moves [worker -4995], flags 0, shares [db 1990, web 210]"
  spans = timeout_beside_a_job(0)
  expect verdict_on(spans) == verdict

  following = spans.map(span => {
    if span.id == "job" { Span { ..span, kind: :internal, only_follows: true } } else { span }
  })

  expect verdict_on(trace_file.read(as_jaeger(following), none).spans) == verdict
}

test "if the database's clock is wrong too, it moves first, and the worker's follows it" {
  expect verdict_on(timeout_beside_a_job(-1000))
    == "moves [db 990, worker -5005], flags 0, shares [db 2000, web 200]"
}

test "of two hosts that only background work reaches, the later is the one that moves" {
  expect verdict_on(in_ms(web_request(2200) + background_job(0)))
    == "moves [db 4995], flags 0, shares [web 2200]"
}

test "a contradiction on one host can't be corrected, so it stays flagged" {
  analysis = Analysis.of([sample("r", "", 100, 200), sample("early", "r", 90, 150)])
  expect analysis.corrected.problems == [[], [:starts_early(10)]]
}

test "a span that only waits for its child is still on the path" {
  timeline = Timeline.of([
    sample("r", "", 0, 100),
    sample("wrapper", "r", 10, 60),
    sample("work", "wrapper", 10, 60),
    sample("beside", "r", 10, 20),
  ])
  expect timeline.involvement[1] == Involvement { own: [], reach: Interval { start: 10, end: 60 } }
  expect timeline.involvement.map(each => each.own_time()) == [50, 0, 50, 0]
  expect timeline.is_on_path(1) and not timeline.is_on_path(3)
}

// A span's service, start and end.
type Work = (Str, Duration, Duration)

// Returns each service's share of a request to web, whose children all ran on its host.
fn shares_of(length: Duration, children: [Work]) -> List<(Text, Duration)> {
  var spans: List<Span> = [sample("r", "", 0, length.micros() * 1000, "web", :server)]
  for (service, start, end) in children {
    child = sample("s{spans.size}", "r", start.micros() * 1000, end.micros() * 1000, "web")
    spans.push(Span { ..child, service })
  }

  shares = Analysis.of(spans).corrected.shares
  shares.map(share => (share.service, 1us * Int(share.time / 1000)))
}

test "an upload that runs beside a loop of queries doesn't take their time" {
  var children: List<Work> = [("store", 0ms, 6010ms)]
  for number in 0..300 { children.push(("db", 30ms * number, 30ms * number + 29ms)) }
  expect shares_of(9s, children) == [("db", 8700ms), ("web", 300ms)]
}

test "the child that ends nearest to the next one's start was waited for, in a tie the earlier" {
  expect shares_of(2s, [("db", 0ms, 990ms), ("cache", 0ms, 1010ms), ("web", 1s, 2s)])
    == [("web", 1010ms), ("db", 990ms)]
  expect shares_of(2s, [("db", 0ms, 990ms), ("cache", 0ms, 1009ms), ("web", 1s, 2s)])
    == [("cache", 1s), ("web", 1s)]
}

test "a query that overlaps the next child a little is blamed until that starts" {
  expect shares_of(9s, [("db", 10ms, 8500ms), ("web", 8400ms, 8990ms)])
    == [("db", 8390ms), ("web", 610ms)]
}

test "a child counts as finished if a tenth of it is left, and no more" {
  expect shares_of(2s, [("db", 0ms, 1s), ("web", 900ms, 2s)]) == [("web", 1100ms), ("db", 900ms)]
  expect shares_of(2s, [("db", 0ms, 1s), ("web", 899ms, 2s)]) == [("web", 2s)]
}

test "so does one with up to a millisecond left, unless that's most of it" {
  expect shares_of(8ms, [("db", 0ms, 2.4ms), ("db", 2ms, 4.4ms), ("db", 4ms, 6.4ms)])
    == [("db", 6.4ms), ("web", 1.6ms)]
  expect shares_of(8ms, [("db", 0ms, 1.5ms), ("web", 0.7ms, 8ms)]) == [("web", 8ms)]
}

test "a correction changes neither the request nor any span's parent" (sketches: List<Sketch>) {
  // Without the root, the request has to be chosen among the others.
  spans = from_sketches(sketches)
  Analysis { recorded, corrected, .. } = Analysis.of(spans[min(1, sketches.size)..])
  expect corrected.request() == recorded.request()
  expect corrected.family.parents == recorded.family.parents
}

// What a user goes by to find the slow service. It has no indexes, since copies change those.
data Findings { request: Span, shifts: Shifts, path: List<(Span, Interval)>, shares: List<Share> }

fn findings(spans: [Span]) -> List<Findings> {
  Analysis { recorded, corrected, shifts, .. } = Analysis.of(spans)
  [recorded, corrected].map(timeline => Findings {
    request: timeline.request(),
    shifts,
    path: timeline.path.map(piece => (timeline.spans[piece.span], piece.time)),
    shares: timeline.shares,
  })
}

test "exact copies change neither the request, the shifts, the path nor the shares" (
  sketches: List<Sketch>,
  shared_ids: List<(u8, u8)>,
  copies: List<(u8, u8)>,
) {
  // The trace may have no root, and spans that share an id without being copies.
  var spans = copy from_sketches(sketches)[sketches.size % 2..]
  for (from, to) in shared_ids.first_items(2) {
    spans[Int(to) % spans.size].id = spans[Int(from) % spans.size].id
  }

  var repeated = copy spans
  for (choice, distance) in copies {
    original = Int(choice) % repeated.size
    repeated.insert(original + 1 + Int(distance) % (repeated.size - original), repeated[original])
  }

  expect findings(repeated) == findings(spans)
  expect findings(spans + spans) == findings(spans)
}

// Returns whether `span` is `ancestor` or one of its descendants.
fn is_under(family: Tree, span: Size, ancestor: Size) -> Bool {
  span == ancestor
    or (family.parent_of(span) is some(parent) and is_under(family, parent, ancestor))
}

test "a span's time on the path is that of its own pieces and its descendants'" (
  drawn: List<(Sketch, Flaw)>,
) {
  Analysis { recorded, corrected, .. } = Analysis.of(from_flawed_sketches(drawn))
  for Timeline { path, family, involvement, .. } in [recorded, corrected] {
    expect path.all(piece => is_under(family, piece.span, family.request()))
    for index, each in involvement {
      expect each.own == path.filter(piece => piece.span == index).map(piece => piece.time)
      below = path.filter(piece => is_under(family, piece.span, index))
      expect each.reach?.start == below.first()?.time.start
      expect (each.reach?.length() else 0) == below.sum(piece => piece.time.length())
    }
  }
}

// Jaeger's times reach furthest: a start and a duration are each up to 2^63 microseconds.
const latest_start = Nanos(Int.max_value()) * 1000

test "a flawed trace on many hosts opens, however far apart its times are" (
  drawn: List<((Sketch, Flaw), u8, Bool, Bool)>,
) {
  var spans = from_flawed_sketches(drawn.map(each => each.0))
  for at, (_, host, is_late, is_long) in drawn {
    edit span = spans[at + 1]
    start = span.time.start + if is_late { latest_start } else { 0 }
    end = start
      + span.time.length()
      + if is_long and not span.has_bad_end { latest_start } else { 0 }
    span.time = Interval { start, end }
    span.host = "h{host % 16}"
  }

  Analysis { recorded, corrected, shifts, .. } = Analysis.of(spans[drawn.size % 2..])
  expect corrected.request() == recorded.request()
  expect corrected.family.parents == recorded.family.parents
  expect shifts.size == Set.of(recorded.spans.map(span => span.host)).size
}
