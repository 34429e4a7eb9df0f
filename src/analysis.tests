import ./samples {
  Flaw, Sketch, answered_call, from_flawed_sketches, from_sketches, in_ms, sample, web_request,
}
import ./screens { frame_of, has_words }

test "a span that only waits for its child is still on the path" {
  timeline = Timeline.of([
    sample("r", "", 0, 100),
    sample("wrapper", "r", 10, 60),
    sample("work", "wrapper", 10, 60),
    sample("beside", "r", 10, 20),
  ])
  expect timeline.involvement[1] == Involvement { own: [], reach: Interval { start: 10, end: 60 } }
  expect timeline.involvement.map(each => each.own_time()) == [50, 0, 50, 0]
  expect timeline.is_on_path(1) and not timeline.is_on_path(3)
}

test "a correction changes neither the request nor any span's parent" (sketches: List<Sketch>) {
  // Without the root, the request has to be chosen among the others.
  spans = from_sketches(sketches)
  Analysis { recorded, corrected, .. } = Analysis.of(spans[min(1, sketches.size)..])
  expect corrected.request() == recorded.request()
  expect corrected.family.parents == recorded.family.parents
}

// Returns what one service exports of a request that spends nearly all of its time in a query.
fn batch(service: Str) -> List<Span> {
  spans = web_request(9000)
    + answered_call("get", "request", ("web", 100, 8900), ("api", 110, 8890))
    + answered_call("query", "get answer", ("api", 200, 8800), ("db", 210, 8790))
  in_ms(spans).filter(span => span.service == service)
}

test "a batch that was sent twice is flagged, and doesn't take the blame" {
  (services, counts) = each(
    ("web api api db", "7 spans · 2 flagged"),
    ("web web api api db db", "10 spans · 5 flagged"),
    ("web api db web api db", "10 spans · 5 flagged"),
  )
  screen = frame_of(services.words().list().flat_map(service => batch(service)), "").text()
  expect screen.contains(counts) and screen.contains("Path piece 5/9: 8.58 s")
  for share in ["db 8.58 s 95.3%", "web 220 ms 2.4%", "api 200 ms 2.2%"] {
    expect has_words(screen, share)
  }

  expect screen.lines().any(line => line.contains("db query") and line.contains("█"))
}

// What a user goes by to find the slow service. It has no indexes, since copies change those.
data Findings { request: Span, shifts: Shifts, path: List<(Span, Interval)>, shares: List<Share> }

fn findings(spans: [Span]) -> List<Findings> {
  Analysis { recorded, corrected, shifts, .. } = Analysis.of(spans)
  [recorded, corrected].map(timeline => Findings {
    request: timeline.request(),
    shifts,
    path: timeline.path.map(piece => (timeline.spans[piece.span], piece.time)),
    shares: timeline.shares,
  })
}

test "exact copies change neither the request, the shifts, the path nor the shares" (
  sketches: List<Sketch>,
  shared_ids: List<(u8, u8)>,
  copies: List<(u8, u8)>,
) {
  // The trace may have no root, and spans that share an id without being copies.
  var spans = copy from_sketches(sketches)[sketches.size % 2..]
  for (from, to) in shared_ids.first_items(2) {
    spans[Int(to) % spans.size].id = spans[Int(from) % spans.size].id
  }

  var repeated = copy spans
  for (choice, distance) in copies {
    original = Int(choice) % repeated.size
    repeated.insert(original + 1 + Int(distance) % (repeated.size - original), repeated[original])
  }

  expect findings(repeated) == findings(spans)
  expect findings(spans + spans) == findings(spans)
}

// Returns whether `span` is `ancestor` or one of its descendants.
fn is_under(family: Tree, span: Size, ancestor: Size) -> Bool {
  span == ancestor
    or (family.parent_of(span) is some(parent) and is_under(family, parent, ancestor))
}

test "a span's time on the path is that of its own pieces and its descendants'" (
  drawn: List<(Sketch, Flaw)>,
) {
  Analysis { recorded, corrected, .. } = Analysis.of(from_flawed_sketches(drawn))
  for Timeline { path, family, involvement, .. } in [recorded, corrected] {
    expect path.all(piece => is_under(family, piece.span, family.request()))
    for index, each in involvement {
      expect each.own == path.filter(piece => piece.span == index).map(piece => piece.time)
      below = path.filter(piece => is_under(family, piece.span, index))
      expect each.reach?.start == below.first()?.time.start
      expect (each.reach?.length() else 0) == below.sum(piece => piece.time.length())
    }
  }
}

// Jaeger's times reach furthest: a start and a duration are each up to 2^63 microseconds.
const latest_start = Nanos(Int.max_value()) * 1000

test "a flawed trace on many hosts opens, however far apart its times are" (
  drawn: List<((Sketch, Flaw), u8, Bool, Bool)>,
) {
  var spans = from_flawed_sketches(drawn.map(each => each.0))
  for at, (_, host, is_late, is_long) in drawn {
    edit span = spans[at + 1]
    start = span.time.start + if is_late { latest_start } else { 0 }
    end = start
      + span.time.length()
      + if is_long and not span.has_bad_end { latest_start } else { 0 }
    span.time = Interval { start, end }
    span.host = "h{host % 16}"
  }

  Analysis { recorded, corrected, shifts, .. } = Analysis.of(spans[drawn.size % 2..])
  expect corrected.request() == recorded.request()
  expect corrected.family.parents == recorded.family.parents
  expect shifts.size == Set.of(recorded.spans.map(span => span.host)).size
}
