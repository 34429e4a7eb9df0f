import ./analysis { Analysis }
import ./samples { Flaw, Sketch, Tick, from_flawed_sketches, from_sketches, in_ms, sample, scaled }

fn path_of(spans: [Span]) -> Text {
  family = Tree.of(spans)
  pieces = find_path(spans, family, family.request())
  pieces.map(piece => "{spans[piece.span].id} {piece.time.start}-{piece.time.end}").join(", ")
}

test "calls made one after another are all on the path, with the gaps between them" {
  spans = [sample("r", "", 0, 100), sample("a", "r", 10, 40), sample("b", "r", 40, 90)]
  expect path_of(spans) == "r 0-10, a 10-40, b 40-90, r 90-100"
}

test "of calls made side by side, only the last to finish is on the path" {
  spans = [
    sample("r", "", 0, 100),
    sample("quick", "r", 10, 50),
    sample("slow", "r", 12, 90),
    sample("tied", "r", 14, 90),
    sample("query", "slow", 20, 80),
  ]
  expect path_of(spans) == "r 0-12, slow 12-20, query 20-80, slow 80-90, r 90-100"
}

test "work that the request finished without isn't on the path" {
  root = sample("r", "", 0, 100)
  expect path_of([root, sample("mail", "r", 10, 500), sample("a", "r", 5, 50)])
    == "r 0-5, a 5-50, r 50-100"
  expect path_of([root, sample("job", "r", 10, 90, kind: :consumer)]) == "r 0-100"
  expect path_of([root, sample("lost", "gone", 10, 90)]) == "r 0-100"
}

test "a call that timed out is followed into what the server was doing until then" {
  caller = each(sample("r", "", 0, 100, kind: :client), Span {
    ..sample("r", "", 0, 100),
    has_failed: true,
  })

  spans = [
    caller,
    sample("server", "r", 10, 500),
    sample("query", "server", 20, 400),
    sample("afterward", "server", 410, 490),
  ]
  expect path_of(spans) == "r 0-10, server 10-20, query 20-100"
}

test "a proxy that succeeded doesn't wait for a server that outlives it" {
  spans = [
    sample("r", "", 0, 100, "proxy", :server),
    sample("server", "r", 10, 500, "app", :server),
  ]
  expect path_of(spans) == "r 0-100"
}

test "a call may overrun by a tenth, or by a millisecond if that's at most half, and no more" {
  (length, allowed) = each(
    (1, 0),
    (1_500_001, 750_000),
    (2_000_000, 1_000_000),
    (2_000_002, 1_000_000),
    (10_000_009, 1_000_000),
    (10_000_010, 1_000_001),
  )

  // The moment is the start of the next call, or the end of the request.
  has_next = each(true, false)
  for left in [allowed, allowed + 1] {
    moment = length - left
    var spans: List<Span> = [sample("r", "", -1, moment), sample("a", "r", 0, length)]
    if has_next {
      spans[0].time.end = 2 * length
      spans.push(sample("b", "r", moment, 2 * length))
    }

    blame = if left == allowed { "r -1-0, a 0-{moment}" } else { "r -1-{moment}" }
    expect path_of(spans) == blame + if has_next { ", b {moment}-{2 * length}" } else { "" }
  }
}

test "a child that starts before the request counts only from the request's start" {
  expect path_of([sample("r", "", 10, 100), sample("a", "r", 0, 50)]) == "a 10-50, r 50-100"
}

test "spans with no length don't break up the path" {
  expect path_of([sample("r", "", 0, 9), sample("a", "r", 4, 4)]) == "r 0-9"
  expect path_of([sample("r", "", 5, 5), sample("a", "r", 0, 9)]) == ""
}

// A span's service, start and end.
type Work = (Str, Duration, Duration)

// Returns each service's share of a request to web, whose children all ran on its host.
fn shares_of(length: Duration, children: [Work]) -> List<(Text, Duration)> {
  var spans: List<Span> = [sample("r", "", 0, length.micros() * 1000, "web", :server)]
  for (service, start, end) in children {
    child = sample("s{spans.size}", "r", start.micros() * 1000, end.micros() * 1000, "web")
    spans.push(Span { ..child, service })
  }

  shares = Analysis.of(spans).corrected.shares
  shares.map(share => (share.service, 1us * Int(share.time / 1000)))
}

test "an upload that runs beside a loop of queries doesn't take their time" {
  var children: List<Work> = [("store", 0ms, 6010ms)]
  for number in 0..300 { children.push(("db", 30ms * number, 30ms * number + 29ms)) }
  expect shares_of(9s, children) == [("db", 8700ms), ("web", 300ms)]
}

test "the child that ends nearest to the next one's start was waited for, in a tie the earlier" {
  expect shares_of(2s, [("db", 0ms, 990ms), ("cache", 0ms, 1010ms), ("web", 1s, 2s)])
    == [("web", 1010ms), ("db", 990ms)]
  expect shares_of(2s, [("db", 0ms, 990ms), ("cache", 0ms, 1009ms), ("web", 1s, 2s)])
    == [("cache", 1s), ("web", 1s)]
}

test "a query that overlaps the next child a little is blamed until that starts" {
  expect shares_of(9s, [("db", 10ms, 8500ms), ("web", 8400ms, 8990ms)])
    == [("db", 8390ms), ("web", 610ms)]
}

test "a child counts as finished if a tenth of it is left, and no more" {
  expect shares_of(2s, [("db", 0ms, 1s), ("web", 900ms, 2s)]) == [("web", 1100ms), ("db", 900ms)]
  expect shares_of(2s, [("db", 0ms, 1s), ("web", 899ms, 2s)]) == [("web", 2s)]
}

test "a child counts as finished with up to a millisecond left, unless that's most of it" {
  expect shares_of(8ms, [("db", 0ms, 2.4ms), ("db", 2ms, 4.4ms), ("db", 4ms, 6.4ms)])
    == [("db", 6.4ms), ("web", 1.6ms)]
  expect shares_of(8ms, [("db", 0ms, 1.5ms), ("web", 0.7ms, 8ms)]) == [("web", 8ms)]
}

// Returns the span that's being waited for at one tick, by searching down from `parent`.
fn waited_for(spans: [Span], parent: Size, tick: Nanos) -> Size {
  if spans[..parent].any(earlier => earlier.id == spans[parent].id) { return parent }

  var moment = spans[parent].time.end
  var waits_for_last = spans[parent].kind is :client or spans[parent].has_failed
  loop {
    var ranked = List<(Nanos, Nanos, Nanos, Int)>()
    for index, child in spans {
      if child.parent_id != spans[parent].id or child.kind is :consumer { continue }
      if child.only_follows or spans[..index].has(child) { continue }
      (start, end) = (child.time.start, child.time.end)
      if start == end or start >= moment { continue }
      (left, length) = (end - moment, end - start)
      if waits_for_last {
        ranked.push((-end, end, start, -index))
      } else if left * 10 <= length or (left <= 1_000_000 and left * 2 <= length) {
        ranked.push((left.abs(), end, start, -index))
      }
    }

    best = ranked.min() else return parent
    found = Size(-best.3)
    if tick >= spans[found].time.end { return parent }
    if tick >= spans[found].time.start { return waited_for(spans, found, tick) }
    (moment, waits_for_last) = (spans[found].time.start, false)
  }
}

test "each tick is blamed on the span that a plain search finds" (sketches: List<Sketch>) {
  spans = from_sketches(sketches)
  var blamed = List<Size>()
  for piece in find_path(spans, Tree.of(spans), 0) {
    blamed.grow_by(Size(piece.time.length()), piece.span)
  }

  expected: List<Size> = List.filled_by(65, tick => waited_for(spans, 0, 5 + tick))
  expect blamed == expected
}

// The blame can only change where a span starts or ends, so those are the moments to try.
fn expect_plain_blame(spans: [Span]) {
  path = find_path(spans, Tree.of(spans), 0)
  for span in spans {
    for tick in [span.time.start - 1, span.time.start, span.time.end - 1, span.time.end] {
      if not spans[0].time.has(tick) { continue }
      expect path.first_where(piece => piece.time.has(tick))?.span == waited_for(spans, 0, tick)
    }
  }
}

test "a trace with overruns, bad ends, shared ids and copies is blamed as a plain search blames it" (
  drawn: List<(Sketch, Flaw)>,
  request_kind: span.Kind,
) {
  var spans = from_flawed_sketches(drawn)
  spans[0].kind = request_kind

  // At each of these scales, a different limit on overruns decides.
  for unit in [1, 20_000, 1_000_000] { expect_plain_blame(scaled(spans, unit)) }
}

// A generated trace seldom overruns by just a tenth, so this tries both sides of that: past the
// next call, past the parent's end, and inside a call that itself overruns.
test "overruns near a tenth are blamed as a plain search blames them" {
  for outer in 41..=46 {
    for inner in 19..=27 {
      for last in 21..=24 {
        expect_plain_blame(in_ms([
          sample("r", "", 0, 600),
          sample("outer", "r", 4, 400 + outer),
          sample("quick", "r", 50, 350),
          sample("inner", "outer", 203, 400 + inner),
          sample("brief", "outer", 401, 402),
          sample("last", "r", 400, 600 + last),
        ]))
      }
    }
  }
}

test "children that overlap in any way, at any scale, are blamed as a plain search blames them" (
  drawn: List<(Tick, Tick)>,
  has_failed: Bool,
) {
  var spans: List<Span> = [Span { ..sample("r", "", 2, 45), has_failed }]
  for (start, length) in drawn {
    spans.push(sample("s{spans.size}", "r", start, start + length))
  }

  for unit in [1, 250_000, 1_000_000] { expect_plain_blame(scaled(spans, unit)) }
}

// Many children end just before or just after another starts, so the choice is often close or tied.
test "children that crowd around the same moments are blamed as a plain search blames them" (
  drawn: List<(Tick, Tick, Tick)>,
  request_kind: span.Kind,
) {
  var spans: List<Span> = [sample("r", "", 0, 4000, kind: request_kind)]
  for (from, length, miss) in drawn {
    start = from % 4 * 1000
    spans.push(sample("s{spans.size}", "r", start, start + length % 3 * 1000 + 995 + miss % 11))
  }

  expect_plain_blame(spans)
}

test "background work takes nothing from a loop, unless it ends as near to a query as the loop's" (
  uploads: List<(u16, Tick, Tick)>,
) {
  // Each query ends 1 before the next starts.
  var spans: List<Span> = [sample("r", "", 0, 1200)]
  for at in 0..40 { spans.push(sample("query {at}", "r", 30 * at, 30 * at + 29)) }

  alone = path_of(spans)
  for (start, query, into_query) in uploads {
    end = 30 * query + 2 + into_query % 27
    spans.push(sample("upload {spans.size}", "r", Int(start) % end, end))
  }

  expect path_of(spans) == alone
}

test "rounding a loop's starts down to milliseconds costs each query under a millisecond" (
  queries: List<(u16, u8)>,
) {
  // Times are in microseconds. Each query takes at least 2 ms, and starts after the last has ended.
  var spans: List<Span> = [sample("r", "", 0, 0)], now = 0
  for (extra, pause) in queries {
    (start, length) = (now / 1000 * 1000, 2000 + Int(extra) % 9000)
    spans.push(sample("s{spans.size}", "r", start, start + length))
    now += length + pause
  }

  spans[0].time.end = now
  spans = scaled(spans, 1000)
  path = find_path(spans, Tree.of(spans), 0)
  for query in 1..spans.size {
    blamed = path.filter(piece => piece.span == query).sum(piece => piece.time.length())
    expect spans[query].time.length() - blamed < 1_000_000
  }
}
