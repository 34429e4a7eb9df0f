// Which spans are out of order, which clock moves, and what no correction may do. Calls that
// conflict are in voting.tests, and answers that close late are in closing_late.tests.
import ./analysis { Analysis }
import ./clock_models {
  Exchange, Offset, effect_of, from_exchanges, is_in_order, shifts_for, shifts_of,
  with_background_work, with_wrong_clocks,
}
import ./exports { as_jaeger }
import ./samples {
  Sketch, answered_call, from_sketches, in_ms, request_with_queries, sample, web_request,
}
import ./screens { frame_of, has_words, leads_to }
import ./trace_file
import ./verdicts { verdict_on }
import ./shares

test "a clock that's behind is moved until no child starts before its parent" {
  expect shifts_for([(100, 200, 55, 145), (300, 400, 252, 342)]) == "web 0, db 48"
}

test "a clock that's ahead is moved until each answer comes before its call ends" {
  expect shifts_for([(100, 200, 155, 245)]) == "web 0, db -45"
}

test "correcting a clock gives its service its real share" {
  analysis = Analysis.of([
    sample("r", "", 100, 200, "web", :client),
    sample("query", "r", 20, 110, "db", :server),
  ])
  expect analysis.recorded.shares
    == [shares.Share { service: "web", time: 90 }, shares.Share { service: "db", time: 10 }]
  expect analysis.corrected.shares
    == [shares.Share { service: "db", time: 90 }, shares.Share { service: "web", time: 10 }]
  expect analysis.recorded.is_flagged(1) and not analysis.corrected.is_flagged(1)
  expect analysis.recorded.extent == Interval { start: 20, end: 200 }
}

test "a correction carries on to the hosts that a host calls" {
  spans = [sample("r", "", 100, 900), sample("m", "r", 50, 800, "b"), sample("n", "m", 60, 70, "c")]
  expect shifts_of(spans) == "a 0, b 50, c 40"
}

test "a child that may outlive its parent isn't taken for a wrong clock" {
  server = sample("s", "r", 50, 140, "b", :server)
  client = sample("r", "", 0, 100, "a", :client)
  expect shifts_of([Span { ..client, has_failed: true }, server]) == "a 0, b 0"
  expect shifts_of([Span { ..client, kind: :producer }, server]) == "a 0, b 0"
  expect shifts_of([client, Span { ..server, kind: :consumer }]) == "a 0, b 0"
}

test "a server on another host answers any parent but a producer, a failure or one that it follows" {
  kind: span.Kind = each(:client, :server, :internal, :consumer)
  (parent, server) = (sample("r", "", 0, 100, "a", kind), sample("s", "r", 50, 140, "b", :server))
  expect shifts_of([parent, server]) == "a 0, b -40"
  expect shifts_of([Span { ..parent, has_failed: true }, server]) == "a 0, b 0"
  expect shifts_of([parent, Span { ..server, only_follows: true }]) == "a 0, b 0"
}

// A request to a proxy, which records no client span. The app's span starts at 220 ms by its clock.
fn behind_proxy(app_end: Int) -> List<Span> {
  in_ms([
    sample("request", "", 0, 9000, "proxy", :server),
    sample("handle", "request", 220, app_end, "app", :server),
  ])
}

test "the clock of a service behind a proxy is corrected" {
  spans = behind_proxy(9180)
  screen = frame_of(spans, "").text()
  expect screen.contains(" 0 flagged · 1 clock corrected")
  expect has_words(screen, "app 8.96 s 99.6%") and has_words(screen, "proxy 40.0 ms 0.4%")
  expect has_words(frame_of(spans, "o").text(), "app -180 ms")
  expect leads_to(spans, "rf", "handle", "Ends 180 ms after its caller")
}

test "a service that's longer than its proxy is flagged" {
  spans = behind_proxy(9230)
  screen = frame_of(spans, "").text()
  expect screen.contains(" 1 flagged · 0 clocks corrected")
  expect has_words(screen, "app 8.78 s 97.6%") and has_words(screen, "proxy 220 ms 2.4%")
  expect leads_to(spans, "f", "handle", "Ends 230 ms after its caller")
}

test "a server may outlive a producer, a failure or a parent on its own host" {
  spans = behind_proxy(9180)
  parent = each(
    Span { ..spans[0], kind: :producer },
    Span { ..spans[0], has_failed: true },
    Span { ..spans[0], host: "app" },
  )
  screen = frame_of([parent, spans[1]], "").text()
  expect screen.contains(" 0 flagged · 0 clocks corrected")
  expect has_words(screen, "app 8.78 s 97.6%") and has_words(screen, "proxy 220 ms 2.4%")
}

test "a contradiction on one host can't be corrected, so it stays flagged" {
  analysis = Analysis.of([sample("r", "", 100, 200), sample("early", "r", 90, 150)])
  expect analysis.corrected.problems == [[], [:starts_early(10)]]
}

test "a copy of the span where a loop was cut doesn't close the loop again" {
  looped = [sample("r", "s", 10, 90, "a"), sample("s", "r", 6, 20, "b")]
  expect shifts_of(looped) == "a 0, b 4" and shifts_of(looped[..] + looped) == "a 0, b 4"
}

test "a span whose parent is missing moves with its host" {
  spans =
    request_with_queries(10_000, [(100, 200, 55, 145)]) + [sample("lost", "gone", 500, 510, "db")]
  corrected = shifted(spans, find_shifts(spans, Tree.of(spans)))
  expect corrected[3].time == Interval { start: 545, end: 555 }
}

// Returns a trace in which each child lies inside its parent.
fn well_nested(sketches: [Sketch]) -> List<Span> {
  var spans = from_sketches([])
  for sketch in sketches {
    parent = spans[
      if sketch.parent is :earlier(choice) { Int(choice) % spans.size } else { spans.size - 1 }
    ]
    start = min(Int(parent.time.start) + sketch.start / 8, Int(parent.time.end))
    end = max(Int(parent.time.end) - sketch.length / 8, start)
    is_server = parent.kind is :client or sketch.kind is :server
    kind: span.Kind = if is_server { :server } else { :client }
    made = sample("s{spans.size}", parent.id, start, end, "h{sketch.host}", kind)
    spans.push(made)
  }

  spans
}

test "a trace with no contradictions isn't moved" (sketches: List<Sketch>) {
  spans = well_nested(sketches)
  expect shifted(spans, find_shifts(spans, Tree.of(spans))) == spans
}

test "if only the clocks are wrong, every call is put right" (
  sketches: List<Sketch>,
  errors: [i8; 4],
) {
  skews: Shifts = Map.of_pairs(List.filled_by(4, host => ("h{host}", Nanos(errors[host]))))
  spans = shifted(well_nested(sketches), skews)
  family = Tree.of(spans)
  corrected = shifted(spans, find_shifts(spans, family))
  for child in 1..spans.size {
    expect family.parent_of(child) is some(parent) and is_in_order(corrected, child, parent)
  }
}

test "no correction makes a child start early, leaves more out of order or moves the request" (
  sketches: List<Sketch>,
  exchanges: List<Exchange>,
) {
  for spans in [from_sketches(sketches), from_exchanges(exchanges)] {
    family = Tree.of(spans)
    shifts = find_shifts(spans, family)
    expect effect_of(shifts, spans, family).is_allowed() and shifts["h0"] == 0
  }
}

test "does_no_harm accepts just the shifts that a plain count allows" (
  exchanges: List<Exchange>,
  moves: [Offset; 4],
) {
  spans = from_exchanges(exchanges)
  family = Tree.of(spans)
  shifts: Shifts = Map.of_pairs(List.filled_by(4, host => ("h{host}", Nanos(moves[host]))))
  expect does_no_harm(shifts, spans, family) == effect_of(shifts, spans, family).is_allowed()
}

// A job on a worker whose clock is 5 s ahead. It calls db, whose clock is `db_error` ahead.
fn background_job(db_error: Int) -> List<Span> {
  answered_call("write", "job", ("worker", 5040, 5080), ("db", 45 + db_error, 75 + db_error)) + [
    sample("publish", "request", 10, 20, "web", :producer),
    sample("job", "publish", 5030, 5090, "worker", :consumer),
  ]
}

fn timeout_beside_a_job(db_error: Int) -> List<Span> {
  answer = ("db", 110 + db_error, 4000 + db_error)
  query = answered_call("query", "request", ("web", 100, 2100), answer, has_failed: true)
  in_ms(web_request(2200) + query + background_job(db_error))
}

test "a worker's wrong clock doesn't move that of a database which the request waited for" {
  verdict = "moves [worker -4995], flags 0, shares [db 1990, web 210]"
  spans = timeout_beside_a_job(0)
  expect verdict_on(spans) == verdict

  following = spans.map(span => {
    if span.id == "job" { Span { ..span, kind: :internal, only_follows: true } } else { span }
  })

  expect verdict_on(trace_file.read(as_jaeger(following), none).spans) == verdict
}

test "of two wrong clocks, a database that the request waited for moves first, and a worker follows" {
  expect verdict_on(timeout_beside_a_job(-1000))
    == "moves [db 990, worker -5005], flags 0, shares [db 2000, web 200]"
}

test "of two hosts that only background work reaches, the later is the one that moves" {
  expect verdict_on(in_ms(web_request(2200) + background_job(0)))
    == "moves [db 4995], flags 0, shares [web 2200]"
}

fn could_be_awaited(spans: [Span], family: Tree, index: Size) -> Bool {
  if index == family.request() { return true }
  parent = family.parent_of(index) else return false
  spans[index].kind is not :consumer
    and not spans[index].only_follows
    and could_be_awaited(spans, family, parent)
}

fn awaited_hosts(spans: [Span]) -> List<Text> {
  family = Tree.of(spans)
  family.rows
    .filter(row => could_be_awaited(spans, family, row.span))
    .map(row => { spans[row.span].host })
}

test "wrong clocks that the request couldn't wait for never move one that it could" (
  seed: u64,
  clock_seed: u64,
) {
  awaited = awaited_hosts(with_background_work(seed))
  spans = with_wrong_clocks(with_background_work(seed), clock_seed, 5000, right: awaited)
  family = Tree.of(spans)
  shifts = find_shifts(spans, family)
  expect awaited.all(host => shifts[host] == 0)
  expect effect_of(shifts, spans, family).disagreeing == 0
}

test "the hosts that could be waited for take their turns first, and then the rest, by their rows" (
  seed: u64,
  clock_seed: u64,
) {
  spans = with_wrong_clocks(with_background_work(seed), clock_seed, 5000)
  family = Tree.of(spans)
  var turns = Map<Text, Size>()
  for host in awaited_hosts(spans) + family.rows.map(row => spans[row.span].host) {
    _ = turns.get_or_insert(host, turns.size)
  }

  expected =
    solver.solve(turns.size, find_calls(spans, family, turns).flat_map(each => each.limits()))
  expect find_shifts(spans, family)
    == Map.of(spans, span => (span.host, expected[turns[span.host]]))
}
