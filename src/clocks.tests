import ./clock_models {
  Exchange, Offset, effect_of, from_exchanges, is_in_order, shifts_for, shifts_of,
  with_background_work, with_wrong_clocks,
}
import ./samples { Sketch, from_sketches, request_with_queries, sample }

test "a clock that's behind is moved until no child starts before its parent" {
  expect shifts_for([(100, 200, 55, 145), (300, 400, 252, 342)]) == "web 0, db 48"
}

test "a clock that's ahead is moved until each answer comes before its call ends" {
  expect shifts_for([(100, 200, 155, 245)]) == "web 0, db -45"
}

test "a correction carries on to the hosts that a host calls" {
  spans = [sample("r", "", 100, 900), sample("m", "r", 50, 800, "b"), sample("n", "m", 60, 70, "c")]
  expect shifts_of(spans) == "a 0, b 50, c 40"
}

test "a child that may outlive its parent isn't taken for a wrong clock" {
  server = sample("s", "r", 50, 140, "b", :server)
  client = sample("r", "", 0, 100, "a", :client)
  expect shifts_of([Span { ..client, has_failed: true }, server]) == "a 0, b 0"
  expect shifts_of([Span { ..client, kind: :producer }, server]) == "a 0, b 0"
  expect shifts_of([client, Span { ..server, kind: :consumer }]) == "a 0, b 0"
}

test "a server on another host answers any parent but a producer, with the same exceptions" {
  kind: span.Kind = each(:client, :server, :internal, :consumer)
  (parent, server) = (sample("r", "", 0, 100, "a", kind), sample("s", "r", 50, 140, "b", :server))
  expect shifts_of([parent, server]) == "a 0, b -40"
  expect shifts_of([Span { ..parent, has_failed: true }, server]) == "a 0, b 0"
  expect shifts_of([parent, Span { ..server, only_follows: true }]) == "a 0, b 0"
}

test "a copy of the span where a loop was cut doesn't close the loop again" {
  looped = [sample("r", "s", 10, 90, "a"), sample("s", "r", 6, 20, "b")]
  expect shifts_of(looped) == "a 0, b 4" and shifts_of(looped[..] + looped) == "a 0, b 4"
}

test "a span whose parent is missing moves with its host" {
  spans =
    request_with_queries(10_000, [(100, 200, 55, 145)]) + [sample("lost", "gone", 500, 510, "db")]
  corrected = shifted(spans, find_shifts(spans, Tree.of(spans)))
  expect corrected[3].time == Interval { start: 545, end: 555 }
}

// Returns a trace in which each child lies inside its parent.
fn well_nested(sketches: [Sketch]) -> List<Span> {
  var spans = from_sketches([])
  for sketch in sketches {
    parent = spans[
      if sketch.parent is :earlier(choice) { Int(choice) % spans.size } else { spans.size - 1 }
    ]
    start = min(Int(parent.time.start) + sketch.start / 8, Int(parent.time.end))
    end = max(Int(parent.time.end) - sketch.length / 8, start)
    is_server = parent.kind is :client or sketch.kind is :server
    kind: span.Kind = if is_server { :server } else { :client }
    made = sample("s{spans.size}", parent.id, start, end, "h{sketch.host}", kind)
    spans.push(made)
  }

  spans
}

test "a trace with no contradictions isn't moved" (sketches: List<Sketch>) {
  spans = well_nested(sketches)
  expect shifted(spans, find_shifts(spans, Tree.of(spans))) == spans
}

test "if only the clocks are wrong, every call is put right" (
  sketches: List<Sketch>,
  errors: [i8; 4],
) {
  skews: Shifts = Map.of_pairs(List.filled_by(4, host => ("h{host}", Nanos(errors[host]))))
  spans = shifted(well_nested(sketches), skews)
  family = Tree.of(spans)
  corrected = shifted(spans, find_shifts(spans, family))
  for child in 1..spans.size {
    expect family.parent_of(child) is some(parent) and is_in_order(corrected, child, parent)
  }
}

test "no correction makes a child start early, leaves more out of order or moves the request" (
  sketches: List<Sketch>,
  exchanges: List<Exchange>,
) {
  for spans in [from_sketches(sketches), from_exchanges(exchanges)] {
    family = Tree.of(spans)
    shifts = find_shifts(spans, family)
    expect effect_of(shifts, spans, family).is_allowed() and shifts["h0"] == 0
  }
}

test "the final check accepts just the shifts that are allowed" (
  exchanges: List<Exchange>,
  moves: [Offset; 4],
) {
  spans = from_exchanges(exchanges)
  family = Tree.of(spans)
  shifts: Shifts = Map.of_pairs(List.filled_by(4, host => ("h{host}", Nanos(moves[host]))))
  expect does_no_harm(shifts, spans, family) == effect_of(shifts, spans, family).is_allowed()
}

fn could_be_awaited(spans: [Span], family: Tree, index: Size) -> Bool {
  if index == family.request() { return true }
  parent = family.parent_of(index) else return false
  spans[index].kind is not :consumer
    and not spans[index].only_follows
    and could_be_awaited(spans, family, parent)
}

fn awaited_hosts(spans: [Span]) -> List<Text> {
  family = Tree.of(spans)
  family.rows
    .filter(row => could_be_awaited(spans, family, row.span))
    .map(row => { spans[row.span].host })
}

test "wrong clocks that the request couldn't wait for never move one that it could" (
  seed: u64,
  clock_seed: u64,
) {
  awaited = awaited_hosts(with_background_work(seed))
  spans = with_wrong_clocks(with_background_work(seed), clock_seed, 5000, right: awaited)
  family = Tree.of(spans)
  shifts = find_shifts(spans, family)
  expect awaited.all(host => shifts[host] == 0)
  expect effect_of(shifts, spans, family).disagreeing == 0
}

test "the hosts that could be waited for take their turns first, and then the rest, by their rows" (
  seed: u64,
  clock_seed: u64,
) {
  spans = with_wrong_clocks(with_background_work(seed), clock_seed, 5000)
  family = Tree.of(spans)
  var turns = Map<Text, Size>()
  for host in awaited_hosts(spans) + family.rows.map(row => spans[row.span].host) {
    _ = turns.get_or_insert(host, turns.size)
  }

  expected =
    solver.solve(turns.size, find_calls(spans, family, turns).flat_map(each => each.limits()))
  expect find_shifts(spans, family)
    == Map.of(spans, span => (span.host, expected[turns[span.host]]))
}
