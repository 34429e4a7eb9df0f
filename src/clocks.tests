import ./samples { Sketch, from_sketches, sample }

fn shifts_of(spans: [Span]) -> Text {
  find_shifts(spans, Tree.of(spans)).map((host, shift) => "{host} {shift}").join(", ")
}

// A client span on host a, and the server span on host b that answers it.
fn call(id: Str, start: Int, end: Int, served_from: Int, served_to: Int) -> List<Span> {
  [
    sample(id, "root", start, end, "a", :client),
    sample("{id} served", id, served_from, served_to, "b", :server),
  ]
}

fn under_root(calls: [Span]) -> List<Span> { calls + [sample("root", "", 0, 10_000)] }

test "a clock that's behind is moved until no child starts before its parent" {
  expect shifts_of(under_root(call("x", 100, 200, 55, 145) + call("y", 300, 400, 252, 342)))
    == "a 0, b 48"
}

test "a clock that's ahead is moved until each answer comes before its call ends" {
  expect shifts_of(under_root(call("x", 100, 200, 155, 245))) == "a 0, b -45"
}

test "a correction carries on to the hosts that a host calls" {
  spans = [sample("r", "", 100, 900), sample("m", "r", 50, 800, "b"), sample("n", "m", 60, 70, "c")]
  expect shifts_of(spans) == "a 0, b 50, c 40"
}

test "a child that may outlive its parent isn't taken for a wrong clock" {
  server = sample("s", "r", 50, 140, "b", :server)
  client = sample("r", "", 0, 100, "a", :client)
  expect shifts_of([Span { ..client, has_failed: true }, server]) == "a 0, b 0"
  expect shifts_of([Span { ..client, kind: :producer }, server]) == "a 0, b 0"
  expect shifts_of([client, Span { ..server, kind: :consumer }]) == "a 0, b 0"
}

test "a server that's longer than its client still starts after it" {
  expect shifts_of(under_root(call("x", 100, 200, 40, 190))) == "a 0, b 60"
}

test "one wild timestamp doesn't overrule the host's other calls" {
  wild = call("wild", 5000, 5100, 5, 95)
  expect shifts_of(under_root(wild + call("x", 100, 200, 55, 145))) == "a 0, b 45"
  expect shifts_of(under_root(wild + call("x", 100, 200, 105, 195))) == "a 0, b 0"
}

test "a clock that's ahead is corrected even if one of its spans is far too early" {
  ahead = call("x", 100, 200, 705, 795) + call("y", 300, 400, 905, 995)
  wild_start = each(5, 4900, 5100)
  expect shifts_of(under_root(call("wild", 5000, 5100, wild_start, wild_start + 90) + ahead))
    == "a 0, b -595"
}

test "a call that's in order outweighs any number that aren't" {
  behind = call("x", 100, 200, 55, 145) + call("y", 300, 400, 255, 345)
  expect shifts_of(under_root(behind + call("z", 500, 600, 505, 595))) == "a 0, b 0"
}

test "copies of a wild timestamp don't outvote the host's other calls" {
  wild = call("wild", 5000, 5100, 5, 95)
  expect shifts_of(under_root(wild + wild + call("x", 100, 200, 55, 145))) == "a 0, b 45"
}

test "a copy of the span where a loop was cut doesn't close the loop again" {
  looped = [sample("r", "s", 10, 90, "a"), sample("s", "r", 6, 20, "b")]
  expect shifts_of(looped) == "a 0, b 4" and shifts_of(looped[..] + looped) == "a 0, b 4"
}

test "a span whose parent is missing moves with its host" {
  spans = under_root(call("x", 100, 200, 55, 145) + [sample("lost", "gone", 500, 510, "b")])
  corrected = shifted(spans, find_shifts(spans, Tree.of(spans)))
  expect corrected[2].time == Interval { start: 545, end: 555 }
}

fn is_in_order(spans: [Span], child: Size, parent: Size) -> Bool {
  (inner, outer) = (spans[child], spans[parent])
  is_answer = inner.kind is :server and outer.kind is :client and not outer.has_failed
  inner.time.start >= outer.time.start and (inner.time.end <= outer.time.end or not is_answer)
}

test "a call that was in order stays so, and the request isn't moved" (sketches: List<Sketch>) {
  spans = from_sketches(sketches)
  family = Tree.of(spans)
  corrected = shifted(spans, find_shifts(spans, family))
  expect corrected[0] == spans[0]
  for child in 0..spans.size {
    parent = family.parent_of(child) else continue
    if is_in_order(spans, child, parent) { expect is_in_order(corrected, child, parent) }
  }
}

// Returns a trace in which each child lies inside its parent.
fn well_nested(sketches: [Sketch]) -> List<Span> {
  var spans = from_sketches([])
  for sketch in sketches {
    parent = spans[
      if sketch.parent is :earlier(choice) { Int(choice) % spans.size } else { spans.size - 1 }
    ]
    start = min(Int(parent.time.start) + sketch.start / 8, Int(parent.time.end))
    end = max(Int(parent.time.end) - sketch.length / 8, start)
    kind: span.Kind = if parent.kind is :client { :server } else { :client }
    made = sample("s{spans.size}", parent.id, start, end, "h{sketch.host}", kind)
    spans.push(made)
  }

  spans
}

test "a trace with no contradictions isn't moved" (sketches: List<Sketch>) {
  spans = well_nested(sketches)
  expect shifted(spans, find_shifts(spans, Tree.of(spans))) == spans
}

test "if only the clocks are wrong, every call is put right" (
  sketches: List<Sketch>,
  errors: [i8; 4],
) {
  skews: Shifts = Map.of_pairs(List.filled_by(4, host => ("h{host}", Nanos(errors[host]))))
  spans = shifted(well_nested(sketches), skews)
  family = Tree.of(spans)
  corrected = shifted(spans, find_shifts(spans, family))
  for child in 1..spans.size {
    expect family.parent_of(child) is some(parent) and is_in_order(corrected, child, parent)
  }
}
