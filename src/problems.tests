import ./samples { sample }

fn problems_in(spans: [Span]) -> List<List<Problem>> { find_all(spans, Tree.of(spans)) }

test "a contradiction is flagged with its size" {
  spans = [sample("r", "", 10, 20, kind: :client), sample("s", "r", 7, 25, kind: :server)]
  expect problems_in(spans) == [[], [:starts_early(3), :ends_late(5)]]
}

test "a child may start with its parent, and background work may outlive it" {
  expect problems_in([sample("r", "", 10, 20), sample("job", "r", 10, 25)]) == [[], []]
}

test "a server that outlives its parent is flagged just if it answers that parent" {
  (kind, host) = (each(span.Kind.all), each("a", "b"))
  (parent, server) = (sample("r", "", 10, 20, "a", kind), sample("s", "r", 12, 25, host, :server))
  is_answer = if host == "a" { kind is :client } else { kind is not :producer }
  expect problems_in([parent, server]) == [[], if is_answer { [:ends_late(5)] } else { [] }]

  expect problems_in([Span { ..parent, has_failed: true }, server]) == [[], []]
  expect problems_in([Span { ..parent, has_bad_end: true }, server]) == [[:bad_end], []]
  expect problems_in([parent, Span { ..server, only_follows: true }]) == [[], []]
}

test "damage to the trace is flagged" {
  spans = [
    sample("lost", "gone", 0, 1),
    sample("self", "self", 0, 1),
    sample("lost", "", 0, 1),
    Span { ..sample("open", "", 0, 0), has_bad_end: true },
  ]
  expect problems_in(spans) == [[:missing_parent], [:circular_parent], [:repeated_id], [:bad_end]]
}
