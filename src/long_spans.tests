import ./analysis { Analysis, Timeline }
import ./samples { Flaw, Sketch, page, sample, with_short_spans }

fn kept_ids(spans: [Span]) -> List<Text> {
  timeline = Analysis.of(spans).corrected
  kept = timeline.family.rows.filter(row => timeline.counts_as_long[row.span])
  kept.map(row => spans[row.span].id)
}

test "failed spans count as long, and so do the ancestors of any that does" {
  expect kept_ids(page()) == ["GET /page", "SELECT user", "render", "SET key", "publish", "send"]
}

test "exactly 1% isn't short, and the limit isn't rounded" {
  (length, ids) = each((999, "r ten"), (1000, "r ten"), (1001, "r"), (900, "r nine ten"))
  spans = [sample("r", "", 0, length), sample("nine", "r", 0, 9), sample("ten", "r", 20, 30)]
  expect kept_ids(spans).join(" ") == ids
}

test "in a request with no length, no span is short" {
  expect kept_ids([sample("r", "", 5, 5), sample("a", "r", 5, 5)]) == ["r", "a"]
}

test "a span with a missing parent is measured against the request, like any other" {
  spans = [
    sample("r", "", 0, 1000),
    sample("long", "gone", 0, 1_000_000),
    sample("child", "long", 0, 10),
    sample("short", "gone", 0, 9),
  ]
  expect kept_ids(spans) == ["r", "long", "child"]
}

fn deserves_row(timeline: Timeline, index: Size) -> Bool {
  timeline.spans[index].has_failed
    or timeline.spans[index].time.length() >= (timeline.request().time.length() + 99) / 100
    or timeline.family.children[index].any(child => deserves_row(timeline, child))
}

test "the long spans are those that a search of their descendants finds, with either clocks" (
  drawn: List<(Sketch, Flaw)>,
) {
  opened = Analysis.of(with_short_spans(drawn))
  expected = List.filled_by(drawn.size + 1, index => deserves_row(opened.recorded, index))
  expect opened.recorded.counts_as_long == expected and opened.corrected.counts_as_long == expected
}
