import ./analysis { Analysis }
import ./samples { Flaw, Sketch, Tick, cart, damaged_cart, with_operations }
import ./span { Span }

// A row has its service, name, time, overall time, calls in view and calls.
type Listed = (Text, Text, Nanos, Nanos, Int, Int)

fn listed(catalog: Catalog, timeline: Timeline, window: Interval) -> List<Listed> {
  by_operation(catalog, timeline, window).map(total => {
    operation = catalog.all[total.operation]
    (operation.service, operation.name, total.time, total.overall, total.calls_in_view, total.calls)
  })
}

const ms = 1_000_000

fn listed_between(spans: [Span], start: Int, end: Int) -> List<Listed> {
  opened = Analysis.of(spans)
  listed(opened.operations, opened.corrected, Interval { start, end })
}

test "every operation is listed, by its time and then by its service" {
  expect listed_between(cart(), 0, 1000 * ms) == [
    ("db", "SELECT item *", 350 * ms, 350 * ms, 3, 4),
    ("web", "GET /cart", 350 * ms, 350 * ms, 1, 1),
    ("bank", "charge", 300 * ms, 300 * ms, 1, 1),
    ("cache", "GET *", 0, 0, 0, 1),
  ]
}

test "a span with a missing parent is counted as a call, and a copy isn't" {
  expect listed_between(damaged_cart(), 0, 1000 * ms)[0]
    == ("db", "SELECT item *", 350 * ms, 350 * ms, 3, 5)
}

// Works the list out a tick at a time. It knows the spans' operations by their kinds.
fn plain_list(timeline: Timeline, window: Interval) -> List<Listed> {
  var rows = List<Listed>()
  for (service, kind) in Set.of(timeline.spans.map(span => (span.service, span.kind))) {
    calls = Set.of(timeline.spans.filter(span => span.service == service and span.kind == kind))
    var time = 0, overall = 0, in_view = Set<Size>()
    for piece in timeline.path.filter(each => calls.has(timeline.spans[each.span])) {
      for tick in Int(piece.time.start)..Int(piece.time.end) {
        overall += 1
        if not window.has(tick) { continue }
        time += 1
        in_view.add(piece.span)
      }
    }

    rows.push((service, "{kind} *", time, overall, in_view.size, calls.size))
  }

  rows.sorted().sorted_by(row => -row.3).sorted_by(row => -row.2)
}

fn window_of(from: Tick, length: Tick) -> Interval {
  Interval { start: from * 25, end: (from + length) * 25 }
}

test "any view is listed as counting its ticks lists it, with either clocks" (
  drawn: List<(Sketch, Flaw)>,
  from: Tick,
  length: Tick,
) {
  (opened, window) = (Analysis.of(with_operations(drawn)), window_of(from, length))
  for timeline in [opened.recorded, opened.corrected] {
    expect listed(opened.operations, timeline, window) == plain_list(timeline, window)
  }
}

test "exact copies change nothing in the list" (
  drawn: List<(Sketch, Flaw)>,
  from: Tick,
  length: Tick,
) {
  (spans, window) = (with_operations(drawn), window_of(from, length))
  (once, twice) = (Analysis.of(spans), Analysis.of(spans.flat_map(span => List.filled(2, span))))
  expect listed(twice.operations, twice.recorded, window)
    == listed(once.operations, once.recorded, window)
  expect listed(twice.operations, twice.corrected, window)
    == listed(once.operations, once.corrected, window)
}
