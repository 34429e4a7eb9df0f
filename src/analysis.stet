// All that the viewer knows about one trace, which is worked out once when it's opened.
import ./clocks { Shifts }
import ./critical { Piece }
import ./harm
import ./operations { Catalog }
import ./long_spans
import ./problems { Problem }
import ./shares { Share }
import ./span { Interval, Nanos, Span }
import ./tree { Tree }

// What one span has to do with the critical path.
pub data Involvement {
  // When the path is in this span's own work, in order of time.
  own: List<Interval> = [],
  // When the path is in this span or in a descendant. It's none for a span that's off the path.
  reach: Interval? = none,
}

pub fn Involvement.own_time(self) -> Nanos { @own.sum(time => time.length()) }

// A trace as one set of clocks tells it.
pub type Timeline {
  pub readonly spans: List<Span>,
  pub readonly family: Tree,
  // When the request ran.
  pub readonly time: Interval,
  // The time that all of the spans cover, which may be more.
  pub readonly extent: Interval,
  pub readonly path: List<Piece>,
  pub readonly shares: List<Share>,
  pub readonly involvement: List<Involvement>,
  pub readonly problems: List<List<Problem>>,
  // Whether each span keeps its row when the short spans are hidden.
  pub readonly counts_as_long: List<Bool>,
}
  claim @family.rows.size > 0
    and @family.rows[0].span < @spans.size
    and @spans[@family.rows[0].span].time == @time
  claim every index in 0..@spans.size { @family.rows.count(row => row.span == index) == 1 }
  claim tree.are_true_parents(@family.parents, @spans)
  claim @path.sum(piece => piece.time.end - piece.time.start) == @time.end - @time.start
  claim critical.tiles(@path, @time.start, @time.end)
  claim every piece in @path { critical.is_during_its_span(piece, @spans) }
  claim tree.are_true_copies(@family.is_copy, @spans)
  // No exact copy is the request or is on the path, and none is marked as if it were.
  claim not tree.is_exact_copy(@spans, @family.rows[0].span)
  claim every piece in @path { not tree.is_exact_copy(@spans, piece.span) }
  claim every index, each in @involvement {
    if tree.is_exact_copy(@spans, index) { each.own.is_empty() and each.reach is none }
  }
  claim every share in @shares { share.time == shares.time_of(share.service, @spans, @path) }
  claim @shares.all_distinct(share => share.service)
  claim @shares.sum(share => share.time) == @time.end - @time.start
  claim @problems.size == @spans.size and every index in 0..@spans.size {
    problems.flags_truly(@problems[index], @spans, @family, index)
  }
  claim long_spans.marks_long_truly(
    @counts_as_long,
    @spans,
    @family.parents,
    @time.end - @time.start,
  )

fn Timeline.of(take spans: List<Span>) -> Timeline {
  claim result.spans == old spans

  family = Tree.of(spans)
  time = spans[family.request()].time
  path = critical.find_path(spans, family, family.request())
  var extent = time
  for span in spans { extent = extent.joined(span.time) }
  Timeline {
    time,
    extent,
    shares: shares.by_service(spans, path),
    involvement: find_involvement(family, path),
    problems: problems.find_all(spans, family),
    counts_as_long: long_spans.find(spans, family, time.length()),
    spans,
    family,
    path,
  }
}

pub fn Timeline.request(self) -> read Span { @spans[@family.request()] }

pub fn Timeline.is_on_path(self, span: Size) -> Bool { @involvement[span].reach is not none }

pub fn Timeline.is_flagged(self, span: Size) -> Bool { not @problems[span].is_empty() }

fn find_involvement(family: Tree, path: [Piece]) -> List<Involvement> {
  // Only the spans on the path, and spans that have children, have anything to do with it.
  claim every index, each in result {
    (each.own.is_empty() and each.reach is none)
      or path.any(piece => piece.span == index)
      or family.parents.has(:span(index))
  }

  var all = List.filled(family.parents.size, Involvement {})
  for piece in path {
    all[piece.span].own.push(piece.time)
    all[piece.span].extend_reach(piece.time)
  }

  for row in reverse family.rows {
    reach = all[row.span].reach else continue
    if family.parent_of(row.span) is some(parent) { all[parent].extend_reach(reach) }
  }

  all
}

fn Involvement.extend_reach(edit self, time: Interval) { @reach = time.joined(@reach else time) }

// A span has the same index in both timelines.
pub type Analysis {
  pub readonly recorded: Timeline,
  pub readonly corrected: Timeline,
  pub readonly shifts: Shifts,
  // Numbers every service from 0, beginning with the largest share of the corrected path.
  pub readonly service_ranks: Map<Text, Size>,
  pub readonly operations: Catalog,
}
  claim clocks.is_same_but_for_clocks(@corrected.spans, @recorded.spans)
  claim clocks.is_moved_by(@shifts, @corrected.spans, @recorded.spans)
  claim @corrected.family.is_copy == @recorded.family.is_copy
  // Rule 4 in NOTES.md.
  claim harm.is_harmless(@shifts, @recorded.spans, @recorded.family)
  claim if harm.is_consistent(@recorded.spans, @recorded.family) {
    @corrected.spans == @recorded.spans
  }
  claim @shifts.get(@recorded.spans[@recorded.family.rows[0].span].host) == 0
  claim operations.keeps_services(@operations, @recorded.spans)
  claim operations.keeps_services(@operations, @corrected.spans)

pub fn Analysis.of(take spans: List<Span>) -> Analysis {
  require not spans.is_empty()
  claim result.recorded.spans == old spans

  recorded = Timeline.of(spans)
  shifts = clocks.find_shifts(recorded.spans, recorded.family)
  corrected = Timeline.of(clocks.shifted(recorded.spans, shifts))
  operations = Catalog.of(recorded.spans)
  Analysis { service_ranks: rank_services(corrected), recorded, corrected, shifts, operations }
}

pub fn Analysis.timeline(self, uses_recorded_clocks: Bool) -> read Timeline {
  if uses_recorded_clocks { @recorded } else { @corrected }
}

// The time that the spans cover by either set of clocks.
pub fn Analysis.extent(self) -> Interval { @recorded.extent.joined(@corrected.extent) }

fn rank_services(timeline: Timeline) -> Map<Text, Size> {
  var ranks = Map<Text, Size>()
  for share in timeline.shares { _ = ranks.get_or_insert(share.service, ranks.size) }
  for span in timeline.spans { _ = ranks.get_or_insert(span.service, ranks.size) }
  ranks
}
