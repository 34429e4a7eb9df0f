// Divides the critical path among the operations.
import ./analysis { Timeline }
import ./critical { Piece }
import ./operations { Catalog }
import ./span { Interval, Nanos }

pub data Total {
  operation: Size,
  // Its spans' own time on the part of the path that's in view, and on the whole path.
  time: Nanos = 0,
  overall: Nanos = 0,
  // How many of its spans have some of `time`, and how many it has. Neither counts exact copies.
  calls_in_view: Size = 0,
  calls: Size = 0,
}

// Returns a total for every operation, even those that are off the path, the largest first.
pub fn by_operation(catalog: Catalog, timeline: Timeline, window: Interval) -> List<Total> {
  var totals = List.filled_by(catalog.all.size, operation => Total { operation })
  var is_in_view = List.filled(timeline.spans.size, false)
  for piece in critical.within(timeline.path, window) {
    totals[catalog.of_span[piece.span]].time += piece.time.length()
    is_in_view[piece.span] = true
  }

  for piece in timeline.path {
    totals[catalog.of_span[piece.span]].overall += piece.time.length()
  }

  for span, operation in catalog.of_span {
    if is_in_view[span] { totals[operation].calls_in_view += 1 }
    if not timeline.family.is_copy[span] { totals[operation].calls += 1 }
  }

  totals.sorted_by(total => {
    operation = catalog.all[total.operation]
    (-total.time, -total.overall, operation.service[..], operation.name[..])
  })
}
