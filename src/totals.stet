// Divides the critical path among the operations.
import ./analysis { Timeline }
import ./critical { Piece }
import ./operations { Catalog }
import ./shares
import ./span { Interval, Nanos }

pub data Total {
  operation: Size,
  // Its spans' own time on the part of the path that's in view, and on the whole path.
  time: Nanos = 0,
  overall: Nanos = 0,
  // How many of its spans have some of `time`, and how many it has. Neither counts exact copies.
  calls_in_view: Size = 0,
  calls: Size = 0,
}

// Returns a total for every operation, even those that are off the path, the largest first.
pub fn by_operation(catalog: Catalog, timeline: Timeline, window: Interval) -> List<Total> {
  proved require operations.keeps_services(catalog, timeline.spans)

  // A service's operations add up to its share, in view and overall.
  claim every service: Text {
    time_in(service, catalog, result)
      == shares.time_of(service, timeline.spans, critical.within(timeline.path, window))
  }

  claim every service: Text {
    overall_in(service, catalog, result) == shares.time_of(service, timeline.spans, timeline.path)
  }

  var totals = List.filled_by(catalog.all.size, operation => Total { operation })
  var is_in_view = List.filled(timeline.spans.size, false)
  in_view = critical.within(timeline.path, window)
  for done, piece in in_view {
    invariant every at, total in totals { total.operation == at and total.overall == 0 }
    invariant every service: Text {
      time_in(service, catalog, totals) == shares.time_of(service, timeline.spans, in_view[..done])
    }

    totals[catalog.of_span[piece.span]].time += piece.time.length()
    is_in_view[piece.span] = true
  }

  for done, piece in timeline.path {
    invariant every at, total in totals { total.operation == at }
    invariant every service: Text {
      overall_in(service, catalog, totals)
        == shares.time_of(service, timeline.spans, timeline.path[..done])
    }

    totals[catalog.of_span[piece.span]].overall += piece.time.length()
  }

  for span, operation in catalog.of_span {
    if is_in_view[span] { totals[operation].calls_in_view += 1 }
    if not timeline.family.is_copy[span] { totals[operation].calls += 1 }
  }

  totals.sorted_by(total => {
    operation = catalog.all[total.operation]
    (-total.time, -total.overall, operation.service[..], operation.name[..])
  })
}

spec fn time_in(service: Str, catalog: Catalog, totals: [Total]) -> Int {
  totals.sum(total => if operations.is_in_service(catalog, total.operation, service) {
    total.time
  } else {
    0
  })
}

spec fn overall_in(service: Str, catalog: Catalog, totals: [Total]) -> Int {
  totals.sum(total => if operations.is_in_service(catalog, total.operation, service) {
    total.overall
  } else {
    0
  })
}
