// Corrects the hosts' clocks, going by calls that can't have happened as they were recorded.
import ./solver { Limit }
import ./span { Interval, Nanos, Span }
import ./tree { Tree }

// How far each host's clock is moved. A positive shift makes its spans later.
pub type Shifts = Map<Text, Nanos>

// Returns whether a child has to end before its parent does. Most children needn't, but a client
// that succeeded has had its server's answer.
pub fn must_end_first(child: Span, parent: Span) -> Bool {
  child.kind is :server
    and parent.kind is :client
    and not parent.has_failed
    and not parent.has_bad_end
}

// Returns a shift for every host. The request's host comes first and isn't moved.
pub fn find_shifts(spans: [Span], family: Tree) -> Shifts {
  var numbers = Map<Text, Size>()
  for row in family.rows {
    _ = numbers.get_or_insert(spans[row.span].host, numbers.size)
  }

  var starts = List<Limit>(), ends = List<Limit>()
  for row in family.rows {
    child = spans[row.span]
    parent = spans[family.parent_of(row.span) else continue]
    (caller, callee) = (numbers[parent.host], numbers[child.host])
    if caller == callee { continue }
    starts.push(Limit {
      leader: caller,
      follower: callee,
      gap: parent.time.start - child.time.start,
    })

    // No shift can fit a child into a parent that's shorter, so then only its start counts.
    if must_end_first(child, parent) and child.time.length() <= parent.time.length() {
      ends.push(Limit { leader: callee, follower: caller, gap: child.time.end - parent.time.end })
    }
  }

  // The solver favors earlier limits. Those that already hold go first, so that none of them is
  // broken. Small errors go before large ones, so that one wild timestamp can't overrule the rest.
  holding = (starts + ends).filter(limit => limit.gap <= 0)
  shifts = solver.solve(numbers.size, holding + broken(starts) + broken(ends))
  Map.of_pairs(numbers.map((host, number) => (host, shifts[number])))
}

fn broken(limits: [Limit]) -> List<Limit> {
  limits.filter(limit => limit.gap > 0).sorted_by(limit => limit.gap)
}

pub fn shifted(spans: [Span], shifts: Shifts) -> List<Span> {
  claim is_same_but_for_clocks(result, spans)
  claim every at in 0..spans.size {
    shifts.get(spans[at].host) is some(shift)
      and result[at].time.start == spans[at].time.start + shift
  }

  spans.map(span => {
    shift = shifts[span.host]
    Span { ..span, time: Interval { start: span.time.start + shift, end: span.time.end + shift } }
  })
}

// No duration has changed, nor anything but the time, and each host's spans have moved together.
pub spec fn is_same_but_for_clocks(after: [Span], before: [Span]) -> Bool {
  after.size == before.size
    and every at in 0..before.size {
      Span { ..after[at], time: before[at].time } == before[at]
        and after[at].time.end - after[at].time.start == before[at].time.end - before[at].time.start
    }
    and every a in 0..before.size {
      every b in 0..before.size {
        if before[a].host == before[b].host {
          after[a].time.start - before[a].time.start == after[b].time.start - before[b].time.start
        }
      }
    }
}
