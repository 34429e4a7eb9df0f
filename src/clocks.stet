// Corrects the hosts' clocks, going by calls that can't have happened as they were recorded.
import ./solver { Limit }
import ./span { Interval, Nanos, Span }
import ./tree { Tree }

// How far each host's clock is moved. A positive shift makes its spans later.
pub type Shifts = Map<Text, Nanos>

// Returns whether a child has to end before its parent does. Most children needn't, but a client
// that succeeded has had its server's answer.
pub fn must_end_first(child: Span, parent: Span) -> Bool {
  child.kind is :server
    and parent.kind is :client
    and not parent.has_failed
    and not parent.has_bad_end
}

// A parent and a child on different hosts. They're in order if the callee's clock is moved by
// `least` to `most` more than the caller's. `most` is none if the child may end at any time.
data Call { caller: Size, callee: Size, least: Nanos, most: Nanos? }

// Returns a shift for every host. The request's host comes first and isn't moved.
pub fn find_shifts(spans: [Span], family: Tree) -> Shifts {
  var numbers = Map<Text, Size>()
  for row in family.rows {
    _ = numbers.get_or_insert(spans[row.span].host, numbers.size)
  }

  var calls = List<Call>()
  for row in family.rows {
    child = spans[row.span]
    parent = spans[family.parent_of(row.span) else continue]
    if child.host == parent.host or family.is_copy[row.span] { continue }

    // No shift can fit a child into a parent that's shorter, so then only its start counts.
    is_enclosed = must_end_first(child, parent) and child.time.length() <= parent.time.length()
    calls.push(Call {
      caller: numbers[parent.host],
      callee: numbers[child.host],
      least: parent.time.start - child.time.start,
      most: if is_enclosed { parent.time.end - child.time.end } else { none },
    })
  }

  shifts = solver.solve(numbers.size, by_priority(calls).flat_map(call => call.limits()))
  Map.of_pairs(numbers.map((host, number) => (host, shifts[number])))
}

// Where calls conflict, the solver favors the earlier. Those that are already in order go first, so
// that none of them is broken. Then come those that most others agree with, so that one wild
// timestamp can't overrule the rest, and among equals, the smallest errors.
fn by_priority(calls: [Call]) -> List<Call> {
  var ranked = List<(Call, Size)>()
  for _, peers in calls.group_by(call => (call.caller, call.callee)) {
    leasts = peers.map(peer => peer.least).sorted()
    mosts = peers.filter_map(peer => peer.most).sorted()
    for call in peers {
      not_above = leasts.partition_point(least => least <= (call.most else least))
      below = mosts.partition_point(most => most < call.least)
      ranked.push((call, not_above - below))
    }
  }

  ranked.sort_by(((call, agreeing)) => (call.error() > 0, -agreeing, call.error()))
  ranked.map(((call, _)) => call)
}

// How far the call is out of order as it was recorded.
fn Call.error(self) -> Nanos { max(max(@least, -(@most else 0)), 0) }

fn Call.limits(self) -> List<Limit> {
  start = Limit { leader: @caller, follower: @callee, gap: @least }
  most = @most else return [start]
  [start, Limit { leader: @callee, follower: @caller, gap: -most }]
}

pub fn shifted(spans: [Span], shifts: Shifts) -> List<Span> {
  claim is_same_but_for_clocks(result, spans)
  claim every at in 0..spans.size {
    shifts.get(spans[at].host) is some(shift)
      and result[at].time.start == spans[at].time.start + shift
  }

  spans.map(span => {
    shift = shifts[span.host]
    Span { ..span, time: Interval { start: span.time.start + shift, end: span.time.end + shift } }
  })
}

// No duration has changed, nor anything but the time, and each host's spans have moved together.
pub spec fn is_same_but_for_clocks(after: [Span], before: [Span]) -> Bool {
  after.size == before.size
    and every at in 0..before.size {
      Span { ..after[at], time: before[at].time } == before[at]
        and after[at].time.end - after[at].time.start == before[at].time.end - before[at].time.start
    }
    and every a in 0..before.size {
      every b in 0..before.size {
        if before[a].host == before[b].host {
          after[a].time.start - before[a].time.start == after[b].time.start - before[b].time.start
        }
      }
    }
}
