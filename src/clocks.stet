// Corrects the hosts' clocks, going by calls that can't have happened as they were recorded.
import ./harm
import ./solver
import ./span { Interval, Nanos, Span }
import ./tree { Tree }
import ./voting { Call }

// How far each host's clock is moved. A positive shift makes its spans later.
pub type Shifts = Map<Text, Nanos>

// Returns whether a child has to end before its parent does. Most children needn't, but a client
// that succeeded has had its server's answer.
pub fn must_end_first(child: Span, parent: Span) -> Bool {
  child.kind is :server
    and parent.kind is :client
    and not parent.has_failed
    and not parent.has_bad_end
}

// Returns a shift for every host. The request's host comes first and isn't moved.
pub fn find_shifts(spans: [Span], family: Tree) -> Shifts {
  claim harm.is_harmless(result, spans, family)

  var numbers = Map<Text, Size>()
  for row in family.rows {
    _ = numbers.get_or_insert(spans[row.span].host, numbers.size)
  }

  var calls = List<Call>()
  for row in family.rows {
    child = spans[row.span]
    parent = spans[family.parent_of(row.span) else continue]
    if child.host == parent.host or family.is_copy[row.span] { continue }

    // No shift can fit a child into a parent that's shorter, so then only its start counts.
    is_answer = must_end_first(child, parent)
    is_too_long = is_answer and child.time.length() > parent.time.length()
    calls.push(Call {
      caller: numbers[parent.host],
      callee: numbers[child.host],
      least: parent.time.start - child.time.start,
      most: if is_answer and not is_too_long { parent.time.end - child.time.end } else { none },
      is_too_long,
    })
  }

  ranked = voting.by_priority(calls)
  voted = shifts_for(numbers, ranked)
  if does_no_harm(voted, spans, family) { return voted }

  // Among three or more hosts, one group of calls may have overruled several smaller ones. So this
  // time, all that are in order go first.
  cautious = shifts_for(numbers, ranked.sorted_by(call => not call.agrees_as_recorded()))
  if not does_no_harm(cautious, spans, family) {
    panic("limits that are already met can't conflict")
  }

  cautious
}

// Where calls conflict, the solver favors the earlier.
fn shifts_for(numbers: Map<Text, Size>, calls: [Call]) -> Shifts {
  limits = voting.sound_starts(calls) + calls.flat_map(call => call.limits())
  shifts = solver.solve(numbers.size, limits)
  Map.of_pairs(numbers.map((host, number) => (host, shifts[number])))
}

// Returns whether the shifts make no child start early, and leave no more spans out of order.
fn does_no_harm(shifts: Shifts, spans: [Span], family: Tree) -> Bool {
  claim result == harm.is_harmless(shifts, spans, family)

  var wrong_before = 0, wrong_after = 0
  for index, child in spans {
    invariant every earlier in 0..index {
      if harm.is_early(shifts, spans, family, earlier) {
        harm.is_early(none, spans, family, earlier)
      }
    }

    invariant wrong_before
      == range_list(0, index).count(earlier => harm.is_out_of_order(none, spans, family, earlier))
    invariant wrong_after
      == range_list(0, index).count(earlier => harm.is_out_of_order(shifts, spans, family, earlier))

    if family.is_copy[index] { continue }
    parent = spans[family.parent_of(index) else continue]
    shift = shifts[child.host] - shifts[parent.host]
    prove harm.is_early(none, spans, family, index) == (child.time.start < parent.time.start)
    prove harm.is_early(shifts, spans, family, index)
      == (child.time.start + shift < parent.time.start)
    if not starts_early(child, parent, 0) and starts_early(child, parent, shift) { return false }
    if is_out_of_order(child, parent, 0) { wrong_before += 1 }
    if is_out_of_order(child, parent, shift) { wrong_after += 1 }
  }

  wrong_after <= wrong_before
}

// `shift` is how much more the child is moved than its parent.
fn starts_early(child: Span, parent: Span, shift: Nanos) -> Bool {
  child.time.start + shift < parent.time.start
}

fn is_out_of_order(child: Span, parent: Span, shift: Nanos) -> Bool {
  starts_early(child, parent, shift)
    or (must_end_first(child, parent) and child.time.end + shift > parent.time.end)
}

pub fn shifted(spans: [Span], shifts: Shifts) -> List<Span> {
  claim is_same_but_for_clocks(result, spans)
  claim is_moved_by(shifts, result, spans)

  spans.map(span => {
    shift = shifts[span.host]
    Span { ..span, time: Interval { start: span.time.start + shift, end: span.time.end + shift } }
  })
}

pub spec fn is_moved_by(shifts: Shifts, after: [Span], before: [Span]) -> Bool {
  after.size == before.size and every at in 0..before.size {
    shifts.get(before[at].host) is some(shift)
      and after[at].time.start == before[at].time.start + shift
  }
}

// No duration has changed, nor anything but the time, and each host's spans have moved together.
pub spec fn is_same_but_for_clocks(after: [Span], before: [Span]) -> Bool {
  after.size == before.size
    and every at in 0..before.size {
      Span { ..after[at], time: before[at].time } == before[at]
        and after[at].time.end - after[at].time.start == before[at].time.end - before[at].time.start
    }
    and every a in 0..before.size {
      every b in 0..before.size {
        if before[a].host == before[b].host {
          after[a].time.start - before[a].time.start == after[b].time.start - before[b].time.start
        }
      }
    }
}
