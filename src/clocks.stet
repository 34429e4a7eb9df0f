// Corrects the hosts' clocks, going by calls that can't have happened as they were recorded.
import ./harm
import ./solver
import ./span { Interval, Nanos, Span }
import ./tree { Tree }
import ./voting { Call, End }

part proofs/clocks

// How far each host's clock is moved. A positive shift makes its spans later.
pub type Shifts = Map<Text, Nanos>

// Returns whether a child has to end before its parent does. Most children needn't, but a call
// that succeeded has had its server's answer.
pub fn must_end_first(child: Span, parent: Span) -> Bool {
  child.kind is :server
    and not child.only_follows
    and is_call(parent, to: child.host)
    and not parent.has_failed
    and not parent.has_bad_end
}

// A proxy records no client span, so its own span stands for its call to another host.
fn is_call(parent: Span, to: Str) -> Bool {
  match parent.kind {
    :client => true
    :producer => false
    :internal | :server | :consumer => parent.host != to
  }
}

// Returns a shift for every host, in the order of their first rows. The request's host isn't moved.
pub fn find_shifts(spans: [Span], family: Tree) -> Shifts {
  proved require every index in 0..spans.size { family.rows.any(row => row.span == index) }
  claim harm.is_harmless(result, spans, family)
  claim if harm.is_consistent(spans, family) {
    every _, shift in result { shift == 0 }
  }

  claim if family.rows.first() is some(request) {
    request.span < spans.size and result.get(spans[request.span].host) == 0
  }

  numbers = number_hosts(spans, family)
  calls = find_calls(spans, family, numbers)
  ranked = voting.by_priority(calls)
  wishes = calls.filter_map(call => call.wish())
  prove if harm.is_consistent(spans, family) { wishes.is_empty() }
  voted = by_host(spans, family, numbers, solve(numbers.size, ranked, wishes))
  if does_no_harm(voted, spans, family) { return voted }

  // Among three or more hosts, one group of calls may have overruled several smaller ones. So this
  // time, all that are in order go first. The solver can't break those, so this needs no check.
  in_order_first = ranked.sorted_by(call => not call.agrees_as_recorded())
  solved = solve(numbers.size, in_order_first, wishes)
  prove every at, call in in_order_first {
    if call.agrees_with(0) { all_agree(in_order_first[..at + 1]) }
  }

  prove every call in in_order_first {
    keeps_start(solved, call) and (not call.agrees_with(0) or keeps_order(solved, call))
  }

  cautious = by_host(spans, family, numbers, solved)
  proof keeping_order_is_harmless(spans, family, numbers, calls, solved, cautious)
  cautious
}

// Gives each host its turn to move, from 0. A clock is trusted more if the request could wait for
// it, so those hosts go first, and then the rest.
fn number_hosts(spans: [Span], family: Tree) -> Map<Text, Size> {
  claim if family.rows.first() is some(request) {
    request.span < spans.size and result.get(spans[request.span].host) == 0
  }

  request = family.rows.first() else return Map()
  var numbers = Map<Text, Size>()
  numbers[spans[request.span].host] = 0

  var is_awaitable = List.filled(spans.size, false)
  is_awaitable[request.span] = true
  for row in family.rows {
    parent = family.parent_of(row.span) else continue
    if is_awaitable[parent] and not spans[row.span].is_background() {
      is_awaitable[row.span] = true
      _ = numbers.get_or_insert(spans[row.span].host, numbers.size)
    }
  }

  for row in family.rows {
    _ = numbers.get_or_insert(spans[row.span].host, numbers.size)
  }

  numbers
}

fn find_calls(spans: [Span], family: Tree, numbers: Map<Text, Size>) -> List<Call> {
  claim every row in family.rows { has_call_for(result, numbers, spans, family, row.span) }
  claim if harm.is_consistent(spans, family) {
    all_agree(result) and every call in result { call.end is not :closes_late(_) }
  }

  var calls = List<Call>()
  for row in family.rows {
    child = spans[row.span]
    parent = spans[family.parent_of(row.span) else continue]
    if child.host == parent.host or family.is_copy[row.span] { continue }

    calls.push(Call {
      caller: numbers[parent.host],
      callee: numbers[child.host],
      least: parent.time.start - child.time.start,
      end: end_of(child, parent),
    })
  }

  calls
}

fn end_of(child: Span, parent: Span) -> End {
  if not must_end_first(child, parent) { return :free }
  if child.time.length() <= parent.time.length() { return :fits(parent.time.end - child.time.end) }
  if parent.kind is not :client { return :closes_late_for_proxy }
  :closes_late(parent.time.last_moment() - child.time.start)
}

// Returns each host's shift, by its number. Where calls conflict, the solver favors the earlier.
// The wishes come last, and overrule no call.
fn solve(host_count: Size, calls: [Call], wishes: [solver.Wish]) -> List<Nanos> {
  claim result.size == host_count and (host_count == 0 or result[0] == 0)
  claim if all_agree(calls) and wishes.is_empty() {
    every shift in result { shift == 0 }
  }

  claim every call in calls { keeps_start(result, call) }
  claim every at, call in calls {
    if all_agree(calls[..at + 1]) { keeps_order(result, call) }
  }

  var limits = voting.sound_starts(calls)
  prove every call in calls {
    if call.least <= 0 { comes_first(limits, call.caller, call.callee, call.least) }
  }

  for done, call in calls {
    invariant if all_agree(calls[..done]) { solver.needs_no_shift(limits) }

    invariant every at in 0..done {
      if all_agree(calls[..at + 1]) and calls[at].end is :fits(most) {
        comes_first(limits, calls[at].callee, calls[at].caller, -most)
      }
    }

    limits.append(call.limits())
  }

  solver.grant(solver.solve(host_count, limits), limits, wishes)
}

// Gives each host the shift that was solved for its number. They go in the order of their first
// rows, and not of their numbers, since that's how the list of offsets shows equal shifts.
fn by_host(spans: [Span], family: Tree, numbers: Map<Text, Size>, solved: [Nanos]) -> Shifts {
  claim is_by_host(result, numbers, solved)
  claim every row in family.rows { row.span < spans.size and result.has(spans[row.span].host) }

  var shifts = Shifts()
  for row in family.rows {
    host = spans[row.span].host
    if not shifts.has(host) { shifts[host] = solved[numbers[host]] }
  }

  shifts
}

// Returns whether the shifts make no child start early, and leave no more spans out of order.
fn does_no_harm(shifts: Shifts, spans: [Span], family: Tree) -> Bool {
  claim result == harm.is_harmless(shifts, spans, family)

  var wrong_before = 0, wrong_after = 0
  for index, child in spans {
    invariant wrong_before
      == range_list(0, index).count(earlier => harm.is_out_of_order(none, spans, family, earlier))
    invariant wrong_after
      == range_list(0, index).count(earlier => harm.is_out_of_order(shifts, spans, family, earlier))

    if family.is_copy[index] { continue }
    parent = spans[family.parent_of(index) else continue]
    shift = shifts[child.host] - shifts[parent.host]
    prove harm.is_early(none, spans, family, index) == (child.time.start < parent.time.start)
    if not starts_early(child, parent, 0) and starts_early(child, parent, shift) { return false }
    if is_out_of_order(child, parent, 0) { wrong_before += 1 }
    if is_out_of_order(child, parent, shift) { wrong_after += 1 }
  }

  wrong_after <= wrong_before
}

// `shift` is how much more the child is moved than its parent.
fn starts_early(child: Span, parent: Span, shift: Nanos) -> Bool {
  child.time.start + shift < parent.time.start
}

fn is_out_of_order(child: Span, parent: Span, shift: Nanos) -> Bool {
  starts_early(child, parent, shift)
    or (must_end_first(child, parent) and child.time.end + shift > parent.time.end)
}

pub fn shifted(spans: [Span], shifts: Shifts) -> List<Span> {
  claim is_same_but_for_clocks(result, spans)
  claim is_moved_by(shifts, result, spans)

  spans.map(span => {
    shift = shifts[span.host]
    Span { ..span, time: Interval { start: span.time.start + shift, end: span.time.end + shift } }
  })
}

pub spec fn is_moved_by(shifts: Shifts, after: [Span], before: [Span]) -> Bool {
  after.size == before.size and every at in 0..before.size {
    shifts.get(before[at].host) is some(shift)
      and after[at].time.start == before[at].time.start + shift
  }
}

// No duration has changed, nor anything but the time, and each host's spans have moved together.
pub spec fn is_same_but_for_clocks(after: [Span], before: [Span]) -> Bool {
  after.size == before.size
    and every at in 0..before.size {
      Span { ..after[at], time: before[at].time } == before[at]
        and after[at].time.end - after[at].time.start == before[at].time.end - before[at].time.start
    }
    and every a in 0..before.size {
      every b in 0..before.size {
        if before[a].host == before[b].host {
          after[a].time.start - before[a].time.start == after[b].time.start - before[b].time.start
        }
      }
    }
}
