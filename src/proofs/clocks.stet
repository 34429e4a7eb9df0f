// Why shifts that keep each call that was in order can do no harm.
part of clocks

spec fn all_agree(calls: [Call]) -> Bool {
  every call in calls { call.agrees_with(0) }
}

// How much more the callee is moved than the caller.
spec fn shift_across(shifts: [Nanos], call: Call) -> Int {
  (shifts.get(call.callee) else 0) - (shifts.get(call.caller) else 0)
}

spec fn keeps_start(shifts: [Nanos], call: Call) -> Bool {
  call.least > 0 or call.least <= shift_across(shifts, call)
}

spec fn keeps_order(shifts: [Nanos], call: Call) -> Bool {
  call.agrees_with(shift_across(shifts, call))
}

// This limit comes before any that needs a shift.
spec fn comes_first(limits: [solver.Limit], leader: Int, follower: Int, gap: Int) -> Bool {
  any at in 0..limits.size {
    limits[at].leader == leader
      and limits[at].follower == follower
      and limits[at].gap == gap
      and solver.needs_no_shift(limits[..at + 1])
  }
}

spec fn stands_for(call: Call, numbers: Map<Text, Size>, child: Span, parent: Span) -> Bool {
  is_answer = child.kind is :server
    and not child.only_follows
    and (parent.kind is :client or (child.host != parent.host and parent.kind is not :producer))
    and not parent.has_failed
    and not parent.has_bad_end
  spare = parent.time.end - child.time.end
  numbers.get(parent.host) == call.caller
    and numbers.get(child.host) == call.callee
    and call.least == parent.time.start - child.time.start
    and if is_answer and call.least <= spare {
      call.end is :fits(most) and most == spare
    } else {
      call.end is not :fits(_)
    }
}

spec fn has_call_for(
  calls: [Call],
  numbers: Map<Text, Size>,
  spans: [Span],
  family: Tree,
  index: Int,
) -> Bool {
  (child, parent) = harm.with_parent(spans, family, index) else return true
  child.host == parent.host or any call in calls { stands_for(call, numbers, child, parent) }
}

spec fn is_by_host(shifts: Shifts, numbers: Map<Text, Size>, solved: [Nanos]) -> Bool {
  every host, shift in shifts {
    numbers.get(host) is some(number) and solved.get(number) == shift
  }
}

proof fn keeping_order_is_harmless(
  spans: [Span],
  family: Tree,
  numbers: Map<Text, Size>,
  calls: [Call],
  solved: [Nanos],
  shifts: Shifts,
) {
  require is_by_host(shifts, numbers, solved), every span in spans { shifts.has(span.host) }
  require every index in 0..spans.size { has_call_for(calls, numbers, spans, family, index) }
  require every call in calls {
    keeps_start(solved, call) and (not call.agrees_with(0) or keeps_order(solved, call))
  }

  claim harm.is_harmless(shifts, spans, family)

  prove every index in 0..spans.size {
    if harm.is_out_of_order(shifts, spans, family, index) {
      harm.is_out_of_order(none, spans, family, index)
    }
  }
}
