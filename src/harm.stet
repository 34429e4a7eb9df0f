// What a correction of the clocks mustn't do. Only claims use this module. It calls none of the
// code that it judges, so that one slip can't change both.
import ./clocks { Shifts }
import ./span { Span }
import ./tree { Tree }

// No child is made to start before its parent, and no more spans are out of order than were.
pub spec fn is_harmless(shifts: Shifts, spans: [Span], family: Tree) -> Bool {
  indexes = range_list(0, spans.size)
  (every index in 0..spans.size {
    if is_early(shifts, spans, family, index) { is_early(none, spans, family, index) }
  })
    and indexes.count(index => is_out_of_order(shifts, spans, family, index))
      <= indexes.count(index => is_out_of_order(none, spans, family, index))
}

// Not counting copies, the trace has no contradictions as it was recorded.
pub spec fn is_consistent(spans: [Span], family: Tree) -> Bool {
  every index in 0..spans.size { not is_out_of_order(none, spans, family, index) }
}

// Here and below, no `shifts` means the clocks as they were recorded.
pub spec fn is_out_of_order(shifts: Shifts?, spans: [Span], family: Tree, index: Int) -> Bool {
  is_early(shifts, spans, family, index) or is_late(shifts, spans, family, index)
}

pub spec fn is_early(shifts: Shifts?, spans: [Span], family: Tree, index: Int) -> Bool {
  (child, parent) = with_parent(spans, family, index) else return false
  child.time.start + shift_of(shifts, child) < parent.time.start + shift_of(shifts, parent)
}

pub spec fn is_late(shifts: Shifts?, spans: [Span], family: Tree, index: Int) -> Bool {
  (child, parent) = with_parent(spans, family, index) else return false
  child.kind is :server
    and not child.only_follows
    and (parent.kind is :client or (child.host != parent.host and parent.kind is not :producer))
    and not parent.has_failed
    and not parent.has_bad_end
    and child.time.end + shift_of(shifts, child) > parent.time.end + shift_of(shifts, parent)
}

// Returns a span and its parent, unless it has none or is a copy, since those don't count.
pub spec fn with_parent(spans: [Span], family: Tree, index: Int) -> (Span, Span)? {
  :span(parent) = try family.parents.get(index) else return none
  if family.is_copy.get(index) == true { return none }
  (try spans.get(index), try spans.get(parent))
}

pub spec fn shift_of(shifts: Shifts?, span: Span) -> Int { shifts?.get(span.host) else 0 }
