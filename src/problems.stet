// Flags what's wrong with each span.
import ./clocks
import ./span { Nanos, Span }
import ./tree { Tree }

pub type Problem =
  // It starts this long before its parent.
  | starts_early(Nanos)
  // It ends this long after the call that it answers.
  | ends_late(Nanos)
  | missing_parent
  | circular_parent
  | repeated_id
  | bad_end

// Returns the problems of each span.
pub fn find_all(spans: [Span], family: Tree) -> List<List<Problem>> {
  proved require tree.are_true_parents(family.parents, spans)
  claim result.size == spans.size
  claim every index in 0..spans.size { flags_truly(result[index], spans, family, index) }

  first_with_id = tree.index_by_id(spans)
  var all = List<List<Problem>>()
  for index, span in spans {
    all.push(find(spans, family, index, is_repeat: first_with_id[span.id] != index))
  }

  all
}

fn find(spans: [Span], family: Tree, index: Size, is_repeat: Bool) -> List<Problem> {
  proved require tree.are_true_parents(family.parents, spans), index < spans.size
  proved require is_repeat == repeats_an_id(spans, index)
  claim flags_truly(result, spans, family, index)

  child = spans[index]
  prove (family.parents[index] is :missing)
    == (child.parent_id is not none and tree.named_parent(spans, index) is none)

  var found = List<Problem>()
  match family.parents[index] {
    :span(parent) => {
      early_by = spans[parent].time.start - child.time.start
      late_by = child.time.end - spans[parent].time.end
      if early_by > 0 { found.push(:starts_early(early_by)) }
      if late_by > 0 and clocks.must_end_first(child, spans[parent]) {
        found.push(:ends_late(late_by))
      }
    }
    :missing => found.push(:missing_parent)
    :circular => found.push(:circular_parent)
    :root => {}
  }

  if is_repeat { found.push(:repeated_id) }
  if child.has_bad_end { found.push(:bad_end) }
  found
}

// A span has each flag that's true of it, just once, and no other.
pub spec fn flags_truly(flags: [Problem], spans: [Span], family: Tree, index: Int) -> Bool {
  child = spans.get(index) else return false
  named = tree.named_parent(spans, index)
  is_cut = family.parents.get(index) is some(:circular)
  var early_by = 0, late_by = 0
  if not is_cut and named is some(parent_index) {
    parent = spans[parent_index]
    is_answer = child.kind is :server
      and not child.only_follows
      and (parent.kind is :client or (child.host != parent.host and parent.kind is not :producer))
      and not parent.has_failed
      and not parent.has_bad_end
    early_by = parent.time.start - child.time.start
    late_by = if is_answer { child.time.end - parent.time.end } else { 0 }
  }

  flags.count(flag => flag is :starts_early(_)) == Int(early_by > 0)
    and flags.count(flag => flag is :ends_late(_)) == Int(late_by > 0)
    and (every flag in flags {
      if flag is :starts_early(amount) { amount == early_by }
    })
    and (every flag in flags {
      if flag is :ends_late(amount) { amount == late_by }
    })
    and flags.count_of(:missing_parent) == Int(child.parent_id is not none and named is none)
    and flags.count_of(:circular_parent) == Int(is_cut)
    and flags.count_of(:repeated_id) == Int(repeats_an_id(spans, index))
    and flags.count_of(:bad_end) == Int(child.has_bad_end)
}

spec fn repeats_an_id(spans: [Span], index: Int) -> Bool {
  span = spans.get(index) else return false
  any earlier in 0..index { spans[earlier].id == span.id }
}
