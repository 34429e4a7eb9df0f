// Flags what's wrong with each span.
import ./clocks
import ./span { Nanos, Span }
import ./tree { Tree }

pub type Problem =
  // It starts this long before its parent.
  | starts_early(Nanos)
  // It ends this long after the call that it answers.
  | ends_late(Nanos)
  | missing_parent
  | circular_parent
  | repeated_id
  | bad_end

// Returns the problems of each span.
pub fn find_all(spans: [Span], family: Tree) -> List<List<Problem>> {
  claim result.size == spans.size
  claim every index in 0..spans.size { flags_truly(result[index], spans, family, index) }

  first_with_id = tree.index_by_id(spans)
  var all = List<List<Problem>>()
  for index, span in spans {
    all.push(find(spans, family, index, is_repeat: first_with_id[span.id] != index))
  }

  all
}

fn find(spans: [Span], family: Tree, index: Size, is_repeat: Bool) -> List<Problem> {
  claim flags_truly(result, spans, family, index)

  child = spans[index]
  var found = List<Problem>()
  match family.parents[index] {
    :span(parent) => {
      early_by = spans[parent].time.start - child.time.start
      late_by = child.time.end - spans[parent].time.end
      if early_by > 0 { found.push(:starts_early(early_by)) }
      if late_by > 0 and clocks.must_end_first(child, spans[parent]) {
        found.push(:ends_late(late_by))
      }
    }
    :missing => found.push(:missing_parent)
    :circular => found.push(:circular_parent)
    :root => {}
  }

  if is_repeat { found.push(:repeated_id) }
  if child.has_bad_end { found.push(:bad_end) }
  found
}

// A span is flagged for contradicting its parent if it does, and only then.
pub spec fn flags_truly(flags: [Problem], spans: [Span], family: Tree, index: Int) -> Bool {
  is_flagged_early = flags.any(flag => flag is :starts_early(_))
  is_flagged_late = flags.any(flag => flag is :ends_late(_))
  child = spans.get(index) else return false
  some(:span(parent_index)) =
    family.parents.get(index) else return not is_flagged_early and not is_flagged_late
  parent = spans.get(parent_index) else return false
  is_answer = child.kind is :server
    and parent.kind is :client
    and not parent.has_failed
    and not parent.has_bad_end
  is_flagged_early == (child.time.start < parent.time.start)
    and is_flagged_late == (is_answer and child.time.end > parent.time.end)
}
