// Finds the spans that count as long, which keep their rows when the screen says "long only".
import ./span { Nanos, Span }
import ./tree { Parent, Tree }

// A span is short if it lasts less than one part in this many of the request.
const parts_per_request = 100

// Returns whether each span counts as long. It does if it isn't short, if it failed, or if it has a
// descendant that counts as long.
pub fn find(spans: [Span], family: Tree, request_length: Nanos) -> List<Bool> {
  claim marks_long_truly(result, spans, family.parents, request_length)

  var is_kept = List.filled(spans.size, false)
  for index, span in spans {
    invariant every kept in 0..spans.size {
      if is_kept[kept] {
        matters(spans[kept], request_length) or has_kept_child(is_kept, family.parents, kept)
      }
    }

    is_short = span.time.length() * parts_per_request < request_length
    if span.has_failed or not is_short { keep_with_ancestors(edit is_kept, family, index) }
  }

  is_kept
}

// It stops at a span that's already kept, so each is visited once, however deep the trace is.
fn keep_with_ancestors(edit is_kept: List<Bool>, family: Tree, span: Size) {
  proved require span < is_kept.size, keeps_parents(is_kept, family.parents)
  claim is_kept.size == (old is_kept).size and is_kept[span]
  claim keeps_parents(is_kept, family.parents)
  claim every index in 0..is_kept.size {
    if (old is_kept)[index] {
      is_kept[index]
    } else if is_kept[index] {
      index == span or has_kept_child(is_kept, family.parents, index)
    }
  }

  var next: Size? = span
  while next is some(index) and not is_kept[index] {
    invariant is_kept.size == (old is_kept).size and (is_kept[span] or next == span)

    // Only the next span may still be missing.
    invariant every child in 0..is_kept.size {
      if is_kept[child] and family.parents.get(child) is some(:span(parent)) {
        is_kept.get(parent) == true or next == parent
      }
    }

    invariant every other in 0..is_kept.size {
      if (old is_kept)[other] {
        is_kept[other]
      } else if is_kept[other] or next == other {
        other == span or has_kept_child(is_kept, family.parents, other)
      }
    }

    is_kept[index] = true
    next = family.parent_of(index)
  }
}

// Rule 11 in NOTES.md. And no span is kept but for its own sake or a kept child's.
pub spec fn marks_long_truly(
  is_kept: [Bool],
  spans: [Span],
  parents: [Parent],
  request_length: Int,
) -> Bool {
  is_kept.size == spans.size and keeps_parents(is_kept, parents) and every index in 0..spans.size {
    is_kept[index]
      == (matters(spans[index], request_length) or has_kept_child(is_kept, parents, index))
  }
}

spec fn matters(span: Span, request_length: Int) -> Bool {
  span.has_failed or 100 * (span.time.end - span.time.start) >= request_length
}

spec fn keeps_parents(is_kept: [Bool], parents: [Parent]) -> Bool {
  every child in 0..is_kept.size {
    if is_kept[child] and parents.get(child) is some(:span(parent)) { is_kept.get(parent) == true }
  }
}

spec fn has_kept_child(is_kept: [Bool], parents: [Parent], index: Int) -> Bool {
  any child in 0..is_kept.size {
    is_kept[child] and parents.get(child) is some(:span(parent)) and parent == index
  }
}
