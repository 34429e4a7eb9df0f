// Finds the request's outline: the spans that keep their rows when the short ones are hidden.
import ./span { Nanos, Span }
import ./tree { Tree }

// A span is short if it lasts less than one part in this many of the request.
const parts_per_request = 100

// Returns whether each span is kept. Those are the failed and the long ones, and their ancestors.
pub fn find(spans: [Span], family: Tree, request_length: Nanos) -> List<Bool> {
  var is_kept = List.filled(spans.size, false)
  for index, span in spans {
    is_short = span.time.length() * parts_per_request < request_length
    if span.has_failed or not is_short { keep_with_ancestors(edit is_kept, family, index) }
  }

  is_kept
}

// It stops at a span that's already kept, so each is visited once, however deep the trace is.
fn keep_with_ancestors(edit is_kept: List<Bool>, family: Tree, span: Size) {
  var next: Size? = span
  while next is some(index) and not is_kept[index] {
    is_kept[index] = true
    next = family.parent_of(index)
  }
}
