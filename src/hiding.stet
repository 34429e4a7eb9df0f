// Works out which rows are visible. A row can be hidden by a focus, by a fold, for being off the
// path or for being short. The request's row never is.
import ./analysis { Timeline }
import ./operations { Catalog }
import ./tree { Row }

// What the user has asked to hide, apart from a focus.
pub data Hiding {
  // The spans whose descendants are hidden.
  folded: Set<Size> = Set(),
  shows_only_path: Bool = false,
  shows_only_long: Bool = false,
}

// `in_focus` is what `rows_in_focus` gives.
pub fn Hiding.visible_rows(self, in_focus: [Row], timeline: Timeline) -> List<Row> {
  // Nothing is hidden unless the user has asked for that.
  claim if @hides_none(in_focus, timeline) { result == in_focus }

  // Of the rows that are in focus and not folded away, just those that were asked for are left.
  claim every row in outside_folds(in_focus, @folded) {
    result.has(row)
      == ((not @shows_only_path or is_request_or_on_path(timeline, row.span))
        and (not @shows_only_long or timeline.counts_as_long[row.span]))
  }

  var rows = outside_folds(in_focus, @folded)
  if @shows_only_path {
    rows.retain(row => is_request_or_on_path(timeline, row.span))
  }

  if @shows_only_long { rows.retain(row => timeline.counts_as_long[row.span]) }
  rows
}

// A request with no length has no path, but keeps its row.
fn is_request_or_on_path(timeline: Timeline, span: Size) -> Bool {
  timeline.is_on_path(span) or span == timeline.family.request()
}

// Returns the rows of the request, of the focused operation's spans and of their ancestors. With no
// focus, that's every row.
pub fn rows_in_focus(focus: Size?, catalog: Catalog, all: [Row]) -> List<Row> {
  claim every span, its_operation in catalog.of_span {
    if focus == its_operation {
      result.count(row => row.span == span) == all.count(row => row.span == span)
    }
  }

  operation = focus else return all
  var rows = List<Row>()
  for position, row in reverse all {
    // A span's parent is the nearest row above it that's less deep.
    is_ancestor = rows.last() is some(below) and row.depth < below.depth
    if position == 0 or is_ancestor or catalog.of_span[row.span] == operation { rows.push(row) }
  }

  rows.reversed()
}

fn outside_folds(all: [Row], folded: Set<Size>) -> List<Row> {
  claim if folds_hide_none(folded, all) { result == all }

  var rows = List<Row>(), fold_depth: Size? = none
  for position, row in all {
    invariant if folds_hide_none(folded, all) {
      rows == all[..position]
        and if fold_depth is some(depth) and position < all.size { all[position].depth <= depth }
    }

    if fold_depth is some(depth) and row.depth > depth { continue }
    fold_depth = if folded.has(row.span) { row.depth } else { none }
    rows.push(row)
  }

  rows
}

pub fn Hiding.toggle_fold(edit self, span: Size) {
  if @folded.has(span) { _ = @folded.swap_remove(span) } else { @folded.add(span) }
}

// Undoes just what hides this span.
pub fn Hiding.reveal_span(edit self, span: Size, timeline: Timeline) {
  if not timeline.is_on_path(span) { @shows_only_path = false }
  if not timeline.counts_as_long[span] { @shows_only_long = false }
  var inner = span
  while timeline.family.parent_of(inner) is some(parent) {
    _ = @folded.swap_remove(parent)
    inner = parent
  }
}

// Undoes whatever hides one of a focus's rows. It stops showing only the path in any case.
pub fn Hiding.reveal_focus(edit self, in_focus: [Row], timeline: Timeline) {
  claim @hides_none(in_focus, timeline)

  @shows_only_path = false
  if in_focus.any(row => not timeline.counts_as_long[row.span]) { @shows_only_long = false }
  open_folds_over(edit @folded, in_focus)
}

// Opens just the folds that would hide one of these rows.
fn open_folds_over(edit folded: Set<Size>, rows: [Row]) {
  claim folds_hide_none(folded, rows)

  for below in 1..rows.size {
    if rows[below].depth > rows[below - 1].depth { _ = folded.swap_remove(rows[below - 1].span) }
  }
}

pub spec fn Hiding.hides_none(self, rows: [Row], timeline: Timeline) -> Bool {
  folds_hide_none(@folded, rows)
    and not @shows_only_path
    and (not @shows_only_long
      or every row in rows { timeline.counts_as_long.get(row.span) == true })
}

// No folded row has a descendant among these rows.
spec fn folds_hide_none(folded: Set<Size>, rows: [Row]) -> Bool {
  every below in 1..rows.size {
    if rows[below].depth > rows[below - 1].depth { not folded.has(rows[below - 1].span) }
  }
}
