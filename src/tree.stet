// Works out which span is whose child, and the order of the waterfall's rows. A span is named by
// its index in the list that the tree was made from.
import graph { Graph }
import ./span { Span }

// What a span hangs from. Any case but `span` puts it at the top level.
pub type Parent =
  | span(Size)
  // It names no parent.
  | root
  // It names a parent that isn't in the trace.
  | missing
  // It's its own ancestor, and the loop was cut here.
  | circular

pub data Row { span: Size, depth: Size }

pub data Tree {
  parents: List<Parent>,
  // Each span's children, the earliest first.
  children: List<List<Size>>,
  // Each span comes just before its descendants, and the request comes first.
  rows: List<Row>,
  // Whether each span equals an earlier one, as when an exporter sends a batch again. A copy has a
  // row, but it's no evidence of what the request did.
  is_copy: List<Bool>,
}

pub fn Tree.of(spans: [Span]) -> Tree {
  // Every span has exactly one row, whatever has become of its parent.
  claim every index in 0..spans.size { result.rows.count(row => row.span == index) == 1 }
  claim are_true_parents(result.parents, spans)
  claim are_true_copies(result.is_copy, spans)

  // The request isn't a copy.
  claim if not spans.is_empty() {
    result.rows.size > 0 and not is_exact_copy(spans, result.rows[0].span)
  }

  first_with_id = index_by_id(spans)
  parents = find_parents(spans, first_with_id)
  indexes: List<Size> = List.filled_by(spans.size, index => index)
  by_start = indexes.sorted_by(index => spans[index].time.start)
  var children = List.filled(spans.size, List<Size>())
  for index in by_start {
    if parents[index] is :span(parent) { children[parent].push(index) }
  }

  tops = indexes.sorted_by(index => precedence(spans[index], parents[index], index))

  // A copy is nobody's parent, so no loop is cut there, and it never outranks its original.
  prove every index in 0..spans.size {
    if is_exact_copy(spans, index) { parents[index] is not :circular }
  }

  prove every original in 0..spans.size {
    every index in original + 1..spans.size {
      if spans[original] == spans[index] {
        precedence(spans[original], parents[original], original)
          < precedence(spans[index], parents[index], index)
      }
    }
  }

  prove if not spans.is_empty() { not is_exact_copy(spans, tops[0]) }
  is_copy = find_copies(spans, first_with_id)
  Tree { parents, children, rows: nest_rows(children, tops), is_copy }
}

// The span whose duration is to be explained.
pub fn Tree.request(self) -> Size { @rows[0].span }

pub fn Tree.parent_of(self, index: Size) -> Size? {
  if @parents[index] is :span(parent) { parent } else { none }
}

// The longest root comes first, or if there's no root, the longest span with no known parent. This
// mustn't depend on when spans start, or correcting the clocks could change which is the request.
fn precedence(span: Span, parent: Parent, index: Size) -> (Int, i128, Size) {
  rank = match parent {
    :root => 0
    :missing | :circular => 1
    :span(_) => 2
  }

  (rank, -span.time.length(), index)
}

// If several spans have one id, the first of them gets the children.
pub fn index_by_id(spans: [Span]) -> Map<Text, Size> {
  claim indexes_first_ids(result, spans)

  var indexes = Map<Text, Size>()
  for index, span in spans { _ = indexes.get_or_insert(span.id, index) }
  indexes
}

fn find_copies(spans: [Span], first_with_id: Map<Text, Size>) -> List<Bool> {
  proved require indexes_first_ids(first_with_id, spans)
  claim are_true_copies(result, spans)

  // Few spans repeat an id, so only those are stored.
  var is_copy = List<Bool>(), repeats = Set<Span>()
  for index, span in spans {
    invariant every repeat in repeats { spans[..index].has(repeat) }
    invariant every earlier in 0..index {
      spans[earlier] == spans[first_with_id[spans[earlier].id]] or repeats.has(spans[earlier])
    }

    first = first_with_id[span.id]
    is_copy.push(first != index and (span == spans[first] or not repeats.add(span)))
  }

  is_copy
}

fn find_parents(spans: [Span], first_with_id: Map<Text, Size>) -> List<Parent> {
  proved require indexes_first_ids(first_with_id, spans)
  claim are_true_parents(result, spans)

  var parents = spans.map(span => {
    id = span.parent_id else return Parent.root
    Parent.span(first_with_id.get(id) else return Parent.missing)
  })

  links = Graph.of(parents, (edit edges, parent) => if parent is :span(index) { edges.add(index) })
  for members in links.strongly_connected_components().to_lists() {
    invariant are_true_parents(parents, spans)

    longest = members.min_by(index => (-spans[index].time.length(), index)) else continue
    if is_on_loop(spans, parents, longest, members.size) { parents[longest] = :circular }
  }

  parents
}

// Returns whether following parents leads back to `index` in at most `max_steps`. The graph library
// can say that too, but its answer isn't proved, and a span that's cut escapes its parent's checks.
fn is_on_loop(spans: [Span], parents: [Parent], index: Size, max_steps: Size) -> Bool {
  proved require are_true_parents(parents, spans)
  claim if result { is_own_ancestor(spans, index) }

  var reached = index
  for steps in 0..max_steps {
    :span(parent) = parents[reached] else return false
    prove named_ancestor(spans, index, steps + 1) == parent
    if parent == index { return true }
    reached = parent
  }

  false
}

// Lists each of `tops` that has no row yet, followed by its descendants. It keeps its own stack,
// since a trace can be nested to any depth.
fn nest_rows(children: [List<Size>], tops: [Size]) -> List<Row> {
  claim every top in tops { result.count(row => row.span == top) == 1 }
  claim if not tops.is_empty() { result.size > 0 and result[0].span == tops[0] }

  var rows = List<Row>(), has_row = List.filled(children.size, false)
  for done, top in tops {
    invariant marks_rows(has_row, rows)

    var pending: List<Row> = [Row { span: top, depth: 0 }]
    while pending.pop() is some(row) {
      invariant (top < has_row.size and has_row[top]) or pending == [Row { span: top, depth: 0 }]
      invariant if rows.is_empty() {
        done == 0 and pending == [Row { span: top, depth: 0 }]
      } else {
        rows[0].span == tops[0]
      }

      if has_row[row.span] { continue }
      has_row[row.span] = true
      rows.push(row)
      for child in reverse children[row.span] {
        pending.push(Row { span: child, depth: row.depth + 1 })
      }
    }
  }

  rows
}

spec fn marks_rows(has_row: [Bool], rows: [Row]) -> Bool {
  every index in 0..has_row.size {
    rows.count(row => row.span == index) == if has_row[index] { 1 } else { 0 }
  }
}

// Each span hangs from the parent that it names, unless there's no such span or it's on a loop.
pub spec fn are_true_parents(parents: [Parent], spans: [Span]) -> Bool {
  parents.size == spans.size and every index in 0..spans.size {
    match parents[index] {
      :span(parent) => named_parent(spans, index) == parent
      :root => spans[index].parent_id is none
      :missing => spans[index].parent_id is some(id) and every other in spans { other.id != id }
      :circular => is_own_ancestor(spans, index)
    }
  }
}

// Returns the first span in the file that has the id which this one gives as its parent's.
pub spec fn named_parent(spans: [Span], index: Int) -> Int? {
  id = try (try spans.get(index)).parent_id
  spans.find_where(other => other.id == id)
}

spec fn named_ancestor(spans: [Span], index: Int, generations: Int) -> Int? {
  claim if generations > 0 and result is not none { named_parent(spans, index) is not none }

  if generations <= 0 { return index }
  named_parent(spans, try named_ancestor(spans, index, generations - 1))
}

pub spec fn is_own_ancestor(spans: [Span], index: Int) -> Bool {
  any generations: Size {
    generations > 0 and named_ancestor(spans, index, generations) == index
  }
}

pub spec fn is_exact_copy(spans: [Span], index: Int) -> Bool {
  0 <= index < spans.size and any earlier in 0..index { spans[earlier] == spans[index] }
}

pub spec fn are_true_copies(is_copy: [Bool], spans: [Span]) -> Bool {
  is_copy.size == spans.size
    and every index in 0..spans.size { is_copy[index] == is_exact_copy(spans, index) }
}

pub spec fn indexes_first_ids(indexes: Map<Text, Size>, spans: [Span]) -> Bool {
  (every span in spans { indexes.has(span.id) }) and every id, first in indexes {
    first < spans.size
      and spans[first].id == id
      and every earlier in 0..first { spans[earlier].id != id }
  }
}
