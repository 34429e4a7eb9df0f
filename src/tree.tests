import ./samples { Sketch, from_sketches, sample }

// Returns the rows' ids, each after a dot for each level of its depth.
fn listing(spans: [Span]) -> Text {
  Tree.of(spans).rows.map(row => ".".repeat(row.depth) + spans[row.span].id).join(" ")
}

test "children are nested under their parent, the earliest first" {
  spans = [
    sample("late", "root", 5, 6),
    sample("inner", "early", 2, 3),
    sample("root", "", 0, 9),
    sample("early", "root", 1, 4),
  ]
  expect listing(spans) == "root .early ..inner .late"
}

test "a span whose parent is missing is listed after the request, with its children" {
  spans = [sample("lost", "gone", 0, 50), sample("kid", "lost", 1, 2), sample("root", "", 3, 9)]
  expect listing(spans) == "root lost .kid"
  expect Tree.of(spans).parents == [:missing, :span(0), :root]
}

test "the request is the longest root, or else the longest span with a missing parent" {
  expect Tree.of([sample("a", "", 0, 5), sample("b", "", 3, 9)]).request() == 1
  expect Tree.of([sample("a", "x", 0, 5), sample("b", "y", 3, 9)]).request() == 1
}

test "a loop of parents is cut at its longest span" {
  spans = [sample("tail", "a", 0, 99), sample("a", "b", 1, 2), sample("b", "a", 1, 9)]
  expect listing(spans) == "b .a ..tail"
  expect Tree.of(spans).parents[2] == :circular
  expect Tree.of([sample("self", "self", 0, 1)]).parents == [:circular]
}

test "spans that share an id are all listed" {
  spans = [
    sample("a", "", 0, 9),
    sample("b", "a", 1, 5),
    sample("b", "a", 2, 6),
    sample("c", "b", 3, 4),
  ]
  expect listing(spans) == "a .b ..c .b"
}

test "a span is a copy only if it equals an earlier one in every way" {
  first = sample("s", "r", 1, 5)
  other = each(
    Span { ..first, id: "t" },
    Span { ..first, parent_id: none },
    Span { ..first, name: "other" },
    Span { ..first, service: "other" },
    Span { ..first, host: "other" },
    Span { ..first, kind: :client },
    Span { ..first, only_follows: true },
    Span { ..first, has_failed: true },
    sample("s", "r", 2, 5),
    sample("s", "r", 1, 6),
  )
  expect Tree.of([first, other, other, first]).is_copy == [false, false, true, true]
}

test "each span has one row, which is nested under its parent's" (sketches: List<Sketch>) {
  spans = from_sketches(sketches)
  tree = Tree.of(spans)
  expect tree.rows.map(row => row.span).sorted() == List.filled_by(spans.size, index => index)
  for at, row in tree.rows {
    enclosing = tree.rows[..at].last_where(above => above.depth < row.depth)
    expect enclosing?.span == tree.parent_of(row.span)
    if enclosing is some(above) {
      expect above.depth == row.depth - 1 and spans[row.span].parent_id == spans[above.span].id
    }
  }
}

// With so few ids and lengths, most traces have loops, shared ids and ties.
type Id = Int where 0 <= it <= 5
type Length = Int where 0 <= it <= 2

// Returns a span's ancestors by their ids, going round any loop at least once.
fn plain_ancestors(spans: [Span], index: Size) -> List<Size> {
  var found = List<Size>()
  for _ in spans {
    id = spans[found.last() else index].parent_id
    found.push(spans.find_where(other => id == other.id) else break)
  }

  found
}

fn plain_parent(spans: [Span], index: Size) -> Parent {
  if spans[index].parent_id is none { return :root }
  ancestors = plain_ancestors(spans, index)
  parent = ancestors.first() else return :missing
  longest = ancestors.sorted().max_by(other => spans[other].time.length())
  if longest == index { :circular } else { :span(parent) }
}

test "the parents and the request are those that a plain search finds" (
  drawn: List<(Id, Id?, Length)>,
) {
  if drawn.is_empty() { return }
  spans = drawn.map(((id, parent, length)) => {
    sample("{id}", parent.map(other => "{other}") else "", 9 - id, 9 - id + length)
  })

  indexes: List<Size> = List.filled_by(spans.size, index => index)
  parents = indexes.map(index => plain_parent(spans, index))
  roots = indexes.filter(index => parents[index] is :root)
  tops = if roots.is_empty() {
    indexes.filter(index => parents[index] is not :span(_))
  } else {
    roots
  }

  tree = Tree.of(spans)
  expect tree.parents == parents
  expect tree.request() == tops.max_by(index => spans[index].time.length())
}
