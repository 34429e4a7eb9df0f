import ./samples { Sketch, from_sketches, sample }

// Returns the rows' ids, each after a dot for each level of its depth.
fn listing(spans: [Span]) -> Text {
  Tree.of(spans).rows.map(row => ".".repeat(row.depth) + spans[row.span].id).join(" ")
}

test "children are nested under their parent, the earliest first" {
  spans = [
    sample("late", "root", 5, 6),
    sample("inner", "early", 2, 3),
    sample("root", "", 0, 9),
    sample("early", "root", 1, 4),
  ]
  expect listing(spans) == "root .early ..inner .late"
}

test "a span whose parent is missing is listed after the request, with its children" {
  spans = [sample("lost", "gone", 0, 50), sample("kid", "lost", 1, 2), sample("root", "", 3, 9)]
  expect listing(spans) == "root lost .kid"
  expect Tree.of(spans).parents == [:missing, :span(0), :root]
}

test "the request is the longest root, or else the longest span with a missing parent" {
  expect Tree.of([sample("a", "", 0, 5), sample("b", "", 3, 9)]).request() == 1
  expect Tree.of([sample("a", "x", 0, 5), sample("b", "y", 3, 9)]).request() == 1
}

test "a loop of parents is cut at its longest span" {
  spans = [sample("tail", "a", 0, 99), sample("a", "b", 1, 2), sample("b", "a", 1, 9)]
  expect listing(spans) == "b .a ..tail"
  expect Tree.of(spans).parents[2] == :circular
  expect Tree.of([sample("self", "self", 0, 1)]).parents == [:circular]
}

test "spans that share an id are all listed" {
  spans = [
    sample("a", "", 0, 9),
    sample("b", "a", 1, 5),
    sample("b", "a", 2, 6),
    sample("c", "b", 3, 4),
  ]
  expect listing(spans) == "a .b ..c .b"
}

test "a span is a copy only if it equals an earlier one in every way" {
  first = sample("s", "r", 1, 5)
  other = each(
    Span { ..first, id: "t" },
    Span { ..first, parent_id: none },
    Span { ..first, name: "other" },
    Span { ..first, service: "other" },
    Span { ..first, host: "other" },
    Span { ..first, kind: :client },
    Span { ..first, has_failed: true },
    sample("s", "r", 2, 5),
    sample("s", "r", 1, 6),
  )
  expect Tree.of([first, other, other, first]).is_copy == [false, false, true, true]
}

test "each span has one row, which is nested under its parent's" (sketches: List<Sketch>) {
  spans = from_sketches(sketches)
  tree = Tree.of(spans)
  expect tree.rows.map(row => row.span).sorted() == List.filled_by(spans.size, index => index)
  for at, row in tree.rows {
    enclosing = tree.rows[..at].last_where(above => above.depth < row.depth)
    expect enclosing?.span == tree.parent_of(row.span)
    if enclosing is some(above) {
      expect above.depth == row.depth - 1 and spans[row.span].parent_id == spans[above.span].id
    }
  }
}
