// Finds the critical path: for each moment of a request, the one span that was being waited for.
import ./span { Interval, Nanos, Span }
import ./tree { Tree }

// A stretch of time during which the request was waiting for one span's own work.
pub data Piece { span: Size, time: Interval }

// Some tracers record starts in whole milliseconds, so spans may seem to overlap by this much.
const rounding_error: Nanos = 1_000_000

// A span that the walk is inside. The walk leaves it at `floor`, and has yet to visit `waits`.
data Visit { span: Size, floor: Nanos, waits: List<Size> }

// Returns the pieces in order of time. It walks backward from the request's finish, into each child
// that was waited for. Whatever time no such child covers is the span's own.
pub fn find_path(spans: [Span], family: Tree, request: Size) -> List<Piece> {
  claim result.sum(piece => piece.time.end - piece.time.start) == spans[request].time.length()
  claim tiles(result, spans[request].time.start, spans[request].time.end)
  claim every piece in result { is_during_its_span(piece, spans) }
  claim every piece in result { piece.span == request or is_original(family, piece.span) }

  whole = spans[request].time
  var pieces = List<Piece>(), now = whole.end
  var visits: List<Visit> = [
    Visit { span: request, floor: whole.start, waits: awaited_children(spans, family, request) },
  ]

  while now > whole.start {
    invariant whole.start <= now <= whole.end
    invariant pieces.sum(piece => piece.time.end - piece.time.start) == whole.end - now
    invariant tiles_backward(pieces, now, whole.end)
    invariant every piece in pieces { is_during_its_span(piece, spans) }
    invariant every piece in pieces { piece.span == request or is_original(family, piece.span) }
    invariant every visit in visits {
      (visit.span == request or is_original(family, visit.span))
        and every child in visit.waits { is_original(family, child) }
    }

    invariant every visit in visits {
      visit.span < spans.size
        and max(whole.start, spans[visit.span].time.start) <= visit.floor
        and now <= spans[visit.span].time.end
    }

    var visit = visits.pop() else panic("the request's visit lasts until its start")
    child = visit.waits.pop()
    own_start = if child is some(index) {
      max(spans[index].time.end, visit.floor)
    } else {
      visit.floor
    }

    if own_start < now {
      pieces.push(Piece { span: visit.span, time: Interval { start: own_start, end: now } })
      now = own_start
    }

    if child is some(index) and now > visit.floor {
      floor = max(spans[index].time.start, visit.floor)
      visits.push(visit)
      visits.push(Visit { span: index, floor, waits: awaited_children(spans, family, index) })
    }
  }

  pieces.reversed()
}

// Returns the part of a path that's inside `window`, with the pieces at its edges cut to fit.
pub fn within(path: [Piece], window: Interval) -> List<Piece> {
  first = path.partition_point(piece => piece.time.end <= window.start)
  count = path[first..].partition_point(piece => piece.time.start < window.end)
  path[first..first + count].filter_map(piece => {
    Piece { span: piece.span, time: try piece.time.overlap(window) }
  })
}

// Returns the children that held this span up, the earliest first. Going backward from its end,
// each is the finished child whose end is nearest to the moment at which the span resumed.
fn awaited_children(spans: [Span], family: Tree, parent: Size) -> List<Size> {
  claim every child in result { is_original(family, child) }

  var awaited = List<Size>(), resumed = spans[parent].time.end

  // The children that end by `resumed`, and those that end after it. In each, the nearest is last.
  var before = candidates(spans, family, parent), after = List<Size>()
  if may_give_up(spans[parent]) and before.last() is some(child) {
    awaited.push(child)
    resumed = spans[child].time.start
  }

  loop {
    while before.last() is some(child) and spans[child].time.end > resumed {
      after.push(child)
      _ = before.pop()
    }

    // `resumed` only gets earlier, so a child that's unfinished stays so, and is passed just once.
    while after.last() is some(child) and not has_finished_by(spans[child].time, resumed) {
      _ = after.pop()
    }

    child = nearer(spans, before.last(), after.last(), resumed) else return awaited.reversed()
    awaited.push(child)
    resumed = spans[child].time.start
  }
}

// Returns the children that a span could have waited for, by their ends. Of those that end
// together it keeps only the longest, which counts as finished whenever the others do.
fn candidates(spans: [Span], family: Tree, parent: Size) -> List<Size> {
  claim every child in result { is_original(family, child) }

  var children = family.children[parent].filter(child => {
    not family.is_copy[child]
      and can_hold_up(spans[child])
      and spans[child].time.start < spans[parent].time.end
  })

  children.sort_by(child => (spans[child].time.end, spans[child].time.length()))
  children.chunks_by(child => spans[child].time.end).map(tied => tied[tied.size - 1])
}

// Returns the child whose end is nearer to `moment`, or in a tie the one that ends before it.
fn nearer(spans: [Span], before: Size?, after: Size?, moment: Nanos) -> Size? {
  (some(early), some(late)) = (before, after) else return before else after
  if moment - spans[early].time.end <= spans[late].time.end - moment { early } else { late }
}

fn can_hold_up(child: Span) -> Bool { not child.is_background() and child.time.length() > 0 }

// Returns whether a span may have been waiting for a child that outlived it, as at a timeout.
fn may_give_up(parent: Span) -> Bool { parent.kind is :client or parent.has_failed }

// Tracers often end a span just after its caller has gone on, so a little of it may be left.
fn has_finished_by(time: Interval, moment: Nanos) -> Bool {
  left = time.end - moment
  left <= time.length() / 10 or left <= min(rounding_error, time.length() / 2)
}

// The pieces run from `start` to `end`, each beginning just where the one before it ends.
pub spec fn tiles(pieces: [Piece], start: Int, end: Int) -> Bool {
  if pieces.is_empty() { return start == end }
  pieces[0].time.start == start
    and pieces[pieces.size - 1].time.end == end
    and every at in 1..pieces.size { pieces[at - 1].time.end == pieces[at].time.start }
}

spec fn tiles_backward(pieces: [Piece], start: Int, end: Int) -> Bool {
  if pieces.is_empty() { return start == end }
  pieces[0].time.end == end
    and pieces[pieces.size - 1].time.start == start
    and every at in 1..pieces.size { pieces[at - 1].time.start == pieces[at].time.end }
}

pub spec fn is_during_its_span(piece: Piece, spans: [Span]) -> Bool {
  piece.span < spans.size
    and spans[piece.span].time.start
      <= piece.time.start
      < piece.time.end
      <= spans[piece.span].time.end
}

pub spec fn is_original(family: Tree, index: Int) -> Bool { family.is_copy.get(index) == false }
