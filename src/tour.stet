// The moves along the critical path: from a piece to the next, or to the longest pieces in turn.
import ./analysis { Analysis }
import ./critical { Piece }
import ./span { Interval, Nanos }
import ./viewport { Viewport }

pub table Direction | sign: Int {
  forward           | 1
  backward          | -1
}

// Which pieces there are to visit, and how far the visit to the longest has got. Only a new tour
// can have other clocks or another focus, so a rank never outlives the pieces that it counts.
pub type Tour {
  pub readonly uses_recorded_clocks: Bool,
  // The operation that's in focus.
  pub readonly focus: Size?,
  // The rank by length of the piece that `visit_longest` last went to.
  longest_rank: Size? = none,
}

pub fn Tour.new(uses_recorded_clocks: Bool, focus: Size?) -> Tour {
  Tour { uses_recorded_clocks, focus }
}

// Makes `visit_longest` start again from the longest piece.
pub fn Tour.restart(edit self) { @longest_rank = none }

// With no focus, every span is in it.
pub fn Tour.is_in_focus(self, analysis: Analysis, span: Size) -> Bool {
  @focus is none or @focus == analysis.operations.of_span[span]
}

// Returns the time of the nearest piece in focus beyond the one under the cursor.
pub fn Tour.next_piece(self, analysis: Analysis, cursor: Nanos, direction: Direction) -> Interval? {
  timeline = analysis.timeline(@uses_recorded_clocks)
  var position = if cursor < timeline.time.start {
    -1
  } else {
    pieces_before(timeline.path, cursor)
  }

  loop {
    position += direction.sign
    piece = try timeline.path.get(position)
    if @is_in_focus(analysis, piece.span) { return piece.time }
  }
}

// Zooms to the longest piece in focus. If the view is still on the piece that it last zoomed to, it
// goes on to a shorter one, or back to a longer one. It returns false if there's no such piece.
pub fn Tour.visit_longest(
  edit self,
  analysis: Analysis,
  edit viewport: Viewport,
  direction: Direction,
) -> Bool {
  path = analysis.timeline(@uses_recorded_clocks).path
  pieces = path.filter(piece => @is_in_focus(analysis, piece.span))
  times = pieces.map(piece => piece.time).sorted_by(time => -time.length())
  rank = match @longest_rank {
    some(last) if viewport.is_fitted_to(times[last]) => last + direction.sign
    else => 0
  }

  viewport.fit(times.get(rank) else return false)
  @longest_rank = rank
  true
}

// Returns the position in the path of the piece at this moment. There's none outside the request.
pub fn piece_at(path: [Piece], moment: Nanos) -> Size? {
  position = pieces_before(path, moment)
  if (try path.get(position)).time.has(moment) { position } else { none }
}

fn pieces_before(path: [Piece], moment: Nanos) -> Size {
  path.partition_point(piece => piece.time.end <= moment)
}
