// Sums up what the viewer makes of a trace, for tests whose times are whole milliseconds.
import ./analysis { Analysis }
import ./span { Span }

// Returns the clocks that move, how many spans are flagged, and the shares.
pub fn verdict_on(spans: [Span]) -> Text {
  analysis = Analysis.of(spans)
  (shifts, corrected) = (analysis.shifts, analysis.corrected)
  moves = shifts.filter((_, shift) => shift != 0).map((host, shift) => "{host} {as_ms(shift)}")
  flagged = corrected.problems.count(found => not found.is_empty())
  shares = corrected.shares.map(share => "{share.service} {as_ms(share.time)}")
  "moves [{moves.sorted().join(", ")}], flags {flagged}, shares [{shares.join(", ")}]"
}

fn as_ms(time: span.Nanos) -> span.Nanos {
  expect time % 1_000_000 == 0
  time / 1_000_000
}
