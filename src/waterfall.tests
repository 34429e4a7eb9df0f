import ./analysis { Analysis }
import ./samples { Flaw, Sketch, from_flawed_sketches, sample }
import ./screens { frame_of, screen_after }

type FewSketches = List<(Sketch, Flaw)> where it.size <= 12

test "every span is drawn on a line of its own, with a mark just if it's flagged" (
  drawn: FewSketches,
  uses_recorded_clocks: Bool,
) {
  spans = from_flawed_sketches(drawn)
  opened = Analysis.of(spans)
  timeline = if uses_recorded_clocks { opened.recorded } else { opened.corrected }
  lines = frame_of(spans, if uses_recorded_clocks { "r" } else { "" }, (120, 32)).text().lines()
  expect lines[0].contains(" {timeline.problems.count(found => not found.is_empty())} flagged")
  for at, row in timeline.family.rows {
    (line, span) = (lines[4 + at], spans[row.span])
    expect line.contains(" {span.service} {span.name} ")
    expect line.starts_with("!") != timeline.problems[row.span].is_empty()
  }
}

test "a span that's out of sight has an arrow toward it" {
  lines = screen_after("+++").lines()
  expect lines.any(line => line.contains("load banner") and line.contains("‹"))
  expect lines.any(line => line.contains("render") and line.ends_with("›"))
}

test "a span that's far shorter than a column still has a bar" {
  spans = [sample("r", "", 0, 1_000_000), sample("blip", "r", 500, 501), sample("mark", "r", 9, 9)]
  lines = frame_of(spans, "").text().lines()
  expect lines.any(line => line.contains("blip") and line.count("█") == 1)
  expect lines.any(line => line.contains("mark") and line.count("┄") == 1)
}
