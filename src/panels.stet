// What's said around the waterfall: the top line's summary, and the selected span's details.
import extra/term_ui as ui
import extra/tui { Run, Style }
import ./app { App }
import ./palette
import ./problems { Problem }
import ./readable
import ./span { Nanos, Span }

// The most useful facts come first, since a narrow screen cuts off the end.
pub fn summary(app: App) {
  timeline = app.timeline()
  moved = app.analysis.shifts.count((_, shift) => shift != 0)
  flagged = timeline.problems.count(found => not found.is_empty())
  var facts: List<Run> = [
    Run { text: " " + readable.duration(timeline.time.length()), style: palette.strong },
    Run { text: timeline.spans.size.with_noun("span", "spans") },
    Run { text: "{flagged} flagged", style: if flagged > 0 { palette.warning } else { Style {} } },
    if app.tour.uses_recorded_clocks {
      Run { text: "clocks as recorded", style: palette.warning }
    } else {
      Run { text: moved.with_noun("clock", "clocks") + " corrected" }
    },
  ]

  if app.hiding.shows_only_path { facts.push(Run { text: "path only", style: palette.strong }) }
  if app.hiding.shows_only_long { facts.push(Run { text: "long only", style: palette.strong }) }
  if app.trace_count > 1 { facts.push(Run { text: "1 of {app.trace_count} traces" }) }
  facts.push(Run { text: "trace {timeline.request().trace_id}", style: palette.muted })
  separator = Run { text: " · ", style: palette.muted }
  ui.styled_text(facts.flat_map(fact => List.filled(1, separator) + [fact])[1..], wraps: false)
}

pub fn details(app: App) {
  (timeline, index) = (app.timeline(), app.selected_span())
  span = timeline.spans[index]
  status = if span.has_failed { " (failed)" } else { "" }
  ui.label(readable.name(span.name) + status, style: palette.strong)
  for problem in timeline.problems[index] {
    ui.label("! " + describe(problem, span), style: palette.warning)
  }

  shift = app.analysis.shifts[span.host]
  correction = if shift == 0 or app.tour.uses_recorded_clocks {
    ""
  } else {
    ", moved {readable.shift(shift)}"
  }

  ui.label("{readable.name(span.service)} on {readable.name(span.host)}{correction}")

  (length, since_start) = (span.time.length(), span.time.start - timeline.time.start)
  start = readable.offset(since_start, since_start.abs() / 1000, since_start)
  ui.label("Lasts {readable.duration(length)} from {start}")

  reach = timeline.involvement[index].reach else return ui.label("Not on the critical path")
  ui.label("On the path for {part_of_request(app, reach.length())}")
  ui.label("Its own work: {part_of_request(app, timeline.involvement[index].own_time())}")
}

fn part_of_request(app: App, time: Nanos) -> Text {
  "{readable.duration(time)} ({readable.percent(time, app.timeline().time.length())})"
}

fn describe(problem: Problem, span: Span) -> Text {
  match problem {
    :starts_early(time) => "Starts {readable.duration(time)} before its parent"
    :ends_late(time) => "Ends {readable.duration(time)} after its caller"
    :missing_parent => "Missing parent {span.parent_id else ""}"
    :circular_parent => "Is its own ancestor"
    :repeated_id => "Has another span's id"
    :bad_end => "Has no valid end time"
  }
}
