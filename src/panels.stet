// What's shown around the waterfall: the summary, the services' shares and the selected span.
import extra/term_ui as ui
import extra/tui { Run, Style }
import ./app { App }
import ./critical
import ./palette
import ./problems { Problem }
import ./readable
import ./shares { Share }
import ./span { Nanos, Span }

const number_columns = 9
const min_name_columns = 10

// The figures that a table of shares can have beside each name.
table Figure | title: Str {
  time       | "time"
  of_view    | "of view"
  overall    | "overall"
}

// Returns the figures for a table that's this wide, leaving room for the names.
fn figures_for(columns: Int) -> List<Figure> {
  room = (columns - min_name_columns) / number_columns
  if room >= 3 { return [:time, :of_view, :overall] }
  if room == 2 { [:of_view, :overall] } else { [:of_view] }
}

// The most useful facts come first, since a narrow screen cuts off the end.
pub fn summary(app: App) {
  timeline = app.timeline()
  moved = app.analysis.shifts.count((_, shift) => shift != 0)
  flagged = timeline.problems.count(found => not found.is_empty())
  var facts: List<Run> = [
    Run { text: " " + readable.duration(timeline.time.length()), style: palette.strong },
    Run { text: timeline.spans.size.with_noun("span", "spans") },
    Run { text: "{flagged} flagged", style: if flagged > 0 { palette.warning } else { Style {} } },
    if app.tour.uses_recorded_clocks {
      Run { text: "clocks as recorded", style: palette.warning }
    } else {
      Run { text: moved.with_noun("clock", "clocks") + " corrected" }
    },
  ]

  if app.hiding.shows_only_path { facts.push(Run { text: "path only", style: palette.strong }) }
  if app.hiding.shows_only_long { facts.push(Run { text: "long only", style: palette.strong }) }
  if app.trace_count > 1 { facts.push(Run { text: "1 of {app.trace_count} traces" }) }
  facts.push(Run { text: "trace {timeline.request().trace_id}", style: palette.muted })
  separator = Run { text: " · ", style: palette.muted }
  ui.styled_text(facts.flat_map(fact => List.filled(1, separator) + [fact])[1..], wraps: false)
}

// Lists each service's share of the part of the path that's in view, and of the whole request. It
// takes at most `max_rows` below its heading, by adding the smallest shares together.
pub fn share_table(app: App, columns: Int, max_rows: Size) {
  timeline = app.timeline()
  in_view = shares_in_view(app)
  if in_view.is_empty() {
    return ui.text("None of the path is in view.", style: palette.muted)
  }

  total = in_view.sum(share => share.time)
  overall = Map.of(timeline.shares, share => (share.service, share.time))
  listed = if in_view.size <= max_rows { in_view.size } else { max(max_rows - 1, 0) }
  figures = figures_for(columns)
  share_heading(figures)
  for share in in_view[..listed] {
    style = Style { color: palette.color_of(app.analysis.value, share.service) }
    share_row(app, figures, share, total, overall[share.service], style)
  }

  if listed < in_view.size {
    rest = in_view[listed..]
    others = Share { service: "{rest.size} others", time: rest.sum(share => share.time) }
    share_row(app, figures, others, total, rest.sum(share => overall[share.service]), palette.muted)
  }
}

// Lists every service on the path, even those that are out of view, by its share of the request.
pub fn all_shares(app: App, columns: Int) {
  in_view = Map.of(shares_in_view(app), share => (share.service, share.time))
  total = in_view.values().sum()
  figures = figures_for(columns)
  share_heading(figures)
  for Share { service, time } in app.timeline().shares {
    style = Style { color: palette.color_of(app.analysis.value, service) }
    share = Share { service, time: in_view.get(service) else 0 }
    share_row(app, figures, share, total, time, style)
  }
}

fn shares_in_view(app: App) -> List<Share> {
  timeline = app.timeline()
  shares.by_service(timeline.spans, critical.within(timeline.path, app.viewport.window))
}

fn share_heading(figures: [Figure]) {
  table_row("service", figures.map(figure => "{figure.title}"), palette.muted)
}

fn share_row(
  app: App,
  figures: [Figure],
  share: Share,
  total_in_view: Nanos,
  overall: Nanos,
  style: Style,
) {
  numbers = figures.map(figure => match figure {
    :time => readable.duration(share.time)
    :of_view => readable.share(share.time, total_in_view)
    :overall => readable.percent(overall, app.timeline().time.length())
  })

  table_row(readable.name(share.service), numbers, style)
}

fn table_row(name: Str, numbers: [Text], style: Style) {
  ui.row(style: style, () => {
    ui.label(name, width: :fill)
    for number in numbers {
      ui.label(number, align: :right, width: :fixed(number_columns))
    }
  })
}

pub fn details(app: App) {
  (timeline, index) = (app.timeline(), app.selected_span())
  span = timeline.spans[index]
  status = if span.has_failed { " (failed)" } else { "" }
  ui.label(readable.name(span.name) + status, style: palette.strong)
  for problem in timeline.problems[index] {
    ui.label("! " + describe(problem, span), style: palette.warning)
  }

  shift = app.analysis.shifts[span.host]
  correction = if shift == 0 or app.tour.uses_recorded_clocks {
    ""
  } else {
    ", moved {readable.shift(shift)}"
  }

  ui.label("{readable.name(span.service)} on {readable.name(span.host)}{correction}")

  (length, since_start) = (span.time.length(), span.time.start - timeline.time.start)
  start = readable.offset(since_start, since_start.abs() / 1000, since_start)
  ui.label("Lasts {readable.duration(length)} from {start}")

  reach = timeline.involvement[index].reach else return ui.label("Not on the critical path")
  ui.label("On the path for {part_of_request(app, reach.length())}")
  ui.label("Its own work: {part_of_request(app, timeline.involvement[index].own_time())}")
}

fn part_of_request(app: App, time: Nanos) -> Text {
  "{readable.duration(time)} ({readable.percent(time, app.timeline().time.length())})"
}

fn describe(problem: Problem, span: Span) -> Text {
  match problem {
    :starts_early(time) => "Starts {readable.duration(time)} before its parent"
    :ends_late(time) => "Ends {readable.duration(time)} after its caller"
    :missing_parent => "Missing parent {span.parent_id else ""}"
    :circular_parent => "Is its own ancestor"
    :repeated_id => "Has another span's id"
    :bad_end => "Has no valid end time"
  }
}
