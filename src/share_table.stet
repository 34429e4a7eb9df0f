// Draws each service's share of the critical path, in its panel or in the list of all shares.
import extra/term_ui as ui
import extra/tui { Style }
import ./app { App }
import ./critical
import ./figures { Figure, PathTime }
import ./palette
import ./readable
import ./shares { Share }

const figure_columns = 9
const min_name_columns = 10

data Line { name: Text, time: PathTime, style: Style }

// Lists the services that are in view, by their time there. It takes at most `max_rows` below its
// heading, by adding the smallest shares together.
pub fn show_in_view(app: App, columns: Int, max_rows: Size) {
  in_view = shares_in_view(app)
  if in_view.is_empty() {
    return ui.text("None of the path is in view.", style: palette.muted)
  }

  overall = Map.of(app.timeline().shares, share => (share.service, share.time))
  times = in_view.map(share => PathTime { in_view: share.time, overall: overall[share.service] })
  listed = if in_view.size <= max_rows { in_view.size } else { max(max_rows - 1, 0) }
  var lines = List.filled_by(listed, at => line_of(app, in_view[at].service, times[at]))
  if listed < in_view.size {
    rest = times[listed..]
    time = PathTime {
      in_view: rest.sum(each => each.in_view),
      overall: rest.sum(each => each.overall),
    }

    lines.push(Line { name: "{rest.size} others", time, style: palette.muted })
  }

  show_lines(app, lines, columns)
}

// Lists every service on the path, even those that are out of view, by its share of the request.
pub fn show_all(app: App, columns: Int) {
  in_view = Map.of(shares_in_view(app), share => (share.service, share.time))
  lines = app.timeline().shares.map(share => {
    time = PathTime { in_view: in_view.get(share.service) else 0, overall: share.time }
    line_of(app, share.service, time)
  })

  show_lines(app, lines, columns)
}

fn shares_in_view(app: App) -> List<Share> {
  timeline = app.timeline()
  shares.by_service(timeline.spans, critical.within(timeline.path, app.viewport.window))
}

fn line_of(app: App, service: Str, time: PathTime) -> Line {
  style = Style { color: palette.color_of(app.analysis.value, service) }
  Line { name: readable.name(service), time, style }
}

// The lines have all of the time that's in view between them.
fn show_lines(app: App, lines: [Line], columns: Int) {
  in_view = lines.sum(line => line.time.in_view)
  whole = PathTime { in_view, overall: app.timeline().time.length() }
  shown = figures_for(columns)
  show_row("service", shown.map(figure => "{figure.title}"), palette.muted)
  for Line { name, time, style } in lines {
    show_row(name, shown.map(figure => figure.text(time, whole)), style)
  }
}

// Returns the figures for a table that's this wide, leaving room for the names.
fn figures_for(columns: Int) -> List<Figure> {
  room = (columns - min_name_columns) / figure_columns
  if room >= 3 { return [:time, :of_view, :overall] }
  if room == 2 { [:of_view, :overall] } else { [:of_view] }
}

fn show_row(name: Str, texts: [Text], style: Style) {
  ui.row(style: style, () => {
    ui.label(name, width: :fill)
    for text in texts { ui.label(text, align: :right, width: :fixed(figure_columns)) }
  })
}
