// Writes a service and a name together, for the waterfall, the list of operations and a focus.
import extra/tui { Run, Style }
import ./analysis { Analysis }
import ./palette
import ./readable

// Returns the columns that a service and a name need to be whole.
pub fn width(service: Str, name: Str) -> Size {
  tui.display_width(readable.name(service)) + tui.display_width(" " + readable.name(name))
}

// Fits a service and a name into `room` columns. A long service mustn't crowd out the name.
pub fn runs(analysis: Analysis, service: Str, name: Str, room: Size, style: Style) -> List<Run> {
  color = if style.reverse { :usual } else { palette.color_of(analysis, service) }
  shown_name = readable.name(name)
  service_room = max(room / 2, room - tui.display_width(shown_name) - 1)
  first = tui.truncate(readable.name(service), service_room)
  second = tui.truncate(" " + shown_name, max(room - tui.display_width(first), 0))
  [Run { text: first, style: Style { ..style, color, dim: false } }, Run { text: second, style }]
}
