// Opens an App for tests, acts on it as the keys would, and says in a plain way what it holds.
import ./analysis { Analysis }
import ./app { App }
import ./samples { Flaw, Sketch, sample, with_operations, with_short_spans }
import ./span { Span }
import ./totals
import ./tour { Direction }

pub fn open(spans: [Span]) -> App { App.new(Analysis.of(spans), 1) }

pub fn open_drawn(drawn: [(Sketch, Flaw)], has_many_short: Bool) -> App {
  open(if has_many_short { with_short_spans(drawn) } else { with_operations(drawn) })
}

// The path is r, a, inner, a, r, b and r. Two spans are off it, and one of those has no parent.
pub fn small_app() -> App {
  open([
    sample("r", "", 0, 1000),
    sample("a", "r", 100, 500),
    sample("inner", "a", 150, 450),
    sample("beside", "r", 110, 200),
    sample("b", "r", 520, 920),
    sample("lost", "gone", -500, -400),
  ])
}

pub fn selected_id(app: App) -> Text { app.timeline().spans[app.selected_span()].id }

pub fn listed_ids(app: App) -> Text {
  app.rows.map(row => app.timeline().spans[row.span].id).join(" ")
}

pub type Action =
  | select(i8)
  | fold
  | only_path
  | only_long
  | clocks
  | flagged(Direction)
  | piece(Direction)
  | focus(u8)
  | end_focus

// Focuses on the operation at this position in the list, counting on from the first after the last.
pub fn focus_on(edit app: App, position: Int) {
  listed = totals.by_operation(app.analysis.operations, app.timeline(), app.viewport.window)
  app.begin_focus(listed[position % listed.size].operation)
}

pub fn perform(edit app: App, action: Action) {
  match action {
    :select(rows) => app.move_selection(rows)
    :fold => app.toggle_fold()
    :only_path => app.toggle_only_path()
    :only_long => app.toggle_only_long()
    :clocks => app.toggle_clocks()
    :flagged(direction) => app.visit_flagged(direction)
    :piece(direction) => app.visit_next_piece(direction)
    :focus(position) => focus_on(edit app, position)
    :end_focus => app.end_focus()
  }
}

pub fn is_call_of(app: App, span: Size, operation: Size) -> Bool {
  app.analysis.operations.of_span[span] == operation
}

pub fn is_above_call_of(app: App, span: Size, operation: Size) -> Bool {
  app.timeline().family.children[span].any(child => {
    is_call_of(app, child, operation) or is_above_call_of(app, child, operation)
  })
}

pub fn is_hidden_by_focus(app: App, span: Size) -> Bool {
  operation = app.tour.focus else return false
  span != app.timeline().family.request()
    and not is_call_of(app, span, operation)
    and not is_above_call_of(app, span, operation)
}
