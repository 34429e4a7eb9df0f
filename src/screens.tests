// Draws the screen for tests, in a Session that needs no terminal, and reads it back.
import extra/term_ui as ui
import extra/tui
import ./analysis { Analysis }
import ./app { App }
import ./span { Span }
import ./trace_file
import ./view { Viewer }

const example: [u8] = embed "../examples/login.json"

// The spans of README.md's example.
pub fn login() -> List<Span> { trace_file.read(example, none).spans }

pub fn viewer_of(spans: [Span], trace_count: Size = 1) -> Viewer {
  Viewer { app: App.new(Analysis.of(spans), trace_count) }
}

pub fn render(edit session: ui.Session, edit viewer: Viewer) -> tui.Frame {
  session.render((edit provider) => with ui.View = edit provider { view.show(edit viewer) })
}

pub fn frame_of(spans: [Span], keys: Str, size: (Int, Int) = (80, 24)) -> tui.Frame {
  var viewer = viewer_of(spans), session = ui.Session.new(size)
  session.send_keys(keys)
  render(edit session, edit viewer)
}

// Returns the screen after these keys are typed at the example.
pub fn screen_after(keys: Str) -> Text { frame_of(login(), keys).text() }

// Returns the words of a text, with one space between each two.
pub fn squeezed(text: Str) -> Text { text.words().list().join(" ") }

// Returns the words that a line has in the columns from `start` up to `end`.
pub fn words_between(line: Str, start: Size, end: Size) -> Text {
  squeezed(line.char_list().first_items(end)[start..].map(cell => "{cell}").join(""))
}

// Returns whether the screen has these words together, with any spaces between them.
pub fn has_words(screen: Str, words: Str) -> Bool { squeezed(screen).contains(words) }

// Returns the words in each row of the list of operations, beginning with its heading.
pub fn list_rows(frame: tui.Frame) -> List<Text> {
  lines = frame.text().lines()
  top = lines.find_where(line => line.contains("╭ Oper")) else panic("no list in {frame.text()}")
  (before, after) = lines[top].cut_text("╭ Oper")
  left = before.char_count()
  right = left + "╭ Oper".char_count() + (after?.cut_text("╮").0.char_count() else 0)
  var rows = List<Text>()
  for line in lines[top + 1..] {
    if line.char_list()[left] == '╰' { break }
    rows.push(words_between(line, left + 1, right))
  }

  rows
}

// Returns whether these keys lead to a span with this id and this flag.
pub fn leads_to(spans: [Span], keys: Str, id: Str, flag: Str) -> Bool {
  screen = frame_of(spans, keys).text()
  screen.contains("Span {id} ") and screen.contains("! {flag}")
}
