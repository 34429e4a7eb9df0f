import ./analysis { Analysis }
import ./demo
import ./samples {
  Flaw, Sketch, cart, eight_services, from_flawed_sketches, from_sketches, in_ms, local_span, page,
  sample, scaled, web_request, with_operations,
}
import ./screens {
  frame_of, has_words, list_rows, login, render, screen_after, viewer_of, words_between,
}
import ./span { Span }
import ./totals

fn selection_after(keys: Str) -> Text {
  highlighted = ui.highlighted_text(frame_of(login(), keys))
  highlighted.lines().last() else ""
}

test "the example's whole screen" {
  expect screen_after("jj").lines() == [
    " 900 ms · 8 spans · 1 flagged · 1 clock corrected · trace 5b8efff798038103d269b…",
    "▄▄▄▄▄▄▄▄▄▄▄▄▄▄▄▄▄▄▄▄▄▄▄▄▄▄▄▄▄▄▄▄▄▄▄▄▄▄▄▄▄▄▄▄▄▄▄▄▄▄▄▄▄▄▄▄▄▄▄▄▄▄▄▄▄▄▄▄▄▄▄▄▄▄▄▄▄▄▄▄",
    " At 450 ms, showing 900 ms           ▏0 ms    ▏200 ms     ▼      ▏600 ms",
    " Path piece 4/9: 440 ms              ████users█████████████████████web██████████",
    " ▾ web POST /login            900 ms █━━━━━━━━━━━━━━━━━━━━━━━━━━━━━█━━━━━━━━━━━█",
    "  ▾ web call auth             600 ms ━━━━━━━━━━━━━━━━━━━━━━━━━━━━━█",
    "   ▾ auth verify password     590 ms ██━━━━━━━━━━━━━━━━━━━━━━██████",
    "    ▾ auth call users         450 ms   █━━━━━━━━━━━━━━━━━━━━━",
    "       users SELECT user      440 ms   ██████████████████████",
    "    web load banner           170 ms  ┄┄┄┄┄┄┄┄┄           │",
    "    web render                240 ms                      │        █████████████",
    "!  audit record login        60.0 ms                      │           ┄┄┄┄",
    "",
    "",
    "",
    "╭ Span 0000000000000003 ───────────────╮╭ Shares of the critical path ─────────╮",
    "│verify password                       ││service         time  of view  overall│",
    "│auth on auth-1, moved +245 ms         ││users         440 ms    48.9%    48.9%│",
    "│Lasts 590 ms from 20.00 ms            ││web           310 ms    34.4%    34.4%│",
    "│On the path for 590 ms (65.6%)        ││auth          150 ms    16.7%    16.7%│",
    "│Its own work: 140 ms (15.6%)          ││                                      │",
    "│                                      ││                                      │",
    "╰──────────────────────────────────────╯╰──────────────────────────────────────╯",
    " ? keys  ←→ move  b biggest  t totals  +- zoom  0 all  c path  f flags  q quit",
  ]
}

test "both panels are shown on 18 rows, and neither on 17" {
  (rows, has_panels) = each((18, true), (17, false))
  screen = frame_of(in_ms(web_request(1000)), "", (120, rows)).text()
  expect screen.contains("Span request ") == has_panels
  expect screen.contains("Shares of the critical path") == has_panels
}

type FewSketches = List<(Sketch, Flaw)> where it.size <= 12

test "every span is drawn on a line of its own, with a mark just if it's flagged" (
  drawn: FewSketches,
  uses_recorded_clocks: Bool,
) {
  spans = from_flawed_sketches(drawn)
  opened = Analysis.of(spans)
  timeline = if uses_recorded_clocks { opened.recorded } else { opened.corrected }
  lines = frame_of(spans, if uses_recorded_clocks { "r" } else { "" }, (120, 32)).text().lines()
  expect lines[0].contains(" {timeline.problems.count(found => not found.is_empty())} flagged")
  for at, row in timeline.family.rows {
    (line, span) = (lines[4 + at], spans[row.span])
    expect line.contains(" {span.service} {span.name} ")
    expect line.starts_with("!") != timeline.problems[row.span].is_empty()
  }
}

test "t lists the operations, with the first one marked" {
  frame = frame_of(cart(), "t")
  expect list_rows(frame) == [
    "operation time of view overall calls",
    "db SELECT item * 350 ms 35.0% 35.0% 3/4",
    "web GET /cart 350 ms 35.0% 35.0% 1/1",
    "bank charge 300 ms 30.0% 30.0% 1/1",
    "cache GET * 0 ns 0.0% 0.0% 0/1",
  ]
  expect marked_row(frame) == list_rows(frame)[1]
}

fn marked_row(frame: tui.Frame) -> Text {
  marked = list_rows(frame).filter(row => has_words(ui.highlighted_text(frame), row))
  [only] = marked else panic("there isn't one mark in {frame.text()}")
  only
}

test "the list follows the zoom" {
  expect list_rows(frame_of(cart(), each("jjzt", "ttjjzt")))[1..] == [
    "db SELECT item * 165 ms 91.7% 35.0% 2/4",
    "web GET /cart 15.0 ms 8.3% 35.0% 1/1",
    "bank charge 0 ns 0.0% 30.0% 0/1",
    "cache GET * 0 ns 0.0% 0.0% 0/1",
  ]
}

test "the list has no share of a view or a request that has no time" {
  lost = sample("lost", "gone", 500, 600)
  expect list_rows(frame_of([sample("r", "", 0, 9), lost], "jzt"))[1] == "a r 0 ns - 100.0% 0/1"
  expect list_rows(frame_of([sample("r", "", 5, 5)], "t"))[1] == "a r 0 ns - - 0/1"
}

test "the list closes with Esc, t or q, and the keys typed in it change nothing" {
  keys = "jjz" + "tjG +cxr0nbzf?" + each("\x1b", "t", "q")
  expect frame_of(cart(), keys).text() == frame_of(cart(), "jjz").text()
  expect marked_row(frame_of(cart(), "tGtt")).starts_with("db ")
}

test "the demo's list begins with its loop of queries" {
  rows = list_rows(frame_of(demo.spans(), "t", (100, 60)))
  expect rows[1] == "postgres SELECT item 3.77 s 41.9% 41.9% 400/400"
  expect rows[2] == "bank authorize 2.47 s 27.5% 27.5% 2/2"
  expect rows.has("postgres UPDATE stock #* 0 ns 0.0% 0.0% 0/160")
}

test "the demo's list can be read on a small screen" {
  expect list_rows(frame_of(demo.spans(), "t", (50, 16)))[1].starts_with("postgres SELECT item 4")
  at_end = frame_of(demo.spans(), "t\x1b[F", (50, 16))
  rows = list_rows(at_end)
  expect rows[0] == "operation of view calls" and rows.last() == "suggest rank 0.0% 0/1"
  expect marked_row(at_end) == rows.last()
}

test "the keys that select a span move the mark, which stays in sight under the heading" (
  choices: List<u8>,
  height: u8,
) {
  page = 1 + Int(height) % 20
  moves = [
    ("j", 1),
    ("\x1b[B", 1),
    ("k", -1),
    ("\x1b[A", -1),
    ("\x1b[6~", page),
    ("\x1b[5~", -page),
    ("G", 99),
    ("\x1b[F", 99),
    ("g", -99),
    ("\x1b[H", -99),
  ]
  all = list_rows(frame_of(eight_services(), "t"))
  var keys = "t", position = 1
  for choice in choices.first_items(8) {
    (key, rows) = moves[Int(choice) % moves.size]
    keys.add(key)
    position = (position + rows).clamp(1, 8)
  }

  frame = frame_of(eight_services(), keys, (80, page + 3))
  expect list_rows(frame)[0] == all[0] and marked_row(frame) == all[position]
}

test "at any width, the list keeps 20 columns for a name, and as many whole figures as then fit" {
  // Each call takes a second, and the request waits for it.
  (name, count, time) = each(
    ("ping", 2, "2.00 s"),
    ("SELECT name, price FROM items WHERE shop = ? AND stock > ?", 120, "2.00 min"),
  )
  spans = List.filled_by(count, n => Span { ..sample("{n}", "r", n, n + 1, "db"), name })
  var viewer = viewer_of(scaled(spans + [sample("r", "", 0, count)], 1_000_000_000))
  var session = ui.Session.new((80, 8))
  session.send_keys("t")

  (label, calls) = ("db {name}", "{count}/{count}")
  layouts = [
    (30 + max(calls.size, 5), "{time} 100.0% 100.0% {calls}"),
    (20 + max(calls.size, 5), "100.0% 100.0% {calls}"),
    (11 + max(calls.size, 5), "100.0% {calls}"),
    (9, "100.0%"),
  ]
  for columns in 11..=130 {
    session.resize((columns, 8))
    row = list_rows(render(edit session, edit viewer))[1]
    (used, figures) =
      layouts.first_where(layout => columns - 4 - layout.0 >= min(label.size, 20)) else layouts[3]
    room = columns - 4 - used
    expect row.ends_with(figures)
    if room >= 4 { expect row == "{tui.truncate(label, room)} {figures}" }
  }
}

fn queries_on_two_lines() -> List<Span> {
  [
    local_span("web", "GET /cart", "", 0, 1000),
    local_span("db", "SELECT price\n\tFROM books", "GET /cart", 10, 400),
    local_span("db", "SELECT price\n\tFROM games", "GET /cart", 400, 900),
  ]
}

test "a name with a line feed and a tab is whole, in the waterfall and in the list" {
  keys = each("", "t")
  screen = frame_of(queries_on_two_lines(), keys, (120, 24)).text().lines()
  for table_name in ["books", "games"] {
    expect screen.any(line => {
      line.contains("db SELECT price  FROM {table_name} ") and line.contains("1/1") == (keys == "t")
    })
  }
}

test "on a narrow screen, the list shows that it's cut" {
  rows = list_rows(frame_of(queries_on_two_lines(), "t", (each(40, 45), 24)))
  expect rows[1..3].all(row => row.starts_with("db SELECT price") and row.contains("… "))
}

type Blank = tab | line_feed | carriage_return | space

// Puts `gap` inside every name of a span, a service and a host.
fn with_gaps(spans: [Span], gap: Str) -> List<Span> {
  spans.map(span => Span {
    ..span,
    name: "{span.name}{gap}name",
    service: "{span.service}{gap}s",
    host: "{span.host}{gap}h",
  })
}

test "on every screen, a tab, a line feed or a carriage return in a name is one space" (
  sketches: List<Sketch>,
  blanks: [Blank; 2],
  columns: u8,
) {
  spans = from_sketches(sketches.first_items(4))
  gap = blanks.map(blank => ["\t", "\n", "\r", " "][Int(blank)]).join("")
  size = (160 - Int(columns) % 130, 24)
  for keys in ["", "t", "t\r", "s", "o"] {
    expect frame_of(with_gaps(spans, gap), keys, size).text()
      == frame_of(with_gaps(spans, "  "), keys, size).text()
  }
}

test "names that only look alike are still different operations" {
  spans = [sample("r", "", 0, 9), sample("a b", "r", 0, 4), sample("a\tb", "r", 4, 8)]
  expect list_rows(frame_of(spans, "t")).count(row => row == "a a b 4 ns 44.4% 44.4% 1/1") == 2
}

test "the longest time isn't cut, even beside a name that is" {
  spans = in_ms([sample("long ".repeat(30), "", 0, 599_999)])
  expect list_rows(frame_of(spans, "t"))[1].ends_with("… 10.00 min 100.0% 100.0% 1/1")
}

test "a very long path isn't drawn behind the list, and comes back as it was" {
  expect frame_of(cart(), "t").text().contains("Path piece")

  calls = List.filled_by(5000, n => sample("{n}", "r", 2 * n + 1, 2 * n + 2))
  spans = calls + [sample("r", "", 0, 10_001)]
  frame = frame_of(spans, "t")
  expect not frame.text().contains("Path piece") and frame.text().lines()[23] == hints
  expect list_rows(frame)[2] == "a * 5.00 µs 50.0% 50.0% 5000/5000"
  expect frame_of(spans, "tt\x1b[6~").text() == frame_of(spans, "\x1b[6~").text()
}

test "Enter focuses on the marked operation, and the bottom line says so" {
  lines = frame_of(cart(), each("t\r", "tj\rt\r")).text().lines()
  expect lines[4..10].map(line => line.first_bytes(22).trim()) == [
    "▾ web GET /cart", "db SELECT item 1", "db SELECT item 2", "db SELECT item 3",
    "db SELECT item 4", "",
  ]
  expect lines[15].contains("Span SELECT item 2 ")
  expect lines[23] == " db SELECT item *  Esc ends the focus"
}

test "in any trace, Enter closes the list and focuses on the operation that the mark was moved to" (
  drawn: List<(Sketch, Flaw)>,
  choice: u8,
) {
  var viewer = viewer_of(with_operations(drawn)), session = ui.Session.new((80, 8))
  app = viewer.app
  listed = totals.by_operation(app.analysis.operations, app.timeline(), app.viewport.window)
  position = Int(choice) % listed.size
  session.send_keys("t" + "j".repeat(position) + "\r")
  _ = render(edit session, edit viewer)
  expect viewer.list is none and viewer.app.tour.focus == listed[position].operation
}

test "a long name leaves room to say how the focus ends" {
  spans = [sample(each("long ", "長い", "a\tb").repeat(30), "", 0, 9)]
  line = frame_of(spans, "t\r", (each(50, 61, 80), 16)).text().lines()[15]
  expect line.starts_with(" a ") and has_words(line, "… Esc ends the focus")
}

test "a long service is cut to keep the name whole, in the waterfall, the list and the bottom line" {
  spans = in_ms(web_request(1000) + [sample("GET /", "request", 100, 900, "s".repeat(70))])
  expect frame_of(spans, "").text().lines()[5].contains("s… GET / ")
  expect list_rows(frame_of(spans, "t"))[1].contains("s… GET / ")
  expect frame_of(spans, "t\r").text().lines()[23].ends_with("s… GET /  Esc ends the focus")
}

test "Esc ends the focus, unless it closes a list" {
  focused = frame_of(cart(), "t\r").text()
  expect frame_of(cart(), "t\r" + each("t", "s", "o", "?") + "\x1b").text() == focused
  expect frame_of(cart(), "t\r\x1b").text() == frame_of(cart(), "jj").text()
}

test "a focus leaves the shares as they were" {
  screen = frame_of(cart(), "c tG\r").text()
  expect screen.contains("Span GET 7 ")
  for share in ["db 350 ms", "web 350 ms", "bank 300 ms"] { expect has_words(screen, share) }
}

test "a switch of clocks keeps the focus, and changes the list" {
  spans = in_ms([
    sample("GET /", "", 0, 1000, "web"),
    sample("call db", "GET /", 100, 900, "web", :client),
    sample("query", "call db", 50, 750, "db", :server),
  ])
  expect list_rows(frame_of(spans, "t"))[1..].map(row => "{row.cut_text(" ms").0}")
    == ["db query 700", "web GET / 200", "web call db 100"]
  expect list_rows(frame_of(spans, "tG\rrt"))[1..].map(row => "{row.cut_text(" ms").0}")
    == ["db query 650", "web GET / 200", "web call db 150"]
  lines = frame_of(spans, "tG\rr").text().lines()
  expect lines[4].contains("GET /") and lines[5].contains("call db") and lines[6] == ""
}

test "the arrows select a span, and stop at the ends" {
  expect selection_after(each("", "k", "Gg", "\x1b[6~\x1b[5~")).contains("POST /login")
  expect selection_after(each("jj", "\x1b[B\x1b[B\x1b[B\x1b[A")).contains("verify password")
  expect selection_after(each("G", "Gj", "\x1b[6~")).contains("record login")
}

test "the keys move along the path, and select what was being waited for" {
  expect selection_after(each("l", "\x1b[D", "np", "b", "bbB")).contains("SELECT user")
  expect selection_after(each("n", "llll", "bbb")).contains("verify password")
  expect screen_after("bb").contains("Path piece 8/9: 240 ms")
}

test "b goes on after the cursor has left its piece and come back, unless the view moved" {
  spans = in_ms(
    web_request(1000) + [
      sample("load", "request", 0, 500, "web"),
      sample("query", "request", 500, 800, "web"),
      sample("render", "request", 820, 1000, "web"),
    ]
  )
  (keys, id) = each(("bb", "query"), ("bbnb", "load"), ("bbnpb", "render"), ("bbnnppb", "load"))
  expect frame_of(spans, keys).text().contains("Span {id} ")
}

test "the keys zoom" {
  expect screen_after(each("", "+-", "b0")).contains("showing 900 ms")
  expect screen_after(each("+", "=")).contains("At 450 ms, showing 450 ms")
  expect screen_after(each("Gz", "G\r")).contains("showing 72.0 ms")
}

test "the keys fold, filter and go to flags" {
  expect screen_after("j ").contains("▸ web call auth")
    and not screen_after("j ").contains("SELECT")
  expect screen_after("").contains("load banner") and not screen_after("c").contains("load banner")
  expect selection_after(each("f", "F", "rfff")).contains("record login")
  expect selection_after("rf").contains("verify password")
}

// Returns the words of each span's label, on a screen that has room for 43 of them.
fn labels_after(spans: [Span], keys: Str) -> List<Text> {
  lines = frame_of(spans, keys, (120, 60)).text().lines()[4..47].filter(line => not line.is_blank())
  lines.map(line => words_between(line, 0, 54))
}

fn top_line_after(spans: [Span], keys: Str) -> Text { frame_of(spans, keys).text().lines()[0] }

test "x leaves the long spans at any zoom, and another x brings back the rest" {
  keys = each("x", "xjz")
  expect labels_after(page(), keys) == [
    "▾ web GET /page 1.00 s",
    "db SELECT user 10.0 ms",
    "▾ web render 400 ms",
    "✗ cache SET key 2.00 ms",
    "▾ web publish 4.00 ms",
    "mailer send 80.0 ms",
  ]
  expect top_line_after(page(), keys)
    .contains("8 spans · 0 flagged · 0 clocks corrected · long only")
  expect labels_after(page(), keys + "x").size == 8
  expect not top_line_after(page(), keys + "x").contains("long only")
  expect frame_of(page(), keys).text().lines()[23] == hints
}

test "x selects the ancestor of a span that it hides, with the same cursor and zoom" {
  before = frame_of(page(), "jjjj").text()
  after = frame_of(page(), "jjjj" + each("x", "xx")).text()
  expect before.contains("Span escape ") and after.contains("Span render ")
  expect after.lines()[1..4] == before.lines()[1..4]
}

test "x changes no share and no total" {
  screen = frame_of(page(), "x").text()
  for share in ["web 979 ms", "cache 11.0 ms", "db 10.0 ms"] { expect has_words(screen, share) }
  listed = list_rows(frame_of(page(), "xt"))
  expect listed.has("cache GET key 9.00 ms 0.9% 0.9% 1/1")
  expect listed == list_rows(frame_of(page(), "t"))
}

test "the piece of a span that x hides is still visited, and selects its ancestor" {
  expect frame_of(page(), "").text().contains("At 500 ms")
  screen = frame_of(page(), "xp").text()
  expect screen.contains("Path piece 7/13: 5.00 ms") and screen.contains("Span render ")
  expect labels_after(page(), "xp").size == 6
}

test "c or a fold hides more than x, and stays when x is turned off" {
  expect top_line_after(page(), each("xc", "cx")).contains("path only · long only")
  keys = each("xc", "xGk ")
  rows = labels_after(page(), keys)
  expect rows.size == 5 and rows[4].contains("publish")
  rows_without_x = labels_after(page(), keys + "x")
  expect rows_without_x.size == 7 and rows_without_x[6].contains("publish")
}

test "x leaves 32 of the demo's rows, with either clocks" {
  // As recorded, the database's clock is wrong, so its query is flagged.
  (keys, flag) = each(("x", ""), ("xr", "! "))
  rows = labels_after(demo.spans(), keys)
  expect rows.size == 32 and rows.any(row => row.ends_with("publish order 4.00 ms"))
  expect rows.filter(row => row.contains("SELECT item")) == ["{flag}postgres SELECT item 1.35 s"]
}

test "in the demo, x stays on at the flagged span that it shows, and not at the one it hides" {
  var viewer = viewer_of(demo.spans()), session = ui.Session.new((80, 24))
  for (keys, name, rows) in [("xF", "SMTP send", 32), ("\x1b[Hf", "UPDATE stock #160", 3233)] {
    session.send_keys(keys)
    screen = render(edit session, edit viewer).text()
    app = viewer.app
    expect app.timeline().spans[app.selected_span()].name == name and app.rows.size == rows
    expect screen.contains("long only") == (rows == 32)
  }
}

test "a span that's out of sight has an arrow toward it" {
  lines = screen_after("+++").lines()
  expect lines.any(line => line.contains("load banner") and line.contains("‹"))
  expect lines.any(line => line.contains("render") and line.ends_with("›"))
}

test "a span that's far shorter than a column still has a bar" {
  spans = [sample("r", "", 0, 1_000_000), sample("blip", "r", 500, 501), sample("mark", "r", 9, 9)]
  lines = frame_of(spans, "").text().lines()
  expect lines.any(line => line.contains("blip") and line.count("█") == 1)
  expect lines.any(line => line.contains("mark") and line.count("┄") == 1)
}

test "clocks that are centuries apart can be corrected and shown" {
  last: span.Nanos = u64.max_value()
  at_the_end = span.Interval { start: last - 5, end: last }
  spans = [
    sample("r", "", 0, 9),
    Span { ..sample("far", "r", 0, 0, "b"), time: at_the_end },
    sample("near", "far", 0, 5, "c"),
    Span { ..sample("lost", "gone", 0, 0, "c"), time: at_the_end },
  ]
  screen = frame_of(spans, each("", "r") + each("Gz", "-".repeat(70), "fb", "o")).text()
  expect screen.contains("9 ns · 4 spans · ")
}

test "names from a trace can't send commands to the terminal" {
  screen = frame_of([sample("\x1b[2Jx", "", 0, 9, host: "\x1b]0;y\x07")], "").text()
  expect screen.contains("?[2Jx") and not screen.contains("\x1b") and not screen.contains("\x07")
}

test "any trace can be drawn at any size, after any keys" (
  sketches: List<Sketch>,
  choices: List<u8>,
  columns: u8,
  rows: u8,
) {
  spans = from_sketches(sketches)
  var viewer = viewer_of(spans[min(sketches.size % 2, 1)..])
  var session = ui.Session.new((Int(columns) % 130, Int(rows) % 32))
  _ = render(edit session, edit viewer)
  for choice in choices.first_items(30) {
    events = session.active_events()
    session.send_event(events[Int(choice) % events.size])
    _ = render(edit session, edit viewer)
    expect viewer.app.selected < viewer.app.rows.size
  }
}
