// The layout and the keys. What each part of the screen draws is tested beside its own module.
import ./samples { Sketch, cart, from_sketches, in_ms, sample, web_request }
import ./screens { frame_of, has_words, list_rows, login, render, screen_after, viewer_of }
import ./span { Span }

fn selection_after(keys: Str) -> Text {
  highlighted = ui.highlighted_text(frame_of(login(), keys))
  highlighted.lines().last() else ""
}

test "the example's whole screen" {
  expect screen_after("jj").lines() == [
    " 900 ms · 8 spans · 1 flagged · 1 clock corrected · trace 5b8efff798038103d269b…",
    "▄▄▄▄▄▄▄▄▄▄▄▄▄▄▄▄▄▄▄▄▄▄▄▄▄▄▄▄▄▄▄▄▄▄▄▄▄▄▄▄▄▄▄▄▄▄▄▄▄▄▄▄▄▄▄▄▄▄▄▄▄▄▄▄▄▄▄▄▄▄▄▄▄▄▄▄▄▄▄▄",
    " At 450 ms, showing 900 ms           ▏0 ms    ▏200 ms     ▼      ▏600 ms",
    " Path piece 4/9: 440 ms              ████users█████████████████████web██████████",
    " ▾ web POST /login            900 ms █━━━━━━━━━━━━━━━━━━━━━━━━━━━━━█━━━━━━━━━━━█",
    "  ▾ web call auth             600 ms ━━━━━━━━━━━━━━━━━━━━━━━━━━━━━█",
    "   ▾ auth verify password     590 ms ██━━━━━━━━━━━━━━━━━━━━━━██████",
    "    ▾ auth call users         450 ms   █━━━━━━━━━━━━━━━━━━━━━",
    "       users SELECT user      440 ms   ██████████████████████",
    "    web load banner           170 ms  ┄┄┄┄┄┄┄┄┄           │",
    "    web render                240 ms                      │        █████████████",
    "!  audit record login        60.0 ms                      │           ┄┄┄┄",
    "",
    "",
    "",
    "╭ Span 0000000000000003 ───────────────╮╭ Shares of the critical path ─────────╮",
    "│verify password                       ││service         time  of view  overall│",
    "│auth on auth-1, moved +245 ms         ││users         440 ms    48.9%    48.9%│",
    "│Lasts 590 ms from 20.00 ms            ││web           310 ms    34.4%    34.4%│",
    "│On the path for 590 ms (65.6%)        ││auth          150 ms    16.7%    16.7%│",
    "│Its own work: 140 ms (15.6%)          ││                                      │",
    "│                                      ││                                      │",
    "╰──────────────────────────────────────╯╰──────────────────────────────────────╯",
    " ? keys  ←→ move  b biggest  t totals  +- zoom  0 all  c path  f flags  q quit",
  ]
}

const readme: [u8] = embed "../README.md"

test "README.md's picture is the screen that its example opens with" {
  expect readme.contains("```\n" + screen_after("").trim_end() + "\n```")
}

test "both panels are shown on 18 rows, and neither on 17" {
  (rows, has_panels) = each((18, true), (17, false))
  screen = frame_of(in_ms(web_request(1000)), "", (120, rows)).text()
  expect screen.contains("Span request ") == has_panels
  expect screen.contains("Shares of the critical path") == has_panels
}

test "a very long path isn't drawn behind the list, and comes back as it was" {
  expect frame_of(cart(), "t").text().contains("Path piece")

  calls = List.filled_by(5000, n => sample("{n}", "r", 2 * n + 1, 2 * n + 2))
  spans = calls + [sample("r", "", 0, 10_001)]
  frame = frame_of(spans, "t")
  expect not frame.text().contains("Path piece") and frame.text().lines()[23] == hints
  expect list_rows(frame)[2] == "a * 5.00 µs 50.0% 50.0% 5000/5000"
  expect frame_of(spans, "tt\x1b[6~").text() == frame_of(spans, "\x1b[6~").text()
}

test "Esc ends the focus, unless it closes a list" {
  focused = frame_of(cart(), "t\r").text()
  expect frame_of(cart(), "t\r" + each("t", "s", "o", "?") + "\x1b").text() == focused
  expect frame_of(cart(), "t\r\x1b").text() == frame_of(cart(), "jj").text()
}

test "a focus leaves the shares as they were" {
  screen = frame_of(cart(), "c tG\r").text()
  expect screen.contains("Span GET 7 ")
  for share in ["db 350 ms", "web 350 ms", "bank 300 ms"] { expect has_words(screen, share) }
}

test "the arrows select a span, and stop at the ends" {
  expect selection_after(each("", "k", "Gg", "\x1b[6~\x1b[5~")).contains("POST /login")
  expect selection_after(each("jj", "\x1b[B\x1b[B\x1b[B\x1b[A")).contains("verify password")
  expect selection_after(each("G", "Gj", "\x1b[6~")).contains("record login")
}

test "the keys move along the path, and select what was being waited for" {
  expect selection_after(each("l", "\x1b[D", "np", "b", "bbB")).contains("SELECT user")
  expect selection_after(each("n", "llll", "bbb")).contains("verify password")
  expect screen_after("bb").contains("Path piece 8/9: 240 ms")
}

test "the keys zoom" {
  expect screen_after(each("", "+-", "b0")).contains("showing 900 ms")
  expect screen_after(each("+", "=")).contains("At 450 ms, showing 450 ms")
  expect screen_after(each("Gz", "G\r")).contains("showing 72.0 ms")
}

test "the keys fold, filter and go to flags" {
  expect screen_after("j ").contains("▸ web call auth")
    and not screen_after("j ").contains("SELECT")
  expect screen_after("").contains("load banner") and not screen_after("c").contains("load banner")
  expect selection_after(each("f", "F", "rfff")).contains("record login")
  expect selection_after("rf").contains("verify password")
}

test "clocks that are centuries apart can be corrected and shown" {
  last: span.Nanos = u64.max_value()
  at_the_end = span.Interval { start: last - 5, end: last }
  spans = [
    sample("r", "", 0, 9),
    Span { ..sample("far", "r", 0, 0, "b"), time: at_the_end },
    sample("near", "far", 0, 5, "c"),
    Span { ..sample("lost", "gone", 0, 0, "c"), time: at_the_end },
  ]
  screen = frame_of(spans, each("", "r") + each("Gz", "-".repeat(70), "fb", "o")).text()
  expect screen.contains("9 ns · 4 spans · ")
}

test "any trace can be drawn at any size, after any keys" (
  sketches: List<Sketch>,
  choices: List<u8>,
  columns: u8,
  rows: u8,
) {
  spans = from_sketches(sketches)
  var viewer = viewer_of(spans[min(sketches.size % 2, 1)..])
  var session = ui.Session.new((Int(columns) % 130, Int(rows) % 32))
  _ = render(edit session, edit viewer)
  for choice in choices.first_items(30) {
    events = session.active_events()
    session.send_event(events[Int(choice) % events.size])
    _ = render(edit session, edit viewer)
    expect viewer.app.selected < viewer.app.rows.size
  }
}
