import ./demo
import ./samples { Flaw, Sketch, cart, eight_services, in_ms, sample, scaled, with_operations }
import ./screens { frame_of, has_words, list_rows, render, viewer_of }
import ./span { Span }

fn marked_row(frame: tui.Frame) -> Text {
  marked = list_rows(frame).filter(row => has_words(ui.highlighted_text(frame), row))
  [only] = marked else panic("there isn't one mark in {frame.text()}")
  only
}

test "t lists the operations, with the first one marked" {
  frame = frame_of(cart(), "t")
  expect list_rows(frame) == [
    "operation time of view overall calls",
    "db SELECT item * 350 ms 35.0% 35.0% 3/4",
    "web GET /cart 350 ms 35.0% 35.0% 1/1",
    "bank charge 300 ms 30.0% 30.0% 1/1",
    "cache GET * 0 ns 0.0% 0.0% 0/1",
  ]
  expect marked_row(frame) == list_rows(frame)[1]
}

test "the list follows the zoom" {
  expect list_rows(frame_of(cart(), each("jjzt", "ttjjzt")))[1..] == [
    "db SELECT item * 165 ms 91.7% 35.0% 2/4",
    "web GET /cart 15.0 ms 8.3% 35.0% 1/1",
    "bank charge 0 ns 0.0% 30.0% 0/1",
    "cache GET * 0 ns 0.0% 0.0% 0/1",
  ]
}

test "the list has no share of a view or a request that has no time" {
  lost = sample("lost", "gone", 500, 600)
  expect list_rows(frame_of([sample("r", "", 0, 9), lost], "jzt"))[1] == "a r 0 ns - 100.0% 0/1"
  expect list_rows(frame_of([sample("r", "", 5, 5)], "t"))[1] == "a r 0 ns - - 0/1"
}

test "the list closes with Esc, t or q, and the keys typed in it change nothing" {
  keys = "jjz" + "tjG +cxr0nbzf?" + each("\x1b", "t", "q")
  expect frame_of(cart(), keys).text() == frame_of(cart(), "jjz").text()
  expect marked_row(frame_of(cart(), "tGtt")).starts_with("db ")
}

test "the demo's list begins with its loop of queries" {
  rows = list_rows(frame_of(demo.spans(), "t", (100, 60)))
  expect rows[1] == "postgres SELECT item 3.77 s 41.9% 41.9% 400/400"
  expect rows[2] == "bank authorize 2.47 s 27.5% 27.5% 2/2"
  expect rows.has("postgres UPDATE stock #* 0 ns 0.0% 0.0% 0/160")
}

test "the demo's list can be read on a small screen" {
  expect list_rows(frame_of(demo.spans(), "t", (50, 16)))[1].starts_with("postgres SELECT item 4")
  at_end = frame_of(demo.spans(), "t\x1b[F", (50, 16))
  rows = list_rows(at_end)
  expect rows[0] == "operation of view calls" and rows.last() == "suggest rank 0.0% 0/1"
  expect marked_row(at_end) == rows.last()
}

test "the keys that select a span move the mark, which stays in sight under the heading" (
  choices: List<u8>,
  height: u8,
) {
  page = 1 + Int(height) % 20
  moves = [
    ("j", 1),
    ("\x1b[B", 1),
    ("k", -1),
    ("\x1b[A", -1),
    ("\x1b[6~", page),
    ("\x1b[5~", -page),
    ("G", 99),
    ("\x1b[F", 99),
    ("g", -99),
    ("\x1b[H", -99),
  ]
  all = list_rows(frame_of(eight_services(), "t"))
  var keys = "t", position = 1
  for choice in choices.first_items(8) {
    (key, rows) = moves[Int(choice) % moves.size]
    keys.add(key)
    position = (position + rows).clamp(1, 8)
  }

  frame = frame_of(eight_services(), keys, (80, page + 3))
  expect list_rows(frame)[0] == all[0] and marked_row(frame) == all[position]
}

test "at any width, the list keeps 20 columns for a name, and as many whole figures as then fit" {
  // Each call takes a second, and the request waits for it.
  (name, count, time) = each(
    ("ping", 2, "2.00 s"),
    ("SELECT name, price FROM items WHERE shop = ? AND stock > ?", 120, "2.00 min"),
  )
  spans = List.filled_by(count, n => Span { ..sample("{n}", "r", n, n + 1, "db"), name })
  var viewer = viewer_of(scaled(spans + [sample("r", "", 0, count)], 1_000_000_000))
  var session = ui.Session.new((80, 8))
  session.send_keys("t")

  (label, calls) = ("db {name}", "{count}/{count}")
  layouts = [
    (30 + max(calls.size, 5), "{time} 100.0% 100.0% {calls}"),
    (20 + max(calls.size, 5), "100.0% 100.0% {calls}"),
    (11 + max(calls.size, 5), "100.0% {calls}"),
    (9, "100.0%"),
  ]
  for columns in 11..=130 {
    session.resize((columns, 8))
    row = list_rows(render(edit session, edit viewer))[1]
    (used, figures) =
      layouts.first_where(layout => columns - 4 - layout.0 >= min(label.size, 20)) else layouts[3]
    room = columns - 4 - used
    expect row.ends_with(figures)
    if room >= 4 { expect row == "{tui.truncate(label, room)} {figures}" }
  }
}

test "the longest time isn't cut, even beside a name that is" {
  spans = in_ms([sample("long ".repeat(30), "", 0, 599_999)])
  expect list_rows(frame_of(spans, "t"))[1].ends_with("… 10.00 min 100.0% 100.0% 1/1")
}

test "Enter focuses on the marked operation, and the bottom line says so" {
  lines = frame_of(cart(), each("t\r", "tj\rt\r")).text().lines()
  expect lines[4..10].map(line => line.first_bytes(22).trim()) == [
    "▾ web GET /cart", "db SELECT item 1", "db SELECT item 2", "db SELECT item 3",
    "db SELECT item 4", "",
  ]
  expect lines[15].contains("Span SELECT item 2 ")
  expect lines[23] == " db SELECT item *  Esc ends the focus"
}

test "in any trace, Enter closes the list and focuses on the operation that the mark was moved to" (
  drawn: List<(Sketch, Flaw)>,
  choice: u8,
) {
  var viewer = viewer_of(with_operations(drawn)), session = ui.Session.new((80, 8))
  app = viewer.app
  listed = totals.by_operation(app.analysis.operations, app.timeline(), app.viewport.window)
  position = Int(choice) % listed.size
  session.send_keys("t" + "j".repeat(position) + "\r")
  _ = render(edit session, edit viewer)
  expect viewer.list is none and viewer.app.tour.focus == listed[position].operation
}

test "a switch of clocks keeps the focus, and changes the list" {
  spans = in_ms([
    sample("GET /", "", 0, 1000, "web"),
    sample("call db", "GET /", 100, 900, "web", :client),
    sample("query", "call db", 50, 750, "db", :server),
  ])
  expect list_rows(frame_of(spans, "t"))[1..].map(row => "{row.cut_text(" ms").0}")
    == ["db query 700", "web GET / 200", "web call db 100"]
  expect list_rows(frame_of(spans, "tG\rrt"))[1..].map(row => "{row.cut_text(" ms").0}")
    == ["db query 650", "web GET / 200", "web call db 150"]
  lines = frame_of(spans, "tG\rr").text().lines()
  expect lines[4].contains("GET /") and lines[5].contains("call db") and lines[6] == ""
}
