import ./samples { answered_call, eight_services, in_ms, sample, web_request }
import ./screens { frame_of, has_words, screen_after }

test "the dialogs list the keys, every share and every clock" {
  expect has_words(screen_after("?"), "n p go to its next or previous piece")
  expect has_words(frame_of(eight_services(), "s").text(), "host0 1 ns 1.0% 1.0%")
  clocks = screen_after("o")
  expect has_words(clocks, "auth-1 +245 ms") and has_words(clocks, "db-1 not moved")
}

test "the offsets are listed by size, and equal ones by their hosts' first rows" {
  (start, offsets) = each(
    (110, "web not moved │ │ worker not moved │ │ db not moved"),
    (60, "db +40.0 ms │ │ web not moved │ │ worker not moved"),
  )
  spans = web_request(1000)
    + answered_call("query", "request", ("web", 100, 900), ("db", start, start + 780))
    + [
      sample("publish", "request", 10, 20, "web", :producer),
      sample("job", "publish", 30, 90, "worker", :consumer),
    ]
  expect has_words(frame_of(in_ms(spans), "o", (64, 17)).text(), offsets)
}

test "the list of keys has those for operations" {
  screen = screen_after("?")
  for words in ["t list the operations", "focus on the marked operation", "end the focus"] {
    expect has_words(screen, words)
  }
}

test "the list of keys has x, and still fits a screen of 24 rows" {
  screen = screen_after("?")
  expect has_words(screen, "x hide or show the short spans (under 1%)")
  expect has_words(screen, "move along the critical path")
    and has_words(screen, "flagged, and failed")
}

test "a dialog closes with Esc, q or its own key" {
  expect screen_after(each("?\x1b", "oq", "ss")) == screen_after("")
}

test "a dialog that's too long for the screen scrolls" {
  expect not frame_of(eight_services(), "s", (80, 8)).text().contains("host0 ")
  expect has_words(frame_of(eight_services(), "s\x1b[6~\x1b[6~", (80, 8)).text(), "host0 1 ns")
}
