import ./analysis { Analysis }
import ./demo
import ./samples { eight_services, in_ms, sample }
import ./screens { frame_of, has_words, screen_after, squeezed }
import ./span { Span }

test "the shares and the overview follow the zoom" {
  // The window is from 225 ms to 675 ms.
  screen = screen_after("+")
  expect has_words(screen, "users 270 ms 60.0% 48.9%")
    and has_words(screen, "web 65.0 ms 14.4% 34.4%")
  expect screen.lines()[1] == "▁".repeat(20) + "▄".repeat(40) + "▁".repeat(20)
}

test "shares that don't fit are added together, and not dropped" {
  expect has_words(frame_of(eight_services(), "").text(), "4 others 10 ns 10.0% 10.0%")
}

// Returns the words in each row of the panel of shares, on a screen of 24 rows.
fn panel_rows(spans: [Span], columns: Int) -> List<Text> {
  frame_of(spans, "", (columns, 24))
    .text()
    .lines()[16..22]
    .map(line => { squeezed(line.cut_text("││").1?.trim_suffix("│") else "") })
}

test "a narrow panel of shares leaves out figures, and keeps the names" {
  (columns, heading, figures) = each(
    (80, "service time of view overall", "4.17 s 46.3% 46.3%"),
    (60, "service of view overall", "46.3% 46.3%"),
    (50, "service of view", "46.3%"),
  )
  rows = panel_rows(demo.spans(), columns)
  expect rows[0] == heading and rows.has("postgres {figures}")
  expect not rows.any(row => row.contains("…"))
}

test "at any width, shares have ten columns for a name, and as many whole figures as then fit" {
  spans = in_ms([sample("r", "", 0, 1000), sample("query", "r", 0, 600, "tenletters")])

  // Each begins at the narrowest screen with room for a name and one figure. The dialog is padded.
  (keys, narrowest, padding) = each(("+", 42, 0), ("+s", 23, 1))
  for columns in narrowest..=130 {
    lines = frame_of(spans, keys, (columns, if keys == "+" { 24 } else { 17 })).text().lines()
    at = lines.find_where(line => line.contains("service")) else panic("no heading at {columns}")
    heading = "service" + (lines[at].cut_text("service").1?.cut_text("│").0 else "")
    (titles, figures) = match heading.char_count() - padding {
      ..28 => ("of view", "70.0%")
      28..37 => ("of view overall", "70.0% 60.0%")
      else => ("time of view overall", "350 ms 70.0% 60.0%")
    }

    expect squeezed(heading) == "service {titles}"
    expect has_words(lines[at + 1].replace("│", " │ "), "│ tenletters {figures} │")
  }
}

test "there are no shares outside the request" {
  spans = [sample("r", "", 0, 100), sample("lost", "gone", 500, 600)]
  expect frame_of(spans, "jz").text().contains("None of the path is in view.")
}

test "a request with no length has no shares, in the panel or in the list of all" {
  spans = in_ms([sample("request", "", 5, 5, "web", :server)])
  expect frame_of(spans, "").text().contains("None of the path is in view.")
  expect has_words(frame_of(spans, "s", (64, 17)).text(), "│ service time of view overall │ ╰")
}

test "the list of all shares keeps the services that are out of view" {
  screen = screen_after("bbs")
  expect has_words(screen, "web 288 ms 100.0% 34.4%") and has_words(screen, "users 0 ns 0.0% 48.9%")
}

test "after any keys, the list of all shares has each service once, with its overall share" (
  choices: List<u8>,
) {
  moves = "+-bnphljkGzfc0"
  keys = choices.first_items(8).map(choice => "{Char(moves[Int(choice) % moves.size])}").join("")
  spans = eight_services() + [sample("lost", "gone", 500, 600)]
  timeline = Analysis.of(spans).corrected

  // The screen is too short for the panel of shares, so only the dialog can have them.
  lines = frame_of(spans, keys + "s", (80, 17)).text().lines()
  for share in timeline.shares {
    overall = readable.percent(share.time, timeline.time.length())
    expect lines.count(
      line => line.contains("│ {share.service} ") and line.contains(" {overall} │")
    ) == 1
  }
}
