import ./exports { as_jaeger, as_otlp }
import ./samples { in_ms, sample, web_request }
import ./screens { frame_of, render, screen_after, viewer_of }
import ./trace_file

test "the top line says which of a file's traces is shown" {
  slow = Span { ..web_request(1000)[0], trace_id: "slow" }
  quick = Span { ..web_request(200)[0], trace_id: "quick" }
  (asked, length, id) = each((none, "1.00 s", "slow"), (some("quick"), "200 ms", "quick"))
  chosen = trace_file.read(as_otlp(in_ms([slow, quick])), asked)
  var viewer = viewer_of(chosen.spans, chosen.trace_count)
  var session = ui.Session.new((120, 24))
  line = render(edit session, edit viewer).text().lines()[0]
  expect line.starts_with(" {length} · 1 span ") and line.ends_with("1 of 2 traces · trace {id}")
}

test "the selected span's flags are explained" {
  expect screen_after("f").contains("! Missing parent 0000000000000063")
  expect screen_after("rf").contains("! Starts 245 ms before its parent")
  expect screen_after("rff").contains("! Ends 245 ms after its caller")
  expect screen_after("r").contains("3 flagged · clocks as recorded")
}

test "a damaged span's flags are explained" {
  spans = [
    sample("r", "", 0, 9),
    sample("r", "", 0, 5),
    sample("self", "self", 0, 3),
    Span { ..sample("open", "r", 1, 1), has_bad_end: true },
  ]
  expect frame_of(spans, "f").text().contains("! Has no valid end time")
  expect frame_of(spans, "ff").text().contains("! Has another span's id")
  expect frame_of(spans, "fff").text().contains("! Is its own ancestor")
}

test "the details name a host by its numeric id if its name is empty, in either format" {
  spans = in_ms(web_request(1000))
  contents = each(
    as_otlp(spans).replace(
      `"host.name","value":{"stringValue":"web"}`,
      `"host.name","value":{"stringValue":""}},{"key":"host.id","value":{"intValue":"7"}`,
    ),
    as_jaeger(spans).replace(
      `"hostname","value":"web"`,
      `"host.name","value":""},{"key":"host.id","value":7},{"key":"hostname","value":"old"`,
    ),
  )
  expect frame_of(trace_file.read(contents, none).spans, "").text().contains("│web on 7 ")
}

test "a Jaeger span is shown as failed if its error tag is true, with or without quotes" {
  (value, has_failed) = each(("true", true), (`"true"`, true), ("1", false))
  contents = as_jaeger(in_ms(web_request(1000))).replace(`"false"`, value)
  screen = frame_of(trace_file.read(contents, none).spans, "").text()
  expect screen.contains("✗ web request") == has_failed
  expect screen.contains("request (failed)") == has_failed
}
