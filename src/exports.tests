// Writes spans as an exporter would, so that tests can read generated traces from a file.
import json
import ./span { Span }

// Writes the collector's output, with a line for each span.
pub fn as_otlp(spans: [Span]) -> Text { spans.map(span => otlp_line(span)).join("\n") }

fn otlp_line(span: Span) -> Text {
  written = json.object()
    .text("traceId", span.trace_id)
    .text("spanId", span.id)
    .opt_text("parentSpanId", span.parent_id)
    .text("name", span.name)
    .text("kind", "SPAN_KIND_" + span.kind.name.upper_ascii())
    .object("status", json.object().int("code", if span.has_failed { 2 } else { 0 }))
    .text("startTimeUnixNano", "{span.time.start}")
    .text("endTimeUnixNano", "{span.time.end}")
  attributes = [attribute("service.name", span.service), attribute("host.name", span.host)]
  group = json
    .object()
    .object("resource", json.object().raw_list("attributes", attributes))
    .raw_list("scopeSpans", [json.object().raw_list("spans", [written.finish()]).finish()])
  json.object().raw_list("resourceSpans", [group.finish()]).finish()
}

fn attribute(key: Str, value: Str) -> Text {
  json.object().text("key", key).object("value", json.object().text("stringValue", value)).finish()
}

// Writes Jaeger's download. The times have to be whole microseconds.
pub fn as_jaeger(spans: [Span]) -> Text {
  var processes = json.object(), written = List<Text>()
  for index, span in spans {
    process =
      json.object().text("serviceName", span.service).raw_list("tags", [tag("hostname", span.host)])
    processes = processes.object("p{index}", process)
    written.push(jaeger_span(span, "p{index}"))
  }

  whole = json.object().object("processes", processes).raw_list("spans", written)
  json.object().raw_list("data", [whole.finish()]).finish()
}

fn jaeger_span(span: Span, process_id: Str) -> Text {
  var references = List<Text>()
  if span.parent_id is some(id) {
    reference = json.object().text("traceID", span.trace_id).text("spanID", id)
    references.push(
      reference.text("refType", if span.only_follows { "FOLLOWS_FROM" } else { "CHILD_OF" })
        .finish()
    )
  }

  json.object()
    .text("traceID", span.trace_id)
    .text("spanID", span.id)
    .raw_list("references", references)
    .text("operationName", span.name)
    .text("processID", process_id)
    .int("startTime", Int(span.time.start / 1000))
    .int("duration", Int(span.time.length() / 1000))
    .raw_list("tags", [tag("span.kind", span.kind.name), tag("error", "{span.has_failed}")])
    .finish()
}

fn tag(key: Str, value: Str) -> Text {
  json.object().text("key", key).text("value", value).finish()
}
