// Reads OpenTelemetry's JSON encoding of traces (OTLP/JSON).
import json { Node }
import ./fields { items_if_any, read_id }
import ./span { Interval, Kind, Nanos, Span }

// The lists that hold a resource's spans. The second is the older name of the first.
const scope_lists: List<Text> = ["scopeSpans", "instrumentationLibrarySpans"]

pub fn read_spans(document: Node) -> List<Span> {
  var spans = List<Span>()
  for group in document.at("resourceSpans").items() {
    attributes = read_names(group.at("resource").at("attributes"))
    service = attributes.get("service.name") else "unknown"
    host = fields.host_in(attributes) else service
    count_before = spans.size
    for name in scope_lists {
      for scope in items_if_any(group.at(name)) {
        for node in items_if_any(scope.at("spans")) { spans.push(read_span(node, service, host)) }
      }
    }

    if spans.size == count_before { refuse_other_lists(group) }
  }

  spans
}

// If a resource seems to have no spans, any other list may be holding them under an unknown name.
fn refuse_other_lists(group: Node) {
  for member in group.as_object() else json.no_members {
    is_filled = member.value.as_list() is some(items) and items.count() > 0
    if is_filled and not scope_lists.has(member.name) {
      // A message leaves out the name of a member that wasn't reached by `at`.
      list = group.at(member.name)
      fail list.error("can't be read, since a resource's spans must be under scopeSpans")
    }
  }
}

fn read_span(node: Node, service: Str, host: Str) -> Span {
  start = read_time(node.at("startTimeUnixNano"))
  end_node = node.at("endTimeUnixNano")
  end = if end_node.has_value() { read_time(end_node) } else { none }
  status = node.at("status").at("code")
  Span {
    trace_id: read_id(node.at("traceId")),
    id: read_id(node.at("spanId")),
    parent_id: read_parent_id(node.at("parentSpanId")),
    name: node.at("name").opt_text() else "",
    service,
    host,
    time: Interval { start, end: max(start, end else start) },
    kind: read_kind(node.at("kind")),
    has_failed: status.as_int() == 2 or status.as_text() == "STATUS_CODE_ERROR",
    has_bad_end: not (end is some(time) and time >= start),
  }
}

// Returns the attributes that could be names.
fn read_names(list: Node) -> Map<Text, Text> {
  var names = Map<Text, Text>()
  for attribute in items_if_any(list) {
    (key, value) = (attribute.at("key"), attribute.at("value"))
    text = value.at("stringValue").opt_text()

    // A number without a key is passed over, though a text without one is refused.
    if (text else "").is_empty() and key.as_text() is none { continue }
    name = fields.name_from(text, [value.at("intValue"), value.at("doubleValue")]) else continue
    names[key.text()] = name
  }

  names
}

// A 64-bit number may be written with or without quotes.
fn read_time(node: Node) -> Nanos {
  digits = node.as_text() else return node.u64()
  digits.to_u64() else fail node.error("must be a whole number of nanoseconds")
}

// Exporters write a root's parent as nothing, as an empty text or as zeros.
fn read_parent_id(node: Node) -> Text? {
  id = try node.opt_text()
  if id.trim_chars("0").is_empty() { none } else { span.normal_id(id) }
}

// The standard writes a kind as its number, but some tools write its name.
fn read_kind(node: Node) -> Kind { kind_of(node.as_int(), node.as_text() else "") }

table kind_of(number: Int?, name: Str) -> Kind {
  some(2) | _                    => :server
  some(3) | _                    => :client
  some(4) | _                    => :producer
  some(5) | _                    => :consumer
  _       | "SPAN_KIND_SERVER"   => :server
  _       | "SPAN_KIND_CLIENT"   => :client
  _       | "SPAN_KIND_PRODUCER" => :producer
  _       | "SPAN_KIND_CONSUMER" => :consumer
  _       | _                    => :internal
}
