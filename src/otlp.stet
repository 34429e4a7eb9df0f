// Reads OpenTelemetry's JSON encoding of traces (OTLP/JSON).
import json { Node }
import ./span { Interval, Kind, Nanos, Span }

// The attributes that can say whose clock timed a span, the best first. Some are only unique
// together with the attributes in `scope`.
table HostName | key: Str              | scope: Str {
  machine      | "host.name"           | ""
  machine_id   | "host.id"             | ""
  node         | "k8s.node.name"       | ""
  pod          | "k8s.pod.name"        | "k8s.namespace.name"
  instance     | "service.instance.id" | "service.namespace service.name"
}

// The lists that hold a resource's spans. The second is the older name of the first.
const scope_lists: List<Text> = ["scopeSpans", "instrumentationLibrarySpans"]

pub fn read_spans(document: Node) -> List<Span> {
  var spans = List<Span>()
  for group in document.at("resourceSpans").items() {
    attributes = read_attributes(group.at("resource").at("attributes"))
    service = attributes.get("service.name") else "unknown"
    host = host_in(attributes) else service
    count_before = spans.size
    for name in scope_lists {
      for scope in items_if_any(group.at(name)) {
        for node in items_if_any(scope.at("spans")) { spans.push(read_span(node, service, host)) }
      }
    }

    if spans.size == count_before { refuse_other_lists(group) }
  }

  spans
}

// If a resource seems to have no spans, any other list may be holding them under an unknown name.
fn refuse_other_lists(group: Node) {
  for member in group.as_object() else json.no_members {
    is_filled = member.value.as_list() is some(items) and items.count() > 0
    if is_filled and not scope_lists.has(member.name) {
      // A message leaves out the name of a member that wasn't reached by `at`.
      list = group.at(member.name)
      fail list.error("can't be read, since a resource's spans must be under scopeSpans")
    }
  }
}

pub fn host_in(attributes: Map<Text, Text>) -> Text? {
  best = try HostName.all.first_where(name => attributes.has(name.key))
  var parts: List<Text> = best.scope.words().filter_map(key => attributes.get(key))
  parts.push(attributes[best.key])
  parts.join("/")
}

fn read_span(node: Node, service: Str, host: Str) -> Span {
  start = read_time(node.at("startTimeUnixNano"))
  end_node = node.at("endTimeUnixNano")
  end = if end_node.has_value() { read_time(end_node) } else { none }
  status = node.at("status").at("code")
  Span {
    trace_id: read_id(node.at("traceId")),
    id: read_id(node.at("spanId")),
    parent_id: read_parent_id(node.at("parentSpanId")),
    name: node.at("name").opt_text() else "",
    service,
    host,
    time: Interval { start, end: max(start, end else start) },
    kind: read_kind(node.at("kind")),
    has_failed: status.as_int() == 2 or status.as_text() == "STATUS_CODE_ERROR",
    has_bad_end: not (end is some(time) and time >= start),
  }
}

// An empty list may be left out, or be null.
pub fn items_if_any(list: Node) -> json.Items {
  if list.has_value() { list.items() } else { json.no_items }
}

// Returns the attributes that could be names, which are texts and whole numbers.
fn read_attributes(list: Node) -> Map<Text, Text> {
  var attributes = Map<Text, Text>()
  for attribute in items_if_any(list) {
    (key, value) = (attribute.at("key"), attribute.at("value"))
    number = whole_number(value.at("intValue")) else whole_number(value.at("doubleValue"))
    if value.at("stringValue").opt_text() is some(text) and not text.is_empty() {
      attributes[key.text()] = text
    } else if number is some(digits) and key.as_text() is some(name) {
      attributes[name] = digits
    }
  }

  attributes
}

// Returns the decimal digits of a whole number of any size, with or without quotes.
pub fn whole_number(node: Node) -> Text? {
  :number(written) | :text(written) = node.value() else return none
  if written.to_int() is some(number) { return "{number}" }
  digits = written.trim_prefix("-")
  if not digits.is_empty() and digits.bytes.all(byte => byte.is_digit()) { return written }
  float = try node.as_float()
  if float == float.floor() { float.to_fixed(0) } else { none }
}

// A 64-bit number may be written with or without quotes.
fn read_time(node: Node) -> Nanos {
  digits = node.as_text() else return node.u64()
  digits.to_u64() else fail node.error("must be a whole number of nanoseconds")
}

pub fn read_id(node: Node) -> Text { span.normal_id(node.text()) }

// Exporters write a root's parent as nothing, as an empty text or as zeros.
fn read_parent_id(node: Node) -> Text? {
  id = try node.opt_text()
  if id.trim_chars("0").is_empty() { none } else { span.normal_id(id) }
}

// The standard writes a kind as its number, but some tools write its name.
fn read_kind(node: Node) -> Kind { kind_of(node.as_int(), node.as_text() else "") }

table kind_of(number: Int?, name: Str) -> Kind {
  some(2) | _                    => :server
  some(3) | _                    => :client
  some(4) | _                    => :producer
  some(5) | _                    => :consumer
  _       | "SPAN_KIND_SERVER"   => :server
  _       | "SPAN_KIND_CLIENT"   => :client
  _       | "SPAN_KIND_PRODUCER" => :producer
  _       | "SPAN_KIND_CONSUMER" => :consumer
  _       | _                    => :internal
}
