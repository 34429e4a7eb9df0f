// Reads the JSON that Jaeger's API returns, and that its web page offers as a download.
import json { Node }
import ./fields { items_if_any, read_id }
import ./span { Interval, Kind, Nanos, Span }

const nanos_per_microsecond = 1000

data Process { service: Text, host: Text }

// `is_awaited` is false if the span merely follows from its parent.
data Reference { span_id: Text, is_awaited: Bool }

pub fn read_spans(document: Node) -> List<Span> {
  var spans = List<Span>()
  for trace in document.at("data").items() {
    var processes = Map<Text, Process>()
    for member in trace.at("processes").entries() {
      processes[member.name] = read_process(member.value)
    }

    for node in trace.at("spans").items() { spans.push(read_span(node, processes)) }
  }

  spans
}

fn read_process(node: Node) -> Process {
  service = node.at("serviceName").text()
  var tags = read_names(node.at("tags"))

  // Jaeger passes OpenTelemetry's attributes on, except for the service's name. Its own clients
  // have other names for a host.
  tags["service.name"] = service
  address = tags.get("ip").map(ip => as_address(ip))
  host = fields.host_in(tags) else tags.get("hostname") else address else service
  Process { service, host }
}

// Some of Jaeger's clients write an IPv4 address as one number.
fn as_address(ip: Str) -> Text {
  number = ip.to_u64() else return ip
  packed = u32.of(number) else return ip
  packed.be_bytes().map(byte => "{byte}").join(".")
}

fn read_span(node: Node, processes: Map<Text, Process>) -> Span {
  process_id = node.at("processID")
  process = processes.get(process_id.text())
    else fail process_id.error("must name one of the trace's processes")
  trace_id = read_id(node.at("traceID"))
  parent = read_parent(node.at("references"), trace_id)
  tags = read_texts(node.at("tags"))
  start = Nanos(node.at("startTime").int(min: 0)) * nanos_per_microsecond
  duration = read_duration(node.at("duration"))
  Span {
    trace_id,
    id: read_id(node.at("spanID")),
    parent_id: parent?.span_id,
    name: node.at("operationName").text(),
    service: process.service,
    host: process.host,
    time: Interval { start, end: start + (duration else 0) },
    kind: Kind.from_name(tags.get("span.kind") else "") else Kind.internal,
    only_follows: parent?.is_awaited == false,
    has_failed: tags.get("error") == "true",
    has_bad_end: duration is none,
  }
}

// Returns none if it's negative. Jaeger writes that as an unsigned 64-bit number, which its web
// page may round up to 2^64.
fn read_duration(node: Node) -> Nanos? {
  is_huge =
    node.as_float() is some(number) and F64(Int.max_value()) <= number <= F64(u64.max_value())
  if is_huge and node.as_int() is none { return none }
  microseconds = node.int()
  if microseconds < 0 { none } else { Nanos(microseconds) * nanos_per_microsecond }
}

// A span may refer to several others. Links to other traces aren't parents.
fn read_parent(list: Node, trace_id: Str) -> Reference? {
  var references = List<Reference>()
  for node in items_if_any(list) {
    if read_id(node.at("traceID")) != trace_id { continue }
    is_awaited = node.at("refType").text() == "CHILD_OF"
    references.push(Reference { span_id: read_id(node.at("spanID")), is_awaited })
  }

  references.first_where(reference => reference.is_awaited) else references.first()
}

// Returns those of a process's tags that could be names.
fn read_names(list: Node) -> Map<Text, Text> {
  var names = Map<Text, Text>()
  for tag in items_if_any(list) {
    (key, value) = (tag.at("key").text(), tag.at("value"))
    if fields.name_from(text_of(value), [value]) is some(name) { names[key] = name }
  }

  names
}

// Returns those of a span's tags that could say its kind, or that it failed. A number says neither.
fn read_texts(list: Node) -> Map<Text, Text> {
  var texts = Map<Text, Text>()
  for tag in items_if_any(list) {
    key = tag.at("key").text()
    if text_of(tag.at("value")) is some(text) and not text.is_empty() { texts[key] = text }
  }

  texts
}

// A tag's true or false means the same with or without quotes.
fn text_of(value: Node) -> Text? {
  match value.value() {
    :text(text) => text
    :bool(flag) => "{flag}"
    else => none
  }
}
