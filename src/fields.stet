// Reads what OpenTelemetry's JSON and Jaeger's have in common: ids, lists, names and hosts.
import json { Node }
import ./span

pub fn read_id(node: Node) -> Text { span.normal_id(node.text()) }

// An empty list may be left out, or be null.
pub fn items_if_any(list: Node) -> json.Items {
  if list.has_value() { list.items() } else { json.no_items }
}

// Returns the name that an attribute or a tag gives to a host or a service. That's its text unless
// it's empty, or else the first whole number in `numbers`, which are the places where one could be.
pub fn name_from(take text: Text?, numbers: [Node]) -> Text? {
  if not (text else "").is_empty() { return text }
  for node in numbers {
    if whole_number(node) is some(digits) { return digits }
  }

  none
}

// Returns the decimal digits of a whole number of any size, with or without quotes.
fn whole_number(node: Node) -> Text? {
  :number(written) | :text(written) = node.value() else return none

  // Writing it afresh makes one name of "7", "07" and "+7".
  if written.to_int() is some(number) { return "{number}" }

  // A number that's too large for an Int keeps its digits, since a float could round two to one.
  digits = written.trim_prefix("-")
  if not digits.is_empty() and digits.bytes.all(byte => byte.is_digit()) { return written }

  // An exporter whose numbers are all floats may write a whole one as 7.0 or 1e3.
  float = try node.as_float()
  if float == float.floor() { float.to_fixed(0) } else { none }
}

// The attributes that can say whose clock timed a span, the best first. Some are only unique
// together with the attributes in `scope`.
table HostName | key: Str              | scope: Str {
  machine      | "host.name"           | ""
  machine_id   | "host.id"             | ""
  node         | "k8s.node.name"       | ""
  pod          | "k8s.pod.name"        | "k8s.namespace.name"
  instance     | "service.instance.id" | "service.namespace service.name"
}

// Returns the host that these attributes name, if any does.
pub fn host_in(attributes: Map<Text, Text>) -> Text? {
  best = try HostName.all.first_where(name => attributes.has(name.key))
  var parts: List<Text> = best.scope.words().filter_map(key => attributes.get(key))
  parts.push(attributes[best.key])
  parts.join("/")
}
