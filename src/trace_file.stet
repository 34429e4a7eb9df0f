// Tells which format a file is in, and picks one trace from it.
import json { Node }
import ./jaeger
import ./otlp
import ./span { Span }
import ./tree { Tree }

// A file that's well formed, but has nothing to show.
pub type Unusable = unknown_format | no_spans | no_such_trace

pub Unusable is Shown {
  fn text(self) -> LogLine {
    match self {
      :unknown_format => "it's neither OpenTelemetry's JSON nor Jaeger's"
      :no_spans => "it has no spans"
      :no_such_trace => "it has no trace with that id"
    }
  }
}

// What's wrong with one line of a file that has a document on each.
pub data BadLine { number: Int, cause: json.Error }

pub BadLine is Shown {
  fn text(self) -> LogLine { "line {@number}: {@cause}" }
}

// `trace_count` is how many traces the file has, counting this one.
pub data Chosen { spans: List<Span>, trace_count: Size }

// Returns the trace that has this id, or with no id, the one whose request took longest.
pub fn read(contents: [u8], trace_id: Str?) -> Chosen {
  var traces = Map<Text, List<Span>>()
  for each in take read_spans(contents) { traces.get_or_insert(each.trace_id, []).push(each) }

  slowest = traces.keys().max_by(id => request_length(traces[id])) else fail Unusable.no_spans
  spans = traces.get(span.normal_id(trace_id else slowest)) else fail Unusable.no_such_trace
  Chosen { spans, trace_count: traces.size }
}

fn request_length(spans: [Span]) -> span.Nanos { spans[Tree.of(spans).request()].time.length() }

// OpenTelemetry's collector writes each batch of spans as a document on a line of its own.
fn read_spans(contents: [u8]) -> List<Span> {
  (first_line, rest) = contents.trim().cut('\n')
  if rest is none or not is_document(first_line) {
    return read_document(json.parse(contents).root()) else fail Unusable.unknown_format
  }

  var spans = List<Span>()
  for index, line in contents.split('\n').list() {
    if line.trim().is_empty() { continue }
    batch = read_line(line) catch json.Error(cause) { fail BadLine { number: index + 1, cause } }
    spans.append(batch)
  }

  spans
}

fn is_document(line: [u8]) -> Bool {
  _ = json.parse(line) catch _ { return false }
  true
}

fn read_line(line: [u8]) -> List<Span> {
  document = json.parse(line)
  read_document(document.root())
    else fail document.root().error("must be OpenTelemetry's JSON or Jaeger's")
}

// Returns none if the document is in neither format.
fn read_document(document: Node) -> List<Span>? {
  if document.at("resourceSpans").has_value() { return otlp.read_spans(document) }
  if document.at("data").has_value() { return jaeger.read_spans(document) }

  // The collector may write its metrics and logs to the same file.
  if document.at("resourceMetrics").has_value() or document.at("resourceLogs").has_value() {
    return List<Span>()
  }

  none
}
