// Spans for tests.
import ./span { Interval, Kind, Span }

// A span that's named after its id, in a service that's named after its host. "" is no parent.
pub fn sample(
  id: Str,
  parent: Str,
  start: Int,
  end: Int,
  host: Str = "a",
  kind: Kind = :internal,
) -> Span {
  parent_id: Text? = if parent.is_empty() { none } else { parent }
  Span { id, parent_id, name: id, service: host, host, time: Interval { start, end }, kind }
}

// The ranges are small, so that generated spans often tie, overlap and share a host.
pub type Tick = Int where 0 <= it <= 40
pub type HostNumber = Int where 0 <= it <= 3

// A generated span's parent is usually an earlier span. It may also be any span, or a missing one.
pub type ParentChoice = earlier(u8) | previous | first | anywhere(u8) | no_parent

pub data Sketch {
  parent: ParentChoice,
  host: HostNumber,
  start: Tick,
  length: Tick,
  kind: Kind,
  has_failed: Bool,
}

// Returns a long root span, followed by one span for each sketch.
pub fn from_sketches(sketches: [Sketch]) -> List<Span> {
  var spans: List<Span> = [sample("s0", "", 5, 70, host: "h0", kind: :client)]
  for sketch in sketches {
    parent = match sketch.parent {
      :earlier(choice) => "s{Int(choice) % spans.size}"
      :previous => "s{spans.size - 1}"
      :first => "s0"
      :anywhere(choice) => "s{Int(choice) % (sketches.size + 2)}"
      :no_parent => ""
    }

    end = sketch.start + sketch.length
    made = sample("s{spans.size}", parent, sketch.start, end, "h{sketch.host}", sketch.kind)
    spans.push(Span { ..made, has_failed: sketch.has_failed })
  }

  spans
}

// Takes the spans' times to be milliseconds, for tests that read figures off the screen.
pub fn in_ms(spans: [Span]) -> List<Span> {
  spans.map(span => Span {
    ..span,
    time: Interval { start: span.time.start * 1_000_000, end: span.time.end * 1_000_000 },
  })
}
