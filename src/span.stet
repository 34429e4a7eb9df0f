// A span, which is one timed piece of work, and the intervals that time is measured in.

// A time since 1970, or a length of time. Recorded times nearly fill 64 bits, and corrections add
// up along a chain of hosts, so this is wider.
pub type Nanos = i128

// The time from `start` up to, but not including, `end`.
pub data Interval { start: Nanos, end: Nanos } where start <= end

pub fn Interval.length(self) -> Nanos { @end - @start }

pub fn Interval.middle(self) -> Nanos { @start + @length() / 2 }

pub fn Interval.has(self, moment: Nanos) -> Bool { @start <= moment < @end }

// Gives an interval with no length its first nanosecond, so that there's something to show.
pub fn Interval.or_instant(self) -> Interval {
  Interval { start: @start, end: max(@end, @start + 1) }
}

// The last nanosecond that's in the interval. For one with no length, that's taken to be its start.
pub fn Interval.last_moment(self) -> Nanos { max(@end - 1, @start) }

// Returns the time that's in both intervals, if there is any.
pub fn Interval.overlap(self, other: Interval) -> Interval? {
  (start, end) = (max(@start, other.start), min(@end, other.end))
  if start < end { Interval { start, end } } else { none }
}

// Returns the shortest interval that covers both.
pub fn Interval.joined(self, other: Interval) -> Interval {
  Interval { start: min(@start, other.start), end: max(@end, other.end) }
}

// A span's part in a call, as OpenTelemetry names it. A server answers a client, which waits for
// it. A consumer handles a message, and nobody waits for that.
pub type Kind = internal | server | client | producer | consumer

const hex_digits = ascii_set("0123456789abcdefABCDEF")

pub fn is_hexadecimal(text: [u8]) -> Bool { text.trim_chars(hex_digits).is_empty() }

// Returns the one spelling by which a span's or a trace's id is compared. Hexadecimal means the
// same in either case, but other ids, such as those in base 64, may not.
pub fn normal_id(id: Str) -> Text {
  if is_hexadecimal(id) { id.lower_ascii() } else { id }
}

pub data Span {
  trace_id: Text = "",
  id: Text,
  parent_id: Text? = none,
  name: Text,
  service: Text,
  host: Text,
  time: Interval,
  kind: Kind = :internal,
  // Jaeger says that it follows from its parent, so the parent didn't wait, whatever their kinds.
  only_follows: Bool = false,
  has_failed: Bool = false,
  // The recorded end was missing or before the start, so `time` has no length.
  has_bad_end: Bool = false,
}

// Returns whether the span's parent never waits for it, whatever their times.
pub fn Span.is_background(self) -> Bool { @kind is :consumer or @only_follows }
