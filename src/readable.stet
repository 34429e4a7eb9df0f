// Writes names, times and percentages for people to read.
import ./span { Nanos }

table Unit    | symbol: Str | nanos: Int {
  nanosecond  | "ns"        | 1
  microsecond | "µs"        | 1000
  millisecond | "ms"        | 1_000_000
  second      | "s"         | 1_000_000_000
  minute      | "min"       | 60_000_000_000
  hour        | "h"         | 3_600_000_000_000
  day         | "d"         | 86_400_000_000_000
}

// Puts a span's, a service's or a host's name on one line. Use it before a name is measured or
// drawn, since a tab's width depends on where it is.
pub fn name(recorded: Str) -> Text {
  recorded.replace("\t", " ").replace("\n", " ").replace("\r", " ")
}

fn unit_for(time: Nanos) -> Unit {
  Unit.all.last_where(unit => unit.nanos <= time.abs()) else Unit.nanosecond
}

// Rounds to about three digits, as in "9.00 s" and "420 ms".
pub fn duration(time: Nanos) -> Text {
  unit = unit_for(time)
  whole = time.abs() / unit.nanos
  places = if unit is :nanosecond or whole >= 100 { 0 } else if whole >= 10 { 1 } else { 2 }
  "{quotient(time, unit.nanos, places)} {unit.symbol}"
}

pub fn shift(time: Nanos) -> Text {
  (if time > 0 { "+" } else { "" }) + duration(time)
}

// Writes a time since the request's start, with enough places to tell it from one that's `step`
// away. It's in the unit that suits `largest`, up to seconds, so that an axis has just one.
pub fn offset(time: Nanos, step: Nanos, largest: Nanos) -> Text {
  unit = unit_for(min(largest.abs(), Unit.second.nanos))
  var places = 0, resolution = unit.nanos
  while resolution > max(step, 1) { (places, resolution) = (places + 1, resolution / 10) }
  "{quotient(time, unit.nanos, places)} {unit.symbol}"
}

// Writes "-" if there's nothing to take a share of.
pub fn percent(part: Nanos, whole: Nanos) -> Text {
  require whole >= 0

  if whole == 0 { return "-" }
  if 0 < part * 2000 < whole { "<0.1%" } else { quotient(part * 100, whole, 1) + "%" }
}

fn quotient(dividend: Nanos, divisor: Nanos, places: Int) -> Text {
  scale = 10.pow(places)
  scaled = (dividend.abs() * scale + divisor / 2) / divisor
  sign = if dividend < 0 and scaled > 0 { "-" } else { "" }
  fraction = if places == 0 { "" } else { "." + Int(scaled % scale).zero_pad(places) }
  "{sign}{scaled / scale}{fraction}"
}

expect duration(0) == "0 ns" and duration(999) == "999 ns" and duration(12_345) == "12.3 µs"
expect duration(420_499_999) == "420 ms" and duration(9_005_000_000) == "9.01 s"
expect duration(90_000_000_000) == "1.50 min" and duration(1_799_215_200_000_000_000) == "20824 d"
expect shift(1_500_000) == "+1.50 ms" and shift(-48_000_000) == "-48.0 ms"
expect offset(4_210_500_000, step: 500_000, largest: 4_300_000_000) == "4.2105 s"
expect offset(-200_000_000, step: 100_000_000, largest: 900_000_000) == "-200 ms"
expect offset(120_000_000_000, step: 20_000_000_000, largest: 200_000_000_000) == "120 s"
expect percent(1, 3) == "33.3%" and percent(5, 5) == "100.0%"
expect percent(0, 5) == "0.0%" and percent(1, 5000) == "<0.1%" and percent(0, 0) == "-"
