import ./critical
import ./samples { Sketch, Tick, from_sketches, sample }
import ./span { Interval }
import ./tree { Tree }

fn shares_between(start: Int, end: Int) -> List<(Text, Nanos)> {
  spans = [
    sample("r", "", 0, 100, host: "web"),
    sample("a", "r", 10, 40, host: "db"),
    sample("beside", "r", 10, 30, host: "cache"),
    sample("b", "r", 50, 90, host: "db"),
  ]
  pieces = critical.within(critical.find_path(spans, Tree.of(spans), 0), Interval { start, end })
  by_service(spans, pieces).map(share => (share.service, share.time))
}

test "a service's share is its time on the path, and the largest comes first" {
  expect shares_between(0, 100) == [("db", 70), ("web", 30)]
}

test "a part of the path is divided by the time that's inside it" {
  expect shares_between(35, 52) == [("web", 10), ("db", 7)]
  expect shares_between(10, 40) == [("db", 30)]
  expect shares_between(95, 300) == [("web", 5)]
  expect shares_between(100, 300) == []
}

test "any part of the path is divided as counting its ticks divides it" (
  sketches: List<Sketch>,
  from: Tick,
  length: Tick,
) {
  spans = from_sketches(sketches)
  path = critical.find_path(spans, Tree.of(spans), 0)
  window = Interval { start: from, end: from + length }
  var counted = Map<Text, Nanos>()
  for tick in from..from + length {
    piece = path.first_where(each => each.time.has(tick)) else continue
    counted.get_or_insert(spans[piece.span].service, 0) += 1
  }

  found = by_service(spans, critical.within(path, window))
  expect Map.of(found, share => (share.service, share.time)) == counted
  expect found.map(share => share.time) == counted.values().sorted().reversed()
}
