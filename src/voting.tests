// Which calls are believed, when no shift of the clocks can put them all in order.
import random
import ./clock_models {
  Exchange, best_by_search, between_two, effect_of, expect_best_shift, from_exchanges, shifts_for,
  shifts_of,
}
import ./clocks { find_shifts }
import ./samples { Query, agreeing_calls, in_ms, request_with_queries, sample, web_request }
import ./screens { frame_of, has_words, leads_to }
import ./span { Span }
import ./tree { Tree }

const wild_query: Query = (5000, 5100, 5, 95)

test "one wild timestamp doesn't overrule the host's other calls" {
  expect shifts_for([wild_query, (100, 200, 55, 145)]) == "web 0, db 45"
  expect shifts_for([wild_query, (100, 200, 105, 195)]) == "web 0, db 0"
}

test "copies of a wild timestamp don't outvote the host's other calls" {
  expect shifts_for([wild_query, wild_query, (100, 200, 55, 145)]) == "web 0, db 45"
}

const two_queries_ahead: List<Query> = [(100, 200, 705, 795), (300, 400, 905, 995)]

test "a clock that's ahead is corrected even if one of its spans is far too early" {
  wild_start = each(5, 4900)
  expect shifts_for([(5000, 5100, wild_start, wild_start + 90)] + two_queries_ahead)
    == "web 0, db -595"
}

test "a span that only ends late isn't made to start early, so the next best shift wins" {
  expect shifts_for([(5000, 5100, 5100, 5190)] + two_queries_ahead) == "web 0, db -90"
}

test "a call that's in order is outvoted by two that aren't" {
  behind: List<Query> = [(100, 200, 55, 145), (300, 400, 255, 345)]
  expect shifts_for(behind + [(500, 600, 505, 595)]) == "web 0, db 45"
}

test "answers that close late can't outvote one that's in order" {
  closing_late: List<Query> = [(100, 200, 40, 190), (300, 400, 240, 390)]
  expect shifts_for(closing_late + [(500, 600, 505, 595)]) == "web 0, db 0"
}

test "one call that's in order doesn't stop 200 from correcting a clock" {
  var calls: List<Query> = [(10, 200, 60, 153)]
  for number in 1..=200 {
    start = 200 + 43 * number
    calls.push((start, start + 42, start - 49, start - 9))
  }

  spans = in_ms(request_with_queries(9000, calls))
  screen = frame_of(spans, "").text()
  expect screen.contains(" 1 flagged · 1 clock corrected")
  expect has_words(screen, "db 8.09 s 89.9%") and has_words(screen, "web 909 ms 10.1%")
  expect has_words(frame_of(spans, "o").text(), "db +49.0 ms")
  expect leads_to(spans, "f", "10 answer", "Ends 2.00 ms after its caller")
}

const tied_calls: List<Query> = [(100, 200, 55, 145), (500, 600, 505, 595)]

test "in a tie no clock moves, and the call that's out of order is flagged" {
  spans = in_ms(request_with_queries(1000, tied_calls))
  expect frame_of(spans, "").text().contains(" 1 flagged · 0 clocks corrected")
  expect leads_to(spans, "f", "100 answer", "Starts 45.0 ms before its parent")
}

test "a third call breaks the tie, and the call that's outvoted is flagged" {
  spans = in_ms(request_with_queries(1000, tied_calls + [(300, 400, 255, 345)]))
  expect frame_of(spans, "").text().contains(" 1 flagged · 1 clock corrected")
  expect has_words(frame_of(spans, "o").text(), "db +45.0 ms")
  expect leads_to(spans, "f", "500 answer", "Ends 40.0 ms after its caller")
}

test "copies of a call don't break the tie" {
  spans = in_ms(request_with_queries(1000, tied_calls))
  repeated = spans + [spans[2], spans[2]]
  expect frame_of(repeated, "").text().contains(" 3 flagged · 0 clocks corrected")
}

test "no majority makes a child start before its parent" {
  spans = in_ms(request_with_queries(1000, [
    (100, 200, 145, 235),
    (300, 400, 345, 435),
    (500, 600, 505, 595),
  ]))
  expect frame_of(spans, "").text().contains(" 2 flagged · 0 clocks corrected")
  expect leads_to(spans, "f", "100 answer", "Ends 35.0 ms after its caller")
  expect leads_to(spans, "ff", "300 answer", "Ends 35.0 ms after its caller")
}

test "between two hosts, the shift is the best that a plain search finds" (drawn: List<Exchange>) {
  expect_best_shift(between_two(drawn))
}

test "a clock is corrected even if two callers each have a call in order" {
  votes = agreeing_calls("web", "c", 2, 50)
    + agreeing_calls("web", "c", 1, 0)
    + agreeing_calls("b", "c", 2, 50)
    + agreeing_calls("b", "c", 1, 0)
  expect shifts_of(web_request(10_000) + agreeing_calls("web", "b", 9, 0) + votes)
    == "web 0, b 0, c 45"
}

test "among three hosts the larger group wins, and in a tie the one that's in order" {
  through_b = agreeing_calls("web", "b", 9, 0) + agreeing_calls("b", "c", 2, 0)
  expect shifts_of(web_request(10_000) + through_b + agreeing_calls("web", "c", 3, 50))
    == "web 0, b 0, c 45"
  expect shifts_of(web_request(10_000) + through_b + agreeing_calls("web", "c", 2, 50))
    == "web 0, b 0, c 0"
}

test "if a group would break more calls than it mends, only what breaks none is corrected" {
  through_b = agreeing_calls("web", "b", 9, 0) + agreeing_calls("b", "c", 3, 0)
  through_d = agreeing_calls("web", "d", 9, 0) + agreeing_calls("d", "c", 3, 0)
  spans =
    through_b + through_d + agreeing_calls("web", "c", 4, 50) + agreeing_calls("web", "e", 1, 50)
  expect shifts_of(web_request(10_000) + spans) == "web 0, b 0, c 0, d 0, e 45"
}

test "along a chain of hosts, each two get the best that they could alone" (drawn: List<Exchange>) {
  chain = drawn.filter(each => (each.caller - each.callee).abs() == 1)
  all = from_exchanges(chain)
  shifts = find_shifts(all, Tree.of(all))
  for host, calls in chain.group_by(each => max(each.caller, each.callee)) {
    spans = from_exchanges(calls)
    effect = effect_of(shifts, spans, Tree.of(spans))
    (_, best) = best_by_search(spans, "h{host}")[0]
    expect effect.is_allowed()
    expect (effect.disagreeing, effect.broken) == (best.disagreeing, best.broken)
  }
}

type HostCount = Int where 5 <= it <= 40

// Returns groups of calls between random hosts. Each clock is wrong by up to `skew`, and each group
// by up to `noise` more.
fn among_many(seed: u64, host_count: HostCount, skew: Size, noise: Size) -> List<Span> {
  var rng = random.new(seed), spans: List<Span> = [sample("root", "", 0, 1000, "h0")]
  errors: List<Int> = List.filled_by(host_count, _ => rng.below(skew + 1))
  for number in 0..2 * host_count {
    (caller, callee) = (rng.below(host_count), rng.below(host_count))
    middle = errors[caller] - errors[callee] + (rng.below(3) - 1) * rng.below(noise + 1)
    for each in agreeing_calls("h{caller}", "h{callee}", 1 + rng.below(3), middle) {
      parent_id = each.parent_id.map(id => "{number} {id}")
      spans.push(Span { ..each, id: "{number} {each.id}", parent_id })
    }
  }

  spans
}

test "among many hosts, if only the clocks are wrong, every call is put right" (
  seed: u64,
  host_count: HostCount,
  skew: u32,
) {
  spans = among_many(seed, host_count, Int(skew), 0)
  family = Tree.of(spans)
  expect effect_of(find_shifts(spans, family), spans, family).disagreeing == 0
}

test "among many hosts whose calls conflict, a correction is found and does no harm" (
  seed: u64,
  host_count: HostCount,
) {
  // This host is called just once, so nothing can stand in the way of correcting it.
  spans = among_many(seed, host_count, 0, 40) + agreeing_calls("h0", "apart", 1, 50)
  family = Tree.of(spans)
  shifts = find_shifts(spans, family)
  expect effect_of(shifts, spans, family).is_allowed()
  expect shifts["h0"] == 0 and shifts["apart"] == 45
}

fn expect_caution(seed: u64, host_count: HostCount) {
  var spans = among_many(seed, host_count, 0, 40) + agreeing_calls("h0", "apart", 1, 50)
  wrong = effect_of(Map.of(spans, span => (span.host, Nanos(0))), spans, Tree.of(spans)).disagreeing

  // Four calls would move the hub, and so break more calls than the whole trace has to mend,
  // counting those four.
  spans.append(agreeing_calls("h0", "hub", 4, 50))
  for number in 0..(wrong + 4) / 3 + 1 {
    spans.append(
      agreeing_calls("h0", "via {number}.", 5, 0) + agreeing_calls("via {number}.", "hub", 3, 0)
    )
  }

  family = Tree.of(spans)
  shifts = find_shifts(spans, family)
  effect = effect_of(shifts, spans, family)
  expect effect.broken == 0 and effect.made_early == 0
  expect shifts["hub"] == 0 and shifts["apart"] == 45
}

test "among many hosts, if the vote would do harm, no call that was in order is broken" (
  seed: u64,
  host_count: HostCount,
) {
  expect_caution(seed, host_count)
}

test "a harmful vote breaks no call that was in order, even if it would mend every other call" {
  expect_caution(28854581541159, 5)
}
