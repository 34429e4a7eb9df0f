// What the clocks' tests share: generated calls, and slow, plain ways to judge a correction.
import random
import ./clocks { Shifts, find_shifts, shifted }
import ./samples { HostNumber, Query, answered_call, request_with_queries, sample }
import ./span { Nanos, Span }
import ./tree { Tree }

pub fn shifts_of(spans: [Span]) -> Text {
  find_shifts(spans, Tree.of(spans)).map((host, shift) => "{host} {shift}").join(", ")
}

pub fn shifts_for(queries: [Query]) -> Text { shifts_of(request_with_queries(10_000, queries)) }

pub fn is_in_order(spans: [Span], child: Size, parent: Size) -> Bool {
  (inner, outer) = (spans[child], spans[parent])
  is_call = if inner.host == outer.host {
    outer.kind is :client
  } else {
    outer.kind is not :producer
  }

  is_excused = outer.has_failed or outer.has_bad_end or inner.only_follows
  is_answer = inner.kind is :server and is_call and not is_excused
  inner.time.start >= outer.time.start and (inner.time.end <= outer.time.end or not is_answer)
}

pub type Offset = Int where -15 <= it <= 15

pub type Slack = Int where -2 <= it <= 12

// A generated call. Its server span starts `offset` after its parent, and is `slack` shorter.
pub data Exchange {
  caller: HostNumber,
  callee: HostNumber,
  parent_kind: span.Kind,
  offset: Offset,
  slack: Slack,
  ending: Ending,
}

pub type Ending = answered | answered_twice | timed_out

// Returns a request on h0, and the calls' spans. The callers' spans have no parent, so that these
// are the only calls between hosts.
pub fn from_exchanges(exchanges: [Exchange]) -> List<Span> {
  var spans: List<Span> = [sample("root", "", 0, 1000, "h0")]
  for Exchange { caller, callee, parent_kind, offset, slack, ending } in exchanges {
    parent = sample("s{spans.size}", "", 100, 120, "h{caller}", parent_kind)
    spans.push(Span { ..parent, has_failed: ending is :timed_out })
    for _ in 0..if ending is :answered_twice { 2 } else { 1 } {
      start = 100 + offset
      spans.push(
        sample("s{spans.size}", parent.id, start, start + 20 - slack, "h{callee}", :server)
      )
    }
  }

  spans
}

// What a correction does to a trace's children.
pub data Effect {
  made_early: Int = 0,
  broken: Int = 0,
  mended: Int = 0,
  // An answer that closes late can't be in order, so only its start has a say.
  disagreeing: Int = 0,
}

pub fn effect_of(shifts: Shifts, spans: [Span], family: Tree) -> Effect {
  moved = shifted(spans, shifts)
  var effect = Effect {}
  for child in 0..spans.size {
    parent = family.parent_of(child) else continue
    was_early = spans[child].time.start < spans[parent].time.start
    is_early = moved[child].time.start < moved[parent].time.start
    (was_right, is_right) = (is_in_order(spans, child, parent), is_in_order(moved, child, parent))
    closes_late = spans[child].time.length() > spans[parent].time.length()
    if is_early and not was_early { effect.made_early += 1 }
    if was_right and not is_right { effect.broken += 1 }
    if is_right and not was_right { effect.mended += 1 }
    if is_early or not (is_right or closes_late) { effect.disagreeing += 1 }
  }

  effect
}

pub fn Effect.is_allowed(self) -> Bool { @made_early == 0 and @broken <= @mended }

const searched_shifts = 60

pub fn moving(spans: [Span], host: Str, shift: Int) -> Shifts {
  Map.of(spans, span => (span.host, if span.host == host { Nanos(shift) } else { 0 }))
}

// Tries every shift of one host that could matter. Of those that are allowed, it returns the ones
// that leave the least disagreeing, then break the fewest calls, and then are smallest.
pub fn best_by_search(spans: [Span], host: Str) -> List<(Int, Effect)> {
  family = Tree.of(spans)
  var scored = List<((Int, Int, Int), Int, Effect)>()
  for shift in -searched_shifts..=searched_shifts {
    effect = effect_of(moving(spans, host, shift), spans, family)
    score = (effect.disagreeing, effect.broken, shift.abs())
    if effect.is_allowed() { scored.push((score, shift, effect)) }
  }

  best = scored.map(each => each.0).min() else panic("it's always allowed to move nothing")
  scored.filter(each => each.0 == best).map(each => (each.1, each.2))
}

// Returns each server span that's longer than a client call which it answers on another host, with
// that call, in the order of the rows.
pub fn answers_closing_late(spans: [Span], family: Tree) -> List<(Size, Size)> {
  family.rows.filter_map(row => {
    parent = try family.parent_of(row.span)
    (answer, client) = (spans[row.span], spans[parent])
    is_answer = answer.kind is :server and client.kind is :client and not answer.only_follows
    closes_late = answer.time.length() > client.time.length() and not client.has_failed
    if is_answer and closes_late and answer.host != client.host { (row.span, parent) } else { none }
  })
}

pub fn starts_during(spans: [Span], answer: Size, client: Size) -> Bool {
  spans[client].time.has(spans[answer].time.start)
}

// Returns where a host ends up after `voted`. Of the answers that close late, the first that this
// leaves after its call, and that has room, starts as near to the call's start as it can.
fn after_answers_closing_late(spans: [Span], host: Str, voted: Int) -> Int {
  family = Tree.of(spans)
  before = shifted(spans, moving(spans, host, voted))
  closing_late = answers_closing_late(spans, family)
  for (answer, client) in closing_late {
    if before[answer].time.start < before[client].time.end { continue }
    var options = List<(Nanos, Int)>()
    for shift in -searched_shifts..=searched_shifts {
      further = moving(spans, host, shift - voted)
      (after, effect) = (shifted(before, further), effect_of(further, before, family))
      keeps_others = effect.made_early == 0
        and effect.broken == 0
        and closing_late.all(((a, b)) => {
          starts_during(after, a, b) or not starts_during(before, a, b)
        })

      delay = after[answer].time.start - after[client].time.start
      if keeps_others and starts_during(after, answer, client) { options.push((delay, shift)) }
    }

    if options.min() is some((_, shift)) { return shift }
  }

  voted
}

pub fn between_two(drawn: [Exchange]) -> List<Span> {
  from_exchanges(drawn.map(each => {
    Exchange { ..each, caller: each.caller % 2, callee: 1 - each.caller % 2 }
  }))
}

pub fn expect_best_shift(spans: [Span]) {
  shifts = find_shifts(spans, Tree.of(spans))
  best =
    best_by_search(spans, "h1").map(((shift, _)) => after_answers_closing_late(spans, "h1", shift))
  expect shifts["h0"] == 0 and best.has(Int(shifts.get("h1") else 0))
}

// How a generated span's work is passed on to another.
type Handoff = call | failed_call | message | follows

// Returns a request on h0 and the work that it leads to on six hosts, by true clocks. The request
// itself may be of any kind.
pub fn with_background_work(seed: u64) -> List<Span> {
  var rng = random.new(seed)
  var spans: List<Span> = [sample("root", "", 0, 10_000, "h0", span.Kind.all[rng.below(5)])]
  for number in 0..3 + rng.below(8) {
    parent = copy spans[rng.below(spans.size)]
    start = Int(parent.time.start) + rng.below(1000)
    (end, host) = (start + 100, "h{rng.below(6)}")
    served = (host[..], start + rng.below(9), end - rng.below(9))
    var pair = answered_call("s{number}", parent.id, (parent.host, start, end), served)
    match Handoff.all[rng.below(4)] {
      :call => {}
      :failed_call => pair[0].has_failed = true
      :message => (pair[0].kind, pair[1].kind) = (:producer, :consumer)
      :follows => pair[rng.below(2)].only_follows = true
    }

    spans.append(pair)
  }

  spans + answered_call("stray", "gone", ("h{rng.below(6)}", 0, 100), ("h{rng.below(6)}", 5, 95))
}

// Makes each host's clock wrong by up to `most`, unless it's one of `right`.
pub fn with_wrong_clocks(spans: [Span], seed: u64, most: Size, right: [Text] = []) -> List<Span> {
  var rng = random.new(seed), errors = Shifts()
  for each in spans {
    errors[each.host] = if right.has(each.host) { 0 } else { rng.between(-most, most) }
  }

  shifted(spans, errors)
}
