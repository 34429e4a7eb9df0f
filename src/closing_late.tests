// Where the clocks go for an answer that closes late, which is one that's longer than its call.
import random
import ./analysis { Analysis }
import ./clock_models {
  Exchange, Offset, answers_closing_late, between_two, effect_of, expect_best_shift, moving,
  shifts_for, starts_during, with_background_work, with_wrong_clocks,
}
import ./clocks { find_shifts, shifted }
import ./samples { answered_call, in_ms, sample, web_request }
import ./span { Span }
import ./tree { Tree }
import ./verdicts { verdict_on }

test "an answer that closes late is still moved until it doesn't start early" {
  expect shifts_for([(100, 200, 40, 190)]) == "web 0, db 60"
}

// A call of 47 ms, whose answer lasts 50 ms.
fn closing_late(answer_start: Int, has_failed: Bool = false) -> List<Span> {
  answer = ("db", answer_start, answer_start + 50)
  in_ms(web_request(253) + answered_call("query", "request", ("web", 35, 82), answer, has_failed))
}

test "an answer that closes late, and starts after its call, is moved to start with it" {
  (start, shift) = each((215, -180), (82, -47))
  expect verdict_on(closing_late(start)) == "moves [db {shift}], flags 1, shares [web 206, db 47]"
  expect Analysis.of(closing_late(start)).corrected.problems[2] == [:ends_late(3_000_000)]
}

test "an answer that closes late isn't moved if it starts during its call, or if that failed" {
  expect verdict_on(closing_late(81)) == "moves [], flags 1, shares [web 252, db 1]"
  expect verdict_on(closing_late(215, has_failed: true)) == "moves [], flags 0, shares [web 253]"
}

test "an answer that closes late follows a caller whose own clock is corrected" {
  spans = web_request(1000)
    + answered_call("get", "request", ("web", 100, 900), ("api", 610, 1390))
    + answered_call("query", "get answer", ("api", 700, 800), ("db", 705, 810))
  expect verdict_on(in_ms(spans))
    == "moves [api -490, db -495], flags 1, shares [api 680, web 220, db 100]"
}

test "an answer that closes late moves as far as other calls allow, if it can then start in its own" {
  (start, end, verdict) = each(
    (790, 850, "moves [db -490], flags 1, shares [web 860, db 140]"),
    (350, 390, "moves [], flags 1, shares [web 960, db 40]"),
  )
  spans = web_request(1000)
    + answered_call("query", "request", ("web", 100, 200), ("db", 610, 720))
    + answered_call("other", "request", ("web", 300, 400), ("db", start, end), has_failed: true)
  expect verdict_on(in_ms(spans)) == verdict
}

test "an answer that closes late is moved to its call if another's move would leave it behind" {
  spans = web_request(1000)
    + answered_call("get", "request", ("web", 100, 200), ("api", 610, 720))
    + answered_call("query", "get answer", ("api", 620, 660), ("db", 625, 670))
  expect verdict_on(in_ms(spans))
    == "moves [api -510, db -515], flags 2, shares [web 900, api 60, db 40]"
}

test "where two answers that close late share a clock, a caller's correct clock moves too" {
  spans = web_request(1000)
    + answered_call("first", "request", ("web", 100, 400), ("pod1", 110, 390))
    + answered_call("first query", "first answer", ("pod1", 200, 250), ("db", 702, 760))
    + answered_call("second", "request", ("web", 500, 800), ("pod2", 510, 790))
    + answered_call("second query", "second answer", ("pod2", 600, 650), ("db", 1105, 1160))
  expect verdict_on(in_ms(spans))
    == "moves [db -502, pod2 3], flags 2, shares [web 440, pod1 230, pod2 230, db 100]"
}

test "if a worker's call has an answer that closes late, it's the worker's clock that moves" {
  spans = web_request(1000)
    + [sample("job", "request", 20, 200, "worker", :consumer)]
    + answered_call("write", "job", ("worker", 30, 70), ("db", 535, 580))
    + answered_call("query", "request", ("web", 100, 900), ("db", 110, 400))
  expect verdict_on(in_ms(spans)) == "moves [worker 505], flags 1, shares [web 710, db 290]"
}

// Web's call and db's call back would move db's clock opposite ways.
fn opposite_answers(query_start: Int, report_answer_start: Int) -> List<Span> {
  in_ms(
    web_request(2000)
      + answered_call(
        "query",
        "request",
        ("web", query_start, query_start + 100),
        ("db", 1600, 1710),
      )
      + [sample("job", "request", 1000, 1900, "db", :consumer)]
      + answered_call("report", "job", ("db", 1300, 1310), ("web", report_answer_start, 1900))
  )
}

test "of two answers that close late and conflict, the one in the earlier row wins" {
  expect verdict_on(opposite_answers(900, 1800))
    == "moves [db -700], flags 2, shares [web 1900, db 100]"
  expect verdict_on(opposite_answers(1100, 1800)) == "moves [db 500], flags 2, shares [web 2000]"
}

test "an answer that closes late but starts during its call isn't put out of it for another" {
  expect verdict_on(opposite_answers(900, 1305)) == "moves [], flags 2, shares [web 2000]"
}

test "an answer that closes late is moved to a call of no length, but not to a proxy's own span" {
  instant = answered_call("query", "request", ("web", 35, 35), ("db", 215, 216))
  expect verdict_on(in_ms(web_request(253) + instant))
    == "moves [db -180], flags 1, shares [web 253]"
  expect verdict_on(in_ms(web_request(100) + [sample("r", "request", 200, 310, "app", :server)]))
    == "moves [], flags 1, shares [web 100]"
}

test "if most answers close late and a clock is far out, the shift is what a plain search finds" (
  drawn: List<Exchange>,
  error: Offset,
) {
  spans = between_two(drawn.first_items(4).map(each => {
    Exchange { ..each, parent_kind: :client, slack: if each.slack < 10 { -2 } else { each.slack } }
  }))

  expect_best_shift(shifted(spans, moving(spans, "h1", 2 * error)))
}

test "if only the clocks are wrong, an answer starts during its call, however late it closes" (
  seed: u64,
  clock_seed: u64,
) {
  var truth = with_background_work(seed), rng = random.new(seed +% clock_seed)
  for edit each in truth {
    if each.kind is :server and rng.below(3) > 0 { each.time.end += rng.between(20, 200) }
  }

  spans = with_wrong_clocks(truth, clock_seed, 5000)
  family = Tree.of(spans)
  shifts = find_shifts(spans, family)
  corrected = shifted(spans, shifts)
  expect effect_of(shifts, spans, family).disagreeing == 0
  for (answer, client) in answers_closing_late(spans, family) {
    expect starts_during(corrected, answer, client)
  }
}
