import ./analysis { Analysis }

test "the request takes nine seconds, and has thousands of spans" {
  timeline = Analysis.of(spans()).corrected
  expect timeline.time.length() == 9_000_000_000 and timeline.spans.size > 2000
  expect timeline.path.any(piece => timeline.spans[piece.span].name == "render receipt")
}

test "each clock's error is found to within a millisecond" {
  shifts = Analysis.of(spans()).shifts
  for service in Service.all {
    expect (shifts[service.host] + service.clock_error_ms * millisecond).abs() < millisecond
  }
}

test "only the wrong timestamp and the lost parent are left flagged" {
  timeline = Analysis.of(spans()).corrected
  var flagged = List<Text>()
  for index, each in timeline.spans {
    if timeline.is_flagged(index) { flagged.push(each.name) }
  }

  expect flagged == ["UPDATE stock #160", "SMTP send"]
}

test "the shares are within a hundredth of what perfect clocks would give" {
  corrected = Analysis.of(spans()).corrected.shares
  truth = Analysis.of(true_spans()).recorded.shares
  expect corrected.map(share => share.service) == truth.map(share => share.service)
  for at, share in truth {
    expect (corrected[at].time - share.time).abs() <= share.time / 100
  }
}
