import ./analysis { Analysis }

test "the request takes nine seconds, and has thousands of spans" {
  timeline = Analysis.of(spans()).corrected
  expect timeline.time.length() == 9_000_000_000 and timeline.spans.size > 2000
  expect timeline.path.any(piece => timeline.spans[piece.span].name == "render receipt")
}

test "each clock's error is found to within a millisecond" {
  shifts = Analysis.of(spans()).shifts
  for service in Service.all {
    expect (shifts[service.host] + service.clock_error_ms * millisecond).abs() < millisecond
  }
}

test "only the wrong timestamp and the lost parent are left flagged" {
  timeline = Analysis.of(spans()).corrected
  var flagged = List<Text>()
  for index, each in timeline.spans {
    if timeline.is_flagged(index) { flagged.push(each.name) }
  }

  expect flagged == ["UPDATE stock #160", "SMTP send"]
}

test "the shares are within a hundredth of what perfect clocks would give" {
  corrected = Analysis.of(spans()).corrected.shares
  truth = Analysis.of(true_spans()).recorded.shares
  expect corrected.map(share => share.service) == truth.map(share => share.service)
  for at, share in truth {
    expect (corrected[at].time - share.time).abs() <= share.time / 100
  }
}

test "the shifts, the flags and the shares are these, to the nanosecond" {
  analysis = Analysis.of(spans())
  expect analysis.shifts.filter((_, shift) => shift != 0) == Map.of_pairs([
    ("app-1", 339_826_000),
    ("app-2", -124_974_000),
    ("app-3", 47_840_000),
    ("bank-gw", -254_000),
    ("db-1", -610_014_000),
    ("pay-1", 1_199_572_000),
  ])
  expect analysis.corrected.problems.filter(found => not found.is_empty())
    == [[:starts_early(2_499_766_800)], [:missing_parent]]
  expect analysis.corrected.shares.map(share => share.time) == [
    4_168_144_000, 2_474_029_000, 552_239_600, 483_937_000, 436_804_400, 421_950_600, 322_211_800,
    132_636_600, 8_047_000,
  ]
}
