import random

fn limit(leader: Size, follower: Size, gap: Int) -> Limit { Limit { leader, follower, gap } }

test "a host moves just far enough, in either direction" {
  expect solve(2, [limit(0, 1, 30), limit(0, 1, 50), limit(1, 0, -80)]) == [0, 50]
  expect solve(2, [limit(1, 0, 30)]) == [0, -30]
  expect solve(2, [limit(0, 1, -5), limit(1, 0, -5)]) == [0, 0]
}

test "a host drags along those that would otherwise fall behind it" {
  expect solve(4, [limit(1, 2, -10), limit(1, 3, -90), limit(0, 1, 50)]) == [0, 50, 40, 0]
}

test "a limit that conflicts with earlier ones has no effect" {
  expect solve(3, [limit(0, 1, 5), limit(1, 2, 5), limit(2, 0, -9)]) == [0, 5, 10]
  expect solve(2, [limit(1, 0, -20), limit(0, 1, 21)]) == [0, 0]
  expect solve(2, [limit(1, 1, 7)]) == [0, 0]
}

const model_hosts = 5

type Host = Int where 0 <= it < model_hosts
type Gap = Int where -12 <= it <= 8

// Returns, for each two hosts, the largest gap that the limits imply (by Floyd and Warshall).
fn implied_gaps(host_count: Size, limits: [Limit]) -> List<List<Nanos?>> {
  var gaps = List.filled(host_count, List<Nanos?>.filled(host_count, none))
  for host in 0..host_count { gaps[host][host] = 0 }
  for given in limits {
    edit known = gaps[given.leader][given.follower]
    known = max(given.gap, known else given.gap)
  }

  for via in 0..host_count {
    for from in 0..host_count {
      for to in 0..host_count {
        total = (gaps[from][via] else continue) + (gaps[via][to] else continue)
        gaps[from][to] = max(total, gaps[from][to] else total)
      }
    }
  }

  gaps
}

fn plain_accept(host_count: Size, limits: [Limit]) -> List<Limit> {
  var accepted = List<Limit>()
  for next in limits {
    gaps = implied_gaps(host_count, accepted + [next])
    if (every host in 0..host_count { gaps[host][host] == 0 }) { accepted.push(next) }
  }

  accepted
}

fn plain_solve(host_count: Size, limits: [Limit]) -> List<Nanos> {
  var accepted = plain_accept(host_count, limits), shifts: List<Nanos> = [0]
  for host in 1..host_count {
    gaps = implied_gaps(host_count, accepted)
    var shift: Nanos = 0
    if gaps[0][host] is some(least) { shift = max(shift, least) }
    if gaps[host][0] is some(least) { shift = min(shift, -least) }
    accepted.push(Limit { leader: 0, follower: host, gap: shift })
    accepted.push(Limit { leader: host, follower: 0, gap: -shift })
    shifts.push(shift)
  }

  shifts
}

test "the shifts are those of a plain solver" (given: List<(Host, Host, Gap)>) {
  limits = given.map(((leader, follower, gap)) => limit(leader, follower, gap))
  expect solve(model_hosts, limits) == plain_solve(model_hosts, limits)
}

// The limits mostly join hosts that are near one another, so that a move drags long chains along.
test "the shifts of a dozen hosts are those of a plain solver" (seed: u64) {
  var rng = random.new(seed), limits = List<Limit>()
  for _ in 0..36 {
    leader = rng.below(12)
    limits.push(limit(leader, (leader + rng.below(7) - 3).floor_mod(12), rng.below(21) - 12))
  }

  expect solve(12, limits) == plain_solve(12, limits)
}

test "limits that are many enough to be prepared for give the shifts of a plain solver" (
  seed: u64,
) {
  var rng = random.new(seed)
  limits = List.filled_by(120, _ => limit(rng.below(4), rng.below(4), rng.between(-40, 60)))
  expect solve(4, limits) == plain_solve(4, limits)
}

fn spare(shifts: [Nanos], given: Limit) -> Nanos {
  shifts[given.follower] - shifts[given.leader] - given.gap
}

// Each wish has a limit that keeps it from going beyond its ideal gap, as an answer's start does.
test "a wish is refused only for lack of room, and is otherwise widened as far as it can be" (
  seed: u64,
) {
  var rng = random.new(seed), limits = List<Limit>(), wishes = List<Wish>()
  for _ in 0..8 {
    leader = rng.below(model_hosts)
    follower = (leader + 1 + rng.below(model_hosts - 1)) % model_hosts
    gap = rng.between(-12, 4)
    limits.push(limit(follower, leader, gap))
    if rng.below(2) == 0 {
      wishes.push(Wish { limit: limit(leader, follower, -gap - rng.below(6)), ideal_gap: -gap })
    }
  }

  before = solve(model_hosts, limits)
  after = grant(before, limits, wishes)
  wanted = wishes.map(wish => wish.limit)
  kept = (limits + wanted).filter(given => spare(before, given) >= 0)
  var accepted = plain_accept(model_hosts, kept + wanted)
  for given in limits + wanted { expect (spare(after, given) >= 0) == accepted.has(given) }

  // First those that weren't met are widened, and then any that are dragged with nothing to spare.
  var due = wanted.filter(given => accepted.has(given) and not kept.has(given))
  var widened = List<Limit>(), expected = copy before
  while not due.is_empty() {
    for given in due {
      gaps = implied_gaps(model_hosts, accepted)
      back = gaps[given.follower][given.leader] else panic("each wish has a limit against it")
      accepted.push(Limit { ..given, gap: -back })
    }

    widened.extend(due)
    expected = plain_solve(model_hosts, accepted)
    due = wanted.filter(given => {
      has_moved = [given.leader, given.follower].any(host => expected[host] != before[host])
      has_moved and spare(expected, given) == 0 and not widened.has(given)
    })
  }

  expect after == expected
}
