// Why moving a host, and those that it drags along, breaks no limit that has been accepted.
part of solver

spec fn are_mirrored(links: [Map<Size, Nanos>], back: [Map<Size, Nanos>]) -> Bool {
  every from in 0..links.size {
    every to, gap in links[from] { to < back.size and back[to].get(from) == gap }
  }
}

spec fn meets_all(shifts: [Nanos], followers: [Map<Size, Nanos>]) -> Bool {
  have_slack(shifts, followers, 1)
}

spec fn is_accepted(followers: [Map<Size, Nanos>], limit: Limit) -> Bool {
  limit.leader < followers.size
    and followers[limit.leader].get(limit.follower) is some(gap)
    and gap >= limit.gap
}

spec fn keeps_accepted(before: [Map<Size, Nanos>], after: [Map<Size, Nanos>]) -> Bool {
  every limit: Limit {
    if is_accepted(before, limit) { is_accepted(after, limit) }
  }
}

spec fn need_no_move(shifts: [Nanos], limits: [Limit]) -> Bool {
  every limit in limits {
    slack_of(shifts, limit.leader, limit.follower, limit.gap, 1) >= 0
  }
}

// How far `from` can move in `direction` before a limit makes `to` move too.
spec fn slack_of(shifts: [Nanos], from: Int, to: Int, gap: Int, direction: Int) -> Int {
  ahead = (shifts.get(to) else 0) - (shifts.get(from) else 0)
  (if direction > 0 { ahead } else { -ahead }) - gap
}

spec fn have_slack(shifts: [Nanos], links: [Map<Size, Nanos>], direction: Int) -> Bool {
  every from in 0..links.size {
    every to, gap in links[from] {
      to < shifts.size and slack_of(shifts, from, to, gap, direction) >= 0
    }
  }
}

// The search has dealt with a way to `host` that has this much slack, or has it in the queue.
spec fn is_reached(
  dragged: Map<Size, Nanos>,
  queue: [(Nanos, Size)],
  wanted: Int,
  host: Size,
  slack: Int,
) -> Bool {
  slack >= wanted
    or (dragged.get(host) is some(lag) and lag <= slack)
    or any item in queue { item.0 == slack and item.1 == host }
}

// How far a host is moved.
spec fn Drag.pull_on(self, host: Size) -> Int { @distance - (@slacks.get(host) else @distance) }

// No host is pulled backward, and none is left further behind than a limit's slack allows.
spec fn Drag.is_whole(self, shifts: [Nanos], links: [Map<Size, Nanos>], direction: Int) -> Bool {
  every from, lag in @slacks {
    0 <= lag <= @distance and from < links.size and every to, gap in links[from] {
      @pull_on(from) <= @pull_on(to) + slack_of(shifts, from, to, gap, direction)
    }
  }
}

proof fn drag_keeps_limits(
  before: [Nanos],
  after: [Nanos],
  followers: [Map<Size, Nanos>],
  leaders: [Map<Size, Nanos>],
  direction: Int,
  drag: Drag,
) {
  require direction == 1 or direction == -1
  require after.size == before.size,
    followers.size == before.size,
    leaders.size == before.size,
    before.size <= 1 << 48
  require are_mirrored(followers, leaders), meets_all(before, followers)
  require drag.is_whole(before, if direction > 0 { followers } else { leaders }, direction)
  require every host in 0..before.size {
    after[host] == before[host] + drag.pull_on(host) * direction
  }

  claim meets_all(after, followers)
}
