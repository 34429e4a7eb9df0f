// Chooses a shift for each host's clock, from limits on the differences between shifts. Hosts are
// numbered from 0, in the order in which their clocks are trusted.
import ./span { Nanos }

// Asks that the shift of `follower` be at least `gap` more than the shift of `leader`.
pub data Limit { leader: Size, follower: Size, gap: Nanos }

// The shifts always meet every limit that has been accepted. Those are stored under both of their
// hosts, each time as the other host and the largest gap.
type Solver {
  shifts: List<Nanos>,
  followers: List<Map<Size, Nanos>>,
  leaders: List<Map<Size, Nanos>>,
}

// Returns shifts that meet each limit, unless it conflicts with those that were accepted before it.
// Each host in turn moves as little as the hosts before it allow, so host 0 never moves.
pub fn solve(host_count: Size, limits: [Limit]) -> List<Nanos> {
  var solver = Solver {
    shifts: List.filled(host_count, Nanos(0)),
    followers: List.filled(host_count, Map<Size, Nanos>()),
    leaders: List.filled(host_count, Map<Size, Nanos>()),
  }

  for limit in limits { solver.accept_if_possible(limit) }
  for host in 0..host_count {
    solver.move(host, -solver.shifts[host], :as_far_as_possible, other => other < host)
  }

  solver.shifts
}

fn Solver.shortfall(self, limit: Limit) -> Nanos {
  limit.gap - (@shifts[limit.follower] - @shifts[limit.leader])
}

fn Solver.accept_if_possible(edit self, limit: Limit) {
  Limit { leader, follower, gap } = limit
  shortfall = @shortfall(limit)
  if shortfall > 0 {
    // Moving either host gives the same answer, but the later one usually drags fewer along.
    if follower > leader {
      @move(follower, shortfall, :all_or_nothing, other => other == leader)
    } else {
      @move(leader, -shortfall, :all_or_nothing, other => other == follower)
    }

    if @shortfall(limit) > 0 { return }
  }

  largest = max(gap, @followers[leader].get(follower) else gap)
  @followers[leader][follower] = largest
  @leaders[follower][leader] = largest
}

// Giving up at the first sign of a pinned host is much quicker than finding how far a move can go.
type Extent = all_or_nothing | as_far_as_possible

// Moves a host by `amount`, but never so as to move a pinned host. Other hosts are dragged along
// once the slack in the limits that lead to them is used up, so this is Dijkstra's search with
// slack for distance.
fn Solver.move(edit self, host: Size, amount: Nanos, extent: Extent, is_pinned: fn(Size) -> Bool) {
  direction: Nanos = if amount > 0 { 1 } else { -1 }
  var distance = amount * direction, dragged = Map<Size, Nanos>(), queue = Heap<(Nanos, Size)>()
  queue.push((0, host), is_nearer)
  while queue.pop(is_nearer) is some((slack, next)) and slack < distance {
    if dragged.has(next) { continue }
    if is_pinned(next) {
      distance = slack
      break
    }

    dragged[next] = slack
    neighbors = if amount > 0 { @followers[next] } else { @leaders[next] }
    for other, gap in neighbors {
      total = slack + (@shifts[other] - @shifts[next]) * direction - gap
      if total >= distance { continue }
      if extent is :all_or_nothing and is_pinned(other) { return }
      queue.push((total, other), is_nearer)
    }
  }

  for other, slack in dragged { @shifts[other] += (distance - slack) * direction }
}

fn is_nearer(a: (Nanos, Size), b: (Nanos, Size)) -> Bool { a < b }
