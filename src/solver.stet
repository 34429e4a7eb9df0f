// Chooses a shift for each host's clock, from limits on the differences between shifts. Hosts are
// numbered from 0, in the order in which their clocks are trusted.
import ./span { Nanos }

part proofs/solver

// Asks that the shift of `follower` be at least `gap` more than the shift of `leader`.
pub data Limit { leader: Size, follower: Size, gap: Nanos }

// The limits that have been accepted are stored under both of their hosts, each time as the other
// host and the largest gap.
type Solver {
  shifts: List<Nanos>,
  followers: List<Map<Size, Nanos>>,
  leaders: List<Map<Size, Nanos>>,
}
  claim @followers.size == @shifts.size
    and @leaders.size == @shifts.size
    and are_mirrored(@followers, @leaders)
    and are_mirrored(@leaders, @followers)
  // The shifts always meet every limit that has been accepted.
  claim meets_all(@shifts, @followers)

// How many limits are prepared for at once, and how many of a host's moves among them make it worth
// trying one early. These were chosen by timing, and change no answer.
const lookahead = 1024
const moves_per_try = 8

// Returns shifts that meet each limit, unless it conflicts with those that were accepted before it.
// Each host in turn moves as little as the hosts before it allow, so host 0 never moves.
pub fn solve(host_count: Size, limits: [Limit]) -> List<Nanos> {
  claim result.size == host_count
  claim if host_count > 0 { result[0] == 0 }

  // Nothing moves without a reason.
  claim if needs_no_shift(limits) {
    every shift in result { shift == 0 }
  }

  // Limits that need no shift can't conflict, so those that come before any other are met.
  claim every at, limit in limits {
    if needs_no_shift(limits[..at + 1]) { meets(result, limit) }
  }

  var solver = Solver.new(List.filled(host_count, Nanos(0)))
  solver.accept_in_turn(limits)
  solver.settle()
  solver.shifts
}

// A limit that's wanted only if there's room for it. If it takes a move, its gap is then widened
// toward `ideal_gap`. An answer that closes late makes one: with its limit met it starts before its
// call ends, and at its ideal gap the two start together.
pub data Wish { limit: Limit, ideal_gap: Nanos }

// Moves the hosts on from `shifts`, to meet the wishes that those don't. No limit or wish that was
// met is broken. Where wishes conflict, the earlier gets room first, and is then widened first.
pub fn grant(shifts: [Nanos], limits: [Limit], wishes: [Wish]) -> List<Nanos> {
  claim result.size == shifts.size
  claim if shifts.first() == 0 { result[0] == 0 }
  claim if wishes.is_empty() { result == shifts }
  claim every limit in limits {
    if meets(shifts, limit) { meets(result, limit) }
  }

  claim every wish in wishes {
    if meets(shifts, wish.limit) { meets(result, wish.limit) }
  }

  var solver = Solver.new(shifts)
  unmet = wishes.filter(wish => not solver.is_met(wish.limit))
  if unmet.is_empty() { return shifts }

  // No call is overruled, and the answers that already start during their calls stay so.
  solver.keep_those_met(limits + wishes.map(wish => wish.limit))

  // The rest each get room to start during their calls, or move nothing if there's none.
  solver.accept_in_turn(unmet.map(wish => wish.limit))
  granted = unmet.filter(wish => solver.is_met(wish.limit))

  // Then each gets as near to its call's start as it can, and so does any that this leaves behind.
  solver.widen_in_rounds(granted, wishes, shifts)
  solver.shifts
}

// Accepts the limits that are already met, so that no later move can break them.
fn Solver.keep_those_met(edit self, limits: [Limit]) {
  claim @shifts.size == old @shifts.size
  claim every limit in limits {
    if meets(old @shifts, limit) { is_accepted(@followers, limit) }
  }

  met = limits.filter(limit => @is_met(limit))
  @accept_in_turn(met)
}

// Widens the `granted` wishes in turn, and settles the hosts. It then does the same for any of
// `wishes` that this has dragged along, until there are none. Between two hosts, only the first
// wish in each direction is widened.
fn Solver.widen_in_rounds(edit self, take granted: List<Wish>, wishes: [Wish], before: [Nanos]) {
  claim @shifts.size == old @shifts.size and keeps_accepted(old @followers, @followers)
  claim if @shifts.size > 0 { @shifts[0] == 0 }

  var due = granted, widened = Set<(Size, Size)>()
  loop {
    for wish in due {
      if widened.add(wish.limit.hosts()) { @widen(wish) }
    }

    @settle()
    due = wishes.filter(wish => @is_dragged(wish, before) and not widened.has(wish.limit.hosts()))
    if due.is_empty() { return }
  }
}

// Returns whether a wish is only just met, and one of its hosts has moved since `before`. Its
// answer then starts in its call's last nanosecond, having been dragged along to stay in the call.
fn Solver.is_dragged(self, wish: Wish, before: [Nanos]) -> Bool {
  Limit { leader, follower, .. } = wish.limit
  @shortfall(wish.limit) == 0
    and (@shifts[leader] != before[leader] or @shifts[follower] != before[follower])
}

fn Limit.hosts(self) -> (Size, Size) { (@leader, @follower) }

fn Solver.new(take shifts: List<Nanos>) -> Solver {
  links = List.filled(shifts.size, Map<Size, Nanos>())
  Solver { shifts, followers: links, leaders: links }
}

// Accepts each limit, unless it conflicts with those that were accepted before it.
fn Solver.accept_in_turn(edit self, limits: [Limit]) {
  claim @shifts.size == old @shifts.size and keeps_accepted(old @followers, @followers)
  claim if need_no_move(old @shifts, limits) { @shifts == old @shifts }
  claim every at, limit in limits {
    if need_no_move(old @shifts, limits[..at + 1]) { is_accepted(@followers, limit) }
  }

  var prepared = 0
  for done, limit in limits {
    invariant if need_no_move(old @shifts, limits[..done]) { @shifts == old @shifts }
    invariant every at in 0..done {
      if need_no_move(old @shifts, limits[..at + 1]) { is_accepted(@followers, limits[at]) }
    }

    if done >= prepared and not @is_met(limit) {
      prepared = min(done + lookahead, limits.size)
      @prepare_for(limits[done..prepared])
    }

    @accept_if_possible(limit)
  }
}

// Limits that each need a host to move a little more would drag the same hosts along again and
// again. So where a host has many moves ahead, this makes the largest first. That one may be in
// conflict, so it goes on to the 2nd, the 4th and so on. It accepts nothing, so no answer changes.
fn Solver.prepare_for(edit self, limits: [Limit]) {
  claim @shifts.size == old @shifts.size and identical(@followers, old @followers)

  unmet = limits.filter(limit => not @is_met(limit)).sorted_by(limit => -@shortfall(limit))
  for _, moves in unmet.group_by(limit => max(limit.leader, limit.follower)) {
    var rank = 1
    while rank <= moves.size / moves_per_try {
      @make_room(moves[rank - 1], :all_or_nothing)
      rank *= 2
    }
  }
}

// Moves each host in turn as near to no shift as the hosts before it allow.
fn Solver.settle(edit self) {
  claim @shifts.size == old @shifts.size and identical(@followers, old @followers)
  claim if @shifts.size > 0 { @shifts[0] == 0 }
  claim if (every shift in old @shifts { shift == 0 }) { @shifts == old @shifts }

  for host in 0..@shifts.size {
    @move(host, -@shifts[host], :as_far_as_possible, other => other < host)
  }
}

// Accepts as wide a gap as the accepted limits allow, up to the ideal one.
fn Solver.widen(edit self, wish: Wish) {
  claim @shifts.size == old @shifts.size and keeps_accepted(old @followers, @followers)

  ideal = Limit { ..wish.limit, gap: wish.ideal_gap }
  @make_room(ideal, :as_far_as_possible)
  @accept_if_possible(Limit { ..ideal, gap: ideal.gap - max(@shortfall(ideal), 0) })
}

fn Solver.is_met(self, limit: Limit) -> Bool { @shortfall(limit) <= 0 }

fn Solver.shortfall(self, limit: Limit) -> Nanos {
  limit.gap - (@shifts[limit.follower] - @shifts[limit.leader])
}

fn Solver.accept_if_possible(edit self, limit: Limit) {
  claim @shifts.size == old @shifts.size and keeps_accepted(old @followers, @followers)
  claim if meets(old @shifts, limit) { @shifts == old @shifts and is_accepted(@followers, limit) }

  @make_room(limit, :all_or_nothing)
  if not @is_met(limit) { return }

  Limit { leader, follower, gap } = limit
  largest = max(gap, @followers[leader].get(follower) else gap)
  @followers[leader][follower] = largest
  @leaders[follower][leader] = largest
}

// Moves one of a limit's hosts toward meeting it, if it isn't met.
fn Solver.make_room(edit self, limit: Limit, extent: Extent) {
  Limit { leader, follower, .. } = limit
  shortfall = @shortfall(limit)
  if shortfall <= 0 { return }

  // Moving either host gives the same answer, but the later one usually drags fewer along.
  if follower > leader {
    @move(follower, shortfall, extent, other => other == leader)
  } else {
    @move(leader, -shortfall, extent, other => other == follower)
  }
}

// Giving up at the first sign of a pinned host is much quicker than finding how far a move can go.
type Extent = all_or_nothing | as_far_as_possible

// Moves a host by `amount`, but never so as to move a pinned host.
fn Solver.move(edit self, host: Size, amount: Nanos, extent: Extent, is_pinned: fn(Size) -> Bool) {
  claim identical(@followers, old @followers) and identical(@leaders, old @leaders)
  claim @shifts.size == old @shifts.size
  claim if amount == 0 { @shifts == old @shifts }
  claim every other in 0..@shifts.size {
    if is_pinned(other) { @shifts[other] == (old @shifts)[other] }
  }

  claim if host < @shifts.size and (every other: Size { not is_pinned(other) }) {
    @shifts[host] == (old @shifts)[host] + amount
  }

  direction: Nanos = if amount > 0 { 1 } else { -1 }
  drag = @find_drag(host, amount * direction, direction, extent, is_pinned) else return
  spec before = @shifts
  for other, slack in drag.slacks {
    invariant every each in 0..before.size {
      @shifts[each]
        == before[each] + if _rest.has(each) { 0 } else { drag.pull_on(each) * direction }
    }

    @shifts[other] += (drag.distance - slack) * direction
  }

  proof drag_keeps_limits(before, @shifts, @followers, @leaders, direction, drag)
}

// How far a host can move, and which hosts move with it. Each lags behind it by a slack.
data Drag { distance: Nanos, slacks: Map<Size, Nanos> }

// Other hosts are dragged along once the slack in the limits that lead to them is used up, so this
// is Dijkstra's search with slack for distance.
fn Solver.find_drag(
  self,
  host: Size,
  wanted: Nanos,
  direction: Nanos,
  extent: Extent,
  is_pinned: fn(Size) -> Bool,
) -> Drag? {
  proved require wanted >= 0 and (direction == 1 or direction == -1)
  claim if result is some(drag) {
    drag.is_whole(@shifts, if direction > 0 { @followers } else { @leaders }, direction)
  }

  claim if result is some(drag) {
    every other, _ in drag.slacks { not is_pinned(other) }
  }

  claim if result is some(drag) { drag.distance <= wanted }
  claim if (every other: Size { not is_pinned(other) }) {
    result is some(drag) and drag.pull_on(host) == wanted
  }

  links = if direction > 0 { @followers } else { @leaders }
  prove have_slack(@shifts, links, direction)
  var dragged = Map<Size, Nanos>(), queue = Heap<(Nanos, Size)>()
  queue.push((0, host), is_nearer)
  while queue.pop(is_nearer) is some((slack, next)) and slack < wanted {
    invariant is_heap(queue.items(), is_nearer)
    invariant every item in queue.items() { item.0 >= 0 }
    invariant every other, lag in dragged {
      0 <= lag < wanted and other < @shifts.size and not is_pinned(other)
    }

    // Hosts are reached in order of slack, so the first way to each is the tightest.
    invariant every _, lag in dragged {
      every item in queue.items() { lag <= item.0 }
    }

    invariant dragged.get(host) == 0 or (dragged.is_empty() and queue.items() == [(0, host)])

    // No limit that leads from a dragged host has been overlooked.
    invariant every from, lag in dragged {
      every to, gap in links[from] {
        is_reached(
          dragged,
          queue.items(),
          wanted,
          to,
          lag + slack_of(@shifts, from, to, gap, direction),
        )
      }
    }

    if dragged.has(next) { continue }
    if is_pinned(next) { return Drag { distance: slack, slacks: dragged } }

    dragged[next] = slack
    neighbors = links[next]
    for other, gap in neighbors {
      invariant is_heap(queue.items(), is_nearer)
      invariant every item in queue.items() { item.0 >= slack }
      invariant every from, lag in dragged {
        every to, size in links[from] {
          (from == next and _rest.has(to))
            or is_reached(
              dragged,
              queue.items(),
              wanted,
              to,
              lag + slack_of(@shifts, from, to, size, direction),
            )
        }
      }

      total = slack + (@shifts[other] - @shifts[next]) * direction - gap
      if total >= wanted { continue }
      if extent is :all_or_nothing and is_pinned(other) { return none }
      queue.push((total, other), is_nearer)
    }
  }

  Drag { distance: wanted, slacks: dragged }
}

fn is_nearer(a: (Nanos, Size), b: (Nanos, Size)) -> Bool { a < b }

pub spec fn needs_no_shift(limits: [Limit]) -> Bool {
  every limit in limits { limit.gap <= 0 }
}

pub spec fn meets(shifts: [Nanos], limit: Limit) -> Bool {
  limit.leader < shifts.size
    and limit.follower < shifts.size
    and shifts[limit.follower] - shifts[limit.leader] >= limit.gap
}
