// Decides which calls to believe, when no shift of the clocks can put them all in order.
import ./solver { Limit, Wish }
import ./span { Nanos }

// A parent and a child on different hosts. A call's shift is how much more the callee's clock is
// moved than the caller's. The child starts before its parent at any shift below `least`.
pub data Call { caller: Size, callee: Size, least: Nanos, end: End }
  where least <= (end.most() else least)

// What a call asks of its child's end. An answer "closes late" if it's longer than the parent that
// it answers. It's then out of order at any shift, so only its start has a say in the vote.
pub type End =
  // The child may outlive its parent.
  | free
  // It's an answer, which ends in time at any shift up to `most`.
  | fits(most: Nanos)
  // It closes late for a client call, and starts before that ends at any shift up to `latest`.
  | closes_late(latest: Nanos)
  // It closes late for any other parent, such as a proxy's own span, which doesn't draw it back.
  | closes_late_for_proxy

// The largest shift that the call agrees with, if there is one.
pub fn End.most(self) -> Nanos? {
  if self is :fits(most) { most } else { none }
}

fn Call.closes_late(self) -> Bool { @end is :closes_late(_) | :closes_late_for_proxy }

pub spec fn Call.agrees_with(self, shift: Int) -> Bool {
  @least <= shift <= (@end.most() else shift)
}

// The smallest shift that the call agrees with.
fn Call.nearest(self) -> Nanos { max(@least, min(@end.most() else 0, 0)) }

pub fn Call.agrees_as_recorded(self) -> Bool { @nearest() == 0 }

fn Call.start_limit(self) -> Limit { Limit { leader: @caller, follower: @callee, gap: @least } }

pub fn Call.limits(self) -> List<Limit> {
  :fits(most) = @end else return [@start_limit()]
  [@start_limit(), Limit { leader: @callee, follower: @caller, gap: -most }]
}

// An answer that closes late should start during its client call, and at best with it.
pub fn Call.wish(self) -> Wish? {
  :closes_late(latest) = @end else return none
  Wish { limit: Limit { leader: @callee, follower: @caller, gap: -latest }, ideal_gap: -@least }
}

// Returns the limits that no vote can overrule: a child that didn't start early mustn't be made to.
pub fn sound_starts(calls: [Call]) -> List<Limit> {
  calls.filter(call => call.least <= 0).map(call => call.start_limit())
}

// The call's two hosts, whichever of them made it.
fn Call.hosts(self) -> (Size, Size) { (min(@caller, @callee), max(@caller, @callee)) }

// Two hosts vote on how much more the later one is moved than the earlier. This converts between
// that and how much more the callee is moved than the caller.
fn Call.sign(self) -> Nanos {
  if @callee > @caller { 1 } else { -1 }
}

// What the vote between two hosts means for one of their calls.
type Verdict = kept | mended | overruled | rejected

table verdict_of(agreed_before: Bool, agrees_now: Bool) -> Verdict {
  true  | true  => :kept
  false | true  => :mended
  true  | false => :overruled
  false | false => :rejected
}

fn Call.verdict(self, shift: Nanos) -> Verdict {
  own = shift * @sign()
  verdict_of(@agrees_as_recorded(), @least <= own <= (@end.most() else own))
}

// Returns the calls in the order in which to meet their limits. Calls between the same two hosts
// that have the same verdict are a group, and larger groups go first, with the rejected last of
// all. A vote mends more calls than it overrules, so this order carries it out unless other hosts'
// calls are in the way. Among equals, the smallest errors go first, and so those with none.
pub fn by_priority(calls: [Call]) -> List<Call> {
  claim every call in calls { result.has(call) }
  claim every call in result { calls.has(call) }

  by_hosts = calls.group_by(call => call.hosts())
  var ranked = List<(Call, Size)>()
  for _, peers in by_hosts {
    invariant every hosts, group in by_hosts {
      _rest.has(hosts) or every call in group { ranked.any(entry => entry.0 == call) }
    }

    ranked.append(weigh(peers))
  }

  prove every call in calls { by_hosts[call.hosts()].has(call) }
  ranked.sort_by(((call, weight)) => (-weight, call.nearest().abs()))
  ranked.map(((call, _)) => call)
}

// Returns the calls between two hosts, each with the size of its group, or 0 if it's rejected.
fn weigh(peers: [Call]) -> List<(Call, Size)> {
  claim every call in peers { result.any(entry => entry.0 == call) }
  claim every entry in result { peers.has(entry.0) }

  shift = winning_shift(peers)
  groups = peers.group_by(call => call.verdict(shift))
  var weighed = List<(Call, Size)>()
  for verdict, group in groups {
    invariant every entry in weighed { peers.has(entry.0) }
    invariant every key, calls in groups {
      _rest.has(key) or every call in calls { weighed.any(entry => entry.0 == call) }
    }

    weight = if verdict is :rejected { 0 } else { group.size }
    weighed.append(group.map(call => (call, weight)))
  }

  prove every call in peers { groups[call.verdict(shift)].has(call) }
  weighed
}

// Returns the shift that most calls between two hosts agree with, of those that make no child start
// early and leave no more out of order. A tie goes to the one that overrules fewest, and then to
// the smallest.
fn winning_shift(peers: [Call]) -> Nanos {
  starts = Tally.of(sound_starts(peers))
  all = tally_of(peers, _ => true)
  fitting = tally_of(peers, call => not call.closes_late())
  in_order = tally_of(peers, call => call.agrees_as_recorded())

  // The winner is as small as the calls that agree with it allow, so it's 0 or one call's nearest.
  improvements = peers
    .map(call => call.nearest() * call.sign())
    .filter(shift => starts.unmet(shift) == 0 and fitting.unmet(shift) <= fitting.unmet(0))
    .filter(shift => all.unmet(shift) < all.unmet(0))
  improvements.min_by(shift => (all.unmet(shift), in_order.unmet(shift), shift.abs())) else 0
}

// Counts the limits between two hosts that a shift doesn't meet. Both lists are sorted.
type Tally { floors: List<Nanos>, ceilings: List<Nanos> }

fn Tally.of(limits: [Limit]) -> Tally {
  var floors = List<Nanos>(), ceilings = List<Nanos>()
  for Limit { leader, follower, gap } in limits {
    if follower > leader { floors.push(gap) } else { ceilings.push(-gap) }
  }

  Tally { floors: floors.sorted(), ceilings: ceilings.sorted() }
}

// A shift can miss only one of a call's limits, so this tally counts calls.
fn tally_of(calls: [Call], is_counted: fn(Call) -> Bool) -> Tally {
  Tally.of(calls.filter(is_counted).flat_map(call => call.limits()))
}

fn Tally.unmet(self, shift: Nanos) -> Int {
  above = @floors.size - @floors.partition_point(floor => floor <= shift)
  above + @ceilings.partition_point(ceiling => ceiling < shift)
}
