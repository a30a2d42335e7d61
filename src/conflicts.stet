// The checks that decide whether a flight can use a stand.
import time
import ./airport { Flight, Gap, Instant, Name, NeighborLimit, Plan, Stand, Stay, Timing }

// The ways in which two flights can be in each other's way.
pub type Clash = same_stand | overlapping_stand | neighbor | pushback_lane | taxi_lane

pub type Conflict = too_large | no_arrival_route | clash(kind: Clash, other: Flight)

// ## A flight and its stand

fn is_too_large(flight: Flight) -> Bool { flight.size.wingspan > flight.stand.max_size.wingspan }

fn lacks_route(flight: Flight) -> Bool {
  flight.route is not :no_passengers and not flight.stand.routes.has(flight.route)
}

pub fn suits_stand(flight: Flight) -> Bool { not is_too_large(flight) and not lacks_route(flight) }

// ## Two flights

fn stands_overlap(a: Stand, b: Stand) -> Bool {
  a.covers(b.name) or b.covers(a.name) or a.parts.any(part => b.parts.has(part))
}

fn restricts(a: Flight, b: Flight) -> Bool {
  a.stand.neighbor_limits.any(limit => {
    is_in_force = a.size.wingspan >= limit.from_size.wingspan and b.stand.covers(limit.neighbor)
    is_in_force and not (limit.max_size is some(largest) and b.size.wingspan <= largest.wingspan)
  })
}

// Whether the two would clash if their times did. A flight doesn't clash with its own place in the
// plan, which the proposal would replace.
fn clash_in_space(kind: Clash, a: Flight, b: Flight) -> Bool {
  a.name != b.name and match kind {
    :same_stand => a.stand.name == b.stand.name
    :overlapping_stand => a.stand.name != b.stand.name and stands_overlap(a.stand, b.stand)
    :neighbor => not stands_overlap(a.stand, b.stand) and (restricts(a, b) or restricts(b, a))
    :pushback_lane | :taxi_lane => a.stand.lanes.any(lane => b.stand.lanes.has(lane))
  }
}

pub type Phase = taxiing_in | on_stand | pushing_back

// What another flight has to be doing to clash in this way with one that's in this phase.
table clashing_phase(kind: Clash, phase: Phase) -> Phase? {
  :same_stand or :overlapping_stand or :neighbor | :on_stand => :on_stand
  :pushback_lane | :pushing_back                             => :pushing_back
  :taxi_lane     | :taxiing_in                               => :pushing_back
  :taxi_lane     | :pushing_back                             => :taxiing_in
  _              | _                                         => none
}

// A stretch of time that includes its start but not its end.
data Period { start: Int, end: Int }

// The part of the period from `since` on, or none if it's over by then.
fn Period.remaining(self, since: Instant?) -> Period? {
  at = since else return self
  if at < @end { Period { start: max(@start, at), end: @end } } else { none }
}

fn period_of(timing: Timing, phase: Phase, stay: Stay) -> Period {
  match phase {
    :taxiing_in => Period { start: stay.arrival - timing.taxi_in, end: stay.arrival }
    :on_stand => Period { start: stay.arrival, end: stay.departure + timing.clearance() }
    :pushing_back => Period { start: stay.departure, end: stay.departure + timing.pushback }
  }
}

const max_shift = time.max_millis - time.min_millis + 2 * airport.max_gap_minutes * 60_000

// A change to a flight's times, in milliseconds. A delay is positive.
pub type Shift = Int where -max_shift <= it <= max_shift

// A range of shifts, without its ends, at which a flight would clash during one of its phases.
pub data Blocked { phase: Phase, above: Shift, below: Shift }

pub fn Blocked.has(self, shift: Int) -> Bool { @above < shift < @below }

// Whether the flight would clash if it arrived `wait` later, and departed `delay` later.
pub spec fn Blocked.rules_out(self, wait: Int, delay: Int) -> Bool {
  match @phase {
    :taxiing_in => @above < wait < @below
    :on_stand => @above < delay and wait < @below
    :pushing_back => @above < delay < @below
  }
}

// The shifts of `stay` that would make this phase of it clash in time with `other`, if any would.
// Here and below, `since` disregards a clash that's over by then.
fn blocked_by(
  timing: Timing,
  kind: Clash,
  phase: Phase,
  stay: Stay,
  other: Stay,
  since: Instant?,
) -> Blocked? {
  ours = period_of(timing, phase, stay)
  theirs = try period_of(timing, try clashing_phase(kind, phase), other).remaining(since)
  Blocked { phase, above: theirs.start - ours.end, below: theirs.end - ours.start }
}

// Whether the times could clash, if the first stay began and ended up to `max_delay` late.
// It's inline so that the checks with no `since` don't pay for it.
inline fn could_meet(
  timing: Timing,
  kind: Clash,
  stay: Stay,
  max_delay: Gap,
  other: Stay,
  since: Instant? = none,
) -> Bool {
  Phase.all.any(phase => {
    blocked_by(timing, kind, phase, stay, other, since) is some(range)
      and range.above < max_delay
      and range.below > 0
  })
}

// Taxiing in and pushing back can only meet if both take time.
fn can_occur(timing: Timing, kind: Clash) -> Bool {
  kind is not :taxi_lane or (timing.taxi_in > 0 and timing.pushback > 0)
}

fn clash(timing: Timing, kind: Clash, a: Flight, b: Flight, since: Instant? = none) -> Bool {
  can_occur(timing, kind)
    and could_meet(timing, kind, a.stay, max_delay: 0, b.stay, since)
    and clash_in_space(kind, a, b)
}

// Whether every phase of the first stay is over by the time that any of the second's begins.
fn is_over_before(timing: Timing, first: Stay, second: Stay) -> Bool {
  first.departure + timing.clearance() <= second.arrival - timing.taxi_in
}

pub fn clash_at_all(timing: Timing, a: Flight, b: Flight) -> Bool {
  claim result == Clash.all.any(kind => clash(timing, kind, a, b))

  // A search for swaps asks this of every flight for every stand, and most are hours apart.
  if is_over_before(timing, a.stay, b.stay) or is_over_before(timing, b.stay, a.stay) {
    return false
  }

  Clash.all.any(kind => clash(timing, kind, a, b))
}

// ## A flight and the plan

// Whether a flight passes every check.
pub spec fn passes(plan: Plan, flight: Flight) -> Bool { passes_since(plan, flight, none) }

pub spec fn passes_since(plan: Plan, flight: Flight, since: Instant?) -> Bool {
  suits_stand(flight) and every other in plan.flights {
    every kind: Clash { not clash(plan.timing, kind, flight, other, since) }
  }
}

pub fn find(plan: Plan, flight: Flight) -> List<Conflict> {
  claim result.is_empty() == passes(plan, flight)
  claim result.has(:too_large) == is_too_large(flight)
  claim result.has(:no_arrival_route) == lacks_route(flight)

  // Every clash is listed, and nothing else is.
  claim every other in plan.flights {
    every kind: Clash {
      if clash(plan.timing, kind, flight, other) { result.has(:clash(kind, other)) }
    }
  }

  claim every conflict in result {
    if conflict is :clash(kind, other) {
      plan.flights.has(other) and clash(plan.timing, kind, flight, other)
    }
  }

  var found = List<Conflict>()
  if is_too_large(flight) { found.push(:too_large) }
  if lacks_route(flight) { found.push(:no_arrival_route) }
  for other in plan.flights {
    for kind in Clash.all {
      if clash(plan.timing, kind, flight, other) { found.push(:clash(kind, other)) }
    }
  }

  found
}

// Whether both flights would pass every check, if both replaced their places in the plan.
pub fn pass_together(plan: Plan, a: Flight, b: Flight) -> Bool {
  suits_stand(a)
    and suits_stand(b)
    and not clash_at_all(plan.timing, a, b)
    and plan.flights.all(other => {
      is_in_the_way = clash_at_all(plan.timing, a, other) or clash_at_all(plan.timing, b, other)
      not is_in_the_way or other.name == a.name or other.name == b.name
    })
}

// The shifts that would make the flight clash with another.
pub fn blocked_shifts(plan: Plan, flight: Flight, since: Instant? = none) -> List<Blocked> {
  claim every stay: Stay {
    passes_since(plan, Flight { ..flight, stay }, since)
      == (suits_stand(flight) and avoids(result, flight.stay, stay))
  }

  var ranges = List<Blocked>()
  for other in plan.flights {
    spec before = ranges
    for count, kind in Clash.all {
      invariant every stay: Stay {
        avoids(ranges, flight.stay, stay)
          == (avoids(before, flight.stay, stay) and every done in Clash.all[..count] {
            not clash(plan.timing, done, Flight { ..flight, stay }, other, since)
          })
      }

      if not (can_occur(plan.timing, kind) and clash_in_space(kind, flight, other)) { continue }
      add_blocked(edit ranges, plan.timing, kind, flight.stay, other.stay, since)
    }
  }

  ranges
}

fn add_blocked(
  edit ranges: List<Blocked>,
  timing: Timing,
  kind: Clash,
  stay: Stay,
  other: Stay,
  since: Instant?,
) {
  claim every moved: Stay {
    avoids(ranges, stay, moved)
      == (avoids(old ranges, stay, moved) and not could_meet(timing, kind, moved, 0, other, since))
  }

  for phase in Phase.all {
    if blocked_by(timing, kind, phase, stay, other, since) is some(range) { ranges.push(range) }
  }
}

// Whether none of the ranges stops `stay` from being changed to `moved`.
spec fn avoids(ranges: [Blocked], stay: Stay, moved: Stay) -> Bool {
  every range in ranges {
    not range.rules_out(moved.arrival - stay.arrival, moved.departure - stay.departure)
  }
}

// Whether the groups hold the plan's flights but the named one, each with one stand and one size.
pub spec fn are_others(groups: [List<Flight>], plan: Plan, name: Name) -> Bool {
  (every other in plan.flights {
    other.name == name or any group in groups { group.has(other) }
  })
    and every group in groups {
      group.size > 0 and every other in group {
        plan.flights.has(other)
          and other.name != name
          and other.stand == group[0].stand
          and other.size == group[0].size
      }
    }
}

// Groups the other flights, so that the named one clashes in space with all of a group or none of
// it.
pub fn group_others(plan: Plan, name: Name) -> List<List<Flight>> {
  claim are_others(result, plan, name)

  others = plan.flights.filter(other => other.name != name)
  others.group_by(other => (other.stand, other.size)).values()
}

// The plan with only those flights that this one could clash with, if it left up to `max_delay`
// late and stayed at least as long.
pub fn within_reach(plan: Plan, groups: [List<Flight>], flight: Flight, max_delay: Gap) -> Plan {
  proved require are_others(groups, plan, flight.name)

  claim every stay: Stay {
    if 0
        <= stay.arrival - flight.stay.arrival
        <= stay.departure - flight.stay.departure
        <= max_delay {
      every since: Instant? {
        passes_since(result, Flight { ..flight, stay }, since)
          == passes_since(plan, Flight { ..flight, stay }, since)
      }
    }
  }

  var flights = List<Flight>()
  for at, group in groups {
    invariant every other in flights { plan.flights.has(other) }
    invariant every done in groups[..at] {
      every other in done {
        every kind: Clash {
          if can_occur(plan.timing, kind)
              and clash_in_space(kind, flight, other)
              and could_meet(plan.timing, kind, flight.stay, max_delay, other.stay) {
            flights.has(other)
          }
        }
      }
    }

    kinds = Clash.all.filter(
      kind => can_occur(plan.timing, kind) and clash_in_space(kind, flight, group[0])
    )
    if kinds.is_empty() { continue }
    flights += group.filter(other => {
      kinds.any(kind => could_meet(plan.timing, kind, flight.stay, max_delay, other.stay))
    })
  }

  Plan { ..plan, flights }
}

// ## What the checks guarantee

// **Symmetry.** Conflicts are the same whichever flight is asked about.
pub proof fn conflicts_are_mutual(plan: Plan, a: Flight, b: Flight, kind: Clash) {
  require plan.flights.has(a), plan.flights.has(b)

  claim find(plan, a).has(:clash(kind, b)) == find(plan, b).has(:clash(kind, a))
}

// **Size and routes.** A flight that fits has room for its wings, and its passengers have their
// route, whether it's to passport control or the domestic one.
pub proof fn stand_is_suitable(plan: Plan, flight: Flight) {
  claim if find(plan, flight).is_empty() {
    flight.size.wingspan <= flight.stand.max_size.wingspan
      and if flight.route is :passport_control { flight.stand.routes.has(:passport_control) }
  }

  claim if find(plan, flight).is_empty() and flight.route is :domestic {
    flight.stand.routes.has(:domestic)
  }
}

spec fn blocks(timing: Timing, flight: Flight, stand: Name, at: Int) -> Bool {
  (flight.stand.name == stand or flight.stand.parts.has(stand))
    and flight.stay.arrival <= at
    and (at < flight.stay.departure + timing.buffer or at < flight.stay.departure + timing.pushback)
}

// **Combined stands.** An aircraft blocks its stand, and each smaller one that the stand combines,
// for its whole stay, its pushback and the buffer. A flight that fits never needs one that's
// blocked.
pub proof fn no_stand_is_used_twice(
  plan: Plan,
  flight: Flight,
  other: Flight,
  stand: Name,
  at: Int,
) {
  require plan.flights.has(other), other.name != flight.name
  require blocks(plan.timing, flight, stand, at), blocks(plan.timing, other, stand, at)

  claim not find(plan, flight).is_empty()
}

// **Backing out.** Whatever the buffer, a flight that fits is never parked on ground that another
// is backing out of, and never backs out of ground where another is parked.
pub proof fn ground_is_kept_while_backing_out(
  plan: Plan,
  parked: Flight,
  leaving: Flight,
  ground: Name,
  at: Int,
) {
  require parked.name != leaving.name
  require parked.stand.name == ground or parked.stand.parts.has(ground)
  require leaving.stand.name == ground or leaving.stand.parts.has(ground)
  require parked.stay.arrival <= at <= parked.stay.departure
  require 0 <= at - leaving.stay.departure < plan.timing.pushback

  claim if plan.flights.has(leaving) { not find(plan, parked).is_empty() }
  claim if plan.flights.has(parked) { not find(plan, leaving).is_empty() }
}

// **Wings.** A flight that fits is never beside an aircraft that leaves it too little room, or that
// it leaves too little room for, whichever of them came first.
pub proof fn wings_stay_clear(
  plan: Plan,
  wide: Flight,
  beside: Flight,
  limit: NeighborLimit,
  at: Int,
) {
  require wide.name != beside.name, wide.stand.neighbor_limits.has(limit)
  require blocks(plan.timing, wide, wide.stand.name, at),
    blocks(plan.timing, beside, limit.neighbor, at)
  require wide.size.wingspan >= limit.from_size.wingspan
  require beside.size.wingspan > (limit.max_size?.wingspan else 0)

  claim if plan.flights.has(wide) { not find(plan, beside).is_empty() }
  claim if plan.flights.has(beside) { not find(plan, wide).is_empty() }
}

spec fn is_backing_out(timing: Timing, flight: Flight, lane: Name, at: Int) -> Bool {
  flight.stand.lanes.has(lane) and 0 <= at - flight.stay.departure < timing.pushback
}

// **Lanes.** A flight that fits never backs into a lane while another is backing into it.
pub proof fn no_lane_is_used_twice(plan: Plan, flight: Flight, other: Flight, lane: Name, at: Int) {
  require plan.flights.has(other), other.name != flight.name
  require is_backing_out(plan.timing, flight, lane, at),
    is_backing_out(plan.timing, other, lane, at)

  claim not find(plan, flight).is_empty()
}

spec fn is_taxiing_in(timing: Timing, flight: Flight, lane: Name, at: Int) -> Bool {
  flight.stand.lanes.has(lane) and 0 < flight.stay.arrival - at <= timing.taxi_in
}

// **Taxiing in.** A flight that fits never taxis in along a lane while another is backing into it,
// or backs into one while another is taxiing in.
pub proof fn way_in_stays_clear(
  plan: Plan,
  arriving: Flight,
  leaving: Flight,
  lane: Name,
  at: Int,
) {
  require arriving.name != leaving.name
  require is_taxiing_in(plan.timing, arriving, lane, at),
    is_backing_out(plan.timing, leaving, lane, at)

  claim if plan.flights.has(leaving) { find(plan, arriving).has(:clash(:taxi_lane, leaving)) }
  claim if plan.flights.has(arriving) { find(plan, leaving).has(:clash(:taxi_lane, arriving)) }
}

// ## That nothing is wrongly refused
// Checks that refused every flight would meet the claims above. These say that each conflict is a
// real one, in the same terms of stands, lanes and instants, and without the checks' own helpers.

// **Real misfits.** A stand is called too small, or without a route, only if it is.
pub proof fn misfits_are_real(plan: Plan, flight: Flight) {
  claim if find(plan, flight).has(:too_large) {
    flight.size.wingspan > flight.stand.max_size.wingspan
  }

  claim if find(plan, flight).has(:no_arrival_route) {
    flight.route != :no_passengers and not flight.stand.routes.has(flight.route)
  }
}

spec fn crowds(timing: Timing, wide: Flight, beside: Flight, at: Int) -> Bool {
  any limit in wide.stand.neighbor_limits {
    blocks(timing, wide, wide.stand.name, at)
      and blocks(timing, beside, limit.neighbor, at)
      and wide.size.wingspan >= limit.from_size.wingspan
      and beside.size.wingspan > (limit.max_size?.wingspan else 0)
  }
}

// Whether the two flights are in each other's way, in this manner, at this instant.
spec fn meet(timing: Timing, kind: Clash, a: Flight, b: Flight, at: Int) -> Bool {
  match kind {
    :same_stand => a.stand.name == b.stand.name
      and blocks(timing, a, a.stand.name, at)
      and blocks(timing, b, a.stand.name, at)
    :overlapping_stand => a.stand.name != b.stand.name and any stand: Name {
      blocks(timing, a, stand, at) and blocks(timing, b, stand, at)
    }
    :neighbor => crowds(timing, a, b, at) or crowds(timing, b, a, at)
    :pushback_lane => any lane in a.stand.lanes {
      is_backing_out(timing, a, lane, at) and is_backing_out(timing, b, lane, at)
    }
    :taxi_lane => any lane in a.stand.lanes {
      (is_taxiing_in(timing, a, lane, at) and is_backing_out(timing, b, lane, at))
        or (is_backing_out(timing, a, lane, at) and is_taxiing_in(timing, b, lane, at))
    }
  }
}

// Two flights that clash meet as soon as the later of them has arrived, or has entered the lane.
spec fn first_meeting(timing: Timing, kind: Clash, a: Flight, b: Flight) -> Int {
  match kind {
    :same_stand | :overlapping_stand | :neighbor => max(a.stay.arrival, b.stay.arrival)
    :pushback_lane => max(a.stay.departure, b.stay.departure)
    :taxi_lane => max(
      max(a.stay.arrival, b.stay.arrival) - timing.taxi_in,
      min(a.stay.departure, b.stay.departure),
    )
  }
}

// **Real clashes.** A clash names another flight of the plan, and at some instant the two would
// need one stand, break a limit between neighbors, or need one lane, as its kind says.
pub proof fn clashes_are_real(plan: Plan, flight: Flight, other: Flight, kind: Clash) {
  require find(plan, flight).has(:clash(kind, other))

  claim plan.flights.has(other) and other.name != flight.name
  claim any at: Int { meet(plan.timing, kind, flight, other, at) }

  prove meet(plan.timing, kind, flight, other, first_meeting(plan.timing, kind, flight, other))
}

// **No taxiing.** If taxiing in or backing out takes no time, then only the other checks decide.
pub proof fn taxi_lane_takes_time(plan: Plan, flight: Flight, other: Flight) {
  require plan.timing.taxi_in == 0 or plan.timing.pushback == 0

  claim not find(plan, flight).has(:clash(:taxi_lane, other))
}

// ## Conflicts that are over

// Whether the flight is in no other's way at `now`, or at any instant after it.
pub spec fn is_clear_from(plan: Plan, flight: Flight, now: Instant) -> Bool {
  // **The past.** Given `since`, the checks disregard the clashes that are over, and nothing else.
  claim passes_since(plan, flight, now) == (suits_stand(flight) and result)

  prove every other in plan.flights {
    every kind: Clash {
      if clash(plan.timing, kind, flight, other, now) {
        at = max(first_meeting(plan.timing, kind, flight, other), now)
        meet(plan.timing, kind, flight, other, at)
      }
    }
  }

  every other in plan.flights {
    other.name == flight.name or every kind: Clash {
      every at: Int { at < now or not meet(plan.timing, kind, flight, other, at) }
    }
  }
}
