// The checks that decide whether a flight can use a stand.
import time
import ./airport { Flight, Gap, Instant, Name, Plan, Stand, Stay, Timing }

// The ways in which two flights can be in each other's way.
pub type Clash = same_stand | overlapping_stand | neighbor | pushback_lane | taxi_lane

pub type Conflict = too_large | no_arrival_route | clash(kind: Clash, other: Flight)

// ## A flight and its stand

fn is_too_large(flight: Flight) -> Bool { flight.size.wingspan > flight.stand.max_size.wingspan }

fn lacks_route(flight: Flight) -> Bool {
  flight.route is not :no_passengers and not flight.stand.routes.has(flight.route)
}

pub fn suits_stand(flight: Flight) -> Bool { not is_too_large(flight) and not lacks_route(flight) }

// ## Two flights

fn stands_overlap(a: Stand, b: Stand) -> Bool {
  a.covers(b.name) or b.covers(a.name) or a.parts.any(part => b.parts.has(part))
}

fn restricts(a: Flight, b: Flight) -> Bool {
  a.stand.neighbor_limits.any(limit => {
    is_in_force = a.size.wingspan >= limit.from_size.wingspan and b.stand.covers(limit.neighbor)
    is_in_force and not (limit.max_size is some(largest) and b.size.wingspan <= largest.wingspan)
  })
}

// Whether the two would clash if their times did. A flight doesn't clash with its own place in the
// plan, which the proposal would replace.
fn clash_in_space(kind: Clash, a: Flight, b: Flight) -> Bool {
  a.name != b.name and match kind {
    :same_stand => a.stand.name == b.stand.name
    :overlapping_stand => a.stand.name != b.stand.name and stands_overlap(a.stand, b.stand)
    :neighbor => not stands_overlap(a.stand, b.stand) and (restricts(a, b) or restricts(b, a))
    :pushback_lane | :taxi_lane => a.stand.lanes.any(lane => b.stand.lanes.has(lane))
  }
}

pub type Phase = taxiing_in | on_stand | pushing_back

// What another flight has to be doing to clash in this way with one that's in this phase.
table clashing_phase(kind: Clash, phase: Phase) -> Phase? {
  :same_stand or :overlapping_stand or :neighbor | :on_stand => :on_stand
  :pushback_lane | :pushing_back                             => :pushing_back
  :taxi_lane     | :taxiing_in                               => :pushing_back
  :taxi_lane     | :pushing_back                             => :taxiing_in
  _              | _                                         => none
}

// A stretch of time that includes its start but not its end.
data Period { start: Int, end: Int }

// The part of the period from `since` on, or none if it's over by then.
fn Period.remaining(self, since: Instant?) -> Period? {
  at = since else return self
  if at < @end { Period { start: max(@start, at), end: @end } } else { none }
}

fn period_of(timing: Timing, phase: Phase, stay: Stay) -> Period {
  match phase {
    :taxiing_in => Period { start: stay.arrival - timing.taxi_in, end: stay.arrival }
    :on_stand => Period { start: stay.arrival, end: stay.departure + timing.clearance() }
    :pushing_back => Period { start: stay.departure, end: stay.departure + timing.pushback }
  }
}

const max_shift = time.max_millis - time.min_millis + 2 * airport.max_gap_minutes * 60_000

// A change to a flight's times, in milliseconds. A delay is positive.
pub type Shift = Int where -max_shift <= it <= max_shift

// A range of shifts, without its ends, at which a flight would clash during one of its phases.
pub data Blocked { phase: Phase, above: Shift, below: Shift }

pub fn Blocked.has(self, shift: Int) -> Bool { @above < shift < @below }

// Whether the flight would clash if it arrived `wait` later, and departed `delay` later.
pub spec fn Blocked.rules_out(self, wait: Int, delay: Int) -> Bool {
  match @phase {
    :taxiing_in => @above < wait < @below
    :on_stand => @above < delay and wait < @below
    :pushing_back => @above < delay < @below
  }
}

// The shifts of `stay` that would make this phase of it clash in time with `other`, if any would.
// Here and below, `since` disregards a clash that's over by then.
fn blocked_by(
  timing: Timing,
  kind: Clash,
  phase: Phase,
  stay: Stay,
  other: Stay,
  since: Instant?,
) -> Blocked? {
  ours = period_of(timing, phase, stay)
  theirs = try period_of(timing, try clashing_phase(kind, phase), other).remaining(since)
  Blocked { phase, above: theirs.start - ours.end, below: theirs.end - ours.start }
}

// Whether the times could clash, if the first stay began and ended up to `max_delay` late.
// It's inline so that the checks with no `since` don't pay for it.
inline fn could_meet(
  timing: Timing,
  kind: Clash,
  stay: Stay,
  max_delay: Gap,
  other: Stay,
  since: Instant? = none,
) -> Bool {
  Phase.all.any(phase => {
    blocked_by(timing, kind, phase, stay, other, since) is some(range)
      and range.above < max_delay
      and range.below > 0
  })
}

// Taxiing in and pushing back can only meet if both take time.
fn can_occur(timing: Timing, kind: Clash) -> Bool {
  kind is not :taxi_lane or (timing.taxi_in > 0 and timing.pushback > 0)
}

pub fn clash(timing: Timing, kind: Clash, a: Flight, b: Flight, since: Instant? = none) -> Bool {
  can_occur(timing, kind)
    and could_meet(timing, kind, a.stay, max_delay: 0, b.stay, since)
    and clash_in_space(kind, a, b)
}

// Whether every phase of the first stay is over by the time that any of the second's begins.
fn is_over_before(timing: Timing, first: Stay, second: Stay) -> Bool {
  first.departure + timing.clearance() <= second.arrival - timing.taxi_in
}

pub fn clash_at_all(timing: Timing, a: Flight, b: Flight) -> Bool {
  claim result == Clash.all.any(kind => clash(timing, kind, a, b))

  // A search for swaps asks this of every flight for every stand, and most are hours apart.
  if is_over_before(timing, a.stay, b.stay) or is_over_before(timing, b.stay, a.stay) {
    return false
  }

  Clash.all.any(kind => clash(timing, kind, a, b))
}

// ## A flight and the plan

// Whether a flight passes every check.
pub spec fn passes(plan: Plan, flight: Flight) -> Bool { passes_since(plan, flight, none) }

pub spec fn passes_since(plan: Plan, flight: Flight, since: Instant?) -> Bool {
  suits_stand(flight) and every other in plan.flights {
    every kind: Clash { not clash(plan.timing, kind, flight, other, since) }
  }
}

pub fn find(plan: Plan, flight: Flight) -> List<Conflict> {
  claim result.is_empty() == passes(plan, flight)
  claim result.has(:too_large) == is_too_large(flight)
  claim result.has(:no_arrival_route) == lacks_route(flight)

  // Every clash is listed, and nothing else is.
  claim every other in plan.flights {
    every kind: Clash {
      if clash(plan.timing, kind, flight, other) { result.has(:clash(kind, other)) }
    }
  }

  claim every conflict in result {
    if conflict is :clash(kind, other) {
      plan.flights.has(other) and clash(plan.timing, kind, flight, other)
    }
  }

  var found = List<Conflict>()
  if is_too_large(flight) { found.push(:too_large) }
  if lacks_route(flight) { found.push(:no_arrival_route) }
  for other in plan.flights {
    for kind in Clash.all {
      if clash(plan.timing, kind, flight, other) { found.push(:clash(kind, other)) }
    }
  }

  found
}

// Whether both flights would pass every check, if both replaced their places in the plan.
pub fn pass_together(plan: Plan, a: Flight, b: Flight) -> Bool {
  suits_stand(a)
    and suits_stand(b)
    and not clash_at_all(plan.timing, a, b)
    and plan.flights.all(other => {
      is_in_the_way = clash_at_all(plan.timing, a, other) or clash_at_all(plan.timing, b, other)
      not is_in_the_way or other.name == a.name or other.name == b.name
    })
}

// The shifts that would make the flight clash with another.
pub fn blocked_shifts(plan: Plan, flight: Flight, since: Instant? = none) -> List<Blocked> {
  claim every stay: Stay {
    passes_since(plan, Flight { ..flight, stay }, since)
      == (suits_stand(flight) and avoids(result, flight.stay, stay))
  }

  var ranges = List<Blocked>()
  for other in plan.flights {
    spec before = ranges
    for count, kind in Clash.all {
      invariant every stay: Stay {
        avoids(ranges, flight.stay, stay)
          == (avoids(before, flight.stay, stay) and every done in Clash.all[..count] {
            not clash(plan.timing, done, Flight { ..flight, stay }, other, since)
          })
      }

      if not (can_occur(plan.timing, kind) and clash_in_space(kind, flight, other)) { continue }
      add_blocked(edit ranges, plan.timing, kind, flight.stay, other.stay, since)
    }
  }

  ranges
}

fn add_blocked(
  edit ranges: List<Blocked>,
  timing: Timing,
  kind: Clash,
  stay: Stay,
  other: Stay,
  since: Instant?,
) {
  claim every moved: Stay {
    avoids(ranges, stay, moved)
      == (avoids(old ranges, stay, moved) and not could_meet(timing, kind, moved, 0, other, since))
  }

  for phase in Phase.all {
    if blocked_by(timing, kind, phase, stay, other, since) is some(range) { ranges.push(range) }
  }
}

// Whether none of the ranges stops `stay` from being changed to `moved`.
spec fn avoids(ranges: [Blocked], stay: Stay, moved: Stay) -> Bool {
  every range in ranges {
    not range.rules_out(moved.arrival - stay.arrival, moved.departure - stay.departure)
  }
}

// Whether the groups hold the plan's flights but the named one, each with one stand and one size.
pub spec fn are_others(groups: [List<Flight>], plan: Plan, name: Name) -> Bool {
  (every other in plan.flights {
    other.name == name or any group in groups { group.has(other) }
  })
    and every group in groups {
      group.size > 0 and every other in group {
        plan.flights.has(other)
          and other.name != name
          and other.stand == group[0].stand
          and other.size == group[0].size
      }
    }
}

// Groups the other flights, so that the named one clashes in space with all of a group or none of
// it.
pub fn group_others(plan: Plan, name: Name) -> List<List<Flight>> {
  claim are_others(result, plan, name)

  others = plan.flights.filter(other => other.name != name)
  others.group_by(other => (other.stand, other.size)).values()
}

// The plan with only those flights that this one could clash with, if it left up to `max_delay`
// late and stayed at least as long.
pub fn within_reach(plan: Plan, groups: [List<Flight>], flight: Flight, max_delay: Gap) -> Plan {
  proved require are_others(groups, plan, flight.name)

  claim every stay: Stay {
    if 0
        <= stay.arrival - flight.stay.arrival
        <= stay.departure - flight.stay.departure
        <= max_delay {
      every since: Instant? {
        passes_since(result, Flight { ..flight, stay }, since)
          == passes_since(plan, Flight { ..flight, stay }, since)
      }
    }
  }

  var flights = List<Flight>()
  for at, group in groups {
    invariant every other in flights { plan.flights.has(other) }
    invariant every done in groups[..at] {
      every other in done {
        every kind: Clash {
          if can_occur(plan.timing, kind)
              and clash_in_space(kind, flight, other)
              and could_meet(plan.timing, kind, flight.stay, max_delay, other.stay) {
            flights.has(other)
          }
        }
      }
    }

    kinds = Clash.all.filter(
      kind => can_occur(plan.timing, kind) and clash_in_space(kind, flight, group[0])
    )
    if kinds.is_empty() { continue }
    flights += group.filter(other => {
      kinds.any(kind => could_meet(plan.timing, kind, flight.stay, max_delay, other.stay))
    })
  }

  Plan { ..plan, flights }
}
