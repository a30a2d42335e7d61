// The checks that decide whether a flight can use a stand.
import time
import ./airport { Flight, Plan, Stand, Stay, Timing }

// The ways in which two flights can be in each other's way.
pub type Clash = same_stand | overlapping_stand | neighbor | pushback_lane | taxi_lane

pub type Conflict = too_large | no_arrival_route | clash(kind: Clash, other: Flight)

// ## A flight and its stand

fn is_too_large(flight: Flight) -> Bool { flight.size.wingspan > flight.stand.max_size.wingspan }

fn lacks_route(flight: Flight) -> Bool {
  flight.route is not :no_passengers and not flight.stand.routes.has(flight.route)
}

pub fn suits_stand(flight: Flight) -> Bool { not is_too_large(flight) and not lacks_route(flight) }

// ## Two flights

fn stands_overlap(a: Stand, b: Stand) -> Bool {
  a.covers(b.name) or b.covers(a.name) or a.parts.any(part => b.parts.has(part))
}

fn restricts(a: Flight, b: Flight) -> Bool {
  a.stand.neighbor_limits.any(limit => {
    is_in_force = a.size.wingspan >= limit.from_size.wingspan and b.stand.covers(limit.neighbor)
    is_in_force and not (limit.max_size is some(largest) and b.size.wingspan <= largest.wingspan)
  })
}

// A flight doesn't clash with its own entry in the plan, which the proposal would replace.
fn clash_in_space(kind: Clash, a: Flight, b: Flight) -> Bool {
  a.name != b.name and match kind {
    :same_stand => a.stand.name == b.stand.name
    :overlapping_stand => a.stand.name != b.stand.name and stands_overlap(a.stand, b.stand)
    :neighbor => not stands_overlap(a.stand, b.stand) and (restricts(a, b) or restricts(b, a))
    :pushback_lane | :taxi_lane => a.stand.lanes.any(lane => b.stand.lanes.has(lane))
  }
}

// Taxiing in and pushing back can only meet if both take time.
fn can_occur(timing: Timing, kind: Clash) -> Bool {
  kind is not :taxi_lane or (timing.taxi_in > 0 and timing.pushback > 0)
}

// Whether the two would clash in this way if their times did.
pub inline fn can_clash(timing: Timing, kind: Clash, a: Flight, b: Flight) -> Bool {
  can_occur(timing, kind) and clash_in_space(kind, a, b)
}

pub type Phase = taxiing_in | on_stand | pushing_back

// What another flight has to be doing to clash in this way with one that's in this phase.
table clashing_phase(kind: Clash, phase: Phase) -> Phase? {
  :same_stand or :overlapping_stand or :neighbor | :on_stand => :on_stand
  :pushback_lane | :pushing_back                             => :pushing_back
  :taxi_lane     | :taxiing_in                               => :pushing_back
  :taxi_lane     | :pushing_back                             => :taxiing_in
  _              | _                                         => none
}

const max_gap = airport.max_gap_minutes * 60_000

// A phase may begin before its stay or end after it, and so reach past the calendar's ends.
pub type Edge = Int where time.min_millis - max_gap <= it <= time.max_millis + max_gap

// A stretch of time that includes its start but not its end.
pub data Period { start: Edge, end: Edge }

pub fn Period.overlaps(self, other: Period) -> Bool { other.start < @end and @start < other.end }

pub fn period_of(timing: Timing, phase: Phase, stay: Stay) -> Period {
  match phase {
    :taxiing_in => Period { start: stay.arrival - timing.taxi_in, end: stay.arrival }
    :on_stand => Period { start: stay.arrival, end: stay.departure + timing.clearance() }
    :pushing_back => Period { start: stay.departure, end: stay.departure + timing.pushback }
  }
}

// The period in which `other` would clash in this way with a flight that's in `phase`, if any.
pub fn clashing_period(timing: Timing, kind: Clash, phase: Phase, other: Stay) -> Period? {
  period_of(timing, try clashing_phase(kind, phase), other)
}

fn clash_in_time(timing: Timing, kind: Clash, a: Stay, b: Stay) -> Bool {
  Phase.all.any(phase => {
    clashing_period(timing, kind, phase, b) is some(theirs)
      and period_of(timing, phase, a).overlaps(theirs)
  })
}

pub fn clash(timing: Timing, kind: Clash, a: Flight, b: Flight) -> Bool {
  clash_in_time(timing, kind, a.stay, b.stay) and can_clash(timing, kind, a, b)
}

// Whether every phase of one stay ends by the time that any of the other's begins.
fn are_far_apart(timing: Timing, a: Stay, b: Stay) -> Bool {
  margin = timing.clearance() + timing.taxi_in
  a.departure + margin <= b.arrival or b.departure + margin <= a.arrival
}

pub fn clash_at_all(timing: Timing, a: Flight, b: Flight) -> Bool {
  claim result == Clash.all.any(kind => clash(timing, kind, a, b))

  // A search for swaps asks this of every flight for every stand, and most are hours apart.
  if are_far_apart(timing, a.stay, b.stay) { return false }
  Clash.all.any(kind => clash(timing, kind, a, b))
}

// ## A flight and the plan

// Whether a flight passes every check.
pub spec fn passes(plan: Plan, flight: Flight) -> Bool {
  suits_stand(flight) and every other in plan.flights {
    every kind: Clash { not clash(plan.timing, kind, flight, other) }
  }
}

pub fn find(plan: Plan, flight: Flight) -> List<Conflict> {
  claim result.is_empty() == passes(plan, flight)
  claim result.has(:too_large) == is_too_large(flight)
  claim result.has(:no_arrival_route) == lacks_route(flight)

  // Every clash is listed, and nothing else is.
  claim every other in plan.flights {
    every kind: Clash {
      if clash(plan.timing, kind, flight, other) { result.has(:clash(kind, other)) }
    }
  }

  claim every conflict in result {
    if conflict is :clash(kind, other) {
      plan.flights.has(other) and clash(plan.timing, kind, flight, other)
    }
  }

  var found = List<Conflict>()
  if is_too_large(flight) { found.push(:too_large) }
  if lacks_route(flight) { found.push(:no_arrival_route) }
  for other in plan.flights {
    for kind in Clash.all {
      if clash(plan.timing, kind, flight, other) { found.push(:clash(kind, other)) }
    }
  }

  found
}

// Whether both flights would pass every check, if both replaced their entries in the plan.
pub fn pass_together(plan: Plan, a: Flight, b: Flight) -> Bool {
  suits_stand(a)
    and suits_stand(b)
    and not clash_at_all(plan.timing, a, b)
    and plan.flights.all(other => {
      is_in_the_way = clash_at_all(plan.timing, a, other) or clash_at_all(plan.timing, b, other)
      not is_in_the_way or other.name == a.name or other.name == b.name
    })
}
