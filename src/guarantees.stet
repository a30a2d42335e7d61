// What the checks in conflicts.stet guarantee. It's said in terms of stands, lanes and instants,
// and without the checks' own helpers, so that one slip can't change both.
import ./airport { Flight, Name, NeighborLimit, Plan, Timing }
import ./conflicts { Clash, find }

// ## That a flight that fits is safe

// **Symmetry.** Conflicts are the same whichever flight is asked about.
pub proof fn conflicts_are_mutual(plan: Plan, a: Flight, b: Flight, kind: Clash) {
  require plan.flights.has(a), plan.flights.has(b)

  claim find(plan, a).has(:clash(kind, b)) == find(plan, b).has(:clash(kind, a))
}

// **Size and routes.** A flight that fits has room for its wings, and its passengers have their
// route, whether it's to passport control or the domestic one.
pub proof fn stand_is_suitable(plan: Plan, flight: Flight) {
  claim if find(plan, flight).is_empty() {
    flight.size.wingspan <= flight.stand.max_size.wingspan
      and (flight.route is :no_passengers or flight.stand.routes.has(flight.route))
  }
}

spec fn blocks(timing: Timing, flight: Flight, stand: Name, at: Int) -> Bool {
  (flight.stand.name == stand or flight.stand.parts.has(stand))
    and flight.stay.arrival <= at
    and (at < flight.stay.departure + timing.buffer or at < flight.stay.departure + timing.pushback)
}

// **Combined stands.** An aircraft blocks its stand, and each smaller one that the stand combines,
// for its whole stay, its pushback and the buffer. A flight that fits never needs one that's
// blocked.
pub proof fn no_stand_is_used_twice(
  plan: Plan,
  flight: Flight,
  other: Flight,
  stand: Name,
  at: Int,
) {
  require plan.flights.has(other), other.name != flight.name
  require blocks(plan.timing, flight, stand, at), blocks(plan.timing, other, stand, at)

  claim not find(plan, flight).is_empty()
}

// **Backing out.** Whatever the buffer, a flight that fits is never parked on ground that another
// is backing out of, and never backs out of ground where another is parked.
pub proof fn ground_is_kept_while_backing_out(
  plan: Plan,
  parked: Flight,
  leaving: Flight,
  ground: Name,
  at: Int,
) {
  require parked.name != leaving.name
  require parked.stand.name == ground or parked.stand.parts.has(ground)
  require leaving.stand.name == ground or leaving.stand.parts.has(ground)
  require parked.stay.arrival <= at <= parked.stay.departure
  require 0 <= at - leaving.stay.departure < plan.timing.pushback

  claim if plan.flights.has(leaving) { not find(plan, parked).is_empty() }
  claim if plan.flights.has(parked) { not find(plan, leaving).is_empty() }
}

// **Wings.** A flight that fits is never beside an aircraft that leaves it too little room, or that
// it leaves too little room for, whichever of them came first.
pub proof fn wings_stay_clear(
  plan: Plan,
  wide: Flight,
  beside: Flight,
  limit: NeighborLimit,
  at: Int,
) {
  require wide.name != beside.name, wide.stand.neighbor_limits.has(limit)
  require blocks(plan.timing, wide, wide.stand.name, at),
    blocks(plan.timing, beside, limit.neighbor, at)
  require wide.size.wingspan >= limit.from_size.wingspan
  require beside.size.wingspan > (limit.max_size?.wingspan else 0)

  claim if plan.flights.has(wide) { not find(plan, beside).is_empty() }
  claim if plan.flights.has(beside) { not find(plan, wide).is_empty() }
}

spec fn is_backing_out(timing: Timing, flight: Flight, lane: Name, at: Int) -> Bool {
  flight.stand.lanes.has(lane) and 0 <= at - flight.stay.departure < timing.pushback
}

// **Lanes.** A flight that fits never backs into a lane while another is backing into it.
pub proof fn no_lane_is_used_twice(plan: Plan, flight: Flight, other: Flight, lane: Name, at: Int) {
  require plan.flights.has(other), other.name != flight.name
  require is_backing_out(plan.timing, flight, lane, at),
    is_backing_out(plan.timing, other, lane, at)

  claim not find(plan, flight).is_empty()
}

spec fn is_taxiing_in(timing: Timing, flight: Flight, lane: Name, at: Int) -> Bool {
  flight.stand.lanes.has(lane) and 0 < flight.stay.arrival - at <= timing.taxi_in
}

// **Taxiing in.** A flight that fits never taxis in along a lane while another is backing into it,
// or backs into one while another is taxiing in.
pub proof fn way_in_stays_clear(
  plan: Plan,
  arriving: Flight,
  leaving: Flight,
  lane: Name,
  at: Int,
) {
  require arriving.name != leaving.name
  require is_taxiing_in(plan.timing, arriving, lane, at),
    is_backing_out(plan.timing, leaving, lane, at)

  claim if plan.flights.has(leaving) { find(plan, arriving).has(:clash(:taxi_lane, leaving)) }
  claim if plan.flights.has(arriving) { find(plan, leaving).has(:clash(:taxi_lane, arriving)) }
}

// ## That nothing is wrongly refused
// Checks that refused every flight would meet the claims above. These say that each conflict is a
// real one.

// **Real misfits.** A stand is called too small, or without a route, only if it is.
pub proof fn misfits_are_real(plan: Plan, flight: Flight) {
  claim if find(plan, flight).has(:too_large) {
    flight.size.wingspan > flight.stand.max_size.wingspan
  }

  claim if find(plan, flight).has(:no_arrival_route) {
    flight.route != :no_passengers and not flight.stand.routes.has(flight.route)
  }
}

spec fn crowds(timing: Timing, wide: Flight, beside: Flight, at: Int) -> Bool {
  any limit in wide.stand.neighbor_limits {
    blocks(timing, wide, wide.stand.name, at)
      and blocks(timing, beside, limit.neighbor, at)
      and wide.size.wingspan >= limit.from_size.wingspan
      and beside.size.wingspan > (limit.max_size?.wingspan else 0)
  }
}

// Whether the two flights are in each other's way, in this manner, at this instant.
pub spec fn meet(timing: Timing, kind: Clash, a: Flight, b: Flight, at: Int) -> Bool {
  match kind {
    :same_stand => a.stand.name == b.stand.name
      and blocks(timing, a, a.stand.name, at)
      and blocks(timing, b, a.stand.name, at)
    :overlapping_stand => a.stand.name != b.stand.name and any stand: Name {
      blocks(timing, a, stand, at) and blocks(timing, b, stand, at)
    }
    :neighbor => crowds(timing, a, b, at) or crowds(timing, b, a, at)
    :pushback_lane => any lane in a.stand.lanes {
      is_backing_out(timing, a, lane, at) and is_backing_out(timing, b, lane, at)
    }
    :taxi_lane => any lane in a.stand.lanes {
      (is_taxiing_in(timing, a, lane, at) and is_backing_out(timing, b, lane, at))
        or (is_backing_out(timing, a, lane, at) and is_taxiing_in(timing, b, lane, at))
    }
  }
}

// Two flights that clash meet as soon as the later of them has arrived, or has entered the lane.
pub spec fn first_meeting(timing: Timing, kind: Clash, a: Flight, b: Flight) -> Int {
  match kind {
    :same_stand | :overlapping_stand | :neighbor => max(a.stay.arrival, b.stay.arrival)
    :pushback_lane => max(a.stay.departure, b.stay.departure)
    :taxi_lane => max(
      max(a.stay.arrival, b.stay.arrival) - timing.taxi_in,
      min(a.stay.departure, b.stay.departure),
    )
  }
}

// **Real clashes.** A clash names another flight of the plan, and at some instant the two would
// need one stand, break a limit between neighbors, or need one lane, as its kind says.
pub proof fn clashes_are_real(plan: Plan, flight: Flight, other: Flight, kind: Clash) {
  require find(plan, flight).has(:clash(kind, other))

  claim plan.flights.has(other) and other.name != flight.name
  claim any at: Int { meet(plan.timing, kind, flight, other, at) }

  prove meet(plan.timing, kind, flight, other, first_meeting(plan.timing, kind, flight, other))
}

// **No taxiing.** If taxiing in or backing out takes no time, then only the other checks decide.
pub proof fn taxi_lane_takes_time(plan: Plan, flight: Flight, other: Flight) {
  require plan.timing.taxi_in == 0 or plan.timing.pushback == 0

  claim not find(plan, flight).has(:clash(:taxi_lane, other))
}
