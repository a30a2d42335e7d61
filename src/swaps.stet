// Finds the flights that could swap stands with the proposed one. Nobody's times change.
import ./airport { Flight, Instant, Plan }
import ./conflicts

// Both flights, each on the stand that it would move to.
pub data Swap { flight: Flight, other: Flight }

// Whether `after` is the plan once the swap has been made, with its flights in any order.
spec fn is_outcome(after: Plan, plan: Plan, swap: Swap) -> Bool {
  after.timing == plan.timing and every flight in after.flights {
    is_bystander = flight.name != swap.flight.name and flight.name != swap.other.name
    flight == swap.flight or flight == swap.other or (is_bystander and plan.flights.has(flight))
  }
}

// Whether `after` has both flights of the swap, and has lost none of the plan's others.
spec fn is_whole(after: Plan, plan: Plan, swap: Swap) -> Bool {
  after.flights.has(swap.flight)
    and after.flights.has(swap.other)
    and every flight in plan.flights {
      flight.name == swap.flight.name or flight.name == swap.other.name or after.flights.has(flight)
    }
}

// Whether `swap` has these two flights, and changes nothing but their stands.
spec fn moves_only_stands(swap: Swap, flight: Flight, other: Flight) -> Bool {
  other.name != flight.name
    and swap.flight == Flight { ..flight, stand: swap.flight.stand }
    and swap.other == Flight { ..other, stand: swap.other.stand }
}

// The flight gets the other's stand, in place of the proposed one.
spec fn goes_elsewhere(swap: Swap, flight: Flight, other: Flight) -> Bool {
  other.stand.name != flight.stand.name and swap.flight.stand == other.stand
}

// The flight gets the other's stand, and the other gets the proposed one.
spec fn gives_up_proposed(swap: Swap, flight: Flight, other: Flight) -> Bool {
  goes_elsewhere(swap, flight, other) and swap.other.stand == flight.stand
}

// The flight gets the proposed stand or the other's, and the other gets the one that the flight had
// in the plan.
spec fn gives_up_planned(swap: Swap, plan: Plan, flight: Flight, other: Flight) -> Bool {
  plan.flight(flight.name) is some(planned)
    and planned.stand.name != flight.stand.name
    and planned.stand.name != swap.flight.stand.name
    and (swap.flight.stand == flight.stand or goes_elsewhere(swap, flight, other))
    and swap.other.stand == planned.stand
}

// Whether `swap` has one of those forms, and `other` is in the way on the stand that the flight
// would get.
spec fn is_candidate(swap: Swap, plan: Plan, flight: Flight, other: Flight) -> Bool {
  moves_only_stands(swap, flight, other)
    and (gives_up_proposed(swap, flight, other) or gives_up_planned(swap, plan, flight, other))
    and conflicts.clash_at_all(plan.timing, swap.flight, other)
}

// A swap that gives the flight its proposed stand comes first, and the rest follow the plan's order
// of stands. Of two for one stand, the one that hands over the proposed stand is first.
spec fn rank(swap: Swap, plan: Plan, flight: Flight) -> Int {
  if swap.flight.stand.name == flight.stand.name { return -1 }
  position = plan.stands.keys().find(swap.flight.stand.name) else -1
  if swap.other.stand.name == flight.stand.name { 2 * position } else { 2 * position + 1 }
}

spec fn is_in_order(swaps: [Swap], plan: Plan, flight: Flight) -> Bool {
  every at, swap in swaps {
    every before in 0..at { rank(swaps[before], plan, flight) < rank(swap, plan, flight) }
  }
}

spec fn is_in_time(swap: Swap, flight: Flight, other: Flight, now: Instant?) -> Bool {
  flight.can_become(swap.flight, now) and other.can_become(swap.other, now)
}

pub fn find(plan: Plan, flight: Flight, now: Instant?) -> List<Swap> {
  // **Swaps.** Once a suggested swap is made, both flights pass every check.
  claim every swap in result {
    every after: Plan {
      if is_outcome(after, plan, swap) {
        conflicts.passes(after, swap.flight) and conflicts.passes(after, swap.other)
      }
    }
  }

  claim every swap in result {
    any other in plan.flights { moves_only_stands(swap, flight, other) }
  }

  // A suggested swap is with a flight that's in the way.
  claim if plan.is_consistent() {
    every swap in result {
      any other in plan.flights { is_candidate(swap, plan, flight, other) }
    }
  }

  // **Parked aircraft.** No swap moves one.
  claim every swap in result {
    every other in plan.flights {
      if moves_only_stands(swap, flight, other) { is_in_time(swap, flight, other, now) }
    }
  }

  // **No swap is missed.** Each swap after which both flights would pass is suggested, unless it's
  // too late.
  claim every other in plan.flights {
    every swap: Swap {
      every after: Plan {
        if plan.is_consistent()
            and is_candidate(swap, plan, flight, other)
            and is_in_time(swap, flight, other, now)
            and is_outcome(after, plan, swap)
            and is_whole(after, plan, swap)
            and conflicts.passes(after, swap.flight)
            and conflicts.passes(after, swap.other) {
          result.has(swap)
        }
      }
    }
  }

  // They're in order, and none is offered twice.
  claim if plan.is_consistent() { is_in_order(result, plan, flight) }

  candidates(plan, flight).filter(swap => {
    not moves_parked(swap, flight, now) and conflicts.pass_together(plan, swap.flight, swap.other)
  })
}

// The other flight has to move, since it's in the way. The proposed one may keep its stand.
fn moves_parked(swap: Swap, flight: Flight, now: Instant?) -> Bool {
  swap.other.has_parked(now)
    or (flight.has_parked(now) and swap.flight.stand.name != flight.stand.name)
}

// **Planned stands.** Whichever stand was proposed, two flights that could simply swap the stands
// that they have in the plan are told so, unless it's too late.
pub proof fn planned_stands_are_swapped(
  plan: Plan,
  flight: Flight,
  planned: Flight,
  other: Flight,
  swap: Swap,
  now: Instant?,
) {
  require plan.is_consistent(), plan.stands.get(flight.stand.name) == flight.stand
  require plan.flight(flight.name) == planned, plan.flights.has(other)
  require swap == Swap { flight: flight.on(other.stand), other: other.on(planned.stand) }
  require conflicts.clash_at_all(plan.timing, swap.flight, other)
  require conflicts.pass_together(plan, swap.flight, swap.other)
  require is_in_time(swap, flight, other, now)

  claim find(plan, flight, now).has(swap)

  prove candidates(plan, flight).has(swap)
}

spec fn is_only_obstacle(plan: Plan, flight: Flight, obstacle: Flight) -> Bool {
  every other in plan.flights {
    conflicts.clash_at_all(plan.timing, flight, other) == (other.name == obstacle.name)
  }
}

// A swap moves just one other flight, so it only helps on a stand where just one is in the way.
// That leaves at most two candidates for each stand, however long the stay is.
fn candidates(plan: Plan, flight: Flight) -> List<Swap> {
  claim every swap in result {
    any other in plan.flights { moves_only_stands(swap, flight, other) }
  }

  claim if plan.is_consistent() {
    every swap in result {
      any other in plan.flights { is_candidate(swap, plan, flight, other) }
    }
  }

  claim every other in plan.flights {
    every swap: Swap {
      if plan.is_consistent()
          and is_candidate(swap, plan, flight, other)
          and is_only_obstacle(plan, swap.flight, other) {
        result.has(swap)
      }
    }
  }

  claim if plan.is_consistent() { is_in_order(result, plan, flight) }

  planned_stand = plan.flight(flight.name)?.stand else flight.stand
  leaves_planned_stand = planned_stand.name != flight.stand.name
  var found = List<Swap>()

  // The flight gets the proposed stand, and the other gets the one that it had in the plan.
  if leaves_planned_stand and only_obstacle(plan, flight) is some(other) {
    found.push(Swap { flight, other: other.on(planned_stand) })
  }

  // The flight gets the other's stand, and the other gets the proposed one or the planned one.
  for name, stand in plan.stands {
    invariant every other in plan.flights {
      every swap: Swap {
        if plan.is_consistent()
            and is_candidate(swap, plan, flight, other)
            and is_only_obstacle(plan, swap.flight, other) {
          found.has(swap)
            or (swap.flight.stand.name != flight.stand.name and _rest.has(other.stand.name))
        }
      }
    }

    invariant if plan.is_consistent() {
      is_in_order(found, plan, flight) and every swap in found {
        rank(swap, plan, flight) < 2 * (plan.stands.size - _rest.size())
      }
    }

    if name == flight.stand.name { continue }  // Swapping a stand for itself would move nobody.
    moved = flight.on(stand)
    if only_obstacle(plan, moved) is some(other) and other.stand.name == name {
      found.push(Swap { flight: moved, other: other.on(flight.stand) })
      if leaves_planned_stand and name != planned_stand.name {
        found.push(Swap { flight: moved, other: other.on(planned_stand) })
      }
    }
  }

  found
}

// The one flight that's in this one's way, or none if there are none or several.
fn only_obstacle(plan: Plan, flight: Flight) -> Flight? {
  claim if result is some(other) { plan.flights.has(other) and other.name != flight.name }
  claim if result is some(other) { conflicts.clash_at_all(plan.timing, flight, other) }
  claim every other in plan.flights {
    if plan.is_consistent() and is_only_obstacle(plan, flight, other) { result == other }
  }

  at = try plan.flights.find_where(other => conflicts.clash_at_all(plan.timing, flight, other))
  has_second =
    plan.flights[at + 1..].any(other => conflicts.clash_at_all(plan.timing, flight, other))
  if has_second { none } else { plan.flights[at] }
}
