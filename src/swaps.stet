// Finds the flights that could trade stands with the proposed one. Nobody's times change.
import ./airport { Flight, Plan }
import ./conflicts

// Both flights, each on the stand that it would move to.
pub data Swap { flight: Flight, other: Flight }

// Whether `after` is the plan once the swap has been made, with its flights in any order.
spec fn is_outcome(after: Plan, plan: Plan, swap: Swap) -> Bool {
  after.timing == plan.timing and every flight in after.flights {
    is_bystander = flight.name != swap.flight.name and flight.name != swap.other.name
    flight == swap.flight or flight == swap.other or (is_bystander and plan.flights.has(flight))
  }
}

// Whether `swap` has these two flights, and changes nothing but their stands.
spec fn moves_only_stands(swap: Swap, flight: Flight, other: Flight) -> Bool {
  other.name != flight.name
    and swap.flight == Flight { ..flight, stand: swap.flight.stand }
    and swap.other == Flight { ..other, stand: swap.other.stand }
}

// A swap that gives the flight its proposed stand comes first.
pub fn find(plan: Plan, flight: Flight) -> List<Swap> {
  // **Swaps.** Once a suggested swap is made, both flights pass every check.
  claim every swap in result {
    every after: Plan {
      if is_outcome(after, plan, swap) {
        conflicts.passes(after, swap.flight) and conflicts.passes(after, swap.other)
      }
    }
  }

  claim every swap in result {
    any other in plan.flights { moves_only_stands(swap, flight, other) }
  }

  candidates(plan, flight)
    .filter(swap => { conflicts.pass_together(plan, swap.flight, swap.other) })
}

// A swap moves just one other flight, so it only helps on a stand where just one is in the way.
// That leaves at most one candidate for each stand, however long the stay is.
fn candidates(plan: Plan, flight: Flight) -> List<Swap> {
  claim every swap in result {
    any other in plan.flights { moves_only_stands(swap, flight, other) }
  }

  var found = List<Swap>()

  // The flight gets the proposed stand, and the other gets the one that it had in the plan.
  if plan.flight(flight.name) is some(planned)
      and planned.stand.name != flight.stand.name
      and only_obstacle(plan, flight) is some(other) {
    found.push(Swap { flight, other: other.on(planned.stand) })
  }

  // The flight gets the other's stand, and the other gets the proposed one.
  for name, stand in plan.stands {
    moved = flight.on(stand)
    if only_obstacle(plan, moved) is some(other) and other.stand.name == name {
      found.push(Swap { flight: moved, other: other.on(flight.stand) })
    }
  }

  found
}

// The one flight that's in this one's way, or none if there are none or several.
fn only_obstacle(plan: Plan, flight: Flight) -> Flight? {
  claim if result is some(other) { plan.flights.has(other) and other.name != flight.name }

  at = try plan.flights.find_where(other => conflicts.clash_at_all(plan.timing, flight, other))
  has_second =
    plan.flights[at + 1..].any(other => conflicts.clash_at_all(plan.timing, flight, other))
  if has_second { none } else { plan.flights[at] }
}
