// Finds where a flight could go with no other flight moved, if it may wait for a stand and be held
// on it.
import ./airport { Flight, Gap, Instant, Name, Plan, Stand, Stay }
import ./conflicts
import ./delays
import ./nearby
import ./parked
import ./shifts

spec fn is_sooner(a: Stay, b: Stay) -> Bool {
  a.departure < b.departure or (a.departure == b.departure and a.arrival < b.arrival)
}

// Whether `option` is the flight on some stand, for a stay that will do. It has to pass every
// check, except that a parked aircraft only has to keep out of the others' way from `now` on.
spec fn is_valid_option(
  plan: Plan,
  flight: Flight,
  max_delay: Gap,
  now: Instant?,
  option: Flight,
) -> Bool {
  opaque
  option == Flight { ..flight, stand: option.stand, stay: option.stay }
    and delays.is_within_limits(option.stay, flight.stay, max_delay)
    and flight.can_become(option, now)
    and if now is some(at) and flight.stay.arrival < at {
      conflicts.suits_stand(option) and parked.keeps_out_of_the_way(plan, option, at)
    } else {
      conflicts.passes(plan, option)
    }
}

// Whether option `a` belongs before `b`.
spec fn precedes(a: Flight, b: Flight, plan: Plan, proposed: Name) -> Bool {
  if a.stand.name == proposed or b.stand.name == proposed { return b.stand.name != proposed }
  if a.stay != b.stay { return is_sooner(a.stay, b.stay) }
  if a.stand.max_size != b.stand.max_size {
    return a.stand.max_size.wingspan < b.stand.max_size.wingspan
  }

  position(a, plan) < position(b, plan)
}

spec fn position(option: Flight, plan: Plan) -> Int {
  plan.stands.keys().find(option.stand.name) else -1
}

spec fn is_in_plan_order(options: [Flight], plan: Plan) -> Bool {
  every at, option in options {
    every before in 0..at { position(options[before], plan) < position(option, plan) }
  }
}

spec fn is_ranked(options: [Flight], plan: Plan, proposed: Name) -> Bool {
  every at, option in options {
    every before in 0..at {
      options[before].stand.name != option.stand.name
        and precedes(options[before], option, plan, proposed)
    }
  }
}

// Each option is the flight, with the stand and the stay that it would have.
pub fn find(plan: Plan, flight: Flight, max_delay: Gap, now: Instant?) -> List<Flight> {
  // **Options.** Each is on one of the plan's stands, and will do.
  claim every option in result {
    plan.stands.values().has(option.stand) and is_valid_option(plan, flight, max_delay, now, option)
  }

  // **No stand is missed,** and no stay that would do there is sooner than its option.
  claim every rival: Flight {
    if plan.stands.values().has(rival.stand)
        and is_valid_option(plan, flight, max_delay, now, rival) {
      any option in result {
        option.stand == rival.stand and not is_sooner(rival.stay, option.stay)
      }
    }
  }

  // They're in order, and no stand has two.
  claim if plan.is_consistent() { is_ranked(result, plan, flight.stand.name) }

  groups = nearby.group_others(plan, flight.name)
  var found = List<Flight>()
  for at, stand in plan.stands.values() {
    invariant if plan.is_consistent() {
      is_in_plan_order(found, plan) and every option in found { position(option, plan) < at }
    }

    narrowed = nearby.within_reach(plan, groups, flight.on(stand), max_delay)
    prove every option: Flight {
      if option.stand == stand {
        is_valid_option(narrowed, flight, max_delay, now, option)
          == is_valid_option(plan, flight, max_delay, now, option)
      }
    }

    if option_on(narrowed, flight, stand, max_delay, now) is some(option) { found.push(option) }
  }

  ranked(found, flight.stand.name)
}

// The sort is stable, so ties keep the plan's order of stands.
fn ranked(found: [Flight], proposed: Name) -> List<Flight> {
  claim is_permutation(result, found)
  claim every plan: Plan {
    if is_in_plan_order(found, plan) { is_ranked(result, plan, proposed) }
  }

  found.sorted_by(option => {
    is_elsewhere = option.stand.name != proposed
    (is_elsewhere, option.stay.departure, option.stay.arrival, option.stand.max_size.wingspan)
  })
}

fn option_on(
  plan: Plan,
  flight: Flight,
  stand: Frozen<Stand>,
  max_delay: Gap,
  now: Instant?,
) -> Flight? {
  claim if result is some(option) {
    option.stand == stand and is_valid_option(plan, flight, max_delay, now, option)
  }

  claim every rival: Flight {
    if rival.stand == stand and is_valid_option(plan, flight, max_delay, now, rival) {
      result is some(option) and not is_sooner(rival.stay, option.stay)
    }
  }

  moved = flight.on(stand)
  if not conflicts.suits_stand(moved) { return none }
  stay = if now is some(at) and flight.has_parked(at) {
    parked.soonest_stay(plan, flight, stand, max_delay, at)
  } else {
    delays.soonest_stay(shifts.barriers_for(plan, moved), plan.timing, flight.stay, max_delay)
  }

  Flight { ..moved, stay: try stay }
}
