// Finds where a flight could go with no other flight moved, if it may wait for a stand and be held
// on it.
import ./airport { Flight, Gap, Instant, Plan, Stand, Stay }
import ./conflicts
import ./times

// Whether the stay arrives no earlier than requested, lasts as long, and departs in time.
spec fn is_allowed(stay: Stay, requested: Stay, max_delay: Gap) -> Bool {
  stay.arrival >= requested.arrival
    and stay.departure - stay.arrival >= requested.departure - requested.arrival
    and stay.departure <= requested.departure + max_delay
}

spec fn is_sooner(a: Stay, b: Stay) -> Bool {
  a.departure < b.departure or (a.departure == b.departure and a.arrival < b.arrival)
}

spec fn is_workable(plan: Plan, flight: Flight, max_delay: Gap, stay: Stay) -> Bool {
  is_allowed(stay, flight.stay, max_delay) and conflicts.passes(plan, Flight { ..flight, stay })
}

// Whether `option` is the flight on some stand, for a stay that will do.
spec fn will_do(plan: Plan, flight: Flight, max_delay: Gap, now: Instant?, option: Flight) -> Bool {
  option == Flight { ..flight, stand: option.stand, stay: option.stay }
    and is_allowed(option.stay, flight.stay, max_delay)
    and conflicts.passes(plan, option)
    and flight.can_become(option, now)
}

// Each option is the flight, with the stand and the stay that it would have.
pub fn find(plan: Plan, flight: Flight, max_delay: Gap, now: Instant?) -> List<Flight> {
  // **Options.** Each is on one of the plan's stands, and will do.
  claim every option in result {
    plan.stands.values().has(option.stand) and will_do(plan, flight, max_delay, now, option)
  }

  // **No stand is missed,** and no stay that would do there is sooner than its option.
  claim every rival: Flight {
    if plan.stands.values().has(rival.stand) and will_do(plan, flight, max_delay, now, rival) {
      any option in result {
        option.stand == rival.stand and not is_sooner(rival.stay, option.stay)
      }
    }
  }

  found = plan.stands.values().filter_map(stand => option_on(plan, flight, stand, max_delay, now))

  // The sort is stable, so ties follow the plan's order of stands.
  found.sorted_by(option => {
    is_elsewhere = option.stand.name != flight.stand.name
    (is_elsewhere, option.stay.departure, option.stay.arrival, option.stand.max_size.wingspan)
  })
}

fn option_on(
  plan: Plan,
  flight: Flight,
  stand: Frozen<Stand>,
  max_delay: Gap,
  now: Instant?,
) -> Flight? {
  claim if result is some(option) {
    option.stand == stand and will_do(plan, flight, max_delay, now, option)
  }

  claim every rival: Flight {
    if rival.stand == stand and will_do(plan, flight, max_delay, now, rival) {
      result is some(option) and not is_sooner(rival.stay, option.stay)
    }
  }

  if flight.has_parked(now) and stand.name != flight.stand.name { return none }
  stay = try soonest_stay(plan, flight.on(stand), max_delay)

  // A parked aircraft can't wait. If the soonest stay has to, then so does any that departs later.
  if flight.has_parked(now) and stay.arrival != flight.stay.arrival { return none }
  Flight { ..flight, stand, stay }
}

// The stay on the flight's stand that departs earliest and, of those, arrives earliest.
fn soonest_stay(plan: Plan, flight: Flight, max_delay: Gap) -> Stay? {
  claim if result is some(stay) { is_workable(plan, flight, max_delay, stay) }
  claim every stay: Stay {
    if is_workable(plan, flight, max_delay, stay) {
      result is some(best) and not is_sooner(stay, best)
    }
  }

  if not conflicts.suits_stand(flight) { return none }
  nearby = conflicts.within_reach(plan, flight, max_delay)

  // A stay that passes would still pass if it arrived later. So no stay departs before the nearest
  // one of the requested length, and all that's left is to see how early that one can arrive.
  stay = try times.nearest(nearby, flight, :later, now: none)
  if stay.departure > flight.stay.departure + max_delay { return none }
  arrival = conflicts.earliest_arrival(nearby, Flight { ..flight, stay }, flight.stay.arrival)
  Stay { arrival, departure: stay.departure }
}
