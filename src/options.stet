// Finds where a flight could go with no other flight moved, if it may wait for a stand and be held
// on it.
import ./airport { Flight, Gap, Instant, Plan, Stay }
import ./conflicts
import ./times

// Whether the stay arrives no earlier than requested, lasts as long, and departs in time.
spec fn is_allowed(stay: Stay, requested: Stay, max_delay: Gap) -> Bool {
  stay.arrival >= requested.arrival
    and stay.departure - stay.arrival >= requested.departure - requested.arrival
    and stay.departure <= requested.departure + max_delay
}

spec fn is_sooner(a: Stay, b: Stay) -> Bool {
  a.departure < b.departure or (a.departure == b.departure and a.arrival < b.arrival)
}

spec fn is_workable(plan: Plan, flight: Flight, max_delay: Gap, stay: Stay) -> Bool {
  is_allowed(stay, flight.stay, max_delay) and conflicts.passes(plan, Flight { ..flight, stay })
}

// The stay on the flight's stand that departs earliest and, of those, arrives earliest.
pub fn soonest_stay(plan: Plan, flight: Flight, max_delay: Gap) -> Stay? {
  claim if result is some(stay) { is_workable(plan, flight, max_delay, stay) }
  claim every stay: Stay {
    if is_workable(plan, flight, max_delay, stay) {
      result is some(best) and not is_sooner(stay, best)
    }
  }

  if not conflicts.suits_stand(flight) { return none }
  nearby = conflicts.within_reach(plan, flight, max_delay)

  // A stay that passes would still pass if it arrived later. So no stay departs before the nearest
  // one of the requested length, and all that's left is to see how early that one can arrive.
  stay = try times.nearest(nearby, flight, :later, now: none)
  if stay.departure > flight.stay.departure + max_delay { return none }
  arrival = conflicts.earliest_arrival(nearby, Flight { ..flight, stay }, flight.stay.arrival)
  Stay { arrival, departure: stay.departure }
}
