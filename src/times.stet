// Finds the nearest times at which a flight could use its proposed stand, for a stay of the same
// length.
import ./airport { Flight, Instant, Plan, Stay }
import ./conflicts
import ./shifts { Blocked, Shift }

pub type Direction = earlier | later

// How far `to` is from `from`. It's negative if `to` is in the other direction.
spec fn distance(direction: Direction, from: Stay, to: Stay) -> Int {
  if direction is :later { to.arrival - from.arrival } else { from.arrival - to.arrival }
}

// Whether `stay` could be suggested in this direction, if no nearer one could.
spec fn is_valid_time(
  plan: Plan,
  flight: Flight,
  direction: Direction,
  now: Instant?,
  stay: Stay,
) -> Bool {
  stay.departure - stay.arrival == flight.stay.departure - flight.stay.arrival
    and distance(direction, flight.stay, stay) >= 0
    and conflicts.passes(plan, Flight { ..flight, stay })
    and flight.can_become(Flight { ..flight, stay }, now)
    and if stay.arrival < flight.stay.arrival and now is some(at) {
      stay.arrival - at >= plan.timing.taxi_in  // There's still time to taxi in.
    }
}

// Returns none if no time would do, as when the stand is too small or it's too late.
pub fn nearest(plan: Plan, flight: Flight, direction: Direction, now: Instant?) -> Stay? {
  // **Times.** A suggested time passes every check.
  claim if result is some(stay) { is_valid_time(plan, flight, direction, now, stay) }

  // If any time does, then one is suggested, and it's at least as near.
  claim every stay: Stay {
    if is_valid_time(plan, flight, direction, now, stay) {
      result is some(best)
        and distance(direction, flight.stay, best) <= distance(direction, flight.stay, stay)
    }
  }

  if not conflicts.suits_stand(flight) { return none }
  blocked = shifts.blocked_by(shifts.barriers_for(plan, flight), plan.timing, flight.stay)
  free = first_free(blocked.map(range => facing(direction, range)))
  prove every stay: Stay {
    if is_valid_time(plan, flight, direction, now, stay) {
      free <= distance(direction, flight.stay, stay)
    }
  }

  shift = if direction is :later { free } else { -free }
  arrival = try Instant.of(flight.stay.arrival + shift)
  departure = try Instant.of(flight.stay.departure + shift)

  // An aircraft that's brought forward needs time to taxi in.
  if shift < 0 and now is some(at) and arrival < at + plan.timing.taxi_in { return none }

  // An arrival can't be moved out of the past.
  if shift != 0 and flight.has_parked(now) { return none }
  Stay { arrival, departure }
}

// Measures a range of shifts in this direction, so that one search serves both.
fn facing(direction: Direction, range: Blocked) -> Blocked {
  if direction is :later {
    range
  } else {
    Blocked { ..range, above: -range.below, below: -range.above }
  }
}

// Returns the smallest shift, from 0 up, that none of the ranges has.
fn first_free(blocked: [Blocked]) -> Shift {
  claim result >= 0 and every range in blocked { not range.has(result) }
  claim every shift in 0..result {
    any range in blocked { range.has(shift) }
  }

  ranges = blocked.sorted_by(range => range.above)
  var free: Shift = 0
  for range in ranges {
    if range.above >= free { break }
    free = max(free, range.below)
  }

  free
}
