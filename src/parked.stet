// Finds the option of an aircraft that has parked by `now`. It keeps its stand and its arrival, so
// it can only be held. It can't undo a conflict that's over, so those are disregarded, here and
// nowhere else. `Flight.can_become` has the limits that `now` puts on every kind of suggestion.
import ./airport { Flight, Gap, Instant, Plan, Stand, Stay, Timing }
import ./conflicts { Clash, Period, Phase }
import ./delays { is_within_limits }
import ./guarantees { first_meeting, meet }
import ./shifts { Barrier }

// ## The rule

// Whether the flight is in no other's way at `now`, or at any instant after it.
pub spec fn keeps_out_of_the_way(plan: Plan, flight: Flight, now: Instant) -> Bool {
  // **The past.** That disregards the clashes that are over, and nothing else.
  claim result == every other in plan.flights {
    every kind: Clash { not still_clash(plan.timing, kind, flight, other, now) }
  }

  prove every other in plan.flights {
    every kind: Clash {
      if still_clash(plan.timing, kind, flight, other, now) {
        at = max(first_meeting(plan.timing, kind, flight, other), now)
        meet(plan.timing, kind, flight, other, at)
      }
    }
  }

  every other in plan.flights {
    other.name == flight.name or every kind: Clash {
      every at: Int { at < now or not meet(plan.timing, kind, flight, other, at) }
    }
  }
}

spec fn is_valid_hold(
  plan: Plan,
  flight: Flight,
  max_delay: Gap,
  now: Instant,
  held: Flight,
) -> Bool {
  held.stand.name == flight.stand.name
    and held.stay.arrival == flight.stay.arrival
    and is_within_limits(held.stay, flight.stay, max_delay)
    and keeps_out_of_the_way(plan, held, now)
}

// ## The search

// The stay on `stand` with the shortest hold, if any. The caller checks that the stand suits it.
pub fn soonest_stay(
  plan: Plan,
  flight: Flight,
  stand: Frozen<Stand>,
  max_delay: Gap,
  now: Instant,
) -> Stay? {
  claim if result is some(stay) {
    is_valid_hold(plan, flight, max_delay, now, Flight { ..flight, stand, stay })
  }

  claim every stay: Stay {
    if is_valid_hold(plan, flight, max_delay, now, Flight { ..flight, stand, stay }) {
      result is some(best) and best.departure <= stay.departure
    }
  }

  if stand.name != flight.stand.name { return none }
  barriers = remaining_barriers(plan, flight.on(stand), now)
  stay = try delays.soonest_stay(barriers, plan.timing, flight.stay, max_delay)

  // If the soonest stay has to wait, then so does any that departs later.
  if stay.arrival == flight.stay.arrival { stay } else { none }
}

// The flight's barriers, without whatever part of them is over.
fn remaining_barriers(plan: Plan, flight: Flight, now: Instant) -> List<Barrier> {
  claim every stay: Stay {
    shifts.misses_all(result, plan.timing, stay)
      == keeps_out_of_the_way(plan, Flight { ..flight, stay }, now)
  }

  barriers = shifts.barriers_for(plan, flight)
  prove every stay: Stay {
    (any barrier in barriers { still_stops(barrier, plan.timing, stay, now) })
      == any other in plan.flights {
        any kind: Clash {
          still_clash(plan.timing, kind, Flight { ..flight, stay }, other, now)
        }
      }
  }

  without_the_past(barriers, now)
}

fn without_the_past(barriers: [Barrier], now: Instant) -> List<Barrier> {
  claim every timing: Timing {
    every stay: Stay {
      shifts.misses_all(result, timing, stay)
        == every barrier in barriers { not still_stops(barrier, timing, stay, now) }
    }
  }

  barriers.filter(barrier => barrier.period.end > now).map(barrier => {
    Period { start, end } = barrier.period
    Barrier { ..barrier, period: Period { start: max(start, now), end } }
  })
}

// ## Terms for the proofs

// Whether the stay runs into the barrier at `now` or later.
spec fn still_stops(barrier: Barrier, timing: Timing, stay: Stay, now: Instant) -> Bool {
  ours = conflicts.period_of(timing, barrier.phase, stay)
  ours.overlaps(barrier.period) and now < min(ours.end, barrier.period.end)
}

// Whether the two have a clash of this kind that isn't over.
spec fn still_clash(timing: Timing, kind: Clash, a: Flight, b: Flight, now: Instant) -> Bool {
  conflicts.can_clash(timing, kind, a, b) and any phase: Phase {
    conflicts.clashing_period(timing, kind, phase, b.stay) is some(period)
      and still_stops(Barrier { phase, period }, timing, a.stay, now)
  }
}
