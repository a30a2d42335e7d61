// Works out which changes to a flight's times would make it clash. The searches for the nearest
// times and for options both look for the smallest change that wouldn't.
import time
import ./airport { Flight, Plan, Stay, Timing }
import ./conflicts { Clash, Period, Phase, can_clash, clashing_period, period_of }

// ## When the other flights are in the way

// A period during which another flight stops this one from being in `phase`.
pub data Barrier { phase: Phase, period: Period }

pub spec fn misses_all(barriers: [Barrier], timing: Timing, stay: Stay) -> Bool {
  every barrier in barriers {
    not period_of(timing, barrier.phase, stay).overlaps(barrier.period)
  }
}

// Whether the flight would clash with `other` in this way, if it ran into the barrier.
spec fn Barrier.is_due_to(
  self,
  timing: Timing,
  kind: Clash,
  flight: Flight,
  other: Flight,
) -> Bool {
  can_clash(timing, kind, flight, other)
    and clashing_period(timing, kind, @phase, other.stay) == @period
}

// All that the flight has to miss on its stand, whatever its own times are.
pub fn barriers_for(plan: Plan, flight: Flight) -> List<Barrier> {
  claim every other in plan.flights {
    every kind: Clash {
      every phase: Phase {
        if can_clash(plan.timing, kind, flight, other)
            and clashing_period(plan.timing, kind, phase, other.stay) is some(period) {
          result.has(Barrier { phase, period })
        }
      }
    }
  }

  claim every barrier in result {
    any other in plan.flights {
      any kind: Clash { barrier.is_due_to(plan.timing, kind, flight, other) }
    }
  }

  claim every stay: Stay {
    conflicts.passes(plan, Flight { ..flight, stay })
      == (conflicts.suits_stand(flight) and misses_all(result, plan.timing, stay))
  }

  var barriers = List<Barrier>()
  for other in plan.flights {
    for kind in Clash.all {
      if not can_clash(plan.timing, kind, flight, other) { continue }
      for phase in Phase.all {
        period = clashing_period(plan.timing, kind, phase, other.stay) else continue
        barriers.push(Barrier { phase, period })
      }
    }
  }

  barriers
}

// ## The shifts that they block

const max_shift = time.max_millis - time.min_millis + 2 * airport.max_gap_minutes * 60_000

// A change to a flight's times, in milliseconds. A delay is positive.
pub type Shift = Int where -max_shift <= it <= max_shift

// A range of shifts, without its ends, at which a flight would clash during one of its phases.
pub data Blocked { phase: Phase, above: Shift, below: Shift }

pub fn Blocked.has(self, shift: Int) -> Bool { @above < shift < @below }

// Whether the flight would clash if it arrived `wait` later, and departed `delay` later.
pub spec fn Blocked.rules_out(self, wait: Int, delay: Int) -> Bool {
  match @phase {
    :taxiing_in => @above < wait < @below
    :on_stand => @above < delay and wait < @below
    :pushing_back => @above < delay < @below
  }
}

// The shifts of `stay` that would run into each of the barriers.
pub fn blocked_by(barriers: [Barrier], timing: Timing, stay: Stay) -> List<Blocked> {
  claim every moved: Stay {
    avoids(result, stay, moved) == misses_all(barriers, timing, moved)
  }

  barriers.map(barrier => {
    Barrier { phase, period } = barrier
    ours = period_of(timing, phase, stay)
    Blocked { phase, above: period.start - ours.end, below: period.end - ours.start }
  })
}

// Whether none of the ranges stops `stay` from being changed to `moved`.
spec fn avoids(ranges: [Blocked], stay: Stay, moved: Stay) -> Bool {
  every range in ranges {
    not range.rules_out(moved.arrival - stay.arrival, moved.departure - stay.departure)
  }
}
