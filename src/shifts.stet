// Works out which changes to a flight's times would make it clash. The searches for the nearest
// times and for options both look for the smallest change that wouldn't.
import time
import ./airport { Flight, Instant, Plan, Stay, Timing }
import ./conflicts {
  Clash, Phase, can_clash, clash, clash_in_time, clashing_period, passes_since, period_of,
  suits_stand,
}

const max_shift = time.max_millis - time.min_millis + 2 * airport.max_gap_minutes * 60_000

// A change to a flight's times, in milliseconds. A delay is positive.
pub type Shift = Int where -max_shift <= it <= max_shift

// A range of shifts, without its ends, at which a flight would clash during one of its phases.
pub data Blocked { phase: Phase, above: Shift, below: Shift }

pub fn Blocked.has(self, shift: Int) -> Bool { @above < shift < @below }

// Whether the flight would clash if it arrived `wait` later, and departed `delay` later.
pub spec fn Blocked.rules_out(self, wait: Int, delay: Int) -> Bool {
  match @phase {
    :taxiing_in => @above < wait < @below
    :on_stand => @above < delay and wait < @below
    :pushing_back => @above < delay < @below
  }
}

// The shifts of `stay` that would make this phase of it clash in time with `other`, if any would.
// Here and below, `since` disregards a clash that's over by then.
fn blocked_by(
  timing: Timing,
  kind: Clash,
  phase: Phase,
  stay: Stay,
  other: Stay,
  since: Instant?,
) -> Blocked? {
  ours = period_of(timing, phase, stay)
  theirs = try (try clashing_period(timing, kind, phase, other)).remaining(since)
  Blocked { phase, above: theirs.start - ours.end, below: theirs.end - ours.start }
}

// The shifts that would make the flight clash with another.
pub fn blocked_shifts(plan: Plan, flight: Flight, since: Instant? = none) -> List<Blocked> {
  claim every stay: Stay {
    passes_since(plan, Flight { ..flight, stay }, since)
      == (suits_stand(flight) and avoids(result, flight.stay, stay))
  }

  var ranges = List<Blocked>()
  for other in plan.flights {
    spec before = ranges
    for count, kind in Clash.all {
      invariant every stay: Stay {
        avoids(ranges, flight.stay, stay)
          == (avoids(before, flight.stay, stay) and every done in Clash.all[..count] {
            not clash(plan.timing, done, Flight { ..flight, stay }, other, since)
          })
      }

      if not can_clash(plan.timing, kind, flight, other) { continue }
      add_blocked(edit ranges, plan.timing, kind, flight.stay, other.stay, since)
    }
  }

  ranges
}

fn add_blocked(
  edit ranges: List<Blocked>,
  timing: Timing,
  kind: Clash,
  stay: Stay,
  other: Stay,
  since: Instant?,
) {
  claim every moved: Stay {
    avoids(ranges, stay, moved)
      == (avoids(old ranges, stay, moved) and not clash_in_time(timing, kind, moved, other, since))
  }

  for phase in Phase.all {
    if blocked_by(timing, kind, phase, stay, other, since) is some(range) { ranges.push(range) }
  }
}

// Whether none of the ranges stops `stay` from being changed to `moved`.
spec fn avoids(ranges: [Blocked], stay: Stay, moved: Stay) -> Bool {
  every range in ranges {
    not range.rules_out(moved.arrival - stay.arrival, moved.departure - stay.departure)
  }
}
