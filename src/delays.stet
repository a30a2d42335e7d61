// Finds how little a stay can be put off to miss its barriers, if the flight may wait for its stand
// and be held on it.
import ./airport { Gap, Instant, Stay, Timing }
import ./shifts { Barrier, Blocked, Shift, misses_all }

// Whether the stay arrives no earlier than requested, lasts as long, and departs in time.
pub spec fn is_within_limits(stay: Stay, requested: Stay, max_delay: Gap) -> Bool {
  stay.arrival >= requested.arrival
    and stay.departure - stay.arrival >= requested.departure - requested.arrival
    and stay.departure <= requested.departure + max_delay
}

// The stay that departs earliest. It also arrives earliest.
pub fn soonest_stay(barriers: [Barrier], timing: Timing, requested: Stay, max_delay: Gap) -> Stay? {
  claim if result is some(stay) {
    is_within_limits(stay, requested, max_delay) and misses_all(barriers, timing, stay)
  }

  claim every stay: Stay {
    if is_within_limits(stay, requested, max_delay) and misses_all(barriers, timing, stay) {
      result is some(best) and best.departure <= stay.departure and best.arrival <= stay.arrival
    }
  }

  Lateness { wait, delay } = least_lateness(shifts.blocked_by(barriers, timing, requested))
  if delay > max_delay { return none }
  departure = try Instant.of(requested.departure + delay)
  Stay { arrival: requested.arrival + wait, departure }
}

// A flight arrives `wait` later than requested, and departs `delay` later.
data Lateness { wait: Shift, delay: Shift }

spec fn escapes_all(blocked: [Blocked], wait: Int, delay: Int) -> Bool {
  0 <= wait <= delay and every range in blocked { not range.rules_out(wait, delay) }
}

// Puts off the arrival and the departure only as far as each range forces it to.
fn least_lateness(blocked: [Blocked]) -> Lateness {
  claim escapes_all(blocked, result.wait, result.delay)
  claim every rival: Lateness {
    if escapes_all(blocked, rival.wait, rival.delay) {
      result.wait <= rival.wait and result.delay <= rival.delay
    }
  }

  // The arrival runs into the ranges for taxiing in, and the departure into the rest.
  arriving = blocked.filter(range => range.phase is :taxiing_in).sorted_by(range => range.above)
  departing =
    blocked.filter(range => range.phase is not :taxiing_in).sorted_by(range => range.above)
  var wait: Shift = 0, delay: Shift = 0
  var next_arriving: Size = 0, next_departing: Size = 0
  loop {
    invariant 0 <= wait <= delay
    invariant every range in arriving[..next_arriving] { range.below <= wait }
    invariant every range in departing[..next_departing] {
      range.below <= if range.phase is :on_stand { wait } else { delay }
    }

    if arriving.get(next_arriving) is some(range) and range.above < wait {
      wait = max(wait, range.below)
      delay = max(delay, wait)
      next_arriving += 1
    } else if departing.get(next_departing) is some(range) and range.above < delay {
      if range.phase is :on_stand { wait = max(wait, range.below) }
      delay = max(delay, range.below)
      next_departing += 1
    } else {
      return Lateness { wait, delay }
    }
  }
}
