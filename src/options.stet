// Finds where a flight could go with no other flight moved, if it may wait for a stand and be held
// on it.
import ./airport { Flight, Gap, Instant, Name, Plan, Stand, Stay }
import ./conflicts
import ./guarantees
import ./nearby
import ./shifts { Blocked, Shift }

// Whether the stay arrives no earlier than requested, lasts as long, and departs in time.
spec fn is_allowed(stay: Stay, requested: Stay, max_delay: Gap) -> Bool {
  stay.arrival >= requested.arrival
    and stay.departure - stay.arrival >= requested.departure - requested.arrival
    and stay.departure <= requested.departure + max_delay
}

spec fn is_sooner(a: Stay, b: Stay) -> Bool {
  a.departure < b.departure or (a.departure == b.departure and a.arrival < b.arrival)
}

spec fn is_workable(
  plan: Plan,
  flight: Flight,
  max_delay: Gap,
  since: Instant?,
  stay: Stay,
) -> Bool {
  is_allowed(stay, flight.stay, max_delay)
    and conflicts.passes_since(plan, Flight { ..flight, stay }, since)
}

// Whether `option` is the flight on some stand, for a stay that will do. It has to pass every
// check, except that a parked aircraft only has to keep out of the others' way from `now` on.
spec fn will_do(plan: Plan, flight: Flight, max_delay: Gap, now: Instant?, option: Flight) -> Bool {
  opaque
  option == Flight { ..flight, stand: option.stand, stay: option.stay }
    and is_allowed(option.stay, flight.stay, max_delay)
    and flight.can_become(option, now)
    and if now is some(at) and flight.stay.arrival < at {
      conflicts.suits_stand(option) and guarantees.is_clear_from(plan, option, at)
    } else {
      conflicts.passes(plan, option)
    }
}

// Whether option `a` belongs before `b`.
spec fn precedes(a: Flight, b: Flight, plan: Plan, proposed: Name) -> Bool {
  if a.stand.name == proposed or b.stand.name == proposed { return b.stand.name != proposed }
  if a.stay != b.stay { return is_sooner(a.stay, b.stay) }
  if a.stand.max_size != b.stand.max_size {
    return a.stand.max_size.wingspan < b.stand.max_size.wingspan
  }

  position(a, plan) < position(b, plan)
}

spec fn position(option: Flight, plan: Plan) -> Int {
  plan.stands.keys().find(option.stand.name) else -1
}

spec fn is_in_plan_order(options: [Flight], plan: Plan) -> Bool {
  every at, option in options {
    every before in 0..at { position(options[before], plan) < position(option, plan) }
  }
}

spec fn is_ranked(options: [Flight], plan: Plan, proposed: Name) -> Bool {
  every at, option in options {
    every before in 0..at {
      options[before].stand.name != option.stand.name
        and precedes(options[before], option, plan, proposed)
    }
  }
}

// Each option is the flight, with the stand and the stay that it would have.
pub fn find(plan: Plan, flight: Flight, max_delay: Gap, now: Instant?) -> List<Flight> {
  // **Options.** Each is on one of the plan's stands, and will do.
  claim every option in result {
    plan.stands.values().has(option.stand) and will_do(plan, flight, max_delay, now, option)
  }

  // **No stand is missed,** and no stay that would do there is sooner than its option.
  claim every rival: Flight {
    if plan.stands.values().has(rival.stand) and will_do(plan, flight, max_delay, now, rival) {
      any option in result {
        option.stand == rival.stand and not is_sooner(rival.stay, option.stay)
      }
    }
  }

  // They're in order, and no stand has two.
  claim if plan.is_consistent() { is_ranked(result, plan, flight.stand.name) }

  groups = nearby.group_others(plan, flight.name)
  var found = List<Flight>()
  for at, stand in plan.stands.values() {
    invariant if plan.is_consistent() {
      is_in_plan_order(found, plan) and every option in found { position(option, plan) < at }
    }

    narrowed = nearby.within_reach(plan, groups, flight.on(stand), max_delay)
    prove every option: Flight {
      if option.stand == stand {
        will_do(narrowed, flight, max_delay, now, option)
          == will_do(plan, flight, max_delay, now, option)
      }
    }

    if option_on(narrowed, flight, stand, max_delay, now) is some(option) { found.push(option) }
  }

  ranked(found, flight.stand.name)
}

// The sort is stable, so ties keep the plan's order of stands.
fn ranked(found: [Flight], proposed: Name) -> List<Flight> {
  claim is_permutation(result, found)
  claim every plan: Plan {
    if is_in_plan_order(found, plan) { is_ranked(result, plan, proposed) }
  }

  found.sorted_by(option => {
    is_elsewhere = option.stand.name != proposed
    (is_elsewhere, option.stay.departure, option.stay.arrival, option.stand.max_size.wingspan)
  })
}

fn option_on(
  plan: Plan,
  flight: Flight,
  stand: Frozen<Stand>,
  max_delay: Gap,
  now: Instant?,
) -> Flight? {
  claim if result is some(option) {
    option.stand == stand and will_do(plan, flight, max_delay, now, option)
  }

  claim every rival: Flight {
    if rival.stand == stand and will_do(plan, flight, max_delay, now, rival) {
      result is some(option) and not is_sooner(rival.stay, option.stay)
    }
  }

  if flight.has_parked(now) and stand.name != flight.stand.name { return none }

  // Only a parked aircraft disregards the conflicts that are over.
  since = if flight.has_parked(now) { now } else { none }
  stay = try soonest_stay(plan, flight.on(stand), max_delay, since)

  // A parked aircraft can't wait. If the soonest stay has to, then so does any that departs later.
  if flight.has_parked(now) and stay.arrival != flight.stay.arrival { return none }
  Flight { ..flight, stand, stay }
}

// The stay on the flight's stand that departs earliest. It also arrives earliest.
fn soonest_stay(plan: Plan, flight: Flight, max_delay: Gap, since: Instant?) -> Stay? {
  claim if result is some(stay) { is_workable(plan, flight, max_delay, since, stay) }
  claim every stay: Stay {
    if is_workable(plan, flight, max_delay, since, stay) {
      result is some(best) and best.departure <= stay.departure and best.arrival <= stay.arrival
    }
  }

  if not conflicts.suits_stand(flight) { return none }
  Lateness { wait, delay } = least_lateness(shifts.blocked_shifts(plan, flight, since))
  if delay > max_delay { return none }
  departure = try Instant.of(flight.stay.departure + delay)
  Stay { arrival: flight.stay.arrival + wait, departure }
}

// A flight arrives `wait` later than requested, and departs `delay` later.
data Lateness { wait: Shift, delay: Shift }

spec fn is_clear(blocked: [Blocked], wait: Int, delay: Int) -> Bool {
  0 <= wait <= delay and every range in blocked { not range.rules_out(wait, delay) }
}

// Puts off the arrival and the departure only as far as each range forces it to.
fn least_lateness(blocked: [Blocked]) -> Lateness {
  claim is_clear(blocked, result.wait, result.delay)
  claim every rival: Lateness {
    if is_clear(blocked, rival.wait, rival.delay) {
      result.wait <= rival.wait and result.delay <= rival.delay
    }
  }

  // The arrival runs into the ranges for taxiing in, and the departure into the rest.
  arriving = blocked.filter(range => range.phase is :taxiing_in).sorted_by(range => range.above)
  departing =
    blocked.filter(range => range.phase is not :taxiing_in).sorted_by(range => range.above)
  var wait: Shift = 0, delay: Shift = 0
  var next_arriving: Size = 0, next_departing: Size = 0
  loop {
    invariant 0 <= wait <= delay
    invariant every range in arriving[..next_arriving] { range.below <= wait }
    invariant every range in departing[..next_departing] {
      range.below <= if range.phase is :on_stand { wait } else { delay }
    }

    if arriving.get(next_arriving) is some(range) and range.above < wait {
      wait = max(wait, range.below)
      delay = max(delay, wait)
      next_arriving += 1
    } else if departing.get(next_departing) is some(range) and range.above < delay {
      if range.phase is :on_stand { wait = max(wait, range.below) }
      delay = max(delay, range.below)
      next_departing += 1
    } else {
      return Lateness { wait, delay }
    }
  }
}
