// Narrows the plan down to the flights that matter on one stand, so that a search of every stand
// doesn't go through every flight for each.
import ./airport { Flight, Gap, Name, Plan, Stay, Timing }
import ./conflicts { Clash, Phase, can_clash, clashing_period, period_of }
import ./delays

// Whether the groups hold the plan's flights but the named one, each with one stand and one size.
pub spec fn are_others(groups: [List<Flight>], plan: Plan, name: Name) -> Bool {
  (every other in plan.flights {
    other.name == name or any group in groups { group.has(other) }
  })
    and every group in groups {
      group.size > 0 and every other in group {
        plan.flights.has(other)
          and other.name != name
          and other.stand == group[0].stand
          and other.size == group[0].size
      }
    }
}

// Groups the other flights, so that the named one clashes in space with all of a group or none of
// it.
pub fn group_others(plan: Plan, name: Name) -> List<List<Flight>> {
  claim are_others(result, plan, name)

  others = plan.flights.filter(other => other.name != name)
  others.group_by(other => (other.stand, other.size)).values()
}

// The plan with only those flights that this one could clash with, if it left up to `max_delay`
// late and stayed at least as long.
pub fn within_reach(plan: Plan, groups: [List<Flight>], flight: Flight, max_delay: Gap) -> Plan {
  proved require are_others(groups, plan, flight.name)

  claim result.timing == plan.timing and every other in result.flights { plan.flights.has(other) }
  claim every stay: Stay {
    every other in plan.flights {
      every kind: Clash {
        if delays.is_within_limits(stay, flight.stay, max_delay)
            and conflicts.clash(plan.timing, kind, Flight { ..flight, stay }, other) {
          result.flights.has(other)
        }
      }
    }
  }

  var flights = List<Flight>()
  for at, group in groups {
    invariant every done in groups[..at] {
      every other in done {
        every kind: Clash {
          if can_clash(plan.timing, kind, flight, other)
              and could_meet(plan.timing, kind, flight.stay, max_delay, other.stay) {
            flights.has(other)
          }
        }
      }
    }

    kinds = Clash.all.filter(kind => can_clash(plan.timing, kind, flight, group[0]))
    if kinds.is_empty() { continue }
    flights += group.filter(other => {
      kinds.any(kind => could_meet(plan.timing, kind, flight.stay, max_delay, other.stay))
    })
  }

  Plan { ..plan, flights }
}

// Whether the times could clash, if the first stay began and ended up to `max_delay` late.
// It's inline because a search asks it of many flights for each stand.
inline fn could_meet(timing: Timing, kind: Clash, stay: Stay, max_delay: Gap, other: Stay) -> Bool {
  Phase.all.any(phase => {
    ours = period_of(timing, phase, stay)
    clashing_period(timing, kind, phase, other) is some(theirs)
      and theirs.start < ours.end + max_delay
      and ours.start < theirs.end
  })
}
