import ./airport { Name, Stand, Stay, Timing }

// A flight on a stand that takes any aircraft, and has no neighbors or lanes.
fn parked(name: Name, stand: Name, arrival: airport.Instant, departure: airport.Instant) -> Flight {
  plain = Stand { name: stand, max_size: :f, routes: [], parts: [], lanes: [], neighbor_limits: [] }
  Flight {
    name,
    size: :c,
    route: :no_passengers,
    stand: Frozen.of(plain),
    stay: Stay { arrival, departure },
  }
}

test "the swap for the proposed stand is first, and the rest follow the plan's order of stands" {
  // The proposed flight spans everyone's stay. Those on B and D leave before the one on C comes.
  flights: List<Flight> = [
    parked("on_b", "B", 10, 20),
    parked("on_c", "C", 30, 40),
    parked("on_d", "D", 10, 20),
    parked("late", "A", 0, 5),
  ]
  stands = Map.of([2, 3, 0, 1], at => (flights[at].stand.name, flights[at].stand))
  plan = Plan { timing: Timing { buffer: 0, pushback: 0, taxi_in: 0 }, stands, flights }
  expect plan.stands.keys() == ["D", "A", "B", "C"]

  found = find(plan, parked("late", "C", 0, 50), now: none)
  expect found.map(swap => "{swap.flight.stand.name}, {swap.other.name} to {swap.other.stand.name}")
    == ["C, on_c to A", "D, on_d to C", "D, on_d to A", "B, on_b to C", "B, on_b to A"]
}
