import ./airport { Name, Stand, Stay, Timing }
import ./asking { ask }
import ./sample { late_af12, request, zz1 }

// A flight on a stand that takes any aircraft, and has no neighbors or lanes.
fn visit(name: Name, stand: Name, arrival: airport.Instant, departure: airport.Instant) -> Flight {
  plain = Stand { name: stand, max_size: :f, routes: [], parts: [], lanes: [], neighbor_limits: [] }
  Flight {
    name,
    size: :c,
    route: :no_passengers,
    stand: Frozen.of(plain),
    stay: Stay { arrival, departure },
  }
}

test "a late flight swaps its stand with one that will have left in time" {
  expect ask(late_af12()).swaps == ["14, and KL07 to 10L"]
}

test "a flight gets the proposed stand if the one in its way can have its old stand" {
  expect ask(request("AF12", "14", "06:30", "07:30")).swaps == ["14, and KL07 to 10L"]
}

test "two flights swap their planned stands, even if the proposed stand suits neither" {
  // Both flights' passengers need passport control, which stand 12 doesn't lead to.
  expect ask(request("AF12", "12", "07:00", "08:30")).swaps == ["14, and KL07 to 10L"]
}

test "a flight that's too large swaps with one that has a stand to spare" {
  expect ask(zz1("10L", "15:00", "17:00", size: "D", route: "domestic")).swaps
    == ["12, and LM44 to 10L"]
}

test "no swap is suggested that would strand the other flight" {
  // KL07's passengers need passport control, which stand 12 doesn't lead to.
  expect ask(request("LM44", "14", "06:00", "07:00")).swaps.is_empty()

  // BA85 is too large for stand 14.
  expect ask(request("KL07", "11", "12:00", "13:00")).swaps.is_empty()
}

test "no swap is suggested after which the two flights would be in each other's way" {
  // An aircraft of size D on stand 12 would close stand 14 to LM44.
  expect ask(zz1("14", "15:00", "17:00", size: "D", route: "domestic")).swaps.is_empty()
}

test "a parked flight can keep its stand by a swap, until the other flight has parked too" {
  reply = ask(request("KL07", "10L", "06:00", "07:40", now: "06:10"))
  expect reply.times() == "none or none" and reply.swaps == ["10L, and AF12 to 14"]
  expect ask(request("KL07", "10L", "06:00", "07:40", now: "06:31")).swaps.is_empty()
}

// ## Their order

test "the other flight is offered the proposed stand, and then the planned one" {
  expect ask(request("AF12", "10R", "07:00", "08:30")).swaps
    == ["14, and KL07 to 10R", "14, and KL07 to 10L"]
}

test "the swap for the proposed stand is first, and the rest follow the plan's order of stands" {
  // The proposed flight spans everyone's stay. Those on B and D leave before the one on C comes.
  flights: List<Flight> = [
    visit("on_b", "B", 10, 20),
    visit("on_c", "C", 30, 40),
    visit("on_d", "D", 10, 20),
    visit("late", "A", 0, 5),
  ]
  stands = Map.of([2, 3, 0, 1], at => (flights[at].stand.name, flights[at].stand))
  plan = Plan { timing: Timing { buffer: 0, pushback: 0, taxi_in: 0 }, stands, flights }
  expect plan.stands.keys() == ["D", "A", "B", "C"]

  found = find(plan, visit("late", "C", 0, 50), now: none)
  expect found.map(swap => "{swap.flight.stand.name}, {swap.other.name} to {swap.other.stand.name}")
    == ["C, on_c to A", "D, on_d to C", "D, on_d to A", "B, on_b to C", "B, on_b to A"]
}
