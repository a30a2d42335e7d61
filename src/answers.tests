import ./airport { Stand, Timing }
import ./protocol { max_datagram_size }

fn longest_name(prefix: Str, number: Int) -> Name {
  "{prefix}{number}".pad_end(airport.max_name_size, '_')
}

test "the largest answer fits in a datagram, and says how much it left out" {
  stand = Stand { name: "any", max_size: :f, routes: [], parts: [], lanes: [], neighbor_limits: [] }
  stay = Stay { arrival: 1, departure: 1_001 }
  flight = Flight { name: "any", size: :f, route: :no_passengers, stand: Frozen.of(stand), stay }

  // Each small stand has a flight that could move to the combined one.
  small = List.filled_by(300, i => Frozen.of(Stand { ..stand, name: longest_name("small", i) }))
  parts = List.filled_by(300, i => Frozen.of(Stand { ..stand, name: longest_name("part", i) }))
  combined =
    Frozen.of(Stand { ..stand, name: longest_name("all", 0), parts: parts.map(it => it.name) })

  // The flights on the combined stand's parts arrive after those on the small stands have left.
  later = Stay { arrival: 2_001, departure: 3_001 }
  flights = small.map(it => Flight { ..flight.on(it), name: it.name })
    + parts.map(it => Flight { ..flight.on(it), name: it.name, stay: later })
  stands = Map.of(small + parts + [combined], it => (it.name, it))
  plan = Plan { timing: Timing { buffer: 0, pushback: 0, taxi_in: 0 }, stands, flights }

  proposed = Flight { ..flight.on(combined), stay: Stay { arrival: 1, departure: 3_001 } }
  reply = answer(plan, stale_plan: false, Int.min_value(), Question {
    flight: proposed,
    max_delay: 60_000,
  })

  expect reply.conflicts.size == 200 and reply.conflicts_left_out == 100
  expect reply.swaps.size == 100 and reply.swaps_left_out == 200
  expect reply.conflicts.filter_map(it => it.flight) == parts[..200].map(it => it.name)
  expect reply.swaps.map(it => it.stand) == small[..100].map(it => it.name)
  expect reply.options?.size == 20
  expect json.encode(reply)
    .ends_with(`"conflicts_left_out":100,"swaps_left_out":200,"options_left_out":581}`)
  expect json.encode(reply).size <= min(max_datagram_size, 65_507)
}
