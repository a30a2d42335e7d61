// Reads the plan from its JSON file. README.md describes the format.
import json { Json }
import time
import ./airport { Flight, Minutes, Name, NeighborLimit, Plan, Route, SizeCode, Stand, Timing }

data PlanFile is Json {
  buffer_minutes: Minutes,
  pushback_minutes: Minutes,
  taxi_in_minutes: Minutes? = none,
  stands: List<StandEntry>,
  neighbor_limits: List<LimitEntry>,
  pushback_lanes: List<LaneEntry>,
  flights: List<FlightEntry>,
}

data StandEntry is Json {
  name: Name,
  max_size: SizeCode,
  arrival_routes: List<Route>,
  combines: List<Name>? = none,
}

fn StandEntry.parts(self) -> [Name] { @combines else [] }

data LimitEntry is Json {
  stand: Name,
  from_size: SizeCode,
  neighbor: Name,
  neighbor_max_size: SizeCode?,
}

data LaneEntry is Json { name: Name, stands: List<Name> }

data FlightEntry is Json {
  name: Name,
  size: SizeCode,
  arrival_route: Route,
  stand: Name,
  arrival: time.Timestamp,
  departure: time.Timestamp,
}

pub type Invalid =
  | bad_json(json.Error)
  | repeated_stand(Name)
  | repeated_lane(Name)
  | repeated_flight(Name)
  | repeated_part(stand: Name, part: Name)
  | repeated_in_lane(lane: Name, stand: Name)
  | unknown_stand(Name)
  | part_is_combined(stand: Name, part: Name)
  | own_neighbor(Name)
  | departs_too_soon(flight: Name)

pub Invalid is Shown {
  fn text(self) -> LogLine {
    match self {
      :bad_json(reason) => "{reason}"
      :repeated_stand(name) => "stand {name} is listed twice"
      :repeated_lane(name) => "lane {name} is listed twice"
      :repeated_flight(name) => "flight {name} is listed twice"
      :repeated_part(stand, part) => "stand {stand} combines {part} twice"
      :repeated_in_lane(lane, stand) => "lane {lane} lists stand {stand} twice"
      :unknown_stand(name) => "there's no stand {name}"
      :part_is_combined(stand, part) => "stand {stand} combines {part}, which is combined itself"
      :own_neighbor(name) => "stand {name} can't be its own neighbor"
      :departs_too_soon(name) => "flight {name} has to depart after it arrives"
    }
  }
}

// ## What a file means

spec fn is_on(entry: StandEntry, name: Name) -> Bool {
  name == entry.name or any part in entry.parts() { part == name }
}

// Whether the stand has the lanes of its entry and of the entry's parts, and no others.
spec fn has_its_lanes(file: PlanFile, entry: StandEntry, stand: Stand) -> Bool {
  (every lane in file.pushback_lanes {
    if any name in lane.stands { is_on(entry, name) } { stand.lanes.has(lane.name) }
  })
    and every given in stand.lanes {
      any lane in file.pushback_lanes {
        lane.name == given and any name in lane.stands { is_on(entry, name) }
      }
    }
}

spec fn is_limit(limit: LimitEntry, given: NeighborLimit) -> Bool {
  given.from_size == limit.from_size
    and given.neighbor == limit.neighbor
    and given.max_size == limit.neighbor_max_size
}

// Whether the stand has the limits of its entry and of the entry's parts, and no others.
spec fn has_its_limits(file: PlanFile, entry: StandEntry, stand: Stand) -> Bool {
  (every limit in file.neighbor_limits {
    if is_on(entry, limit.stand) {
      any given in stand.neighbor_limits { is_limit(limit, given) }
    }
  })
    and every given in stand.neighbor_limits {
      any limit in file.neighbor_limits { is_on(entry, limit.stand) and is_limit(limit, given) }
    }
}

spec fn is_stand(file: PlanFile, entry: StandEntry, stand: Stand) -> Bool {
  stand.name == entry.name
    and stand.max_size == entry.max_size
    and stand.routes == entry.arrival_routes
    and stand.parts == (entry.combines else [])
    and has_its_lanes(file, entry, stand)
    and has_its_limits(file, entry, stand)
}

// Whether these are the file's stands, in its order.
spec fn are_stands(file: PlanFile, stands: Map<Name, Frozen<Stand>>) -> Bool {
  stands.size == file.stands.size and every at, listed in stands.entry_list() {
    listed.key == file.stands[at].name and is_stand(file, file.stands[at], listed.value)
  }
}

spec fn is_flight(entry: FlightEntry, stands: Map<Name, Frozen<Stand>>, flight: Flight) -> Bool {
  flight.name == entry.name
    and flight.size == entry.size
    and flight.route == entry.arrival_route
    and stands.get(entry.stand) == flight.stand
    and flight.stay.arrival == entry.arrival.moment().ms()
    and flight.stay.departure == entry.departure.moment().ms()
}

// Whether the plan has all that the file does, in the same order, and nothing more.
spec fn is_plan(file: PlanFile, plan: Plan) -> Bool {
  plan.timing.buffer == file.buffer_minutes * 60 * 1000
    and plan.timing.pushback == file.pushback_minutes * 60 * 1000
    and plan.timing.taxi_in == (file.taxi_in_minutes else 0) * 60 * 1000
    and are_stands(file, plan.stands)
    and plan.flights.size == file.flights.size
    and every at, flight in plan.flights { is_flight(file.flights[at], plan.stands, flight) }
}

spec fn has_distinct_stands(file: PlanFile) -> Bool {
  every at, entry in file.stands {
    every before in 0..at { file.stands[before].name != entry.name }
  }
}

spec fn is_repeated(name: Name, names: [Name]) -> Bool { names.count(other => other == name) > 1 }

spec fn has_no_repeat(names: [Name]) -> Bool {
  every name in names { not is_repeated(name, names) }
}

spec fn has_no_repeat_in_lists(file: PlanFile) -> Bool {
  (every entry in file.stands { has_no_repeat(entry.parts()) })
    and every lane in file.pushback_lanes { has_no_repeat(lane.stands) }
}

// Whether this is a plan's file in which no `combines` list or lane names a stand twice.
pub spec fn lists_stands_once(contents: [u8]) -> Bool {
  json.decode_strict<PlanFile>(contents) returns file and has_no_repeat_in_lists(file)
}

// ## Reading it

// A plan may have conflicts, since those are what planners ask about.
pub fn parse(contents: [u8]) -> Plan fails Invalid {
  // **The plan.** It's what the file says.
  claim if succeeds {
    json.decode_strict<PlanFile>(contents) returns file and is_plan(file, result)
  }

  claim if succeeds { result.is_consistent() }
  claim if succeeds { lists_stands_once(contents) }

  // **Combined stands.** Parking on one never escapes a lane or a limit of a stand that it
  // combines.
  claim if succeeds {
    every _, stand in result.stands {
      every part in stand.parts {
        result.stands.get(part) is some(small)
          and (every lane in small.lanes { stand.lanes.has(lane) })
          and every limit in small.neighbor_limits { stand.neighbor_limits.has(limit) }
      }
    }
  }

  file = json.decode_strict<PlanFile>(contents) catch e { fail :bad_json(e) }

  // A plan with several mistakes is refused for the first that's found, in this order.
  known = stands_by_name(file)
  for entry in file.stands { check_parts(entry, known) }
  prove every entry in file.stands {
    every part in entry.parts() {
      any small in file.stands { small.name == part and small.parts().is_empty() }
    }
  }

  check_limits(file.neighbor_limits, known)
  check_lanes(file.pushback_lanes, known)
  stands = build_stands(file)
  flights = build_flights(file.flights, stands)
  timing = Timing {
    buffer: file.buffer_minutes * 60_000,
    pushback: file.pushback_minutes * 60_000,
    taxi_in: (file.taxi_in_minutes else 0) * 60_000,
  }

  Plan { timing, stands, flights }
}

// The position of the first name that has come before.
fn first_repeat(names: [Name]) -> Size? {
  claim if result is some(at) {
    at < names.size and is_repeated(names[at], names)
  } else {
    has_no_repeat(names) and every at, name in names { not names[..at].has(name) }
  }

  var seen = Set<Str>()
  for at, name in names {
    invariant every listed: Name {
      names[..at].count(other => other == listed) == if seen.has(listed) { 1 } else { 0 }
    }

    if not seen.add(name) { return at }
  }

  none
}

fn stands_by_name(file: PlanFile) -> Map<Name, StandEntry> fails Invalid {
  claim if succeeds {
    has_distinct_stands(file)
      and every name, entry in result { entry.name == name and file.stands.has(entry) }
  }

  names = file.stands.map(entry => entry.name)
  if first_repeat(names) is some(at) { fail :repeated_stand(names[at]) }
  Map.of(file.stands, entry => (entry.name, entry))
}

// A mistyped name would silently turn a check off, so every name has to be a stand's.
fn stand_named(known: Map<Name, StandEntry>, name: Name) -> read StandEntry fails Invalid {
  known.get(name) else fail :unknown_stand(name)
}

spec fn has_plain_parts(entry: StandEntry, known: Map<Name, StandEntry>) -> Bool {
  every part in entry.parts() { known.get(part) is some(small) and small.parts().is_empty() }
}

fn check_parts(entry: StandEntry, known: Map<Name, StandEntry>) fails Invalid {
  claim if succeeds {
    has_no_repeat(entry.parts()) and has_plain_parts(entry, known)
  }

  parts = entry.parts()
  for part in parts {
    if not stand_named(known, part).parts().is_empty() { fail :part_is_combined(entry.name, part) }
  }

  if first_repeat(parts) is some(at) { fail :repeated_part(entry.name, parts[at]) }
}

fn check_limits(limits: [LimitEntry], known: Map<Name, StandEntry>) fails Invalid {
  for limit in limits {
    _ = stand_named(known, limit.stand)
    _ = stand_named(known, limit.neighbor)
    if limit.stand == limit.neighbor { fail :own_neighbor(limit.stand) }
  }
}

fn check_lanes(lanes: [LaneEntry], known: Map<Name, StandEntry>) fails Invalid {
  claim if succeeds {
    every lane in lanes { has_no_repeat(lane.stands) }
  }

  repeated = first_repeat(lanes.map(lane => lane.name))
  for position, lane in lanes {
    if position == repeated { fail :repeated_lane(lane.name) }
    for name in lane.stands { _ = stand_named(known, name) }
    if first_repeat(lane.stands) is some(at) { fail :repeated_in_lane(lane.name, lane.stands[at]) }
  }
}

// An aircraft on a combined stand is on each of its parts too, so it takes on their rules.
fn StandEntry.covers(self, name: Name) -> Bool { @name == name or @parts().has(name) }

fn build_stand(file: PlanFile, entry: StandEntry) -> Stand {
  claim is_stand(file, entry, result)

  limits = file.neighbor_limits.filter(limit => entry.covers(limit.stand))
  lanes = file.pushback_lanes.filter(lane => lane.stands.any(name => entry.covers(name)))
  Stand {
    name: entry.name,
    max_size: entry.max_size,
    routes: entry.arrival_routes,
    parts: entry.parts(),
    lanes: lanes.map(lane => lane.name),
    neighbor_limits: limits.map(limit => NeighborLimit {
      from_size: limit.from_size,
      neighbor: limit.neighbor,
      max_size: limit.neighbor_max_size,
    }),
  }
}

fn build_stands(file: PlanFile) -> Map<Name, Frozen<Stand>> {
  claim if has_distinct_stands(file) { are_stands(file, result) }

  var stands = Map<Name, Frozen<Stand>>()
  for entry in file.stands { stands[entry.name] = Frozen.of(build_stand(file, entry)) }
  stands
}

fn build_flights(entries: [FlightEntry], stands: Map<Name, Frozen<Stand>>) -> List<Flight>
    fails Invalid {
  claim if succeeds {
    result.size == entries.size
      and every at, flight in result { is_flight(entries[at], stands, flight) }
  }

  claim if succeeds {
    every at, flight in result {
      every before in 0..at { result[before].name != flight.name }
    }
  }

  repeated = first_repeat(entries.map(entry => entry.name))
  var flights = List<Flight>()
  for position, entry in entries {
    invariant if repeated is some(at) { position <= at }

    if position == repeated { fail :repeated_flight(entry.name) }
    stand = stands.get(entry.stand) else fail :unknown_stand(entry.stand)
    stay =
      airport.stay_between(entry.arrival, entry.departure) else fail :departs_too_soon(entry.name)
    flights.push(Flight {
      name: entry.name,
      size: entry.size,
      route: entry.arrival_route,
      stand,
      stay,
    })
  }

  flights
}
