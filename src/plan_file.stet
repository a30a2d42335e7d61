// Reads the plan from its JSON file. README.md describes the format.
import json { Json }
import time
import ./airport { Flight, Name, NeighborLimit, Plan, Route, SizeCode, Stand, Timing }

type Minutes = Int where 0 <= it <= airport.max_gap_minutes

data PlanFile is Json {
  buffer_minutes: Minutes,
  pushback_minutes: Minutes,
  stands: List<StandEntry>,
  neighbor_limits: List<LimitEntry>,
  pushback_lanes: List<LaneEntry>,
  flights: List<FlightEntry>,
}

data StandEntry is Json {
  name: Name,
  max_size: SizeCode,
  arrival_routes: List<Route>,
  combines: List<Name> = [],
}

data LimitEntry is Json {
  stand: Name,
  from_size: SizeCode,
  neighbor: Name,
  neighbor_max_size: SizeCode?,
}

data LaneEntry is Json { name: Name, stands: List<Name> }

data FlightEntry is Json {
  name: Name,
  size: SizeCode,
  arrival_route: Route,
  stand: Name,
  arrival: time.Timestamp,
  departure: time.Timestamp,
}

pub type Invalid =
  | bad_json(json.Error)
  | repeated_stand(Name)
  | repeated_lane(Name)
  | repeated_flight(Name)
  | unknown_stand(Name)
  | part_is_combined(stand: Name, part: Name)
  | own_neighbor(Name)
  | departs_too_soon(flight: Name)

pub Invalid is Shown {
  fn text(self) -> LogLine {
    match self {
      :bad_json(reason) => "{reason}"
      :repeated_stand(name) => "stand {name} is listed twice"
      :repeated_lane(name) => "lane {name} is listed twice"
      :repeated_flight(name) => "flight {name} is listed twice"
      :unknown_stand(name) => "there's no stand {name}"
      :part_is_combined(stand, part) => "stand {stand} combines {part}, which is combined itself"
      :own_neighbor(name) => "stand {name} can't be its own neighbor"
      :departs_too_soon(name) => "flight {name} has to depart after it arrives"
    }
  }
}

// A plan may have conflicts, since those are what planners ask about.
pub fn parse(contents: [u8]) -> Plan fails Invalid {
  file = json.decode_strict<PlanFile>(contents) catch e { fail :bad_json(e) }
  check_stands(file)
  stands = build_stands(file)
  flights = build_flights(file.flights, stands)
  timing = Timing { buffer: file.buffer_minutes * 60_000, pushback: file.pushback_minutes * 60_000 }
  Plan { timing, stands, flights }
}

// A misspelled name would silently turn a check off, so every name has to be a stand's.
fn check_stands(file: PlanFile) fails Invalid {
  var is_combined = Map<Name, Bool>()
  for entry in file.stands {
    if is_combined.has(entry.name) { fail :repeated_stand(entry.name) }
    is_combined[entry.name] = not entry.combines.is_empty()
  }

  for entry in file.stands {
    for part in entry.combines {
      if not is_combined.has(part) { fail :unknown_stand(part) }
      if is_combined[part] { fail :part_is_combined(entry.name, part) }
    }
  }

  for limit in file.neighbor_limits {
    if not is_combined.has(limit.stand) { fail :unknown_stand(limit.stand) }
    if not is_combined.has(limit.neighbor) { fail :unknown_stand(limit.neighbor) }
    if limit.stand == limit.neighbor { fail :own_neighbor(limit.stand) }
  }

  var lane_names = Set<Name>()
  for lane in file.pushback_lanes {
    if not lane_names.add(lane.name) { fail :repeated_lane(lane.name) }
    for name in lane.stands {
      if not is_combined.has(name) { fail :unknown_stand(name) }
    }
  }
}

// An aircraft on a combined stand is on each of its parts too, so it takes on their rules.
fn StandEntry.covers(self, name: Name) -> Bool { @name == name or @combines.has(name) }

fn build_stands(file: PlanFile) -> Map<Name, Frozen<Stand>> {
  var stands = Map<Name, Frozen<Stand>>()
  for entry in file.stands {
    limits = file.neighbor_limits.filter(limit => entry.covers(limit.stand))
    lanes = file.pushback_lanes.filter(lane => lane.stands.any(name => entry.covers(name)))
    stands[entry.name] = Frozen.of(Stand {
      name: entry.name,
      max_size: entry.max_size,
      routes: entry.arrival_routes,
      parts: entry.combines,
      lanes: lanes.map(lane => lane.name),
      neighbor_limits: limits.map(limit => NeighborLimit {
        from_size: limit.from_size,
        neighbor: limit.neighbor,
        max_size: limit.neighbor_max_size,
      }),
    })
  }

  stands
}

fn build_flights(entries: [FlightEntry], stands: Map<Name, Frozen<Stand>>) -> List<Flight>
    fails Invalid {
  var flights = List<Flight>(), names = Set<Name>()
  for entry in entries {
    if not names.add(entry.name) { fail :repeated_flight(entry.name) }
    stand = stands.get(entry.stand) else fail :unknown_stand(entry.stand)
    stay =
      airport.stay_between(entry.arrival, entry.departure) else fail :departs_too_soon(entry.name)
    flights.push(Flight {
      name: entry.name,
      size: entry.size,
      route: entry.arrival_route,
      stand,
      stay,
    })
  }

  flights
}
