// The stands, the flights and the plan that puts one on the other.
import json { Json }
import time

pub const max_name_size = 32

const name_characters =
  ascii_set_where(c => c is 'A'..='Z' | 'a'..='z' | '0'..='9' | '-' | '_' | '.' | '/' | ':')

// Names are short and need no escapes in JSON, so that a reply always fits in a datagram.
pub type Name = Text
  where 1 <= it.size <= max_name_size and it.bytes.all(c => name_characters.has(c)),
    "must be 1 to 32 letters, digits or any of - _ . / :"

// ICAO's code letters. An aircraft's wingspan is under its letter's number of meters.
pub table SizeCode | wingspan: Int {
  a                | 15
  b                | 24
  c                | 36
  d                | 52
  e                | 65
  f                | 80
}

pub SizeCode is Json {
  a as "A"
  b as "B"
  c as "C"
  d as "D"
  e as "E"
  f as "F"
}

// The way that a flight's arriving passengers have to take.
pub type Route = domestic | passport_control | no_passengers

pub Route is Json

// Milliseconds since 1970, in the years that RFC 3339 can write.
pub type Instant = Int where time.min_millis <= it <= time.max_millis

// Whether a time in a request or a reply stands for this instant.
pub spec fn shows_time(shown: time.Timestamp?, at: Instant) -> Bool {
  shown is some(written) and written.moment().ms() == at
}

pub data Stay { arrival: Instant, departure: Instant } where arrival < departure

// Returns none unless the departure is after the arrival.
pub fn stay_between(arrival: time.Timestamp, departure: time.Timestamp) -> Stay? {
  from = try Instant.of(arrival.moment().ms())
  to = try Instant.of(departure.moment().ms())
  if from < to { Stay { arrival: from, departure: to } } else { none }
}

// While a stand has an aircraft of `from_size` or larger, its neighbor takes nothing over
// `max_size`. With no `max_size`, the neighbor is closed.
pub data NeighborLimit { from_size: SizeCode, neighbor: Name, max_size: SizeCode? }

pub data Stand {
  name: Name,
  max_size: SizeCode,
  routes: List<Route>,
  parts: List<Name>,                     // The smaller stands that this one combines, if any.
  neighbor_limits: List<NeighborLimit>,  // Its own, and those of its parts.
  lanes: List<Name>,                     // The pushback lanes that it or its parts use.
}

// Whether an aircraft on this stand is also on the named one.
pub fn Stand.covers(self, name: Name) -> Bool { @name == name or @parts.has(name) }

// A flight on a stand, either as it's planned or as it's proposed.
pub data Flight { name: Name, size: SizeCode, route: Route, stand: Frozen<Stand>, stay: Stay }

pub fn Flight.on(self, stand: Frozen<Stand>) -> Flight { Flight { ..self, stand } }

// One that arrives exactly at `now` hasn't parked. With no `now`, nothing is known to have.
pub fn Flight.has_parked(self, now: Instant?) -> Bool { now is some(at) and @stay.arrival < at }

// Whether it isn't too late to turn this flight into `suggested`. A parked aircraft keeps its stand
// and its arrival, and no other arrives before `now`.
pub spec fn Flight.can_become(self, suggested: Flight, now: Instant?) -> Bool {
  at = now else return true
  if @stay.arrival < at {
    suggested.stand.name == @stand.name and suggested.stay.arrival == @stay.arrival
  } else {
    suggested.stay.arrival >= at
  }
}

pub const max_gap_minutes = 24 * 60

pub type Minutes = Int where 0 <= it <= max_gap_minutes

// The time between two events, in milliseconds.
pub type Gap = Int where 0 <= it <= max_gap_minutes * 60_000

pub data Timing {
  buffer: Gap,    // The least time that a flight still holds its stand after it departs.
  pushback: Gap,  // How long it holds its stand's lanes, from its departure.
  taxi_in: Gap,   // How long it taxis along those lanes, until its arrival.
}

// How long a flight still blocks its stand, and limits its neighbors, after it departs.
pub fn Timing.clearance(self) -> Gap { max(@buffer, @pushback) }

pub data Plan { timing: Timing, stands: Map<Name, Frozen<Stand>>, flights: List<Flight> }

// Whether each name means one flight or one stand, and each flight is on one of the plan's stands.
pub spec fn Plan.is_consistent(self) -> Bool {
  (every name, stand in @stands { stand.name == name })
    and (every flight in @flights { @stands.get(flight.stand.name) == flight.stand })
    and every at, flight in @flights {
      every before in 0..at { @flights[before].name != flight.name }
    }
}

pub fn Plan.flight(self, name: Str) -> read Flight? {
  @flights.first_where(flight => flight.name == name)
}
