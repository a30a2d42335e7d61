// The checks that decide whether a flight can use a stand.
import ./airport { Flight }

pub type Conflict = too_large | no_arrival_route

fn is_too_large(flight: Flight) -> Bool { flight.size.wingspan > flight.stand.max_size.wingspan }

fn lacks_route(flight: Flight) -> Bool {
  flight.route is not :no_passengers and not flight.stand.routes.has(flight.route)
}

pub fn find(flight: Flight) -> List<Conflict> {
  var found = List<Conflict>()
  if is_too_large(flight) { found.push(:too_large) }
  if lacks_route(flight) { found.push(:no_arrival_route) }
  found
}
