// Reads a request from its datagram. README.md describes the format.
import json { Json }
import time
import ./airport { Flight, Gap, Instant, Minutes, Name, Plan, Route, SizeCode, shows_time }

// ## The header, which is all that's read until the token has been checked

// What makes a datagram a request. A reply has no `id`, so two servers can't be set answering each
// other forever.
data RawHeader is Json { id: Int, token: json.RawJson? }

// A token that isn't text counts as none.
pub data Header { id: Int, token: Text? = none }

// Returns none if the datagram isn't a request, and so gets no reply.
pub fn read_header(datagram: [u8]) -> Header? {
  // One byte-order mark is skipped, as `decode_strict` does when it reads the whole request.
  text = (try datagram.utf8()).trim_prefix("\u{feff}")
  raw = try json.try_decode<RawHeader>(text)
  token = if raw.token is some(value) { json.unquote(value.text()) } else { none }
  Header { id: raw.id, token }
}

// ## The question

data Request is Json {
  id: Int,
  token: Text?,
  flight: Name,
  stand: Name,
  arrival: time.Timestamp,
  departure: time.Timestamp,
  size: SizeCode?,
  arrival_route: Route?,
  max_delay_minutes: Minutes?,
  now: time.Timestamp?,
}

// What a request asks, once its names have been looked up in the plan.
pub data Question { flight: Flight, max_delay: Gap? = none, now: Instant? = none }

pub type Problem = bad_request | unknown_flight | unknown_stand
pub data Refusal { problem: Problem, detail: Text }

pub fn read_question(plan: Plan, datagram: [u8]) -> Question fails Refusal {
  // **Requests.** Each that can be checked is, and the flight that's checked is the one asked
  // about.
  claim if json.decode_strict<Request>(datagram) returns request {
    succeeds == can_be_checked(request, plan) and if succeeds { is_asked(result, request, plan) }
  } else {
    fails
  }

  request = json.decode_strict<Request>(datagram) catch e {
    fail Refusal { problem: :bad_request, detail: e.public_message() }
  }

  stay = airport.stay_between(request.arrival, request.departure)
    else fail Refusal { problem: :bad_request, detail: "the departure has to be after the arrival" }
  stand = plan.stands.get(request.stand)
    else fail Refusal { problem: :unknown_stand, detail: "there's no stand {request.stand}" }

  planned = plan.flight(request.flight)
  (some(size), some(route)) = (
    request.size else planned?.size,
    request.arrival_route else planned?.route,
  ) else {
    detail = "{request.flight} isn't in the plan, so it needs a size and an arrival_route"
    fail Refusal { problem: :unknown_flight, detail }
  }

  Question {
    flight: Flight { name: request.flight, size, route, stand, stay },
    max_delay: request.max_delay_minutes.map(minutes => minutes * 60_000),
    now: request.now.map(now => Instant(now.moment().ms())),
  }
}

// ## What a request means

spec fn can_be_checked(request: Request, plan: Plan) -> Bool {
  is_described = request.size is not none and request.arrival_route is not none
  request.arrival.moment().ms() < request.departure.moment().ms()
    and plan.stands.has(request.stand)
    and (is_described or any planned in plan.flights { planned.name == request.flight })
}

// Whether the flight is as the request says, and otherwise as it's planned.
spec fn is_proposed(flight: Flight, request: Request, plan: Plan) -> Bool {
  flight.name == request.flight
    and plan.stands.get(request.stand) == flight.stand
    and shows_time(request.arrival, flight.stay.arrival)
    and shows_time(request.departure, flight.stay.departure)
    and (request.size == flight.size
      or (request.size is none and any planned in plan.flights {
        planned.name == flight.name and planned.size == flight.size
      }))
    and (request.arrival_route == flight.route
      or (request.arrival_route is none and any planned in plan.flights {
        planned.name == flight.name and planned.route == flight.route
      }))
}

spec fn is_asked(question: Question, request: Request, plan: Plan) -> Bool {
  is_proposed(question.flight, request, plan)
    and question.max_delay == request.max_delay_minutes.map(minutes => minutes * 60 * 1000)
    and if question.now is some(now) { shows_time(request.now, now) } else { request.now is none }
}
