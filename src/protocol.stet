// Turns a request into its reply. Each is one JSON object, which README.md describes.
import json { Json }
import time
import ./airport { Flight, Gap, Instant, Minutes, Name, Plan, Route, SizeCode, Stay }
import ./conflicts { Conflict }
import ./options
import ./swaps { Swap }
import ./times

pub const max_datagram_size = 65_507  // The most that UDP carries over IPv4.

// With the longest names, this many come to about 56 KB.
const max_conflicts_listed = 200
const max_swaps_listed = 100
const max_options_listed = 20

// What makes a datagram a request. A reply has no `id`, so two servers can't be set answering each
// other forever.
data RawHeader is Json { id: Int, token: json.RawJson? }

// A token that isn't text counts as none.
pub data Header { id: Int, token: Text? = none }

data Request is Json {
  id: Int,
  token: Text?,
  flight: Name,
  stand: Name,
  arrival: time.Timestamp,
  departure: time.Timestamp,
  size: SizeCode?,
  arrival_route: Route?,
  max_delay_minutes: Minutes?,
  now: time.Timestamp?,
}

// What a request asks, once its names have been looked up in the plan.
data Question { flight: Flight, max_delay: Gap? = none, now: Instant? = none }

// Only a flight that doesn't fit gets times and swaps, and only a search gets options.
data Answer is Json {
  reply_to: Int,
  stale_plan: Bool,
  fits: Bool,
  conflicts: List<ConflictEntry>,
  earlier: StayEntry? = none,
  later: StayEntry? = none,
  swaps: List<SwapEntry> = [],
  options: List<OptionEntry>? = none,
  conflicts_left_out: Size? = none,
  swaps_left_out: Size? = none,
  options_left_out: Size? = none,
}

// The flight would go to `stand`, and `other_flight` would go to `other_stand`.
data SwapEntry is Json { stand: Name, other_flight: Name, other_stand: Name }

data OptionEntry is Json { stand: Name, arrival: time.Timestamp, departure: time.Timestamp }

data StayEntry is Json { arrival: time.Timestamp, departure: time.Timestamp }

// If the conflict is with another flight, the entry says where and when that one is planned.
data ConflictEntry is Json {
  rule: Text,
  flight: Name? = none,
  stand: Name? = none,
  arrival: time.Timestamp? = none,
  departure: time.Timestamp? = none,
}

type Problem = bad_request | unknown_flight | unknown_stand
data Refusal { problem: Problem, detail: Text }
data ErrorReply is Json { reply_to: Int, stale_plan: Bool, error: Problem, detail: Text }

// The reason for a bad request may quote the request, so it's cut to this many bytes.
const max_detail_size = 200

// Returns none if the datagram isn't a request, and so gets no reply.
pub fn read_header(datagram: [u8]) -> Header? {
  // One byte-order mark is skipped, as `decode_strict` does when it reads the whole request.
  text = (try datagram.utf8()).trim_prefix("\u{feff}")
  raw = try json.try_decode<RawHeader>(text)
  token = if raw.token is some(value) { json.unquote(value.text()) } else { none }
  Header { id: raw.id, token }
}

pub fn respond(plan: Plan, stale_plan: Bool, header: Header, datagram: [u8]) -> Text {
  // **Replies.** The text is the answer about the proposed flight, or else says why there's none.
  claim if read_question(plan, datagram) returns question {
    json.spells(result, answer(plan, stale_plan, header.id, question))
  } else {
    any refusal: ErrorReply {
      json.spells(result, refusal)
        and refusal.reply_to == header.id
        and refusal.stale_plan == stale_plan
    }
  }

  question = read_question(plan, datagram) catch refusal {
    detail = refusal.detail.first_bytes(max_detail_size)
    return json.encode(ErrorReply {
      reply_to: header.id,
      stale_plan,
      error: refusal.problem,
      detail,
    })
  }

  json.encode(answer(plan, stale_plan, header.id, question))
}

spec fn shows_time(shown: time.Timestamp?, at: Instant) -> Bool {
  shown is some(written) and written.moment().ms() == at
}

spec fn rule_of(conflict: Conflict) -> Str {
  match conflict {
    :too_large => "too_large"
    :no_arrival_route => "no_arrival_route"
    :clash(:same_stand, _) => "same_stand"
    :clash(:overlapping_stand, _) => "overlapping_stand"
    :clash(:neighbor, _) => "neighbor"
    :clash(:pushback_lane, _) => "pushback_lane"
    :clash(:taxi_lane, _) => "taxi_lane"
  }
}

spec fn shows_conflict(entry: ConflictEntry, conflict: Conflict) -> Bool {
  entry.rule == rule_of(conflict)
    and if conflict is :clash(_, other) {
      entry.flight == other.name
        and entry.stand == other.stand.name
        and shows_time(entry.arrival, other.stay.arrival)
        and shows_time(entry.departure, other.stay.departure)
    } else {
      entry == ConflictEntry { rule: entry.rule }
    }
}

spec fn shows_stay(entry: StayEntry?, stay: Stay?) -> Bool {
  found = stay else return entry is none
  shows_time(entry?.arrival, found.arrival) and shows_time(entry?.departure, found.departure)
}

spec fn shows_swap(entry: SwapEntry, swap: Swap) -> Bool {
  entry.stand == swap.flight.stand.name
    and entry.other_flight == swap.other.name
    and entry.other_stand == swap.other.stand.name
}

// Whether `listed` is as many of the `total` as the limit allows, and `left_out` counts any others.
spec fn accounts_for(total: Int, limit: Int, listed: Int, left_out: Size?) -> Bool {
  if total <= limit {
    listed == total and left_out is none
  } else {
    listed == limit and left_out is some(count) and listed + count == total
  }
}

spec fn shows_conflicts(reply: Answer, found: [Conflict]) -> Bool {
  accounts_for(found.size, 200, reply.conflicts.size, reply.conflicts_left_out)
    and every at, entry in reply.conflicts { shows_conflict(entry, found[at]) }
}

spec fn shows_swaps(reply: Answer, found: [Swap]) -> Bool {
  accounts_for(found.size, 100, reply.swaps.size, reply.swaps_left_out)
    and every at, entry in reply.swaps { shows_swap(entry, found[at]) }
}

spec fn shows_option(entry: OptionEntry, option: Flight) -> Bool {
  entry.stand == option.stand.name
    and shows_time(entry.arrival, option.stay.arrival)
    and shows_time(entry.departure, option.stay.departure)
}

spec fn shows_options(reply: Answer, found: [Flight]) -> Bool {
  reply.options is some(listed)
    and accounts_for(found.size, 20, listed.size, reply.options_left_out)
    and every at, entry in listed { shows_option(entry, found[at]) }
}

fn answer(plan: Plan, stale_plan: Bool, reply_to: Int, question: Question) -> Answer {
  claim result.reply_to == reply_to and result.stale_plan == stale_plan
  claim result.fits == conflicts.passes(plan, question.flight)

  // **Answers.** The conflicts, times, swaps and options are the very ones that their searches are
  // proved to find, in the same order.
  claim shows_conflicts(result, conflicts.find(plan, question.flight))
  claim if not result.fits {
    shows_stay(result.earlier, times.nearest(plan, question.flight, :earlier, question.now))
      and shows_stay(result.later, times.nearest(plan, question.flight, :later, question.now))
      and shows_swaps(result, swaps.find(plan, question.flight, question.now))
  }

  claim if result.fits {
    result.earlier is none
      and result.later is none
      and result.swaps.is_empty()
      and result.swaps_left_out is none
  }

  claim if question.max_delay is some(delay) {
    shows_options(result, options.find(plan, question.flight, delay, question.now))
  } else {
    result.options is none and result.options_left_out is none
  }

  Question { flight, max_delay, now } = question
  found = conflicts.find(plan, flight)
  var reply = Answer {
    reply_to,
    stale_plan,
    fits: found.is_empty(),
    conflicts: found.first_items(max_conflicts_listed).map(conflict => conflict_entry(conflict)),
    conflicts_left_out: excess(found.size, max_conflicts_listed),
  }

  if not reply.fits {
    reply.earlier = times.nearest(plan, flight, :earlier, now).map(stay => stay_entry(stay))
    reply.later = times.nearest(plan, flight, :later, now).map(stay => stay_entry(stay))
    trades = swaps.find(plan, flight, now)
    reply.swaps = trades.first_items(max_swaps_listed).map(swap => swap_entry(swap))
    reply.swaps_left_out = excess(trades.size, max_swaps_listed)
  }

  if max_delay is some(delay) {
    places = options.find(plan, flight, delay, now)
    reply.options = places.first_items(max_options_listed).map(option => option_entry(option))
    reply.options_left_out = excess(places.size, max_options_listed)
  }

  reply
}

fn excess(count: Size, limit: Size) -> Size? {
  if count > limit { count - limit } else { none }
}

spec fn can_be_checked(request: Request, plan: Plan) -> Bool {
  is_described = request.size is not none and request.arrival_route is not none
  request.arrival.moment().ms() < request.departure.moment().ms()
    and plan.stands.has(request.stand)
    and (is_described or any planned in plan.flights { planned.name == request.flight })
}

// Whether the flight is as the request says, and otherwise as it's planned.
spec fn is_proposed(flight: Flight, request: Request, plan: Plan) -> Bool {
  flight.name == request.flight
    and plan.stands.get(request.stand) == flight.stand
    and shows_time(request.arrival, flight.stay.arrival)
    and shows_time(request.departure, flight.stay.departure)
    and (request.size == flight.size
      or (request.size is none and any planned in plan.flights {
        planned.name == flight.name and planned.size == flight.size
      }))
    and (request.arrival_route == flight.route
      or (request.arrival_route is none and any planned in plan.flights {
        planned.name == flight.name and planned.route == flight.route
      }))
}

spec fn is_asked(question: Question, request: Request, plan: Plan) -> Bool {
  is_proposed(question.flight, request, plan)
    and question.max_delay == request.max_delay_minutes.map(minutes => minutes * 60 * 1000)
    and if question.now is some(now) { shows_time(request.now, now) } else { request.now is none }
}

fn read_question(plan: Plan, datagram: [u8]) -> Question fails Refusal {
  // **Requests.** Each that can be checked is, and the flight that's checked is the one asked
  // about.
  claim if json.decode_strict<Request>(datagram) returns request {
    succeeds == can_be_checked(request, plan) and if succeeds { is_asked(result, request, plan) }
  } else {
    fails
  }

  request = json.decode_strict<Request>(datagram) catch e {
    fail Refusal { problem: :bad_request, detail: e.public_message() }
  }

  stay = airport.stay_between(request.arrival, request.departure)
    else fail Refusal { problem: :bad_request, detail: "the departure has to be after the arrival" }
  stand = plan.stands.get(request.stand)
    else fail Refusal { problem: :unknown_stand, detail: "there's no stand {request.stand}" }

  planned = plan.flight(request.flight)
  (some(size), some(route)) = (
    request.size else planned?.size,
    request.arrival_route else planned?.route,
  ) else {
    detail = "{request.flight} isn't in the plan, so it needs a size and an arrival_route"
    fail Refusal { problem: :unknown_flight, detail }
  }

  Question {
    flight: Flight { name: request.flight, size, route, stand, stay },
    max_delay: request.max_delay_minutes.map(minutes => minutes * 60_000),
    now: request.now.map(now => Instant(now.moment().ms())),
  }
}

fn conflict_entry(conflict: Conflict) -> ConflictEntry {
  match conflict {
    :too_large => ConflictEntry { rule: "too_large" }
    :no_arrival_route => ConflictEntry { rule: "no_arrival_route" }
    :clash(kind, other) => ConflictEntry {
      rule: kind.name,
      flight: other.name,
      stand: other.stand.name,
      arrival: timestamp(other.stay.arrival),
      departure: timestamp(other.stay.departure),
    }
  }
}

fn swap_entry(swap: Swap) -> SwapEntry {
  SwapEntry {
    stand: swap.flight.stand.name,
    other_flight: swap.other.name,
    other_stand: swap.other.stand.name,
  }
}

fn option_entry(option: Flight) -> OptionEntry {
  OptionEntry {
    stand: option.stand.name,
    arrival: timestamp(option.stay.arrival),
    departure: timestamp(option.stay.departure),
  }
}

fn stay_entry(stay: Stay) -> StayEntry {
  StayEntry { arrival: timestamp(stay.arrival), departure: timestamp(stay.departure) }
}

fn timestamp(at: Instant) -> time.Timestamp { time.Timestamp.of(Moment.from_ms(at)) }
