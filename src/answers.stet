// Works out the answer to a question, in the form that's sent. README.md describes it.
import json { Json }
import time
import ./airport { Flight, Instant, Name, Plan, Stay, shows_time }
import ./conflicts { Conflict }
import ./options
import ./requests { Question }
import ./swaps { Swap }
import ./times

// With the longest names, this many come to about 56 KB.
const max_conflicts_listed = 200
const max_swaps_listed = 100
const max_options_listed = 20

// Only a flight that doesn't fit gets times and swaps, and only a search gets options.
pub data Answer is Json {
  reply_to: Int,
  stale_plan: Bool,
  fits: Bool,
  conflicts: List<ConflictEntry>,
  earlier: StayEntry? = none,
  later: StayEntry? = none,
  swaps: List<SwapEntry> = [],
  options: List<OptionEntry>? = none,
  conflicts_left_out: Size? = none,
  swaps_left_out: Size? = none,
  options_left_out: Size? = none,
}

// The flight would go to `stand`, and `other_flight` would go to `other_stand`.
pub data SwapEntry is Json { stand: Name, other_flight: Name, other_stand: Name }

pub data OptionEntry is Json { stand: Name, arrival: time.Timestamp, departure: time.Timestamp }

pub data StayEntry is Json { arrival: time.Timestamp, departure: time.Timestamp }

// If the conflict is with another flight, the entry says where and when that one is planned.
pub data ConflictEntry is Json {
  rule: Text,
  flight: Name? = none,
  stand: Name? = none,
  arrival: time.Timestamp? = none,
  departure: time.Timestamp? = none,
}

pub fn answer(plan: Plan, stale_plan: Bool, reply_to: Int, question: Question) -> Answer {
  claim result.reply_to == reply_to and result.stale_plan == stale_plan
  claim result.fits == conflicts.passes(plan, question.flight)

  // **Answers.** The conflicts, times, swaps and options are the very ones that their searches are
  // proved to find, in the same order.
  claim shows_conflicts(result, conflicts.find(plan, question.flight))
  claim if not result.fits {
    shows_stay(result.earlier, times.nearest(plan, question.flight, :earlier, question.now))
      and shows_stay(result.later, times.nearest(plan, question.flight, :later, question.now))
      and shows_swaps(result, swaps.find(plan, question.flight, question.now))
  }

  claim if result.fits {
    result.earlier is none
      and result.later is none
      and result.swaps.is_empty()
      and result.swaps_left_out is none
  }

  claim if question.max_delay is some(delay) {
    shows_options(result, options.find(plan, question.flight, delay, question.now))
  } else {
    result.options is none and result.options_left_out is none
  }

  Question { flight, max_delay, now } = question
  found = conflicts.find(plan, flight)
  var reply = Answer {
    reply_to,
    stale_plan,
    fits: found.is_empty(),
    conflicts: found.first_items(max_conflicts_listed).map(conflict => conflict_entry(conflict)),
    conflicts_left_out: excess(found.size, max_conflicts_listed),
  }

  if not reply.fits {
    reply.earlier = times.nearest(plan, flight, :earlier, now).map(stay => stay_entry(stay))
    reply.later = times.nearest(plan, flight, :later, now).map(stay => stay_entry(stay))
    found_swaps = swaps.find(plan, flight, now)
    reply.swaps = found_swaps.first_items(max_swaps_listed).map(swap => swap_entry(swap))
    reply.swaps_left_out = excess(found_swaps.size, max_swaps_listed)
  }

  if max_delay is some(delay) {
    found_options = options.find(plan, flight, delay, now)
    reply.options =
      found_options.first_items(max_options_listed).map(option => option_entry(option))
    reply.options_left_out = excess(found_options.size, max_options_listed)
  }

  reply
}

fn excess(count: Size, limit: Size) -> Size? {
  if count > limit { count - limit } else { none }
}

fn conflict_entry(conflict: Conflict) -> ConflictEntry {
  match conflict {
    :too_large => ConflictEntry { rule: "too_large" }
    :no_arrival_route => ConflictEntry { rule: "no_arrival_route" }
    :clash(kind, other) => ConflictEntry {
      rule: kind.name,
      flight: other.name,
      stand: other.stand.name,
      arrival: timestamp(other.stay.arrival),
      departure: timestamp(other.stay.departure),
    }
  }
}

fn swap_entry(swap: Swap) -> SwapEntry {
  SwapEntry {
    stand: swap.flight.stand.name,
    other_flight: swap.other.name,
    other_stand: swap.other.stand.name,
  }
}

fn option_entry(option: Flight) -> OptionEntry {
  OptionEntry {
    stand: option.stand.name,
    arrival: timestamp(option.stay.arrival),
    departure: timestamp(option.stay.departure),
  }
}

fn stay_entry(stay: Stay) -> StayEntry {
  StayEntry { arrival: timestamp(stay.arrival), departure: timestamp(stay.departure) }
}

fn timestamp(at: Instant) -> time.Timestamp { time.Timestamp.of(Moment.from_ms(at)) }

// ## What an answer means

spec fn rule_of(conflict: Conflict) -> Str {
  match conflict {
    :too_large => "too_large"
    :no_arrival_route => "no_arrival_route"
    :clash(:same_stand, _) => "same_stand"
    :clash(:overlapping_stand, _) => "overlapping_stand"
    :clash(:neighbor, _) => "neighbor"
    :clash(:pushback_lane, _) => "pushback_lane"
    :clash(:taxi_lane, _) => "taxi_lane"
  }
}

spec fn shows_conflict(entry: ConflictEntry, conflict: Conflict) -> Bool {
  entry.rule == rule_of(conflict)
    and if conflict is :clash(_, other) {
      entry.flight == other.name
        and entry.stand == other.stand.name
        and shows_time(entry.arrival, other.stay.arrival)
        and shows_time(entry.departure, other.stay.departure)
    } else {
      entry == ConflictEntry { rule: entry.rule }
    }
}

spec fn shows_stay(entry: StayEntry?, stay: Stay?) -> Bool {
  found = stay else return entry is none
  shows_time(entry?.arrival, found.arrival) and shows_time(entry?.departure, found.departure)
}

spec fn shows_swap(entry: SwapEntry, swap: Swap) -> Bool {
  entry.stand == swap.flight.stand.name
    and entry.other_flight == swap.other.name
    and entry.other_stand == swap.other.stand.name
}

// Whether `listed` is as many of the `total` as the limit allows, and `left_out` counts any others.
spec fn accounts_for(total: Int, limit: Int, listed: Int, left_out: Size?) -> Bool {
  if total <= limit {
    listed == total and left_out is none
  } else {
    listed == limit and left_out is some(count) and listed + count == total
  }
}

spec fn shows_conflicts(reply: Answer, found: [Conflict]) -> Bool {
  accounts_for(found.size, 200, reply.conflicts.size, reply.conflicts_left_out)
    and every at, entry in reply.conflicts { shows_conflict(entry, found[at]) }
}

spec fn shows_swaps(reply: Answer, found: [Swap]) -> Bool {
  accounts_for(found.size, 100, reply.swaps.size, reply.swaps_left_out)
    and every at, entry in reply.swaps { shows_swap(entry, found[at]) }
}

spec fn shows_option(entry: OptionEntry, option: Flight) -> Bool {
  entry.stand == option.stand.name
    and shows_time(entry.arrival, option.stay.arrival)
    and shows_time(entry.departure, option.stay.departure)
}

spec fn shows_options(reply: Answer, found: [Flight]) -> Bool {
  reply.options is some(listed)
    and accounts_for(found.size, 20, listed.size, reply.options_left_out)
    and every at, entry in listed { shows_option(entry, found[at]) }
}
