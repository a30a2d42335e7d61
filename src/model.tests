// Compares whole replies with a slow model, on small random airports. The model goes minute by
// minute, works from the plan's file, and calls nothing of the server's.
import json { Json }
import random
import ./plan_file
import ./protocol
import ./requests
import ./sample { changed }

data Airport is Json {
  buffer_minutes: Int,
  pushback_minutes: Int,
  taxi_in_minutes: Int? = none,
  stands: List<Stand>,
  neighbor_limits: List<Limit>,
  pushback_lanes: List<Lane>,
  flights: List<Visit>,
}

data Stand is Json { name: Text, max_size: Text, arrival_routes: List<Text>, combines: List<Text> }
data Limit is Json { stand: Text, from_size: Text, neighbor: Text, neighbor_max_size: Text? }
data Lane is Json { name: Text, stands: List<Text> }

data Visit is Json {
  name: Text,
  size: Text,
  arrival_route: Text,
  stand: Text,
  arrival: Moment,
  departure: Moment,
}

// ## The model

fn Airport.stand(self, name: Str) -> Stand {
  @stands.first_where(stand => stand.name == name) else panic("there's no such stand")
}

fn Airport.ground(self, visit: Visit) -> List<Text> { @stand(visit.stand).combines + [visit.stand] }

fn minutes(from: Moment, to: Moment) -> List<Int> {
  List.filled_by((to - from).seconds() / 60, i => from.seconds() / 60 + i)
}

// With `since`, the minutes before then don't count.
fn meet(a: [Int], b: [Int], since: Moment?) -> Bool {
  a.any(minute => b.has(minute) and not (since is some(at) and minute * 60 < at.seconds()))
}

// The minutes for which the stand is taken: the stay, the buffer and the pushback.
fn Airport.blocking_stand(self, visit: Visit) -> List<Int> {
  minutes(visit.arrival, visit.departure + 1m * @buffer_minutes) + @backing_out(visit)
}

fn Airport.backing_out(self, visit: Visit) -> List<Int> {
  minutes(visit.departure, visit.departure + 1m * @pushback_minutes)
}

fn Airport.taxiing_in(self, visit: Visit) -> List<Int> {
  minutes(visit.arrival - 1m * (@taxi_in_minutes else 0), visit.arrival)
}

fn Airport.share_lane(self, a: Visit, b: Visit) -> Bool {
  @pushback_lanes.any(lane => {
    [a, b].all(visit => @ground(visit).any(name => lane.stands.has(name)))
  })
}

fn Airport.crowds(self, wide: Visit, beside: Visit) -> Bool {
  @neighbor_limits.any(limit => {
    @ground(wide).has(limit.stand)
      and @ground(beside).has(limit.neighbor)
      and wide.size >= limit.from_size
      and beside.size > (limit.neighbor_max_size else "")
  })
}

fn Airport.rules_broken(self, a: Visit, b: Visit, since: Moment? = none) -> List<Text> {
  var rules = List<Text>()
  if a.name == b.name { return rules }

  if meet(@blocking_stand(a), @blocking_stand(b), since) {
    if a.stand == b.stand {
      rules.push("same_stand")
    } else if @ground(a).any(name => @ground(b).has(name)) {
      rules.push("overlapping_stand")
    } else if @crowds(a, b) or @crowds(b, a) {
      rules.push("neighbor")
    }
  }

  if meet(@backing_out(a), @backing_out(b), since) and @share_lane(a, b) {
    rules.push("pushback_lane")
  }

  cross =
    meet(@taxiing_in(a), @backing_out(b), since) or meet(@taxiing_in(b), @backing_out(a), since)
  if cross and @share_lane(a, b) { rules.push("taxi_lane") }

  rules
}

fn Airport.conflicts(self, visit: Visit, since: Moment? = none) -> List<Text> {
  stand = @stand(visit.stand)
  var found = List<Text>()
  if visit.size > stand.max_size { found.push("too_large ") }
  if not (stand.arrival_routes + ["no_passengers"]).has(visit.arrival_route) {
    found.push("no_arrival_route ")
  }

  found + @flights.flat_map(other => {
    @rules_broken(visit, other, since).map(rule => "{rule} {other.name}")
  })
}

fn Visit.arrives_before(self, now: Moment?) -> Bool { now is some(at) and @arrival < at }

// Every stay is within an hour of every other.
fn Airport.nearest(self, visit: Visit, step: Duration, now: Moment?) -> (Moment, Moment)? {
  if visit.arrives_before(now) { return none }
  notice = if step < 0m { 1m * (@taxi_in_minutes else 0) } else { 0m }
  for count in 1..60 {
    arrival = visit.arrival + step * count
    departure = visit.departure + step * count
    moved = Visit { ..visit, arrival, departure }
    if moved.arrives_before(now.map(at => at + notice)) { return none }
    if @conflicts(moved).is_empty() { return (arrival, departure) }
  }

  none
}

// Makes each swap in a copy of the plan, and asks about both flights again.
fn Airport.swaps(self, visit: Visit, now: Moment?) -> List<Swap> {
  old_stand = @flights.first_where(flight => flight.name == visit.name)?.stand else visit.stand
  var found = List<Swap>()
  for other in @flights {
    // The flight takes either stand that it could want, and hands over either that it could hold.
    var stand_pairs = List<(Text, Text)>()
    for taken in [visit.stand, other.stand] {
      for given in [visit.stand, old_stand] { stand_pairs.push_unique((taken, given)) }
    }

    for (ours, theirs) in stand_pairs {
      if visit.arrives_before(now) and ours != visit.stand { continue }
      if other.arrives_before(now) and theirs != other.stand { continue }
      moved: List<Visit> = [Visit { ..visit, stand: ours }, Visit { ..other, stand: theirs }]
      if @rules_broken(moved[0], other).is_empty() { continue }
      rest = @flights.filter(flight => flight.name != visit.name and flight.name != other.name)
      after = Airport { ..self, flights: rest + moved }
      if moved.all(flight => after.conflicts(flight).is_empty()) {
        found.push(Swap { stand: ours, other_flight: other.name, other_stand: theirs })
      }
    }
  }

  // The proposed stand is first, and the rest follow the plan's order.
  order = [visit.stand] + @stands.map(stand => stand.name)
  found.sorted_by(swap => order.find(swap.stand) else panic("there's no such stand"))
}

// Tries every departure that's allowed, and every arrival for each, from the earliest.
fn Airport.option(self, visit: Visit, stand: Str, max_delay: Int, now: Moment?) -> Option? {
  since = if visit.arrives_before(now) { now } else { none }
  for delay in 0..=max_delay {
    for wait in 0..=delay {
      if visit.arrives_before(now) and (stand != visit.stand or wait > 0) { continue }
      arrival = visit.arrival + 1m * wait
      departure = visit.departure + 1m * delay
      if @conflicts(Visit { ..visit, stand, arrival, departure }, since).is_empty() {
        return Option { stand, arrival, departure }
      }
    }
  }

  none
}

fn Airport.options(self, visit: Visit, max_delay: Int, now: Moment?) -> List<Option> {
  found = @stands.filter_map(stand => @option(visit, stand.name, max_delay, now))
  elsewhere = found
    .filter(option => option.stand != visit.stand)
    .sorted_by(option => @stand(option.stand).max_size)
    .sorted_by(option => option.arrival)
    .sorted_by(option => option.departure)
  found.filter(option => option.stand == visit.stand) + elsewhere
}

// ## Random airports

// P and Q are combined stands that share stand 2.
const stand_names: List<Text> = ["1", "2", "3", "4", "5", "P", "Q"]
const sizes: List<Text> = ["A", "B", "C", "D", "E", "F"]

fn pick(edit rng: random.Rng, choices: [Text]) -> Text { choices[rng.below(choices.size)] }

fn random_visit(edit rng: random.Rng, name: Str) -> Visit {
  arrival = Moment.epoch() + 1m * rng.below(20)
  Visit {
    name,
    size: pick(edit rng, sizes),
    arrival_route: pick(edit rng, ["domestic", "passport_control", "no_passengers"]),
    stand: pick(edit rng, stand_names),
    arrival,
    departure: arrival + 1m * (1 + rng.below(10)),
  }
}

fn random_stand(edit rng: random.Rng, name: Str) -> Stand {
  routes: List<Text> = ["domestic", "passport_control"]
  Stand {
    name,
    max_size: max(pick(edit rng, sizes), pick(edit rng, sizes[3..])),
    arrival_routes: routes.filter(_ => rng.below(6) > 0),
    combines: match name {
      "P" => ["1", "2"]
      "Q" => ["2", "3"]
      else => []
    },
  }
}

fn random_limit(edit rng: random.Rng) -> Limit {
  stand = pick(edit rng, stand_names)
  Limit {
    stand,
    from_size: pick(edit rng, sizes),
    neighbor: pick(edit rng, stand_names.filter(name => name != stand)),
    neighbor_max_size: if rng.below(4) == 0 { none } else { pick(edit rng, sizes) },
  }
}

fn random_airport(edit rng: random.Rng) -> Airport {
  // Shuffled, so that the plan's order isn't also that of the names.
  var stands = stand_names.map(name => random_stand(edit rng, name))
  rng.shuffle(edit stands)
  Airport {
    buffer_minutes: rng.below(4),
    pushback_minutes: rng.below(6),
    stands,
    neighbor_limits: List.filled_by(rng.below(8), _ => random_limit(edit rng)),
    pushback_lanes: List.filled_by(rng.below(3), i => {
      Lane { name: "lane{i}", stands: stand_names.filter(_ => rng.below(3) == 0) }
    }),
    flights: List.filled_by(rng.below(8), i => random_visit(edit rng, "F{i}")),
  }
}

// Most stands share a lane, so that clearing one flight's way often runs into another's.
fn airport_with_taxiing(edit rng: random.Rng) -> Airport {
  var airport = random_airport(edit rng)
  airport.taxi_in_minutes = rng.below(7)
  airport.pushback_lanes.push(Lane {
    name: "busy",
    stands: stand_names.filter(_ => rng.below(4) > 0),
  })

  airport
}

// ## The comparison

data Reply is Json {
  fits: Bool,
  conflicts: List<Conflict>,
  earlier: Times?,
  later: Times?,
  swaps: List<Swap>,
  options: List<Option>?,
}

data Conflict is Json { rule: Text, flight: Text = "" }
data Times is Json { arrival: Moment, departure: Moment }
data Option is Json { stand: Text, arrival: Moment, departure: Moment }
data Swap is Json { stand: Text, other_flight: Text, other_stand: Text }

// The members of a request that don't describe its flight.
data Extras is Json { id: Int = 1, max_delay_minutes: Int? = none, now: Moment? = none }

fn ask(airport: Airport, visit: Visit, extras: Extras) -> Reply {
  request =
    json.encode(extras).trim_suffix("}") + changed(json.encode(visit), `{"name"`, `,"flight"`)
  plan = plan_file.parse(json.encode(airport))
  json.decode<Reply>(protocol.respond(plan, stale_plan: false, requests.Header { id: 1 }, request))
}

fn ask_and_compare(airport: Airport, visit: Visit, extras: Extras) -> Reply {
  reply = ask(airport, visit, extras)
  now = extras.now
  conflicts = airport.conflicts(visit)
  expect reply.fits == conflicts.is_empty()
  expect reply.conflicts.map(conflict => "{conflict.rule} {conflict.flight}") == conflicts
  expect reply.options == extras.max_delay_minutes.map(delay => airport.options(visit, delay, now))
  if reply.fits { return reply }

  expect reply.earlier.map(it => (it.arrival, it.departure)) == airport.nearest(visit, -1m, now)
  expect reply.later.map(it => (it.arrival, it.departure)) == airport.nearest(visit, 1m, now)
  expect reply.swaps == airport.swaps(visit, now)
  reply
}

// One question about one airport, and the random numbers that it was drawn from.
data Trial { seed: Int, rng: random.Rng, airport: Airport, visit: Visit, extras: Extras }

// Draws an airport and a visit for each seed, lets `vary` change them, and compares the reply with
// the model's. `count` counts the cases that came up, so that a test can't pass by missing them.
fn run_trials<E>(
  seeds: Int,
  draw_airport: fn(edit random.Rng) -> Airport,
  vary: fn(edit Trial),
  count: fn(edit Map<Text, Int>, Trial, Reply) fails E,
) -> Map<Text, Int> {
  var seen = Map<Text, Int>()
  for seed in 0..seeds {
    var rng = random.new(u64(seed))
    airport = draw_airport(edit rng)
    visit = random_visit(edit rng, "F0")
    var trial = Trial { seed, rng, airport, visit, extras: Extras {} }
    vary(edit trial)
    count(edit seen, trial, ask_and_compare(trial.airport, trial.visit, trial.extras))
  }

  seen
}

// Expects that each of these cases came up often enough, and that no other did.
fn expect_cases(counts: Map<Text, Int>, at_least: Int, cases: [Text]) {
  expect counts.keys().sorted() == cases.sorted()
  expect cases.filter(name => counts[name] < at_least) == []
}

// Gives a `now` that's from `first` to `last` minutes after the visit's arrival.
fn Trial.draw_now(edit self, first: Int, last: Int) {
  @extras.now = @visit.arrival + 1m * (first + @rng.below(last - first + 1))
}

fn Trial.draw_max_delay(edit self, below: Int) { @extras.max_delay_minutes = @rng.below(below) }

fn Trial.state(self) -> Text {
  if @visit.arrives_before(@extras.now) { "parked" } else { "due" }
}

fn Trial.reply_without_now(self) -> Reply { ask(@airport, @visit, Extras { ..@extras, now: none }) }

// ## The tests

test "replies match the model's" {
  counts = run_trials(2_000, random_airport, vary: _ => {}, count: (seen, trial, reply) => {
    for conflict in reply.conflicts { seen.increment(conflict.rule) }
    for swap in reply.swaps {
      is_proposed = swap.stand == trial.visit.stand
      seen.increment(if is_proposed { "swap to proposed" } else { "swap elsewhere" })
    }
  })

  // There's no `taxi_lane`, since these airports have no `taxi_in_minutes`.
  expect_cases(counts, at_least: 50, [
    "too_large", "no_arrival_route", "same_stand", "overlapping_stand", "neighbor", "pushback_lane",
    "swap to proposed", "swap elsewhere",
  ])
}

// The test above seldom gets two swaps in one reply. A long stay among short ones often does.
test "replies with several swaps match the model's, in order" {
  counts = run_trials(
    1_000,
    random_airport,
    vary: trial => {
      for edit flight in trial.airport.flights {
        flight.size = "A"
        flight.arrival_route = "no_passengers"
        flight.departure = flight.arrival + 1m
      }

      trial.visit.size = "A"
      trial.visit.arrival = Moment.epoch()
      trial.visit.departure = Moment.epoch() + 25m
    },
    count: (seen, _, reply) => {
      if reply.swaps.size > 1 { seen.increment("several swaps") }
    },
  )

  expect_cases(counts, at_least: 50, ["several swaps"])
}

test "replies to a request with `now` match the model's" {
  counts = run_trials(
    2_000,
    random_airport,
    vary: trial => trial.draw_now(-6, 3),
    count: (seen, trial, reply) => {
      timeless = trial.reply_without_now()
      if reply.earlier != timeless.earlier { seen.increment("{trial.state()}, lost earlier") }
      if reply.swaps != timeless.swaps { seen.increment("{trial.state()}, lost a swap") }
      if not reply.swaps.is_empty() { seen.increment("{trial.state()}, kept a swap") }
    },
  )

  expect_cases(counts, at_least: 10, [
    "due, lost earlier",
    "due, lost a swap",
    "due, kept a swap",
    "parked, lost earlier",
    "parked, lost a swap",
    "parked, kept a swap",
  ])
}

test "searches match the model's, with and without `now`" {
  counts = run_trials(
    4_000,
    random_airport,
    vary: trial => {
      if trial.seed % 3 > 0 { trial.draw_now(-1, 4) }
      trial.draw_max_delay(below: 12)
    },
    count: (seen, trial, reply) => {
      visit = trial.visit
      for option in reply.options else [] {
        waits = option.arrival > visit.arrival
        if waits { seen.increment("{trial.state()}, waits") }
        if option.departure - option.arrival > visit.departure - visit.arrival {
          seen.increment(if waits { "waits and is held" } else { "{trial.state()}, is held" })
        }
      }
    },
  )

  expect_cases(counts, at_least: 5, [
    "due, waits", "due, is held", "waits and is held", "parked, is held",
  ])
}

test "replies and searches match the model's when flights take time to taxi in" {
  counts = run_trials(
    2_000,
    airport_with_taxiing,
    vary: trial => {
      if trial.seed % 3 == 0 { trial.draw_now(-4, 3) }
      trial.draw_max_delay(below: 20)
    },
    count: (seen, trial, reply) => {
      Trial { airport, visit, extras, .. } = trial
      plain = ask(Airport { ..airport, taxi_in_minutes: none }, visit, extras)
      if reply.fits != plain.fits { seen.increment("no longer fits") }
      if not plain.fits and reply.earlier != plain.earlier { seen.increment("earlier moved") }
      if not plain.fits and reply.later != plain.later { seen.increment("later moved") }
      if reply.swaps.size < plain.swaps.size { seen.increment("lost a swap") }
      if reply.swaps.size > plain.swaps.size { seen.increment("gained a swap") }
      for Option { stand, departure, .. } in reply.options else [] {
        arrival = visit.arrival + (departure - visit.departure)
        if not airport.conflicts(Visit { ..visit, stand, arrival, departure }).is_empty() {
          seen.increment("only a hold would do")
        }
      }
    },
  )

  expect_cases(counts, at_least: 5, [
    "no longer fits",
    "earlier moved",
    "later moved",
    "lost a swap",
    "gained a swap",
    "only a hold would do",
  ])
}

test "a parked flight's option matches the model's, however long ago it arrived" {
  counts = run_trials(
    2_000,
    airport_with_taxiing,
    vary: trial => {
      trial.draw_now(1, 15)
      trial.draw_max_delay(below: 20)
    },
    count: (seen, trial, reply) => {
      for Option { departure, .. } in reply.options else [] {
        for disregarded in trial.airport.conflicts(Visit { ..trial.visit, departure }) {
          seen.increment(disregarded.cut(' ').0)
          if departure > trial.visit.departure { seen.increment("is held as well") }
        }
      }
    },
  )

  expect_cases(counts, at_least: 5, [
    "same_stand", "overlapping_stand", "neighbor", "pushback_lane", "taxi_lane", "is held as well",
  ])
}

test "`earlier` never needs a flight to have begun taxiing in before `now`" {
  counts = run_trials(
    2_000,
    airport_with_taxiing,
    vary: trial => {
      trial.extras.now = trial.visit.arrival - 1m * trial.rng.below(15)
    },
    count: (seen, trial, reply) => {
      now = trial.extras.now else panic("every trial has a `now`")
      if reply.earlier is some(Times { arrival, .. }) {
        taxiing = trial.airport.taxiing_in(Visit { ..trial.visit, arrival })
        expect taxiing.all(minute => minute * 60 >= now.seconds())
        seen.increment("kept")
      } else if trial.reply_without_now().earlier is some(timeless) and timeless.arrival >= now {
        seen.increment("lost to taxiing in")
      }
    },
  )

  expect_cases(counts, at_least: 50, ["kept", "lost to taxiing in"])
}
