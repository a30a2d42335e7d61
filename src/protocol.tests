import random
import ./airport { Stand, Timing }
import ./asking { ask, reply_to }
import ./sample { changed, changed_plan, late_af12, request, taxiing_plan, with_member, zz1 }

fn problem_with(datagram: Str) -> Problem {
  json.decode_strict<ErrorReply>(reply_to(datagram)).error
}

test "times in different zones are compared as instants" {
  late = changed(request("AF12", "10L", "11:14", "12:00"), "Z", "+01:00")
  expect reply_to(late).contains(
    `{"rule":"overlapping_stand","flight":"EK29","stand":"10",`
      + `"arrival":"2027-01-07T08:00:00Z","departure":"2027-01-07T10:00:00Z"}`
  )
}

test "times count to the millisecond, and anything finer is dropped" {
  expect reply_to(request("AF12", "10L", "07:00", "07:45:00.0009")).contains(`"fits":true`)
  expect reply_to(request("AF12", "10L", "07:00", "07:45:00.001"))
    .contains(`"earlier":{"arrival":"2027-01-07T06:59:59.999Z","departure":"2027-01-07T07:45:00Z"}`)
}

test "a reply is unchanged if `now` is null, or nothing has parked by then" {
  datagram = each(with_member(late_af12(), "now", "null"), late_af12(now: "06:00"))
  expect reply_to(datagram) == reply_to(late_af12())
}

test "`now` counts to the millisecond, in any zone" {
  // KL07 arrives at 06:00 UTC.
  at_arrival = with_member(late_af12(), "now", `"2027-01-07T07:00:00.0009+01:00"`)
  just_after = with_member(late_af12(), "now", `"2027-01-07T07:00:00.001+01:00"`)
  expect reply_to(at_arrival).contains("KL07") and not reply_to(just_after).contains("KL07")
}

test "a `now` that isn't a time is refused" {
  value = each(
    `"06:00"`,
    `""`,
    "0",
    "false",
    `"2027-01-07T06:00:00"`,
    `"0000-01-01T00:00:00+01:00"`,
    `"9999-12-31T23:59:59-01:00"`,
  )
  expect problem_with(with_member(late_af12(), "now", value)) == :bad_request
}

test "`max_delay_minutes` is null, or a whole number from 0 to 1440" {
  for value in ["-1", "1441", "1.5", `"30"`, "true", "[]", "9223372036854775808"] {
    expect problem_with(with_member(late_af12(), "max_delay_minutes", value)) == :bad_request
  }

  nulls = with_member(with_member(late_af12(), "max_delay_minutes", "null"), "now", "null")
  expect reply_to(nulls) == reply_to(late_af12())
}

test "a request can change the aircraft, or describe a flight that isn't in the plan" {
  expect ask(request("AF12", "14", "20:00", "21:00", size: "D")).conflicts == "too_large"
  expect ask(zz1("12", "20:00", "21:00", size: "D", route: "domestic")).fits
  expect problem_with(request("ZZ1", "12", "20:00", "21:00", size: "D")) == :unknown_flight
}

test "a request that can't be checked is told why" {
  expect reply_to(request("AF12", "13", "20:00", "21:00"))
    == `{"reply_to":1,"stale_plan":false,"error":"unknown_stand","detail":"there's no stand 13"}`
  expect problem_with(request("AF12", "14", "20:00", "20:00")) == :bad_request
  expect problem_with(request("AF12", "14", "20:00", "25:00")) == :bad_request
  expect problem_with(request("AF 12", "14", "20:00", "21:00")) == :bad_request
  expect problem_with(with_member(request("AF12", "14", "20:00", "21:00"), "sise", `"F"`))
    == :bad_request
  expect problem_with(`{"id":1}`) == :bad_request
}

test "a request is refused for its form first, then for its stand, and then for its flight" {
  expect problem_with(request("af12", "10l", "21:00", "20:00")) == :bad_request
  expect problem_with(request("af12", "10l", "20:00", "21:00")) == :unknown_stand

  unknown = request("af12", "10L", "20:00", "21:00")
  expect problem_with(unknown) == :unknown_flight
  expect problem_with(with_member(unknown, "max_delay_minutes", "30.0")) == :bad_request
}

test "every kind of reply has its request's id, and says whether the plan is stale" {
  (stand, outcome) = each(("14", `"fits":true`), ("12", `"fits":false`), ("13", `"error":`))
  stale_plan = each(false, true)
  datagram = changed(request("AF12", stand, "20:00", "21:00"), `"id":1`, `"id":-7`)
  header = read_header(datagram) else panic("that isn't a request")
  expect respond(sample.plan(), stale_plan, header, datagram)
    .starts_with("\{\"reply_to\":-7,\"stale_plan\":{stale_plan},{outcome}")
}

test "a refusal quotes no more than 200 bytes of the request" {
  datagram = with_member(request("AF12", "14", "20:00", "21:00"), "é".repeat(30_000), "1")
  refusal = json.decode_strict<ErrorReply>(reply_to(datagram))
  expect refusal.error == :bad_request and refusal.detail.size <= 200
}

test "a datagram isn't a request unless it has one integer id, and one token at most" {
  datagram = each(
    `{"id":"1"}`,
    `{"id":1.5}`,
    `{"id":1,"id":2}`,
    `{"id":1,"token":0,"token":"a"}`,
    `{"id":1,"token":"a","\u0074oken":null}`,
  )
  expect read_header(datagram) is none
}

test "an id has 64 signed bits, and a datagram is UTF-8" {
  expect read_header(`{"id":9223372036854775807}`)?.id == Int.max_value()
  expect read_header(`{"id":9223372036854775808}`) is none
  expect read_header(concat([`{"id":1,"flight":"`, [0xe9], `"}`])) is none
}

test "a token may be any JSON, but only text counts" {
  for value in [
    "5",
    "1e999",
    `{"a":1,"a":2}`,
    `["\ud800"]`,
    "[".repeat(30_000) + "]".repeat(30_000),
  ] {
    expect read_header("\{\"id\":1,\"token\":{value}}") == Header { id: 1 }
  }

  expect read_header(`{"id":1,"token": "a\/\u0062" }`) == Header { id: 1, token: "a/b" }
  expect read_header(`{"id":1,"token":[1,]}`) is none
}

const mark: List<u8> = [0xef, 0xbb, 0xbf]

test "just one byte-order mark is skipped, and only at the very start" {
  expect read_header(concat([mark, `{"id":1}`])) == Header { id: 1 }
  expect read_header(concat([mark, mark, `{"id":1}`])) is none
  expect read_header(concat([" ", mark, `{"id":1}`])) is none
  expect read_header(mark) is none
}

test "any object with an id is a request, unless it gives the id or the token twice" (
  id: Int,
  token: json.Sample?,
  others: List<(Text, json.Sample)>,
  is_marked: Bool,
  seed: u64,
) {
  var own: List<Text> = ["\"id\":{id}"]
  if token is some(value) { own.push("\"token\":{value.tree().json()}") }
  var members = own + others.map(((name, value)) => "{json.quote("_{name}")}:{value.tree().json()}")
  var rng = random.new(seed)
  rng.shuffle(edit members)
  unclosed = concat([if is_marked { mark } else { [] }, "\{", members.join(",")])

  text: Text? = if token is some(:text(given)) { given } else { none }
  expect read_header(concat([unclosed, "}"])) == Header { id, token: text }
  for again in own { expect read_header(concat([unclosed, ",{again}}"])) is none }
}

fn reply_or_silence(datagram: [u8]) -> (Header, Text)? {
  header = try read_header(datagram)
  (header, respond(sample.plan(), stale_plan: false, header, datagram))
}

test "a byte-order mark changes no reply, not even the column that a refusal names" {
  good = with_member(late_af12(), "token", `"abcd"`)
  for at in 0..good.size {
    for slip in ["", " ", "\n", "x", "0", `","x":"`] {
      datagram = concat([good[..at], slip, good[at + 1..]])
      expect reply_or_silence(mark + datagram) == reply_or_silence(datagram)
    }
  }
}

test "a reply isn't taken for a request" {
  expect read_header(reply_to(request("AF12", "14", "20:00", "21:00"))) is none
  expect read_header(reply_to(`{"id":1}`)) is none
}

fn longest_name(prefix: Str, number: Int) -> Name {
  "{prefix}{number}".pad_end(airport.max_name_size, '_')
}

test "the largest answer fits in a datagram, and says how much it left out" {
  stand = Stand { name: "any", max_size: :f, routes: [], parts: [], lanes: [], neighbor_limits: [] }
  stay = Stay { arrival: 1, departure: 1_001 }
  flight = Flight { name: "any", size: :f, route: :no_passengers, stand: Frozen.of(stand), stay }

  // Each small stand has a flight that could move to the combined one.
  small = List.filled_by(300, i => Frozen.of(Stand { ..stand, name: longest_name("small", i) }))
  parts = List.filled_by(300, i => Frozen.of(Stand { ..stand, name: longest_name("part", i) }))
  combined =
    Frozen.of(Stand { ..stand, name: longest_name("all", 0), parts: parts.map(it => it.name) })

  // The flights on the combined stand's parts arrive after those on the small stands have left.
  later = Stay { arrival: 2_001, departure: 3_001 }
  flights = small.map(it => Flight { ..flight.on(it), name: it.name })
    + parts.map(it => Flight { ..flight.on(it), name: it.name, stay: later })
  stands = Map.of(small + parts + [combined], it => (it.name, it))
  plan = Plan { timing: Timing { buffer: 0, pushback: 0, taxi_in: 0 }, stands, flights }

  proposed = Flight { ..flight.on(combined), stay: Stay { arrival: 1, departure: 3_001 } }
  reply = answer(plan, stale_plan: false, Int.min_value(), Question {
    flight: proposed,
    max_delay: 60_000,
  })

  expect reply.conflicts.size == 200 and reply.conflicts_left_out == 100
  expect reply.swaps.size == 100 and reply.swaps_left_out == 200
  expect reply.conflicts.filter_map(it => it.flight) == parts[..200].map(it => it.name)
  expect reply.swaps.map(it => it.stand) == small[..100].map(it => it.name)
  expect reply.options?.size == 20
  expect json.encode(reply)
    .ends_with(`"conflicts_left_out":100,"swaps_left_out":200,"options_left_out":581}`)
  expect json.encode(reply).size <= min(max_datagram_size, 65_507)
}

test "a request with any bytes spliced in gets JSON or nothing" (
  at: u8,
  removed: u8,
  noise: List<u8>,
) {
  good = late_af12()
  start = at % good.size
  datagram = concat([good.bytes[..start], noise, good.bytes[min(start + removed % 4, good.size)..]])
  header = read_header(datagram) else return
  reply = respond(sample.plan(), stale_plan: false, header, datagram)
  expect json.parse(reply).at("reply_to").int() == header.id
}

test "any times get an answer, or a refusal if they're out of order" (from: Instant, to: Instant) {
  datagram = `{"id":1,"flight":"AF12","stand":"10L",`
    + "\"arrival\":\"{timestamp(from)}\",\"departure\":\"{timestamp(to)}\"}"
  expect reply_to(datagram).contains(if from < to { `"fits"` } else { `"bad_request"` })
}
