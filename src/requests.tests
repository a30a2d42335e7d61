import random
import ./asking { ask, reply_to }
import ./sample { byte_order_mark, changed, late_af12, request, with_member, zz1 }

fn problem_with(datagram: Str) -> Text { json.parse(reply_to(datagram)).at("error").text() }

// ## The header

test "a datagram isn't a request unless it has one integer id, and one token at most" {
  datagram = each(
    `{"id":"1"}`,
    `{"id":1.5}`,
    `{"id":1,"id":2}`,
    `{"id":1,"token":0,"token":"a"}`,
    `{"id":1,"token":"a","\u0074oken":null}`,
  )
  expect read_header(datagram) is none
}

test "an id has 64 signed bits, and a datagram is UTF-8" {
  expect read_header(`{"id":9223372036854775807}`)?.id == Int.max_value()
  expect read_header(`{"id":9223372036854775808}`) is none
  expect read_header(concat([`{"id":1,"flight":"`, [0xe9], `"}`])) is none
}

test "a token may be any JSON, but only text counts" {
  for value in [
    "5",
    "1e999",
    `{"a":1,"a":2}`,
    `["\ud800"]`,
    "[".repeat(30_000) + "]".repeat(30_000),
  ] {
    expect read_header("\{\"id\":1,\"token\":{value}}") == Header { id: 1 }
  }

  expect read_header(`{"id":1,"token": "a\/\u0062" }`) == Header { id: 1, token: "a/b" }
  expect read_header(`{"id":1,"token":[1,]}`) is none
}

test "just one byte-order mark is skipped, and only at the very start" {
  expect read_header(concat([byte_order_mark, `{"id":1}`])) == Header { id: 1 }
  expect read_header(concat([byte_order_mark, byte_order_mark, `{"id":1}`])) is none
  expect read_header(concat([" ", byte_order_mark, `{"id":1}`])) is none
  expect read_header(byte_order_mark) is none
}

test "any object with an id is a request, unless it gives the id or the token twice" (
  id: Int,
  token: json.Sample?,
  others: List<(Text, json.Sample)>,
  is_marked: Bool,
  seed: u64,
) {
  var own: List<Text> = ["\"id\":{id}"]
  if token is some(value) { own.push("\"token\":{value.tree().json()}") }
  var members = own + others.map(((name, value)) => "{json.quote("_{name}")}:{value.tree().json()}")
  var rng = random.new(seed)
  rng.shuffle(edit members)
  unclosed = concat([if is_marked { byte_order_mark } else { [] }, "\{", members.join(",")])

  text: Text? = if token is some(:text(given)) { given } else { none }
  expect read_header(concat([unclosed, "}"])) == Header { id, token: text }
  for again in own { expect read_header(concat([unclosed, ",{again}}"])) is none }
}

// ## The question

test "a request can change the aircraft, or describe a flight that isn't in the plan" {
  expect ask(request("AF12", "14", "20:00", "21:00", size: "D")).conflicts == "too_large"
  expect ask(zz1("12", "20:00", "21:00", size: "D", route: "domestic")).fits
  expect problem_with(request("ZZ1", "12", "20:00", "21:00", size: "D")) == "unknown_flight"
}

test "a request that can't be checked is told why" {
  expect reply_to(request("AF12", "13", "20:00", "21:00"))
    == `{"reply_to":1,"stale_plan":false,"error":"unknown_stand","detail":"there's no stand 13"}`
  expect problem_with(request("AF12", "14", "20:00", "20:00")) == "bad_request"
  expect problem_with(request("AF12", "14", "20:00", "25:00")) == "bad_request"
  expect problem_with(request("AF 12", "14", "20:00", "21:00")) == "bad_request"
  expect problem_with(with_member(request("AF12", "14", "20:00", "21:00"), "sise", `"F"`))
    == "bad_request"
  expect problem_with(`{"id":1}`) == "bad_request"
}

test "a request is refused for its form first, then for its stand, and then for its flight" {
  expect problem_with(request("af12", "10l", "21:00", "20:00")) == "bad_request"
  expect problem_with(request("af12", "10l", "20:00", "21:00")) == "unknown_stand"

  unknown = request("af12", "10L", "20:00", "21:00")
  expect problem_with(unknown) == "unknown_flight"
  expect problem_with(with_member(unknown, "max_delay_minutes", "30.0")) == "bad_request"
}

test "times in different zones are compared as instants" {
  late = changed(request("AF12", "10L", "11:14", "12:00"), "Z", "+01:00")
  expect reply_to(late).contains(
    `{"rule":"overlapping_stand","flight":"EK29","stand":"10",`
      + `"arrival":"2027-01-07T08:00:00Z","departure":"2027-01-07T10:00:00Z"}`
  )
}

test "times count to the millisecond, and anything finer is dropped" {
  expect reply_to(request("AF12", "10L", "07:00", "07:45:00.0009")).contains(`"fits":true`)
  expect reply_to(request("AF12", "10L", "07:00", "07:45:00.001"))
    .contains(`"earlier":{"arrival":"2027-01-07T06:59:59.999Z","departure":"2027-01-07T07:45:00Z"}`)
}

test "any times get an answer, or a refusal if they're out of order" (from: Instant, to: Instant) {
  datagram = `{"id":1,"flight":"AF12","stand":"10L",`
    + "\"arrival\":\"{Moment.from_ms(from)}\",\"departure\":\"{Moment.from_ms(to)}\"}"
  expect reply_to(datagram).contains(if from < to { `"fits"` } else { `"bad_request"` })
}

test "a reply is unchanged if `now` is null, or nothing has parked by then" {
  datagram = each(with_member(late_af12(), "now", "null"), late_af12(now: "06:00"))
  expect reply_to(datagram) == reply_to(late_af12())
}

test "`now` counts to the millisecond, in any zone" {
  // KL07 arrives at 06:00 UTC.
  at_arrival = with_member(late_af12(), "now", `"2027-01-07T07:00:00.0009+01:00"`)
  just_after = with_member(late_af12(), "now", `"2027-01-07T07:00:00.001+01:00"`)
  expect reply_to(at_arrival).contains("KL07") and not reply_to(just_after).contains("KL07")
}

test "a `now` that isn't a time is refused" {
  value = each(
    `"06:00"`,
    `""`,
    "0",
    "false",
    `"2027-01-07T06:00:00"`,
    `"0000-01-01T00:00:00+01:00"`,
    `"9999-12-31T23:59:59-01:00"`,
  )
  expect problem_with(with_member(late_af12(), "now", value)) == "bad_request"
}

test "`max_delay_minutes` is null, or a whole number from 0 to 1440" {
  for value in ["-1", "1441", "1.5", `"30"`, "true", "[]", "9223372036854775808"] {
    expect problem_with(with_member(late_af12(), "max_delay_minutes", value)) == "bad_request"
  }

  nulls = with_member(with_member(late_af12(), "max_delay_minutes", "null"), "now", "null")
  expect reply_to(nulls) == reply_to(late_af12())
}
