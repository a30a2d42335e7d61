import ./asking { reply_to }
import ./requests { read_header }
import ./sample { byte_order_mark, changed, late_af12, request, with_member }

fn reply_or_silence(datagram: [u8]) -> (Header, Text)? {
  header = try read_header(datagram)
  (header, respond(sample.plan(), stale_plan: false, header, datagram))
}

test "every kind of reply has its request's id, and says whether the plan is stale" {
  (stand, outcome) = each(("14", `"fits":true`), ("12", `"fits":false`), ("13", `"error":`))
  stale_plan = each(false, true)
  datagram = changed(request("AF12", stand, "20:00", "21:00"), `"id":1`, `"id":-7`)
  header = read_header(datagram) else panic("that isn't a request")
  expect respond(sample.plan(), stale_plan, header, datagram)
    .starts_with("\{\"reply_to\":-7,\"stale_plan\":{stale_plan},{outcome}")
}

test "a refusal quotes no more than 200 bytes of the request" {
  datagram = with_member(request("AF12", "14", "20:00", "21:00"), "é".repeat(30_000), "1")
  refusal = json.decode_strict<ErrorReply>(reply_to(datagram))
  expect refusal.error == :bad_request and refusal.detail.size <= 200
}

test "a byte-order mark changes no reply, not even the column that a refusal names" {
  good = with_member(late_af12(), "token", `"abcd"`)
  for at in 0..good.size {
    for slip in ["", " ", "\n", "x", "0", `","x":"`] {
      datagram = concat([good[..at], slip, good[at + 1..]])
      expect reply_or_silence(byte_order_mark + datagram) == reply_or_silence(datagram)
    }
  }
}

test "a reply isn't taken for a request" {
  expect read_header(reply_to(request("AF12", "14", "20:00", "21:00"))) is none
  expect read_header(reply_to(`{"id":1}`)) is none
}

test "a request with any bytes spliced in gets JSON or nothing" (
  at: u8,
  removed: u8,
  noise: List<u8>,
) {
  good = late_af12()
  start = at % good.size
  datagram = concat([good.bytes[..start], noise, good.bytes[min(start + removed % 4, good.size)..]])
  header = read_header(datagram) else return
  reply = respond(sample.plan(), stale_plan: false, header, datagram)
  expect json.parse(reply).at("reply_to").int() == header.id
}
