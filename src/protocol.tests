import ./sample { request }

fn reply_to(datagram: Str) -> Text {
  respond(sample.plan(), read_header(datagram) else panic("that isn't a request"), datagram)
}

fn ask(flight: Str, stand: Str, arrival: Str, departure: Str, more: Str = "") -> Answer {
  json.decode_strict<Answer>(reply_to(request(flight, stand, arrival, departure, more)))
}

fn Answer.summary(self) -> Text {
  expect @fits == @conflicts.is_empty()
  @conflicts.map(conflict => conflict.rule).join(", ")
}

fn problem_with(datagram: Str) -> Problem {
  json.decode_strict<ErrorReply>(reply_to(datagram)).error
}

test "a stand takes aircraft up to its size" {
  expect ask("BA85", "11", "20:00", "21:00").summary() == ""
  expect ask("AF12", "11", "20:00", "21:00").summary() == ""
  expect ask("EK29", "11", "20:00", "21:00").summary() == "too_large"
}

test "arriving passengers need their own route" {
  expect ask("AF12", "12", "20:00", "21:00").summary() == "no_arrival_route"
  expect ask("LM44", "10", "20:00", "21:00").summary() == "no_arrival_route"
  expect ask("EK29", "12", "20:00", "21:00").summary() == "too_large, no_arrival_route"
  expect ask("AF12", "12", "20:00", "21:00", `,"arrival_route":"no_passengers"`).summary() == ""
}

test "a request can change the aircraft, or describe a flight that isn't in the plan" {
  expect ask("AF12", "14", "20:00", "21:00", `,"size":"D"`).summary() == "too_large"
  expect ask("ZZ1", "12", "20:00", "21:00", `,"size":"D","arrival_route":"domestic"`).fits
  expect problem_with(request("ZZ1", "12", "20:00", "21:00", `,"size":"D"`)) == :unknown_flight
}

test "a request that can't be checked is told why" {
  expect reply_to(request("AF12", "13", "20:00", "21:00"))
    == `{"reply_to":1,"error":"unknown_stand","detail":"there's no stand 13"}`
  expect problem_with(request("AF12", "14", "20:00", "20:00")) == :bad_request
  expect problem_with(request("AF12", "14", "20:00", "25:00")) == :bad_request
  expect problem_with(request("AF 12", "14", "20:00", "21:00")) == :bad_request
  expect problem_with(request("AF12", "14", "20:00", "21:00", `,"sise":"F"`)) == :bad_request
  expect problem_with(`{"id":1}`) == :bad_request
}

test "a reply isn't taken for a request" {
  expect read_header(reply_to(request("AF12", "14", "20:00", "21:00"))) is none
  expect read_header(reply_to(`{"id":1}`)) is none
}
