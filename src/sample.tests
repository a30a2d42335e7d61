// The example plan, and short ways to ask about it. All its flights are on one day.
import ./airport { Plan }
import ./plan_file

pub const plan_json: Str = embed "../example/plan.json"

pub fn plan() -> Plan { plan_file.parse(plan_json) }

// The example plan, with this JSON as its `taxi_in_minutes`.
pub fn with_taxi_in(value: Str) -> Text { "\{\"taxi_in_minutes\": {value},{plan_json[1..]}" }

// Takes a time of day, such as "09:30" or "09:29:59.999".
pub fn timestamp(clock: Str) -> Text {
  seconds = if clock.count(":") == 1 { ":00" } else { "" }
  "2027-01-07T{clock}{seconds}Z"
}

// `more` has any further members, each after a comma.
pub fn request(flight: Str, stand: Str, arrival: Str, departure: Str, more: Str = "") -> Text {
  times = "\"arrival\":\"{timestamp(arrival)}\",\"departure\":\"{timestamp(departure)}\""
  "\{\"id\":1,\"flight\":\"{flight}\",\"stand\":\"{stand}\",{times}{more}}"
}
