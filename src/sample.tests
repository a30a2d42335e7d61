// The example plan, and short ways to ask about it. All its flights are on one day.
import ./airport { Plan }
import ./plan_file

pub const plan_json: Str = embed "../example/plan.json"

pub fn plan() -> Plan { plan_file.parse(plan_json) }

// Unlike `replace`, this fails the test if there's nothing to change.
pub fn changed(text: Str, before: Str, after: Str) -> Text {
  expect text.contains(before)
  text.replace(before, after)
}

// The example plan, with one piece of its text changed.
pub fn changed_plan(before: Str, after: Str) -> Text { changed(plan_json, before, after) }

// Adds a member to the start of a JSON object. `value` is JSON too, and needn't be valid.
pub fn with_member(object: Str, name: Str, value: Str) -> Text {
  "\{\"{name}\":{value},{object[1..]}"
}

pub fn with_buffer(minutes: Int) -> Text {
  changed_plan(`"buffer_minutes": 15`, "\"buffer_minutes\": {minutes}")
}

// The example plan, with this JSON as its `taxi_in_minutes`.
pub fn with_taxi_in(value: Str) -> Text { with_member(plan_json, "taxi_in_minutes", value) }

// Takes a time of day, such as "09:30" or "09:29:59.999".
pub fn timestamp(clock: Str) -> Text {
  seconds = if clock.count(":") == 1 { ":00" } else { "" }
  "2027-01-07T{clock}{seconds}Z"
}

// `more` has any further members, each after a comma.
pub fn request(flight: Str, stand: Str, arrival: Str, departure: Str, more: Str = "") -> Text {
  times = "\"arrival\":\"{timestamp(arrival)}\",\"departure\":\"{timestamp(departure)}\""
  "\{\"id\":1,\"flight\":\"{flight}\",\"stand\":\"{stand}\",{times}{more}}"
}
