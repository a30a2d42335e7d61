// The example plan, and short ways to change it and to write requests. All its flights are on one
// day.
import json { Json }
import ./airport { Plan }
import ./plan_file

pub const plan_json: Str = embed "../example/plan.json"

pub fn plan() -> Plan { plan_file.parse(plan_json) }

// Unlike `replace`, this fails the test if there's nothing to change.
pub fn changed(text: Str, before: Str, after: Str) -> Text {
  expect text.contains(before)
  text.replace(before, after)
}

// The example plan, with one piece of its text changed.
pub fn changed_plan(before: Str, after: Str) -> Text { changed(plan_json, before, after) }

// Adds a member to the start of a JSON object. `value` is JSON too, and needn't be valid.
pub fn with_member(object: Str, name: Str, value: Str) -> Text {
  "\{\"{name}\":{value},{object[1..]}"
}

pub fn with_buffer(minutes: Int) -> Text {
  changed_plan(`"buffer_minutes": 15`, "\"buffer_minutes\": {minutes}")
}

// The example plan, with this JSON as its `taxi_in_minutes`.
pub fn with_taxi_in(value: Str) -> Text { with_member(plan_json, "taxi_in_minutes", value) }

pub const taxiing_plan: Text = with_taxi_in("3")

// Takes a time of day, such as "09:30" or "09:29:59.999".
pub fn timestamp(clock: Str) -> Text {
  seconds = if clock.count(":") == 1 { ":00" } else { "" }
  "2027-01-07T{clock}{seconds}Z"
}

pub const byte_order_mark: List<u8> = [0xef, 0xbb, 0xbf]

data Request is Json {
  id: Int,
  flight: Text,
  stand: Text,
  arrival: Text,
  departure: Text,
  size: Text?,
  arrival_route: Text?,
  max_delay_minutes: Int?,
  now: Text?,
}

// Each time is a time of day, and `max_delay` is in minutes.
pub fn request(
  flight: Str,
  stand: Str,
  arrival: Str,
  departure: Str,
  size: Str? = none,
  route: Str? = none,
  max_delay: Int? = none,
  now: Str? = none,
) -> Text {
  json.encode(Request {
    id: 1,
    flight,
    stand,
    arrival: timestamp(arrival),
    departure: timestamp(departure),
    size,
    arrival_route: route,
    max_delay_minutes: max_delay,
    now: now.map(clock => timestamp(clock)),
  })
}

// ZZ1 is a flight that isn't in the plan.
pub fn zz1(
  stand: Str,
  arrival: Str,
  departure: Str,
  size: Str = "C",
  route: Str = "passport_control",
  max_delay: Int? = none,
  now: Str? = none,
) -> Text {
  request("ZZ1", stand, arrival, departure, size, route, max_delay, now)
}

// AF12 runs late on its planned stand, and so is in EK29's way.
pub fn late_af12(max_delay: Int? = none, now: Str? = none) -> Text {
  request("AF12", "10L", "07:00", "08:30", max_delay: max_delay, now: now)
}
