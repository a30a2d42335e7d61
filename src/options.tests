import time
import ./sample

fn at(clock: Str) -> Instant { time.Timestamp.parse(sample.timestamp(clock)).moment().ms() }

// Asks for a stay for a new flight of size C.
fn soonest(stand: Str, arrival: Instant, departure: Instant, max_delay: Duration) -> Stay? {
  plan = sample.plan()
  stay = Stay { arrival, departure }
  flight = Flight {
    name: "ZZ1",
    size: :c,
    route: :passport_control,
    stand: plan.stands[stand],
    stay,
  }

  option_on(plan, flight, flight.stand, max_delay.ms(), now: none)?.stay
}

test "a flight waits for its stand, unless that's even a millisecond too long" {
  expect soonest("14", at("07:00"), at("08:30"), 55m)
    == Stay { arrival: at("07:55"), departure: at("09:25") }
  expect soonest("14", at("07:00") - 1, at("08:30"), 55m) is none
}

test "a flight is held on its stand until the lane is clear" {
  expect soonest("10R", at("06:25"), at("07:25"), 10m)
    == Stay { arrival: at("06:25"), departure: at("07:25") }
  expect soonest("10R", at("06:25"), at("07:25") + 1, 10m)
    == Stay { arrival: at("06:25"), departure: at("07:35") }
}

test "no delay helps on a stand that doesn't suit the flight" {
  expect soonest("12", at("20:00"), at("21:00"), 24h) is none
}

test "no stay departs beyond the calendar's end" {
  expect soonest("14", at("07:55"), time.max_millis, 24h) is not none
  expect soonest("14", at("07:55") - 1, time.max_millis, 24h) is none
}
