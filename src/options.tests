import time
import ./asking { ask, reply_to }
import ./sample { changed_plan, late_af12, taxiing_plan, zz1 }

fn at(clock: Str) -> Instant { time.Timestamp.parse(sample.timestamp(clock)).moment().ms() }

// One stand's option for a new flight of size C, to the millisecond.
fn soonest(stand: Str, arrival: Instant, departure: Instant, max_delay: Duration) -> Stay? {
  plan = sample.plan()
  stay = Stay { arrival, departure }
  flight = Flight {
    name: "ZZ1",
    size: :c,
    route: :passport_control,
    stand: plan.stands[stand],
    stay,
  }

  option_on(plan, flight, flight.stand, max_delay.ms(), now: none)?.stay
}

test "a flight waits for its stand, unless that's even a millisecond too long" {
  expect soonest("14", at("07:00"), at("08:30"), 55m)
    == Stay { arrival: at("07:55"), departure: at("09:25") }
  expect soonest("14", at("07:00") - 1, at("08:30"), 55m) is none
}

test "a flight is held on its stand until the lane is clear" {
  expect soonest("10R", at("06:25"), at("07:25"), 10m)
    == Stay { arrival: at("06:25"), departure: at("07:25") }
  expect soonest("10R", at("06:25"), at("07:25") + 1, 10m)
    == Stay { arrival: at("06:25"), departure: at("07:35") }
}

test "no delay helps on a stand that doesn't suit the flight" {
  expect soonest("12", at("20:00"), at("21:00"), 24h) is none
}

test "no stay departs beyond the calendar's end" {
  expect soonest("14", at("07:55"), time.max_millis, 24h) is not none
  expect soonest("14", at("07:55") - 1, time.max_millis, 24h) is none
}

test "a search adds each stand's soonest stay to the reply, with the proposed stand's first" {
  search = late_af12(max_delay: 195)
  (before_options, _) = reply_to(search).cut_text(`,"options":`)
  expect before_options + "}" == reply_to(late_af12())

  reply = ask(search)
  expect reply.options_left_out is none
  expect reply.options
    == ["10L 10:15-11:45", "11 07:00-08:30", "14 07:55-09:25", "10R 10:15-11:45", "10 10:15-11:45"]
}

test "no option departs later than the search allows" {
  expect ask(late_af12(max_delay: 55)).options == ["11 07:00-08:30", "14 07:55-09:25"]
  expect reply_to(late_af12(max_delay: each(54, 0))).ends_with(
    `"options":[{"stand":"11",`
      + `"arrival":"2027-01-07T07:00:00Z","departure":"2027-01-07T08:30:00Z"}]}`
  )
}

test "an option holds a flight until its lane is clear, and `later` doesn't" {
  reply = ask(zz1("10R", "06:28", "07:28", max_delay: 30))
  expect reply.options == ["10R 06:28-07:35", "11 06:28-07:35"]
  expect reply.later == "06:35-07:35"
  expect ask(zz1("10R", "06:28", "07:28", max_delay: 6)).options == []
}

test "the buffer follows a hold" {
  plan = changed_plan(`"pushback_minutes": 5`, `"pushback_minutes": 20`)
  datagram = zz1("10R", "06:28", "07:28", max_delay: 250)
  expect ask(datagram, plan).options
    == ["10R 10:20-11:20", "11 06:28-07:50", "14 08:00-09:00", "10L 10:20-11:20", "10 10:20-11:20"]

  // That pushback outlasts the buffer. Here, it's the buffer alone that rules out a hold on 10R.
  buffered = sample.with_buffer(30)
  expect ask(datagram, buffered).options?.first_items(2) == ["10R 10:30-11:30", "11 06:28-07:35"]
}

test "a search passes over a gap that's too short" {
  expect ask(zz1("11", "09:00", "11:00", size: "E", max_delay: 360)).options
    == ["11 14:15-16:15", "10 10:15-12:15"]
}

test "an option waits for another's pushback, unless the flight has parked" {
  expect ask(zz1("11", "07:33", "08:33", max_delay: 5), taxiing_plan).options == ["11 07:38-08:38"]
  expect ask(zz1("11", "07:33", "08:33", max_delay: 4), taxiing_plan).options == []
  expect ask(zz1("11", "07:33", "08:33", max_delay: 60, now: "07:34"), taxiing_plan).options
    == ["11 07:33-08:33"]
}

test "an option is held while another taxis in, even if it couldn't have arrived any later" {
  // To depart at 08:00 without a hold, it would have to taxi in during AF12's pushback.
  reply = ask(zz1("11", "07:29", "07:55", max_delay: 5), taxiing_plan)
  expect reply.options == ["11 07:29-08:00"] and reply.later == "07:38-08:04"
}

test "a flight that fits gets options too, and those after the first 20 are counted" {
  (count, left_out) = each<(Size, Size?)>((20, 5), (16, 1), (15, none))
  names = List.filled_by(count, i => "R{i + 1}")
  added = names.map(name => {
    ",\{\"name\":\"{name}\"," + `"max_size":"C","arrival_routes":["passport_control"]}`
  })

  end_of_stands = "],\n  \"neighbor_limits\""
  plan = changed_plan(end_of_stands, added.join("") + end_of_stands)
  reply = ask(zz1("11", "17:00", "18:00", max_delay: 0), plan)
  stands: List<Text> = ["11", "10L", "10R", "14"] + names + ["10"]
  expect reply.options == stands[..20].map(stand => "{stand} 17:00-18:00")
  expect reply.fits and reply.options_left_out == left_out
}
