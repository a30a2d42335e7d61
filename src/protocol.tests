import random
import ./airport { Stand, Timing }
import ./asking { ask, reply_to }
import ./sample { changed, changed_plan, late_af12, request, taxiing_plan, with_member, zz1 }

fn problem_with(datagram: Str) -> Problem {
  json.decode_strict<ErrorReply>(reply_to(datagram)).error
}

test "a stand takes aircraft up to its size" {
  expect ask(request("BA85", "11", "20:00", "21:00")).conflicts == ""
  expect ask(request("AF12", "11", "20:00", "21:00")).conflicts == ""
  expect ask(request("EK29", "11", "20:00", "21:00")).conflicts == "too_large"
}

test "arriving passengers need their own route" {
  expect ask(request("AF12", "12", "20:00", "21:00")).conflicts == "no_arrival_route"
  expect ask(request("LM44", "10", "20:00", "21:00")).conflicts == "no_arrival_route"
  expect ask(request("EK29", "12", "20:00", "21:00")).conflicts == "too_large, no_arrival_route"
  expect ask(request("AF12", "12", "20:00", "21:00", route: "no_passengers")).conflicts == ""
}

test "a stand with no arrival routes takes only a flight with no passengers" {
  stand_14 = `"name": "14", "max_size": "C", "arrival_routes": `
  plan = changed_plan(stand_14 + `["domestic", "passport_control"]`, stand_14 + "[]")
  (route, expected) = each(
    ("passport_control", "no_arrival_route"),
    ("domestic", "no_arrival_route"),
    ("no_passengers", ""),
  )
  datagram = zz1("14", "20:00", "21:00", route: route)
  expect ask(datagram, plan).conflicts == expected
}

test "a combined stand blocks both of its smaller stands for the whole stay and the buffer" {
  stand = each("10L", "10R")
  expect ask(request("AF12", stand, "07:00", "07:45")).conflicts == ""
  expect ask(request("AF12", stand, "07:00", "07:46")).conflicts == "overlapping_stand EK29"
  expect ask(request("AF12", stand, "08:30", "09:00")).conflicts == "overlapping_stand EK29"
  expect ask(request("AF12", stand, "10:14", "11:00")).conflicts == "overlapping_stand EK29"
  expect ask(request("AF12", stand, "10:15", "11:00")).conflicts == ""
}

test "a smaller stand blocks the combined one, but not the other half" {
  expect ask(request("EK29", "10", "07:44", "10:00")).conflicts == "overlapping_stand AF12"
  expect ask(request("KL07", "10R", "06:00", "07:00")).conflicts == ""
  expect ask(request("KL07", "10L", "06:00", "07:00")).conflicts == "same_stand AF12"
}

test "a wide aircraft limits its neighbor, whichever of them is proposed" {
  expect ask(request("BA85", "11", "08:00", "09:00")).conflicts == "neighbor EK29"
  expect ask(request("EK29", "10", "12:00", "13:00")).conflicts == "neighbor BA85"
  expect ask(request("BA85", "11", "10:14", "11:00")).conflicts == "neighbor EK29"
  expect ask(request("BA85", "11", "10:15", "11:00")).conflicts == ""
}

test "a limit spares smaller aircraft on either stand" {
  expect ask(request("BA85", "11", "08:00", "09:00", size: "C")).conflicts == ""
  expect ask(request("EK29", "10", "12:00", "13:00", size: "E")).conflicts == ""
}

test "a limit with no size closes the neighbor" {
  expect ask(request("LM44", "12", "06:00", "07:00", size: "D")).conflicts == "neighbor KL07"
  expect ask(request("LM44", "12", "06:00", "07:00", size: "C")).conflicts == ""
}

test "two flights can't back into one lane at once" {
  expect ask(request("LM44", "12", "07:00", "07:35")).conflicts == ""
  expect ask(request("LM44", "12", "07:00", "07:36")).conflicts == "pushback_lane KL07"
  expect ask(request("LM44", "12", "07:00", "07:44")).conflicts == "pushback_lane KL07"
  expect ask(request("LM44", "12", "07:00", "07:45")).conflicts == ""
  expect ask(request("LM44", "11", "07:00", "07:40")).conflicts == ""
}

test "a combined stand uses its parts' lanes, and each broken rule is listed" {
  expect ask(request("BA85", "11", "09:00", "10:00")).conflicts
    == "neighbor EK29, pushback_lane EK29"
}

test "two combined stands overlap if they share a part, and aren't also neighbors" {
  stand_10x = `{"name": "10X", "max_size": "F", "arrival_routes": ["passport_control"], `
    + `"combines": ["10R", "11"]}`
  plan = changed_plan(`{"name": "11"`, stand_10x + `, {"name": "11"`)
  reply = ask(zz1("10X", "09:00", "10:00", size: "E"), plan)
  expect reply.conflicts == "overlapping_stand EK29, pushback_lane EK29"
  expect reply.times() == "06:45-07:45 or 10:15-11:15"
}

test "conflicts with the stand come first, and the rest follow the plan's order of flights" {
  reply = ask(zz1("10", "07:00", "13:00", size: "F", route: "domestic"))
  expect reply.conflicts
    == "no_arrival_route, same_stand EK29, overlapping_stand AF12, neighbor BA85"
  expect reply.times() == "none or none" and reply.swaps.is_empty()
}

test "a request that borrows a planned flight's name hides that aircraft, even if it has parked" {
  (name, expected) = each(("EK29", ""), ("ZZ1", "overlapping_stand EK29"))
  datagram = request(name, "10R", "08:30", "09:30", size: "C", route: "domestic", now: "08:20")
  expect ask(datagram).conflicts == expected
}

test "a limit or lane that names only a combined stand doesn't reach its smaller stands" {
  var plan = changed_plan(`"neighbor": "12"`, `"neighbor": "10"`)
  plan = changed(plan, `["10L", "10R", "11"]`, `["10", "11"]`)
  (stand, expected) = each(("10", "neighbor BA85, pushback_lane BA85"), ("10L", ""), ("10R", ""))
  expect ask(request("AF12", stand, "13:00", "14:00"), plan).conflicts == expected
}

test "a flight isn't in its own way" {
  expect ask(request("BA85", "11", "12:30", "14:30")).conflicts == ""
}

test "times in different zones are compared as instants" {
  late = changed(request("AF12", "10L", "11:14", "12:00"), "Z", "+01:00")
  expect reply_to(late).contains(
    `{"rule":"overlapping_stand","flight":"EK29","stand":"10",`
      + `"arrival":"2027-01-07T08:00:00Z","departure":"2027-01-07T10:00:00Z"}`
  )
}

test "times count to the millisecond, and anything finer is dropped" {
  expect reply_to(request("AF12", "10L", "07:00", "07:45:00.0009")).contains(`"fits":true`)
  expect reply_to(request("AF12", "10L", "07:00", "07:45:00.001"))
    .contains(`"earlier":{"arrival":"2027-01-07T06:59:59.999Z","departure":"2027-01-07T07:45:00Z"}`)
}

test "the nearest times keep the stay's length, and clear every flight in the way" {
  expect ask(request("AF12", "10L", "07:30", "08:30")).times() == "06:45-07:45 or 10:15-11:15"
  expect ask(request("LM44", "12", "07:00", "07:41")).times() == "06:54-07:35 or 07:04-07:45"
}

test "a gap is used only if the stay and both buffers fit in it" {
  expect ask(request("KL07", "11", "09:00", "10:30", size: "D")).times()
    == "06:15-07:45 or 10:15-11:45"
  expect ask(request("KL07", "11", "09:00", "10:31", size: "D")).times()
    == "06:14-07:45 or 14:15-15:46"
}

test "no time is suggested for a flight that fits, or a stand that never will" {
  expect ask(request("AF12", "14", "20:00", "21:00")).times() == "none or none"
  expect ask(request("EK29", "11", "12:00", "13:00")).times() == "none or none"
  expect ask(request("AF12", "12", "15:00", "16:00")).times() == "none or none"
}

test "no time is suggested beyond the calendar's ends" {
  var endless = request("KL07", "11", "00:00", "23:59")
  endless = changed(endless, "2027-01-07T00", "0000-01-01T00")
  endless = changed(endless, "2027-01-07T23", "9999-12-31T23")
  reply = ask(endless)
  expect reply.conflicts == "same_stand BA85" and reply.times() == "none or none"
}

test "a late flight trades its stand with one that will have left in time" {
  expect ask(late_af12()).swaps == ["14, and KL07 to 10L"]
}

test "a flight gets the proposed stand if the one in its way can have its old stand" {
  expect ask(request("AF12", "14", "06:30", "07:30")).swaps == ["14, and KL07 to 10L"]
}

test "two flights trade their planned stands, even if the proposed stand suits neither" {
  // Both flights' passengers need passport control, which stand 12 doesn't lead to.
  expect ask(request("AF12", "12", "07:00", "08:30")).swaps == ["14, and KL07 to 10L"]
}

test "the other flight is offered the proposed stand, and then the planned one" {
  expect ask(request("AF12", "10R", "07:00", "08:30")).swaps
    == ["14, and KL07 to 10R", "14, and KL07 to 10L"]
}

test "a flight that's too large trades with one that has a stand to spare" {
  expect ask(zz1("10L", "15:00", "17:00", size: "D", route: "domestic")).swaps
    == ["12, and LM44 to 10L"]
}

test "no swap is suggested that would strand the other flight" {
  // KL07's passengers need passport control, which stand 12 doesn't lead to.
  expect ask(request("LM44", "14", "06:00", "07:00")).swaps.is_empty()

  // BA85 is too large for stand 14.
  expect ask(request("KL07", "11", "12:00", "13:00")).swaps.is_empty()
}

test "no swap is suggested after which the two flights would be in each other's way" {
  // An aircraft of size D on stand 12 would close stand 14 to LM44.
  expect ask(zz1("14", "15:00", "17:00", size: "D", route: "domestic")).swaps.is_empty()
}

test "a reply is unchanged if `now` is null, or nothing has parked by then" {
  datagram = each(with_member(late_af12(), "now", "null"), late_af12(now: "06:00"))
  expect reply_to(datagram) == reply_to(late_af12())
}

test "suggestions drop out as time passes, and the conflict stays" {
  (now, expected) = each(
    ("06:15", "06:15-07:45 or 10:15-11:45"),
    ("06:16", "none or 10:15-11:45"),
    ("07:00", "none or 10:15-11:45"),
    ("07:01", "none or none"),
  )
  reply = ask(late_af12(now: now))
  expect reply.times() == expected and reply.options is none
  expect reply.swaps.is_empty() and reply.conflicts == "overlapping_stand EK29"
}

test "`now` counts to the millisecond, in any zone" {
  // KL07 arrives at 06:00 UTC.
  at_arrival = with_member(late_af12(), "now", `"2027-01-07T07:00:00.0009+01:00"`)
  just_after = with_member(late_af12(), "now", `"2027-01-07T07:00:00.001+01:00"`)
  expect reply_to(at_arrival).contains("KL07") and not reply_to(just_after).contains("KL07")
}

test "a parked flight can keep its stand by a swap, until the other flight has parked too" {
  reply = ask(request("KL07", "10L", "06:00", "07:40", now: "06:10"))
  expect reply.times() == "none or none" and reply.swaps == ["10L, and AF12 to 14"]
  expect ask(request("KL07", "10L", "06:00", "07:40", now: "06:31")).swaps.is_empty()
}

test "a `now` that isn't a time is refused" {
  value = each(
    `"06:00"`,
    `""`,
    "0",
    "false",
    `"2027-01-07T06:00:00"`,
    `"0000-01-01T00:00:00+01:00"`,
    `"9999-12-31T23:59:59-01:00"`,
  )
  expect problem_with(with_member(late_af12(), "now", value)) == :bad_request
}

test "a search adds each stand's soonest stay to the reply, with the proposed stand's first" {
  search = late_af12(max_delay: 195)
  (before_options, _) = reply_to(search).cut_text(`,"options":`)
  expect before_options + "}" == reply_to(late_af12())

  reply = ask(search)
  expect reply.options_left_out is none
  expect reply.options
    == ["10L 10:15-11:45", "11 07:00-08:30", "14 07:55-09:25", "10R 10:15-11:45", "10 10:15-11:45"]
}

test "no option departs later than the search allows" {
  expect ask(late_af12(max_delay: 55)).options == ["11 07:00-08:30", "14 07:55-09:25"]
  expect reply_to(late_af12(max_delay: each(54, 0))).ends_with(
    `"options":[{"stand":"11",`
      + `"arrival":"2027-01-07T07:00:00Z","departure":"2027-01-07T08:30:00Z"}]}`
  )
}

test "an option holds a flight until its lane is clear, and `later` doesn't" {
  reply = ask(zz1("10R", "06:28", "07:28", max_delay: 30))
  expect reply.options == ["10R 06:28-07:35", "11 06:28-07:35"]
  expect reply.later == "06:35-07:35"
  expect ask(zz1("10R", "06:28", "07:28", max_delay: 6)).options == []
}

test "the buffer follows a hold" {
  plan = changed_plan(`"pushback_minutes": 5`, `"pushback_minutes": 20`)
  datagram = zz1("10R", "06:28", "07:28", max_delay: 250)
  expect ask(datagram, plan).options
    == ["10R 10:20-11:20", "11 06:28-07:50", "14 08:00-09:00", "10L 10:20-11:20", "10 10:20-11:20"]

  // That pushback outlasts the buffer. Here, it's the buffer alone that rules out a hold on 10R.
  buffered = sample.with_buffer(30)
  expect ask(datagram, buffered).options?.first_items(2) == ["10R 10:30-11:30", "11 06:28-07:35"]
}

test "a search passes over a gap that's too short" {
  expect ask(zz1("11", "09:00", "11:00", size: "E", max_delay: 360)).options
    == ["11 14:15-16:15", "10 10:15-12:15"]
}

test "a parked flight may be held, but can't move or wait" {
  reply = ask(zz1("10R", "06:28", "07:28", max_delay: 30, now: "06:40"))
  expect reply.options == ["10R 06:28-07:35"]
  expect reply.times() == "none or none" and reply.swaps.is_empty()
  expect ask(late_af12(max_delay: 1440, now: "07:01")).options == []
}

test "a flight that fits gets options too, and those after the first 20 are counted" {
  (count, left_out) = each<(Size, Size?)>((20, 5), (16, 1), (15, none))
  names = List.filled_by(count, i => "R{i + 1}")
  added = names.map(name => {
    ",\{\"name\":\"{name}\"," + `"max_size":"C","arrival_routes":["passport_control"]}`
  })

  end_of_stands = "],\n  \"neighbor_limits\""
  plan = changed_plan(end_of_stands, added.join("") + end_of_stands)
  reply = ask(zz1("11", "17:00", "18:00", max_delay: 0), plan)
  stands: List<Text> = ["11", "10L", "10R", "14"] + names + ["10"]
  expect reply.options == stands[..20].map(stand => "{stand} 17:00-18:00")
  expect reply.fits and reply.options_left_out == left_out
}

test "`max_delay_minutes` is null, or a whole number from 0 to 1440" {
  for value in ["-1", "1441", "1.5", `"30"`, "true", "[]", "9223372036854775808"] {
    expect problem_with(with_member(late_af12(), "max_delay_minutes", value)) == :bad_request
  }

  nulls = with_member(with_member(late_af12(), "max_delay_minutes", "null"), "now", "null")
  expect reply_to(nulls) == reply_to(late_af12())
}

test "a flight can't taxi in along a lane while another pushes back into it" {
  datagram = zz1("11", "07:33", "08:33")
  expect reply_to(datagram, taxiing_plan).contains(
    `"conflicts":[{"rule":"taxi_lane","flight":"AF12","stand":"10L",`
      + `"arrival":"2027-01-07T06:30:00Z","departure":"2027-01-07T07:30:00Z"}]`
  )

  reply = ask(datagram, taxiing_plan)
  expect not reply.fits and reply.times() == "07:30-08:30 or 07:38-08:38"
  expect reply.swaps == ["14, and KL07 to 11"]
}

test "a flight may arrive just as a pushback begins, or begin to taxi in just as it ends" {
  (arrival, expected) = each(
    ("07:30:00", ""),
    ("07:30:00.001", "taxi_lane AF12"),
    ("07:37:59.999", "taxi_lane AF12"),
    ("07:38:00", ""),
  )
  expect ask(zz1("11", arrival, "08:33"), taxiing_plan).conflicts == expected
}

test "a flight can't push back into a lane while another taxis in along it" {
  // EK29 taxis in from 07:57 to 08:00.
  expect ask(zz1("11", "07:00", each("07:52", "08:00")), taxiing_plan).fits
  expect ask(zz1("11", "07:00", each("07:53", "07:59")), taxiing_plan).conflicts == "taxi_lane EK29"
  expect ask(zz1("11", "07:00", "07:55"), taxiing_plan).times() == "06:57-07:52 or 07:05-08:00"
}

test "a flight may taxi in on another lane, behind another flight, or during its planned pushback" {
  expect ask(zz1("12", "07:33", "08:33", route: "domestic"), taxiing_plan).fits
  expect ask(zz1("11", "06:31", "07:15"), taxiing_plan).fits
  expect ask(request("AF12", "11", "07:33", "08:33"), taxiing_plan).fits
}

test "`taxi_lane` reaches a combined stand, and follows any other conflict with that flight" {
  (stand, expected, later) = each(
    ("11", "taxi_lane EK29", "10:08-11:08"),
    ("10R", "overlapping_stand EK29, taxi_lane EK29", "10:15-11:15"),
  )
  reply = ask(zz1(stand, "10:04", "11:04"), taxiing_plan)
  expect reply.conflicts == expected and reply.later == later
}

test "a stand that's in no lane gets neither lane check" {
  datagram = zz1("11", "07:33", "10:02")
  expect ask(datagram, taxiing_plan).conflicts == "pushback_lane EK29, taxi_lane AF12"

  plan = changed(taxiing_plan, `["10L", "10R", "11"]`, `["10L", "10R"]`)
  expect ask(datagram, plan).fits
}

test "there's no `taxi_lane` if taxiing in or pushing back takes no time" {
  for plan in [
    sample.with_taxi_in("0"),
    sample.with_taxi_in("null"),
    sample.plan_json,
    changed(sample.with_taxi_in("10"), `"pushback_minutes": 5`, `"pushback_minutes": 0`),
  ] {
    expect ask(zz1("11", "07:33", "08:33"), plan).fits
    expect ask(zz1("11", "07:00", "07:58"), plan).fits
  }
}

test "a taxiing flight doesn't block its stand or limit its neighbors, and hasn't parked" {
  expect ask(zz1("10R", "10:15", "11:00"), taxiing_plan).fits
  expect ask(request("BA85", "11", "10:15", "11:00"), taxiing_plan).fits
  reply = ask(zz1("11", "07:33", "08:33", now: "07:32"), taxiing_plan)
  expect reply.times() == "none or 07:38-08:38"
}

test "`earlier` is left out once it's too late to begin taxiing in" {
  (now, earlier) = each(("07:27", "07:30-08:30"), ("07:27:00.001", "none"), ("07:30", "none"))
  expect ask(zz1("11", "07:33", "08:33", now: now), taxiing_plan).times()
    == "{earlier} or 07:38-08:38"
}

test "taxiing in limits `earlier` even on a stand with no lane, and limits no other suggestion" {
  plan = changed(taxiing_plan, `["12", "14"]`, `["12"]`)
  expect ask(zz1("14", "05:00", "05:46", now: "04:57"), plan).earlier is none

  reply = ask(zz1("14", "07:54", "09:00", max_delay: 1, now: "07:54"), plan)
  expect reply.times() == "none or 07:55-09:01"
  expect reply.options == ["14 07:55-09:01", "11 07:54-09:00"]
}

test "an option waits for another's pushback, unless the flight has parked" {
  expect ask(zz1("11", "07:33", "08:33", max_delay: 5), taxiing_plan).options == ["11 07:38-08:38"]
  expect ask(zz1("11", "07:33", "08:33", max_delay: 4), taxiing_plan).options == []
  expect ask(zz1("11", "07:33", "08:33", max_delay: 60, now: "07:34"), taxiing_plan).options
    == ["11 07:33-08:33"]
}

test "an option is held while another taxis in, even if it couldn't have arrived any later" {
  // To depart at 08:00 without a hold, it would have to taxi in during AF12's pushback.
  reply = ask(zz1("11", "07:29", "07:55", max_delay: 5), taxiing_plan)
  expect reply.options == ["11 07:29-08:00"] and reply.later == "07:38-08:04"
}

test "a parked flight is held in spite of a conflict on its way in, which is still reported" {
  reply = ask(zz1("11", "07:33", "10:02", max_delay: 60, now: "09:50"), taxiing_plan)
  expect reply.conflicts == "pushback_lane EK29, taxi_lane AF12"
  expect reply.options == ["11 07:33-10:05"]
  expect ask(zz1("11", "07:33", "10:02", max_delay: 2, now: "09:50"), taxiing_plan).options == []

  // EK29 has yet to taxi in.
  expect ask(zz1("11", "07:33", "07:56", max_delay: 60, now: "07:40"), taxiing_plan).options
    == ["11 07:33-08:00"]
}

test "a parked flight whose only conflict is over doesn't fit, but may stay as it is" {
  reply = ask(zz1("11", "07:33", "10:30", max_delay: 60, now: "09:50"), taxiing_plan)
  expect not reply.fits and reply.options == ["11 07:33-10:30"]
}

test "a conflict on a stand is over once the buffer ends, but the stand still has to suit" {
  over = zz1("14", "07:50", "09:00", max_delay: 30, now: "07:55")
  reply = ask(over)
  expect reply.conflicts == "same_stand KL07" and reply.options == ["14 07:50-09:00"]

  blocked = each(changed(over, "07:55:00", "07:54:59.999"), changed(over, `"C"`, `"D"`))
  expect ask(blocked).options == []
}

test "a parked flight isn't held once either of the two pushbacks has ended" {
  // EK29 pushes back from 10:00 to 10:05.
  (departure, now, expected) = each(
    ("10:02", "10:04", "10:05"),
    ("10:02", "10:05", "10:02"),
    ("10:02", "11:00", "10:02"),
    ("09:57", "10:01:59.999", "10:05"),
    ("09:57", "10:02", "09:57"),
  )
  reply = ask(zz1("11", "09:00", departure, max_delay: 120, now: now))
  expect reply.conflicts == "pushback_lane EK29" and reply.options == ["11 09:00-{expected}"]
}

test "with no buffer, a stand is blocked until its aircraft has backed out" {
  reply = ask(zz1("10L", "07:31", "07:50"), sample.with_buffer(0))
  expect reply.conflicts == "same_stand AF12" and reply.times() == "06:06-06:25 or 07:35-07:54"
}

test "with no buffer, either flight's pushback blocks overlapping stands and limits neighbors" {
  (datagram, expected) = each(
    (zz1("10R", "10:04", "11:00"), "overlapping_stand EK29"),
    (zz1("11", "10:04", "11:00", size: "E"), "neighbor EK29"),
  )
  expect ask(datagram, sample.with_buffer(0)).conflicts == expected
  expect ask(changed(datagram, "10:04", "10:05"), sample.with_buffer(0)).fits
  expect ask(zz1("10R", "07:00", "07:56"), sample.with_buffer(0)).conflicts
    == "overlapping_stand EK29"
}

test "a request can change the aircraft, or describe a flight that isn't in the plan" {
  expect ask(request("AF12", "14", "20:00", "21:00", size: "D")).conflicts == "too_large"
  expect ask(zz1("12", "20:00", "21:00", size: "D", route: "domestic")).fits
  expect problem_with(request("ZZ1", "12", "20:00", "21:00", size: "D")) == :unknown_flight
}

test "a request that can't be checked is told why" {
  expect reply_to(request("AF12", "13", "20:00", "21:00"))
    == `{"reply_to":1,"stale_plan":false,"error":"unknown_stand","detail":"there's no stand 13"}`
  expect problem_with(request("AF12", "14", "20:00", "20:00")) == :bad_request
  expect problem_with(request("AF12", "14", "20:00", "25:00")) == :bad_request
  expect problem_with(request("AF 12", "14", "20:00", "21:00")) == :bad_request
  expect problem_with(with_member(request("AF12", "14", "20:00", "21:00"), "sise", `"F"`))
    == :bad_request
  expect problem_with(`{"id":1}`) == :bad_request
}

test "a request is refused for its form first, then for its stand, and then for its flight" {
  expect problem_with(request("af12", "10l", "21:00", "20:00")) == :bad_request
  expect problem_with(request("af12", "10l", "20:00", "21:00")) == :unknown_stand

  unknown = request("af12", "10L", "20:00", "21:00")
  expect problem_with(unknown) == :unknown_flight
  expect problem_with(with_member(unknown, "max_delay_minutes", "30.0")) == :bad_request
}

test "every kind of reply has its request's id, and says whether the plan is stale" {
  (stand, outcome) = each(("14", `"fits":true`), ("12", `"fits":false`), ("13", `"error":`))
  stale_plan = each(false, true)
  datagram = changed(request("AF12", stand, "20:00", "21:00"), `"id":1`, `"id":-7`)
  header = read_header(datagram) else panic("that isn't a request")
  expect respond(sample.plan(), stale_plan, header, datagram)
    .starts_with("\{\"reply_to\":-7,\"stale_plan\":{stale_plan},{outcome}")
}

test "a refusal quotes no more than 200 bytes of the request" {
  datagram = with_member(request("AF12", "14", "20:00", "21:00"), "é".repeat(30_000), "1")
  refusal = json.decode_strict<ErrorReply>(reply_to(datagram))
  expect refusal.error == :bad_request and refusal.detail.size <= 200
}

test "a datagram isn't a request unless it has one integer id, and one token at most" {
  datagram = each(
    `{"id":"1"}`,
    `{"id":1.5}`,
    `{"id":1,"id":2}`,
    `{"id":1,"token":0,"token":"a"}`,
    `{"id":1,"token":"a","\u0074oken":null}`,
  )
  expect read_header(datagram) is none
}

test "an id has 64 signed bits, and a datagram is UTF-8" {
  expect read_header(`{"id":9223372036854775807}`)?.id == Int.max_value()
  expect read_header(`{"id":9223372036854775808}`) is none
  expect read_header(concat([`{"id":1,"flight":"`, [0xe9], `"}`])) is none
}

test "a token may be any JSON, but only text counts" {
  for value in [
    "5",
    "1e999",
    `{"a":1,"a":2}`,
    `["\ud800"]`,
    "[".repeat(30_000) + "]".repeat(30_000),
  ] {
    expect read_header("\{\"id\":1,\"token\":{value}}") == Header { id: 1 }
  }

  expect read_header(`{"id":1,"token": "a\/\u0062" }`) == Header { id: 1, token: "a/b" }
  expect read_header(`{"id":1,"token":[1,]}`) is none
}

const mark: List<u8> = [0xef, 0xbb, 0xbf]

test "just one byte-order mark is skipped, and only at the very start" {
  expect read_header(concat([mark, `{"id":1}`])) == Header { id: 1 }
  expect read_header(concat([mark, mark, `{"id":1}`])) is none
  expect read_header(concat([" ", mark, `{"id":1}`])) is none
  expect read_header(mark) is none
}

test "any object with an id is a request, unless it gives the id or the token twice" (
  id: Int,
  token: json.Sample?,
  others: List<(Text, json.Sample)>,
  is_marked: Bool,
  seed: u64,
) {
  var own: List<Text> = ["\"id\":{id}"]
  if token is some(value) { own.push("\"token\":{value.tree().json()}") }
  var members = own + others.map(((name, value)) => "{json.quote("_{name}")}:{value.tree().json()}")
  var rng = random.new(seed)
  rng.shuffle(edit members)
  unclosed = concat([if is_marked { mark } else { [] }, "\{", members.join(",")])

  text: Text? = if token is some(:text(given)) { given } else { none }
  expect read_header(concat([unclosed, "}"])) == Header { id, token: text }
  for again in own { expect read_header(concat([unclosed, ",{again}}"])) is none }
}

fn reply_or_silence(datagram: [u8]) -> (Header, Text)? {
  header = try read_header(datagram)
  (header, respond(sample.plan(), stale_plan: false, header, datagram))
}

test "a byte-order mark changes no reply, not even the column that a refusal names" {
  good = with_member(late_af12(), "token", `"abcd"`)
  for at in 0..good.size {
    for slip in ["", " ", "\n", "x", "0", `","x":"`] {
      datagram = concat([good[..at], slip, good[at + 1..]])
      expect reply_or_silence(mark + datagram) == reply_or_silence(datagram)
    }
  }
}

test "a reply isn't taken for a request" {
  expect read_header(reply_to(request("AF12", "14", "20:00", "21:00"))) is none
  expect read_header(reply_to(`{"id":1}`)) is none
}

fn longest_name(prefix: Str, number: Int) -> Name {
  "{prefix}{number}".pad_end(airport.max_name_size, '_')
}

test "the largest answer fits in a datagram, and says how much it left out" {
  stand = Stand { name: "any", max_size: :f, routes: [], parts: [], lanes: [], neighbor_limits: [] }
  stay = Stay { arrival: 1, departure: 1_001 }
  flight = Flight { name: "any", size: :f, route: :no_passengers, stand: Frozen.of(stand), stay }

  // Each small stand has a flight that could move to the combined one.
  small = List.filled_by(300, i => Frozen.of(Stand { ..stand, name: longest_name("small", i) }))
  parts = List.filled_by(300, i => Frozen.of(Stand { ..stand, name: longest_name("part", i) }))
  combined =
    Frozen.of(Stand { ..stand, name: longest_name("all", 0), parts: parts.map(it => it.name) })

  // The flights on the combined stand's parts arrive after those on the small stands have left.
  later = Stay { arrival: 2_001, departure: 3_001 }
  flights = small.map(it => Flight { ..flight.on(it), name: it.name })
    + parts.map(it => Flight { ..flight.on(it), name: it.name, stay: later })
  stands = Map.of(small + parts + [combined], it => (it.name, it))
  plan = Plan { timing: Timing { buffer: 0, pushback: 0, taxi_in: 0 }, stands, flights }

  proposed = Flight { ..flight.on(combined), stay: Stay { arrival: 1, departure: 3_001 } }
  reply = answer(plan, stale_plan: false, Int.min_value(), Question {
    flight: proposed,
    max_delay: 60_000,
  })

  expect reply.conflicts.size == 200 and reply.conflicts_left_out == 100
  expect reply.swaps.size == 100 and reply.swaps_left_out == 200
  expect reply.conflicts.filter_map(it => it.flight) == parts[..200].map(it => it.name)
  expect reply.swaps.map(it => it.stand) == small[..100].map(it => it.name)
  expect reply.options?.size == 20
  expect json.encode(reply)
    .ends_with(`"conflicts_left_out":100,"swaps_left_out":200,"options_left_out":581}`)
  expect json.encode(reply).size <= min(max_datagram_size, 65_507)
}

test "a request with any bytes spliced in gets JSON or nothing" (
  at: u8,
  removed: u8,
  noise: List<u8>,
) {
  good = late_af12()
  start = at % good.size
  datagram = concat([good.bytes[..start], noise, good.bytes[min(start + removed % 4, good.size)..]])
  header = read_header(datagram) else return
  reply = respond(sample.plan(), stale_plan: false, header, datagram)
  expect json.parse(reply).at("reply_to").int() == header.id
}

test "any times get an answer, or a refusal if they're out of order" (from: Instant, to: Instant) {
  datagram = `{"id":1,"flight":"AF12","stand":"10L",`
    + "\"arrival\":\"{timestamp(from)}\",\"departure\":\"{timestamp(to)}\"}"
  expect reply_to(datagram).contains(if from < to { `"fits"` } else { `"bad_request"` })
}
