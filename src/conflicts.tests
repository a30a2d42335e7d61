import ./asking { ask, reply_to }
import ./sample { changed, changed_plan, request, taxiing_plan, zz1 }

// ## Size and routes

test "a stand takes aircraft up to its size" {
  expect ask(request("BA85", "11", "20:00", "21:00")).conflicts == ""
  expect ask(request("AF12", "11", "20:00", "21:00")).conflicts == ""
  expect ask(request("EK29", "11", "20:00", "21:00")).conflicts == "too_large"
}

test "arriving passengers need their own route" {
  expect ask(request("AF12", "12", "20:00", "21:00")).conflicts == "no_arrival_route"
  expect ask(request("LM44", "10", "20:00", "21:00")).conflicts == "no_arrival_route"
  expect ask(request("EK29", "12", "20:00", "21:00")).conflicts == "too_large, no_arrival_route"
  expect ask(request("AF12", "12", "20:00", "21:00", route: "no_passengers")).conflicts == ""
}

test "a stand with no arrival routes takes only a flight with no passengers" {
  stand_14 = `"name": "14", "max_size": "C", "arrival_routes": `
  plan = changed_plan(stand_14 + `["domestic", "passport_control"]`, stand_14 + "[]")
  (route, expected) = each(
    ("passport_control", "no_arrival_route"),
    ("domestic", "no_arrival_route"),
    ("no_passengers", ""),
  )
  datagram = zz1("14", "20:00", "21:00", route: route)
  expect ask(datagram, plan).conflicts == expected
}

// ## The same and overlapping stands

test "a flight isn't in its own way" {
  expect ask(request("BA85", "11", "12:30", "14:30")).conflicts == ""
}

test "a request that borrows a planned flight's name hides that aircraft, even if it has parked" {
  (name, expected) = each(("EK29", ""), ("ZZ1", "overlapping_stand EK29"))
  datagram = request(name, "10R", "08:30", "09:30", size: "C", route: "domestic", now: "08:20")
  expect ask(datagram).conflicts == expected
}

test "a combined stand blocks both of its smaller stands for the whole stay and the buffer" {
  stand = each("10L", "10R")
  expect ask(request("AF12", stand, "07:00", "07:45")).conflicts == ""
  expect ask(request("AF12", stand, "07:00", "07:46")).conflicts == "overlapping_stand EK29"
  expect ask(request("AF12", stand, "08:30", "09:00")).conflicts == "overlapping_stand EK29"
  expect ask(request("AF12", stand, "10:14", "11:00")).conflicts == "overlapping_stand EK29"
  expect ask(request("AF12", stand, "10:15", "11:00")).conflicts == ""
}

test "a smaller stand blocks the combined one, but not the other half" {
  expect ask(request("EK29", "10", "07:44", "10:00")).conflicts == "overlapping_stand AF12"
  expect ask(request("KL07", "10R", "06:00", "07:00")).conflicts == ""
  expect ask(request("KL07", "10L", "06:00", "07:00")).conflicts == "same_stand AF12"
}

test "two combined stands overlap if they share a part, and aren't also neighbors" {
  stand_10x = `{"name": "10X", "max_size": "F", "arrival_routes": ["passport_control"], `
    + `"combines": ["10R", "11"]}`
  plan = changed_plan(`{"name": "11"`, stand_10x + `, {"name": "11"`)
  reply = ask(zz1("10X", "09:00", "10:00", size: "E"), plan)
  expect reply.conflicts == "overlapping_stand EK29, pushback_lane EK29"
  expect reply.times() == "06:45-07:45 or 10:15-11:15"
}

test "with no buffer, a stand is blocked until its aircraft has backed out" {
  reply = ask(zz1("10L", "07:31", "07:50"), sample.with_buffer(0))
  expect reply.conflicts == "same_stand AF12" and reply.times() == "06:06-06:25 or 07:35-07:54"
}

test "with no buffer, either flight's pushback blocks overlapping stands and limits neighbors" {
  (datagram, expected) = each(
    (zz1("10R", "10:04", "11:00"), "overlapping_stand EK29"),
    (zz1("11", "10:04", "11:00", size: "E"), "neighbor EK29"),
  )
  expect ask(datagram, sample.with_buffer(0)).conflicts == expected
  expect ask(changed(datagram, "10:04", "10:05"), sample.with_buffer(0)).fits
  expect ask(zz1("10R", "07:00", "07:56"), sample.with_buffer(0)).conflicts
    == "overlapping_stand EK29"
}

// ## Neighbors

test "a wide aircraft limits its neighbor, whichever of them is proposed" {
  expect ask(request("BA85", "11", "08:00", "09:00")).conflicts == "neighbor EK29"
  expect ask(request("EK29", "10", "12:00", "13:00")).conflicts == "neighbor BA85"
  expect ask(request("BA85", "11", "10:14", "11:00")).conflicts == "neighbor EK29"
  expect ask(request("BA85", "11", "10:15", "11:00")).conflicts == ""
}

test "a limit spares smaller aircraft on either stand" {
  expect ask(request("BA85", "11", "08:00", "09:00", size: "C")).conflicts == ""
  expect ask(request("EK29", "10", "12:00", "13:00", size: "E")).conflicts == ""
}

test "a limit with no size closes the neighbor" {
  expect ask(request("LM44", "12", "06:00", "07:00", size: "D")).conflicts == "neighbor KL07"
  expect ask(request("LM44", "12", "06:00", "07:00", size: "C")).conflicts == ""
}

test "a limit or lane that names only a combined stand doesn't reach its smaller stands" {
  var plan = changed_plan(`"neighbor": "12"`, `"neighbor": "10"`)
  plan = changed(plan, `["10L", "10R", "11"]`, `["10", "11"]`)
  (stand, expected) = each(("10", "neighbor BA85, pushback_lane BA85"), ("10L", ""), ("10R", ""))
  expect ask(request("AF12", stand, "13:00", "14:00"), plan).conflicts == expected
}

// ## Pushback lanes

test "two flights can't back into one lane at once" {
  expect ask(request("LM44", "12", "07:00", "07:35")).conflicts == ""
  expect ask(request("LM44", "12", "07:00", "07:36")).conflicts == "pushback_lane KL07"
  expect ask(request("LM44", "12", "07:00", "07:44")).conflicts == "pushback_lane KL07"
  expect ask(request("LM44", "12", "07:00", "07:45")).conflicts == ""
  expect ask(request("LM44", "11", "07:00", "07:40")).conflicts == ""
}

test "a combined stand uses its parts' lanes, and each broken rule is listed" {
  expect ask(request("BA85", "11", "09:00", "10:00")).conflicts
    == "neighbor EK29, pushback_lane EK29"
}

test "a stand that's in no lane gets neither lane check" {
  datagram = zz1("11", "07:33", "10:02")
  expect ask(datagram, taxiing_plan).conflicts == "pushback_lane EK29, taxi_lane AF12"

  plan = changed(taxiing_plan, `["10L", "10R", "11"]`, `["10L", "10R"]`)
  expect ask(datagram, plan).fits
}

// ## Taxiing in

test "a flight can't taxi in along a lane while another pushes back into it" {
  datagram = zz1("11", "07:33", "08:33")
  expect reply_to(datagram, taxiing_plan).contains(
    `"conflicts":[{"rule":"taxi_lane","flight":"AF12","stand":"10L",`
      + `"arrival":"2027-01-07T06:30:00Z","departure":"2027-01-07T07:30:00Z"}]`
  )

  reply = ask(datagram, taxiing_plan)
  expect not reply.fits and reply.times() == "07:30-08:30 or 07:38-08:38"
  expect reply.swaps == ["14, and KL07 to 11"]
}

test "a flight may arrive just as a pushback begins, or begin to taxi in just as it ends" {
  (arrival, expected) = each(
    ("07:30:00", ""),
    ("07:30:00.001", "taxi_lane AF12"),
    ("07:37:59.999", "taxi_lane AF12"),
    ("07:38:00", ""),
  )
  expect ask(zz1("11", arrival, "08:33"), taxiing_plan).conflicts == expected
}

test "a flight can't push back into a lane while another taxis in along it" {
  // EK29 taxis in from 07:57 to 08:00.
  expect ask(zz1("11", "07:00", each("07:52", "08:00")), taxiing_plan).fits
  expect ask(zz1("11", "07:00", each("07:53", "07:59")), taxiing_plan).conflicts == "taxi_lane EK29"
  expect ask(zz1("11", "07:00", "07:55"), taxiing_plan).times() == "06:57-07:52 or 07:05-08:00"
}

test "a flight may taxi in on another lane, behind another flight, or during its planned pushback" {
  expect ask(zz1("12", "07:33", "08:33", route: "domestic"), taxiing_plan).fits
  expect ask(zz1("11", "06:31", "07:15"), taxiing_plan).fits
  expect ask(request("AF12", "11", "07:33", "08:33"), taxiing_plan).fits
}

test "`taxi_lane` reaches a combined stand, and follows any other conflict with that flight" {
  (stand, expected, later) = each(
    ("11", "taxi_lane EK29", "10:08-11:08"),
    ("10R", "overlapping_stand EK29, taxi_lane EK29", "10:15-11:15"),
  )
  reply = ask(zz1(stand, "10:04", "11:04"), taxiing_plan)
  expect reply.conflicts == expected and reply.later == later
}

test "there's no `taxi_lane` if taxiing in or pushing back takes no time" {
  for plan in [
    sample.with_taxi_in("0"),
    sample.with_taxi_in("null"),
    sample.plan_json,
    changed(sample.with_taxi_in("10"), `"pushback_minutes": 5`, `"pushback_minutes": 0`),
  ] {
    expect ask(zz1("11", "07:33", "08:33"), plan).fits
    expect ask(zz1("11", "07:00", "07:58"), plan).fits
  }
}

test "a taxiing flight doesn't block its stand or limit its neighbors, and hasn't parked" {
  expect ask(zz1("10R", "10:15", "11:00"), taxiing_plan).fits
  expect ask(request("BA85", "11", "10:15", "11:00"), taxiing_plan).fits
  reply = ask(zz1("11", "07:33", "08:33", now: "07:32"), taxiing_plan)
  expect reply.times() == "none or 07:38-08:38"
}

// ## Several conflicts

test "conflicts with the stand come first, and the rest follow the plan's order of flights" {
  reply = ask(zz1("10", "07:00", "13:00", size: "F", route: "domestic"))
  expect reply.conflicts
    == "no_arrival_route, same_stand EK29, overlapping_stand AF12, neighbor BA85"
  expect reply.times() == "none or none" and reply.swaps.is_empty()
}
