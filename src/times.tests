import ./asking { ask }
import ./sample { changed, late_af12, request, taxiing_plan, zz1 }

test "the nearest times keep the stay's length, and clear every flight in the way" {
  expect ask(request("AF12", "10L", "07:30", "08:30")).times() == "06:45-07:45 or 10:15-11:15"
  expect ask(request("LM44", "12", "07:00", "07:41")).times() == "06:54-07:35 or 07:04-07:45"
}

test "a gap is used only if the stay and both buffers fit in it" {
  expect ask(request("KL07", "11", "09:00", "10:30", size: "D")).times()
    == "06:15-07:45 or 10:15-11:45"
  expect ask(request("KL07", "11", "09:00", "10:31", size: "D")).times()
    == "06:14-07:45 or 14:15-15:46"
}

test "no time is suggested for a flight that fits, or a stand that never will" {
  expect ask(request("AF12", "14", "20:00", "21:00")).times() == "none or none"
  expect ask(request("EK29", "11", "12:00", "13:00")).times() == "none or none"
  expect ask(request("AF12", "12", "15:00", "16:00")).times() == "none or none"
}

test "no time is suggested beyond the calendar's ends" {
  var endless = request("KL07", "11", "00:00", "23:59")
  endless = changed(endless, "2027-01-07T00", "0000-01-01T00")
  endless = changed(endless, "2027-01-07T23", "9999-12-31T23")
  reply = ask(endless)
  expect reply.conflicts == "same_stand BA85" and reply.times() == "none or none"
}

// ## With `now`

test "suggestions drop out as time passes, and the conflict stays" {
  (now, expected) = each(
    ("06:15", "06:15-07:45 or 10:15-11:45"),
    ("06:16", "none or 10:15-11:45"),
    ("07:00", "none or 10:15-11:45"),
    ("07:01", "none or none"),
  )
  reply = ask(late_af12(now: now))
  expect reply.times() == expected and reply.options is none
  expect reply.swaps.is_empty() and reply.conflicts == "overlapping_stand EK29"
}

test "`earlier` is left out once it's too late to begin taxiing in" {
  (now, earlier) = each(("07:27", "07:30-08:30"), ("07:27:00.001", "none"), ("07:30", "none"))
  expect ask(zz1("11", "07:33", "08:33", now: now), taxiing_plan).times()
    == "{earlier} or 07:38-08:38"
}

test "taxiing in limits `earlier` even on a stand with no lane, and limits no other suggestion" {
  plan = changed(taxiing_plan, `["12", "14"]`, `["12"]`)
  expect ask(zz1("14", "05:00", "05:46", now: "04:57"), plan).earlier is none

  reply = ask(zz1("14", "07:54", "09:00", max_delay: 1, now: "07:54"), plan)
  expect reply.times() == "none or 07:55-09:01"
  expect reply.options == ["14 07:55-09:01", "11 07:54-09:00"]
}
