import ./asking { ask }
import ./sample { changed, late_af12, taxiing_plan, zz1 }

test "a parked flight may be held, but can't move or wait" {
  reply = ask(zz1("10R", "06:28", "07:28", max_delay: 30, now: "06:40"))
  expect reply.options == ["10R 06:28-07:35"]
  expect reply.times() == "none or none" and reply.swaps.is_empty()
  expect ask(late_af12(max_delay: 1440, now: "07:01")).options == []
}

test "a parked flight is held in spite of a conflict on its way in, which is still reported" {
  reply = ask(zz1("11", "07:33", "10:02", max_delay: 60, now: "09:50"), taxiing_plan)
  expect reply.conflicts == "pushback_lane EK29, taxi_lane AF12"
  expect reply.options == ["11 07:33-10:05"]
  expect ask(zz1("11", "07:33", "10:02", max_delay: 2, now: "09:50"), taxiing_plan).options == []

  // EK29 has yet to taxi in.
  expect ask(zz1("11", "07:33", "07:56", max_delay: 60, now: "07:40"), taxiing_plan).options
    == ["11 07:33-08:00"]
}

test "a parked flight whose only conflict is over doesn't fit, but may stay as it is" {
  reply = ask(zz1("11", "07:33", "10:30", max_delay: 60, now: "09:50"), taxiing_plan)
  expect not reply.fits and reply.options == ["11 07:33-10:30"]
}

test "a conflict on a stand is over once the buffer ends, but the stand still has to suit" {
  over = zz1("14", "07:50", "09:00", max_delay: 30, now: "07:55")
  reply = ask(over)
  expect reply.conflicts == "same_stand KL07" and reply.options == ["14 07:50-09:00"]

  blocked = each(changed(over, "07:55:00", "07:54:59.999"), changed(over, `"C"`, `"D"`))
  expect ask(blocked).options == []
}

test "a parked flight isn't held once either of the two pushbacks has ended" {
  // EK29 pushes back from 10:00 to 10:05.
  (departure, now, expected) = each(
    ("10:02", "10:04", "10:05"),
    ("10:02", "10:05", "10:02"),
    ("10:02", "11:00", "10:02"),
    ("09:57", "10:01:59.999", "10:05"),
    ("09:57", "10:02", "09:57"),
  )
  reply = ask(zz1("11", "09:00", departure, max_delay: 120, now: now))
  expect reply.conflicts == "pushback_lane EK29" and reply.options == ["11 09:00-{expected}"]
}
