# Reviews

Points 2, 5, 6, 9 and 14 have since been fixed. README.md gives 7, 10 and 13 as limits.

## 2027-01-08, at 512bfdf
**No bug found.**

### What was tried
All of it went through the built server, over UDP.
- 50,000 requests on 2,000 random airports, against a separate minute-by-minute model. They mixed
  combined stands that share parts, limits, lanes, taxiing, swaps, searches and `now`. Every reply
  matched whole, in order too.
- The ends of a taxi in to the millisecond, time zones, a leap second, the years 0000 and 9999, the
  largest ids, escaped and repeated fields, byte-order marks, deep nesting and the largest datagram.
- A token from another address, one from before a restart, and 20 screens at once while the plan
  changed. Each new plan was taken up within 4 s.
- A plan's file that was cut short, empty, doubled, missing, a folder, a link or rewritten in place,
  and plans with bad, missing or repeated fields. No old plan was taken for the current one.
- 300 stands and 36,000 flights. The slowest answer took 0.6 s, and 150 reloads left the server at
  52 MB. With 438,000 flights the slowest took 3.6 s. An ordinary answer with suggestions took 20 ms
  at the month's start, but 30 to 150 ms in its middle, where README.md says 10 to 40.

### For the owner to decide
Each follows README.md or NOTES.md, but could hurt a planner. They use the example plan, with times
in UTC on 2027-01-07. ZZ1 is a new flight of size C, with `passport_control`.

1. **A swap can send a flight to a stand where an aircraft has parked.** Ask about KL07 on 10L from
   06:00 to 07:40, with `now` 06:15. The swap sends AF12 to 14, where the plan has had KL07 since
   06:00. The server takes KL07 to be on 10L already, even if the planner was only trying that
   stand. Should the reply warn that the plan has it parked elsewhere?
2. **A conflict that's over hides a hold that would help** (NOTES.md's open question). With
   `taxi_in_minutes` 3, ask about ZZ1 on 11 from 07:33 to 10:02, with `now` 09:50 and
   `max_delay_minutes` 60. It gets no option, because of a `taxi_lane` from over two hours ago.
   Without `taxi_in_minutes`, it's offered a hold until 10:05, which clears EK29's pushback.
3. **A limit or a lane that names only a combined stand misses its halves.** Add a limit by which an
   E on 11 closes 10, and list only 10 and 11 in the west lane. From 12:30 to 14:00, ZZ1 on 10 has
   `neighbor` and `pushback_lane` with BA85, but on 10R it fits. Should such a plan get a warning?
4. **A check reserves nothing.** ZZ1, and a ZZ2 just like it, are both told that they fit on 14 from
   10:00 to 11:00.
5. **A buffer that's shorter than the pushback frees the stand during it.** With `buffer_minutes` 0,
   ZZ1 fits on 10L from 07:31 to 07:50, though AF12 is backing out of 10L until 07:35. With
   `taxi_in_minutes` 3 as well, it still fits from 07:30.
6. **`now` doesn't limit taxiing or departures.** With `taxi_in_minutes` 3 and `now` 07:30, ZZ1 on 11
   from 07:33 to 08:33 gets `earlier` 07:30, for which it had to enter the lane at 07:27. With `now`
   11:00 and `max_delay_minutes` 120, ZZ1 on 11 from 09:00 to 10:02 is offered a hold until 10:05.
7. **The server doesn't recover from a named pipe in the plan's place.** NOTES.md says that the file
   can't be one. Rename a pipe over the plan, send a request, and rename a good plan back. The next
   request had no reply in 90 s, and nothing was logged. If no request met the pipe, the server does
   answer, but it was still stale after 45 s and a SIGHUP.
8. **Anyone who can reach the port can read the plan,** since any address is given a token.

## 2027-01-08, a second review, at cdac2fa
**No bug found in the server.** README.md's sample screen can show a wrong answer (point 9).

### What was tried
All of it went through the built server, on loopback addresses.
- 30,000 requests on 2,000 random airports, against a new model that counts milliseconds. They had
  times 1 ms from an edge, mixed zones, dates around 1970 and a leap day, gaps of up to a day, and
  lists just under and over 20, 100 and 200. Every reply matched whole.
- IPv6, empty and oversized datagrams, screens that close before the reply, 70,000 senders (memory
  stayed at 3 MB), and a second server on the same port.
- The plan's folder renamed, remade or reached through links that change, by relative and absolute
  paths. Each change was marked as stale at once, and taken up within 3 s.
- A reload and SIGTERM behind 100 slow requests (2 s and 0.3 s), 5,000 SIGHUPs, a 35 s pause in the
  middle of an answer, and a log pipe that's unread or closed.
- 36,000 flights that were shuffled, all at one time or on 3,000 stands, or with 16 limits and 5
  lanes on each stand. The slowest answer took 2.2 s. Only a contrived case was cut off by the limit
  of 10 s: a year's stay among 438,000 flights, with a limit between every two of 300 stands. It got
  no reply and was logged, and the next request was answered.

### For the owner to decide
These go on from the list above, with the same plan, day and ZZ1.

9. **README.md's sample screen takes a late reply for the next request's.** It keeps `id` 1 and never
   reads `reply_to`. Ask about AF12 on 11 from 07:00 to 08:30 while the server is paused for 3 s,
   and ask again after the timeout, as README.md says. Then ask about 10L. The screen gets the spare
   reply, `"fits": true`, though EK29 is in the way there. A reply doesn't name the proposal, so
   nothing looks wrong. README.md should tell screens to use a new `id` for each question, and to
   drop any other `reply_to`.
10. **A flight that borrows a planned name hides that aircraft.** Ask about EK29, as a domestic C,
    on 10R from 08:30 to 09:30 with `now` 08:20. It fits, though the plan's EK29, an F, has been
    parked on 10 since 08:00. Should the reply say which entry the proposal replaced?
11. **One bad flight holds back the whole new plan.** Have KL07 stay on 14 until 10:40, and put LM44
    on stand 99, in one file. ZZ1 goes on fitting on 14 from 10:00 to 11:00, with `stale_plan` true.
    The log says "there's no stand 99", without the flight. A flight with no stand or no departure
    yet (`null`) holds the plan back too.
12. **A plan that changes often makes `stale_plan` routine,** so planners may learn to ignore it.
    With a good new plan every 5 s, 16 to 20% of replies had it. With one every second, 63 to 83%
    did. A reply doesn't tell a plan that's a second old from one that's been broken for hours.
13. **A stand that's in no lane gets no lane checks, and no warning.** Leave 11 out of the west lane,
    and ZZ1 fits on 11 from 06:30 to 07:30, pushing back together with AF12.
14. **`"combines": null` makes a plan invalid,** and the reason names the field. The plan's other
    optional fields, `taxi_in_minutes` and `neighbor_max_size`, take `null`. README.md says that "an
    optional field that's `null` counts as left out", but says so under requests.
15. **A signal during the first read of the plan kills the server,** with nothing logged. That's so
    for SIGHUP as well as SIGTERM. With 36,000 flights, it was seen 20 ms after the start, and not
    at 50 ms.
