# Reviews

## 2027-01-08, at 512bfdf
**No bug found.**

### What was tried
All of it went through the built server, over UDP.
- 50,000 requests on 2,000 random airports, against a separate minute-by-minute model. They mixed
  combined stands that share parts, limits, lanes, taxiing, swaps, searches and `now`. Every reply
  matched whole, in order too.
- The ends of a taxi in to the millisecond, time zones, a leap second, the years 0000 and 9999, the
  largest ids, escaped and repeated fields, byte-order marks, deep nesting and the largest datagram.
- A token from another address, one from before a restart, and 20 screens at once while the plan
  changed. Each new plan was taken up within 4 s.
- A plan's file that was cut short, empty, doubled, missing, a folder, a link or rewritten in place,
  and plans with bad, missing or repeated fields. No old plan was taken for the current one.
- 300 stands and 36,000 flights. The slowest answer took 0.6 s, and 150 reloads left the server at
  52 MB. With 438,000 flights the slowest took 3.6 s. An ordinary answer with suggestions took 20 ms
  at the month's start, but 30 to 150 ms in its middle, where README.md says 10 to 40.

### For the owner to decide
Each follows README.md or NOTES.md, but could hurt a planner. They use the example plan, with times
in UTC on 2027-01-07. ZZ1 is a new flight of size C, with `passport_control`.

1. **A swap can send a flight to a stand where an aircraft has parked.** Ask about KL07 on 10L from
   06:00 to 07:40, with `now` 06:15. The swap sends AF12 to 14, where the plan has had KL07 since
   06:00. The server takes KL07 to be on 10L already, even if the planner was only trying that
   stand. Should the reply warn that the plan has it parked elsewhere?
2. **A conflict that's over hides a hold that would help** (NOTES.md's open question). With
   `taxi_in_minutes` 3, ask about ZZ1 on 11 from 07:33 to 10:02, with `now` 09:50 and
   `max_delay_minutes` 60. It gets no option, because of a `taxi_lane` from over two hours ago.
   Without `taxi_in_minutes`, it's offered a hold until 10:05, which clears EK29's pushback.
3. **A limit or a lane that names only a combined stand misses its halves.** Add a limit by which an
   E on 11 closes 10, and list only 10 and 11 in the west lane. From 12:30 to 14:00, ZZ1 on 10 has
   `neighbor` and `pushback_lane` with BA85, but on 10R it fits. Should such a plan get a warning?
4. **A check reserves nothing.** ZZ1, and a ZZ2 just like it, are both told that they fit on 14 from
   10:00 to 11:00.
5. **A buffer that's shorter than the pushback frees the stand during it.** With `buffer_minutes` 0,
   ZZ1 fits on 10L from 07:31 to 07:50, though AF12 is backing out of 10L until 07:35. With
   `taxi_in_minutes` 3 as well, it still fits from 07:30.
6. **`now` doesn't limit taxiing or departures.** With `taxi_in_minutes` 3 and `now` 07:30, ZZ1 on 11
   from 07:33 to 08:33 gets `earlier` 07:30, for which it had to enter the lane at 07:27. With `now`
   11:00 and `max_delay_minutes` 120, ZZ1 on 11 from 09:00 to 10:02 is offered a hold until 10:05.
7. **The server doesn't recover from a named pipe in the plan's place.** NOTES.md says that the file
   can't be one. Rename a pipe over the plan, send a request, and rename a good plan back. The next
   request had no reply in 90 s, and nothing was logged. If no request met the pipe, the server does
   answer, but it was still stale after 45 s and a SIGHUP.
8. **Anyone who can reach the port can read the plan,** since any address is given a token.
