# Notes

## Open questions about the spec
None.

## Rules that must always hold
1. An aircraft on a combined stand blocks both of its smaller stands for its whole stay and the
   buffer. I'm never told that a flight fits where another aircraft is standing, or on ground that
   another is still backing out of.
2. I'm told that a flight fits exactly when it passes every check: size, arrival route, overlapping
   stands, neighbors, pushback lanes and taxiing in.
3. Conflicts are the same whichever flight I ask about.
4. Every suggested swap passes all the checks for both flights.
5. A suggested time passes all the checks, and no nearer time in that direction does.
6. I'm never given an answer from an old plan without being told so.
7. No answer ever comes from a plan that names a stand twice in one `combines` list or one lane.
8. A sender without its own token never gets more than a `token_needed` reply, no larger than what
   it sent.
9. A parked aircraft's option suits its stand, is in no other flight's way from `now` on, and is
   never withheld or delayed for a conflict that's over. Every other option passes all the checks.
   No option arrives earlier, stays for less time or departs later than I allowed.
10. No stand that would do is missed: it's listed or counted. No stay that would do there departs
    before its option, or departs with it and arrives sooner.
11. When I give `now`, no suggestion changes a parked aircraft's stand or arrival, or has any other
    aircraft arrive before `now`. `earlier` never needs it to have begun taxiing in before then.
12. I'm never told that a flight fits if it would taxi in along a lane while another flight is
    pushing back into it.
13. A plan without `taxi_in_minutes` gets exactly the replies that the other checks alone give.
14. README.md's sample screen shows only the reply to the question just asked.

## Other rules
- The airport's own system keeps the plan, and a check reserves nothing. Two planners can both be
  told that one stand is free until either's choice reaches the plan's file.
- `earlier` and `later` keep the stay's length. Only an option holds an aircraft on its stand until
  the lane is clear. A shorter turnaround is never suggested.
- A swap is a trade between two flights, and neither's times change. Only an option moves one flight
  to an empty stand.
- By rule 3, `taxi_lane` goes both ways. A flight also doesn't fit if it would push back into a lane
  while another is taxiing in along it.
- An aircraft that waits, in an option, does so clear of the lanes, and taxis in just before its new
  arrival. With `now`, any suggestion but `earlier` may have begun to taxi in before then.
- There's no sign-in and no quota. Anyone who can reach the port can learn the plan, and a screen
  that asks without a pause slows the others.
- An aircraft of any size on a combined stand counts as being on each of its smaller stands, so it
  takes on their lanes and their neighbor limits, in both directions. It doesn't work the other way
  round. Size and arrival routes are each stand's own.
- Two combined stands overlap if they share a smaller one. A smaller stand can't itself be combined.
- A flight may arrive at the very moment that its stand is no longer blocked, and push back at the
  very moment that another pushback ends.
- Two flights on the same or overlapping stands aren't also reported as neighbors. A lane conflict
  is reported as well as any other.
- A plan may already have conflicts. Only those of the proposed flight are reported.
- A swap is suggested only if the other flight is in the way on the stand that the proposed flight
  would get. One that gives the flight its proposed stand is first, and the rest follow the plan's
  order of stands. Of two for one stand, the one that hands over the proposed stand is first.
  Conflicts follow the plan's order of flights.
- The server doesn't look at the clock. So unless a request gives `now`, a suggested time may be in
  the past, and a suggestion may move an aircraft that has already parked.
- Times count to the millisecond, `now` included, and anything finer is dropped. The buffer, the
  pushback and the taxi in may each be from 0 to 1,440 minutes.
- An unknown field in a request or the plan is refused, as is a name that isn't a stand's. The
  reason may suggest a field with a similar name, `now` and `max_delay_minutes` included.
- `max_delay_minutes` is written without a point, so `30.0` gets `bad_request`.
- A request without a valid token is ignored if it's shorter than the `token_needed` reply would be.
  A whole request never is. A byte-order mark counts toward its size.
- The plan's file is read for each answer, each second and on SIGHUP. A reload that keeps failing in
  one way is logged once.
- The server exits with 2 for a bad option or a plan that it can't read at the start, with 1 if it
  can't listen, and with 0 on SIGTERM.
