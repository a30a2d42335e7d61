# Notes

## Rules that must always hold
1. An aircraft on a combined stand blocks both of its smaller stands for its whole stay and the
   buffer.
2. I'm told that a flight fits exactly when it passes every check: size, arrival route, overlapping
   stands, neighbors, pushback lanes and taxiing in. So it never fits where another aircraft is
   standing or still backing out, or if it would taxi in along a lane that another is pushing back
   into.
3. Conflicts are the same whichever flight I ask about.
4. Every suggested swap passes all the checks for both flights.
5. A suggested time passes all the checks, and no nearer time in that direction does.
6. A parked aircraft's option suits its stand, is in no other flight's way from `now` on, and is
   never withheld or delayed for a conflict that's over. Every other option passes all the checks.
   No option arrives earlier, stays for less time or departs later than I allowed.
7. No stand that would do is missed: it's listed or counted. No stay that would do there departs
   before its option, or departs with it and arrives sooner.
8. When I give `now`, no suggestion changes a parked aircraft's stand or arrival, or has any other
   aircraft arrive before `now`. `earlier` never needs it to have begun taxiing in before then.
9. I'm never given an answer from an old plan without being told so.
10. No answer ever comes from a plan that names a stand twice in one `combines` list or one lane.
11. A sender without its own token never gets more than a `token_needed` reply, no larger than what
    it sent.
12. README.md's sample screen shows only the reply to the question just asked.

## Other rules
**Conflicts**
- An aircraft of any size on a combined stand counts as being on each of its smaller stands, so
  their neighbor limits apply to it in both directions. Size and arrival routes are each stand's
  own.
- Two combined stands overlap if they share a smaller one. A smaller stand can't itself be combined.
- A flight may arrive at the very moment that its stand is no longer blocked, and push back at the
  very moment that another pushback ends.
- Two flights on the same or overlapping stands aren't also reported as neighbors. A lane conflict
  is reported as well as any other.
- A plan may already have conflicts. Only those of the proposed flight are reported, and they follow
  the plan's order of flights.

**Suggestions**
- A swap is suggested only if the other flight is in the way on the stand that the proposed flight
  would get. Of two swaps for one stand, the one that hands over the proposed stand is first.
- An aircraft that waits, in an option, does so clear of the lanes, and taxis in just before its new
  arrival.

**Requests and the plan's file**
- Times count to the millisecond, `now` included, and anything finer is dropped.
- The buffer and the pushback may each be from 0 to 1,440 minutes.
- An unknown field in a request or the plan is refused, as is a name that isn't a stand's. The
  reason may suggest a field with a similar name.
- A request with several mistakes gets `bad_request` before `unknown_stand`, and that before
  `unknown_flight`. A plan with several is refused for the first in its stands, `combines` lists,
  limits, lanes and flights, in that order.
- `max_delay_minutes` is written without a point, so `30.0` gets `bad_request`.
- A byte-order mark counts toward the size that a request needs to get a `token_needed` reply.
- The plan's file is read for each answer, each second and on SIGHUP. A reload that keeps failing in
  one way is logged once.
- The server exits with 2 for a bad option or a plan that it can't read at the start, with 1 if it
  can't listen, and with 0 on SIGTERM. But a SIGTERM or a SIGHUP during the first read of the plan
  kills it, with nothing logged.
