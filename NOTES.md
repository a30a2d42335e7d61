# Notes

## Open questions about the spec
1. **Who keeps the current plan?** The spec has only questions, and no way to change the plan. So
   the plan is a file that the airport's own system writes, and a check reserves nothing. Two
   planners can both be told that one stand is free until either's choice reaches that file.
2. **Which times are "nearest"?** The whole stay moves and keeps its length, on the proposed stand.
   A shorter turnaround, or a hold on the stand until the lane is clear, isn't suggested.
3. **What is a swap?** Two flights trade stands, and neither's times change. Moving one flight to
   an empty stand isn't a swap, and isn't suggested.
4. **Does a pushback block arrivals?** The spec speaks of lanes for backing out, so only two
   pushbacks conflict. An aircraft that taxis in along the lane doesn't.
5. **Who may ask?** The spec has no sign-in. Anyone who can reach the port can learn the plan.

## Rules that must always hold
1. An aircraft on a combined stand blocks both of its smaller stands for its whole stay and the
   buffer. I'm never told that a flight fits where another aircraft is standing.
2. I'm told that a flight fits exactly when it passes every check: size, arrival route, overlapping
   stands, neighbors and pushback lanes.
3. Conflicts are the same whichever flight I ask about.
4. Every suggested swap passes all the checks for both flights.
5. A suggested time passes all the checks, and no nearer time in that direction does.
6. I'm never given an answer from an old plan without being told so.
