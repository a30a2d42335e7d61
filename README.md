# Aircraft stand fit check

A UDP server that says whether a flight can use a parking stand. It checks the current plan for
aircraft size, overlapping stands, limits on neighbors, shared pushback lanes and the route to
passport control. It answers with the conflicts, the nearest workable times, and the single swaps
that would help. It can also search every stand for where the flight could go. A check changes
nothing and reserves nothing.

    stet build
    tmp/main --listen 127.0.0.1:9000 --plan example/plan.json

There's no sign-in and no quota, so listen only on the planners' own network.

## Asking
A request is one JSON object in one datagram, and so is its reply. If no reply comes, ask again.

A reply may come late, twice or out of order, and only its `reply_to` says which question it
answers. So that it never shows a blocked stand as free, **every screen must**:
- Give each question a new `id`. Don't reuse one even after a restart, as a counter from 1 would.
- Show only the reply whose `reply_to` is the `id` of the question just asked. Drop any other, and
  go on waiting.

This screen asks what happens if AF12 leaves an hour late:

```python
import json, secrets, socket, time

screen = socket.socket(type=socket.SOCK_DGRAM)

def send(request):
    question = {**request, "id": secrets.randbits(53)}
    screen.sendto(json.dumps(question).encode(), ("127.0.0.1", 9000))
    deadline = time.monotonic() + 2
    while (seconds_left := deadline - time.monotonic()) > 0:
        screen.settimeout(seconds_left)
        reply = json.loads(screen.recv(65535))
        if reply["reply_to"] == question["id"]:
            return reply
    raise TimeoutError

request = {"flight": "AF12", "stand": "10L",
           "arrival": "2027-01-07T07:00:00Z", "departure": "2027-01-07T08:30:00Z"}
request["token"] = send(request)["token"]
print(json.dumps(send(request)))
```
```json
{"reply_to": 4815162342108815, "stale_plan": false, "fits": false,
 "conflicts": [{"rule": "overlapping_stand", "flight": "EK29", "stand": "10",
                "arrival": "2027-01-07T08:00:00Z", "departure": "2027-01-07T10:00:00Z"}],
 "earlier": {"arrival": "2027-01-07T06:15:00Z", "departure": "2027-01-07T07:45:00Z"},
 "later": {"arrival": "2027-01-07T10:15:00Z", "departure": "2027-01-07T11:45:00Z"},
 "swaps": [{"stand": "14", "other_flight": "KL07", "other_stand": "10L"}]}
```

| In a request | |
|-|-|
| `id` | A signed 64-bit integer, which comes back as `reply_to`. |
| `token` | From a `token_needed` reply. It shows that the sender's address isn't forged, and lasts until the server restarts. A value that isn't text counts as no token. |
| `flight`, `stand` | The proposal. It takes the place of that flight's entry in the plan, **even if that flight has parked**. So a request that borrows a planned flight's name hides that aircraft. |
| `arrival`, `departure` | RFC 3339 times, in any zone. Replies use UTC. |
| `size`, `arrival_route` | Needed for a flight that isn't in the plan. Otherwise they override the plan's. |
| `max_delay_minutes` | Optional. A whole number from 0 to 1440, which asks for a [search](#searching-every-stand). |
| `now` | Optional. A time, written like `arrival`. Suggestions that it's [too late](#starting-from-now) for are left out. |

An optional field that's `null` counts as left out.

| In a reply | |
|-|-|
| `conflicts` | Each `rule` is `too_large`, `no_arrival_route`, `same_stand`, `overlapping_stand`, `neighbor`, `pushback_lane` or [`taxi_lane`](#taxiing-in). The last five name the other flight. |
| `earlier`, `later` | The nearest workable stays of the same length on the proposed stand. They're left out if the flight fits, or if no time would do. |
| `swaps` | The flight goes to `stand`, and `other_flight` goes to `other_stand`, which is either the proposed stand or the one that the flight had in the plan. If either would do, both are listed. |
| `options` | What a search found, whether or not the flight fits. It's given even if it's empty, but only for a search. |
| `conflicts_left_out`, `swaps_left_out`, `options_left_out` | Counts, given only if there were over 200 conflicts, 100 swaps or 20 options. |
| `stale_plan` | True if the plan's file has changed, and this reply is still from the old plan. **Show it to the planner.** |
| `error` | In place of an answer: `token_needed` with a `token`, or `bad_request`, `unknown_flight` or `unknown_stand` with a `detail`. |

One byte-order mark at the very start of a datagram is skipped. These datagrams get no reply:
- one that isn't one JSON object in UTF-8
- one without a usable `id`
- one that gives `id` or `token` twice
- one without its sender's token that's smaller than the `token_needed` reply would be. A whole
  request never is.

## Searching every stand
This asks where AF12 could go, if it may leave up to 55 minutes later still:

```python
request["max_delay_minutes"] = 55
print(json.dumps(send(request)["options"]))
```
```json
[{"stand": "11", "arrival": "2027-01-07T07:00:00Z", "departure": "2027-01-07T08:30:00Z"},
 {"stand": "14", "arrival": "2027-01-07T07:55:00Z", "departure": "2027-01-07T09:25:00Z"}]
```

A stay on a stand will do if:
- It passes every check, with no other flight moved. A parked aircraft's stay may have conflicts
  that are [over](#starting-from-now).
- It arrives no earlier than requested. The aircraft may wait for the stand or its lanes.
- It lasts at least as long as requested. The aircraft may be held on the stand until its lane is
  clear. The hold is part of the stay, and the buffer follows it.
- It departs at most `max_delay_minutes` after the requested departure.

A stand's one option is the stay that departs earliest and, of those, arrives earliest. The proposed
stand's option is first, if it has one. The rest go by earliest departure, then earliest arrival,
then smallest `max_size`, and then the plan's order of stands.

## Starting from now
The server never looks at its own clock. If a request gives `now`, a flight has parked if its
arrival is before then. One that arrives exactly at `now` hasn't. For the flight that's asked about,
the request's arrival counts, and it's taken to be on the proposed stand. For the others, the plan's
arrival counts. **This is all that the server knows of where aircraft are.**

- No swap moves a flight that has parked.
- `earlier` is left out if it would arrive before `now` plus `taxi_in_minutes`, on any stand.
- If the flight that's asked about has parked, `earlier` and `later` are both left out. Its only
  option, if any, is on the proposed stand with the requested arrival. It may still be held.

A conflict between two flights is over if they aren't in each other's way at `now`, or at any
instant after it. A parked aircraft's option disregards such conflicts, of whatever kind, and passes
every other check, size and route included. `fits`, `conflicts`, swaps and the options of an
aircraft that hasn't parked still count them. So a parked flight that doesn't fit may get its
requested stay as its option.

## The plan
[example/plan.json](example/plan.json) shows the format. To update the plan, rename a new file over
it, and the server takes that up within a few seconds. If the new file is invalid, the server logs
why and answers from the last good one, with `stale_plan` set. **The plan has to be an ordinary
file.** A named pipe in its place can stop the server from answering until it's restarted.

| Field | |
|-|-|
| `buffer_minutes` | How long a flight still blocks its stand, and limits its neighbors, after it departs. If `pushback_minutes` is longer, that counts instead, on any stand. |
| `pushback_minutes` | How long it holds its stand's lanes, from its departure. |
| `taxi_in_minutes` | Optional. How long it [taxis in](#taxiing-in) along those lanes, ending at its arrival. A whole number from 0 to 1440, which counts as 0 if it's left out or `null`. |
| `stands` | `max_size` is an ICAO letter from `A` to `F`. `arrival_routes` lists `domestic`, `passport_control`, both or neither. A combined stand lists its smaller ones in `combines`. |
| `neighbor_limits` | While `stand` has an aircraft of `from_size` or larger, `neighbor` takes nothing over `neighbor_max_size`. Leave that out to close the neighbor. |
| `pushback_lanes` | The stands that back into each lane, and are reached along it. |
| `flights` | Each has its own `name`, so add the date to a daily one, as in `BA85/07JAN`. Its `arrival_route` may also be `no_passengers`, which suits any stand. |

An optional field that's `null` counts as left out, here too.

A name is 1 to 32 letters, digits or any of `- _ . / :`, and case matters.

**Name the smaller stands in limits and lanes.** One that names only a combined stand doesn't reach
its smaller stands, since one of them may really be clear. If a limit closes only 10, a flight still
fits on 10R, and a lane that lists only 10 isn't checked for 10L or 10R. One that names a smaller
stand does reach the combined stand.

**A stand that's in no lane gets no lane checks,** and no warning. A flight there never has
`pushback_lane` or `taxi_lane`.

A plan is invalid if one `combines` list, or one lane's `stands`, names a stand more than once. The
reason names the combined stand or the lane, and the repeated stand. A list may have one stand or
none, and a stand may be in several lanes and in several combined stands.

## Taxiing in
Two flights have a `taxi_lane` conflict if, at any instant, one is taxiing in along a lane that the
other is pushing back into. It's reported whichever of the two is asked about, after any other
conflicts between them. With `"taxi_in_minutes": 3` in the example plan, AF12's pushback from 07:30
to 07:35 lets a flight arrive on 11 at 07:30 or at 07:38, but not in between.

- Two flights may taxi in together, one behind the other.
- If `taxi_in_minutes` or `pushback_minutes` is 0, there's no such conflict.
- A flight that's taxiing in doesn't yet block its stand or limit its neighbors, and hasn't parked.

## What's proved
These hold for every plan and request. They cover only what the plan says, so another planner's
choice doesn't count until it's in the plan. A limit or a lane that names only a combined stand
isn't checked for its smaller stands.

**The checks**
- A flight that fits never needs a stand that another is blocking. An aircraft on a combined stand
  blocks each of its smaller stands for the whole stay and the buffer.
- A flight that fits is never on ground that another is still backing out of, and has backed out
  before another arrives there, however short the buffer is.
- A flight that fits isn't too large, has its passengers' route, breaks no limit between neighbors,
  and never backs into a lane while another flight does.
- A flight that fits never taxis in along a lane while another is pushing back into it, or pushes
  back into one while another is taxiing in. If `taxi_in_minutes` or `pushback_minutes` is 0,
  there's no `taxi_lane`.
- Nothing is wrongly refused. Each conflict is a stand that really is too small or lacks the route,
  or a flight that at some instant would need the same ground or lane, or break a limit.
- If one planned flight has a conflict with another, the other has the same conflict with it. (A
  reply lists only the first 200.)

**The suggestions**
- Once a suggested swap is made, both flights pass every check. A swap changes only their stands.
- For a flight that doesn't fit, every swap with a flight that would be in its way is found, if both
  would then pass and `now` allows it. The flight gets the proposed stand or the other's. The other
  gets the proposed stand, or the one that the first had in the plan.
- A swap that gives the flight its proposed stand is first, and the rest follow the plan's order of
  stands. (A reply lists only the first 100.)
- `earlier` and `later` pass every check. For a flight that doesn't fit, each is the nearest such
  stay of the same length on the proposed stand, and is found if there's one that `now` allows.
- A parked aircraft's option passes the checks of size and route, and is in no other flight's way at
  any instant from `now` on. It's never withheld or delayed for a conflict that's over. Every other
  option passes every check.
- No option arrives earlier or stays for less time than requested, or departs later than the search
  allows.
- A stand has exactly one option if a stay would do there and `now` allows it. No such stay departs
  before the option, or departs with it and arrives sooner. The options are in the order given
  above. (A reply lists the first 20, and counts the rest.)
- With `now`, no swap, time or option changes a parked aircraft's stand or arrival, or has any other
  aircraft arrive before `now`. `earlier` never begins to taxi in before `now`. Other suggestions
  may, and a parked aircraft's may also depart before `now`.
  The flight that's asked about is taken to park where and when the request says, so a swap may give
  away the stand where the plan has it parked.

**From the file and the request to the reply**
- A plan that's accepted has just the stands, flights, lanes, limits and minutes that its file does.
  A combined stand also has the lanes and limits of its parts.
- No answer comes from a plan that names a stand twice in one `combines` list or one lane.
- The flight that's checked is the one that the request describes, with the request's `now` and
  `max_delay_minutes`. A well-formed request is refused only for times that are out of order, an
  unknown stand, or a new flight without its size and route.
- A reply's JSON has the very conflicts, times, swaps and options that were found, with a count of
  any that it leaves out. Every search gets `options`, and nothing else does.
- In an answer or a refusal, `stale_plan` is false exactly when the file, read for that request,
  has the very bytes that the reply's plan came from.
- A request gets at most one datagram back, and only its sender does. It's a `token_needed` reply,
  or nothing, unless the request has the token for that address.
- A `token_needed` reply is never larger than its request. It holds the sender's token, and nothing
  else of the server's key or the plan.
- Every reply has the `id` that was read from its request.
- The server's own code never overflows or reads out of range.

**Where the proofs stop.** They begin with what the JSON library decodes, and end with the bytes
that are handed to the socket. Receiving a datagram, and reading its `id` and `token`, are only
tested. So is refusing a plan whose lane or limit misspells a stand, which would otherwise turn that
check off. The proofs rely on Stet's libraries and on the operating system, and they take the table
of wingspans as given. Nothing proves that a token is hard to guess, or limits the time or memory
that a request takes.

## What's only tested
- That a valid plan is accepted and one that makes no sense is refused, the names of the JSON's
  fields, and which error a refused request gets.
- Which datagrams count as requests, that their `id` and `token` are read correctly, and that a
  byte-order mark changes no answer or refusal.
- Which values of `now` and `max_delay_minutes` are refused, and that `null` counts as left out, in
  a request or the plan.
- That the sample screen shows only the reply to the question just asked. test/screen.py runs it.
- The order of a reply's conflicts, and that none is listed twice. Replies are compared with a
  minute-by-minute model on 15,000 random airports.
- That the largest reply fits in a datagram, and that a whole request is long enough to get a token.
- That a new plan is taken up within a few seconds, that a restart ends the old tokens, and the exit
  codes.
- Speed. With 300 stands and 36,000 flights, an answer with suggestions takes 10 to 40 ms, and up
  to half a second if the stay lasts a month. A search of 1440 minutes adds up to 30 ms, or up to
  350 ms if all the stands share one lane. Requests are worked out one at a time. test/run.stet
  prints such times, but sets no close limit on them.

The limits on names, times and minutes are checked at run time, as a plan or a request is read.
