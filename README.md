# Aircraft stand fit check

When a flight runs late, it may no longer be able to use its parking stand, and the airport's gate
planner has to find another stand or time quickly. An empty stand isn't always enough. It may be too
small, too close to a neighbor's wings or cut off from passport control, or another aircraft may
need the same lane to back out.

This program is a UDP server that checks a planner's proposal against the airport's current plan. It
says whether the flight fits. If it doesn't, the server gives the conflicts, the nearest times that
would work, and any swap of stands with one other flight that would help. It can also search every
stand for where the flight could go.

## Try it
Build the server, and start it on the [example plan](example/plan.json):

    stet build
    tmp/main --listen 127.0.0.1:9000 --plan example/plan.json

In that plan, flight AF12 has stand 10L from 06:30 to 07:30. The sample below stands in for a
planner's screen, and asks whether AF12 could have it from 07:00 to 08:30 instead. It asks twice,
because the server's first reply only holds a *token*. Sending that back shows that the screen's
address isn't forged.

Save the sample as tmp/screen.py, and run `python3 tmp/screen.py` in another terminal.

```python
import json, secrets, socket, time

screen = socket.socket(type=socket.SOCK_DGRAM)

def send(request):
    question = {**request, "id": secrets.randbits(53)}
    screen.sendto(json.dumps(question).encode(), ("127.0.0.1", 9000))
    deadline = time.monotonic() + 2
    while (seconds_left := deadline - time.monotonic()) > 0:
        screen.settimeout(seconds_left)
        reply = json.loads(screen.recv(65535))
        if reply["reply_to"] == question["id"]:
            return reply
    raise TimeoutError

request = {"flight": "AF12", "stand": "10L",
           "arrival": "2027-01-07T07:00:00Z", "departure": "2027-01-07T08:30:00Z"}
request["token"] = send(request)["token"]
print(json.dumps(send(request)))
```

It prints this reply on one line, with a different `reply_to` each time:

```json
{"reply_to": 4815162342108815, "stale_plan": false, "fits": false,
 "conflicts": [{"rule": "overlapping_stand", "flight": "EK29", "stand": "10",
                "arrival": "2027-01-07T08:00:00Z", "departure": "2027-01-07T10:00:00Z"}],
 "earlier": {"arrival": "2027-01-07T06:15:00Z", "departure": "2027-01-07T07:45:00Z"},
 "later": {"arrival": "2027-01-07T10:15:00Z", "departure": "2027-01-07T11:45:00Z"},
 "swaps": [{"stand": "14", "other_flight": "KL07", "other_stand": "10L"}]}
```

AF12 doesn't fit, because EK29 arrives at 08:00 on stand 10, which takes up both 10L and 10R. It
would fit if it arrived at 06:15 or 10:15, or if it took stand 14 and KL07 moved to 10L.

### What every screen must do
A reply may come late, twice or out of order, and only its `reply_to` says which question it
answers. So that it never shows a blocked stand as free, **every screen must** do as the sample
does:
- Give each question a new `id`. Don't reuse one even after a restart, as a counter from 1 would.
- Show only the reply whose `reply_to` is the `id` of the question just asked. Drop any other, and
  go on waiting.

If no reply comes, ask again. If a reply has `stale_plan` set, **show that to the planner,** since
the plan that it came from is out of date.

## What's checked
A few terms come first:
- A **combined stand** is made of smaller ones, as 10 is made of 10L and 10R. An aircraft on it
  blocks them all, and an aircraft on any of them blocks the combined stand.
- **Pushback** is the time after its departure in which an aircraft is backed out of its stand, into
  a lane that other stands may share.
- The **buffer** is the spare time that's kept after each departure. A flight blocks its stand, and
  limits its neighbors, from its arrival until both the buffer and its pushback have ended.

A flight fits if it breaks none of these rules:

| Rule | When it's broken |
|-|-|
| `too_large` | The aircraft is larger than the stand allows. |
| `no_arrival_route` | The stand lacks the route that the arriving passengers need, such as to passport control. |
| `same_stand` | Another flight blocks the stand at the same time. |
| `overlapping_stand` | Another flight blocks a stand that shares ground with this one, at the same time. |
| `neighbor` | One aircraft's wings leave too little room for the other, by one of the plan's limits. |
| `pushback_lane` | Two flights push back into one lane at once. |
| [`taxi_lane`](#taxiing-in) | One flight taxis in along a lane while another pushes back into it. |

A check changes nothing and **reserves nothing.** The airport's own system keeps the plan, so two
planners can both be told that a stand is free until either's choice reaches the plan's file.

## Requests and replies
A request is one JSON object in one datagram, and so is its reply. There's no sign-in and no quota,
so **listen only on the planners' own network.** Anyone who can reach the port can learn the plan,
and a screen that asks without a pause slows the others.

| In a request | |
|-|-|
| `id` | A signed 64-bit integer, which comes back as `reply_to`. |
| `token` | From a `token_needed` reply. It shows that the sender's address isn't forged, and lasts until the server restarts. A value that isn't text counts as no token. |
| `flight`, `stand` | The proposal. It takes the place of that flight's entry in the plan, **even if that flight has parked**. So a request that borrows a planned flight's name hides that aircraft. |
| `arrival`, `departure` | RFC 3339 times, in any zone. Replies use UTC. |
| `size`, `arrival_route` | Needed for a flight that isn't in the plan. Otherwise they override the plan's. |
| `max_delay_minutes` | Optional. A whole number from 0 to 1440, which asks for a [search](#searching-every-stand). |
| `now` | Optional. A time, written like `arrival`. Suggestions that it's [too late](#starting-from-now) for are left out. |

An optional field that's `null` counts as left out.

| In a reply | |
|-|-|
| `fits` | True if the flight has no conflicts. |
| `conflicts` | Each names the `rule` that's broken. One with another flight also gives that flight, its stand and its times. |
| `earlier`, `later` | The nearest workable stays of the same length on the proposed stand. They're left out if the flight fits, or if no time would do. |
| `swaps` | The flight goes to `stand`, and `other_flight` goes to `other_stand`, which is either the proposed stand or the one that the flight had in the plan. If either would do, both are listed. Neither flight's times change. A swap that gives the flight its proposed stand is first, and the rest follow the plan's order of stands. |
| `options` | What a search found, whether or not the flight fits. It's given even if it's empty, but only for a search. |
| `conflicts_left_out`, `swaps_left_out`, `options_left_out` | Counts, given only if there were over 200 conflicts, 100 swaps or 20 options. |
| `stale_plan` | True if the plan's file has changed, and this reply is still from the old plan. It doesn't say how old that is. |
| `error` | In place of an answer: `token_needed` with a `token`, or `bad_request`, `unknown_flight` or `unknown_stand` with a `detail`. |

One byte-order mark at the very start of a datagram is skipped. These datagrams get no reply:
- one that isn't one JSON object in UTF-8
- one without a usable `id`
- one that gives `id` or `token` twice
- one without its sender's token that's smaller than the `token_needed` reply would be. A whole
  request never is.

## Searching every stand
Add these lines to the sample to ask where AF12 could go, if it may leave up to 55 minutes later
still:

```python
request["max_delay_minutes"] = 55
print(json.dumps(send(request)["options"]))
```
```json
[{"stand": "11", "arrival": "2027-01-07T07:00:00Z", "departure": "2027-01-07T08:30:00Z"},
 {"stand": "14", "arrival": "2027-01-07T07:55:00Z", "departure": "2027-01-07T09:25:00Z"}]
```

Each stand that would do gives one *option*. Here, AF12 could have stand 11 at once, or wait until
07:55 for stand 14. A stay on a stand will do if:
- It passes every check, with no other flight moved. A parked aircraft's stay may have conflicts
  that are [over](#starting-from-now).
- It arrives no earlier than requested. The aircraft may wait for the stand or its lanes.
- It lasts at least as long as requested. The aircraft may be held on the stand until its lane is
  clear. The hold is part of the stay, and the buffer follows it.
- It departs at most `max_delay_minutes` after the requested departure.

A stand's one option is the stay that departs earliest and, of those, arrives earliest. The proposed
stand's option is first, if it has one. The rest go by earliest departure, then earliest arrival,
then smallest `max_size`, and then the plan's order of stands.

## Starting from now
The server never looks at its own clock. If a request gives `now`, a flight has parked if its
arrival is before then. One that arrives exactly at `now` hasn't. For the flight that's asked about,
the request's arrival counts, and it's taken to be on the proposed stand. For the others, the plan's
arrival counts. **This is all that the server knows of where aircraft are.**

- No swap moves a flight that has parked. But since the flight that's asked about is taken to be on
  the proposed stand, a swap may give away the stand where the plan has it parked.
- `earlier` is left out if it would arrive before `now` plus the plan's `taxi_in_minutes`, on any
  stand. Any other suggestion may need the aircraft to have begun taxiing in before `now`.
- If the flight that's asked about has parked, `earlier` and `later` are both left out. Its only
  option, if any, is on the proposed stand with the requested arrival. It may still be held, and the
  option may depart before `now`.

A conflict between two flights is over if they aren't in each other's way at `now`, or at any
instant after it. A parked aircraft's option disregards such conflicts, of whatever kind, and passes
every other check, size and route included. `fits`, `conflicts`, swaps and the options of an
aircraft that hasn't parked still count them. So a parked flight that doesn't fit may get its
requested stay as its option.

## The plan
[example/plan.json](example/plan.json) shows the format. To update the plan, rename a new file over
it, and the server takes that up within a few seconds. If the new file is invalid, the server logs
why and answers from the last good one, with `stale_plan` set. One bad flight is enough to make it
invalid. **The plan has to be an ordinary file.** A named pipe in its place can stop the server from
answering until it's restarted.

| Field | |
|-|-|
| `buffer_minutes` | The length of the buffer, from a flight's departure. |
| `pushback_minutes` | The length of a pushback, from the departure too. The flight holds its stand, and any lanes that the stand has. |
| `taxi_in_minutes` | Optional. How long a flight [taxis in](#taxiing-in) along those lanes, ending at its arrival. A whole number from 0 to 1440, which counts as 0 if it's left out or `null`. |
| `stands` | `max_size` is an ICAO letter from `A` to `F`. `arrival_routes` lists `domestic`, `passport_control`, both or neither. A combined stand lists its smaller ones in `combines`. |
| `neighbor_limits` | While `stand` has an aircraft of `from_size` or larger, `neighbor` takes nothing over `neighbor_max_size`. Leave that out to close the neighbor. |
| `pushback_lanes` | The stands that back into each lane, and are reached along it. |
| `flights` | Each has its own `name`, so add the date to a daily one, as in `BA85/07JAN`. Its `arrival_route` may also be `no_passengers`, which suits any stand. |

An optional field that's `null` counts as left out, here too.

A name is 1 to 32 letters, digits or any of `- _ . / :`, and case matters.

**Name the smaller stands in limits and lanes.** One that names only a combined stand doesn't reach
its smaller stands, since one of them may really be clear. If a limit closes only 10, a flight still
fits on 10R, and a lane that lists only 10 isn't checked for 10L or 10R. One that names a smaller
stand does reach the combined stand.

**A stand that's in no lane gets no lane checks,** and no warning. A flight there never has
`pushback_lane` or `taxi_lane`.

A plan is invalid if one `combines` list, or one lane's `stands`, names a stand more than once. The
reason names the combined stand or the lane, and the repeated stand. A list may have one stand or
none, and a stand may be in several lanes and in several combined stands.

## Taxiing in
Two flights have a `taxi_lane` conflict if, at any instant, one is taxiing in along a lane that the
other is pushing back into. It's reported whichever of the two is asked about, after any other
conflicts between them. With `"taxi_in_minutes": 3` in the example plan, AF12's pushback from 07:30
to 07:35 lets a flight arrive on 11 at 07:30 or at 07:38, but not in between.

- Two flights may taxi in together, one behind the other.
- If `taxi_in_minutes` or `pushback_minutes` is 0, there's no such conflict.
- A flight that's taxiing in doesn't yet block its stand or limit its neighbors, and hasn't parked.

## What's proved and what's tested
These two commands run the proofs and the tests. The tests need Python 3.10 or later.

    stet prove --thorough
    stet test --thorough --scripts

### Proved
These hold for every plan and request. They cover only what the plan says, so they know nothing of
another planner's choice, or of a limit or a lane that the plan doesn't give a stand.

- **Nothing wrongly fits.** A flight that fits breaks none of [the seven rules](#whats-checked), at
  any instant.
- **Nothing is wrongly refused.** Each conflict is a rule that really would be broken.
- **Conflicts are mutual.** If one planned flight has a conflict with another, the other has the
  same conflict with it.
- **Suggestions work.** Each time and option passes every check, and so do both flights after a
  swap. The one exception is that a parked aircraft's option disregards conflicts that are over.
- **Suggestions keep to their limits,** both those of [a search](#searching-every-stand) and those
  of [`now`](#starting-from-now).
- **Nothing better is missed,** within those limits. A flight that doesn't fit gets the nearest
  `earlier` and `later` that work, and every swap of the kinds above that works, with a flight that
  would be in its way. A search finds each stand's soonest stay. Swaps and options are in the orders
  given above.
- **The right things are checked and reported.** An accepted plan is just what its file says, and
  names no stand twice in one `combines` list or lane. The flight that's checked is the one that the
  request describes. A well-formed request is refused only for times that are out of order, an
  unknown stand, or a new flight without its size and route. A reply has its request's `id`, and an
  answer lists or counts exactly what was found.
- **An old plan is always marked.** In an answer or a refusal, `stale_plan` is false exactly when
  the file, read for that request, has the very bytes that the plan came from.
- **A sender without its token gets no answer.** At most, it gets a `token_needed` reply that's no
  larger than its request. Any request gets one datagram at most, and only its sender does.
- **The server's own code never overflows or reads out of range.**

The proofs begin with what the JSON library decodes, and end with the bytes that are handed to the
socket. They rely on Stet's libraries and on the operating system, and they take the table of
wingspans as given. The limits on names, times and minutes are checked at run time, as a plan or a
request is read. Nothing proves that a token is hard to guess, or limits the time or memory that a
request takes.

### Only tested
- A valid plan is accepted, and one that makes no sense is refused with the right reason. That
  includes a lane or a limit that misspells a stand, which would otherwise turn that check off.
- Datagrams are received, the right ones count as requests, and their `id` and `token` are read
  correctly. A byte-order mark changes no answer or refusal.
- The JSON's fields have the names above, and `null` counts as left out. A bad `now` or
  `max_delay_minutes` is refused, and each refused request gets the right error.
- A reply's conflicts are in order, and none is listed twice. Replies are compared with a
  minute-by-minute model in 15,000 trials on random airports.
- The largest reply fits in a datagram, and a whole request is long enough to get a token.
- A new plan is taken up within a few seconds, a restart ends the old tokens, and the server exits
  with the right codes.
- The sample screen shows only the reply to the question just asked. test/screen.py runs it straight
  from this page.

## Speed
These times were measured on one machine, with a month's plan of 300 stands and 36,000 flights. They
vary with the part of the month that's asked about, and with the order of the plan's flights.

| Request | Three stands to a lane | All stands in one lane |
|-|-|-|
| A flight that fits | about 3 ms | about 3 ms |
| One that doesn't, with its times and swaps | 10 to 170 ms | 10 to 220 ms |
| The same, with a search of 1440 minutes | 20 to 200 ms | 90 to 450 ms |
| A stay of the whole month, with or without a search | up to 300 ms | up to 450 ms |

Requests are worked out one at a time. test/run.stet prints a few such times, but sets no close
limit on them.
