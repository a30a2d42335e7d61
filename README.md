# Aircraft stand fit check

A UDP server that says whether a flight can use a parking stand. It checks the current plan for
aircraft size, overlapping stands, limits on neighbors, shared pushback lanes and the route to
passport control. It answers with the conflicts, the nearest workable times, and the single swaps
that would help. A check changes nothing and reserves nothing.

    stet build
    tmp/main --listen 127.0.0.1:9000 --plan example/plan.json

There's no sign-in, so listen only where the planners' screens are.

## Asking
A request is one JSON object in one datagram, and so is its reply. If no reply comes, ask again.
This asks what happens if AF12 leaves an hour late:

```python
import json, socket

screen = socket.socket(type=socket.SOCK_DGRAM)
screen.settimeout(2)

def send(request):
    screen.sendto(json.dumps(request).encode(), ("127.0.0.1", 9000))
    return json.loads(screen.recv(65535))

request = {"id": 1, "flight": "AF12", "stand": "10L",
           "arrival": "2027-01-07T07:00:00Z", "departure": "2027-01-07T08:30:00Z"}
request["token"] = send(request)["token"]
print(json.dumps(send(request)))
```
```json
{"reply_to": 1, "stale_plan": false, "fits": false,
 "conflicts": [{"rule": "overlapping_stand", "flight": "EK29", "stand": "10",
                "arrival": "2027-01-07T08:00:00Z", "departure": "2027-01-07T10:00:00Z"}],
 "earlier": {"arrival": "2027-01-07T06:15:00Z", "departure": "2027-01-07T07:45:00Z"},
 "later": {"arrival": "2027-01-07T10:15:00Z", "departure": "2027-01-07T11:45:00Z"},
 "swaps": [{"stand": "14", "other_flight": "KL07", "other_stand": "10L"}]}
```

| In a request | |
|-|-|
| `id` | Any integer, which comes back as `reply_to`. A datagram without one is ignored. |
| `token` | From a `token_needed` reply. It shows that the sender's address isn't forged, and lasts until the server restarts. |
| `flight`, `stand` | The proposal. It takes the place of that flight's entry in the plan. |
| `arrival`, `departure` | RFC 3339 times, in any zone. Replies use UTC. |
| `size`, `arrival_route` | Needed for a flight that isn't in the plan. Otherwise they override the plan's. |

| In a reply | |
|-|-|
| `conflicts` | Each `rule` is `too_large`, `no_arrival_route`, `same_stand`, `overlapping_stand`, `neighbor` or `pushback_lane`. The last four name the other flight. |
| `earlier`, `later` | The nearest workable stays of the same length on the proposed stand. They're left out if the flight fits, or if no time would do. |
| `swaps` | The flight goes to `stand`, and `other_flight` goes to `other_stand`, which is either the proposed stand or the one that the flight had in the plan. |
| `conflicts_left_out`, `swaps_left_out` | Counts, given only if there were over 200 conflicts or 100 swaps. |
| `stale_plan` | True if the plan's file has changed, and this reply is still from the old plan. **Show it to the planner.** |
| `error` | In place of an answer: `token_needed` with a `token`, or `bad_request`, `unknown_flight` or `unknown_stand` with a `detail`. |

## The plan
[example/plan.json](example/plan.json) shows the format. To update the plan, rename a new file over
it, and the server takes that up within a few seconds. If the new file is invalid, the server logs
why and answers from the last good one, with `stale_plan` set.

| Field | |
|-|-|
| `buffer_minutes` | How long a flight still blocks its stand, and limits its neighbors, after it departs. |
| `pushback_minutes` | How long it holds its stand's lanes, from its departure. |
| `stands` | `max_size` is an ICAO letter from `A` to `F`. `arrival_routes` lists `domestic`, `passport_control`, both or neither. A combined stand lists its smaller ones in `combines`. |
| `neighbor_limits` | While `stand` has an aircraft of `from_size` or larger, `neighbor` takes nothing over `neighbor_max_size`. Leave that out to close the neighbor. |
| `pushback_lanes` | The stands that back into each lane. |
| `flights` | Each has its own `name`, so add the date to a daily one, as in `BA85/07JAN`. Its `arrival_route` may also be `no_passengers`, which suits any stand. |

A name is 1 to 32 letters, digits or any of `- _ . / :`, and case matters.

## What's proved
These hold for every plan and proposal, once they've been read.
- A flight that fits never needs a stand that another is blocking. An aircraft on a combined stand
  blocks each of its smaller stands for the whole stay and the buffer.
- A flight that fits isn't too large, can reach passport control if it has to, breaks no limit
  between neighbors, and never backs into a lane while another flight does.
- If one planned flight has a conflict with another, the other has the same conflict with it. (A
  reply lists only the first 200.)
- Once a suggested swap is made, both flights pass every check. A swap changes only their stands.
- A suggested time passes every check, and no nearer one in that direction does. For a flight that
  doesn't fit, a time is found whenever there is one.
- A `token_needed` reply is never larger than its request.

## What's only tested
- That the checks refuse nothing that they should allow, that domestic passengers get their route,
  and that no helpful swap is missed. Whole replies are compared with a minute-by-minute model on
  2,000 random airports.
- Reading the plan, which includes giving each stand its lanes and limits, and reading requests and
  writing replies.
- Reloading, `stale_plan`, and which tokens are accepted.
- Speed. With 300 stands and 36,000 flights, an answer with suggestions takes about 30 ms. Requests
  are worked out one at a time.
