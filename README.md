# Loop-Free Alternate Planner

An HTTP service for a network that runs link-state routing. Operators upload its topology, and the service precomputes each router's shortest paths and loop-free backups (RFC 5286). When a monitor reports a failed link or router, each router's agent is streamed its repairs.

## Running it
Build it with `stet build`, and start it with the first operator's name and password:

    ADMIN_NAME=ann ADMIN_PASSWORD='a long password' tmp/main

It listens on 127.0.0.1:8080 and keeps its data in data/. HOST, PORT and DATA change those, and HOSTS lists the names that it answers to. In another shell:

    api=127.0.0.1:8080
    field() { python3 -c "import json, sys; print(json.load(sys.stdin)['$1'])"; }
    ann="Authorization: Bearer $(curl -s $api/login --json '{"name": "ann", "password": "a long password"}' | field token)"

    curl -s -X PUT $api/topology -H "$ann" --json '{"routers": ["S", "E", "N", "D"], "links": [
      {"id": "S-E", "from": "S", "to": "E", "metric": 5}, {"id": "E-D", "from": "E", "to": "D", "metric": 4},
      {"id": "S-N", "from": "S", "to": "N", "metric": 8}, {"id": "N-D", "from": "N", "to": "D", "metric": 3}]}'
    curl -s $api/routers/S/routes -H "$ann"

    monitor="Authorization: Bearer $(curl -s $api/monitors/keys -H "$ann" --json '{"label": "probe"}' | field key)"
    agent="Authorization: Bearer $(curl -s $api/routers/S/keys -H "$ann" --json '{"label": "agent"}' | field key)"
    curl -s -X PUT $api/failures/router/E -H "$monitor"
    curl -sN --max-time 2 $api/routers/S/repairs/stream -H "$agent"

The stream sends an event named `repairs`, with this data:

    {"version":1,"repairs":[{"destination":"D","neighbor":"N","link":"S-N"}],"unrepairable":["E"]}

Each event is the router's whole table, so an agent replaces all of its repairs with the new ones. It reconnects with the last event's id in `Last-Event-ID`, and is then sent a table only if its own is out of date.

## Routes
| Route | Who | What it does |
|-|-|-|
| `PUT /topology` | operators | Replaces the topology. It's 200 if the plan is ready, and 202 if it's being made in the background. A link may have a `reverse_metric` |
| `GET /topology`, `GET /topology/status` | operators | The last upload, and which version is in use |
| `GET /routers/:router/routes` | operators | Each destination's distance, primary hop and backup, and those that are `unprotected` or `unreachable` |
| `GET /routers/:router/routes/:destination` | operators | One route, with its path and its equal-cost hops |
| `GET /coverage` | operators | How many destinations each router protects |
| `PUT`, `DELETE /failures/link/:id` or `/failures/router/:name` | monitors, operators | Reports a failure, or clears it |
| `GET /failures` | monitors, operators | What's reported as failed |
| `GET /routers/:router/repairs`, `…/repairs/stream` | its agent, operators | Its repairs, once or as server-sent events |
| `POST`, `GET /monitors/keys` or `/routers/:router/keys`, `DELETE …/keys/:id` | operators | Makes, lists and revokes keys. Ten minutes after logging in, making one takes your `password` too |
| `POST /login` | anyone | Takes a `name` and a `password`, and gives a token |
| `POST /logout`, `PUT /password` | operators | The second takes a `password` and a `new_password` |
| `POST`, `GET /operators`, `DELETE /operators/:id` | the admin | Adds, lists and removes operators |
| `GET /healthz` | anyone | Says that it's up |

A topology may have 1,000 routers and 10,000 links. On four cores, one of that size is planned in about a second and 150 MB. A repair then reaches its agent in about 25 ms, or within 2 s if a router that borders all of the others fails.

## What's proved
These hold for every topology and every set of failures:
- A distance is the length of a real path, no path is shorter, and no sum overflows.
- A router has a route to each router that it can reach, and its primary hop begins a shortest path.
- A backup meets the loop-free inequality, so none of its shortest paths comes back through the router. It's called node-protecting just when it meets the inequality for the primary next router too. No backup is missed, and a node-protecting one is chosen if there is one.
- A repair's own hop, and every shortest path from there on, avoids all of the failures. Each destination whose first hop has failed gets a repair, and is called unrepairable only if no neighbor is safe in that way.
- No packet loops, whichever routers have installed their repairs so far, as long as those are for the same topology and the same failures.
- No upload or recomputation changes the reported failures, and an upload that's been overtaken is never put to use.

The proofs trust the store's library code.

## What's only tested or checked
- Metrics, names and sizes are checked as an upload is read.
- Turning an upload into the graph that the proofs speak of is only tested, as is putting names and JSON on the answers. Routes and repairs are compared with a model that tries every path.
- That no packet loops while some agents are still a few failures behind the others is only tested.
- Streaming, resuming, who may call what, and recovering from crashes and disk faults are only tested, on a simulated server. test/largest.py runs the largest topologies and 1,000 agents on the real one.
