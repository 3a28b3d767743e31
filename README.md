# Loop-Free Alternate Planner

An HTTP service for a network that runs link-state routing. Operators upload its topology, and the service precomputes each router's shortest paths and loop-free backups (RFC 5286), and tunnels where no neighbor will do (RFC 7490). When a monitor reports a failed link or router, or an agent one of its own router's links, each router's agent is streamed its repairs.

## Running it
Build it with `stet build`, and start it with the first operator's name and password:

    ADMIN_NAME=ann ADMIN_PASSWORD='a long password' tmp/main

It listens on 127.0.0.1:8080 and keeps its data in data/. HOST, PORT and DATA change those, and HOSTS lists the names that it answers to. In another shell:

    api=127.0.0.1:8080
    field() { python3 -c "import json, sys; print(json.load(sys.stdin)['$1'])"; }
    ann="Authorization: Bearer $(curl -s $api/login --json '{"name": "ann", "password": "a long password"}' | field token)"

    curl -s -X PUT $api/topology -H "$ann" --json '{"routers": ["S", "E", "N", "D"], "links": [
      {"id": "S-E", "from": "S", "to": "E", "metric": 5}, {"id": "E-D", "from": "E", "to": "D", "metric": 4},
      {"id": "S-N", "from": "S", "to": "N", "metric": 8}, {"id": "N-D", "from": "N", "to": "D", "metric": 3}]}'
    curl -s $api/routers/S/routes -H "$ann"

    monitor="Authorization: Bearer $(curl -s $api/monitors/keys -H "$ann" --json '{"label": "probe"}' | field key)"
    agent="Authorization: Bearer $(curl -s $api/routers/S/keys -H "$ann" --json '{"label": "agent"}' | field key)"
    curl -s -X PUT $api/failures/router/E -H "$monitor"
    curl -sN --max-time 2 $api/routers/S/repairs/stream -H "$agent"

The stream sends an event named `repairs`, with this data:

    {"version":1,"repairs":[{"destination":"D","neighbor":"N","link":"S-N"}],"tunnels":[],"unrepairable":["E"]}

Each event is the router's whole table, so an agent replaces all of its repairs with the new ones. It reconnects with the last event's id in `Last-Event-ID`, and is then sent a table only if its own is out of date.

**If you write an agent, have it drop its repairs once its own router's routing has settled,** as RFC 5286 has it. The server never times a repair out, and one that's kept can loop with a router that has settled. An agent confirms nothing, and is only sent the table that holds now.

**When it drops its repairs, have it forget the last event's id too,** so that it reconnects without a `Last-Event-ID`. The server can't know what an agent has dropped. If a link is cleared and fails again while the agent is away, its table is the same, and the old id would bring it nothing. Drop the table that then comes like any other, and at once if routing has already settled.

Once a report has its 204, no stream begins a table that crosses that failure, though one that's on its way may finish. A report is saved at once, and its reply then waits for any tables that were already being worked out.

## Reporting a link from an agent
An agent reports one of its router's links, and clears it, with the key that it already has. Use the link's `id` in the upload:

    curl -s -X PUT $api/failures/link/S-E -H "$agent"
    curl -s -X DELETE $api/failures/link/S-E -H "$agent"

A link is a router's own if the router is at either end, in the topology in use or the one being planned, even if the router is reported as failed. Each call gets 204, and does just what a monitor's does. If you write an agent:
- A repeat changes nothing, so retry a call that got no reply or a 5xx. Wait for a report's reply before you clear the link, since calls that overlap may be saved in either order.
- **A link has one failure, however many report it.** Your clear also ends what the other end's agent or a monitor reported, so only clear a link that works in both directions.
- Any other link gets 403, with the same reply whether it's another router's, has failed or doesn't exist. So does any router, even your own, and `GET /failures`. A revoked key gets 401.
- If a failed link is no longer in either topology, it stays failed, and only a monitor or an operator can clear it.
- **If your own link gets 403, your key's maker may have been removed** (see "Removing an operator"). Ask for a new key.

## Tunnels
On a ring, a neighbor usually sends traffic straight back. So a router can instead wrap it and send it over a link to a neighbor. Routing carries it from there to an **end**, which unwraps it and forwards it to the destination. Only the routers in an upload's `tunnel_routers` begin or end tunnels, but any may carry them. With no list there are none.

A route with no backup shows its `tunnel`, if it has one. A plain repair always comes first, and a destination that has none gets the first safe tunnel, which needn't be the one that its route shows. NOTES.md has the rules. On the ring S, E, D, C, B, A, with link S-E down, S's agent is sent:

    {"version":1,"repairs":[{"destination":"C","neighbor":"A","link":"A-S"}],
     "tunnels":[{"destination":"E","neighbor":"A","link":"A-S","end":"C"},{"destination":"D","neighbor":"A","link":"A-S","end":"B"}],
     "unrepairable":[]}

If you write an agent:
- For each entry in `tunnels`, wrap the `destination`'s traffic, address it to `end`, and send it over `link` to `neighbor`. An end unwraps what's addressed to it, and treats what's inside like any other traffic.
- `tunnels` is always there, in the order of `routers`. Each destination with a failed first hop is in just one of `repairs`, `tunnels` and `unrepairable`. So an older agent never takes a tunnel for a plain hop, and leaves that destination to routing.
- A change to tunnels alone is a new table, on a stream and after a reconnect. Replace and drop tunnels along with the plain repairs.
- **Treat wrapped traffic like any other traffic for its end, repairs included.** So while an agent is behind, its tunnel may be wrapped in another router's, and tunnels can nest.
- **Traffic may pass a router again inside a tunnel,** so don't drop it for that. It loops only if it could go on for ever.

These are the worst times measured on four cores, with 1,000 routers that are all listed. slow/tunnel_times.py measures them again.

| Topology | Planned in | From a first failure's report to its agent |
|-|-|-|
| A ring with equal metrics | 5.5 s | 0.05 s |
| A ring with random metrics, and its routers in a random order | 8.1 s | 0.04 s |
| A ring with 9,000 parallel links | 4.9 s | 0.15 s |
| A hub that borders every router, with 10,000 links | 1 s | 0.18 s for the hub's agent. If the hub itself fails, 6.7 s until all 1,000 agents have their tables |

**A restart makes the plan again before it serves anything,** which took up to 9.2 s for those rings. An earlier build can't open data that has an upload with `tunnel_routers`.

## Routes
| Route | Who | What it does |
|-|-|-|
| `PUT /topology` | operators | Replaces the topology. It's 200 if the plan is ready, and 202 if it's being made in the background. A link may have a `reverse_metric`, and the upload `tunnel_routers`. It's 409 if it renames a failure (below) |
| `GET /topology`, `GET /topology/status` | operators | The last upload, and which version is in use |
| `GET /routers/:router/routes` | operators | Each destination's distance, primary hop, backup and tunnel, and those that are `unreachable`, or `unprotected` by either |
| `GET /routers/:router/routes/:destination` | operators | One route, with its path and its equal-cost hops |
| `GET /coverage` | operators | How many destinations each router protects, by backups and by tunnels |
| `PUT`, `DELETE /failures/link/:id` | the agents at its ends, monitors, operators | Reports a failed link, or clears it |
| `PUT`, `DELETE /failures/router/:name` | monitors, operators | Reports a failed router, or clears it |
| `GET /failures` | monitors, operators | What's reported as failed |
| `GET /routers/:router/repairs`, `…/repairs/stream` | its agent, operators | Its repairs, once or as server-sent events |
| `POST`, `GET /monitors/keys` or `/routers/:router/keys`, `DELETE …/keys/:id` | operators | Makes, lists and revokes keys. Ten minutes after logging in, making one takes your `password` too |
| `POST /login` | anyone | Takes a `name` and a `password`, and gives a token |
| `POST /logout`, `PUT /password` | operators | The second takes a `password` and a `new_password` |
| `POST`, `GET /operators`, `DELETE /operators/:id` | admins | Adds, lists and removes operators |
| `GET /healthz` | anyone | Says that it's up |

A topology may have 1,000 routers and 10,000 links. On four cores and with no tunnels, one of that size is planned in about a second and 150 MB. A repair for a first failure then reaches its agent in about 25 ms. Each report has every router that's next to any failure work its table out again, so with 20 routers down it takes about 0.5 s, and with one down that borders all of the others, 2 to 4 s.

## Sizing it
For 1,000 agents, give the server at least 400 MB (STET_MEMORY) and 8,192 open files. That's enough however much has failed, and even if every agent has left a dead stream behind. On the hub above, with names of 64 characters, it peaked at about 190 MB as every link failed, and at 280 MB with 2,000 links down and 1,000 dead streams. Streams take turns, so in so large an outage the last agent can wait 10 to 30 s for its table.

**With just those it has 2,400 places,** which streams and logins share. A stream whose agent has gone silent can keep its place for about a quarter of an hour. Once all are taken, a new stream or a login waits for 30 s and then gets 503, as does any other call that may take a password. Open streams, reports, clears and `GET …/repairs` go on working.

For more places, allow 1 MB for every six and four open files for each. Raise both, since more memory alone can leave as few as 2,304. One key or operator may have 100 streams, and gets 429 beyond that.

## Removing an operator
Removing an operator revokes every monitor's key that they made, in the same step. **So give those monitors new keys first,** or their reports will get 401. `GET /monitors/keys` shows each key's `creator`. Failures that were reported stand. If an earlier build removed an operator, their monitors' keys still work until you revoke them.

The agents' keys that the operator made still read their repairs, but get 403 for every report and clear, whichever build removed the operator. **So give those agents new keys too,** or their links are left to the monitors. `GET /routers/:router/keys` shows each key's `creator`.

## Replacing an admin
Restart the server with an ADMIN_NAME that's new, and its ADMIN_PASSWORD. That adds an admin, who can remove any earlier one by `DELETE /operators/:id`. It does all that removing an operator does, **so first replace the keys that the old admin made.** The operators whom they added stay, so look through `GET /operators` too.

An admin gets 403 `outranked` for removing themselves or a later admin. Each ADMIN_NAME is only used once, so a restart doesn't bring a removed admin back, and nor does it make an admin of an operator who has that name.

## Uploading while something has failed
**An upload that leaves out something that's failed can't also bring in anything new.** It gets 409 with the error `failure_renamed`, and nothing changes. The message names one such failure. Either clear it, or first upload the network without it. An upload that's flawed anyway gets its 400.

It's compared with the last accepted upload, planned or not, and a failure whose name isn't in that one plays no part. A router is the same if its name is. A link is the same if its id and its two routers are, either way round and whatever its metrics.

Failures still go by name. So a rename that's spread over two uploads isn't noticed, nor is a report under the old name while the renaming upload is being planned, nor are two routers that swap names. Repairs can then cross what's dead until it's reported under its new name.

## What's proved
These hold for every topology and every set of failures, whenever a call gives an answer. Routes and repairs are for the upload in use, and a failure is whatever has the reported name in that upload.
- **The network that's planned is the one you uploaded.** It has the same routers, tunnel routers and link ids, and each link has its own ends and its own metric in each direction. A well-formed upload is only called flawed if it repeats a name or an id in a list, names an unknown router, or links a router to itself.
- **Distances.** A distance is the length of a real path, no path is shorter, and no sum overflows.
- **Primaries.** A router has a route to each router that it can reach. Its primary hop begins a shortest path, and is the earliest link that does.
- **Backups.** A backup meets the loop-free inequality, so none of its shortest paths comes back through the router. It's called node-protecting just when it meets the inequality for the primary next router too. No backup is missed, and the one chosen is the first in NOTES.md's order.
- **Tunnels.** A tunnel begins and ends at routers in the upload's list, and no shortest path of either leg comes back through the router that began it. A route's tunnel is called node-protecting just when both legs meet their inequalities for the primary next router too. A route with a backup has no tunnel. Any other has the first in NOTES.md's order that doesn't begin on its primary link, if there is one.
- **What operators are shown.** Each route has the plan's distance, primary, backup and tunnel under the right names, and a router's table lists just the right destinations as unprotected or unreachable.
- **Repairs.** A plain repair's own hop, and every shortest path from there on, avoids all of the failures, by the names in the upload. Of the safe hops, it's the first in NOTES.md's order. A repair is a tunnel only if no hop is safe. Its link and every shortest path of both legs then avoid all of the failures, and it's the first such tunnel in NOTES.md's order.
- **An agent's table** has one entry for each destination with a failed first hop, and no others. Each names its own repair's neighbor and link, and a tunnel's end, or is unrepairable because no neighbor and no tunnel is safe. An event's JSON says just that table.
- **No packet loops** while failures add up, however far behind each agent is, and even if routers change their repairs as it travels. With plain repairs alone it never passes a router twice. With tunnels too, however they nest, it can't go on for ever. A repaired packet meets none of the failures that its repair or tunnel was for. These take it that a router with no repair still uses the upload's shortest paths, and that routers handle wrapped traffic as described above. So they stop once routing settles, a failure is cleared or the topology changes, and loops can form then.
- **Reconnecting.** Whatever id an agent comes back with, it's sent the current table unless that's the one with its id. Each later check for news does the same, and misses no change to the plan or the failures that still holds. This is about what an agent was sent, so one that has dropped its repairs isn't sent the same table again.
- **Failures stand.** Reporting or clearing one changes no other, and no upload or recomputation changes any. An upload that's been overtaken is never put to use.
- **An agent's reports.** A caller who's taken for a router's agent can only report or clear a link with that router at an end. That goes by the upload in use or the one being planned, at the moment the call is saved. Telling whose key it is, and that an agent's own link gets 204, are only tested.
- **Renames.** No upload is saved that, compared with the last accepted one, both leaves out something that's failed and brings in something new. No other upload is refused as a rename, and a refusal changes nothing. This only covers what had been reported when the upload was accepted. A failure that's reported while it's being planned can still lose its link, or pass to another link that's given its id (see "Uploading while something has failed").

The proofs trust the store's library code, and that two tables never share an id, which is 128 bits of a SHA-256 hash. They don't say that a call gives an answer in time, or at all.

## What's checked as it runs
- Metrics, names and sizes are checked as an upload is read.
- A change is refused if it would leave a plan in use that isn't for the upload in use, or if it ends a failure with no caller, as a job or a restart would.

## What's only tested
- The proofs stop at the HTTP handlers. That each passes on what it was sent, and replies with what was worked out, is tested on a simulated server. So is that a stream looks again after each change, and sends what it finds with its text unchanged. One test compares two agents with a model through drawn uploads, failures, reconnects and power cuts.
- A route's `path` and `equal_cost`, the counts in `/coverage`, and the order of a table's lists are compared with a model that tries every path on small networks. So are the routes, tunnels and repairs themselves.
- That an acknowledged report or upload outlasts crashes and disk faults, who may call what, and that an agent or a stranger can't learn of other routers or their keys, are tested on the simulated server.
- So are that a busy server keeps a report whose monitor or agent has hung up, and that an upload gets its plan however long planning has failed.
- So are that removing an operator revokes their monitors' keys and no others, through crashes, races and a full disk, and that a refused rename's message names a failure that the upload left out.
- So are which admin may remove which, and that a removed one stays out, through drawn restarts and power cuts.
- So are that an agent's key stops reporting once its maker is removed, and that a refused report or clear changes nothing and gets the same reply whatever else is in the network. How long that reply takes isn't compared. An agent does learn its router's destinations from its repairs, which it can bring about by reporting its own link.
- That no stream begins a table that crosses a failure after its report's 204, and that reports which keep coming stop no agent's tables, are tested with drawn timings, and on the real server by test/stale_tables.py.
- That the size given above is enough is tested on the real server, by test/large_outage.py and test/dead_streams.py. slow/every_link_fails.py, which the gate doesn't run, fails all 10,000 links at that size.
- test/agent_reports.py has agents report to the real server while a ring of 1,000 and a topology of 10,000 links are planned.
- test/largest.py runs the largest topologies, 1,000 agents, a flapping link and a rename with 10,000 links down on the real one. test/tunnels.py runs a ring and a hub of 1,000 listed routers, and slow/tunnel_times.py, which the gate doesn't run, checks the ring's times.
