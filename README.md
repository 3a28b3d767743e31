# Loop-Free Alternate Planner

This HTTP service keeps traffic flowing in a link-state network, from when a link or a router dies until routing settles. Operators upload the topology, and it works out each router's shortest paths, loop-free backups (RFC 5286), and tunnels where no neighbor will do (RFC 7490). Once a monitor or a router's agent reports a failure, each agent is streamed its router's repairs. NOTES.md has the detailed rules.

## Running it
Build it with `stet build`, and start it with the first admin's name and password:

    ADMIN_NAME=ann ADMIN_PASSWORD='a long password' tmp/main

It listens on 127.0.0.1:8080 and keeps its data in data/. HOST, PORT and DATA change those, and HOSTS lists the names that it answers to. In another shell, upload a network, report router E, and read S's repairs:

    api=127.0.0.1:8080
    field() { python3 -c "import json, sys; print(json.load(sys.stdin)['$1'])"; }
    ann="Authorization: Bearer $(curl -s $api/login --json '{"name": "ann", "password": "a long password"}' | field token)"

    curl -s -X PUT $api/topology -H "$ann" --json '{"routers": ["S", "E", "N", "D"], "links": [
      {"id": "S-E", "from": "S", "to": "E", "metric": 5}, {"id": "E-D", "from": "E", "to": "D", "metric": 4},
      {"id": "S-N", "from": "S", "to": "N", "metric": 8}, {"id": "N-D", "from": "N", "to": "D", "metric": 3}]}'

    monitor="Authorization: Bearer $(curl -s $api/monitors/keys -H "$ann" --json '{"label": "probe"}' | field key)"
    agent="Authorization: Bearer $(curl -s $api/routers/S/keys -H "$ann" --json '{"label": "agent"}' | field key)"
    curl -s -X PUT $api/failures/router/E -H "$monitor"
    curl -sN --max-time 2 $api/routers/S/repairs/stream -H "$agent"

The stream sends an event named `repairs`, with this data:

    {"version":1,"repairs":[{"destination":"D","neighbor":"N","link":"S-N"}],"tunnels":[],"unrepairable":["E"]}

## Routes
| Route | Who | What it does |
|-|-|-|
| `PUT /topology` | operators | Replaces the topology. It's 200 if the plan is ready, and 202 if it's being made. A link may have a `reverse_metric`, and the upload `tunnel_routers` |
| `GET /topology`, `GET /topology/status` | operators | Shows the last upload, and which version is in use |
| `GET /routers/:router/routes` | operators | Shows each destination's distance, primary hop, and backup or else tunnel. Those with neither are `unprotected`, and those with no path `unreachable` |
| `GET /routers/:router/routes/:destination` | operators | Shows one route, with its path and equal-cost hops |
| `GET /coverage` | operators | Counts the destinations that each router protects |
| `PUT`, `DELETE /failures/link/:id` | the agents at its ends, monitors, operators | Reports a failed link, or clears it |
| `PUT`, `DELETE /failures/router/:name` | monitors, operators | Reports a failed router, or clears it |
| `GET /failures` | monitors, operators | Lists the failures |
| `GET /routers/:router/repairs`, `…/repairs/stream` | its agent, operators | Sends its repairs, once or as server-sent events |
| `POST`, `GET /monitors/keys` or `/routers/:router/keys`, `DELETE …/keys/:id` | operators | Makes, lists and revokes keys. Ten minutes after logging in, making one takes your `password` too |
| `POST /login` | anyone | Takes a `name` and a `password`, and gives a token |
| `POST /logout`, `PUT /password` | operators | The second takes a `password` and a `new_password` |
| `POST`, `GET /operators`, `DELETE /operators/:id` | admins | Adds, lists and removes operators |
| `GET /healthz` | anyone | Says that it's up |

## Writing an agent
### Repairs
- Each event is the router's whole table, so replace all of your repairs and tunnels with it. You confirm nothing, and are only sent the table that holds now.
- Each destination with a failed first hop is in just one of `repairs`, `tunnels` and `unrepairable`, so an older agent never takes a tunnel for a plain hop. Leave an unrepairable one to routing.
- Reconnect with the last event's id in `Last-Event-ID`. You're then sent a table only if yours is out of date, even just in its tunnels.
- **Drop your repairs and tunnels once your router's routing has settled.** The server never times a repair out, and one that's kept can loop with a router that has settled.
- **Forget the last event's id when you drop them.** If a link is cleared and fails again while you're away, the table is the same, so the old id would bring you nothing. Drop the table that then comes like any other, and at once if routing has settled.

### Tunnels
On a ring, a neighbor usually sends traffic straight back. So a destination with no plain repair gets the first safe tunnel, which needn't be the one that its route shows. Only the upload's `tunnel_routers` begin or end tunnels, so with no list there are none, but any router may carry them.
- `tunnels` is always there, in the order of `routers`. For an entry such as `{"destination":"D","neighbor":"A","link":"A-S","end":"B"}`, wrap D's traffic, address it to B, and send it over A-S to A. An end unwraps what's addressed to it, and treats what's inside like any other traffic.
- **Treat wrapped traffic like any other traffic for its end, repairs included.** While an agent is behind, its tunnel may be wrapped in another router's, so tunnels can nest.
- **Traffic may pass a router again inside a tunnel,** so don't drop it for that.

### Reports
Report and clear your own links with your key, by their ids, as in `PUT /failures/link/S-E`. A link is yours if your router is at either end, in the topology in use or the one being planned, even if your router is reported as failed. Each call gets 204, and does just what a monitor's does.
- A repeat changes nothing, so retry a call that got no reply or a 5xx.
- **Wait for a report's reply before you clear that link, and for a clear's reply before you report it again.** Calls that overlap may be saved in either order, which can leave a dead link unreported.
- A report is saved at once, and its reply waits for any tables that were already being worked out. After its 204, no stream begins a table that crosses that failure, though one that's on its way may finish.
- **A link has one failure, however many report it.** Your clear also ends what the other end or a monitor reported, so only clear a link that works in both directions.
- Any other link gets the same 403, whether or not it exists or has failed. So does any router, even your own, and `GET /failures`. A revoked key gets 401.
- **If your own link gets 403, your key's maker may have been removed.** Ask for a new key.

## Operating it
### While something has failed
**Once routing has settled round a failure that will last, upload the network without it.** Repairs start from the upload's shortest paths, so otherwise the traffic that moved may have no repair at the next failure. A link that's left out stays failed, and its agents can't clear it. It must then be put back, or cleared by a monitor or an operator.

**An upload that leaves out something that's failed can't also bring in anything new.** It gets 409 `failure_renamed`, which names one such failure, and nothing changes. Either clear that, or first upload the network without it. An upload that's flawed anyway gets its 400.

It's compared with the last accepted upload, planned or not, and only that one's failed routers and links count. A router is the same if its name is. A link is the same if its id and its two routers are, either way round and whatever its metrics.

**Failures go by name, so some renames aren't noticed:** one that's spread over two uploads, a report under the old name while the renaming upload is being planned, and two routers that swap names. Repairs can then cross what's dead until it's reported under its new name.

### Removing an operator or an admin
**First replace the keys that they made,** which the lists of keys show by `creator`. Removing an operator revokes their monitors' keys in the same step, so those get 401. Their agents' keys still read repairs, but get 403 for every report and clear. Failures that were reported stand. If an earlier build removed the operator, their agents' keys are limited too, but **their monitors' keys work until you revoke them.**

To replace an admin, restart with a new ADMIN_NAME and its ADMIN_PASSWORD. That adds an admin, who can remove any earlier one as they would an operator. The operators whom the old one added stay, so look through `GET /operators` too. An admin gets 403 `outranked` for removing themselves or a later admin. Each ADMIN_NAME is only used once, so a restart neither brings a removed admin back nor promotes an operator.

### Sizing it
A topology may have 1,000 routers and 10,000 links, which takes about 150 MB to plan without tunnels. An earlier build can't open data that has an upload with `tunnel_routers`.

For 1,000 agents, give the server at least 400 MB (STET_MEMORY) and 8,192 open files. That's enough however much has failed, even if every agent has left a dead stream behind. On the hub below, with names of 64 characters, it peaked at about 190 MB as every link failed, and at 280 MB with 2,000 links down and 1,000 dead streams.

**That size has 2,400 places,** which streams and logins share, and a silent agent's stream can keep its place for about a quarter of an hour. Once all are taken, a new stream, a login or any other call that may take a password waits for 30 s and then gets 503. Open streams, reports, clears and `GET …/repairs` go on working. For more places, allow 1 MB for every six and four open files for each. Raise both, since more memory alone can leave as few as 2,304. One key or operator may have 100 streams, and gets 429 beyond that.

### Times
These were measured on four cores, with 1,000 routers. Those with tunnels list every router, and are the worst that slow/tunnel_times.py has given.

| Topology | Planned in | From a first failure's report to its agent |
|-|-|-|
| 10,000 links, with no tunnels | 1 s | 0.025 s |
| A ring with equal metrics | 5.5 s | 0.05 s |
| A ring with random metrics, and its routers in a random order | 8.1 s | 0.04 s |
| A ring with 9,000 parallel links | 4.9 s | 0.15 s |
| A hub that borders every router, with 10,000 links | 1 s | 0.18 s for the hub's agent. If the hub itself fails, 6.7 s for all 1,000 |

Each report has every router that's next to any failure work its table out again. With no tunnels, that takes about 0.5 s with 20 routers down, and 2 to 4 s with a hub down. Streams take turns, so with thousands of links down the last agent can wait 10 to 30 s. **A restart makes the plan again before it serves anything,** which took up to 9.2 s for those rings.

## What's proved
These hold for every topology and every set of failures, whenever a call gives an answer. Routes and repairs are for the upload in use, and a failure is whatever has the reported name there. "First" means in NOTES.md's order.
- **The network that's planned is the one you uploaded,** with the same routers, tunnel routers, links and metrics. A well-formed upload is only called flawed if it repeats a name or an id in a list, names an unknown router, or links a router to itself.
- **Routes.** A distance is the length of a real path, no path is shorter, and no sum overflows. A router has a route to each router that it can reach, whose primary hop is the earliest link that begins a shortest path.
- **Backups.** A backup meets the loop-free inequality, so none of its shortest paths comes back through the router. It's called node-protecting just when it meets the inequality for the primary next router too. No backup is missed, and the first is chosen.
- **Tunnels.** A tunnel begins and ends at listed routers, and no shortest path of either leg comes back through the router that began it. A route's tunnel is called node-protecting just when both legs meet their inequalities for the primary next router too. Only a route with no backup has one, and that's the first, if any, that doesn't begin on its primary link.
- **What operators are shown** has the plan's distances, primaries, backups and tunnels under the right names, and just the right destinations as unprotected or unreachable.
- **Repairs.** An agent's table has one entry for each destination with a failed first hop, and no others. That's the first safe hop, or else the first safe tunnel, or else it's unrepairable. Safe means that its link and every shortest path from there on, before a tunnel's end and after, avoid all failures. An event's JSON says just that table.
- **No packet loops** while failures add up, however far behind each agent is, and even if repairs change as it travels. With plain repairs it never passes a router twice, and with tunnels it can't go on for ever. A repaired packet meets none of the failures that its repair was for. This takes it that routers otherwise use the upload's shortest paths, and handle tunnels as above. So loops can form once routing settles, a failure is cleared or the topology changes.
- **Reconnecting.** Whatever id an agent comes back with, it's sent the current table unless that's the one with its id. Each later check for news does the same, and misses no change that still holds. This is about what an agent was sent, and not what it has dropped.
- **Failures stand.** Reporting or clearing one changes no other, and no upload or recomputation changes any. An upload that's been overtaken is never put to use.
- **An agent's reports.** A caller who's taken for a router's agent can only report or clear a link that's the router's own when the call is saved. Telling whose key it is, and that its own link gets 204, are only tested.
- **Renames.** An upload is refused as a rename just when it both leaves out something that's failed and brings in something new. No such upload is ever saved, and a refusal changes nothing. A failure that's reported while an upload is being planned can still lose its link, or pass to another that's given its id.

The proofs trust the store's library code, and that two tables never share an id, which is 128 bits of a SHA-256 hash. They don't say that a call gives an answer in time, or at all. To read the rules for repairs, see src/repair_rules.stet, src/tunnel_rules.stet and src/proofs/loops.stet.

## What's checked as it runs
Metrics, names and sizes are checked as an upload is read. A change is refused if it would leave a plan in use that isn't for the upload in use, or if it ends a failure with no caller, as a job or a restart would.

## What's only tested
The proofs stop at the HTTP handlers. The rest is tested, mostly on a simulated server by src/scenes/, which has a file for each subject.
- **Answers.** Each handler passes on what it was sent and replies with what was worked out, and a refused rename's message names a failure that was left out. Paths, equal-cost hops, coverage and the order of a table's lists are compared with a model that tries every path on small networks.
- **Streams.** A stream looks again after each change, and sends its table unchanged. src/main.tests compares two agents with the model through drawn uploads, failures, reconnects and power cuts.
- **Faults.** An acknowledged report or upload outlasts crashes and disk faults. A busy server keeps a report whose sender has hung up, and an upload gets its plan however long planning has failed.
- **Access.** Each route refuses those whom it isn't for. Removing an operator revokes their monitors' keys and no others, through crashes, races and a full disk, and stops their agents' reports. An admin only removes earlier ones, who stay out through restarts and power cuts.
- **Secrets.** An agent or a stranger can't learn of other routers or their keys, and a refused report or clear changes nothing. How long a refusal takes isn't compared, and an agent does learn its router's destinations from its repairs, which it can bring about by reporting its own link.

The scripts in test/ run the largest topologies and 1,000 agents on the real server. They test that the size above is enough, that no stream begins a stale table after a report's 204, and that reports which keep coming stop no agent's tables. src/holds.tests tries the last two with drawn timings.

Run everything with `stet prove --thorough` and `stet test --thorough --scripts`. The scripts need `--thorough`, since a development build can't keep up with that many agents. Two more are run by hand: slow/every_link_fails.py fails all 10,000 links, and slow/tunnel_times.py checks the rings' times.
