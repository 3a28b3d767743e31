# Notes

## Rules that must always hold
1. A backup never sends my traffic back. N is offered for destination D at router S only if distance(N, D) < distance(N, S) + distance(S, D). One that's called node-protecting never needs the next router: it meets the same inequality with the primary next router in place of S.
2. A tunnel begins and ends only at routers that I listed, and neither leg comes back through the router that began it. With S as that router, N its neighbor, P the end and D the destination, distance(N, P) < distance(N, S) + distance(S, P) and distance(P, D) < distance(P, S) + distance(S, D). It's called node-protecting just when both also hold with the primary next router in place of S.
3. No repair sends my traffic over a link or through a router that's reported as failed, at its first hop or at any later one, before a tunnel's end or after. Once my report has its 204, no agent's stream begins a table that sends traffic over that failure.
4. Until routing settles, plain repairs and tunnels together never send my traffic round in a loop, however many failures add up, and however late each agent hears of them. Traffic may pass a router again inside a tunnel, and loops only if it could go on for ever. This stops at a clear or an upload, after which an agent that's behind can loop with one that isn't, until it catches up.
5. Metrics are 1 to 65535, and a distance is the exact length of a shortest path, with no overflow.
6. A failure that I reported stands until it's cleared, even across uploads, and even if it came during a recomputation or just before a crash.
7. An agent that reconnects ends up with the same repairs as one that never left, so long as it forgets its last event's id when it drops its repairs.
8. Reports that keep coming don't keep an agent from its repairs. On a server that's sized as README.md says, nor does any outage, however large.
9. An upload that's been overtaken is never put to use.
10. No upload is accepted that both leaves out something that's failed and brings in something new, however it races with reports and other uploads.
11. Once I remove an operator or an admin, neither their password, their sessions nor any key of their making can report or clear a failure, even after a crash, or a restart under a removed admin's name. README.md warns of removals that an earlier build made.
12. An agent never reports or clears anything but its own router's links, however its call races with an upload. A link is a router's own if the router is at either end of it, in the topology in use or in the one being planned.
13. A report or a clear that's refused changes nothing, and tells the agent nothing about the rest of my network.

## Other rules

### Routes and repairs
- Of equal-cost paths, the primary is the one whose first link comes first in the upload. Routers are assumed to use any of them, so a repair is needed if any first hop fails, and may name the primary itself.
- Of several backups, a node-protecting one comes first, then the one with the cheapest path, and then the earliest link. A parallel link to the same neighbor can be a backup.
- Of several tunnels, a node-protecting one comes first, then the cheapest, then the shortest reach, then the earliest link, and then the end that's earliest in `routers`. A tunnel's reach is its link's metric from S plus distance(N, P), and its cost is its reach plus distance(P, D).
- A route with no backup shows the first tunnel that doesn't begin on its primary link. Routes and coverage are for the whole topology, whatever has failed.
- A repair uses the primary if that's safe, then the precomputed backup, and then the best other safe neighbor, in the same order as backups. Failing those, it uses the first safe tunnel, whatever its route shows, and even one that begins on the primary link.
- A neighbor or a tunnel is safe if its link and every shortest path from there on avoid all failures, so a repair never relies on another router's.
- A link fails in both directions. Only a router next to a failure gets repairs, and a failed router's own destinations are all unrepairable.

### Uploads
- A server has one network, which all of its operators share. Before any upload it's empty, and its version is 0.
- A name or a link's id has 1 to 64 ASCII letters, digits or `._:-`, and doesn't begin with a dot. Case matters.
- A metric that isn't 1 to 65535 is told so, however large it is. One that isn't whole or has an exponent, such as 1.5 or 1e5, is told that instead.
- `tunnel_routers` is checked after the routers and the links, and is refused for its first bad entry. One that couldn't be a name gets `bad_request`, as a link's end does.
- A topology is large if routers × (routers + links) is over 100,000. Until its plan is ready, routes and repairs come from the one before, with that one's `tunnel_routers`. If another upload comes first, it's dropped, so while large uploads come faster than they're planned, none is put to use.
- If planning fails, as for lack of memory, it's tried again at least every ten minutes, for as long as it takes. The status only says `recomputing`, and the log says why.
- An upload that renames several failures is refused for one of them: a router before a link, and then the first in the last upload. `tunnel_routers` plays no part in a rename.

### Reports
- A monitor's or an operator's new report gets 404 unless the topology in use or the one being planned has that name. Clearing what hasn't failed succeeds, and changes nothing.
- An agent gets its 403 even for a kind or an id that couldn't be one, where a monitor gets 404.
- An id that the upload being planned gives to other routers belongs to both pairs of ends until that plan is in use. What an old end reports then stands against the new link, as a monitor's report would.
- A busy server still saves a report whose monitor or agent has hung up, unless it's had to wait 30 s. It may skip a clear whose sender has.
- A report whose reply is still waiting for older tables when its 30 s run out gets 504, and stands all the same.

### Streams
- A table is on its way once the server has begun to write it, even to a connection that isn't taking any more.
- A stream is sent a heartbeat every 15 s, but not while it waits for its turn to work out a table.

### Keys, operators and the disk
- Each router may have 1,000 keys, and so may the monitors together.
- A router that isn't in the topology can have keys, and its table of repairs is empty. Removing a router revokes no key.
- An operator's `role` is 0, and each new admin's is one more than the highest so far. Admins whom an earlier build added all have 1, and rank by the server's clock when each was added.
- The server needn't start on a full disk. If the store has no room to copy its journal, it exits with 1, and no failure is lost.
