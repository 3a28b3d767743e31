# Reviews

## 2027-01-07, of f679496
I found no wrong route or repair, no lost data, and no way for an agent to report or clear what isn't its own. There's one bug, which takes a very large outage. All of this was seen on the built server, on four cores.

### Bug: with the memory that README.md gives, a large outage cuts off agents' streams
**Input.** Start with `STET_MEMORY=400M`. Upload r0 to r999, all in `tunnel_routers`, with a link from r0 to each of the others and then 9,001 links between random pairs of those, all at metric 1. Pad every name and id to 64 characters. Open one stream for each router's agent, and read them all promptly. Report the first 2,000 links, 50 at a time: r0's by the agents at their far ends, and the rest by a monitor.

**The right answer.** Every stream stays open and gets its table. SPEC.md has every router's agent receive its repairs live, and README.md gives 400 MB for 1,000 agents, with no limit on failures.

**What it did.** Every report got 204, but the server ended 119 streams in one run and 232 in another, and 54 and 120 of those agents had been sent no repairs. A stream that's cut off is logged as "stopped because the process is near its memory limit". Also at 400 MB:
- With short names and 5,000 links down, it ended 606 streams. After a restart, three rounds of reconnecting still left 66 agents refused with 503.
- With just r0's 999 links down, as its neighbors' agents would report if it died, a restart and 1,000 reconnects gave 81 agents a 503. Their retries worked.
- With those links and r0 down, and one more link flapping, 15 streams were ended and a clear got 500.

With 2 GB and 5,000 links down, no stream was ended or refused, and the server peaked at about 900 MB.

### For the owner to decide
README.md or NOTES.md names the gaps in 1 to 6. I tried each, and each could lose traffic. "The square" is README.md's first topology. To keep an upload waiting for its plan, I added a large ring with tunnels to it.
1. **A report made while an upload is being planned can land on the wrong link.** Upload the square with the ids S-E and N-D swapped. While it's planned, S's agent reports S-E and gets its repairs. Once the plan is in use, S's table is empty, N's repairs go round a healthy link, and its repair for E goes through S and over the dead one. S's agent then gets 403 for clearing its report. While the upload is waiting, N's agent can also clear what S's reported. Should an upload that gives an id to other routers be refused?
2. **A rename can still lose a failure without warning.** Have S-E reported while an upload that calls it S-E2 is being planned. Once that's in use, S's table is empty, and when S-N fails too, S is told to repair over S-E2. S's agent gets 403 for the id that it knows. S's table is also emptied by two uploads in quick succession, one without the failed S-E and one with S-E2, though the first is never put to use. An upload in which a failed router swaps names with another is accepted too.
3. **One end's agent can end what a monitor or the other end reported.** The monitor reports S-E, E's agent clears it, and S's repairs are withdrawn. The ticket asks for this, but it's a risk for a link that's dead in one direction.
4. **An agent that has dropped its repairs may not be sent them again.** README.md has it drop them once routing settles. If its link is then cleared and fails again while it's disconnected, a reconnect with its `Last-Event-ID` gets no event, where an agent that stayed is sent the table afresh. Should README.md tell agents to forget the id when they drop their repairs?
5. **Uploads that keep coming are never used.** Fifteen large ones, a second apart, all got 202, and the version from before them was still in use.
6. **A removed operator can go on reading repairs** with an agent's key that they made, and so learn names and failures, until someone revokes it. The router that uses that key gets 403 for its reports.
7. **A hub that's reported link by link is slower than README.md's worst time.** On the bug's topology, with short names and 2 GB, all agents had their tables 4.3 s after r0 was reported. When its neighbors' agents reported its 999 links instead, that took 17 s (12 to 16 s in other runs, and 1.7 s with no tunnels), against README.md's 6.7 s for a hub.

### What else I tried
- 700 random networks of up to 12 routers, with ties, parallel links, one-way metrics, the largest metrics, islands and partial tunnel lists. Routes, paths, coverage, agents' rights and some 24,000 repair entries, both read and streamed, matched a model of my own.
- Hubs, rings, a wheel, a grid and a line of 1,000 routers. Each was planned within 6 s, and the line's distance of 999 × 65535 was exact.
- Kills and a SIGTERM during planning, five kills in a row, and uploads that overtook one another. The last upload got its plan within seconds, with the failure that was reported meanwhile.
- Strangers, encoded and odd paths, a query or a body that names another link, names such as `keys` and `::1`, odd JSON, repeated idempotency keys, 132 operators, and an operator who was removed and added again under the same name.
- One agent flapping its link as fast as it could. With little else down, others still had their repairs within 0.04 s.

I didn't try a full disk or a power cut, which the project's simulated tests cover.
