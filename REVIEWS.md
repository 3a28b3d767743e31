# Reviews

## 2027-01-07, of a346145
This is a second review of the same code, and looks where the one below didn't. I found one more bug, which takes a large network and two failures close together. All of this was seen on the built server, on four cores.

### Bug: repairs through a failed router are still streamed seconds after its report got 204
**Input.** Leave STET_MEMORY unset. Upload r0 to r999, all in `tunnel_routers`, with a link from r0 to each of the others and then 9,001 links between random pairs of those, all at metric 1. Open one stream for each router's agent, and read them all promptly. Report router r0, and half a second later router r500.

**The right answer.** Once r500's report has its 204, no table that names r500 as a `neighbor` or an `end` is sent, apart from one that's already on its way. SPEC.md says that no streamed repair goes through a node that was reported as failed, as do NOTES.md's rules 3 and 12. README.md says that an agent "is only sent the table that holds now".

**What it did.** After the 204, 215 such tables were sent in one run and 214 in another. Of those, 170 and 153 began to arrive over a second after it, and the last after 5.8 s and 5.2 s. For example, at 5.75 s r825's agent was told to tunnel r33's traffic to the end r500. Every agent was later sent a table without r500, but some had the wrong one for over 6 s. My reader noted when each table's first byte came, and was never more than 6 ms behind.

It's briefer on other networks. With no tunnels, 5 such tables came, up to 0.34 s after the 204. With r0 to r9 each linked to all 990 others at metric 10, tunnels everywhere, and r1 reported 0.2 s after r0, 18 to 76 came, up to 0.3 s after it. The last of them sent 989 destinations to r1, and stood for 0.7 s.

### For the owner to decide
README.md or NOTES.md names the gaps in 1, 2, 4 and 5. "The square" is README.md's first topology.
1. **An agent that follows README.md can lose the report of a dead link.** README.md says to wait for a report's reply before clearing, but the harmful order is the other one. With a link failed, its agent sends a clear, and then a report on another connection without waiting, as it might if the link came up and died again. Both get 204, yet nothing was failed afterwards in 114 of 500 tries, in 5 of 500 with 1 ms between them, and in none with 5 ms. Should README.md also say to wait for a clear's reply before reporting?
2. **Once routing has settled round one failure, traffic that moved isn't protected from the next.** Upload S-A 1, A-D 1, S-B 2, B-D 2, S-C 3 and C-D 3, and report A-D. Routing settles, and S reaches D through B. Now report S-B. S's table only calls B unrepairable and says nothing of D, though C is safe for it. If the network is first uploaded without A-D, S is told to use C. Should README.md tell operators to do that for any failure that lasts?
3. **At README.md's 400 MB, dead connections can keep agents and operators out for a quarter of an hour.** With 1,000 agents on a ring, I made 500 of their sockets drop every packet, as if those routers had lost their way to the server, and had them reconnect. 300 got 503 on every try for over 15 minutes, and so did each login. `GET …/repairs` still worked. That's the server library's way of holding off callers, so I don't count it as a bug, but 400 MB only leaves room for 200 dead streams.
4. **An agent that misses a clear can loop with one that doesn't.** Upload S-D, N-D and S-N, all at 1. Report S-D, and S is told to send D's traffic to N. Clear it and report N-D, and N is told to send it to S. If S's agent is disconnected and still has its repair, the two loop.
5. **An operator whom an early build removed can still fail or clear anything.** I removed one under 44a2e36, and started this build on that data. Their agent's key got 403, but their monitor's key cleared S-E and reported router D on the square. NOTES.md's rule 10 makes no exception for that.
6. **An admin can never be removed.** A second one can be added by a restart with a new ADMIN_NAME, but gets 403 `outranked` for removing the first, who also gets it for removing themselves. The first one's session and keys go on working. README.md doesn't say what to do when the admin leaves.

### What else I tried
- The data's files cut short, with a bit flipped, deleted, reached through a link, opened by a second server, and swapped for a copy while in use. The server kept its failures, refused to start, or refused the write with 503. Only a journal cut near its end lost reports, and the log said that it had been cut.
- A write that failed at a limit on file size. The upload got 507, and a report two seconds later was saved, streamed, and still there after a kill.
- Data from 44a2e36 and from 5c7a66d, each killed while planning. This build finished the plan, kept the failure and the keys, and sent a resuming agent its table. Going back worked until an upload had `tunnel_routers`, and was then refused with no harm done.
- 24 uploads of 1,000 routers in a row, at 400 MB with 1,000 streams open. No stream ended, memory leveled off at 200 MB, and the data stayed under 30 MB. With no agents, 128 MB was enough. At 64 and 100 MB a plan never came, but the server went on serving, and restarted.
- Twelve shapes that are hard to plan or repair, such as two hubs, ten spines, a full mesh and 10,000 parallel links. Each was planned within 7 s, and no table that I asked for took over 0.25 s. I only timed these, since the review below checked the answers.
- One agent crowding out the rest, by 100 streams, by 200 requests at once, or by flapping its link with 20 routers down. Others still had their repairs within 2 s.
- An operator's stream across a new password and their removal, other methods on the agents' routes, odd values of `Last-Event-ID`, and uploading what `GET /topology` gave. An agent's 403 took the same time for a healthy link, a failed one and one that doesn't exist.

I didn't try a power cut.

## 2027-01-07, of f679496
I found no wrong route or repair, no lost data, and no way for an agent to report or clear what isn't its own. There's one bug, which takes a very large outage. All of this was seen on the built server, on four cores.

### Bug: with the memory that README.md gives, a large outage cuts off agents' streams
**Input.** Start with `STET_MEMORY=400M`. Upload r0 to r999, all in `tunnel_routers`, with a link from r0 to each of the others and then 9,001 links between random pairs of those, all at metric 1. Pad every name and id to 64 characters. Open one stream for each router's agent, and read them all promptly. Report the first 2,000 links, 50 at a time: r0's by the agents at their far ends, and the rest by a monitor.

**The right answer.** Every stream stays open and gets its table. SPEC.md has every router's agent receive its repairs live, and README.md gives 400 MB for 1,000 agents, with no limit on failures.

**What it did.** Every report got 204, but the server ended 119 streams in one run and 232 in another, and 54 and 120 of those agents had been sent no repairs. A stream that's cut off is logged as "stopped because the process is near its memory limit". Also at 400 MB:
- With short names and 5,000 links down, it ended 606 streams. After a restart, three rounds of reconnecting still left 66 agents refused with 503.
- With just r0's 999 links down, as its neighbors' agents would report if it died, a restart and 1,000 reconnects gave 81 agents a 503. Their retries worked.
- With those links and r0 down, and one more link flapping, 15 streams were ended and a clear got 500.

With 2 GB and 5,000 links down, no stream was ended or refused, and the server peaked at about 900 MB.

### For the owner to decide
README.md or NOTES.md names the gaps in 1 to 6. I tried each, and each could lose traffic. "The square" is README.md's first topology. To keep an upload waiting for its plan, I added a large ring with tunnels to it.
1. **A report made while an upload is being planned can land on the wrong link.** Upload the square with the ids S-E and N-D swapped. While it's planned, S's agent reports S-E and gets its repairs. Once the plan is in use, S's table is empty, N's repairs go round a healthy link, and its repair for E goes through S and over the dead one. S's agent then gets 403 for clearing its report. While the upload is waiting, N's agent can also clear what S's reported. Should an upload that gives an id to other routers be refused?
2. **A rename can still lose a failure without warning.** Have S-E reported while an upload that calls it S-E2 is being planned. Once that's in use, S's table is empty, and when S-N fails too, S is told to repair over S-E2. S's agent gets 403 for the id that it knows. S's table is also emptied by two uploads in quick succession, one without the failed S-E and one with S-E2, though the first is never put to use. An upload in which a failed router swaps names with another is accepted too.
3. **One end's agent can end what a monitor or the other end reported.** The monitor reports S-E, E's agent clears it, and S's repairs are withdrawn. The ticket asks for this, but it's a risk for a link that's dead in one direction.
4. **An agent that has dropped its repairs may not be sent them again.** README.md has it drop them once routing settles. If its link is then cleared and fails again while it's disconnected, a reconnect with its `Last-Event-ID` gets no event, where an agent that stayed is sent the table afresh. Should README.md tell agents to forget the id when they drop their repairs?
5. **Uploads that keep coming are never used.** Fifteen large ones, a second apart, all got 202, and the version from before them was still in use.
6. **A removed operator can go on reading repairs** with an agent's key that they made, and so learn names and failures, until someone revokes it. The router that uses that key gets 403 for its reports.
7. **A hub that's reported link by link is slower than README.md's worst time.** On the bug's topology, with short names and 2 GB, all agents had their tables 4.3 s after r0 was reported. When its neighbors' agents reported its 999 links instead, that took 17 s (12 to 16 s in other runs, and 1.7 s with no tunnels), against README.md's 6.7 s for a hub.

### What else I tried
- 700 random networks of up to 12 routers, with ties, parallel links, one-way metrics, the largest metrics, islands and partial tunnel lists. Routes, paths, coverage, agents' rights and some 24,000 repair entries, both read and streamed, matched a model of my own.
- Hubs, rings, a wheel, a grid and a line of 1,000 routers. Each was planned within 6 s, and the line's distance of 999 × 65535 was exact.
- Kills and a SIGTERM during planning, five kills in a row, and uploads that overtook one another. The last upload got its plan within seconds, with the failure that was reported meanwhile.
- Strangers, encoded and odd paths, a query or a body that names another link, names such as `keys` and `::1`, odd JSON, repeated idempotency keys, 132 operators, and an operator who was removed and added again under the same name.
- One agent flapping its link as fast as it could. With little else down, others still had their repairs within 0.04 s.

I didn't try a full disk or a power cut, which the project's simulated tests cover.
