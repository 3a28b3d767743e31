# Notes

## Open questions
- **Who ends a failure?** The spec only has reports. Here a failure stands until a monitor or an operator clears it, even across uploads.
- **Is there more than one network?** Here a server has one topology, which all of its operators share.
- **Must an agent see every change that it missed?** Here it doesn't. A repair that it missed may cross something that has failed since, so it's only sent what holds now.

## Rules that must always hold
1. A backup never sends my traffic back. N is offered for destination D at router S only if distance(N, D) < distance(N, S) + distance(S, D).
2. A backup that's called node-protecting never needs the next router. It meets the same inequality with the primary next router in place of S.
3. No repair sends my traffic over a link or through a router that's reported as failed, at its first hop or at any later one.
4. Repairs never send my traffic round in a loop.
5. Metrics are 1 to 65535, and a distance is the exact length of a shortest path, with no overflow.
6. A failure that I reported is never forgotten, even if it came during a recomputation or just before a crash.
7. An agent that reconnects ends up with the same repairs as one that never left.
