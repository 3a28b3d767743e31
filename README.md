# Loop-Free Alternate Planner

An HTTP service that stores a link-state topology, precomputes loop-free alternates, and streams repairs to routers when a link or a router fails.
