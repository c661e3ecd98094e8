# Notes

## Open questions
- **What does "routing" hold?** SPEC.md doesn't say. Here each node forwards along the cheapest way
  to the destination, unless the topology gives it a static route. Where two ways cost the same, it
  takes the link that's listed first. A network that spreads traffic over equal ways (ECMP) may take
  another, and two probes could then meet there. Such ways should be described as one link.
- **Do two probes share a link if they cross it in opposite directions?** Here they do, which is the
  safe reading: a probe's acknowledgements flow against it.
- **Does "as many at once as it can" mean the largest possible set?** Finding that is NP-hard, and
  would reorder the list. Here probes start in the list's order until no other fits.

## Rules that must always hold
1. Two probes that are running at the same time never have a link in common.
2. A probe's path is a connected sequence of links from its source to its destination, with no link
   repeated. Otherwise its destination is reported as unreachable.
3. A probe that times out keeps its links until its process is known to have exited.
4. Every probe that I asked for is reported exactly once: as measured, failed, timed out or
   unreachable.
5. No probe is left waiting for links while all of its links are free.
6. I'm never given a throughput from a probe that didn't finish properly.
