# prober

Schedules throughput probes so that no two share a link. SPEC.md describes it.
