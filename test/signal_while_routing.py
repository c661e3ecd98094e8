#!/usr/bin/env python3
# Whenever a signal comes, it ends the prober promptly, and if a probe has run there's a whole report.
# This network's paths take seconds to work out, and on the simulated machine they'd take no time.
# That's because each link has a cost of its own, so no two destinations are cabled alike.
import itertools
from pathlib import Path
from harness import STOP_SIGNALS, happens, rows_in, running, write_pairs, write_topology

PROMPTLY = 3

servers = [f"s{number}" for number in range(30_000)]
racks = [f"r{number}" for number in range(750)]
above = {rack: "core" for rack in racks} | {s: racks[i // 40] for i, s in enumerate(servers)}
links = [{"name": node, "between": [node, parent], "cost": 1 + i}
         for i, (node, parent) in enumerate(above.items())]
pairs = [["s0", server] for server in servers[1:]]
write_topology({"nodes": ["core", *above], "links": links})
write_pairs(pairs)
has_probed = Path("probed").exists

# Sends the signal after this delay, or once a probe is running if that's sooner.
def interrupt(kind, delay):
    with running("sh", "-c", "touch probed; sleep 60") as prober:
        happens(has_probed, within=delay, prober=prober)
        prober.send_signal(kind)
        report = prober.communicate(timeout=PROMPTLY)[0]

    assert prober.returncode == -kind, (kind, delay, prober.returncode)
    if report or has_probed():
        rows = rows_in(report)
        assert [row[:2] + row[-1:] for row in rows] == [pair + ["interrupted"] for pair in pairs]

# Each run gets further than the last, until one reaches its probes.
for number, kind in enumerate(itertools.cycle(STOP_SIGNALS)):
    interrupt(kind, delay=0.01 * 4**number)
    if has_probed(): break
