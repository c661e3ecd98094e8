#!/usr/bin/env python3
# The first probe starts within 20 s in a data center of 50,000 servers, and every path is right.
import random, signal, time
from pathlib import Path
from harness import rows_in, running, wait_until, write_pairs, write_topology

PROMPTLY = 20
COUNT, RACK = 50_000, 40
servers = [f"h{i}" for i in range(COUNT)]
leaves = [f"leaf{i}" for i in range(COUNT // RACK)]
spines = [f"sp{i}" for i in range(4)]

def leaf_of(i): return leaves[i // RACK]
def link(a, b, **more): return {"name": f"{a}-{b}", "between": [a, b], **more}

uplinks = [link(server, leaf_of(i)) for i, server in enumerate(servers)]
fabric = [link(leaf, spine) for leaf in leaves for spine in spines]
plain = {"nodes": servers + leaves + spines, "servers": servers, "links": uplinks + fabric}

# Each server has one pair, with the next rack.
pairs = [(i, (i + RACK) % COUNT) for i in range(COUNT)]

def path_by(spine, i, j):
    return [f"h{i}-{leaf_of(i)}", f"{leaf_of(i)}-{spine}", f"{leaf_of(j)}-{spine}", f"h{j}-{leaf_of(j)}"]

def expect_paths(topology, lines, paths):
    write_topology(topology)
    write_pairs(line.split() for line in lines)
    probed = Path("probed")
    probed.unlink(missing_ok=True)
    began = time.monotonic()
    with running("sh", "-c", "touch probed; sleep 60") as prober:
        wait_until(prober, probed.exists, within=PROMPTLY)
        print(f"{time.monotonic() - began:.1f} s")
        prober.send_signal(signal.SIGTERM)
        report = prober.communicate(timeout=60)[0]

    assert [row[5].split(",") for row in rows_in(report)] == paths

lines = [f"h{i} h{j}" for i, j in pairs]
by_first_spine = [path_by("sp0", i, j) for i, j in pairs]
expect_paths(plain, lines, by_first_spine)

# So it does however the pairs are ordered or steered, and whatever else the network has.
shuffled = random.Random(1).sample(range(COUNT), COUNT)
expect_paths(plain, [lines[n] for n in shuffled], [by_first_spine[n] for n in shuffled])

by_own_spine = [path_by(spines[j % 4], i, j) for i, j in pairs]
expect_paths(plain, [f"h{i} h{j} via {spines[j % 4]}" for i, j in pairs], by_own_spine)

routes = [{"at": leaf_of(i), "to": f"h{j}", "via": f"{leaf_of(i)}-{spines[j % 4]}"} for i, j in pairs]
expect_paths(plain | {"routes": routes}, lines, by_own_spine)

standby = [link(server, leaves[i // RACK ^ 1], cost=9) for i, server in enumerate(servers)]
expect_paths(plain | {"links": uplinks + standby + fabric}, lines, by_first_spine)

priced = [each | {"cost": 1 + i % 3} for i, each in enumerate(uplinks)]
expect_paths(plain | {"links": priced + fabric}, lines, by_first_spine)

expect_paths(plain | {"servers": []}, lines, by_first_spine)
