#!/usr/bin/env python3
# Runs real probes that start helpers, on a drawn network. The simulated machine can't show this,
# since it doesn't track a probe's tree. Each probe locks a file for each of its links, and its
# helper inherits the locks, so they last until both have exited.
import itertools, json, random, sys, time
from pathlib import Path
from harness import rows_in, running, write_pairs, write_topology

TIMEOUT, GRACE = 5, 1

# For each behavior: the least time that it holds its links, its result and its detail.
BEHAVIORS = {
    "alone": (0, "measured", ""),
    "crashes": (0, "failed", "exit code 3"),
    "helper_lingers": (0.1, "measured", ""),
    "helper_stays": (GRACE, "failed", "left processes running"),
    "hangs_with_helper": (TIMEOUT + GRACE, "timed-out", ""),
}

Path("probe.py").write_text("""
import fcntl, json, os, signal, sys, time
source, destination = sys.argv[1:]
probe = json.load(open("plan.json"))[f"{source} {destination}"]
locks = [open(f"{link}.lock", "w") for link in probe["path"]]
for lock in locks: fcntl.flock(lock, fcntl.LOCK_EX | fcntl.LOCK_NB)
with open(f"{source}-{destination}.start", "x") as start: start.write(str(time.monotonic()))
print(probe["figure"], flush=True)

behavior = probe["behavior"]
if "helper" in behavior and os.fork() == 0:
    os.setsid()
    signal.signal(signal.SIGTERM, signal.SIG_IGN)
    os.closerange(0, 3)
    time.sleep(0.1 if behavior == "helper_lingers" else 60)
    os._exit(0)
if behavior == "hangs_with_helper": time.sleep(60)
sys.exit(3 if behavior == "crashes" else 0)
""")

# The network is a tree, so each pair has just one path. A link is named for its lower node.
rng = random.Random(1)
nodes = [f"n{number}" for number in range(40)]
parent = {node: rng.choice(nodes[:i]) for i, node in enumerate(nodes) if i > 0}

def links_to_root(node):
    return [node] + links_to_root(parent[node]) if node in parent else []

def path_between(source, destination):
    up, down = links_to_root(source), links_to_root(destination)
    return [link for link in up + down[::-1] if (link in up) != (link in down)]

behaviors = ["hangs_with_helper"] * 2 + ["helper_stays"] * 5 + ["helper_lingers"] * 20
behaviors += ["crashes"] * 5 + ["alone"] * 28
rng.shuffle(behaviors)
pairs = rng.sample(list(itertools.permutations(nodes, 2)), len(behaviors))
plan = {
    f"{a} {b}": {"path": path_between(a, b), "figure": f"{900 + i}.5", "behavior": behaviors[i]}
    for i, (a, b) in enumerate(pairs)
}

links = [{"name": node, "between": [node, above]} for node, above in parent.items()]
write_topology({"nodes": nodes, "links": links})
write_pairs(pairs)
Path("plan.json").write_text(json.dumps(plan))

began = time.monotonic()
with running("--timeout", f"{TIMEOUT}s", "--grace", f"{GRACE}s", sys.executable, "probe.py") as prober:
    report = prober.communicate(timeout=120)[0]
assert prober.returncode == 1, report

rows = rows_in(report)
assert len(rows) == len(plan), report
for cells, (pair, probe) in zip(rows, plan.items()):
    _, result, detail = BEHAVIORS[probe["behavior"]]
    figure = probe["figure"] if result == "measured" else "-"
    probe["waited"] = float(cells.pop(4))
    assert cells == f"{pair} {result} {figure} {','.join(probe['path'])} {detail}".split(), cells
    probe["start"] = float(Path(pair.replace(" ", "-") + ".start").read_text()) - began

# A waiting time is no later than the probe's start, and covers those that had its links before.
ROUNDING = 0.002
for pair, probe in plan.items():
    ahead = [other for other in plan.values()
             if other["start"] < probe["start"] and set(other["path"]) & set(probe["path"])]
    earliest = max([0] + [other["waited"] + BEHAVIORS[other["behavior"]][0] for other in ahead])
    latest = probe["start"] if ahead else 0
    assert earliest - ROUNDING <= probe["waited"] <= latest + ROUNDING, (pair, probe, report)
