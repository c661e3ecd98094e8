#!/usr/bin/env python3
# Whenever a signal comes, it ends the prober promptly, and if a probe has run there's a whole report.
# This network's paths take seconds to work out, and on the simulated machine they'd take no time.
# That's because each link has a cost of its own, so no two destinations are cabled alike.
import itertools, json, os, signal, subprocess, time
from pathlib import Path

PROMPTLY = 3
SIGNALS = [signal.SIGTERM, signal.SIGINT, signal.SIGHUP]

servers = [f"s{number}" for number in range(30_000)]
racks = [f"r{number}" for number in range(750)]
above = {rack: "core" for rack in racks} | {s: racks[i // 40] for i, s in enumerate(servers)}
links = [{"name": node, "between": [node, parent], "cost": 1 + i}
         for i, (node, parent) in enumerate(above.items())]
pairs = [["s0", server] for server in servers[1:]]
Path("net.json").write_text(json.dumps({"nodes": ["core", *above], "links": links}))
Path("pairs.txt").write_text("\n".join(" ".join(pair) for pair in pairs))
has_probed = Path("probed").exists

# Sends the signal after this delay, or once a probe is running if that's sooner.
def interrupt(kind, delay):
    options = "--topology net.json --pairs pairs.txt sh -c".split()
    prober = subprocess.Popen(
        [os.environ["PROGRAM"], *options, "touch probed; sleep 60"],
        stdout=subprocess.PIPE, text=True,
        preexec_fn=lambda: signal.signal(kind, signal.SIG_DFL))  # We may have it ignored.
    try:
        due = time.monotonic() + delay
        while time.monotonic() < due and not has_probed():
            assert prober.poll() is None, "the prober ended by itself"
            time.sleep(0.01)
        prober.send_signal(kind)
        report = prober.communicate(timeout=PROMPTLY)[0]
    finally:
        prober.kill()

    assert prober.returncode == -kind, (kind, delay, prober.returncode)
    if report or has_probed():
        rows = [line.split() for line in report.splitlines()[1:]]
        assert [row[:2] + row[-1:] for row in rows] == [pair + ["interrupted"] for pair in pairs]

# Each run gets further than the last, until one reaches its probes.
for number, kind in enumerate(itertools.cycle(SIGNALS)):
    interrupt(kind, delay=0.01 * 4**number)
    if has_probed(): break
