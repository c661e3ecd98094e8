#!/usr/bin/env python3
# A signal ends the prober promptly, even on a network whose paths take many seconds to work out.
# The simulated machine can't show this, since computing takes no time there.
import json, os, signal, subprocess, time
from pathlib import Path

PROMPTLY = 3

servers = [f"s{number}" for number in range(20_000)]
racks = [f"r{number}" for number in range(500)]
above = {rack: "core" for rack in racks} | {s: racks[i // 40] for i, s in enumerate(servers)}
links = [{"name": node, "between": [node, parent]} for node, parent in above.items()]
Path("net.json").write_text(json.dumps({"nodes": ["core", *above], "links": links}))
Path("pairs.txt").write_text("".join(f"s0 {server}\n" for server in servers[1:]))

options = "--topology net.json --pairs pairs.txt sh -c".split()
prober = subprocess.Popen([os.environ["PROGRAM"], *options, "sleep 60"], stdout=subprocess.DEVNULL)
try:
    time.sleep(1)
    prober.send_signal(signal.SIGTERM)
    assert prober.wait(timeout=PROMPTLY) == -signal.SIGTERM
finally:
    prober.kill()
