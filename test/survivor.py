#!/usr/bin/env python3
# A real process that SIGKILL doesn't end keeps its probe's links. This script plays the stuck
# kernel call by tracing the probe's helper, and holding it at its exit.
import ctypes, os, sys, time
from pathlib import Path
from harness import rows_in, start, wait_until, write_pairs, write_topology

PTRACE_DETACH, PTRACE_SEIZE, PTRACE_O_TRACEEXIT = 17, 0x4206, 0x40
HOLD_SECONDS = 8

write_topology({"nodes": ["a", "b"], "links": [{"name": "ab", "between": ["a", "b"]}]})
write_pairs([("a", "b"), ("b", "a")])
Path("probe").write_text("""#!/bin/sh
if [ "$1" = a ]; then sleep 60 & echo $! > pid.new; mv pid.new pid; wait; fi
test -e released && echo 940
""")
os.chmod("probe", 0o755)

prober = start("--timeout", "3s", "--grace", "0s", "./probe")
wait_until(prober, Path("pid").exists)

helper = int(Path("pid").read_text())
ptrace = ctypes.CDLL(None).ptrace
if ptrace(PTRACE_SEIZE, helper, 0, PTRACE_O_TRACEEXIT) != 0:
    prober.communicate()
    Path(os.environ["SKIP_FILE"]).write_text("this machine doesn't allow ptrace")
    sys.exit(0)

time.sleep(HOLD_SECONDS)
Path("released").touch()
ptrace(PTRACE_DETACH, helper, 0, 0)

report = prober.communicate(timeout=90)[0]
first, second = rows_in(report)
assert first == ["a", "b", "timed-out", "-", "0.000", "ab"], report
assert second[:4] == ["b", "a", "measured", "940"] and float(second[4]) >= HOLD_SECONDS, report
