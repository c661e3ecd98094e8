#!/usr/bin/env python3
# Stops the whole job as a service manager does: first the prober, then every process under it.
# Whether a probe's exit or the signal reaches the prober first is a race, so it's tried many times.
import contextlib, itertools, os, signal, time
from pathlib import Path
from harness import (
    STOP_SIGNALS, line_count, results, rows_in, running, saved_lines, wait_until, write_separate_pairs)

pairs = write_separate_pairs(100)
pids = Path("pids")

# If it's cut short, it prints its figure so far and exits with 0.
PROBE = 'trap "echo 12; exit 0" TERM; sleep 60 & echo $PPID $$ $! >> pids; wait; echo 940'

def stop_job(kind, state):
    pids.write_text("")
    results.write_text("")
    with running("--results", results, "sh", "-c", PROBE) as prober:
        wait_until(prober, lambda: line_count(pids) >= len(pairs))
        under_it = [int(pid) for pid in pids.read_text().split()]
        if state == "suspended":
            prober.send_signal(signal.SIGSTOP)
            time.sleep(0.1)
        prober.send_signal(kind)
        if state != "running": prober.send_signal(signal.SIGCONT)
        for pid in under_it:
            with contextlib.suppress(ProcessLookupError): os.kill(pid, signal.SIGTERM)
        report = prober.communicate(timeout=30)[0]

    assert prober.returncode == -kind, prober.returncode
    expected = [[a, b, "failed", "-", "0.000", a + b, "interrupted"] for a, b in pairs]
    assert rows_in(report) == expected, report
    saved = [(line["result"], line["detail"]) for line in saved_lines()]
    assert saved == [("failed", "interrupted")] * len(pairs)

# A service manager may send SIGCONT in case the job is suspended, whether or not it is.
for _, kind in itertools.product(range(15), STOP_SIGNALS):
    for state in ["running", "only_continued", "suspended"]: stop_job(kind, state)
