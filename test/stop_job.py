#!/usr/bin/env python3
# Stops the whole job as a service manager does: first the prober, then every process under it.
# Whether a probe's exit or the signal reaches the prober first is a race, so it's tried many times.
import contextlib, itertools, json, os, signal, subprocess, time
from pathlib import Path

ends = [(f"a{number}", f"b{number}") for number in range(100)]
links = [{"name": a + b, "between": [a, b]} for a, b in ends]
Path("net.json").write_text(json.dumps({"nodes": [n for e in ends for n in e], "links": links}))
Path("pairs.txt").write_text("".join(f"{a} {b}\n" for a, b in ends))
pids, results = Path("pids"), Path("results.jsonl")

# If it's cut short, it prints its figure so far and exits with 0.
PROBE = 'trap "echo 12; exit 0" TERM; sleep 60 & echo $PPID $$ $! >> pids; wait; echo 940'

def stop_job(kind, state):
    pids.write_text("")
    results.write_text("")
    options = f"--topology net.json --pairs pairs.txt --results {results} sh -c".split()
    prober = subprocess.Popen(
        [os.environ["PROGRAM"], *options, PROBE], stdout=subprocess.PIPE, text=True,
        preexec_fn=lambda: signal.signal(kind, signal.SIG_DFL))  # We may have it ignored.
    try:
        while pids.read_text().count("\n") < len(ends):
            assert prober.poll() is None, "the prober ended by itself"
            time.sleep(0.01)
        under_it = [int(pid) for pid in pids.read_text().split()]
        if state == "suspended":
            prober.send_signal(signal.SIGSTOP)
            time.sleep(0.1)
        prober.send_signal(kind)
        if state != "running": prober.send_signal(signal.SIGCONT)
        for pid in under_it:
            with contextlib.suppress(ProcessLookupError): os.kill(pid, signal.SIGTERM)
        report = prober.communicate(timeout=30)[0]
    finally:
        prober.kill()

    assert prober.returncode == -kind, prober.returncode
    rows = [line.split() for line in report.splitlines()[1:]]
    assert rows == [[a, b, "failed", "-", "0.000", a + b, "interrupted"] for a, b in ends], report
    saved = [json.loads(line) for line in results.read_text().splitlines()]
    assert [(line["result"], line["detail"]) for line in saved] == [("failed", "interrupted")] * 100

# A service manager may send SIGCONT in case the job is suspended, whether or not it is.
SIGNALS = [signal.SIGTERM, signal.SIGINT, signal.SIGHUP]
for _, kind in itertools.product(range(15), SIGNALS):
    for state in ["running", "only_continued", "suspended"]: stop_job(kind, state)
