#!/usr/bin/env python3
# Suspends the prober, lets real probes finish meanwhile, and tells it to stop as it's resumed.
import json, os, signal, subprocess, time
from pathlib import Path

ends = [(f"a{number}", f"b{number}") for number in range(300)]
links = [{"name": a + b, "between": [a, b]} for a, b in ends]
Path("net.json").write_text(json.dumps({"nodes": [n for e in ends for n in e], "links": links}))
began, go, results = Path("began"), Path("go"), Path("results.jsonl")

# Each notes its source and its watcher, and finishes once there's a file named go. But if its
# source ends with 7 it runs on, and would give a wrong figure when it's stopped.
PROBE = """
trap 'echo 12; exit 0' TERM
echo $1 $PPID >> began
case $1 in *7) sleep 60 & wait; esac
until [ -e go ]; do sleep 0.2; done
echo 940
"""

def wait_until(condition):
    due = time.monotonic() + 60
    while not condition():
        assert time.monotonic() < due
        time.sleep(0.001)

def state_of(pid): return Path(f"/proc/{pid}/stat").read_text().rpartition(") ")[2][0]
def watchers(): return dict(line.split() for line in began.read_text().splitlines())

def expect_figures_kept(count, started, pause, signals, timeout=60):
    Path("pairs.txt").write_text("".join(f"{a} {b}\n" for a, b in ends[:count]))
    began.write_text("")
    results.write_text("")
    go.unlink(missing_ok=True)
    stop = next(kind for kind in signals if kind != signal.SIGCONT)
    options = f"--topology net.json --pairs pairs.txt --results {results} --timeout {timeout}s"
    prober = subprocess.Popen(
        [os.environ["PROGRAM"], *options.split(), "sh", "-c", PROBE, "sh"],
        stdout=subprocess.PIPE, text=True, process_group=0,
        preexec_fn=lambda: [signal.signal(kind, signal.SIG_DFL) for kind in [stop, signal.SIGTSTP]])
    try:
        wait_until(lambda: began.read_text().count("\n") >= started)
        prober.send_signal(pause)
        wait_until(lambda: state_of(prober.pid) == "T")
        go.touch()
        time.sleep(0.3 if timeout == 60 else timeout)
        finished = {source: pid for source, pid in watchers().items() if not source.endswith("7")}
        wait_until(lambda: all(state_of(pid) == "Z" for pid in finished.values()))
        time.sleep(1)  # One that ends in the last instant of a suspension may be interrupted.
        for kind in signals: prober.send_signal(kind)
        report = prober.communicate(timeout=30)[0]
    finally:
        prober.kill()

    assert prober.returncode == -stop, prober.returncode
    rows = {cells[0]: cells[2:4] + cells[6:] for cells in map(str.split, report.splitlines()[1:])}
    saved = {line["source"]: line["mbits"] for line in map(json.loads, results.open())}
    assert len(rows) == count, report
    for source, row in rows.items():
        if source in finished:
            assert row == ["measured", "940"] and saved[source] == 940, (source, row)
        elif source.endswith("7") and timeout == 60:
            assert row == ["failed", "-", "interrupted"] and saved.get(source) is None, (source, row)

expect_figures_kept(20, 20, signal.SIGSTOP, [signal.SIGTERM, signal.SIGCONT])
expect_figures_kept(100, 100, signal.SIGTSTP, [signal.SIGINT, signal.SIGCONT])
expect_figures_kept(100, 100, signal.SIGSTOP, [signal.SIGCONT, signal.SIGHUP])

# By the time that it's resumed, the timeouts have run out.
expect_figures_kept(60, 60, signal.SIGSTOP, [signal.SIGTERM, signal.SIGCONT], timeout=8)

# It's most likely in the middle of starting a probe.
for started in range(5, 10):
    expect_figures_kept(300, started, signal.SIGSTOP, [signal.SIGTERM, signal.SIGCONT])
