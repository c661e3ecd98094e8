#!/usr/bin/env python3
# Suspends the prober, lets real probes finish meanwhile, and tells it to stop as it's resumed.
import signal, time
from pathlib import Path
from harness import (
    line_count, results, rows_in, running, saved_lines, state_of, wait_until, write_separate_pairs)

began, go = Path("began"), Path("go")

# Each notes its source and its watcher, and finishes once there's a file named go. But if its
# source ends with 7 it runs on, and would give a wrong figure when it's stopped.
PROBE = """
trap 'echo 12; exit 0' TERM
echo $1 $PPID >> began
case $1 in *7) sleep 60 & wait; esac
until [ -e go ]; do sleep 0.2; done
echo 940
"""

def runs_on(source): return source.endswith("7")
def watchers(): return dict(line.split() for line in began.read_text().splitlines())

# Pauses the prober once `started` of its `count` probes have begun, for at least `seconds`, and then
# sends it the signals. Checks that each probe that finished keeps its figure. Returns the row and
# any saved figure of each that would have run on.
def expect_figures_kept(count, started, pause, signals, seconds, timeout):
    write_separate_pairs(count)
    began.write_text("")
    results.write_text("")
    go.unlink(missing_ok=True)
    arguments = ["--results", results, "--timeout", f"{timeout}s", "sh", "-c", PROBE, "sh"]
    with running(*arguments, process_group=0) as prober:
        wait_until(prober, lambda: line_count(began) >= started, every=0.001)
        prober.send_signal(pause)
        wait_until(prober, lambda: state_of(prober.pid) == "T")
        go.touch()
        time.sleep(seconds)
        finished = {source: pid for source, pid in watchers().items() if not runs_on(source)}
        wait_until(prober, lambda: all(state_of(pid) == "Z" for pid in finished.values()))
        time.sleep(1)  # One that ends in the last instant of a suspension may be interrupted.
        for kind in signals: prober.send_signal(kind)
        report = prober.communicate(timeout=30)[0]

    stop = next(kind for kind in signals if kind != signal.SIGCONT)
    assert prober.returncode == -stop, prober.returncode
    rows = {cells[0]: cells[2:4] + cells[6:] for cells in rows_in(report)}
    saved = {line["source"]: line["mbits"] for line in saved_lines()}
    assert len(rows) == count, report
    for source in finished:
        assert rows[source] == ["measured", "940"] and saved[source] == 940, (source, rows[source])
    return {source: (row, saved.get(source)) for source, row in rows.items() if runs_on(source)}

# The pause is over long before any timeout, so the probes that run on are interrupted.
def try_short_pause(count, started, pause, signals):
    unfinished = expect_figures_kept(count, started, pause, signals, seconds=0.3, timeout=60)
    for source, (row, figure) in unfinished.items():
        assert row == ["failed", "-", "interrupted"] and figure is None, (source, row)

try_short_pause(20, 20, signal.SIGSTOP, [signal.SIGTERM, signal.SIGCONT])
try_short_pause(100, 100, signal.SIGTSTP, [signal.SIGINT, signal.SIGCONT])
try_short_pause(100, 100, signal.SIGSTOP, [signal.SIGCONT, signal.SIGHUP])

# It's most likely in the middle of starting a probe.
for started in range(5, 10):
    try_short_pause(300, started, signal.SIGSTOP, [signal.SIGTERM, signal.SIGCONT])

# By the time that it's resumed, the timeouts have run out.
expect_figures_kept(60, 60, signal.SIGSTOP, [signal.SIGTERM, signal.SIGCONT], seconds=8, timeout=8)
