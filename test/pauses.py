#!/usr/bin/env python3
# Pauses and resumes the prober over and over, while probes start back to back.
# Only a few pauses in a thousand catch a new process just as it leaves the prober's group.
import os, random, signal, time
from pathlib import Path
from harness import line_count, results, rows_in, running, write_pairs, write_separate_pairs

# The last pair takes no link, and its probe runs until its timeout.
SLOW = ("a0", "a0")
pairs = write_separate_pairs(40) * 50 + [SLOW]
write_pairs(pairs)
PROBE = "[ $0 != $1 ] || sleep 600; echo 940"

def survey(pause):
    results.write_text("")
    arguments = ["--results", results, "--timeout", "5s", "sh", "-c", PROBE]
    with open("report", "w") as report, running(*arguments, stdout=report, process_group=0) as prober:
        size, saved_at, pauses = 0, time.monotonic(), 0
        while prober.poll() is None:
            pause(prober.pid)
            pauses += 1
            if results.stat().st_size > size:
                size, saved_at = results.stat().st_size, time.monotonic()
            assert time.monotonic() - saved_at < 25, f"it hung within {pauses} pauses"

    rows = [row[:3] for row in rows_in(Path("report").read_text())]
    assert rows == [[a, b, "timed-out" if (a, b) == SLOW else "measured"] for a, b in pairs]
    assert prober.returncode == 1 and line_count(results) == len(pairs)

def briefly(group):
    os.killpg(group, signal.SIGSTOP)
    time.sleep(0.001)
    os.killpg(group, signal.SIGCONT)
    time.sleep(0.001)

# By either signal, to the prober or its group, and for anything from an instant to several rounds
# of the lookout.
def in_any_way(prober, rng=random.Random(1)):
    send = rng.choice([os.kill, os.killpg, os.killpg])
    send(prober, rng.choice([signal.SIGSTOP, signal.SIGSTOP, signal.SIGTSTP]))
    time.sleep(rng.choices([0, 0.001, 0.05], weights=[30, 30, 1])[0])
    send(prober, signal.SIGCONT)
    time.sleep(rng.choice([0, 0.001]))

survey(briefly)
survey(in_any_way)
