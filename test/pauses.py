#!/usr/bin/env python3
# Pauses and resumes the prober over and over, while probes start back to back.
# Only a few pauses in a thousand catch a new process just as it leaves the prober's group.
import json, os, random, signal, subprocess, time
from pathlib import Path

ends = [(f"a{number}", f"b{number}") for number in range(40)]
links = [{"name": a + b, "between": [a, b]} for a, b in ends]
nodes = ["slow", *(node for pair in ends for node in pair)]
pairs = ends * 50 + [("slow", "slow")]
Path("net.json").write_text(json.dumps({"nodes": nodes, "links": links}))
Path("pairs.txt").write_text("".join(f"{a} {b}\n" for a, b in pairs))
results = Path("results.jsonl")

def survey(pause):
    results.write_text("")
    options = f"--topology net.json --pairs pairs.txt --results {results} --timeout 5s sh -c"
    with open("report", "w") as report:
        prober = subprocess.Popen(
            [os.environ["PROGRAM"], *options.split(), "[ $0 != slow ] || sleep 600; echo 940"],
            stdout=report, process_group=0,
            preexec_fn=lambda: signal.signal(signal.SIGTSTP, signal.SIG_DFL))
    try:
        size, saved_at, pauses = 0, time.monotonic(), 0
        while prober.poll() is None:
            pause(prober.pid)
            pauses += 1
            if results.stat().st_size > size:
                size, saved_at = results.stat().st_size, time.monotonic()
            assert time.monotonic() - saved_at < 25, f"it hung within {pauses} pauses"
    finally:
        prober.kill()

    rows = [line.split()[:3] for line in Path("report").read_text().splitlines()[1:]]
    assert rows == [[a, b, "timed-out" if a == "slow" else "measured"] for a, b in pairs]
    assert prober.returncode == 1 and results.read_text().count("\n") == len(pairs)

def briefly(group):
    os.killpg(group, signal.SIGSTOP)
    time.sleep(0.001)
    os.killpg(group, signal.SIGCONT)
    time.sleep(0.001)

# By either signal, to the prober or its group, and for anything from an instant to several rounds
# of the lookout.
def in_any_way(prober, rng=random.Random(1)):
    send = rng.choice([os.kill, os.killpg, os.killpg])
    send(prober, rng.choice([signal.SIGSTOP, signal.SIGSTOP, signal.SIGTSTP]))
    time.sleep(rng.choices([0, 0.001, 0.05], weights=[30, 30, 1])[0])
    send(prober, signal.SIGCONT)
    time.sleep(rng.choice([0, 0.001]))

survey(briefly)
survey(in_any_way)
