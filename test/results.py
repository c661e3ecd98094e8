#!/usr/bin/env python3
# Tries --results with real files, locks and processes, and on a mesh of over 20,000 pairs.
import itertools, json, os, resource, subprocess
from pathlib import Path
from harness import (
    line_count, results, rows_in, saved_lines, start, wait_until, write_pairs, write_topology)

servers = [f"s{number}" for number in range(144)]
links = [{"name": f"{server}-up", "between": [server, "switch"]} for server in servers]
write_topology({"nodes": ["switch", *servers], "links": links})
mesh = list(itertools.permutations(servers, 2))

# Each pair has a figure of its own, with every digit that a float can hold.
def figure(pair): return float(f"1{pair[0][1:]}.{pair[1][1:]}0123456789012345")
PRINTS_FIGURE = 'echo "1${1#s}.${2#s}0123456789012345"'

def begin_survey(pairs):
    write_pairs(pairs)
    results.unlink(missing_ok=True)

def start_saving(probe=PRINTS_FIGURE, file=results, limit=None, stderr=subprocess.PIPE):
    return start("--results", file, "sh", "-c", probe, "sh", limit=limit, stderr=stderr)

def finish(prober):
    try: report, errors = prober.communicate(timeout=50)
    finally: prober.kill()
    return prober.returncode, rows_in(report), errors

def saved():
    lines = saved_lines()
    assert all(line["mbits"] == figure((line["source"], line["destination"])) for line in lines)
    return [(line["source"], line["destination"]) for line in lines]

def expect_report(rows, pairs, earlier):
    assert len(rows) == len(pairs)
    for row, pair in zip(rows, pairs):
        assert (*row[:3], float(row[3])) == (*pair, "measured", figure(pair)), row
        assert " ".join(row).endswith("from an earlier run") == (pair in earlier), row

def expect_to_finish(pairs, **options):
    earlier = set(saved()) if results.exists() else set()
    code, rows, errors = finish(start_saving(**options))
    assert (code, errors) == (0, ""), (code, errors)
    expect_report(rows, pairs, earlier)
    assert sorted(saved()) == sorted(pairs)

# The largest survey has just its last few hundred pairs left to probe.
begin_survey(mesh)
results.write_text("".join(json.dumps({
    "source": a, "destination": b, "result": "measured", "mbits": figure((a, b)), "waited": 0,
    "path": [f"{a}-up", f"{b}-up"], "detail": "", "ended": "2027-01-07T09:30:00Z",
}) + "\n" for a, b in mesh[:-300]))
expect_to_finish(mesh)

# A run can start straight after the last was killed, without waiting for it to be gone. The first
# pair's probe takes no link and hangs, so no run can end before it's killed.
pairs = [("s0", "s0"), *mesh[::20]]
begin_survey(pairs)
killed = []
for count in range(50, 550, 50):
    prober = start_saving(f"if [ $1 = $2 ]; then touch began{count}; sleep 60; fi; {PRINTS_FIGURE}")
    wait_until(prober, lambda: Path(f"began{count}").exists() and line_count(results) >= count)
    prober.kill()
    killed.append(prober)
assert all(finish(prober)[0] == -9 for prober in killed)
expect_to_finish(pairs)

# While one run has the file, another is refused, even by another name.
pairs = mesh[:2]
begin_survey(pairs)
first = start_saving(f'if [ "$2" = s2 ]; then until [ -e go ]; do sleep 0.05; done; fi; {PRINTS_FIGURE}')
wait_until(first, lambda: line_count(results) == 1)
os.symlink(results, "link")
for name in [results, "link"]:
    assert finish(start_saving(file=name)) == (2, [], f"prober: {name}: in use by another run\n")
Path("go").touch()
assert finish(first)[0] == 0 and saved() == pairs

os.mkfifo("pipe")
for name in ["pipe", ".", "/dev/null", "/dev/stdout", "/proc/version"]:
    assert finish(start_saving("touch probed", file=name))[:2] == (2, []), name
assert not Path("probed").exists()

# The file can't grow beyond a few lines. It makes no difference if nobody reads the message.
pairs = mesh[:30]
reader, closed_pipe = os.pipe()
os.close(reader)
for stderr in [subprocess.PIPE, closed_pipe]:
    begin_survey(pairs)
    code, rows, errors = finish(start_saving(limit=(resource.RLIMIT_FSIZE, 1000), stderr=stderr))
    assert code == 3 and 0 < len(saved()) < len(pairs), code
    assert errors is None or errors.count("\n") == 1 and "no more results" in errors, errors
    expect_report(rows, pairs, earlier=set())
    expect_to_finish(pairs)

# Saving goes on while the probes use up every descriptor. These share no link.
pairs = list(zip(servers[:60:2], servers[1::2]))
begin_survey(pairs)
expect_to_finish(pairs, probe=f"sleep 0.2; {PRINTS_FIGURE}", limit=(resource.RLIMIT_NOFILE, 64))
