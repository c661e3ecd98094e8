# Reviews
Bugs 1 to 4 and point 1 have since been mended. Points 2 to 19 stand, as the owner decided.

## 2027-01-07, at c9f2e0f
Two bugs were found, both in the built program.

### Bug 1: a signal throws away the figures of probes that had already finished
**Input.** Twenty pairs that share no link. The prober is suspended, every probe prints its figure
and exits with 0, and two seconds later the prober is told to stop:

    python3 - <<'END'
    import json
    ends = [(f"a{i}", f"b{i}") for i in range(20)]
    json.dump({"nodes": [n for e in ends for n in e],
               "links": [{"name": a + b, "between": [a, b]} for a, b in ends]}, open("net.json", "w"))
    open("pairs.txt", "w").write("".join(f"{a} {b}\n" for a, b in ends))
    END
    tmp/main --topology net.json --pairs pairs.txt --results r.jsonl sh -c 'sleep 1; echo 940' &
    sleep 0.5; kill -STOP $!; sleep 3; kill -TERM $!; kill -CONT $!; wait

Ctrl-Z and then `kill %1` at a terminal does the same.

**Right answer.** Twenty rows, and twenty saved lines, that say `measured` and 940. NOTES.md says that
a probe that finishes while the prober is suspended "keeps its result", and that after a signal it's
"the probes that hadn't ended" that are reported as interrupted.

**What it did.** Sixteen were measured. The other four were reported and saved as `failed`, with
`interrupted`, so their figures are lost. That happened in five runs of five.
- Up to 16 finished probes all keep their results. Of 17, one is lost, and of 100, 84 are. SIGHUP and
  SIGINT lose them too. If the prober is resumed with no signal, none is lost.
- It doesn't need a suspension. With 1,000 probes that finish together, and SIGINT as soon as `ps`
  shows that all have exited, 857 were reported as interrupted. With SIGINT 50 ms later, none was.

### Bug 2: working out the paths takes minutes on a large network
**Input.** 50,000 listed servers, 40 to a leaf, with every leaf cabled to each of 4 spines. There are
no costs or static routes, and the topology is 4 MB. Each server has one pair, with the next rack:

    python3 - <<'END'
    import json
    n = 50000
    hosts = [f"h{i}" for i in range(n)]
    leaves = [f"leaf{i}" for i in range(n // 40)]
    spines = [f"sp{i}" for i in range(4)]
    links = [{"name": h + "-up", "between": [h, leaves[i // 40]]} for i, h in enumerate(hosts)]
    links += [{"name": f"{l}-{s}", "between": [l, s]} for l in leaves for s in spines]
    json.dump({"nodes": hosts + leaves + spines, "servers": hosts, "links": links}, open("net.json", "w"))
    open("pairs.txt", "w").write("".join(f"h{i} h{(i + 40) % n}\n" for i in range(n)))
    END
    tmp/main --topology net.json --pairs pairs.txt sh -c 'touch first; echo 940'

**Right answer.** The first probe starts within seconds. That's one data center, and a short Python
script finds the same 50,000 paths in 4.5 s. README.md gives no limit on a network's size.

**What it did.** It printed nothing and started no probe for 241 s. With 20,000 servers that was 36 s,
and with 10,000 it was 8 s. Each restart pays it again: with every pair already in `--results`, the
run took 263 s. The paths were right.

### For the owner to decide
Each of these was tried, and may be what you want. README.md or NOTES.md names all but the first three.

These give a figure that may be wrong, and call it measured:
1. **A saved path is only its links' names.** Measure `a b via s1` over the links `x,y`. Move both
   links to `s2` in the topology, keeping their names, and ask for `a b via s2`. It gets the figure
   that was measured through `s1`. Rule 12 can't be kept here while a saved line has no new field.
2. **Traffic that the probe hands to another process.** If a service that's already running does the
   sending, as a remote one would, it goes on after the probe times out. The next probe then ran on
   the same link, and was measured.
3. **`via` takes figures that weren't steered,** as the ticket asks. A figure saved for `a b` is given
   to `a b via s1` if the paths match. If the network spreads traffic over equal ways, that probe may
   never have crossed `s1`.
4. **A probe that ignores NODE** is reported as measured on the path through it.
5. **The way back isn't reserved.** With a tie, `a b` took one spine and `b a` took the other, and they
   ran together, though each one's acknowledgements use the other's links.
6. **A server that isn't listed in `servers`** is used as a way between two switches.
7. **Two runs at once** that don't share a results file probed the same link together.
8. **Killing the watchers too,** as SIGKILL by the program's name would, leaves the probes' helpers
   running, where the next run can meet them.
9. **An old results file** gives its figures to a run with a different probe program.

These lose work, or leave a pair unmeasured:

10. Ctrl-C on `prober … | tee FILE` leaves FILE empty. SIGKILL loses the report too.
11. SIGKILL while the prober is suspended loses the probes that finished meanwhile, even with
    `--results`. One that prints 200 KB while it's suspended is held up, and may then time out.
12. Zero bytes at the end of the results file stop the next run. You've already chosen to keep that.
13. `via` is unreachable if both legs choose one link, even if a parallel link costs the same.

### What else was tried, and held
- 30,000 pairs, with and without `via`, on 500 drawn networks with ties, servers, static routes and
  odd names. Every path, detail, probe argument and carried figure matched a model written apart.
- Odd lines in the list, mistakes in the topology, and odd figures. Probes that flood their output,
  stop themselves, signal their group, trap SIGTERM or leave helpers.
- 4,000 probes at once, limits of 12 to 43 open files, and the first 150,000 probes of a list of 608,000.
- A survey of 768 steered pairs, stopped by signals 18 times and carried on. Its probes locked their
  links, and none met another. Every figure reached its own row. Sixty SIGKILLs left no helper.
- A results file that's moved, removed, emptied, replaced, added to, linked or in use by another run.
  Also `nohup`, a closed or full output, and removing the prober's own file during a run.

## 2027-01-07, a second review, at eaff1f1
The code is the same as in the review above, so its two bugs are still open, and the numbering goes on
from there. Two more were found in the built program. Both depend on timing, so each script repeats
until it sees its bug.

### Bug 3: stopping the whole job can save a cut-short figure as measured
**Input.** The probe prints its figure so far, 12, and exits with 0 if it gets SIGTERM. Left to finish,
it prints 940. Halfway through, the prober gets SIGTERM, and straight afterwards so does every process
under it, as when a service manager stops the job. Then the same command is run again:

    python3 - <<'END'
    import contextlib, json, os, signal, subprocess, time
    ends = [(f"a{i}", f"b{i}") for i in range(100)]
    json.dump({"nodes": [n for e in ends for n in e],
               "links": [{"name": a + b, "between": [a, b]} for a, b in ends]}, open("net.json", "w"))
    open("pairs.txt", "w").write("".join(f"{a} {b}\n" for a, b in ends))
    command = "tmp/main --topology net.json --pairs pairs.txt --results r.jsonl sh -c".split()
    command += ['trap "echo 12; exit 0" TERM; sleep 3 & echo $PPID $$ $! >> pids; wait; echo 940']
    for attempt in range(50):
        open("pids", "w"); open("r.jsonl", "w")
        p = subprocess.Popen(command, stdout=subprocess.DEVNULL); time.sleep(1.5)
        for pid in [p.pid] + open("pids").read().split():
            with contextlib.suppress(ProcessLookupError): os.kill(int(pid), signal.SIGTERM)
        p.wait()
        if "measured" in open("r.jsonl").read(): break
    print("attempts:", attempt + 1, "exit code:", subprocess.run(command).returncode)
    END

**Right answer.** The first run saves every probe as `failed`, with `interrupted`, and the second
measures 940 for each. All were still running when the prober got its signal, and NOTES.md says that
after a signal "the probes that hadn't ended are reported as failed". Rule 6 allows no figure from a
probe that didn't finish properly.

**What it did.** It saved 1 to 4 of the pairs as `measured`, with 12. The second run didn't probe those
again, and exited with 0, so the wrong figures stay in the survey with no warning:

    a1      b1           measured      12     0.000  a1b1    from an earlier run

- The script showed it five times of five, after 3 to 10 attempts. In another trial it was 8 probes of 10.
- It wasn't seen if only the prober was signaled, or only the prober and each probe's first process,
  or if the others were signaled 1 ms or more after the prober.

### Bug 4: pausing and resuming the job can hang the prober
**Input.** While probes are being started, the prober's process group gets SIGSTOP and then SIGCONT,
as from `kill -STOP %1` and `kill -CONT %1`:

    python3 - <<'END'
    import json, os, signal, subprocess, time
    ends = [(f"a{i}", f"b{i}") for i in range(40)]
    json.dump({"nodes": [n for e in ends for n in e],
               "links": [{"name": a + b, "between": [a, b]} for a, b in ends]}, open("net.json", "w"))
    open("pairs.txt", "w").write("".join(f"{a} {b}\n" for a, b in ends) * 2000)
    open("r.jsonl", "w")
    p = subprocess.Popen("tmp/main --topology net.json --pairs pairs.txt --results r.jsonl".split()
                         + ["--timeout", "3s", "sh", "-c", "echo 940"], process_group=0)
    def saves():
        size = os.path.getsize("r.jsonl")
        return any(time.sleep(0.005) or os.path.getsize("r.jsonl") > size for _ in range(2000))
    pauses = 0
    while saves():
        os.killpg(p.pid, signal.SIGSTOP); time.sleep(0.01); os.killpg(p.pid, signal.SIGCONT)
        pauses += 1
    print("nothing saved for 10 s, after", pauses, "pauses")
    p.terminate(); time.sleep(70); print("exit code:", p.poll()); p.kill()
    END

**Right answer.** The run carries on when it's resumed, as NOTES.md says a suspended one does. Timeouts
are enforced again, and SIGTERM "still prints the report", as README.md says.

**What it did.** It stopped for good, with no message, after 51, 196 and 201 pauses in three runs. It
started no more probes, and saved nothing for those that had finished. SIGTERM ended it a minute later,
with no report. `ps` showed a child of the prober that was still stopped, in a process group of its own.
- In another hang, a probe with a timeout of 20 s was still running after 45 s. Neither a further
  SIGCONT to the group nor two SIGINTs ended the hang.
- It's rare: 12 of 3,827 pauses, with probes starting back to back. It never happened with Ctrl-Z's
  SIGTSTP (16,412 pauses), or with SIGSTOP to the prober alone (4,716).

### For the owner to decide
Each of these was tried, and may be what you want. The first two can give a wrong figure.

14. **Probes that are signaled before the prober is.** If they then print a figure and exit with 0, all
    are measured. The prober can't tell, so mending bug 3 won't help. README.md could say that a probe
    that's cut short mustn't exit with 0.
15. **A helper that prints last gives the figure.** A probe printed 9 and exited. Its helper then
    printed 3 and exited with 1, within the grace period. The pair was measured as 3.
16. **Timeouts run late when many probes run at once,** by up to 0.4 s on 4 cores with 200 to 4,000.
    With `--timeout 1s`, 21 of 2,000 probes that took 1.3 s were measured.
17. **The report can be sent to the results file.** `--results r >> r` exits with 0, and the next run
    refuses the file until the table is deleted from it.
18. **A script with no `#!` line, or a wrong one,** isn't refused at the start. Every pair fails instead.
19. **An empty list of pairs** exits with 0, as if a survey had succeeded.

### What else was tried, and held
- A full mesh of 1,000 servers, carried on from 997,000 saved lines (8 s, 1.5 GB). A million static
  routes (7 s), a path of 49,999 links, 20,000 probes on one link, and costs that add up past 2^32.
- 450 runs whose process group got SIGINT, SIGTERM or SIGHUP in a burst of starts. Each reported every
  pair once. Also SIGTERM with thousands running or in a timeout's grace period, a second Ctrl-C,
  SIGQUIT and other fatal signals, and starting with signals ignored or blocked.
- 300 probes that finished while the prober was suspended past their timeout, and 40 slow probes among
  40 that flood their output.
- Helpers that keep forking into new sessions, outlive their main thread, or clean up after SIGTERM.
  The prober as its own probe. No process was left behind.
- A real terminal, with Ctrl-C, Ctrl-Z and `fg`, and probes that ask for a password.
- Very long and zero times, odd arguments for the probe, inputs from pipes, and closed standard streams.
  A results file with CR LF and a byte-order mark, behind a dangling link, or that's one of the inputs.
