# Reviews

## 2027-01-07, at c9f2e0f
Two bugs were found, both in the built program.

### Bug 1: a signal throws away the figures of probes that had already finished
**Input.** Twenty pairs that share no link. The prober is suspended, every probe prints its figure
and exits with 0, and two seconds later the prober is told to stop:

    python3 - <<'END'
    import json
    ends = [(f"a{i}", f"b{i}") for i in range(20)]
    json.dump({"nodes": [n for e in ends for n in e],
               "links": [{"name": a + b, "between": [a, b]} for a, b in ends]}, open("net.json", "w"))
    open("pairs.txt", "w").write("".join(f"{a} {b}\n" for a, b in ends))
    END
    tmp/main --topology net.json --pairs pairs.txt --results r.jsonl sh -c 'sleep 1; echo 940' &
    sleep 0.5; kill -STOP $!; sleep 3; kill -TERM $!; kill -CONT $!; wait

Ctrl-Z and then `kill %1` at a terminal does the same.

**Right answer.** Twenty rows, and twenty saved lines, that say `measured` and 940. NOTES.md says that
a probe that finishes while the prober is suspended "keeps its result", and that after a signal it's
"the probes that hadn't ended" that are reported as interrupted.

**What it did.** Sixteen were measured. The other four were reported and saved as `failed`, with
`interrupted`, so their figures are lost. That happened in five runs of five.
- Up to 16 finished probes all keep their results. Of 17, one is lost, and of 100, 84 are. SIGHUP and
  SIGINT lose them too. If the prober is resumed with no signal, none is lost.
- It doesn't need a suspension. With 1,000 probes that finish together, and SIGINT as soon as `ps`
  shows that all have exited, 857 were reported as interrupted. With SIGINT 50 ms later, none was.

### Bug 2: working out the paths takes minutes on a large network
**Input.** 50,000 listed servers, 40 to a leaf, with every leaf cabled to each of 4 spines. There are
no costs or static routes, and the topology is 4 MB. Each server has one pair, with the next rack:

    python3 - <<'END'
    import json
    n = 50000
    hosts = [f"h{i}" for i in range(n)]
    leaves = [f"leaf{i}" for i in range(n // 40)]
    spines = [f"sp{i}" for i in range(4)]
    links = [{"name": h + "-up", "between": [h, leaves[i // 40]]} for i, h in enumerate(hosts)]
    links += [{"name": f"{l}-{s}", "between": [l, s]} for l in leaves for s in spines]
    json.dump({"nodes": hosts + leaves + spines, "servers": hosts, "links": links}, open("net.json", "w"))
    open("pairs.txt", "w").write("".join(f"h{i} h{(i + 40) % n}\n" for i in range(n)))
    END
    tmp/main --topology net.json --pairs pairs.txt sh -c 'touch first; echo 940'

**Right answer.** The first probe starts within seconds. That's one data center, and a short Python
script finds the same 50,000 paths in 4.5 s. README.md gives no limit on a network's size.

**What it did.** It printed nothing and started no probe for 241 s. With 20,000 servers that was 36 s,
and with 10,000 it was 8 s. Each restart pays it again: with every pair already in `--results`, the
run took 263 s. The paths were right.

### For the owner to decide
Each of these was tried, and may be what you want. README.md or NOTES.md names all but the first three.

These give a figure that may be wrong, and call it measured:
1. **A saved path is only its links' names.** Measure `a b via s1` over the links `x,y`. Move both
   links to `s2` in the topology, keeping their names, and ask for `a b via s2`. It gets the figure
   that was measured through `s1`. Rule 12 can't be kept here while a saved line has no new field.
2. **Traffic that the probe hands to another process.** If a service that's already running does the
   sending, as a remote one would, it goes on after the probe times out. The next probe then ran on
   the same link, and was measured.
3. **`via` takes figures that weren't steered,** as the ticket asks. A figure saved for `a b` is given
   to `a b via s1` if the paths match. If the network spreads traffic over equal ways, that probe may
   never have crossed `s1`.
4. **A probe that ignores NODE** is reported as measured on the path through it.
5. **The way back isn't reserved.** With a tie, `a b` took one spine and `b a` took the other, and they
   ran together, though each one's acknowledgements use the other's links.
6. **A server that isn't listed in `servers`** is used as a way between two switches.
7. **Two runs at once** that don't share a results file probed the same link together.
8. **Killing the watchers too,** as SIGKILL by the program's name would, leaves the probes' helpers
   running, where the next run can meet them.
9. **An old results file** gives its figures to a run with a different probe program.

These lose work, or leave a pair unmeasured:

10. Ctrl-C on `prober … | tee FILE` leaves FILE empty. SIGKILL loses the report too.
11. SIGKILL while the prober is suspended loses the probes that finished meanwhile, even with
    `--results`. One that prints 200 KB while it's suspended is held up, and may then time out.
12. Zero bytes at the end of the results file stop the next run. You've already chosen to keep that.
13. `via` is unreachable if both legs choose one link, even if a parallel link costs the same.

### What else was tried, and held
- 30,000 pairs, with and without `via`, on 500 drawn networks with ties, servers, static routes and
  odd names. Every path, detail, probe argument and carried figure matched a model written apart.
- Odd lines in the list, mistakes in the topology, and odd figures. Probes that flood their output,
  stop themselves, signal their group, trap SIGTERM or leave helpers.
- 4,000 probes at once, limits of 12 to 43 open files, and the first 150,000 probes of a list of 608,000.
- A survey of 768 steered pairs, stopped by signals 18 times and carried on. Its probes locked their
  links, and none met another. Every figure reached its own row. Sixty SIGKILLs left no helper.
- A results file that's moved, removed, emptied, replaced, added to, linked or in use by another run.
  Also `nohup`, a closed or full output, and removing the prober's own file during a run.
