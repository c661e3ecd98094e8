# Notes

## Open questions
There are none.

## Rules that must always hold
1. Two probes that are running at the same time never have a link in common.
2. A probe that times out keeps its links until its process is known to have exited.
3. No probe is left waiting for links while all of its links are free.
4. A probe's path is a connected sequence of links from its source to its destination. It repeats no
   link, has no server anywhere but at its two ends, and never misses its `via` node. A pair with no
   such path is reported as unreachable.
5. A pair without `via` gets a path whenever some way avoids other servers and no static route is for
   its destination. With `via`, that goes for each leg, and the pair gets the two joined unless that
   would break rule 4.
6. Every probe that I asked for is reported exactly once: as measured, failed, timed out or
   unreachable.
7. I'm never given a throughput from a probe that didn't finish properly.
8. A probe that was still running when the prober was told to stop never gives a figure. A signal
   that's sent during a suspension counts from when the prober resumes.
9. Suspending and resuming the prober never loses a finished probe's figure, unless the prober gets
   SIGKILL. But rule 8 comes first, so these are exceptions:
   - A probe that ends after the lookout's last look, at the very end of a suspension, is interrupted
     if a signal is waiting.
   - A probe that was just being started as a suspension of 30s or more began is run again, or
     interrupted if a signal is waiting.
   - If the lookout is missing, a signal loses every probe that finished during the suspension.
10. Killing the prober leaves none of its probes running. If it gets SIGKILL, they and their helpers
    die with it at once, even those that ignore SIGTERM or have left their process group. This
    doesn't cover a probe whose watcher process was killed too.
11. A saved figure is reported only for its own pair and path, exactly as it was measured, and in one
    row at most. That path passes just the nodes that were saved, in that order, so the figure is
    never from a path that missed the pair's `via` node. A line without `nodes` is taken to have
    passed the nodes that its links pass now.
12. Unless saving failed, killing the prober loses only the probes that were still running. No whole
    line of the results file is ever changed or removed.

## Other rules
These are the ones that neither SPEC.md nor README.md gives.

### The input
- A node's or a link's name is one word with no comma, and doesn't begin with `-`, `+` or `#`. It may
  be `via`.
- Each entry in `servers` names one of `nodes`, and no name is there twice.
- A line in the list of pairs ends with LF, CR LF or CR. Its `via` is in lower case, and a line of any
  other shape is refused.
- A pair that's listed twice is two probes. A node can be paired with itself, which takes no link. An
  empty list exits with 0.
- A mistake in either file, or a probe program that can't be found, is refused with exit code 2.
  Whenever that's the code, no probe has run, and an existing results file is untouched.
- A script whose `#!` line is missing or wrong isn't refused. Each of its probes fails instead.

### Paths
- A server may have several links, and may be cabled straight to another. A static route at a server
  steers only that server's own traffic.
- A node that has no static route, and no way around the servers, has no route: `no route at a`.
- If static routes send traffic in a circle, the detail is `the routes loop back to a`.
- If a static route sends traffic into a server that isn't its destination, it ends there, whatever
  routes that server has: `no route at nas`. If that server is the pair's source, it's a circle.
- If a pair with `via` is unreachable for several reasons, the detail is the first of these:
  1. the first leg has no route or loops, and then the same of the second
  2. the node is a server, and isn't an end
  3. the legs share a link, and it names the second leg's first link that the first has too
- No other way is tried when the legs share a link, even if one costs the same.
- A path may pass a node twice, even its source or its destination, if that node isn't a server.

### Running the probes
- The list's order is kept even if another would run more probes at once.
- The probe gets its `via` node even if that's an end, or on the usual way already.
- Only the last 4 KB of a probe's output are kept, and its last line has to begin within them.
  Trailing blank lines are ignored. A nonzero exit is reported with the last line of its errors.
- A probe can't use the terminal, so one that asks for a password fails.
- With hundreds of probes running at once, a timeout may be enforced some tenths of a second late.
- If the system has no room for another process, the probe starts after the next exit. That isn't
  counted as waiting for links. It fails only if no other probe is running, and then a start that
  was refused as busy, or ran out of time, is first tried once more.
- Links are reserved within one run. Two runs at once don't know of each other, unless they name the
  same results file.

### Leftover processes
- Processes that a probe leaves behind get the grace period to exit, while it keeps its links. If
  they have to be killed, the probe has failed. If its timeout comes first, it has timed out.
- If a process outlives SIGKILL, the run waits for it until a minute after the kill, or for as long
  as other probes are running. Then the probes that need its links are reported as failed, and its
  own line says that it may still be running. The system doesn't say which probe such a process came
  from, so it also holds the links of any other that was running then and was killed.
- The prober neither kills leftover processes, which are those that no probe's watcher has any
  longer, nor looks into whose they are. The next two rules follow from that.
- If something kills the process that watches over a probe, the probe has failed. What it started
  isn't killed, may outlast the run, and keeps its links as a process that outlives SIGKILL does.
- A child that the prober already has when it starts, as after `server & exec prober`, holds no link.
  But if it leaves a daemon behind, and a probe that was running then is killed, the daemon keeps
  that probe's links as a process that outlives SIGKILL does.

### Stopping and pausing
- After a signal, a probe that was being stopped for a timeout is interrupted too, and so is one
  whose turn hadn't come.
- After its report, the program ends by that signal, even if saving failed. A second Ctrl-C ends it
  at once, with no report.
- Ctrl-C on `prober … | tee FILE` loses the report, since it ends tee first, unless it's `tee -i`.
- While the prober is suspended, no timeout is enforced. A probe that finishes meanwhile keeps its
  result however long it took, but isn't saved until the prober is resumed. One that prints more
  than a pipe holds is held up, and may then time out.
- If the lookout can't be started, or is killed, the run goes on without it and says nothing. At a
  signal it gets a second to answer, and the probes are stopped after that.

### The results file
- An interrupted probe gets a line too. Unreachable pairs, probes whose turn never came and pairs that
  are carried over get none.
- A line's values are the report's, less any remark that a process may still be running. So `waited`
  is to the millisecond, and `detail` has no control characters. `ended` is to the second, in UTC.
- A pair's listings take its lines in order. If there are too few lines, its first listings take
  them, and the rest are probed.
- Blank lines, spacing and the order of fields don't matter, and a whole last line needs no line end.
- A last line counts as cut off only if it has no line end, and is the beginning of a line as the
  prober writes it, with or without `nodes`.
- A result has all nine fields, or all but `nodes`, and no others. It has no negative number, and a
  figure just if it's `measured`. Its `nodes` may be any list of text, but not null. Any other line
  is refused by its number, as the report would be if you sent it to this file.
- Another run that has the file gets a quarter of a second to let go, in case it has just been killed.
- A file whose cut-off line can't be removed is refused. If the removal is reported as failed but may
  have happened, saving has failed instead.
- Saving has also failed if something else cuts the file during the run.
