# Notes

## Open questions
- Rule 15 can't be kept in two narrow cases, where the prober keeps rule 14 instead. Is that enough?
  README.md gives both under Limits: a probe that ends in the last instant of a suspension that a
  signal follows, and one that was just being started as a suspension of 30s or more began.

## Rules that must always hold
1. Two probes that are running at the same time never have a link in common.
2. A probe's path is a connected sequence of links from its source to its destination, with no link
   repeated. Otherwise its destination is reported as unreachable.
3. A probe that times out keeps its links until its process is known to have exited.
4. Every probe that I asked for is reported exactly once: as measured, failed, timed out or
   unreachable.
5. No probe is left waiting for links while all of its links are free.
6. I'm never given a throughput from a probe that didn't finish properly.
7. No path has a server anywhere but at its two ends.
8. A pair without `via` gets a path whenever some way avoids other servers and no static route is for
   its destination. With `via`, that goes for each leg, and the pair gets the two joined unless that
   would break rule 2 or 7.
9. Killing the prober leaves none of its probes running. If it gets SIGKILL, they and their helpers
   die with it at once, even those that ignore SIGTERM or have left their process group. This
   doesn't cover a probe whose watcher process was killed too.
10. A saved figure is reported only for its own pair and path, exactly as it was measured, and in one
    row at most. A figure saved with its nodes is only given to a pair whose path passes just those
    nodes, in that order.
11. Unless saving failed, killing the prober loses only the probes that were still running. No whole
    line of the results file is ever changed or removed.
12. A pair with `via` is never probed, or given a saved figure, on a path that misses its node. A
    line without `nodes` is taken to have passed the nodes that its links pass now.
13. A list without `via` gives the same answers as it did before there was `via`, except that a
    line whose `nodes` differ isn't used.
14. A probe that was still running when the prober was told to stop never gives a figure. A
    signal that's sent during a suspension counts from when the prober resumes.
15. Suspending and resuming the prober never loses a finished probe's figure, unless the prober gets
    SIGKILL.

## Other rules
- Routing is least cost plus static routes. Traffic isn't spread over ways that cost the same.
- Two probes share a link even if they cross it in opposite directions.
- Probes start in the list's order until no other fits, even if another order would run more at once.
- Only the way from a probe's source to its destination is reserved, and not the way back.
- The report is printed at the end, so SIGKILL loses all of it. So does Ctrl-C on
  `prober … | tee FILE`, which ends tee first, unless it's `tee -i`. Only `--results` keeps anything.
- A node's or a link's name is one word with no comma, and doesn't begin with `-`, `+` or `#`.
- A mistake in either file, or a probe program that can't be found, is refused before any probe runs.
- A line in the list of pairs ends with LF, CR LF or CR.
- A pair that's listed twice is two probes. A node can be paired with itself, which takes no link.
- A destination is unreachable if static routes send its traffic in a circle.
- Each entry in `servers` names one of `nodes`, and no name is there twice.
- A server may have several links, and may be cabled straight to another. A static route at a server
  steers only that server's own traffic.
- A node that has no static route, and no way around the servers, has no route: `no route at a`.
- If a static route sends traffic into a server that isn't its destination, it ends there, whatever
  routes that server has: `no route at nas`. If that server is the pair's source, the detail is
  `the routes loop back to a`.
- Only the last 4 KB of a probe's output are kept, and its last line has to begin within them.
  Trailing blank lines are ignored. A nonzero exit is reported with the last line of its errors.
- Processes that a probe leaves behind get the grace period to exit, while it keeps its links. If
  they have to be killed, the probe has failed. If its timeout comes first, it has timed out.
- While the prober is suspended, as by Ctrl-Z, its probes run on and no timeout is enforced. One that
  finishes meanwhile keeps its result, however long it took.
- If the lookout can't be started, or is killed, the run goes on without it and says nothing. At a
  signal it gets a second to answer, and the probes are stopped after that.
- A probe can't use the terminal, so one that asks for a password fails.
- If a process outlives SIGKILL, the run waits for it until a minute after the kill, or for as long
  as other probes are running. Then the probes that need its links are reported as failed, and its
  own line says that it may still be running. The system doesn't say which probe such a process came
  from, so it also holds the links of any other that was running then and was killed.
- The prober neither kills leftover processes, which are those that no probe's watcher has any
  longer, nor looks into whose they are. The next two rules follow from that.
- If something kills the process that watches over a probe, the probe has failed. What it started
  isn't killed, may outlast the run, and keeps its links as a process that outlives SIGKILL does.
- A child that the prober already has when it starts, as after `server & exec prober`, holds no link.
  But if it leaves a daemon behind, and a probe that was running then is killed, the daemon keeps
  that probe's links as a process that outlives SIGKILL does.
- If the system has no room for another process, the probe starts after the next exit. That isn't
  counted as waiting for links. It fails only if no other probe is running, and then a start that
  was refused as busy, or ran out of time, is first tried once more.
- After a signal, the probes that hadn't ended are reported as failed, with "interrupted", however
  they then exit, and even if they were being stopped for a timeout. So is one whose ending the
  prober hadn't seen yet, unless the lookout had seen it during a suspension. The program ends by
  that signal. A second Ctrl-C ends it at once, with no report.
- Links are reserved within one run. Two runs at once don't know of each other, unless they name the
  same results file.

### By way of a node
- A line in the list is `SOURCE DESTINATION`, or `SOURCE DESTINATION via NODE` with `via` in lower
  case. Any other shape is refused. `via` is still allowed as a node's name.
- The first leg is routed as a pair from the source to the node would be, and the second as one from
  the node to the destination. So a static route for the destination has no say in the first.
- The probe gets the node as a third argument, even if it's an end or on the usual way already.
- The detail of an unreachable pair is the first of these that applies:
  1. the first leg's, if it has no route or loops, and then the second's
  2. `nas is a server, and passes nothing on`, if the node is a server and isn't an end (rule 7)
  3. `the path would cross w2 twice`, for the second leg's first link that the first has too (rule 2)
- No other way is tried when the legs share a link, even if one costs the same.
- A path may pass a node twice, even its source or its destination, if that node isn't a server.

### The results file
- Each probe gets its line as it ends, before its links are used again, even if it failed, timed out
  or was interrupted. Unreachable pairs, and probes whose turn never came, get none.
- A line's values are the report's, less any remark that a process may still be running. So `waited`
  is to the millisecond, and `detail` has no control characters. `ended` is to the second, in UTC.
- A pair isn't probed if a `measured` line has its source, its destination and its present path, and
  either that path's nodes or no `nodes` at all. It takes no links, counts as measured, and gets no
  new line. Other lines have no effect.
- A pair that's listed n times takes its last n such lines, in order. If there are fewer, its first
  listings take them, and the rest are probed. Listings with the same source, destination and path
  count as one pair here, with or without `via`.
- Blank lines, spacing and the order of fields don't matter, and a whole last line needs no line end.
- A last line that has no line end, and is only the beginning of a line as the prober writes it,
  with or without `nodes`, is removed and never used.
- Any other line that isn't a result is refused, by its number. A result has all nine fields, or all
  but `nodes`, and no others. It has no negative number, and a figure just if it's `measured`. Its
  `nodes` may be any list of text, but not null.
- That includes a line with zero bytes that a power cut left, which has to be deleted by hand.
- The file is refused if it isn't a regular file, can't be written, or is in use by another run. That
  run gets a quarter of a second to let go, in case it has just been killed.
- Whenever the exit code is 2, no probe has run, and an existing file is untouched.
- If saving fails during the run, the prober says so once, saves no more, finishes the probes and the
  report, and exits with 3. After a signal, it still ends by that signal.
- A file whose cut-off line can't be removed is refused. If the removal is reported as failed but may
  have happened, saving has failed instead.
- Saving has failed if something else moves, removes, cuts or adds to the file during the run.
- A probe that finishes while the prober is suspended isn't saved until the prober is resumed.
- Saving doesn't wait for the disk, so a power cut may lose the latest lines.
