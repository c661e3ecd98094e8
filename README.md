# prober

The prober is a command for Linux that measures throughput between many pairs of servers. Two probes
that share a link slow each other down, which makes both figures worthless. So the prober works out
each probe's path, and runs as many probes at once as it can without two of them sharing a link.

You give it your network's topology, a list of pairs, and a program that measures one pair. It reports
each pair's throughput or failure, and how long the pair waited for its links. The main rules about
paths, links and results are proved, and the rest are tested, as
[How sure you can be](#how-sure-you-can-be) explains.

## Running a survey
Run these commands from the project's top folder. The example's servers are simulated, so it sends no
traffic.

    stet build
    tmp/main --topology example/network.json --pairs example/pairs.txt --timeout 3s example/probe.sh

When every probe has ended, the prober prints a line for each pair:

    SOURCE  DESTINATION  RESULT       MBIT/S  WAITED/S  PATH                                     DETAIL
    web1    db1          measured      941.2     0.000  web1-up,trunk,db1-up
    web2    db2          failed            -     3.007  web2-up,trunk,db2-up                     exit code 1: connection refused
    web2    backup       timed-out         -     0.000  web2-up,west-relay,relay-east,backup-up
    db1     web1         measured      887.5     1.004  db1-up,trunk,web1-up
    web1    lab          unreachable       -     0.000  -                                        no route at web1

WAITED/S is the seconds from the start of the run until the probe's links were all free. Waiting times
vary a little from run to run, so yours won't be exactly the ones on this page.

The prober exits with 0 if every pair was measured, and otherwise with 1, as it does here. It exits
with 2 if it couldn't begin, and with 3 if the report couldn't be written or saving results failed.

## What you give it
**The topology** is JSON, as in [example/network.json](example/network.json). It lists the network's
`nodes`, and the `links` between them. A link carries traffic both ways, and two probes share it even
if they cross it in opposite directions. Its `cost` is 1 unless you set it.

Each node sends traffic along the cheapest way to its destination that has no server between its ends,
and breaks a tie by the first listed link that begins such a way. A *static route*, which is an entry
in the optional `routes`, overrides that: `at` this node, traffic `to` that one leaves `via` this link.

**List your servers** in the topology's `servers`, which is optional. A server sends and receives,
but passes nothing on, even if a static route leads into it. Any node that isn't listed is taken to
forward, so a server that's cabled to two switches could pass for a way between them. The prober
would then reserve the wrong links, and report two probes that shared a real one as measured.

**The pairs** are listed one to a line, as in [example/pairs.txt](example/pairs.txt). Each line has a
source and a destination, and may end with `via NODE`. A `#` begins a comment. Probes start in the
list's order, but one that's blocked doesn't hold up the rest.

**The probe program** comes after the options, with any arguments of its own. It's run as
`PROGRAM [ARGUMENT...] SOURCE DESTINATION`, and has to exit with 0 and print the Mbit/s as its last
line, as [example/probe.sh](example/probe.sh) does. If it's still running after `--timeout`, which is
60s by default, it gets SIGTERM. After a further `--grace`, which is 2s by default, it's killed along
with its *helpers*, which are all the processes that it started.

**A probe that's cut short mustn't exit with 0.** The prober can't tell if something else stopped it,
so it would take the figure so far for a measurement. That includes a probe that's signaled before
the prober is, or while the prober is suspended. **Its helpers' output counts as its own,** so one
that prints a number last gives the figure.

## Probing by way of a node
To test links that the usual way leaves out, such as those to a second spine, name a node for the
traffic to pass. The list in [example/via.txt](example/via.txt) has these pairs:

    web1 db1 via relay
    web1 web2 via relay
    web1 db1 via db2

This command probes them on the example's network:

    tmp/main --topology example/network.json --pairs example/via.txt example/probe.sh

It prints this report:

    SOURCE  DESTINATION  RESULT       MBIT/S  WAITED/S  PATH                                  DETAIL
    web1    db1          measured      941.2     0.000  web1-up,west-relay,relay-east,db1-up
    web1    web2         unreachable       -     0.000  -                                     the path would cross west-relay twice
    web1    db1          unreachable       -     0.000  -                                     db2 is a server, and passes nothing on

The traffic goes to the node as if that were its destination, and then on as if that were its source.
Those are its two *legs*. Costs, ties and static routes apply to each, and PATH has the first leg's
links, then the second's.

The node may be the source, the destination, or on the usual way already. The pair is unreachable if
a leg is, if the node is a server other than the pair's own two, or if the legs share a link, as they
may for two servers on one switch.

The probe is run as `PROGRAM [ARGUMENT...] SOURCE DESTINATION NODE`. **The prober trusts the probe to
do the steering.** It reserves and reports the path through the node, and can't see where the traffic
goes. A probe that ignores NODE would measure other links, perhaps while another probe is on them.

## Saving results, and carrying on
With `--results FILE`, the prober saves each result as it goes. If the survey is stopped, or some
probes fail, you can run the same command again to finish the job.

    tmp/main --topology example/network.json --pairs example/pairs.txt --timeout 3s \
      --results tmp/results.jsonl example/probe.sh

FILE is created if it's missing, and gets a line of JSON as each probe ends, whether it was measured,
failed or timed out. Apart from its time, the example's first line is this one:

    {"source":"web1","destination":"db1","result":"measured","mbits":941.2,"waited":0,"path":["web1-up","trunk","db1-up"],"nodes":["web1","west","east","db1"],"detail":"","ended":"2027-01-07T09:30:00Z"}

If you run that command a second time, it probes only the pairs that failed or timed out:

    SOURCE  DESTINATION  RESULT       MBIT/S  WAITED/S  PATH                                     DETAIL
    web1    db1          measured      941.2     0.000  web1-up,trunk,db1-up                     from an earlier run
    web2    db2          failed            -     0.000  web2-up,trunk,db2-up                     exit code 1: connection refused
    web2    backup       timed-out         -     0.002  web2-up,west-relay,relay-east,backup-up
    db1     web1         measured      887.5     1.004  db1-up,trunk,web1-up                     from an earlier run
    web1    lab          unreachable       -     0.000  -                                        no route at web1

A pair isn't probed again if FILE has a `measured` line with its source, its destination and the path
that the topology now gives it, by both its links and its `nodes`. Its row has the saved figure and
waiting time, and says `from an earlier run`. The other pairs are probed as usual, including those
that failed. A pair that's listed n times takes its last n such lines. Listings with the same source,
destination and path count as one pair, with or without `via`, which isn't saved. So a pair with
`via` can take a figure that wasn't steered, if the two paths are the same.

**A line without `nodes`,** as earlier versions wrote, is compared only by its links' names. If you
move a link and keep its name, a pair can get such a line's figure from the old cabling, even one that
missed its `via` node. Those versions refuse a file that has `nodes`.

**A new survey needs a new file.** Neither the probe program nor a line's age is compared, so last
year's figures would be reported as readily as today's.

- Killing the prober loses only the probes that were still running. If that cuts off the last line,
  the next run removes it. No whole line is ever changed or removed.
- A power cut may lose the latest lines. It may also leave zero bytes in their place, and then you
  have to delete the lines that the next run refuses.
- FILE is refused, and left untouched, if any other line isn't a result, or if it isn't a regular
  file, can't be written or is in use by another run.
- If saving fails, as on a full disk, the prober says so once and saves no more. It finishes the
  probes and the report, and exits with 3. Moving, removing or adding to FILE during a run does that
  too, but you can read it at any time.

## Stopping and pausing
Ctrl-C, SIGTERM or SIGHUP stops the probes, and the prober still prints its report. Each probe that
was still running is reported as failed, with `interrupted`, however it then exits. While the prober
is reading the files or working out the paths, those signals end it at once, with no report.

You can pause the prober by Ctrl-Z, or by sending SIGSTOP to it or its process group. Its probes run
on, and those that finish keep their figures, apart from the cases under [Limits](#limits). A signal
that's sent meanwhile counts from when the prober resumes. To see which probes end during a pause, it
keeps one more process, called the *lookout*, which runs as `/proc/self/exe --lookout`.

SIGKILL loses the report, but the probes and their helpers die with the prober at once, so it's safe
to start again straight away. **Kill only the prober or its process group.** Each probe has a *watcher*
process that runs the same file as the prober, and if that's killed too, the probe's helpers run on.

## Limits
Two probes can still meet on a link that the prober didn't reserve, and both be reported as measured:
- **Equal ways.** It reserves only the way that wins the tie. If your network spreads traffic over
  ways that cost the same (ECMP), a probe may take another. Describe such ways as one link.
- **The way back.** It reserves only the way from source to destination, in both directions. If a tie
  or a static route sends the acknowledgements back over other links, another probe may be on those.
  So it may be if a probe steers its traffic by way of a node, but not the acknowledgements.

A finished probe's figure can be lost, since that's better than giving a wrong one:
- **Just before a signal.** If the prober hasn't yet seen a probe end when a signal comes, it can't
  tell which was first, so the probe is interrupted. If a thousand end together, seeing them all
  takes some 50 ms.
- **At the very end of a pause.** The lookout looks every 10 ms, or less often with thousands of
  probes. A probe that ends after its last look is treated the same way if a signal is waiting.
- **In a pause of 30s or more.** If the pause begins in the millisecond in which a probe is being
  started, the runtime gives that start up. The probe is then run again, or interrupted if a signal
  is waiting.
- **Without the lookout,** as when something has killed it or /proc hides the watchers, a signal loses
  every probe that finished during the pause. If it's gone, SIGSTOP to the group can also hang the
  prober, though Ctrl-Z and SIGSTOP to the prober alone can't.

Working out the paths takes one search of the switches for each set of destinations that are cabled
alike, to the same nodes at the same costs. With 50,000 servers, 40 to a leaf, the first probe starts
after about 1.5s, and static routes, `via` or a second link from each server make little difference.
These networks are still slow, at each restart too:

| Network, with a pair for each server or node | First probe after |
|-|-|
| Tens of thousands of destinations, no two cabled alike, such as 50,000 servers whose costs all differ within a leaf | 23s |
| Destinations that all forward, such as a grid of 10,000 nodes | 8s |
| One switch with 50,000 links | 10s |
| Far more servers, such as 200,000 | 28s |

Each of those grows with about the square of the network's size.

## How sure you can be
`stet prove` checks the proofs, and `stet test --scripts` runs the tests. Those in src/simulated run the
whole program on a simulated machine, and the scripts in test/ run the built one with real processes.

### Proved, for every input
**Paths.** A path is a connected sequence of links from its source to its destination, with no link
repeated and no server anywhere but at its two ends, and it's the one that the routing above chooses.
A pair without `via` is called unreachable only if its traffic would never arrive. If some way between
the two nodes avoids other servers, and no static route is for that destination, it gets a path.

**By way of a node.** The path of a pair with `via` never misses its node. It's the first leg and then
the second, each routed as a pair without `via` would be. The pair is called unreachable only if a
leg's traffic would never arrive, the node is a server that isn't one of its ends, or the legs share
a link.

**Links.** Two probes that have been started, and aren't known to have exited, never have a link in
common. A probe that timed out or was killed keeps its links until the system lists no leftover
process, apart from those that were there just before it started.

**Waiting.** The prober never chooses to wait for an exit while a probe could start, unless the
system refused its latest attempt to start one. Between any two starts it attends to the running
probes, which is when timeouts are enforced.

**Results.** The report has one row for each pair, which says whether that pair was measured, failed,
timed out or was unreachable. Only a measured row has a figure, and a probe counts as measured only
if it exited with 0 and left nothing to kill. Once a probe has a result, the rest of the probing can't
change it. Unless the run is interrupted, every probe gets its turn, except one whose link is held by
a probe that wouldn't exit. No other is reported as held up that way.

**Stopping.** A probe gives a figure only if the prober, having seen it end, asked for a signal and
found none, or if the lookout's answer shows that it had ended during a suspension. Once the prober
has found a signal, any other probe that ends is interrupted.

**Saving.** When the prober learns that a probe has ended, it hands the result over for saving, once,
before it frees the links. The line that's made from a result names its pair, its path and that path's
nodes, says "measured" only if the probe was, and reads back with exactly its figure. The prober never
asks to cut anything from the file but a last line that has no line end.

**Carrying on.** A saved figure is given only to a pair with the same source, destination and path,
and to one listing at most. If it was saved with its nodes, the pair's path passes just those, in that
order. That pair keeps the figure exactly, gets no probe and holds no link. No other pair is marked as
from an earlier run.

### Where the proofs stop
- They start from the topology, the pairs and the saved lines as they were read, and end at the
  table's cells and each new line's text. That the results are handed to the report and to the file
  unchanged is only tested.
- They take Stet's libraries and the system at their word on whether a process started, when it has
  exited, how it ended, which processes are left over, and whether a signal has come.
- They don't say that a probe that finished properly is always reported as measured, or that the
  lookout's answer is right.
- A path is the one that the prober reserves. Nothing checks that a probe's traffic takes it, or that
  the traffic stops when the probe's own processes do, as it may not if a remote server sends it.
- They don't say that the program finishes, or that it never panics.

### Checked at run time
The prober stops with a panic if one of these is ever false.
- Only a probe that was started can end, and only once.
- The cost of each cheapest way is in range, which the proof about paths relies on.
- A path's links join up, as its nodes are listed for saving.

### Only tested
- The processes do what the prober believes. Each gets its own pair and any `via` node, is stopped at
  its timeout along with its helpers, and is gone before its links are used again. Simulated runs
  check at every step that no two share a link, on drawn networks and with faults injected. Thousands
  of real probes check it too, including some with helpers and one that outlives SIGKILL.
- The probes and their helpers die when the prober gets SIGKILL. Real ones check it, with helpers that
  ignore SIGTERM and have left their process group.
- A signal interrupts just the probes that were still running, and those that finished during a
  suspension keep their figures. Simulated runs draw the suspensions and signals. Real ones stop the
  whole job over a hundred times, running and suspended.
- The prober carries on after a pause. Real runs are paused thousands of times as probes start.
- The first probe starts promptly, on seven surveys of 50,000 servers.
- Each probe keeps its own list of older processes. Tests also check how soon a leftover process's
  exit is noticed, and how long it's waited for.
- Attending to the running probes doesn't hold up the next start.
- Each row of the report shows its own probe's figure, path, waiting time and detail. That includes
  the node at which unreachable traffic ends up, and which reason is given when there are several.
  A saved line has the same waiting time and detail as its row.
- A pair that has a saved figure takes it, from the right line and with its saved waiting time. A slow
  model checks that.
- A line that was cut off is told from a whole or a bad one, a file that's refused is left untouched,
  and a second run is kept out.
- Each line reaches the file, and outlasts a kill. Simulated runs are killed, lose power and have
  their disk fail, and are then run again. Real ones are killed and reach a limit on the file's size.
- The files and a probe's output are read correctly, the table is printed correctly, and the prober
  stops at a signal and gives the right exit code.
