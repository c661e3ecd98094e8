# prober

Measures throughput between many pairs of servers. It works out each probe's path, and runs as many
probes at once as it can without two of them sharing a link. It runs on Linux.

    stet build
    tmp/main --topology example/network.json --pairs example/pairs.txt --timeout 3s example/probe.sh

The example's servers are simulated. When every probe has ended, it prints a line for each pair:

    SOURCE  DESTINATION  RESULT       MBIT/S  WAITED/S  PATH                                     DETAIL
    web1    db1          measured      941.2     0.000  web1-up,trunk,db1-up
    web2    db2          failed            -     3.007  web2-up,trunk,db2-up                     exit code 1: connection refused
    web2    backup       timed-out         -     0.000  web2-up,west-relay,relay-east,backup-up
    db1     web1         measured      887.5     1.004  db1-up,trunk,web1-up
    web1    lab          unreachable       -     0.000  -                                        no route at web1

WAITED/S is the seconds from the start of the run until the probe's links were all free.

It exits with 0 if every pair was measured, 1 if not, 2 if it couldn't begin, and 3 if the report
couldn't be written. Ctrl-C, SIGTERM or SIGHUP stops the probes, and still prints the report.

## What you give it
**The topology** is JSON, as in [example/network.json](example/network.json). A link carries traffic
both ways, and its `cost` is 1 unless you set it. Each node sends traffic along the cheapest way to
its destination, and breaks a tie by the link that's listed first. An entry in `routes`, which is
optional, overrides that: `at` this node, traffic `to` that one leaves `via` this link.

**The pairs** are a source and a destination on each line, and `#` begins a comment. Probes start in
this order, but one that's blocked doesn't hold up the rest.

**The probe program** comes after the options, with any arguments of its own. It's run as
`PROGRAM [ARGUMENT...] SOURCE DESTINATION`, and has to exit with 0 and print the Mbit/s as its last
line. After `--timeout` (60s by default) it gets SIGTERM, and after `--grace` (2s) more, it and all
that it started are killed.

## How sure you can be
Proved, for every input:
- The schedule never has two running probes with a link in common, and passes over a waiting probe
  only if a running one crosses one of its links.
- A path is a connected sequence of links from its source to its destination, with no link repeated.
- There are as many results as pairs.
- A throughput is taken only from a probe that exited with 0 and had nothing left to kill.

Checked at run time: no probe is given a result twice.

Only tested:
- That the processes follow the schedule. Simulated runs check at every step, with faults injected,
  that no two share a link, and thousands of real probes check it too.
- That a probe that times out keeps its links until all of its processes have exited, including a
  real one that outlives SIGKILL.
- That a path is the one that the routing chooses, and that an unreachable destination has none.
- Reading the files, the waiting times, and that each line of the report has its own pair's result.
