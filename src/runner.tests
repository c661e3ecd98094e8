import exec { FakeExec, FakeStreams, Script, Scripts }
import sim
import sockets { FakeSignals }
import unix { FakeProcess }
import ./helpers { line_json, measures }
import ./pairs

shared type Unheard {}

Unheard is Endings {
  fn note(self, _pair: Pair, _route: Route, _finding: Finding) {}
}

with Exec, Scripts = FakeExec.new(), Net = FakeStreams.new(), Endings = Unheard {}
with Signals = FakeSignals.new(), Process = FakeProcess.new()

fn probe_line(list: Str, timeout: Duration = 10s) -> List<Finding> {
  line = topology.parse(line_json())
  wanted = pairs.parse(list, line)
  program = ProbeProgram { command: "probe", timeout, grace: 2s }
  known = List<Finding?>.filled(wanted.size, none)
  (routes, watched) = (routing.find_routes(line, wanted), Survivors.watch())
  (findings, _) = interrupts.listen(1m, (take heard) => {
    run(program, line, wanted, routes, known, watched, Stopping.new(heard, none))
  })

  findings
}

// std/children acts in the millisecond after a deadline.
const timeout_noticed = 10s + 1ms

fn measured_after(waited: Duration) -> Finding { Finding { outcome: :measured(940.5), waited } }

test "probes that share a link take turns, and the others run at once" {
  sim.set_max_delay(0ms)
  Exec.register("probe", measures(3s))
  expect probe_line("a c\nc b\nc e\na z") == [
    measured_after(0s),
    measured_after(3s),
    measured_after(0s),
    Finding { outcome: :unreachable(:no_route(0)), waited: 0s },
  ]
  expect Exec.calls == [["probe", "a", "c"], ["probe", "c", "e"], ["probe", "c", "b"]]
}

test "a run can last for days" {
  sim.set_max_delay(0ms)
  Exec.register("probe", measures(20h))
  expect probe_line("a c\nc b\nb d", timeout: 24h)
    == [measured_after(0s), measured_after(20h), measured_after(40h)]
}

test "any number of probes run at once if they share no link" {
  sim.set_max_delay(0ms)
  Exec.register("probe", measures(3s))
  began = Clock.monotonic()
  expect probe_line("a a\n".repeat(100)) == List.filled(100, measured_after(0s))
  expect Clock.monotonic() - began == 3s
}

test "a probe that times out keeps its links until it has exited" {
  sim.set_max_delay(0ms)
  ignores_signals = each(false, true)
  Exec.register_once("probe", Script { ..measures(1h), ignores_signals })
  Exec.register("probe", measures(3s))
  expect probe_line("a c\na b") == [
    Finding { outcome: :timed_out, waited: 0s },
    measured_after(if ignores_signals { timeout_noticed + 2s } else { timeout_noticed }),
  ]
}

test "a timeout is enforced during a burst of slow starts" {
  sim.set_max_delay(0ms)
  Exec.register("probe", measures(1s))
  Exec.register("probe", measures(15s), ["a", "b"])

  // The starts take 21s in all, and by then the first probe would have printed its figure.
  faults = List.filled_by(7, i => "slow(Exec.spawn, {i + 2}, 3s)").join(", ")
  findings = simulate(replay: faults, () => probe_line("a b" + "\nc c".repeat(7)))
  expect findings
    == [Finding { outcome: :timed_out, waited: 0s }] + List.filled(7, measured_after(0s))
}

// Runs the probes while processes that SIGKILL didn't end come and go. Each change is a time, and
// the processes that are there from then on.
fn probe_with_survivors(list: Str, changes: [(Duration, List<Int>)]) -> List<Finding> {
  began = Clock.monotonic()
  (findings, _) = tasks.all(
    () => probe_line(list),
    () => {
      for (time, pids) in changes {
        _ = tasks.sleep(began + time - Clock.monotonic())
        Exec.orphans = pids.map(pid => exec.Orphan { pid, is_running: true })
      }
    },
  )

  findings
}

fn probe_with_survivor(list: Str, until: Duration) -> List<Finding> {
  probe_with_survivors(list, [(9s, [77]), (until, [])])
}

test "a probe that outlives SIGKILL keeps its links until it's gone" {
  sim.set_max_delay(0ms)
  Exec.register_once("probe", measures(1h))
  Exec.register("probe", measures(3s))
  expect probe_with_survivor("a c\na b", until: 30s)
    == [Finding { outcome: :timed_out, waited: 0s }, measured_after(timeout_noticed + 20s)]
}

test "a probe that never exits never gives its links back, and holds up no others" {
  sim.set_max_delay(0ms)
  Exec.register("probe", measures(3s))
  Exec.register("probe", measures(1h), ["a", "c"])
  expect probe_with_survivor("a c\na b\nc d", until: 1h) == [
    Finding { outcome: :timed_out, waited: 0s, may_be_running: true },
    Finding { outcome: :failed(:link_never_freed), waited: timeout_noticed + 60s },
    measured_after(0s),
  ]
}

test "a survivor's exit is noticed while other probes are running" {
  sim.set_max_delay(0ms)
  Exec.register("probe", measures(8s))
  Exec.register("probe", measures(1h), ["a", "c"])

  // The second "d e" runs from 8s to 16s.
  findings = probe_with_survivor("a c\na b\nd e\nd e", until: 13s)
  expect findings[1] == measured_after(timeout_noticed + 3s)
}

test "the minute of waiting counts from the latest kill" {
  sim.set_max_delay(0ms)
  Exec.register("probe", measures(8s))
  Exec.register("probe", measures(1h), ["a", "b"])
  Exec.register("probe", measures(1h), ["c", "e"])

  // "a b" is killed at 10s, and "c e" at 18s.
  findings = probe_with_survivors("a b\nc d\nc e\nc d", [(9s, [77]), (17s, [77, 88]), (75s, [])])
  expect findings[3] == Finding { outcome: :measured(940.5), waited: 75s + 1ms }
}

test "a survivor isn't blamed on a probe that started after it was found" {
  sim.set_max_delay(0ms)
  Exec.register("probe", measures(6s))
  Exec.register("probe", measures(1h), ["a", "b"])
  Exec.register("probe", measures(1h), ["c", "e"])
  findings = probe_with_survivor("a b\nc d\nc d\nc e\nc d", until: 1h)
  expect findings.map(finding => finding.may_be_running) == [true, false, false, false, false]
  expect findings[3].outcome is :timed_out and findings[4].outcome is :measured(_)
}

test "a probe's own survivor holds its links while an older one is there too" {
  sim.set_max_delay(0ms)
  Exec.register("probe", measures(6s))
  Exec.register("probe", measures(1h), ["a", "b"])
  Exec.register("probe", measures(1h), ["c", "e"])

  // Process 77 is left by "a b" at 10s. "c e" starts at 12s, and leaves process 88 at 22s.
  findings = probe_with_survivors("a b\nc d\nc d\nc e\nc d", [
    (9s, [77]),
    (21s, each([77, 88], [88, 77])),
    (40s, [77]),
  ])

  expect findings.map(finding => finding.may_be_running) == [true, false, false, false, false]
  expect findings[4] == measured_after(40s + 1ms)
}

test "a process that was there before the run isn't blamed on a probe" {
  sim.set_max_delay(0ms)
  Exec.orphans = [exec.Orphan { pid: 77, is_running: true }]
  Exec.register_once("probe", measures(1h))
  Exec.register("probe", measures(3s))
  expect probe_line("a c\na b")
    == [Finding { outcome: :timed_out, waited: 0s }, measured_after(timeout_noticed)]
}

test "a process that turns up during the run isn't blamed on a later probe" {
  sim.set_max_delay(0ms)
  Exec.register("probe", measures(3s))
  Exec.register("probe", measures(1h), ["a", "c"])

  // No probe has been killed when process 77 appears. "a c" starts at 3s.
  expect probe_with_survivors("a b\na c\na b", [(1s, [77])]) == [
    measured_after(0s),
    Finding { outcome: :timed_out, waited: 3s },
    measured_after(3s + timeout_noticed),
  ]
}

test "links stay reserved while the system can't say what's running" {
  sim.set_max_delay(0ms)
  Exec.register_once("probe", measures(1h))
  Exec.register("probe", measures(3s))
  Exec.adopted.answer_next(:failed(:busy))  // as the first probe starts
  Exec.adopted.answer_next(:failed(:busy))  // after the timeout
  expect probe_line("a c\na b")[1] == measured_after(timeout_noticed + poll_interval)
}

test "a probe that fails frees its links" {
  sim.set_max_delay(0ms)
  Exec.register_once("probe", Script { runnable: false })
  Exec.register_once("probe", Script { code: 7, steps: [:sleep(1s), :stderr("refused\n")] })
  Exec.register("probe", measures(3s))
  expect probe_line("a b\na b\na b") == [
    Finding { outcome: :failed(:not_runnable), waited: 0s },
    Finding { outcome: :failed(:exit_code(7, "refused")), waited: 0s },
    measured_after(1s),
  ]
}

test "a probe that the system has no room for is started after the next exit" {
  sim.set_max_delay(0ms)
  Exec.register("probe", measures(3s))
  began = Clock.monotonic()
  fault = "error(Exec.spawn, 2, failed({each("too_many", "busy")}))"
  findings = simulate(replay: fault, () => probe_line("a b\nb c\nc d"))

  // That isn't time spent waiting for links.
  expect findings == [measured_after(0s), measured_after(0s), measured_after(0s)]
  expect Exec.calls.map(words => words[1]) == ["a", "b", "c"]
  expect Clock.monotonic() - began == 6s
}

test "a probe fails if the system has no room for it even alone" {
  sim.set_max_delay(0ms)
  Exec.register("probe", measures(3s))
  Exec.spawn.answer_next(:failed(:too_many))
  expect probe_line("a b\na b")
    == [Finding { outcome: :failed(:not_started(:too_many)), waited: 0s }, measured_after(0s)]
}

// std/exec gives up on a start after 30s, even if the prober spent them suspended.
test "a probe whose start ran out of time is started again, whether or not others are running" {
  sim.set_max_delay(0ms)
  Exec.register("probe", measures(3s))
  (list, number) = each(("a b", 1), ("a b\na b", 2), ("a b\nc d", 2))
  findings = simulate(replay: "slow(Exec.spawn, {number}, 31s)", () => probe_line(list))
  expect findings.all(finding => finding.outcome is :measured(_))
}

test "it's started again only once" {
  Exec.register("probe", measures(3s))
  faults = "slow(Exec.spawn, 1, 31s), slow(Exec.spawn, 2, 31s)"
  expect simulate(replay: faults, () => probe_line("a b"))[0].outcome
    == :failed(:not_started(:busy))
}
