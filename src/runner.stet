// Runs the probe processes that the schedule allows, from one loop that owns all the state.
import children { Children }
import exec
import tasks
import ./outcome { Failure, Outcome, Tail }
import ./routing { Pair, Route }
import ./schedule { ProbeId, Schedule }
import ./topology { LinkId, Topology }

// A process outlives SIGKILL only while it's stuck in the kernel. After this long its links are
// given up for the rest of the run, so that there's still a report.
pub const wait_after_kill = 60s

pub data ProbeProgram {
  command: Command,  // Each probe adds its source and its destination.
  timeout: Duration,
  grace: Duration,  // between SIGTERM and SIGKILL
}

pub data Finding { outcome: Outcome, waited: Duration }

// What's known of a probe that has been started.
type Attempt { waited: Duration, output: Tail = Tail.empty(), errors: Tail = Tail.empty() }

type Run {
  program: read ProbeProgram,
  nodes: [Text],
  pairs: [Pair],
  began: MonotonicTime,
  schedule: Schedule,
  processes: Children<ProbeId>,
  attempts: Map<ProbeId, Attempt> = Map(),
  findings: List<Finding?>,
  // A probe that has its links, but that the system had no room for. It's tried again after an
  // exit.
  postponed: ProbeId? = none,
  is_system_full: Bool = false,
}

// Returns a finding for each pair, in order. `routes` has the route of each. If the task is
// canceled, it stops the running probes, and still returns every finding.
pub fn run(
  program: ProbeProgram,
  network: Topology,
  pairs: [Pair],
  routes: [Route],
) -> List<Finding> {
  paths = routes.map(route => if route is :path(path) { copy path } else { List<LinkId>() })
  var state = Run {
    program,
    nodes: network.nodes,
    pairs,
    began: Clock.monotonic(),
    schedule: Schedule.new(paths, network.links.size),
    processes: Children<ProbeId>.new(max_queued_bytes: 0),
    findings: List<Finding?>.filled(pairs.size, none),
  }

  for probe, route in routes {
    if route is :unreachable(dead_end) {
      state.schedule.skip(probe)
      state.record(probe, Finding { outcome: :unreachable(dead_end), waited: 0s })
    }
  }

  state.run_probes()
  if not tasks.is_canceled() { return state.all_findings(not_run: :link_never_freed) }
  tasks.uncanceled(forever, () => state.stop_probes())
  state.all_findings(not_run: :interrupted)
}

fn Run.run_probes(edit self) {
  while not tasks.is_canceled() {
    if @next_to_launch() is some(probe) {
      @launch(probe)

      // Only `wait` reads output and enforces timeouts, so it gets a turn during a burst of starts.
      tasks.limit_waits(0s, () => @processes.wait())
    } else if @processes.is_empty() {
      return
    } else {
      @processes.wait()
    }

    @handle_events()
  }
}

// Children.stop_all would drop the results of the probes that have just finished.
fn Run.stop_probes(edit self) {
  for probe in @attempts.keys() { @processes.stop(probe) }
  while not @processes.is_empty() {
    @processes.wait()
    @handle_events()
  }
}

fn Run.next_to_launch(edit self) -> ProbeId? {
  if @is_system_full { return none }
  @postponed.take() else @schedule.start_next()
}

fn Run.launch(edit self, probe: ProbeId) {
  source = exec.any_argument(@nodes[@pairs[probe].source])
  destination = exec.any_argument(@nodes[@pairs[probe].destination])

  // A tree has ended only when all of its processes have, so a script's helpers can't go on using
  // the links after they're freed.
  options = exec.Start { output: :pipe, error: :pipe, group: :tree(@program.grace) }
  started = exec.start("{@program.command} {source} {destination}", options)
  if started is :failed(:too_many | :busy) and not @processes.is_empty() {
    @postponed = probe
    @is_system_full = true
    return
  }

  @attempts[probe] = Attempt { waited: @schedule.time_waited(probe, @elapsed()) }
  stop = exec.StopOptions { grace: @program.grace, after_kill: wait_after_kill }
  if not @processes.add(probe, started, @program.timeout, stop) { panic("a probe ran twice") }
}

fn Run.handle_events(edit self) {
  while @processes.next() is some(event) {
    match event {
      :output(probe, chunk) => @attempts[probe].output.add(chunk)
      :error(probe, chunk) => @attempts[probe].errors.add(chunk)
      :exited(probe, ending) => @handle_ending(probe, ending)
      :writable(_) => panic("a probe is sent no input")
    }
  }
}

fn Run.handle_ending(edit self, probe: ProbeId, ending: exec.RunResult) {
  attempt = @attempts.swap_remove(probe) else panic("a probe ends once, after it was launched")
  result = outcome.judge(ending, attempt.output, attempt.errors)
  @record(probe, Finding { outcome: result, waited: attempt.waited })
  if outcome.is_gone(ending) { @schedule.finish(probe, @elapsed()) }
  @is_system_full = false
}

fn Run.record(edit self, probe: ProbeId, take finding: Finding) {
  require @findings[probe] is none

  @findings[probe] = finding
}

fn Run.all_findings(self, not_run: Failure) -> List<Finding> {
  now = @elapsed()
  List.filled_by(@findings.size, probe => {
    @findings[probe]
      else Finding { outcome: :failed(not_run), waited: @schedule.time_waited(probe, now) }
  })
}

fn Run.elapsed(self) -> Duration { Clock.monotonic() - @began }
