// Runs the probe processes that the schedule allows, from one loop that owns all the state.
import children { Children }
import exec
import tasks
import ./outcome { Failure, Outcome, Tail }
import ./routing { Pair, Route }
import ./schedule { ProbeId, Schedule }
import ./survivors { Earlier, Survivors }
import ./topology { LinkId, Topology }

// How long to wait for a killed process when there's nothing else to do. Then the probes that need
// its links are given up, so that there's still a report.
const patience = 60s
const patience_when_canceled = 1s

// Nothing announces that a survivor has exited, so the loop asks this often while there's one.
const poll_interval = 50ms

pub data ProbeProgram {
  command: Command,  // Each probe adds its source and its destination.
  timeout: Duration,
  grace: Duration,  // between SIGTERM and SIGKILL
}

pub data Finding { outcome: Outcome, waited: Duration, may_be_running: Bool = false }

// What's known of a probe that has been started.
type Attempt {
  waited: Duration,
  earlier: Earlier,
  output: Tail = Tail.empty(),
  errors: Tail = Tail.empty(),
}

type Run {
  program: read ProbeProgram,
  nodes: [Text],
  pairs: [Pair],
  began: MonotonicTime,
  schedule: Schedule,
  processes: Children<ProbeId>,
  survivors: Survivors,
  attempts: Map<ProbeId, Attempt> = Map(),
  findings: List<Finding?>,
  // A probe that has its links, but that the system had no room for. It's tried again after an
  // exit.
  postponed: ProbeId? = none,
  is_system_full: Bool = false,
}
  claim @findings.size == @pairs.size

// Returns a finding for each pair, in order. `routes` has the route of each. If the task is
// canceled, it stops the running probes, and still returns every finding.
pub fn run(
  program: ProbeProgram,
  network: Topology,
  pairs: [Pair],
  routes: [Route],
) -> List<Finding> {
  proved require routes.size == pairs.size
  proved require every i, route in routes {
    if route is :path(path) { routing.is_path(network.links, pairs[i], path) }
  }

  claim if succeeds { result.size == pairs.size }

  paths = routes.map(route => if route is :path(path) { copy path } else { List<LinkId>() })
  var state = Run {
    program,
    nodes: network.nodes,
    pairs,
    began: Clock.monotonic(),
    schedule: Schedule.new(paths, network.links.size),
    processes: Children<ProbeId>.new(max_queued_bytes: 0),
    survivors: Survivors.watch(),
    findings: List<Finding?>.filled(pairs.size, none),
  }

  for probe, route in routes {
    if route is :unreachable(dead_end) {
      state.schedule.skip(probe)
      state.record(probe, Finding { outcome: :unreachable(dead_end), waited: 0s })
    }
  }

  state.run_probes()
  if not tasks.is_canceled() { return state.all_findings(not_run: :link_never_freed) }
  tasks.uncanceled(forever, () => state.stop_probes())
  state.all_findings(not_run: :interrupted)
}

fn Run.run_probes(edit self) {
  while not tasks.is_canceled() {
    if @next_to_launch() is some(probe) {
      @launch(probe)

      // Only a wait reads output and enforces timeouts, so there's one even in a burst of starts.
      @wait_for_events(0s)
    } else if @expects_an_exit(patience) {
      @wait_for_events(forever)
    } else {
      return
    }
  }
}

// Children.stop_all would drop the results of the probes that have just finished.
fn Run.stop_probes(edit self) {
  for probe in @attempts.keys() { @processes.stop(probe) }
  while @expects_an_exit(patience_when_canceled) { @wait_for_events(forever) }
}

fn Run.expects_an_exit(self, limit: Duration) -> Bool {
  not @processes.is_empty()
    or (@survivors.latest_ending() is some(ended) and @elapsed() - ended < limit)
}

fn Run.next_to_launch(edit self) -> ProbeId? {
  if @is_system_full { return none }
  @postponed.take() else @schedule.start_next()
}

fn Run.launch(edit self, probe: ProbeId) {
  source = exec.any_argument(@nodes[@pairs[probe].source])
  destination = exec.any_argument(@nodes[@pairs[probe].destination])

  // A tree has ended only when all of its processes have, so a script's helpers can't go on using
  // the links after they're freed.
  options = exec.Start { output: :pipe, error: :pipe, group: :tree(@program.grace) }
  started = exec.start("{@program.command} {source} {destination}", options)
  if started is :failed(:too_many | :busy) and not @processes.is_empty() {
    @postponed = probe
    @is_system_full = true
    return
  }

  @attempts[probe] = Attempt {
    waited: @schedule.time_waited(probe, @elapsed()),
    earlier: @survivors.so_far(),
  }

  stop = exec.StopOptions { grace: @program.grace }
  if not @processes.add(probe, started, @program.timeout, stop) { panic("a probe ran twice") }
}

fn Run.wait_for_events(edit self, limit: Duration) {
  has_suspects = @survivors.latest_ending() is not none
  tasks.limit_waits(
    if has_suspects { min(limit, poll_interval) } else { limit },
    () => @processes.wait(),
  )
  while @processes.next() is some(event) {
    match event {
      :output(probe, chunk) => @attempts[probe].output.add(chunk)
      :error(probe, chunk) => @attempts[probe].errors.add(chunk)
      :exited(probe, ending) => @handle_ending(probe, ending)
      :writable(_) => panic("a probe is sent no input")
    }
  }

  for probe in @survivors.take_cleared() { @schedule.finish(probe, @elapsed()) }
}

fn Run.handle_ending(edit self, probe: ProbeId, ending: exec.RunResult) {
  // A timeout frees no link by itself. Only `take_cleared` can say that the processes are gone.
  claim if not ending.complete or ending.status is :timed_out | :killed(_) {
    @schedule.stages == (old @schedule).stages
  }

  attempt = @attempts.swap_remove(probe) else panic("a probe ends once, after it was launched")
  result = outcome.judge(ending, attempt.output, attempt.errors)
  @record(probe, Finding { outcome: result, waited: attempt.waited })
  @is_system_full = false

  // It's complete if all of its processes exited by themselves. But it may also be if the process
  // that watches the tree was killed, and then the others are still there.
  if ending.complete and ending.status is :exited(_) {
    @schedule.finish(probe, @elapsed())
  } else {
    @survivors.suspect(probe, attempt.earlier, @elapsed())
  }
}

fn Run.record(edit self, probe: ProbeId, take finding: Finding) {
  require @findings[probe] is none

  @findings[probe] = finding
}

fn Run.all_findings(self, not_run: Failure) -> List<Finding> {
  now = @elapsed()
  List.filled_by(@findings.size, probe => match @findings[probe] {
    some(finding) => Finding { ..finding, may_be_running: @survivors.is_suspect(probe) }
    none => Finding { outcome: :failed(not_run), waited: @schedule.time_waited(probe, now) }
  })
}

fn Run.elapsed(self) -> Duration { Clock.monotonic() - @began }
