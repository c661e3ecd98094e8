// Runs the probe processes that the schedule allows, from one loop that owns all the state.
import children { Children }
import exec
import tasks
import ./interrupts { Interrupts }
import ./lookout { Sighting }
import ./outcome { Failure, Outcome, Tail }
import ./routing { Pair, Route }
import ./schedule { ProbeId, Schedule, Stage }
import ./stopping { Stopping }
import ./survivors { Earlier, Survivors }
import ./topology { LinkId, Topology }

// How long to wait for a killed process when there's nothing else to do. Then the probes that need
// its links are given up, so that there's still a report.
const patience = 60s
const patience_when_canceled = 1s

// Nothing announces that a survivor has exited, so the loop asks this often while there's one.
const poll_interval = 50ms

pub data ProbeProgram {
  command: Command,  // Each probe adds its source, its destination and any `via` node.
  timeout: Duration,
  grace: Duration,  // between SIGTERM and SIGKILL
}

pub data Finding {
  outcome: Outcome,
  waited: Duration,
  may_be_running: Bool = false,
  saved_entry: Size? = none,  // If it's from an earlier run, which of the file's entries that is.
}

pub spec fn is_carried_over(finding: Finding) -> Bool {
  finding.saved_entry is not none and finding.outcome is :measured(_) and not finding.may_be_running
}

// Hears of each probe that was started as soon as it has ended, while it still has its links.
pub port Endings {
  note(pair: Pair, route: Route, finding: Finding)
}

// What's known of a probe that has been started.
type Attempt {
  waited: Duration,
  earlier: Earlier,
  output: Tail = Tail.empty(),
  errors: Tail = Tail.empty(),
}

// When a start that the system refused is to be tried again.
type Retry = after_an_exit | at_once

type Run {
  program: read ProbeProgram,
  nodes: [Text],
  pairs: [Pair],
  routes: [Route],
  began: MonotonicTime,
  schedule: Schedule,
  processes: Children<ProbeId>,
  survivors: Survivors,
  stopping: Stopping,
  attempts: Map<ProbeId, Attempt> = Map(),
  findings: List<Finding?>,
  next_up: ProbeId? = none,  // a probe that has its links, but no process yet
  retry: Retry? = none,      // if the system has refused that process
}
  claim @routes.size == @pairs.size, @findings.size == @pairs.size
  claim @schedule.stages.size == @pairs.size
  claim every probe, _ in @attempts { probe < @pairs.size }
  claim every probe, _ in @survivors.suspects { probe < @pairs.size }
  claim if @next_up is some(probe) { probe < @pairs.size }

  // No probe is lost: each is in just one place, and has a finding once it has ended. It holds its
  // links while it may have a process, and otherwise only while it's next up.
  claim every probe in 0..@pairs.size {
    is_accounted_for(
      @schedule.stages[probe],
      is_next_up: @next_up == probe,
      is_launched: @attempts.has(probe),
      is_suspect: @survivors.suspects.has(probe),
      has_finding: @findings[probe] is not none,
    )
  }

  // A full system is always waiting for some exit.
  claim if @retry == :after_an_exit { not @attempts.is_empty() }

  // The links that are reserved are those of the path that's reported.
  claim every probe, route in @routes {
    if route is :path(path) {
      @schedule.paths[probe] == path
    } else {
      @schedule.stages[probe] is :done
    }
  }

  claim every probe, recorded in @findings {
    if recorded is some(finding) {
      fits_route(finding.outcome, @routes[probe])
        and finding.outcome is not :failed(:link_never_freed)
    }
  }

  // A pair that's carried over from an earlier run has no process, and holds no link.
  claim every probe, recorded in @findings {
    if recorded is some(finding) and finding.saved_entry is not none {
      @schedule.stages[probe] is :done
    }
  }

  // A finding is final, and only those that the run began with are from an earlier one.
  claim every method {
    every probe, recorded in old @findings {
      if recorded is none {
        not (@findings.get(probe) is some(some(finding)) and finding.saved_entry is not none)
      } else {
        identical(@findings.get(probe), some(recorded))
      }
    }
  }

spec fn is_accounted_for(
  stage: Stage,
  is_next_up: Bool,
  is_launched: Bool,
  is_suspect: Bool,
  has_finding: Bool,
) -> Bool {
  places = (is_next_up, is_launched, is_suspect)
  match stage {
    :waiting => places == (false, false, false) and not has_finding
    :running if has_finding => places == (false, false, true)
    :running => places == (true, false, false) or places == (false, true, false)
    :done => places == (false, false, false) and has_finding
  }
}

// Whether the outcome is "unreachable" just if the route is, and for the same reason.
spec fn fits_route(outcome: Outcome, route: Route) -> Bool {
  match route {
    :path(_) => outcome is not :unreachable(_)
    :unreachable(dead_end) => outcome is :unreachable(reason) and reason == dead_end
  }
}

spec fn share_a_link(a: Route, b: Route) -> Bool {
  a is :path(first) and b is :path(second) and any link in first { second.has(link) }
}

spec fn Run.may_have_process(self, probe: ProbeId) -> Bool {
  @attempts.has(probe) or @survivors.suspects.has(probe)
}

// Whether each probe that's still to run shares a link with one that may have a process.
spec fn Run.has_started_all_it_can(self) -> Bool {
  every probe in 0..@pairs.size {
    if @findings[probe] is none and not @attempts.has(probe) {
      any other in 0..@pairs.size {
        @may_have_process(other) and share_a_link(@routes[probe], @routes[other])
      }
    }
  }
}

// Two probes that have been started, and aren't known to have exited, have no link in common.
pub proof fn processes_share_no_link(state: Run, a: ProbeId, b: ProbeId) {
  require a != b, state.may_have_process(a), state.may_have_process(b)
  claim not share_a_link(state.routes[a], state.routes[b])
}

// Returns a finding for each pair, in order. `routes` has the route of each, and a pair isn't
// probed if `known` has its finding. If it's told to stop, it stops the running probes, and still
// returns every finding.
pub fn run(
  program: ProbeProgram,
  network: Topology,
  pairs: [Pair],
  routes: [Route],
  known: [Finding?],
  take watched: Survivors,
  take stop: Stopping,
) -> List<Finding> {
  proved require watched.suspects.is_empty(), not stop.has_begun
  proved require routes.size == pairs.size, known.size == pairs.size
  proved require every i, route in routes {
    if route is :path(path) { routing.is_path(network.links, pairs[i], path) }
  }

  proved require every i, earlier in known {
    if earlier is some(finding) { is_carried_over(finding) and routes[i] is :path(_) }
  }

  claim result.size == pairs.size
  claim every i, finding in result { fits_route(finding.outcome, routes[i]) }

  // A finding that was known comes back as it was, and no other is said to be from an earlier run.
  claim every i, finding in result {
    if known[i] is some(earlier) {
      identical(finding, earlier)
    } else {
      finding.saved_entry is none
    }
  }

  // A probe is only said to be held up by one that wouldn't exit if the report shows such a one.
  claim every i, finding in result {
    if finding.outcome is :failed(:link_never_freed) {
      any j, other in result { other.may_be_running and share_a_link(routes[i], routes[j]) }
    }
  }

  // The claims on these functions cover every start of a process, and every release of a link.
  claim never uses exec.start except [Run.launch]
  claim never uses Schedule.finish except [Run.handle_ending, Run.free_cleared]

  // Nothing else is saved but the endings of probes.
  claim never uses Endings except [Run.handle_ending]
  claim never uses Run.handle_ending except [Run.wait_for_events]

  // A list that's made after a probe has started could have the probe's own survivor in it.
  claim never uses Earlier.list_now except [Run.launch]

  // A survivor is known by its process ID, which can't be used again unless it's reaped.
  claim never uses Exec.reap

  paths = routes.map(route => if route is :path(path) { copy path } else { List<LinkId>() })
  var plan = Schedule.new(paths, network.links.size)
  var findings = List<Finding?>.filled(pairs.size, none)
  for probe, route in routes {
    invariant every other in 0..pairs.size {
      if other < probe and routes[other] is :unreachable(_) {
        plan.stages[other] is :done
          and findings[other] is some(finding)
          and fits_route(finding.outcome, routes[other])
          and finding.saved_entry is none
      } else if other < probe and known[other] is not none {
        plan.stages[other] is :done and identical(findings[other], known[other])
      } else {
        plan.stages[other] is :waiting and findings[other] is none
      }
    }

    if route is :unreachable(dead_end) {
      plan.skip(probe)
      record(edit findings, probe, Finding { outcome: :unreachable(dead_end), waited: 0s })
    } else if known[probe] is some(finding) {
      plan.skip(probe)
      record(edit findings, probe, finding)
    }
  }

  var state = Run {
    program,
    nodes: network.nodes,
    pairs,
    routes,
    began: Clock.monotonic(),
    schedule: plan,
    processes: Children<ProbeId>.new(max_queued_bytes: 0),
    survivors: watched,
    stopping: stop,
    findings,
  }

  not_run = state.run_probes()
  if not_run is :interrupted { tasks.uncanceled(forever, () => state.stop_probes()) }
  state.all_findings(not_run)
}

// Returns why any probes that are left weren't run.
fn Run.run_probes(edit self) -> Failure {
  // It never waits while a probe could start, unless the system has just refused a process.
  claim before Run.wait_for_events(state, limit) {
    limit == 0s
      or state.has_started_all_it_can()
      or last exec.start returned :failed(:too_many | :busy)
  }

  // Only a wait reads output and enforces timeouts, so there's one even in a burst of starts.
  claim before exec.start(_, _) {
    after exec.start returned _ { Children.wait called }
  }

  // Unless it's told to stop, it goes on until only suspects are left, and the probes that they
  // block.
  claim match result {
    :interrupted => Interrupts.is_told_to_stop returned true
    :link_never_freed => @attempts.is_empty() and @has_started_all_it_can()
    else => false
  }

  claim @routes == old @routes
  proved require not @is_system_full(), not @stopping.has_begun

  loop {
    invariant if @is_system_full() { last exec.start returned :failed(:too_many | :busy) }

    // Each turn ends with a wait. The prover takes much longer to find this by itself.
    invariant after exec.start returned _ { Children.wait called }

    @stopping.notice_signal()
    if @stopping.has_begun { return :interrupted }

    if @next_to_launch() is some(probe) {
      @launch(probe)
      @wait_for_events(0s)
    } else if @expects_an_exit(patience) {
      @wait_for_events(forever)
    } else {
      return :link_never_freed
    }
  }
}

// Children.stop_all would drop the probes' endings, which have to be saved.
fn Run.stop_probes(edit self) {
  claim @attempts.is_empty()

  for probe, _ in @attempts {
    if @stopping.had_ended_on_resume(probe) {
      // Its output is still to be read, but some other process may be holding that open.
      @processes.set_time_limit(probe, @program.grace)
    } else {
      @processes.stop(probe)
    }
  }

  while @expects_an_exit(patience_when_canceled) { @wait_for_events(forever) }
}

fn Run.is_system_full(self) -> Bool { @retry == :after_an_exit }

fn Run.expects_an_exit(self, limit: Duration) -> Bool {
  not @attempts.is_empty()
    or (@survivors.latest_ending() is some(ended) and @elapsed() - ended < limit)
}

fn Run.next_to_launch(edit self) -> ProbeId? {
  claim @retry == old @retry
  claim if @is_system_full() { result is none }
  claim if result is none {
    @is_system_full() or @has_started_all_it_can()
  } else {
    result == @next_up
  }

  if @is_system_full() { return none }
  if @next_up is none { @next_up = @schedule.start_next() }
  @next_up
}

fn Run.launch(edit self, probe: ProbeId) {
  proved require @next_up == probe and not @is_system_full()
  claim if @is_system_full() { last exec.start returned :failed(:too_many | :busy) }

  // No process goes untracked, so the claims about attempts cover every one that's started.
  claim exec.start.calls.size == 1
  claim @attempts.has(probe) or last exec.start returned :failed(:too_many | :busy)

  // The processes that can't be the probe's own are just those that were there as it started. With
  // fewer it could hold its links for a stranger, and with more it could free them too soon.
  claim before exec.start(_, _) { Exec.adopted called }
  claim after exec.start returned _ { Exec.adopted never called }
  claim if @attempts.get(probe) is some(attempt) { survivors.is_latest_list(attempt.earlier) }

  names = exec.any_argument(probe_arguments(@nodes, @pairs[probe]))

  // A tree has ended only when all of its processes have, so a script's helpers can't go on using
  // the links after they're freed.
  options = exec.Start { output: :pipe, error: :pipe, group: :tree(@program.grace) }
  earlier = Earlier.list_now()
  command: Command = "{@program.command} {names}"
  started = @stopping.watch_start(probe, () => exec.start(command, options))
  @retry = retry_for(started, is_alone: @attempts.is_empty(), previous: @retry)
  if @retry is not none { return }

  @attempts[probe] = Attempt { waited: @schedule.time_waited(probe, @elapsed()), earlier }
  @next_up = none
  stop = exec.StopOptions { grace: @program.grace }
  if not @processes.add(probe, started, @program.timeout, stop) { panic("a probe ran twice") }
}

// Returns none if this start stands, whether or not it succeeded.
fn retry_for(started: exec.StartResult, is_alone: Bool, previous: Retry?) -> Retry? {
  match started {
    // The system is full, and another probe's exit will make room.
    :failed(:too_many | :busy) if not is_alone => :after_an_exit
    // A start also gives up as busy after 30s, even if the prober spent them suspended.
    :failed(:busy) if previous != :at_once => :at_once
    else => none
  }
}

fn probe_arguments(nodes: [Text], pair: Pair) -> List<Text> {
  var names: List<Text> = [nodes[pair.source], nodes[pair.destination]]
  if pair.via is some(node) { names.push(nodes[node]) }
  names
}

fn Run.wait_for_events(edit self, limit: Duration) {
  claim if @is_system_full() { (old self).is_system_full() }

  // A probe gives a figure only if there was still no signal after its ending had been seen, or the
  // lookout saw that it had ended during a suspension.
  claim before Endings.note(_, _, finding) {
    if finding.outcome is :measured(_) {
      (after Children.wait returned _ { Interrupts.is_told_to_stop returned false })
        or last Sighting.shows_ended returned true
    }
  }

  has_suspects = @survivors.latest_ending() is not none
  tasks.limit_waits(
    if has_suspects { min(limit, poll_interval) } else { limit },
    () => @processes.wait(),
  )

  // This has to come between seeing the endings and judging them. Otherwise a probe that was cut
  // short just after the last look for a signal would give a figure.
  @stopping.notice_signal()
  while @processes.next() is some(event) {
    match event {
      :output(probe, chunk) => @attempts[probe].output.add(chunk)
      :error(probe, chunk) => @attempts[probe].errors.add(chunk)
      :exited(probe, ending) => @handle_ending(probe, ending)
      :writable(_) => panic("a probe is sent no input")
    }
  }

  @free_cleared()
}

fn Run.free_cleared(edit self) {
  now = @elapsed()
  cleared = @survivors.take_cleared()
  for count, probe in cleared {
    invariant every other, stage in @schedule.stages {
      stage == if cleared[..count].has(other) { :done } else { (old @schedule).stages[other] }
    }

    @schedule.finish(probe, now)
  }
}

fn Run.handle_ending(edit self, probe: ProbeId, ending: exec.RunResult) {
  // A timeout frees no link by itself. Only `take_cleared` can say that the processes are gone.
  claim if not ending.complete or ending.status is :timed_out | :killed(_) {
    @schedule.stages == (old @schedule).stages
  }

  // The probe is judged by its own ending and output, unless a signal may have come before that.
  // No other finding changes.
  claim (old @attempts).get(probe) is some(attempt)
    and @findings[probe] is some(finding)
    and if (old @stopping).has_begun and not (old @stopping).had_ended_on_resume(probe) {
      finding.outcome is :failed(:interrupted)
    } else {
      identical(finding.outcome, outcome.judge(ending, attempt.output, attempt.errors))
    }

  claim every other, finding in @findings {
    other == probe or identical(finding, (old @findings)[other])
  }

  claim not @is_system_full()

  // Its own finding is passed on once, and before its links can be freed.
  claim Endings.note.calls.size == 1
  claim last Endings.note(pair, route, finding) returned _
    and pair == @pairs[probe]
    and route == @routes[probe]
    and identical(@findings[probe], some(finding))
  claim before Schedule.finish(_, _, _) { Endings.note returned _ }

  // Only the survivors from before it was launched are ruled out as its own.
  claim if @survivors.suspects.get(probe) is some(suspect) {
    suspect.earlier == (old @attempts)[probe].earlier
  }

  now = @elapsed()
  attempt = @attempts.swap_remove(probe) else panic("a probe ends once, after it was launched")
  result: Outcome = if @stopping.may_have_cut_short(probe) {
    :failed(:interrupted)
  } else {
    outcome.judge(ending, attempt.output, attempt.errors)
  }

  @stopping.forget(probe)
  found = Finding { outcome: result, waited: attempt.waited }
  Endings.note(@pairs[probe], @routes[probe], found)
  record(edit @findings, probe, found)
  @retry = none

  // It's complete if all of its processes exited by themselves. But it may also be if the process
  // that watches the tree was killed, and then the others are still there.
  if ending.complete and ending.status is :exited(_) {
    @schedule.finish(probe, now)
  } else {
    @survivors.suspect(probe, attempt.earlier, now)
  }
}

fn record(edit findings: [Finding?], probe: ProbeId, take finding: Finding) {
  require findings[probe] is none

  findings[probe] = finding
}

fn Run.all_findings(self, not_run: Failure) -> List<Finding> {
  proved require @attempts.is_empty()
  claim result.size == @pairs.size
  claim every probe, finding in result {
    finding.may_be_running == @survivors.suspects.has(probe) and match @findings[probe] {
      some(recorded) =>
        identical(finding, Finding { ..recorded, may_be_running: finding.may_be_running })
      none => finding.outcome == :failed(not_run) and finding.saved_entry is none
    }
  }

  now = @elapsed()
  List.filled_by(@findings.size, probe => match @findings[probe] {
    some(finding) => Finding { ..finding, may_be_running: @survivors.is_suspect(probe) }
    none => Finding { outcome: :failed(not_run), waited: @schedule.time_waited(probe, now) }
  })
}

fn Run.elapsed(self) -> Duration { Clock.monotonic() - @began }
