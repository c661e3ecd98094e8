// Signals and suspends the prober while its probes run.
import exec { Script }
import io
import sockets
import tasks
import unix
import server/scenarios { HostProcess, read_file, start_command, write_file }
import ../helpers { Row, lines_in, measures, network_json, rows_in }
import ../main as prober
import ./harness { inputs, inputs_and_results, saved_rows, with_line, with_survey }

with scenarios

test "a signal stops the probes, and every pair is still reported" {
  with_line("c d\na c\nb a\na z", () => {
    Exec.register("probe", Script { ..measures(1h), ignores_signals: true })
    Exec.register("probe", measures(1s), ["c", "d"])
    process = start_command("{inputs} probe")
    scenarios.wait(5s)
    signal: unix.SignalKind = each(:int, :term, :hup)
    process.signal(signal)
    expect process.wait_for_exit(3s) == Int(signal.exit_code())
    expect process.stdout() == """
      SOURCE  DESTINATION  RESULT       MBIT/S  WAITED/S  PATH   DETAIL
      c       d            measured      940.5     0.000  cd
      a       c            failed            -     0.000  ab,bc  interrupted
      b       a            failed            -     7.001  ab     interrupted
      a       z            unreachable       -     0.000  -      no route at a

      """
    expect Exec.calls.size == 2
  })
}

test "a signal interrupts even a probe that's in the grace period after its timeout" {
  with_line("a b", wakeups: :a_little_late, () => {
    Exec.register("probe", Script { ..measures(1h), ignores_signals: true })
    process = start_command("{inputs} --timeout 10s probe")
    scenarios.wait(11s)
    process.signal(:term)
    expect process.wait_for_exit(3s) == 143
    expect lines_in(process.stdout()) == ["a b failed - 0.000 ab interrupted"]
  })
}

test "a process that outlives SIGKILL is reported, and doesn't hold up a signal" {
  with_line("a c\nb a", () => {
    Exec.register("probe", measures(1h))
    process = start_command("{inputs} --timeout 10s probe")
    scenarios.wait(5s)
    Exec.orphans = [exec.Orphan { pid: 7777, is_running: true }]
    scenarios.wait(15s)
    is_interrupted = each(false, true)
    if is_interrupted { process.signal(:term) }
    expect process.wait_for_exit(if is_interrupted { 2s } else { 1m })
      == if is_interrupted { 143 } else { 1 }
    expect lines_in(process.stdout()) == [
      "a c timed-out - 0.000 ab,bc its process may still be running",
      if is_interrupted {
        "b a failed - 20.000 ab interrupted"
      } else {
        "b a failed - 70.001 ab not run: a probe that wouldn't exit held one of its links"
      },
    ]
  })
}

// What a probe does at SIGTERM. Each would give a wrong figure if it were cut short.
type Reaction = prints_figure_so_far | exits_with_error | dies | carries_on

// The test's moves are all on whole seconds, so each probe ends well before or after any of them.
type Seconds = Int where 0 <= it <= 5
data Probe { seconds: Seconds, reaction: Reaction }

fn Probe.takes(self) -> Duration { 1s * @seconds + 500ms }

// The probe at each position is paired with itself on a node of its own, so all start at once.
const nodes = "abcdefghijklmnopqrst"

// The simulated machine has no /proc and no watchers, so the test keeps up the files that the
// lookout reads. It gives each probe a watcher with a made-up ID.
fn watcher_of(position: Int) -> Int { 9000 + position }
fn children_file(pid: Int) -> Path { "/proc/{pid}/task/{pid}/children" }

fn set_children(pid: Int, children: [Int]) {
  io.make_folders("/proc/{pid}/task/{pid}") catch e { panic("{e}") }
  io.save(children_file(pid), children.map(child => "{child} ").join("")) catch e { panic("{e}") }
}

fn play_lookout(probes: [Probe]) -> u8 {
  parent = Process.identity().parent
  set_children(parent, List.filled_by(probes.size, i => watcher_of(i)))
  io.save("/proc/{parent}/stat", "{parent} (prober) R 1") catch e { panic("{e}") }
  io.save("prober.pid", "{parent}") catch e { panic("{e}") }
  prober.main()
}

fn set_state(state: Str) {
  if read_file("prober.pid") is some(pid) {
    write_file("/proc/{pid}/stat", "{pid} (a) T) {state} 1")
  }
}

fn suspend(process: HostProcess) {
  send(process, :stop)
  set_state("T")
}

fn resume(process: HostProcess) {
  set_state("R")
  send(process, :cont)
}

fn play_probe(probes: [Probe]) -> u8 {
  [node, _] = Env.args() else panic("a probe gets a source and a destination")
  position = nodes.find_bytes(node.text()) else panic("nobody asked for this probe")
  set_children(watcher_of(position), [Process.pid()])
  exit_code = measure(probes[position])
  set_children(watcher_of(position), [])
  exit_code
}

fn measure(probe: Probe) -> u8 {
  caught: List<unix.SignalKind> = if probe.reaction is :dies { [] } else { [:term] }
  if probe.reaction is :carries_on {
    _ = sockets.ignore_signals(caught, () => tasks.sleep(probe.takes()))
  } else if sockets.until_signal(caught, 1s, () => tasks.sleep(probe.takes())).1 is not none {
    Console.print("12")
    return if probe.reaction is :exits_with_error { 1 } else { 0 }
  }

  Console.print("940")
  0
}

// Starts the prober, and checks that once `moves` has stopped it, just the probes that ended before
// `stopped_at` have figures, in the report and in the file.
fn expect_stop(probes: [Probe], stopped_at: Duration, moves: fn(HostProcess)) {
  network = network_json(nodes, [])
  list = List.filled_by(probes.size, i => "{nodes[i..i + 1]} {nodes[i..i + 1]}\n").join("")
  expected = List.filled_by(probes.size, i => {
    result = if probes[i].takes() < stopped_at { "measured 940" } else { "failed - interrupted" }
    "{nodes[i..i + 1]} {result}"
  })

  with_survey(
    network,
    list,
    name => if name == "probe" { play_probe(probes) } else { play_lookout(probes) },
    () => {
      write_file("/proc/self/stat", "")
      process = start_command("{inputs_and_results} --timeout 10s probe")
      moves(process)
      expect process.wait_for_exit(3s) is not none
      expect rows_in(process.stdout()).map(row => result_in(row)) == expected
      expect saved_rows().map(row => result_in(row)).sorted() == expected
    },
  )
}

fn result_in(row: Row) -> Text {
  copy "{row.source} {row.result} {row.mbits} {row.detail}".trim()
}

fn send(process: HostProcess, signal: unix.SignalKind) {
  if process.exit_code() is none { process.signal(signal) }
}

// Process 0 is the prober, and the lookout and the probes follow it.
fn signal_the_rest(probes: [Probe]) {
  for n in 1..=1 + probes.size { send(HostProcess { n }, :term) }
}

type Probes = List<Probe> where it.size <= 6
type Request = term | int | hup

table signal_for(request: Request) -> unix.SignalKind {
  :term => :term
  :int  => :int
  :hup  => :hup
}

test "whatever a probe does when the job is stopped, it's interrupted if it hadn't ended" (
  probes: Probes,
  seconds: Seconds,
  request: Request,
  is_whole_job: Bool,
) {
  set_time_limit(120s)
  time = 1s * (1 + seconds)
  expect_stop(probes, stopped_at: time, process => {
    scenarios.wait(time)
    send(process, signal_for(request))
    if is_whole_job { signal_the_rest(probes) }
  })
}

test "probes that finish during a suspension keep their figures, though a signal comes next" {
  probes = List.filled(20, Probe { seconds: 1, reaction: :prints_figure_so_far })
  expect_stop(probes, stopped_at: 4s, process => {
    scenarios.wait(1s)
    suspend(process)
    scenarios.wait(3s)
    process.signal(:term)
    resume(process)
  })
}

// The prober runs for a while, and is then suspended. That may last beyond the probes' timeout.
data Spell { running: Seconds, suspended: Length }
type Length = Int where 1 <= it <= 12
type Spells = List<Spell> where 1 <= it.size <= 3

// When the prober is told to stop, compared with its last suspension.
type Timing = as_it_begins | as_it_ends | straight_after | a_second_later

test "however it's suspended, a signal interrupts just the probes that hadn't ended by then" (
  probes: Probes,
  spells: Spells,
  request: Request,
  timing: Timing,
  is_whole_job: Bool,
) {
  set_time_limit(120s)
  resumed_at = 1s * spells.sum(spell => 1 + spell.running + spell.suspended)
  expect_stop(probes, resumed_at + if timing is :a_second_later { 1s } else { 0s }, process => {
    for i, spell in spells {
      is_last = i == spells.size - 1
      scenarios.wait(1s * (1 + spell.running))
      suspend(process)
      if is_last and timing is :as_it_begins { send(process, signal_for(request)) }
      scenarios.wait(1s * spell.suspended)
      if is_last and timing is :as_it_ends { send(process, signal_for(request)) }
      resume(process)
    }

    if timing is :a_second_later { scenarios.wait(1s) }
    if timing is :straight_after | :a_second_later { send(process, signal_for(request)) }
    if is_whole_job { signal_the_rest(probes) }
  })
}
