// No two probe processes share a link, and none outlasts the prober, whatever fails.
import sim
import sockets
import tasks
import server/scenarios { HostProcess, run_command, start_command }
import ../helpers { line_json, rows_in }
import ./harness { inputs, with_survey }

with scenarios

type Node = a | b | c | d | e | z
data Request { from: Node, to: Node, behavior: Behavior }
type Requests = List<Request> where it.size <= 6

table Behavior    | takes: Duration | result: Str {
  quick           | 0s              | "measured"
  slow            | 3s              | "measured"
  crashes         | 1s              | "failed"
  hangs           | 1h              | "timed-out"
  ignores_sigterm | 1h              | "timed-out"
}

// A probe only knows its pair, so a pair that's listed twice behaves the same way each time.
fn behavior_of(requests: [Request], from: Str, to: Str) -> Behavior {
  request = requests.first_where(each => each.from.name == from and each.to.name == to)
  request?.behavior else panic("nobody asked for this probe")
}

// The main function of a simulated probe process.
fn play_probe(requests: [Request]) -> u8 {
  [from, to] = Env.args() else panic("a probe gets a source and a destination")
  behavior = behavior_of(requests, from, to)
  if behavior is :ignores_sigterm {
    _ = sockets.ignore_signals([:term], () => tasks.sleep(behavior.takes))
  } else {
    _ = tasks.sleep(behavior.takes)
  }

  Console.print("940.5")
  if behavior is :crashes { 1 } else { 0 }
}

fn with_probes(requests: [Request], scene: fn()) {
  list = requests.map(request => "{request.from.name} {request.to.name}").join("\n")
  with_survey(line_json(), list, _ => play_probe(requests), :a_little_late, scene)
}

// This asks the simulated machine, and not the schedule. Process 0 is the prober, and `started`
// more have followed it.
fn still_running(started: Size) -> List<HostProcess> {
  processes = List.filled_by(started, i => HostProcess { n: i + 1 })
  processes.filter(process => process.exit_code() is none)
}

// The most probes that are running on any one link.
fn most_on_one_link(started: Size) -> Int {
  running = still_running(started).map(process => process.words())

  // On a line, a probe crosses just the links between its two nodes.
  counts = [("a", "b"), ("b", "c"), ("c", "d"), ("d", "e")].map(((left, right)) => {
    running.count(words => {
      (words[1] <= left and right <= words[2]) or (words[2] <= left and right <= words[1])
    })
  })

  counts.max() else panic("the line has links")
}

// The source, the destination and the result on each line of a report.
fn results_in(report: Str) -> List<Text> {
  rows_in(report).map(row => "{row.source} {row.destination} {row.result}")
}

fn expected_result(requests: [Request], request: Request) -> Text {
  (from, to) = (request.from.name, request.to.name)
  is_cut_off = from != to and (from == "z" or to == "z")
  "{from} {to} {if is_cut_off { "unreachable" } else { behavior_of(requests, from, to).result }}"
}

test "the check for shared links counts the processes that overlap" {
  with_probes([Request { from: :a, to: :c, behavior: :slow }], () => {
    _ = start_command("{inputs} probe")
    scenarios.wait(1s)
    expect most_on_one_link(1) == 1
    _ = start_command("a c", program: "probe")
    expect most_on_one_link(2) == 2
    scenarios.wait(5s)
    expect most_on_one_link(2) == 0
  })
}

test "no two processes ever share a link, and each pair gets its result" (requests: Requests) {
  with_probes(requests, () => {
    result = always(
      () => most_on_one_link(Exec.calls.size) <= 1,
      () => { run_command("{inputs} --timeout 10s probe") },
    )

    expect results_in(result.stdout) == requests.map(request => expected_result(requests, request))
    expect most_on_one_link(Exec.calls.size) == 0
  })
}

const crowd: List<Request> = [
  Request { from: :a, to: :c, behavior: :ignores_sigterm },
  Request { from: :c, to: :e, behavior: :crashes },
  Request { from: :d, to: :b, behavior: :slow },
  Request { from: :a, to: :z, behavior: :quick },
  Request { from: :e, to: :d, behavior: :hangs },
  Request { from: :a, to: :e, behavior: :quick },
]

test "killing the prober kills its probes at once, even in their grace period" {
  with_probes(crowd, () => {
    process = start_command("{inputs} --timeout 10s probe")
    scenarios.wait(each(500ms, 11s))
    expect still_running(Exec.calls.size).size == 2
    process.signal(:kill)
    expect process.wait_for_exit(1ms) == 137
    expect still_running(Exec.calls.size).is_empty()
  })
}

test "whatever fails, no two processes share a link, and each pair is reported once" {
  // A simulated process that's made to hang can outlast SIGKILL, and even a power cut, as no real
  // one would. So hangs and kills are tried in separate runs.
  left_out: List<sim.FaultKind> = if each(true, false) { [:slow] } else { [:crash, :power_loss] }
  with_probes(crowd, () => {
    result = always(
      () => most_on_one_link(Exec.calls.size) <= 1,
      () => {
        simulate(except: left_out, () => run_command("{inputs} --timeout 10s probe"))
      },
    )

    // However the prober ended, it left no probe running.
    expect still_running(Exec.calls.size).is_empty()
    if result.exit_code == 137 { return }  // It was killed, so there can be no report.

    // SIGTERM, or a failure to read the files or to find the program, can end it before it begins.
    if result.exit_code == 2 or (result.exit_code == 143 and result.stdout == "") {
      expect Exec.spawn never called
      expect result.stdout == ""
      return
    }

    if Stdout.write_unbuffered.calls.any(call => call.result is some(:failed(_))) {
      expect result.exit_code == 3 and result.stderr.contains("the report is incomplete")
      return
    }

    expect results_in(result.stdout).map(line => line[..3])
      == ["a c", "c e", "d b", "a z", "e d", "a e"]
  })
}
