// These tests run the real main on a simulated machine.
import exec { Script }
import sim
import sockets
import tasks
import unix
import server/scenarios { CommandResult, HostProcess, run_command, start_command, write_file }
import ./helpers { network_json }

const files = "--topology net.json --pairs pairs.txt"

// The nodes a to e are in a line, and z has no link.
fn line_json() -> Text {
  network_json("abcdez", [("ab", 1), ("bc", 1), ("cd", 1), ("de", 1)])
}

fn with_line(list: Str, scene: fn()) {
  line = line_json()
  scenarios.run(main, autostart: false, files: [("net.json", line), ("pairs.txt", list)], () => {
    scene()
  })
}

fn measures(time: Duration) -> Script { Script { steps: [:sleep(time), :stdout("940.5\n")] } }

fn refusal(message: Str) -> CommandResult {
  CommandResult { exit_code: 2, stderr: "prober: {message}\n" }
}

test "the report has each kind of result, in the list's order" with scenarios {
  with_line("a c\nb a\nd e\na z\nc d\ne e", () => {
    sim.set_max_delay(0ms)
    Exec.register("probe", measures(3s))
    Exec.register("probe", measures(1h), ["d", "e"])
    Exec.register("probe", Script { code: 7, steps: [:stderr("no \u{1b}answer\n")] }, ["c", "d"])
    expect run_command("{files} --timeout 10s probe") == CommandResult {
      exit_code: 1,
      stdout: """
        SOURCE  DESTINATION  RESULT       MBIT/S  WAITED/S  PATH   DETAIL
        a       c            measured      940.5     0.000  ab,bc
        b       a            measured      940.5     3.000  ab
        d       e            timed-out         -     0.000  de
        a       z            unreachable       -     0.000  -      no route at a
        c       d            failed            -     0.000  cd     exit code 7: no \u{fffd}answer
        e       e            measured      940.5     0.000  -

        """,
    }
  })
}

test "the probe's own arguments come before the pair" with scenarios {
  with_line("a c", () => {
    Exec.register("probe", measures(3s))
    expect run_command("{files} probe --timeout 5").exit_code == 0
    expect Exec.calls.last() == ["probe", "--timeout", "5", "a", "c"]
  })
}

test "a pair's via node comes after it, and isn't in the report" with scenarios {
  with_line("a c via b", () => {
    Exec.register("probe", measures(3s))
    expect run_command("{files} probe --timeout 5") == CommandResult {
      stdout: """
        SOURCE  DESTINATION  RESULT    MBIT/S  WAITED/S  PATH   DETAIL
        a       c            measured   940.5     0.000  ab,bc

        """,
    }

    expect Exec.calls.last() == ["probe", "--timeout", "5", "a", "c", "b"]
  })
}

test "an empty list gives an empty report" with scenarios {
  with_line("", () => {
    Exec.register("probe", measures(3s))
    expect run_command("{files} probe")
      == CommandResult { stdout: "SOURCE  DESTINATION  RESULT  MBIT/S  WAITED/S  PATH  DETAIL\n" }
  })
}

test "bad input is refused before any probe runs" with scenarios {
  with_line("a b", () => {
    Exec.register("probe", measures(3s))
    Exec.only_scripts = true
    expect run_command("{files} typo") == refusal("can't run typo: no such file or folder")
    expect run_command("{files} --timeout 0s probe").exit_code == 2
    expect run_command("--lookout").exit_code == 2
    expect run_command("--topology x --pairs pairs.txt probe")
      == refusal(`"x": no such file or folder`)
    write_file("pairs.txt", "a b\na y")
    expect run_command("{files} probe") == refusal("pairs.txt: line 2: there's no node named y")
    write_file("net.json", `{"nodes": ["a", "a"], "links": []}`)
    expect run_command("{files} probe") == refusal("net.json: two nodes are named a")
    write_file("net.json", `{"nodes": ["a"], "servers": ["a", "ghost"], "links": []}`)
    expect run_command("{files} probe") == refusal("net.json: there's no node named ghost")
    write_file("net.json", `{"nodes": ["a", "nas"], "servers": ["nas", "a", "nas"], "links": []}`)
    expect run_command("{files} probe") == refusal("net.json: the server nas is listed twice")
    expect not Exec.calls.any(words => words[0] == "probe")
  })
}

test "a signal stops the probes, and every pair is still reported" with scenarios {
  with_line("c d\na c\nb a\na z", () => {
    sim.set_max_delay(0ms)
    Exec.register("probe", Script { ..measures(1h), ignores_signals: true })
    Exec.register("probe", measures(1s), ["c", "d"])
    process = start_command("{files} probe")
    scenarios.wait(5s)
    signal: unix.SignalKind = each(:int, :term, :hup)
    process.signal(signal)
    expect process.wait_for_exit(3s) == Int(signal.exit_code())
    expect process.stdout() == """
      SOURCE  DESTINATION  RESULT       MBIT/S  WAITED/S  PATH   DETAIL
      c       d            measured      940.5     0.000  cd
      a       c            failed            -     0.000  ab,bc  interrupted
      b       a            failed            -     7.001  ab     interrupted
      a       z            unreachable       -     0.000  -      no route at a

      """
    expect Exec.calls.size == 2
  })
}

test "a signal interrupts even a probe that's in the grace period after its timeout"
    with scenarios {
  with_line("a b", () => {
    Exec.register("probe", Script { ..measures(1h), ignores_signals: true })
    process = start_command("{files} --timeout 10s probe")
    scenarios.wait(11s)
    process.signal(:term)
    expect process.wait_for_exit(3s) == 143
    expect process.stdout().lines()[1].words().list().join(" ")
      == "a b failed - 0.000 ab interrupted"
  })
}

test "a process that outlives SIGKILL is reported, and doesn't hold up a signal" with scenarios {
  with_line("a c\nb a", () => {
    sim.set_max_delay(0ms)
    Exec.register("probe", measures(1h))
    process = start_command("{files} --timeout 10s probe")
    scenarios.wait(5s)
    Exec.orphans = [exec.Orphan { pid: 7777, is_running: true }]
    scenarios.wait(15s)
    is_interrupted = each(false, true)
    if is_interrupted { process.signal(:term) }
    expect process.wait_for_exit(if is_interrupted { 2s } else { 1m })
      == if is_interrupted { 143 } else { 1 }
    expect process.stdout().lines()[1..].map(line => line.words().list().join(" ")) == [
      "a c timed-out - 0.000 ab,bc its process may still be running",
      if is_interrupted {
        "b a failed - 20.000 ab interrupted"
      } else {
        "b a failed - 70.001 ab not run: a probe that wouldn't exit held one of its links"
      },
    ]
  })
}

test "a report that nobody reads is an error" with scenarios {
  with_line("a b", () => {
    Exec.register("probe", measures(3s))
    process = start_command("{files} probe")
    process.close_output()
    expect process.wait_for_exit(1m) == 3
  })
}

type Node = a | b | c | d | e | z
data Request { from: Node, to: Node, behavior: Behavior }
type Requests = List<Request> where it.size <= 6

table Behavior    | takes: Duration | result: Str {
  quick           | 0s              | "measured"
  slow            | 3s              | "measured"
  crashes         | 1s              | "failed"
  hangs           | 1h              | "timed-out"
  ignores_sigterm | 1h              | "timed-out"
}

// A probe only knows its pair, so a pair that's listed twice behaves the same way each time.
fn behavior_of(requests: [Request], from: Str, to: Str) -> Behavior {
  request = requests.first_where(each => each.from.name == from and each.to.name == to)
  request?.behavior else panic("nobody asked for this probe")
}

// The main function of a simulated probe process.
fn play_probe(requests: [Request]) -> u8 {
  [from, to] = Env.args() else panic("a probe gets a source and a destination")
  behavior = behavior_of(requests, from, to)
  if behavior is :ignores_sigterm {
    _ = sockets.ignore_signals([:term], () => tasks.sleep(behavior.takes))
  } else {
    _ = tasks.sleep(behavior.takes)
  }

  Console.print("940.5")
  if behavior is :crashes { 1 } else { 0 }
}

fn with_probes(requests: [Request], scene: fn()) {
  line = line_json()
  list = requests.map(request => "{request.from.name} {request.to.name}").join("\n")
  scenarios.run(
    main,
    autostart: false,
    files: [("net.json", line), ("pairs.txt", list)],
    other_programs: _ => play_probe(requests),
    scene,
  )
}

// This asks the simulated machine, and not the schedule. Process 0 is the prober, and `started`
// more have followed it.
fn still_running(started: Size) -> List<HostProcess> {
  processes = List.filled_by(started, i => HostProcess { n: i + 1 })
  processes.filter(process => process.exit_code() is none)
}

// The most probes that are running on any one link.
fn most_on_one_link(started: Size) -> Int {
  running = still_running(started).map(process => process.words())

  // On a line, a probe crosses just the links between its two nodes.
  counts = [("a", "b"), ("b", "c"), ("c", "d"), ("d", "e")].map(((left, right)) => {
    running.count(words => {
      (words[1] <= left and right <= words[2]) or (words[2] <= left and right <= words[1])
    })
  })

  counts.max() else panic("the line has links")
}

// The source, the destination and the result on each line of a report.
fn results_in(report: Str) -> List<Text> {
  report.lines()[1..].map(line => line.words().list()[..3].join(" "))
}

fn expected_result(requests: [Request], request: Request) -> Text {
  (from, to) = (request.from.name, request.to.name)
  is_cut_off = from != to and (from == "z" or to == "z")
  "{from} {to} {if is_cut_off { "unreachable" } else { behavior_of(requests, from, to).result }}"
}

test "the check for shared links counts the processes that overlap" with scenarios {
  with_probes([Request { from: :a, to: :c, behavior: :slow }], () => {
    _ = start_command("{files} probe")
    scenarios.wait(1s)
    expect most_on_one_link(1) == 1
    _ = start_command("a c", program: "probe")
    expect most_on_one_link(2) == 2
    scenarios.wait(5s)
    expect most_on_one_link(2) == 0
  })
}

test "no two processes ever share a link, and each pair gets its result" (requests: Requests)
    with scenarios {
  with_probes(requests, () => {
    result = always(
      () => most_on_one_link(Exec.calls.size) <= 1,
      () => { run_command("{files} --timeout 10s probe") },
    )

    expect results_in(result.stdout) == requests.map(request => expected_result(requests, request))
    expect most_on_one_link(Exec.calls.size) == 0
  })
}

const crowd: List<Request> = [
  Request { from: :a, to: :c, behavior: :ignores_sigterm },
  Request { from: :c, to: :e, behavior: :crashes },
  Request { from: :d, to: :b, behavior: :slow },
  Request { from: :a, to: :z, behavior: :quick },
  Request { from: :e, to: :d, behavior: :hangs },
  Request { from: :a, to: :e, behavior: :quick },
]

test "killing the prober kills its probes at once, even in their grace period" with scenarios {
  with_probes(crowd, () => {
    process = start_command("{files} --timeout 10s probe")
    scenarios.wait(each(500ms, 11s))
    expect still_running(Exec.calls.size).size == 2
    process.signal(:kill)
    expect process.wait_for_exit(1ms) == 137
    expect still_running(Exec.calls.size).is_empty()
  })
}

test "whatever fails, no two processes share a link, and each pair is reported once"
    with scenarios {
  // A simulated process that's made to hang can outlast SIGKILL, and even a power cut, as no real
  // one would. So hangs and kills are tried in separate runs.
  left_out: List<sim.FaultKind> = if each(true, false) { [:slow] } else { [:crash, :power_loss] }
  with_probes(crowd, () => {
    result = always(
      () => most_on_one_link(Exec.calls.size) <= 1,
      () => {
        simulate(except: left_out, () => run_command("{files} --timeout 10s probe"))
      },
    )

    // However the prober ended, it left no probe running.
    expect still_running(Exec.calls.size).is_empty()
    if result.exit_code == 137 { return }  // It was killed, so there can be no report.

    // SIGTERM, or a failure to read the files or to find the program, can end it before it begins.
    if result.exit_code == 2 or (result.exit_code == 143 and result.stdout == "") {
      expect Exec.spawn never called
      expect result.stdout == ""
      return
    }

    if Stdout.write_unbuffered.calls.any(call => call.result is some(:failed(_))) {
      expect result.exit_code == 3 and result.stderr.contains("the report is incomplete")
      return
    }

    expect results_in(result.stdout).map(line => line[..3])
      == ["a c", "c e", "d b", "a z", "e d", "a e"]
  })
}
