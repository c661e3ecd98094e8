// Runs the real main on drawn networks, and checks each line of the report against what the
// simulated processes did. The probes note their own starts, so nothing here asks the schedule.
import exec
import sockets
import tasks
import server/scenarios { CommandResult, HostProcess, run_command }
import ../helpers { lines_in }
import ../model { Cable, Journey, Node, Wiring, letter }
import ./harness { inputs, with_survey }

// `ends` is when the probe's own process exits or is killed. The simulated machine never kills a
// helper, so one stands for a survivor of SIGKILL.
table Behavior    | ends: Duration | result: Str | detail: Str {
  quick           | 1s             | "measured"  | ""
  slow            | 7s             | "measured"  | ""
  crashes         | 3s             | "failed"    | "exit code 1: no answer"
  babbles         | 2s             | "failed"    | "its last line isn't a throughput"
  hangs           | 10s            | "timed-out" | ""
  ignores_sigterm | 12s            | "timed-out" | ""
  leaves_helper   | 10s            | "timed-out" | ""
}

const helper_life = 23s
const time_to_notice_helper_exit = 50ms

data Request { from: Node, to: Node, via: Node? = none, behavior: Behavior }
type Requests = List<Request> where it.size <= 12

fn Request.names(self) -> Text { "{letter(@from)} {letter(@to)}" }

fn Request.arguments(self) -> Text {
  if @via is some(node) { "{@names()} {letter(node)}" } else { @names() }
}

fn Request.line(self) -> Text {
  if @via is some(node) { "{@names()} via {letter(node)}" } else { @names() }
}

// Each request's probe prints its own figure, whether or not it goes on to finish properly.
fn figure_of(number: Int) -> Text { "{900 + number}.5" }

port Diary {
  // Notes the start of the first of these requests that has had none, and returns its number.
  note_start(numbers: [Int], now: MonotonicTime) -> Int?
}

shared type Starts { times: Map<Int, MonotonicTime> = Map() }

Starts is Diary {
  fn note_start(edit self, numbers: [Int], now: MonotonicTime) -> Int? {
    number = try numbers.first_where(each => not @times.has(each))
    @times[number] = now
    number
  }
}

with scenarios, Diary = Starts {}

fn sleep_through_sigterm(time: Duration) {
  _ = sockets.ignore_signals([:term], () => tasks.sleep(time))
}

// The main function of a simulated probe or helper. Each is given a request's arguments.
fn play(program: Str, requests: [Request]) -> u8 {
  if program == "helper" {
    sleep_through_sigterm(helper_life)
    return 0
  }

  // A pair that's listed twice is probed in the list's order.
  names = Env.args().map(argument => copy argument.text())
  listings =
    List.filled_by(requests.size, i => i).filter(i => requests[i].arguments() == names.join(" "))
  number = Diary.note_start(listings, Clock.monotonic()) else panic("nobody asked for this probe")
  behavior = requests[number].behavior
  Console.print(figure_of(number))
  if behavior is :leaves_helper {
    helper = exec.start_detached("helper {exec.any_argument(names)}")
    expect helper is :started(_)
  }

  match behavior {
    :quick | :slow | :crashes | :babbles => _ = tasks.sleep(behavior.ends)
    :hangs | :leaves_helper => _ = tasks.sleep(1h)
    :ignores_sigterm => sleep_through_sigterm(1h)
  }

  if behavior is :babbles { Console.print("done") }
  if behavior is :crashes { Log.line("no answer") }
  if behavior is :crashes { 1 } else { 0 }
}

// Asks the simulated machine whether a probe or a helper is on a link with another probe's process.
// Process 0 is the prober, and `started` more have followed it.
fn is_a_link_shared(links_of: Map<Text, List<Text>>, started: Size) -> Bool {
  var probes = List<Text>(), helpers = List<Text>()
  for n in 1..=started {
    process = HostProcess { n }
    if process.exit_code() is not none { continue }
    words = process.words()
    if words[0] == "helper" {
      helpers.push(words[1..].join(" "))
    } else {
      probes.push(words[1..].join(" "))
    }
  }

  // A helper may run beside its own probe. `expect_run` tells that from a later one of that pair.
  in_use =
    (probes + helpers.filter(pair => not probes.has(pair))).flat_map(pair => copy links_of[pair])
  Set.of(in_use).size < in_use.size
}

// A probe that ran, with times that count from the start of the run.
data Visit { number: Int, links: List<Text>, behavior: Behavior, start: Duration }

fn Visit.end(self) -> Duration { @start + @behavior.ends }

fn Visit.last_exit(self) -> Duration {
  if @behavior is :leaves_helper { @start + helper_life } else { @end() }
}

// The latest that the probe may keep its links. One that's killed keeps them while there's a
// survivor that wasn't there when it started.
fn Visit.latest_release(self, by_start: [Visit]) -> Duration {
  // std/children takes a millisecond to stop each probe that times out, and reports nothing
  // meanwhile.
  lag = 1ms * by_start.count(other => other.behavior.result == "timed-out")
  var release = @end() + lag
  for other in by_start {
    could_be_own = other.behavior is :leaves_helper and @start - lag <= other.end() <= release
    if @behavior.result == "timed-out" and could_be_own {
      release = max(release, other.last_exit() + time_to_notice_helper_exit + lag)
    }
  }

  release
}

// The probe started once its links were free of others' processes, and they never were before.
fn expect_timely_start(visit: Visit, by_start: [Visit]) {
  var busy_until = 0s
  for other in by_start {
    if other.number == visit.number or other.start > visit.start { continue }
    if not other.links.any(link => visit.links.has(link)) { continue }
    expect other.last_exit() <= visit.start
    if other.start <= busy_until { busy_until = max(busy_until, other.latest_release(by_start)) }
  }

  expect visit.start <= busy_until
}

// The pair's line of the report, with single spaces.
fn expected_line(number: Int, request: Request, journey: Journey, start: Duration?) -> Text {
  cells = match journey {
    :stops_at(node) => "unreachable - 0.000 - no route at {node}"
    :returns_to(node) => "unreachable - 0.000 - the routes loop back to {node}"
    :relayed_by(node) => "unreachable - 0.000 - {node} is a server, and passes nothing on"
    :recrosses(link) => "unreachable - 0.000 - the path would cross {link} twice"
    :crosses(links) => {
      behavior = request.behavior
      figure = if behavior.result == "measured" { figure_of(number) } else { "-" }
      waited = (start else panic("a reachable pair wasn't probed")).float_seconds().to_fixed(3)
      path = if links.is_empty() { "-" } else { links.join(",") }
      "{behavior.result} {figure} {waited} {path} {behavior.detail}"
    }
  }

  "{request.names()} {cells.trim()}"
}

fn expect_run(wiring: Wiring, servers: [Node], requests: [Request]) {
  network = model.Network.of(wiring, servers)
  journeys = requests.map(request => network.route(request.from, request.to, request.via))
  var links_of = Map<Text, List<Text>>()
  for i, journey in journeys {
    if journey is :crosses(links) { links_of[requests[i].arguments()] = links }
  }

  list = requests.map(request => request.line()).join("\n")
  var result = CommandResult {}
  with_survey(
    network.json(),
    list,
    program => play(program, requests),
    () => {
      result = always(
        () => not is_a_link_shared(links_of, Exec.spawn.calls.size),
        () => { run_command("{inputs} --timeout 10s --grace 2s probe") },
      )
    },
  )

  began = Diary.times.values().min() else Clock.monotonic()
  starts = List.filled_by(requests.size, i => Diary.times.get(i).map(time => time - began))
  lines = List.filled_by(requests.size, i => expected_line(i, requests[i], journeys[i], starts[i]))
  expect lines_in(result.stdout) == lines
  expect result.exit_code == if lines.all(line => line.contains("measured")) { 0 } else { 1 }

  var visits = List<Visit>()
  for number, journey in journeys {
    expect (starts[number] is not none) == (journey is :crosses(_))
    (:crosses(links), some(start)) = (journey, starts[number]) else continue
    visits.push(Visit { number, links, behavior: requests[number].behavior, start })
  }

  visits.sort_by(visit => visit.start)
  for visit in visits { expect_timely_start(visit, visits) }
}

// With more servers than this, few pairs on the ring would have a probe to run.
type FewServers = List<Node> where it.size <= 2

// The nodes a to f in a ring, so that most drawn pairs have a path.
fn ring() -> Wiring {
  List.filled_by(6, a => (Cable { a, b: (a + 1) % 6, cost: 2 }, none))
}

test "on any network, each line says what its own probe did, and no link is shared or left idle" (
  extra: Wiring,
  servers: FewServers,
  requests: Requests,
) {
  // Many drawn detours are unreachable, so each list is also tried without them, which is busier.
  has_detours = each(false, true)
  listed = requests.map(request => Request {
    ..request,
    via: if has_detours { request.via } else { none },
  })

  expect_run(ring() + extra, servers, listed)
}

test "the same goes for probes that are steered both ways around the ring" {
  requests = List.filled_by(36, i => Request {
    from: i / 6,
    to: (i / 6 + 3) % 6,
    via: i % 6,
    behavior: Behavior.all[i % 7],
  })

  expect_run(ring(), servers: [], requests)
}

test "the same goes for a long list with each kind of probe" {
  // Traffic for d circles between b and c, and nothing leads to g.
  circle: Wiring = [(Cable { a: 1, b: 2, cost: 3 }, 3), (Cable { a: 2, b: 1, cost: 3 }, 3)]
  requests = List.filled_by(49, i => Request {
    from: i / 7,
    to: i % 7,
    behavior: Behavior.all[(i + i / 7) % 7],
  })

  expect_run(ring() + circle, servers: [], requests)
}
