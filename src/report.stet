// Words the findings for the engineer.
import time
import unicode
import ./entry { Entry, Verdict }
import ./outcome { Failure, Outcome }
import ./routing { Pair, Route }
import ./runner { Finding }
import ./topology { Topology }

const headings: List<Text> = [
  "SOURCE", "DESTINATION", "RESULT", "MBIT/S", "WAITED/S", "PATH", "DETAIL",
]

// A table with a line for each pair, in order. Every cell before the last is one word, for awk.
pub fn format(network: Topology, pairs: [Pair], routes: [Route], findings: [Finding]) -> Text {
  require routes.size == pairs.size, findings.size == pairs.size

  // Below the headings, the table has just one row for each pair, with that pair's own result.
  claim before unicode.format_table(rows, _) {
    rows.size == 1 + pairs.size
      and every i, pair in pairs { tells(rows[1 + i], network, pair, findings[i].outcome) }
  }

  pair_rows = List.filled_by(pairs.size, i => row(network, pairs[i], routes[i], findings[i]))
  unicode.format_table([headings] + pair_rows, [:left, :left, :left, :right, :right])
}

// Whether a row names the pair and its result, and has a figure only if that was measured.
spec fn tells(cells: [Text], network: Topology, pair: Pair, outcome: Outcome) -> Bool {
  cells.size >= 4
    and network.nodes.get(pair.source) == cells[0]
    and network.nodes.get(pair.destination) == cells[1]
    and match outcome {
      :measured(_) => cells[2] == "measured"
      :failed(_) => cells[2] == "failed" and cells[3] == "-"
      :timed_out => cells[2] == "timed-out" and cells[3] == "-"
      :unreachable(_) => cells[2] == "unreachable" and cells[3] == "-"
    }
}

fn row(network: Topology, pair: Pair, route: Route, finding: Finding) -> List<Text> {
  claim tells(result, network, pair, finding.outcome)

  var cells: List<Text> = [
    network.nodes[pair.source],
    network.nodes[pair.destination],
    result_word(finding.outcome),
    if finding.outcome is :measured(throughput) { "{throughput}" } else { "-" },
    waited_text(finding),
    path_text(network, route),
  ]

  var details = List<Text>()
  if detail(network, finding.outcome) is some(text) { details.push(text) }
  if finding.saved_entry is not none { details.push("from an earlier run") }
  if finding.may_be_running { details.push("its process may still be running") }
  if not details.is_empty() { cells.push(details.join("; ")) }
  cells
}

// Whether an entry names this pair, and the links of this route in order, and its nodes if it
// has any.
pub spec fn is_entry_for(saved: Entry, network: Topology, pair: Pair, route: Route) -> Bool {
  network.nodes.get(pair.source) == saved.source
    and network.nodes.get(pair.destination) == saved.destination
    and route is :path(path)
    and saved.path.size == path.size
    and every i, link in path {
      link < network.links.size and network.links[link].name == saved.path[i]
    }
    and if saved.nodes is some(some(names)) { network.passes(pair.source, path, names) }
}

// Whether both say "measured", with exactly the same figure.
pub spec fn has_figure_of(saved: Entry, outcome: Outcome) -> Bool {
  saved.result is :measured
    and saved.mbits is some(some(figure))
    and outcome is :measured(throughput)
    and identical(F64(figure), F64(throughput))
}

// The line that's saved for a probe that has ended, which has the values in its row.
pub fn entry_of(
  network: Topology,
  pair: Pair,
  route: Route,
  finding: Finding,
  now: Moment,
) -> Entry {
  claim is_entry_for(result, network, pair, route) and result.nodes is some(some(_))
  claim if finding.outcome is :measured(_) {
    has_figure_of(result, finding.outcome)
  } else {
    result.result is not :measured
  }

  :path(path) = route else panic("a probe that ran has a path")
  verdict: Verdict = match finding.outcome {
    :measured(_) => :measured
    :failed(_) => :failed
    :timed_out => :timed_out
    :unreachable(_) => panic("an unreachable pair has no probe")
  }

  // The table replaces any control characters in a probe's message.
  detail_cell = unicode.format_table([[detail(network, finding.outcome) else ""]], [:left])
  Entry {
    source: network.nodes[pair.source],
    destination: network.nodes[pair.destination],
    result: verdict,
    mbits: if finding.outcome is :measured(throughput) {
      some(some(throughput))
    } else {
      some(none)
    },
    waited: waited_text(finding).to_float() else panic("a waiting time is a number"),
    path: path.map(link => copy network.links[link].name),
    nodes: some(some(network.nodes_along(pair.source, path) else panic("a path's links join up"))),
    detail: detail_cell.trim_suffix("\n"),
    ended: time.Timestamp.of(now.round_down(1s)),
  }
}

fn waited_text(finding: Finding) -> Text { finding.waited.float_seconds().to_fixed(3) }

table result_word(outcome: Outcome) -> Str {
  :measured(_)    => "measured"
  :failed(_)      => "failed"
  :timed_out      => "timed-out"
  :unreachable(_) => "unreachable"
}

fn path_text(network: Topology, route: Route) -> Text {
  match route {
    :path(path) if not path.is_empty() => path.map(link => network.links[link].name).join(",")
    :path(_) | :unreachable(_) => "-"
  }
}

fn detail(network: Topology, outcome: Outcome) -> Text? {
  match outcome {
    :measured(_) | :timed_out => none
    :failed(failure) => failure_text(failure)
    :unreachable(:no_route(node)) => "no route at {network.nodes[node]}"
    :unreachable(:loops_at(node)) => "the routes loop back to {network.nodes[node]}"
    :unreachable(:via_server(node)) => "{network.nodes[node]} is a server, and passes nothing on"
    :unreachable(:crosses_twice(link)) => "the path would cross {network.links[link].name} twice"
  }
}

fn failure_text(failure: Failure) -> Text {
  match failure {
    :not_runnable => "didn't start: the file isn't a program"
    :not_started(cause) => "didn't start: {cause}"
    :exit_code(code, none) => "exit code {code}"
    :exit_code(code, some(message)) => "exit code {code}: {message}"
    :killed(signal) => "killed by signal {signal}"
    :needs_terminal => "tried to use the terminal"
    :left_processes => "left processes running"
    :no_throughput => "its last line isn't a throughput"
    :interrupted => "interrupted"
    :link_never_freed => "not run: a probe that wouldn't exit held one of its links"
  }
}
