// Words the findings for the engineer.
import unicode
import ./outcome { Outcome }
import ./routing { Pair, Route }
import ./runner { Finding }
import ./topology { Topology }

const headings: List<Text> = [
  "SOURCE", "DESTINATION", "RESULT", "MBIT/S", "WAITED/S", "PATH", "DETAIL",
]

// A table with a line for each pair, in order. Every cell before the last is one word, for awk.
pub fn format(network: Topology, pairs: [Pair], routes: [Route], findings: [Finding]) -> Text {
  require routes.size == pairs.size, findings.size == pairs.size

  // Below the headings, the table has just one row for each pair, with that pair's own result.
  claim before unicode.format_table(rows, _) {
    rows.size == 1 + pairs.size
      and every i, pair in pairs { tells(rows[1 + i], network, pair, findings[i].outcome) }
  }

  pair_rows = List.filled_by(pairs.size, i => row(network, pairs[i], routes[i], findings[i]))
  unicode.format_table([headings] + pair_rows, [:left, :left, :left, :right, :right])
}

// Whether a row names the pair and its result, and has a figure only if that was measured.
spec fn tells(cells: [Text], network: Topology, pair: Pair, outcome: Outcome) -> Bool {
  cells.size >= 4
    and network.nodes.get(pair.source) == cells[0]
    and network.nodes.get(pair.destination) == cells[1]
    and match outcome {
      :measured(_) => cells[2] == "measured"
      :failed(_) => cells[2] == "failed" and cells[3] == "-"
      :timed_out => cells[2] == "timed-out" and cells[3] == "-"
      :unreachable(_) => cells[2] == "unreachable" and cells[3] == "-"
    }
}

fn row(network: Topology, pair: Pair, route: Route, finding: Finding) -> List<Text> {
  claim tells(result, network, pair, finding.outcome)

  var cells: List<Text> = [
    network.nodes[pair.source],
    network.nodes[pair.destination],
    result_word(finding.outcome),
    if finding.outcome is :measured(throughput) { "{throughput}" } else { "-" },
    finding.waited.float_seconds().to_fixed(3),
    path_text(network, route),
  ]

  var details = List<Text>()
  if detail(network, finding.outcome) is some(text) { details.push(text) }
  if finding.saved_entry is not none { details.push("from an earlier run") }
  if finding.may_be_running { details.push("its process may still be running") }
  if not details.is_empty() { cells.push(details.join("; ")) }
  cells
}

table result_word(outcome: Outcome) -> Str {
  :measured(_)    => "measured"
  :failed(_)      => "failed"
  :timed_out      => "timed-out"
  :unreachable(_) => "unreachable"
}

fn path_text(network: Topology, route: Route) -> Text {
  match route {
    :path(path) if not path.is_empty() => path.map(link => network.links[link].name).join(",")
    :path(_) | :unreachable(_) => "-"
  }
}

fn detail(network: Topology, outcome: Outcome) -> Text? {
  match outcome {
    :measured(_) | :timed_out => none
    :failed(failure) => failure.detail()
    :unreachable(:no_route(node)) => "no route at {network.nodes[node]}"
    :unreachable(:loops_at(node)) => "the routes loop back to {network.nodes[node]}"
    :unreachable(:via_server(node)) => "{network.nodes[node]} is a server, and passes nothing on"
    :unreachable(:crosses_twice(link)) => "the path would cross {network.links[link].name} twice"
  }
}
