// One line of the results file, which says what became of one probe.
import json { Json }
import time
import ./outcome { Outcome }
import ./routing { Pair, Route }
import ./runner { Finding }
import ./topology { Topology }

pub type Verdict = measured(Figure) | failed | timed_out

// These leave out -0, which the report would print with its sign.
pub type Figure = F64
  where 0.0 <= it <= F64.max_value() and not is_negative(it), "isn't a throughput"

pub type Seconds = F64
  where not is_negative(it) and Duration.from_float_seconds(it) is not none, "isn't a waiting time"

fn is_negative(number: F64) -> Bool { 1.0.copysign(number) < 0.0 }

pub data Entry {
  source: Text,
  destination: Text,
  result: Verdict,
  waited: Seconds,
  path: List<Text>,
  nodes: List<Text>?,  // those that the path passes, with both ends. Older lines lack them.
  detail: Text,
  ended: time.Timestamp,
}

// The line that's saved for a probe that has ended, which has the values in its row.
pub fn Entry.of(
  network: Topology,
  pair: Pair,
  route: Route,
  finding: Finding,
  now: Moment,
) -> Entry {
  claim is_entry_for(result, network, pair, route) and result.nodes is not none
  claim if finding.outcome is :measured(_) {
    has_figure_of(result, finding.outcome)
  } else {
    result.result is not :measured(_)
  }

  :path(path) = route else panic("a probe that ran has a path")
  verdict: Verdict = match finding.outcome {
    :measured(throughput) => :measured(throughput)
    :failed(_) => :failed
    :timed_out => :timed_out
    :unreachable(_) => panic("an unreachable pair has no probe")
  }

  Entry {
    source: network.nodes[pair.source],
    destination: network.nodes[pair.destination],
    result: verdict,
    waited: rounded_seconds(finding.waited),
    path: path.map(link => copy network.links[link].name),
    nodes: some(network.nodes_along(pair.source, path) else panic("a path's links join up")),
    detail: if finding.outcome is :failed(failure) { failure.detail() } else { "" },
    ended: time.Timestamp.of(now.round_down(1s)),
  }
}

// To the nearest millisecond, as the report rounds it. The report starts from a float, which may be
// a hair to either side of an exact half, and `mul_add` tells which without rounding it again.
fn rounded_seconds(wait: Duration) -> F64 {
  whole_ms = F64(wait.ms())
  rounds_up = wait.float_seconds().mul_add(1000.0, -(whole_ms + 0.5)) >= 0.0
  (if rounds_up { whole_ms + 1.0 } else { whole_ms }) / 1000.0
}

// Whether an entry names this pair, and the links of this route in order, and its nodes if it
// has any.
pub spec fn is_entry_for(entry: Entry, network: Topology, pair: Pair, route: Route) -> Bool {
  network.nodes.get(pair.source) == entry.source
    and network.nodes.get(pair.destination) == entry.destination
    and route is :path(path)
    and entry.path.size == path.size
    and every i, link in path {
      link < network.links.size and network.links[link].name == entry.path[i]
    }
    and if entry.nodes is some(names) { network.passes(pair.source, path, names) }
}

// Whether both say "measured", with exactly the same figure.
pub spec fn has_figure_of(entry: Entry, outcome: Outcome) -> Bool {
  entry.result is :measured(figure)
    and outcome is :measured(throughput)
    and identical(F64(figure), F64(throughput))
}

// An entry as JSON has it. A field with two question marks is none if it's absent, and some(none)
// if it's null. `mbits` has always been written, so it may be null but not absent. `nodes` came
// later, so it may be absent but not null.
data Fields {
  source: Text,
  destination: Text,
  result: ResultWord,
  mbits: Figure??,
  waited: Seconds,
  path: List<Text>,
  nodes: List<Text>??,
  detail: Text,
  ended: time.Timestamp,
}
  where mbits is some(figure) and (figure is not none) == (result is :measured),
    "mbits has to be a number if the result is measured, and otherwise null",
    nodes is not some(none), "nodes has to be a list of names"

type ResultWord = measured | failed | timed_out

ResultWord is Json { timed_out as "timed-out" }
Fields is Json { is_saved = true }

// Returns the line, without its line end.
pub fn Entry.line(self) -> Text {
  (word, figure): (ResultWord, Figure?) = match @result {
    :measured(mbits) => (:measured, some(mbits))
    :failed => (:failed, none)
    :timed_out => (:timed_out, none)
  }

  json.encode(Fields {
    source: @source,
    destination: @destination,
    result: word,
    mbits: some(figure),
    waited: @waited,
    path: @path,
    nodes: if @nodes is some(names) { some(some(names)) } else { none },
    detail: @detail,
    ended: @ended,
  })
}

pub fn parse(line: [u8]) -> Entry {
  Fields { source, destination, result: word, mbits, waited, path, nodes, detail, ended } =
    json.decode_strict<Fields>(line)
  verdict: Verdict = match word {
    :measured => :measured((mbits else none) else panic("a measured line has a figure"))
    :failed => :failed
    :timed_out => :timed_out
  }

  Entry {
    source,
    destination,
    result: verdict,
    waited,
    path,
    nodes: nodes else none,
    detail,
    ended,
  }
}

// A saved figure reads back exactly as it was measured, with its own pair and path.
pub proof fn reads_back(entry: Entry) {
  claim identical(parse(entry.line()), entry) catch _ { false }
}
