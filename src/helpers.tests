// What the tests share: small networks, scripted probes, a report's rows and saved lines.
import exec { Script }
import json
import time
import ./saved_line { Entry, Verdict }
import ./topology { Topology }

// The JSON for a network whose nodes have one-letter names. Each link is named for its two ends, as
// in "ab", and has a cost. Each route is (at, to, via).
pub fn network_json(
  nodes: Str,
  links: [(Text, Int)],
  routes: [(Text, Text, Text)] = [],
  servers: Str = "",
) -> Text {
  link_entries = links.map(((name, cost)) => {
    `{"name": "`
      + name
      + `", "between": ["`
      + name[0..1]
      + `", "`
      + name[1..2]
      + `"], "cost": `
      + "{cost}}"
  })

  route_entries = routes.map(((at, to, via)) => {
    `{"at": "` + at + `", "to": "` + to + `", "via": "` + via + `"}`
  })

  `{"nodes": `
    + names_json(nodes)
    + `, "servers": `
    + names_json(servers)
    + `, "links": [`
    + link_entries.join(", ")
    + `], "routes": [`
    + route_entries.join(", ")
    + "]}"
}

fn names_json(letters: Str) -> Text { json.encode(letters.char_list().map(c => "{c}")) }

pub fn network(
  nodes: Str,
  links: [(Text, Int)],
  routes: [(Text, Text, Text)] = [],
  servers: Str = "",
) -> Topology {
  topology.parse(network_json(nodes, links, routes, servers))
}

// The nodes a to e are in a line, and z has no link.
pub fn line_json() -> Text {
  network_json("abcdez", [("ab", 1), ("bc", 1), ("cd", 1), ("de", 1)])
}

// A probe that takes this long, and then prints its figure.
pub fn measures(time: Duration) -> Script { Script { steps: [:sleep(time), :stdout("940.5\n")] } }

// A probe that prints this at once.
pub fn prints(figure: Str) -> Script { Script { steps: [:stdout("{figure}\n")] } }

// What's said of one pair, cell by cell.
pub data Row {
  source: Text,
  destination: Text,
  result: Text,
  mbits: Text,
  waited: Text,
  path: Text,
  detail: Text,
}

// The cells, with single spaces between them.
pub fn Row.line(self) -> Text {
  copy "{@source} {@destination} {@result} {@mbits} {@waited} {@path} {@detail}".trim()
}

// The rows below a report's headings.
pub fn rows_in(report: Str) -> List<Row> {
  report.lines()[1..].map(line => {
    cells = line.words().list()
    Row {
      source: cells[0],
      destination: cells[1],
      result: cells[2],
      mbits: cells[3],
      waited: cells[4],
      path: cells[5],
      detail: cells[6..].join(" "),
    }
  })
}

pub fn lines_in(report: Str) -> List<Text> { rows_in(report).map(row => row.line()) }

// A saved line's values, as a row. Its waiting time has just the digits that it needs.
pub fn saved_row(line: Str) -> Row {
  found = saved_line.parse(line)
  (result, mbits): (Text, Text) = match found.result {
    :measured(figure) => ("measured", "{figure}")
    :failed => ("failed", "-")
    :timed_out => ("timed-out", "-")
  }

  Row {
    source: found.source,
    destination: found.destination,
    result,
    mbits,
    waited: "{found.waited}",
    path: if found.path.is_empty() { "-" } else { found.path.join(",") },
    detail: found.detail,
  }
}

// Spells out a line of the results file, without its line end. `cells` is its source, destination,
// result, mbits, waiting time and links, in that order. `nodes` is that field's JSON, if it has
// one.
pub fn line_of(cells: Str, nodes: Str? = none) -> Text {
  words = cells.words().list()
  path = words[5..].map(link => "\"{link}\"").join(",")
  nodes_field = if nodes is some(value) { "\"nodes\":{value}," } else { "" }
  "\{\"source\":\"{words[0]}\",\"destination\":\"{words[1]}\",\"result\":\"{words[2]}\","
    + "\"mbits\":{words[3]},\"waited\":{words[4]},\"path\":[{path}],{nodes_field}"
    + `"detail":"","ended":"2027-01-05T09:30:00Z"}`
}

// A results file that has these lines.
pub fn file_of(lines: [Text]) -> Text { lines.map(line => "{line}\n").join("") }

// A whole line that an earlier run left.
pub const old_line = line_of("d c measured 7.5 0 cd")

// The parts of an entry, in types that a test can draw.
pub data DrawnEntry {
  names: (Text, Text),
  result: Verdict,
  waited_ms: u32,
  path: List<Text>,
  nodes: List<Text>?,
  detail: Text,
  ended_seconds: u32,
}

pub fn DrawnEntry.entry(self) -> Entry {
  Entry {
    source: @names.0,
    destination: @names.1,
    result: @result,
    waited: F64(@waited_ms) / 1000.0,
    path: @path,
    nodes: @nodes,
    detail: @detail,
    ended: time.Timestamp.of(Moment.from_seconds(@ended_seconds)),
  }
}
