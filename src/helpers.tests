// Builds small networks, and lines of the results file, for the tests.
import json
import time
import ./entry { Entry, Figure, Verdict }
import ./topology { Topology }

// The JSON for a network whose nodes have one-letter names. Each link is named for its two ends, as
// in "ab", and has a cost. Each route is (at, to, via).
pub fn network_json(
  nodes: Str,
  links: [(Text, Int)],
  routes: [(Text, Text, Text)] = [],
  servers: Str = "",
) -> Text {
  link_entries = links.map(((name, cost)) => {
    `{"name": "`
      + name
      + `", "between": ["`
      + name[0..1]
      + `", "`
      + name[1..2]
      + `"], "cost": `
      + "{cost}}"
  })

  route_entries = routes.map(((at, to, via)) => {
    `{"at": "` + at + `", "to": "` + to + `", "via": "` + via + `"}`
  })

  `{"nodes": `
    + names_json(nodes)
    + `, "servers": `
    + names_json(servers)
    + `, "links": [`
    + link_entries.join(", ")
    + `], "routes": [`
    + route_entries.join(", ")
    + "]}"
}

fn names_json(letters: Str) -> Text { json.encode(letters.char_list().map(c => "{c}")) }

pub fn network(
  nodes: Str,
  links: [(Text, Int)],
  routes: [(Text, Text, Text)] = [],
  servers: Str = "",
) -> Topology {
  topology.parse(network_json(nodes, links, routes, servers))
}

// The parts of an entry, in types that a test can draw.
pub data DrawnEntry {
  names: (Text, Text),
  result: Verdict,
  figure: Figure,
  waited_ms: u32,
  path: List<Text>,
  nodes: List<Text>?,
  detail: Text,
  ended_seconds: u32,
}

pub fn DrawnEntry.entry(self) -> Entry {
  Entry {
    source: @names.0,
    destination: @names.1,
    result: @result,
    mbits: if @result is :measured { some(some(@figure)) } else { some(none) },
    waited: F64(@waited_ms) / 1000.0,
    path: @path,
    nodes: if @nodes is some(names) { some(some(names)) } else { none },
    detail: @detail,
    ended: time.Timestamp.of(Moment.from_seconds(@ended_seconds)),
  }
}
