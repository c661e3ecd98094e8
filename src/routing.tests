import ./helpers { network }
import ./model { Node, Wiring, letter, node_count }

// The names of the links from the first node of `ends` to the second, or why there are none.
fn route_of(net: Topology, ends: Str, via: Str? = none) -> Text {
  pair = Pair {
    source: net.node_named(ends[0..1]),
    destination: net.node_named(ends[1..2]),
    via: via.map(name => net.node_named(name)),
  }

  match find_routes(net, [pair])[0] {
    :path(path) => path.map(id => net.links[id].name).join(" ")
    :unreachable(:no_route(at)) => "no route at {net.nodes[at]}"
    :unreachable(:loops_at(at)) => "loops at {net.nodes[at]}"
    :unreachable(:via_server(at)) => "via the server {net.nodes[at]}"
    :unreachable(:crosses_twice(id)) => "{net.links[id].name} twice"
  }
}

const square: List<(Text, Int)> = [("ab", 1), ("cd", 1), ("bd", 1), ("ac", 1)]

test "traffic takes the cheapest way, in either direction" {
  net = network("abcz", [("ac", 3), ("ab", 1), ("bc", 1)])
  expect route_of(net, "ac") == "ab bc"
  expect route_of(net, "ca") == "bc ab"
  expect route_of(net, "aa") == ""
  expect route_of(net, "az") == "no route at a"
}

test "the largest costs add up exactly" {
  net = network("abcd", [("ab", 4294967295), ("bd", 4294967295), ("ac", 4294967295), ("cd", 9)])
  expect route_of(net, "ad") == "ac cd"
}

test "two of the dearest ways are told apart by a cost of 1" {
  most = 4294967295
  net = network("abcd", [("ab", most), ("bd", most), ("ac", most), ("cd", most - 1)])
  expect route_of(net, "ad") == "ac cd"
}

test "each node breaks a tie by the order of the links" {
  expect route_of(network("abcd", square), "ad") == "ab bd"
  expect route_of(network("abcd", square), "da") == "cd ac"
}

test "a tie doesn't go to a link that leads through a server" {
  net = network("abcd", square, servers: each("b", "abd"))
  expect route_of(net, "ad") == "ac cd"
  expect route_of(net, "da") == "cd ac"
}

test "a static route applies to all traffic for its destination that reaches its node" {
  net = network("abcdz", square + [("za", 1)], [("a", "d", "ac")])
  expect route_of(net, "zd") == "za ac cd"
  expect route_of(net, "zb") == "za ab"
}

test "traffic that static routes send in a circle never arrives" {
  net = network("abcd", square, [("b", "d", "ab")])
  expect route_of(net, "ad") == "loops at a"
  expect route_of(net, "cd") == "cd"
}

test "a pair with via goes to its node, and on from there" {
  net = network("abcd", square)
  expect route_of(net, "ad", via: "c") == "ac cd"
  expect route_of(net, "ad", via: each("a", "b", "d")) == "ab bd"
  expect route_of(net, "aa", via: "a") == ""
}

test "each leg follows the static routes for its own destination" {
  net = network("abcd", square, [("a", "d", "ac")])
  expect route_of(net, "ad", via: "b") == "ab bd"
  expect route_of(net, "ab", via: "d") == "ac cd bd"
}

test "a path may pass a node twice, or end where it began, if it repeats no link" {
  net = network("abcdz", square + [("za", 1)])
  expect route_of(net, "aa", via: "d") == "ab bd cd ac"
  expect route_of(net, "za", via: "d") == "za ab bd cd ac"
}

test "legs that share a link give no path, even if another way costs the same" {
  expect route_of(network("abc", [("ab", 1), ("bc", 1)]), "aa", via: "c") == "bc twice"
  net = network("abcd", [("ab", 1), ("bd", 1), ("cd", 1), ("ac", 1)])
  expect route_of(net, "aa", via: "d") == "bd twice"
}

test "the node can be a server only if it's one of the ends" {
  net = network("abcd", square, servers: "acd")
  expect route_of(net, "ad", via: "c") == "via the server c"
  expect route_of(net, "ad", via: each("a", "d")) == "ab bd"
}

test "a leg that never arrives comes before any other reason, and the first before the second" {
  net = network("abcdz", square, [("b", "d", "ab")], servers: "c")
  expect route_of(net, "az", via: "c") == "no route at c"
  expect route_of(net, "az", via: "d") == "loops at a"
  expect route_of(net, "ad", via: "b") == "loops at b"
}

test "every pair's route matches a slow model" (wiring: Wiring, servers: List<Node>) {
  // A long list makes every node a server, so each network is also tried with none, and with few.
  drawn = model.Network.of(wiring, servers.first_items(each(0, 2, servers.size)))
  net = topology.parse(drawn.json())
  var pairs = List<Pair>(), journeys = List<model.Journey>()
  for source in 0..node_count {
    for destination in 0..node_count {
      // The last of these isn't a node, and stands for a line without `via`.
      for number in 0..=node_count {
        via = Node.of(number)
        pairs.push(Pair { source, destination, via })
        journeys.push(drawn.route(source, destination, via))
      }
    }
  }

  for i, route in find_routes(net, pairs) {
    expected = journeys[i]
    match route {
      :path(path) => expect expected == :crosses(path.map(id => net.links[id].name))
      :unreachable(:no_route(at)) => expect expected == :stops_at(letter(at))
      :unreachable(:loops_at(at)) => expect expected == :returns_to(letter(at))
      :unreachable(:via_server(at)) => expect expected == :relayed_by(letter(at))
      :unreachable(:crosses_twice(id)) => expect expected == :recrosses(net.links[id].name)
    }
  }
}
