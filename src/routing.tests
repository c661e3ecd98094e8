import ./helpers { network }
import ./model { Node, Wiring, letter, node_count }

// The names of the links from the first node of `ends` to the second, or why there are none.
fn route_of(net: Topology, ends: Str) -> Text {
  pair = Pair { source: net.node_named(ends[0..1]), destination: net.node_named(ends[1..2]) }
  match find_routes(net, [pair])[0] {
    :path(path) => path.map(id => net.links[id].name).join(" ")
    :unreachable(:no_route(at)) => "no route at {net.nodes[at]}"
    :unreachable(:loops_at(at)) => "loops at {net.nodes[at]}"
  }
}

const square: List<(Text, Int)> = [("ab", 1), ("cd", 1), ("bd", 1), ("ac", 1)]

test "traffic takes the cheapest way, in either direction" {
  net = network("abcz", [("ac", 3), ("ab", 1), ("bc", 1)])
  expect route_of(net, "ac") == "ab bc"
  expect route_of(net, "ca") == "bc ab"
  expect route_of(net, "aa") == ""
  expect route_of(net, "az") == "no route at a"
}

test "the largest costs add up exactly" {
  net = network("abcd", [("ab", 4294967295), ("bd", 4294967295), ("ac", 4294967295), ("cd", 9)])
  expect route_of(net, "ad") == "ac cd"
}

test "each node breaks a tie by the order of the links" {
  expect route_of(network("abcd", square), "ad") == "ab bd"
  expect route_of(network("abcd", square), "da") == "cd ac"
}

test "a tie doesn't go to a link that leads through a server" {
  net = network("abcd", square, servers: each("b", "abd"))
  expect route_of(net, "ad") == "ac cd"
  expect route_of(net, "da") == "cd ac"
}

test "a static route applies to all traffic for its destination that reaches its node" {
  net = network("abcdz", square + [("za", 1)], [("a", "d", "ac")])
  expect route_of(net, "zd") == "za ac cd"
  expect route_of(net, "zb") == "za ab"
}

test "traffic that static routes send in a circle never arrives" {
  net = network("abcd", square, [("b", "d", "ab")])
  expect route_of(net, "ad") == "loops at a"
  expect route_of(net, "cd") == "cd"
}

test "every pair's route matches a slow model" (wiring: Wiring, servers: List<Node>) {
  // A long list makes every node a server, so each network is also tried with none, and with few.
  drawn = model.Network.of(wiring, servers.first_items(each(0, 2, servers.size)))
  net = topology.parse(drawn.json())
  pairs = List.filled_by(node_count * node_count, i => Pair {
    source: i / node_count,
    destination: i % node_count,
  })

  for i, route in find_routes(net, pairs) {
    expected = drawn.route(pairs[i].source, pairs[i].destination)
    match route {
      :path(path) => expect expected == :crosses(path.map(id => net.links[id].name))
      :unreachable(:no_route(at)) => expect expected == :stops_at(letter(at))
      :unreachable(:loops_at(at)) => expect expected == :returns_to(letter(at))
    }
  }
}
