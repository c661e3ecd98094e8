import ./helpers { network }

// The names of the links from the first node of `ends` to the second, or why there are none.
fn route_of(net: Topology, ends: Str) -> Text {
  pair = Pair { source: net.node_named(ends[0..1]), destination: net.node_named(ends[1..2]) }
  match find_routes(net, [pair])[0] {
    :path(path) => path.map(id => net.links[id].name).join(" ")
    :unreachable(:no_route(at)) => "no route at {net.nodes[at]}"
    :unreachable(:loops_at(at)) => "loops at {net.nodes[at]}"
  }
}

const square: List<(Text, Int)> = [("ab", 1), ("cd", 1), ("bd", 1), ("ac", 1)]

test "traffic takes the cheapest way, in either direction" {
  net = network("abcz", [("ac", 3), ("ab", 1), ("bc", 1)])
  expect route_of(net, "ac") == "ab bc"
  expect route_of(net, "ca") == "bc ab"
  expect route_of(net, "aa") == ""
  expect route_of(net, "az") == "no route at a"
}

test "the largest costs add up exactly" {
  net = network("abcd", [("ab", 4294967295), ("bd", 4294967295), ("ac", 4294967295), ("cd", 9)])
  expect route_of(net, "ad") == "ac cd"
}

test "each node breaks a tie by the order of the links" {
  expect route_of(network("abcd", square), "ad") == "ab bd"
  expect route_of(network("abcd", square), "da") == "cd ac"
}

test "a static route applies to all traffic for its destination that reaches its node" {
  net = network("abcdz", square + [("za", 1)], [("a", "d", "ac")])
  expect route_of(net, "zd") == "za ac cd"
  expect route_of(net, "zb") == "za ab"
}

test "traffic that static routes send in a circle never arrives" {
  net = network("abcd", square, [("b", "d", "ab")])
  expect route_of(net, "ad") == "loops at a"
  expect route_of(net, "cd") == "cd"
}

const letters = "abcde"

type Node = Int where 0 <= it < 5
type SmallCost = Int where 1 <= it <= 3
data Cable { a: Node, b: Node, cost: SmallCost }

// A slow model of README.md's routing, for one pair. `fixed` maps (at, destination) to a cable.
fn model_path(cables: [Cable], fixed: Map<(Int, Int), Int>, from: Int, to: Int) -> List<Int>? {
  var distance = List.filled_by(5, node => if node == to { 0 } else { 1000 })
  for _ in 0..5 {
    for cable in cables {
      distance[cable.a] = min(distance[cable.a], distance[cable.b] + cable.cost)
      distance[cable.b] = min(distance[cable.b], distance[cable.a] + cable.cost)
    }
  }

  var path = List<Int>(), at = from
  while at != to {
    if path.size > 5 or distance[at] == 1000 { return none }
    here =
      List.filled_by(cables.size, id => id).filter(id => cables[id].a == at or cables[id].b == at)
    best = try here.min_by(id => cables[id].cost + distance[cables[id].a + cables[id].b - at])
    id = fixed.get((at, to)) else best
    path.push(id)
    at = cables[id].a + cables[id].b - at
  }

  path
}

fn letter(node: Int) -> Text { letters[node..node + 1] }

test "every pair's route matches a slow model" (drawn: List<(Cable, Node?)>) {
  var cables = List<Cable>(), links = List<(Text, Int)>()
  var fixed = Map<(Int, Int), Int>(), routes = List<(Text, Text, Text)>()
  for (cable, routed_to) in drawn {
    if cable.a == cable.b { continue }
    name = "{letter(cable.a)}{letter(cable.b)}{cables.size}"
    if routed_to is some(to) and to != cable.a and not fixed.has((cable.a, to)) {
      fixed[(cable.a, to)] = cables.size
      routes.push((letter(cable.a), letter(to), name))
    }

    cables.push(cable)
    links.push((name, cable.cost))
  }

  pairs = List.filled_by(25, i => Pair { source: i / 5, destination: i % 5 })
  for i, route in find_routes(network(letters, links, routes), pairs) {
    expected = model_path(cables, fixed, i / 5, i % 5)
    match route {
      :path(path) => expect expected == path.map(id => Int(id))
      :unreachable(_) => expect expected is none
    }
  }
}
