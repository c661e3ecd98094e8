// Drawn networks, and a slow model of README.md's routing on them.
import ./helpers { network_json }

const letters = "abcdefg"
pub const node_count = 7

pub type Node = Int where 0 <= it < node_count
pub type SmallCost = Int where 1 <= it <= 3
pub data Cable { a: Node, b: Node, cost: SmallCost }

// Each cable may also be its first node's static route to some destination.
pub type Wiring = List<(Cable, Node?)>

// `fixed` maps (at, destination) to a cable.
pub type Network {
  cables: List<Cable> = [],
  fixed: Map<(Int, Int), Int> = Map(),
  servers: Set<Int> = Set(),
}

// Where a pair's traffic goes, by the names of links and nodes.
pub type Journey =
  | crosses(List<Text>)
  | stops_at(Text)
  | returns_to(Text)
  | relayed_by(Text)
  | recrosses(Text)

pub fn letter(node: Int) -> Text { letters[node..node + 1] }

// Leaves out what a topology file can't have.
pub fn Network.of(wiring: Wiring, servers: [Node]) -> Network {
  var network = Network {}
  for node in servers { network.servers.add(node) }
  for (cable, routed_to) in wiring {
    if cable.a == cable.b { continue }
    if routed_to is some(to) and to != cable.a and not network.fixed.has((cable.a, to)) {
      network.fixed[(cable.a, to)] = network.cables.size
    }

    network.cables.push(cable)
  }

  network
}

fn Network.name(self, id: Int) -> Text { "{letter(@cables[id].a)}{letter(@cables[id].b)}{id}" }

pub fn Network.json(self) -> Text {
  links = List.filled_by(@cables.size, id => (@name(id), Int(@cables[id].cost)))
  routes = @fixed.map(((at, to), id) => (letter(at), letter(to), @name(id)))
  network_json(letters, links, routes, @servers.map(node => letter(node)).join(""))
}

fn Network.far_end(self, id: Int, from: Int) -> Int { @cables[id].a + @cables[id].b - from }

// The first listed cable that begins a cheapest way with no server between its ends.
fn Network.best_cable(self, from: Int, to: Int) -> Int? {
  // What the rest of the way costs, for traffic that has come into each node. A server's stays at
  // `no_way`, unless the traffic is for it.
  no_way = 1000
  var rest = List.filled_by(node_count, node => if node == to { 0 } else { no_way })
  for _ in 0..node_count {
    for cable in @cables {
      for (near, far) in [(cable.a, cable.b), (cable.b, cable.a)] {
        if not @servers.has(near) { rest[near] = min(rest[near], rest[far] + cable.cost) }
      }
    }
  }

  List
    .filled_by(@cables.size, id => id)
    .filter(
      id => (@cables[id].a == from or @cables[id].b == from) and rest[@far_end(id, from)] < no_way
    )
    .min_by(id => @cables[id].cost + rest[@far_end(id, from)])
}

fn Network.leg(self, from: Int, to: Int) -> Journey {
  var crossed = List<Text>(), passed = List<Int>(), at = from
  while at != to {
    if passed.has(at) { return :returns_to(letter(at)) }
    if at != from and @servers.has(at) { return :stops_at(letter(at)) }
    passed.push(at)
    id = (@fixed.get((at, to)) else @best_cable(at, to)) else return :stops_at(letter(at))
    crossed.push(@name(id))
    at = @far_end(id, at)
  }

  :crosses(crossed)
}

pub fn Network.route(self, from: Int, to: Int, via: Node?) -> Journey {
  stops: List<Int> = if via is some(node) { [from, node, to] } else { [from, to] }
  var crossed = List<Text>()
  for i in 1..stops.size {
    match @leg(stops[i - 1], stops[i]) {
      :crosses(links) => crossed += links
      dead_end => return dead_end
    }
  }

  // The whole has to be a path too, with no server between its ends and no link repeated.
  for stop in stops {
    if @servers.has(stop) and not [from, to].has(stop) { return :relayed_by(letter(stop)) }
  }

  for i, link in crossed {
    if crossed[..i].has(link) { return :recrosses(link) }
  }

  :crosses(crossed)
}
