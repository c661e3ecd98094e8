// Drawn networks, and a slow model of README.md's routing on them.
import ./helpers { network_json }

const letters = "abcdefg"
pub const node_count = 7

pub type Node = Int where 0 <= it < node_count
pub type SmallCost = Int where 1 <= it <= 3
pub data Cable { a: Node, b: Node, cost: SmallCost }

// Each cable may also be its first node's static route to some destination.
pub type Wiring = List<(Cable, Node?)>

// `fixed` maps (at, destination) to a cable.
pub type Network { cables: List<Cable> = [], fixed: Map<(Int, Int), Int> = Map() }

// Where a pair's traffic goes, by the names of links and nodes.
pub type Journey = crosses(List<Text>) | stops_at(Text) | returns_to(Text)

pub fn letter(node: Int) -> Text { letters[node..node + 1] }

// Leaves out what a topology file can't have.
pub fn Network.of(wiring: Wiring) -> Network {
  var network = Network {}
  for (cable, routed_to) in wiring {
    if cable.a == cable.b { continue }
    if routed_to is some(to) and to != cable.a and not network.fixed.has((cable.a, to)) {
      network.fixed[(cable.a, to)] = network.cables.size
    }

    network.cables.push(cable)
  }

  network
}

fn Network.name(self, id: Int) -> Text { "{letter(@cables[id].a)}{letter(@cables[id].b)}{id}" }

pub fn Network.json(self) -> Text {
  links = List.filled_by(@cables.size, id => (@name(id), Int(@cables[id].cost)))
  routes = @fixed.map(((at, to), id) => (letter(at), letter(to), @name(id)))
  network_json(letters, links, routes)
}

pub fn Network.route(self, from: Int, to: Int) -> Journey {
  no_way = 1000
  var distance = List.filled_by(node_count, node => if node == to { 0 } else { no_way })
  for _ in 0..node_count {
    for cable in @cables {
      distance[cable.a] = min(distance[cable.a], distance[cable.b] + cable.cost)
      distance[cable.b] = min(distance[cable.b], distance[cable.a] + cable.cost)
    }
  }

  var crossed = List<Text>(), passed = List<Int>(), at = from
  while at != to {
    if passed.has(at) { return :returns_to(letter(at)) }
    passed.push(at)
    best = List
      .filled_by(@cables.size, id => id)
      .filter(id => distance[at] < no_way and (@cables[id].a == at or @cables[id].b == at))
      .min_by(id => @cables[id].cost + distance[@cables[id].a + @cables[id].b - at])
    id = (@fixed.get((at, to)) else best) else return :stops_at(letter(at))
    crossed.push(@name(id))
    at = @cables[id].a + @cables[id].b - at
  }

  :crosses(crossed)
}
