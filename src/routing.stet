// Works out which links a probe's traffic crosses. As in an IP network, each node chooses the next
// link by the destination alone.
import graph
import ./topology { Link, LinkId, NodeId, Topology }

pub data Pair { source: NodeId, destination: NodeId }

pub type Route = path(List<LinkId>) | unreachable(DeadEnd)

// Why traffic never arrives: a node has no way on, or it comes back to this node.
pub type DeadEnd = no_route(NodeId) | loops_at(NodeId)

// Returns the route of each pair, in order.
pub fn find_routes(topology: Topology, pairs: [Pair]) -> List<Route> {
  claim result.size == pairs.size
  claim every i, route in result {
    if route is :path(path) { is_path(topology.links, pairs[i], path) }
  }

  // A destination's table takes a search of the whole network, so its pairs share one.
  var routes = List<Route?>.filled(pairs.size, none)
  for destination, indexes in List
      .filled_by(pairs.size, i => i)
      .group_by(i => pairs[i].destination) {
    next_links = forwarding_table(topology, destination)
    for i in indexes { routes[i] = follow(topology.links, next_links, pairs[i]) }
  }

  routes.map(route => route else panic("every pair is in a group"))
}

// Returns the link on which each node sends traffic for `destination`: its static route if it has
// one, or else the first link in the file that begins a cheapest way there.
fn forwarding_table(topology: Topology, destination: NodeId) -> List<LinkId?> {
  claim is_table(topology.links, result)

  ends: List<(Int, Int)> = topology.links.map(link => (link.a, link.b))
  network = graph.Network.undirected(topology.nodes.size, ends)
    else panic("a topology's links join its own nodes")
  costs: List<u32> = topology.links.map(link => link.cost)

  // allow(slow-guard): the list of starts has one item.
  cheapest = network.shortest_paths([destination], costs)

  var next_links = List.filled_by(topology.nodes.size, at => topology.static_route(at, destination))
  for id, link in topology.links {
    (some(from_a), some(from_b)) = (cheapest.cost(link.a), cheapest.cost(link.b)) else continue
    if next_links[link.a] is none and from_a - from_b == link.cost { next_links[link.a] = id }
    if next_links[link.b] is none and from_b - from_a == link.cost { next_links[link.b] = id }
  }

  next_links
}

// Follows a forwarding table from the pair's source.
fn follow(links: [Link], next_links: [LinkId?], pair: Pair) -> Route {
  proved require is_table(links, next_links)
  claim if result is :path(path) { is_path(links, pair, path) }

  var path = List<LinkId>(), at = pair.source, visited = Set.of([pair.source])
  while at != pair.destination {
    invariant leads_to(links, pair.source, path, at)
    invariant visited.has(at)
    invariant every id in path {
      id < links.size and visited.has(links[id].a) and visited.has(links[id].b)
    }

    invariant has_no_repeats(path)

    id = next_links[at] else return :unreachable(:no_route(at))
    at = links[id].other_end(at)
    if visited.has(at) { return :unreachable(:loops_at(at)) }
    visited.add(at)
    path.push(id)
  }

  :path(path)
}

pub spec fn is_path(links: [Link], pair: Pair, path: [LinkId]) -> Bool {
  (every id in path { id < links.size })
    and leads_to(links, pair.source, path, pair.destination)
    and has_no_repeats(path)
}

// Whether the links of `path` join up, end to end, from `start` to `end`.
spec fn leads_to(links: [Link], start: Int, path: [LinkId], end: Int) -> Bool {
  id = path.last() else return start == end
  link = links.get(id) else return false
  earlier = path[..path.size - 1]
  (link.b == end and leads_to(links, start, earlier, link.a))
    or (link.a == end and leads_to(links, start, earlier, link.b))
}

spec fn has_no_repeats(path: [LinkId]) -> Bool {
  every i in 0..path.size {
    every j in 0..i { path[i] != path[j] }
  }
}

// Whether each node's next link ends at that node.
spec fn is_table(links: [Link], next_links: [LinkId?]) -> Bool {
  every at, next in next_links {
    if next is some(id) { id < links.size and links[id].touches(at) }
  }
}
