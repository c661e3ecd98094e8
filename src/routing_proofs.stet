// The lemmas behind the claims in routing.stet.
part of routing

// Only a static route can keep traffic from a destination that some way leads to.
pub proof fn connected_pair_gets_a_path(
  topology: Topology,
  pair: Pair,
  route: Route,
  way: [LinkId],
) {
  require is_routed(topology, pair, route)
  require leads_to(topology.links, pair.source, way, pair.destination)
  require every key, _ in topology.static_routes { key.1 != pair.destination }
  claim route is :path(_)

  prove every costs: List<Int?> {
    every next_links: List<LinkId?> {
      if are_least_costs(topology.links, pair.destination, costs)
          and is_routing(topology, pair.destination, costs, next_links) {
        costs.get(pair.source) is some(some(cost))
          and arrives(topology.links, next_links, pair.source, pair.destination, cost)
      }
    }
  } by {
    start_has_a_cost(topology.links, costs, pair.source, way, pair.destination)
    if costs.get(pair.source) is some(some(cost)) {
      arrives_within_its_cost(topology, pair.destination, costs, next_links, pair.source, cost)
    }
  }
}

proof fn start_has_a_cost(links: [Link], costs: [Int?], start: Int, way: [LinkId], end: Int) {
  require every link in links { is_no_shortcut(link, costs) }
  require leads_to(links, start, way, end), costs.get(end) is some(some(_))
  claim costs.get(start) is some(some(_))

  if way.last() is some(id) and links.get(id) is some(link) {
    earlier = way[..way.size - 1]
    from = if link.b == end and leads_to(links, start, earlier, link.a) { link.a } else { link.b }
    start_has_a_cost(links, costs, start, earlier, from)
  }
}

// Each hop takes at least 1 off the cost that's left.
proof fn arrives_within_its_cost(
  topology: Topology,
  destination: NodeId,
  costs: [Int?],
  next_links: [LinkId?],
  at: Int,
  hops: Int,
) {
  require are_least_costs(topology.links, destination, costs)
  require is_routing(topology, destination, costs, next_links)
  require every key, _ in topology.static_routes { key.1 != destination }
  require costs.get(at) is some(some(cost)) and cost <= hops
  claim arrives(topology.links, next_links, at, destination, hops)
  decreases hops

  if at != destination and next_node(topology.links, next_links, at) is some(next) {
    arrives_within_its_cost(topology, destination, costs, next_links, next, hops - 1)
  }
}

spec fn stays_in(links: [Link], next_links: [LinkId?], node: Int, nodes: Set<NodeId>) -> Bool {
  if next_node(links, next_links, node) is some(next) { nodes.has(next) }
}

spec fn are_right_so_far(topology: Topology, pairs: [Pair], routes: [Route?]) -> Bool {
  every i, found in routes {
    if found is some(route) {
      i < pairs.size
        and is_routed(topology, pairs[i], route)
        and if route is :path(path) { is_path(topology.links, pairs[i], path) }
    }
  }
}

// Traffic never leaves a set of nodes that only forward to each other.
proof fn never_arrives_from(links: [Link], next_links: [LinkId?], trap: Set<NodeId>, pair: Pair) {
  require trap.has(pair.source)
  require every node in trap {
    node != pair.destination and stays_in(links, next_links, node, trap)
  }

  claim every hops: Int {
    not arrives(links, next_links, pair.source, pair.destination, hops)
  } by {
    stays_trapped(links, next_links, trap, pair.source, pair.destination, hops)
  }
}

proof fn stays_trapped(
  links: [Link],
  next_links: [LinkId?],
  trap: Set<NodeId>,
  at: NodeId,
  destination: NodeId,
  hops: Int,
) {
  require trap.has(at)
  require every node in trap {
    node != destination and stays_in(links, next_links, node, trap)
  }

  claim not arrives(links, next_links, at, destination, hops)
  decreases hops

  if hops > 0 and next_node(links, next_links, at) is some(next) {
    stays_trapped(links, next_links, trap, next, destination, hops - 1)
  }
}
