// The lemmas behind the claims in routing.stet.
part of routing

// Only a static route can keep traffic from a destination that some way leads to, around any
// servers.
proof fn connected_leg_gets_a_path(topology: Topology, leg: Leg, route: Route, way: [LinkId]) {
  require is_leg_routed(topology, leg, route)
  require is_way(topology, leg.source, way, leg.destination)
  require every key, _ in topology.static_routes { key.1 != leg.destination }
  claim route is :path(_)

  prove every costs: List<Int?> {
    every next_links: List<LinkId?> {
      if are_least_costs(topology, leg.destination, costs)
          and is_routing(topology, leg.destination, costs, next_links) {
        costs.get(leg.source) is some(some(cost))
          and arrives(topology, next_links, leg.source, leg.destination, cost)
      }
    }
  } by {
    start_has_a_cost(topology, leg.destination, costs, leg.source, way, leg.destination)
    if costs.get(leg.source) is some(some(cost)) {
      arrives_within_its_cost(topology, leg.destination, costs, next_links, leg.source, cost)
    }
  }
}

// So a pair without `via` gets a path, if such a way joins its ends.
pub proof fn connected_pair_gets_a_path(
  topology: Topology,
  pair: Pair,
  route: Route,
  way: [LinkId],
) {
  require pair.via is none, is_routed(topology, pair, route)
  require is_way(topology, pair.source, way, pair.destination)
  require every key, _ in topology.static_routes { key.1 != pair.destination }
  claim route is :path(_)

  connected_leg_gets_a_path(topology, pair.first_leg(), route, way)
}

// With `via`, and such a way for each leg, all that can go wrong is joining the two.
pub proof fn connected_legs_both_arrive(
  topology: Topology,
  pair: Pair,
  node: NodeId,
  route: Route,
  way_there: [LinkId],
  way_on: [LinkId],
) {
  require pair.via == node, is_routed(topology, pair, route)
  require is_way(topology, pair.source, way_there, node)
  require is_way(topology, node, way_on, pair.destination)
  require every key, _ in topology.static_routes { key.1 != node and key.1 != pair.destination }
  claim route is :path(_) | :unreachable(:via_server(_) | :crosses_twice(_))

  prove every first: Route {
    if is_leg_routed(topology, pair.first_leg(), first) { first is :path(_) }
  } by {
    if is_leg_routed(topology, pair.first_leg(), first) {
      connected_leg_gets_a_path(topology, pair.first_leg(), first, way_there)
    }
  }

  prove every second: Route {
    if is_leg_routed(topology, pair.second_leg(), second) { second is :path(_) }
  } by {
    if is_leg_routed(topology, pair.second_leg(), second) {
      connected_leg_gets_a_path(topology, pair.second_leg(), second, way_on)
    }
  }
}

proof fn start_has_a_cost(
  topology: Topology,
  destination: NodeId,
  costs: [Int?],
  start: Int,
  way: [LinkId],
  end: Int,
) {
  require every link in topology.links { is_no_shortcut(topology, destination, link, costs) }
  require is_way(topology, start, way, end), costs.get(end) is some(some(_))
  require way.is_empty() or may_enter(topology, destination, end)
  claim costs.get(start) is some(some(_))

  if way.last() is some(id) and topology.links.get(id) is some(link) {
    from = if end == link.b { link.a } else { link.b }
    start_has_a_cost(topology, destination, costs, start, way[..way.size - 1], from)
  }
}

// Each hop takes at least 1 off the cost that's left.
proof fn arrives_within_its_cost(
  topology: Topology,
  destination: NodeId,
  costs: [Int?],
  next_links: [LinkId?],
  at: Int,
  hops: Int,
) {
  require are_least_costs(topology, destination, costs)
  require is_routing(topology, destination, costs, next_links)
  require every key, _ in topology.static_routes { key.1 != destination }
  require costs.get(at) is some(some(cost)) and cost <= hops
  claim arrives(topology, next_links, at, destination, hops)
  decreases hops

  if at != destination and next_node(topology.links, next_links, at) is some(next) {
    arrives_within_its_cost(topology, destination, costs, next_links, next, hops - 1)
  }
}

// Whether each edge runs along a link, from an end that traffic may enter, and the links have
// all such edges.
spec fn are_search_edges(
  topology: Topology,
  destination: NodeId,
  edges: [(Int, Int)],
  costs: [u32],
) -> Bool {
  costs.size == edges.size
    and (every e, edge in edges {
      may_enter(topology, destination, edge.0) and any link in topology.links {
        costs[e] == link.cost
          and ((edge.0 == link.a and edge.1 == link.b) or (edge.0 == link.b and edge.1 == link.a))
      }
    })
    and every link in topology.links {
      (if may_enter(topology, destination, link.a) {
        has_edge(edges, costs, link.a, link.b, link.cost)
      })
        and (if may_enter(topology, destination, link.b) {
          has_edge(edges, costs, link.b, link.a, link.cost)
        })
    }
}

spec fn has_edge(edges: [(Int, Int)], costs: [u32], from: Int, to: Int, cost: Int) -> Bool {
  any e, edge in edges {
    edge.0 == from and edge.1 == to and e < costs.size and costs[e] == cost
  }
}

spec fn stays_in(
  topology: Topology,
  destination: NodeId,
  next_links: [LinkId?],
  node: Int,
  nodes: Set<NodeId>,
) -> Bool {
  if next_node(topology.links, next_links, node) is some(next)
      and may_enter(topology, destination, next) {
    nodes.has(next)
  }
}

spec fn is_sound(topology: Topology, leg: Leg, route: Route) -> Bool {
  is_leg_routed(topology, leg, route)
    and if route is :path(path) {
      is_leg_path(topology.links, leg, path) and (leg.source != leg.destination or path.is_empty())
    }
}

spec fn are_right_so_far(topology: Topology, legs: [Leg], routes: [Route?]) -> Bool {
  every i, found in routes {
    if found is some(route) { i < legs.size and is_sound(topology, legs[i], route) }
  }
}

// Traffic never leaves a set of nodes that only forward to each other, or into a server.
proof fn never_arrives_from(
  topology: Topology,
  next_links: [LinkId?],
  trap: Set<NodeId>,
  leg: Leg,
) {
  require trap.has(leg.source)
  require every node in trap {
    node != leg.destination and stays_in(topology, leg.destination, next_links, node, trap)
  }

  claim every hops: Int {
    not arrives(topology, next_links, leg.source, leg.destination, hops)
  } by {
    stays_trapped(topology, next_links, trap, leg.source, leg.destination, hops)
  }
}

proof fn stays_trapped(
  topology: Topology,
  next_links: [LinkId?],
  trap: Set<NodeId>,
  at: NodeId,
  destination: NodeId,
  hops: Int,
) {
  require trap.has(at)
  require every node in trap {
    node != destination and stays_in(topology, destination, next_links, node, trap)
  }

  claim not arrives(topology, next_links, at, destination, hops)
  decreases hops

  if hops > 0
      and next_node(topology.links, next_links, at) is some(next)
      and may_enter(topology, destination, next) {
    stays_trapped(topology, next_links, trap, next, destination, hops - 1)
  }
}

// Links that lead to a node, and then links that lead on from it, join up too.
proof fn leads_on(
  links: [Link],
  start: Int,
  first: [LinkId],
  node: Int,
  second: [LinkId],
  end: Int,
) {
  require leads_to(links, start, first, node), leads_to(links, node, second, end)
  claim leads_to(links, start, first + second, end)
  decreases second.size

  if second.last() is some(id) and links.get(id) is some(link) {
    earlier = second[..second.size - 1]
    from = if end == link.b and leads_to(links, node, earlier, link.a) { link.a } else { link.b }
    leads_on(links, start, first, node, earlier, from)
  }
}

// Two ways make one, unless they meet at a server between its ends.
proof fn way_goes_on(
  topology: Topology,
  start: Int,
  first: [LinkId],
  node: Int,
  second: [LinkId],
  end: Int,
) {
  require is_way(topology, start, first, node), is_way(topology, node, second, end)
  require first.is_empty() or second.is_empty() or topology.is_server.get(node) != true
  claim is_way(topology, start, first + second, end)
  decreases second.size

  if second.last() is some(id) and topology.links.get(id) is some(link) {
    earlier = second[..second.size - 1]
    from = if end == link.b { link.a } else { link.b }
    way_goes_on(topology, start, first, node, earlier, from)
  }
}
