// The lemmas, and the terms for them, that prove routing.stet's claims. None of this runs, and none
// of it is a promise. The sections are in the order of the code that they serve.
part of routing

// --- For `join_legs` and `route_legs` ---

spec fn is_sound(topology: Topology, leg: Leg, route: Route) -> Bool {
  is_leg_routed(topology, leg, route)
    and if route is :path(path) {
      is_leg_path(topology.links, leg, path) and (leg.source != leg.destination or path.is_empty())
    }
}

spec fn are_right_so_far(topology: Topology, legs: [Leg], routes: [Route?]) -> Bool {
  every i, found in routes {
    if found is some(route) { i < legs.size and is_sound(topology, legs[i], route) }
  }
}

// Links that lead to a node, and then links that lead on from it, join up too.
proof fn leads_on(
  links: [Link],
  start: Int,
  first: [LinkId],
  node: Int,
  second: [LinkId],
  end: Int,
) {
  require leads_to(links, start, first, node), leads_to(links, node, second, end)
  claim leads_to(links, start, first + second, end)
  decreases second.size

  if second.last() is some(id) and links.get(id) is some(link) {
    earlier = second[..second.size - 1]
    from = if end == link.b and leads_to(links, node, earlier, link.a) { link.a } else { link.b }
    leads_on(links, start, first, node, earlier, from)
  }
}

// Two ways make one, unless they meet at a server between its ends.
proof fn way_goes_on(
  topology: Topology,
  start: Int,
  first: [LinkId],
  node: Int,
  second: [LinkId],
  end: Int,
) {
  require is_way(topology, start, first, node), is_way(topology, node, second, end)
  require first.is_empty() or second.is_empty() or topology.is_server.get(node) != true
  claim is_way(topology, start, first + second, end)
  decreases second.size

  if second.last() is some(id) and topology.links.get(id) is some(link) {
    earlier = second[..second.size - 1]
    from = if end == link.b { link.a } else { link.b }
    way_goes_on(topology, start, first, node, earlier, from)
  }
}

// --- For `links_by_node` and `core_edges` ---

// Whether each node has just its own links.
spec fn are_links_by_node(topology: Topology, links_at: [List<LinkId>]) -> Bool {
  links_at.size == topology.nodes.size
    and (every at, ids in links_at {
      every id in ids { id < topology.links.size and topology.links[id].touches(at) }
    })
    and every id, link in topology.links {
      link.a < links_at.size
        and link.b < links_at.size
        and links_at[link.a].has(id)
        and links_at[link.b].has(id)
    }
}

// Whether each edge runs along a link of the core, and each of those has an edge each way.
spec fn are_core_edges(topology: Topology, edges: [(Int, Int)], edge_costs: [u32]) -> Bool {
  edge_costs.size == edges.size
    and (every e, edge in edges {
      any link in topology.links {
        is_core(topology, link) and edge_costs[e] == link.cost and joins(link, edge.0, edge.1)
      }
    })
    and every link in topology.links {
      if is_core(topology, link) {
        has_edge(edges, edge_costs, link.a, link.b, link.cost)
          and has_edge(edges, edge_costs, link.b, link.a, link.cost)
      }
    }
}

spec fn has_edge(edges: [(Int, Int)], edge_costs: [u32], from: Int, to: Int, cost: Int) -> Bool {
  any e, edge in edges {
    edge.0 == from and edge.1 == to and e < edge_costs.size and edge_costs[e] == cost
  }
}

spec fn is_core(topology: Topology, link: Link) -> Bool {
  can_pass_on(topology, link.a) and can_pass_on(topology, link.b)
}

// Whether the node isn't a server, and has two links or more.
spec fn can_pass_on(topology: Topology, node: Int) -> Bool {
  topology.is_server.get(node) == false and any i, first in topology.links {
    (node == first.a or node == first.b)
      and any j, second in topology.links { (node == second.a or node == second.b) and i != j }
  }
}

spec fn joins(link: Link, from: Int, to: Int) -> Bool {
  (from == link.a and to == link.b) or (from == link.b and to == link.a)
}

// --- For `group_by_last_hops` ---

spec fn are_grouped(topology: Topology, groups: Map<List<Hop>, List<NodeId>>) -> Bool {
  every hops, destinations in groups {
    (every hop in hops { hop.from < topology.nodes.size })
      and every destination in destinations { are_last_hops(topology, destination, hops) }
  }
}

// Whether the hops are just the destination's links.
spec fn are_last_hops(topology: Topology, destination: NodeId, hops: [Hop]) -> Bool {
  destination < topology.nodes.size
    and (every hop in hops {
      any link in topology.links { is_hop(link, destination, hop) }
    })
    and every link in topology.links {
      if link.touches(destination) {
        any hop in hops { is_hop(link, destination, hop) }
      }
    }
}

spec fn is_hop(link: Link, destination: NodeId, hop: Hop) -> Bool {
  hop.cost == link.cost and joins(link, hop.from, destination)
}

// --- For `search_core` ---

// Whether `switch_costs` solves Bellman's equations for the hops and the core.
spec fn are_switch_costs(topology: Topology, hops: [Hop], switch_costs: SwitchCosts) -> Bool {
  are_in_range(topology, switch_costs)
    and (every hop in hops {
      switch_costs.by_node.get(hop.from) is some(some(cost)) and cost <= hop.cost
    })
    and (every link in topology.links {
      if is_core(topology, link) {
        is_relaxed(switch_costs, link.a, link.b, link.cost)
          and is_relaxed(switch_costs, link.b, link.a, link.cost)
      }
    })
    and every node, known in switch_costs.by_node {
      if known is some(cost) {
        (any hop in hops { hop.from == node and hop.cost == cost }) or any link in topology.links {
          is_core(topology, link) and gives_cost(link, switch_costs, node)
        }
      }
    }
}

spec fn are_in_range(topology: Topology, switch_costs: SwitchCosts) -> Bool {
  switch_costs.by_node.size == topology.nodes.size and every known in switch_costs.by_node {
    if known is some(cost) { 0 <= cost <= max_way_cost }
  }
}

spec fn is_relaxed(switch_costs: SwitchCosts, from: Int, to: Int, cost: Int) -> Bool {
  if switch_costs.by_node.get(to) is some(some(onward)) {
    switch_costs.by_node.get(from) is some(some(total)) and total <= cost + onward
  }
}

spec fn gives_cost(link: Link, switch_costs: SwitchCosts, node: Int) -> Bool {
  (some(some(a)), some(some(b))) =
    (switch_costs.by_node.get(link.a), switch_costs.by_node.get(link.b)) else return false
  (node == link.a and a == link.cost + b) or (node == link.b and b == link.cost + a)
}

// --- From the switches' costs to every node's ---

// A switch's least cost by any link is the one that the search found. That's so even if the
// destination is a switch too, since a way that goes on from it is never the cheapest.
proof fn switch_costs_are_enough(
  topology: Topology,
  destination: NodeId,
  hops: [Hop],
  switch_costs: SwitchCosts,
) {
  require are_last_hops(topology, destination, hops), are_switch_costs(topology, hops, switch_costs)
  require every link in topology.links {
    link.a < topology.nodes.size and link.b < topology.nodes.size
  }

  claim are_enough_for_routing(topology, destination, switch_costs)

  completion_is_least(
    topology,
    destination,
    switch_costs,
    all_node_costs(topology, destination, switch_costs),
  )
}

// Whether the switches' costs lead to the routing that README.md describes.
spec fn are_enough_for_routing(
  topology: Topology,
  destination: NodeId,
  switch_costs: SwitchCosts,
) -> Bool {
  node_costs = all_node_costs(topology, destination, switch_costs)
  next_links = all_next_links(topology, destination, switch_costs)
  are_in_range(topology, switch_costs)
    and is_completion(topology, destination, switch_costs, node_costs)
    and are_least_costs(topology, destination, node_costs)
    and is_routing(topology, destination, node_costs, next_links)
    and is_table(topology.links, next_links)
}

// Whether each node's next link ends at that node.
spec fn is_table(links: [Link], next_links: [LinkId?]) -> Bool {
  every at, next in next_links {
    if next is some(id) { id < links.size and links[id].touches(at) }
  }
}

// Every node's cost and next link. The code never needs them all, but the claims speak of them.
spec fn all_node_costs(
  topology: Topology,
  destination: NodeId,
  switch_costs: SwitchCosts,
) -> [Int?] {
  range_list(0, topology.nodes.size).map(at => {
    if at == destination {
      some(0)
    } else {
      least_cost(topology, destination, switch_costs, at, topology.links.size)
    }
  })
}

spec fn all_next_links(
  topology: Topology,
  destination: NodeId,
  switch_costs: SwitchCosts,
) -> [LinkId?] {
  node_costs = all_node_costs(topology, destination, switch_costs)
  range_list(0, topology.nodes.size).map(at => {
    topology.static_routes.get((at, destination)) else topology.links.find_where(
      link => begins_cheapest_way(topology, destination, link, node_costs, at)
    )
  })
}

// Whether each node has its least cost by any link, which for a switch is the one that it had.
spec fn is_completion(
  topology: Topology,
  destination: NodeId,
  switch_costs: SwitchCosts,
  node_costs: [Int?],
) -> Bool {
  node_costs.size == topology.nodes.size
    and switch_costs.by_node.size == node_costs.size
    and node_costs.get(destination) == some(some(0))
    and (every link in topology.links { link.a < node_costs.size and link.b < node_costs.size })
    and every at, known in node_costs {
      if at != destination {
        known == least_cost(topology, destination, switch_costs, at, topology.links.size)
          and if can_pass_on(topology, at) { known == switch_costs.by_node[at] }
      }
    }
}

// The least that `cost_by` gives for any of the first `among` links.
spec fn least_cost(
  topology: Topology,
  destination: NodeId,
  switch_costs: SwitchCosts,
  at: Int,
  among: Int,
) -> Int? {
  decreases among
  claim every id, link in topology.links {
    if id < among and cost_by(topology, destination, switch_costs, at, link) is some(cost) {
      result is some(least) and least <= cost
    }
  }

  claim if result is not none {
    any link in topology.links {
      cost_by(topology, destination, switch_costs, at, link) == result
    }
  }

  if among <= 0 { return none }
  earlier = least_cost(topology, destination, switch_costs, at, among - 1)
  link = topology.links.get(among - 1) else return earlier
  cost = cost_by(topology, destination, switch_costs, at, link) else return earlier
  if earlier is some(least) and least <= cost { earlier } else { cost }
}

// The cost of the cheapest way from `at` that begins with this link, given the switches' costs.
spec fn cost_by(
  topology: Topology,
  destination: NodeId,
  switch_costs: SwitchCosts,
  at: Int,
  link: Link,
) -> Int? {
  next = if at == link.a { link.b } else { link.a }
  if at != link.a and at != link.b { return none }
  if next == destination { return link.cost }
  if not can_pass_on(topology, next) { return none }
  some(some(onward)) = switch_costs.by_node.get(next) else return none
  onward + link.cost
}

proof fn completion_is_least(
  topology: Topology,
  destination: NodeId,
  switch_costs: SwitchCosts,
  node_costs: [Int?],
) {
  require are_in_range(topology, switch_costs),
    is_completion(topology, destination, switch_costs, node_costs)
  claim are_least_costs(topology, destination, node_costs)
}

// --- For `next_link` ---

// Whether `best` is the least cost by any of these links, and the first of them in the file to give
// it.
spec fn is_best(
  topology: Topology,
  destination: NodeId,
  switch_costs: SwitchCosts,
  at: Int,
  best: (Int, LinkId)?,
  among: [LinkId],
) -> Bool {
  (if best is some((least, first)) {
    topology.links.get(first) is some(link)
      and cost_by(topology, destination, switch_costs, at, link) == least
  })
    and every id in among {
      if topology.links.get(id) is some(link)
          and cost_by(topology, destination, switch_costs, at, link) is some(cost) {
        best is some((least, first)) and (least < cost or (least == cost and first <= id))
      }
    }
}

// Only a node's own links have a cost from it, so the best of those is its choice.
proof fn best_is_chosen(
  topology: Topology,
  destination: NodeId,
  switch_costs: SwitchCosts,
  at: NodeId,
  best: (Int, LinkId)?,
  own_links: [LinkId],
) {
  require are_enough_for_routing(topology, destination, switch_costs),
    at < switch_costs.by_node.size,
    at != destination
  require not topology.static_routes.has((at, destination))
  require every id, link in topology.links {
    if link.touches(at) { own_links.has(id) }
  }

  require is_best(topology, destination, switch_costs, at, best, among: own_links)
  claim all_next_links(topology, destination, switch_costs).get(at) is some(next)
    and if best is some((_, id)) { next == id } else { next is none }

  node_costs = all_node_costs(topology, destination, switch_costs)
  cheapest_links_agree(topology, destination, switch_costs, node_costs, at)
  prove if best is some((least, _)) { node_costs[at] == least } else { node_costs[at] is none }
}

// The links that begin a node's cheapest ways are those by which it has its least cost.
proof fn cheapest_links_agree(
  topology: Topology,
  destination: NodeId,
  switch_costs: SwitchCosts,
  node_costs: [Int?],
  at: Size,
) {
  require is_completion(topology, destination, switch_costs, node_costs),
    at < node_costs.size,
    at != destination
  claim every id, link in topology.links {
    begins_cheapest_way(topology, destination, link, node_costs, at)
      == (node_costs[at] is not none
        and cost_by(topology, destination, switch_costs, at, link) == node_costs[at])
  } by {
    way_on_is_counted(topology, destination, switch_costs, node_costs, id, link.a, link.b)
  }
}

// `cost_by` counts each link that traffic may take, unless it leads to a node that has no other.
// The way on from there comes straight back.
proof fn way_on_is_counted(
  topology: Topology,
  destination: NodeId,
  switch_costs: SwitchCosts,
  node_costs: [Int?],
  id: Size,
  at: Size,
  next: Size,
) {
  require is_completion(topology, destination, switch_costs, node_costs)
  require id < topology.links.size, joins(topology.links[id], at, next)
  claim if may_enter(topology, destination, next) and node_costs[next] is some(onward) {
    cost_by(topology, destination, switch_costs, at, topology.links[id])
        == onward + topology.links[id].cost
      or (node_costs[at] is some(cost) and onward == cost + topology.links[id].cost)
  }
}

// --- For `follow` ---

spec fn is_part_of(chosen: Map<NodeId, LinkId?>, next_links: [LinkId?]) -> Bool {
  every at, next in chosen { next_links.get(at) == some(next) }
}

spec fn stays_in(
  topology: Topology,
  destination: NodeId,
  next_links: [LinkId?],
  node: Int,
  nodes: Set<NodeId>,
) -> Bool {
  if next_node(topology.links, next_links, node) is some(next)
      and may_enter(topology, destination, next) {
    nodes.has(next)
  }
}

// Traffic never leaves a set of nodes that only forward to each other, or into a server.
proof fn never_arrives_from(
  topology: Topology,
  next_links: [LinkId?],
  trap: Set<NodeId>,
  leg: Leg,
) {
  require trap.has(leg.source)
  require every node in trap {
    node != leg.destination and stays_in(topology, leg.destination, next_links, node, trap)
  }

  claim every hops: Int {
    not arrives(topology, next_links, leg.source, leg.destination, hops)
  } by {
    stays_trapped(topology, next_links, trap, leg.source, leg.destination, hops)
  }
}

proof fn stays_trapped(
  topology: Topology,
  next_links: [LinkId?],
  trap: Set<NodeId>,
  at: NodeId,
  destination: NodeId,
  hops: Int,
) {
  require trap.has(at)
  require every node in trap {
    node != destination and stays_in(topology, destination, next_links, node, trap)
  }

  claim not arrives(topology, next_links, at, destination, hops)
  decreases hops

  if hops > 0
      and next_node(topology.links, next_links, at) is some(next)
      and may_enter(topology, destination, next) {
    stays_trapped(topology, next_links, trap, next, destination, hops - 1)
  }
}

// --- For the two proofs in routing_spec.stet ---

// Only a static route can keep traffic from a destination that some way leads to, around any
// servers.
proof fn connected_leg_gets_a_path(topology: Topology, leg: Leg, route: Route, way: [LinkId]) {
  require is_leg_routed(topology, leg, route)
  require is_way(topology, leg.source, way, leg.destination)
  require every key, _ in topology.static_routes { key.1 != leg.destination }
  claim route is :path(_)

  prove every node_costs: List<Int?> {
    every next_links: List<LinkId?> {
      if are_least_costs(topology, leg.destination, node_costs)
          and is_routing(topology, leg.destination, node_costs, next_links) {
        node_costs.get(leg.source) is some(some(cost))
          and arrives(topology, next_links, leg.source, leg.destination, cost)
      }
    }
  } by {
    start_has_a_cost(topology, leg.destination, node_costs, leg.source, way, leg.destination)
    if node_costs.get(leg.source) is some(some(cost)) {
      arrives_within_its_cost(topology, leg.destination, node_costs, next_links, leg.source, cost)
    }
  }
}

proof fn start_has_a_cost(
  topology: Topology,
  destination: NodeId,
  node_costs: [Int?],
  start: Int,
  way: [LinkId],
  end: Int,
) {
  require every link in topology.links { is_no_shortcut(topology, destination, link, node_costs) }
  require is_way(topology, start, way, end), node_costs.get(end) is some(some(_))
  require way.is_empty() or may_enter(topology, destination, end)
  claim node_costs.get(start) is some(some(_))

  if way.last() is some(id) and topology.links.get(id) is some(link) {
    from = if end == link.b { link.a } else { link.b }
    start_has_a_cost(topology, destination, node_costs, start, way[..way.size - 1], from)
  }
}

// Each hop takes at least 1 off the cost that's left.
proof fn arrives_within_its_cost(
  topology: Topology,
  destination: NodeId,
  node_costs: [Int?],
  next_links: [LinkId?],
  at: Int,
  hops: Int,
) {
  require are_least_costs(topology, destination, node_costs)
  require is_routing(topology, destination, node_costs, next_links)
  require every key, _ in topology.static_routes { key.1 != destination }
  require node_costs.get(at) is some(some(cost)) and cost <= hops
  claim arrives(topology, next_links, at, destination, hops)
  decreases hops

  if at != destination and next_node(topology.links, next_links, at) is some(next) {
    arrives_within_its_cost(topology, destination, node_costs, next_links, next, hops - 1)
  }
}
