// Works out which links a probe's traffic crosses. As in an IP network, each node chooses the next
// link by the destination alone. A server passes nothing on.
//
// This file has the code that runs. What it promises is claimed on `find_routes`, in terms that
// routing_spec.stet defines. Every other claim here, and routing_proofs.stet, only helps the proof.
part routing_spec, routing_proofs

import graph
import ./topology { Cost, Link, LinkId, NodeId, Topology }

// A graph has at most 2^30 links, and each costs less than 2^32.
const max_way_cost = 1 << 62

// `via` is a node that the probe steers its traffic through.
pub data Pair { source: NodeId, destination: NodeId, via: NodeId? = none }

// A stretch over which traffic is routed toward one destination.
data Leg { source: NodeId, destination: NodeId }

// A pair without `via` goes all the way in its first leg, and its second is empty.
fn Pair.first_leg(self) -> Leg { Leg { source: @source, destination: @via else @destination } }

fn Pair.second_leg(self) -> Leg {
  Leg { source: @via else @destination, destination: @destination }
}

pub type Route = path(List<LinkId>) | unreachable(DeadEnd)

// Why a pair has no path.
pub type DeadEnd =
  | no_route(NodeId)       // This node has no way on for its traffic.
  | loops_at(NodeId)       // Its traffic comes back to this node within one leg.
  | via_server(NodeId)     // Its legs meet at a server, which would have to pass the traffic on.
  | crosses_twice(LinkId)  // Both of its legs have this link.

// Returns the route of each pair, in order.
pub fn find_routes(topology: Topology, pairs: [Pair]) -> List<Route> {
  claim result.size == pairs.size

  // A path joins its pair's ends, repeats no link, and never misses its `via` node.
  claim every i, route in result {
    if route is :path(path) { is_path(topology.links, pairs[i], path) }
  }

  // No path has a server anywhere but at its two ends.
  claim every i, route in result {
    if route is :path(path) {
      is_way(topology, pairs[i].source, path, pairs[i].destination)
    }
  }

  // The path is the one that traffic takes, and "unreachable" means that a leg never arrives, or
  // that the two together aren't a path.
  claim every i, route in result { is_routed(topology, pairs[i], route) }

  legs = pairs.map(pair => pair.first_leg()) + pairs.map(pair => pair.second_leg())
  routes = route_legs(topology, legs)
  List.filled_by(pairs.size, i => join_legs(topology, pairs[i], routes[i], routes[pairs.size + i]))
}

// Returns the pair's route, given those of its two legs.
fn join_legs(topology: Topology, pair: Pair, first: Route, second: Route) -> Route {
  proved require is_sound(topology, pair.first_leg(), first)
  proved require is_sound(topology, pair.second_leg(), second)
  claim is_routed(topology, pair, result)
  claim if result is :path(path) {
    is_path(topology.links, pair, path) and is_way(topology, pair.source, path, pair.destination)
  }

  node = pair.via else return first
  :path(to_node) = first else return first
  :path(from_node) = second else return second
  if topology.is_server[node] and node != pair.source and node != pair.destination {
    return :unreachable(:via_server(node))
  }

  crossed = Set.of(to_node)
  if from_node.first_where(id => crossed.has(id)) is some(repeated) {
    return :unreachable(:crosses_twice(repeated))
  }

  proof leads_on(topology.links, pair.source, to_node, node, from_node, pair.destination)
  proof way_goes_on(topology, pair.source, to_node, node, from_node, pair.destination)
  :path(to_node + from_node)
}

// Returns the route of each leg, in order.
fn route_legs(topology: Topology, legs: [Leg]) -> List<Route> {
  claim result.size == legs.size
  claim every i, route in result { is_sound(topology, legs[i], route) }

  links_at = links_by_node(topology)
  core = core_edges(topology, links_at)
  legs_to = List.filled_by(legs.size, i => i).group_by(i => legs[i].destination)

  // A search takes in every switch, so destinations that are cabled alike share one.
  alike = group_by_last_hops(topology, links_at, legs_to.keys())
  var routes = List<Route?>.filled(legs.size, none)
  for hops, destinations in alike {
    invariant routes.size == legs.size and are_right_so_far(topology, legs, routes)

    switch_costs = search_core(topology, core, hops)
    for destination in destinations {
      invariant routes.size == legs.size and are_right_so_far(topology, legs, routes)

      proof switch_costs_are_enough(topology, destination, hops, switch_costs)
      var chosen = Map<NodeId, LinkId?>()
      for i in legs_to[destination] {
        invariant routes.size == legs.size and are_right_so_far(topology, legs, routes)
        invariant is_part_of(chosen, all_next_links(topology, destination, switch_costs))

        route = follow(topology, links_at, switch_costs, edit chosen, legs[i])
        prove legs[i].destination == destination
        prove is_leg_routed(topology, legs[i], route)
        routes[i] = route
      }
    }
  }

  routes.map(route => route else panic("every leg is in a group"))
}

// Whether traffic for `destination` would end at `node` without arriving, if it were sent there.
fn is_other_server(topology: Topology, node: NodeId, destination: NodeId) -> Bool {
  node != destination and topology.is_server[node]
}

// Returns the links that end at each node.
fn links_by_node(topology: Topology) -> List<List<LinkId>> {
  claim are_links_by_node(topology, result)

  var links_at = List.filled(topology.nodes.size, List<LinkId>())
  for id, link in topology.links {
    links_at[link.a].push(id)
    links_at[link.b].push(id)
  }

  links_at
}

// Whether a cheapest way could pass through the node. That leaves out a node with just one link,
// even if it isn't listed as a server.
fn is_switch(topology: Topology, links_at: [List<LinkId>], node: NodeId) -> Bool {
  proved require are_links_by_node(topology, links_at)
  claim result == can_pass_on(topology, node)

  own_links = links_at[node]
  not topology.is_server[node] and own_links.any(id => id != own_links[0])
}

// The links between switches, as an edge each way.
data Core { edges: List<(Int, Int)>, edge_costs: List<u32> }

fn core_edges(topology: Topology, links_at: [List<LinkId>]) -> Core {
  proved require are_links_by_node(topology, links_at)
  claim are_core_edges(topology, result.edges, result.edge_costs)

  var edges = List<(Int, Int)>(), edge_costs = List<u32>()
  for link in topology.links {
    if not (is_switch(topology, links_at, link.a) and is_switch(topology, links_at, link.b)) {
      continue
    }

    edges.push((link.a, link.b))
    edge_costs.push(link.cost)
    edges.push((link.b, link.a))
    edge_costs.push(link.cost)
  }

  Core { edges, edge_costs }
}

// One of a destination's links, by the node at its other end.
data Hop { from: NodeId, cost: Cost }

fn group_by_last_hops(
  topology: Topology,
  links_at: [List<LinkId>],
  destinations: [NodeId],
) -> Map<List<Hop>, List<NodeId>> {
  proved require are_links_by_node(topology, links_at)
  claim are_grouped(topology, result)

  var groups = Map<List<Hop>, List<NodeId>>()
  for destination in destinations {
    invariant are_grouped(topology, groups)

    groups.get_or_insert(last_hops(topology, links_at, destination), []).push(destination)
  }

  groups
}

fn last_hops(topology: Topology, links_at: [List<LinkId>], destination: NodeId) -> List<Hop> {
  proved require are_links_by_node(topology, links_at)
  claim are_last_hops(topology, destination, result)

  links_at[destination].map(id => {
    link = topology.links[id]
    Hop { from: link.other_end(destination), cost: link.cost }
  })
}

// The cost of each switch's cheapest way to a destination, if it has one. The other nodes' entries
// aren't to be used.
data SwitchCosts { by_node: List<Int?> }

// Finds the cheapest ways that cross the core, and then one of the hops.
fn search_core(topology: Topology, core: Core, hops: [Hop]) -> SwitchCosts {
  proved require are_core_edges(topology, core.edges, core.edge_costs)
  proved require every hop in hops { hop.from < topology.nodes.size }
  claim are_switch_costs(topology, hops, result)

  // The search spreads out from an extra node, which stands for the destination.
  start = topology.nodes.size
  edges = core.edges + hops.map(hop => (Int(start), Int(hop.from)))
  edge_costs = core.edge_costs + hops.map(hop => u32(hop.cost))
  network =
    graph.Network.from_edges(start + 1, edges) else panic("a topology's links join its own nodes")

  // allow(slow-guard): the list of starts has one item.
  cheapest = network.shortest_paths([start], edge_costs)
  by_node = List.filled_by(topology.nodes.size, node => cheapest.cost(node))

  // The library's claims leave out that its sums stay in range, so the proof needs this test.
  if by_node.any(known => known is some(cost) and not 0 <= cost <= max_way_cost) {
    panic("a cheapest way crosses no link twice")
  }

  SwitchCosts { by_node }
}

// Returns the link on which a node sends traffic for `destination`: its static route if it has one,
// or else the first link in the file that begins a cheapest way there.
fn next_link(
  topology: Topology,
  links_at: [List<LinkId>],
  destination: NodeId,
  switch_costs: SwitchCosts,
  at: NodeId,
) -> LinkId? {
  proved require are_links_by_node(topology, links_at)
  proved require are_enough_for_routing(topology, destination, switch_costs), at != destination
  claim all_next_links(topology, destination, switch_costs).get(at) == some(result)

  own_links = links_at[at]
  if topology.static_route(at, destination) is some(fixed) { return fixed }
  var best: (Int, LinkId)? = none
  for count, id in own_links {
    invariant is_best(topology, destination, switch_costs, at, best, among: own_links[..count])

    link = topology.links[id]
    next = link.other_end(at)
    if next != destination and not is_switch(topology, links_at, next) { continue }
    onward = if next == destination { 0 } else { switch_costs.by_node[next] else continue }
    cost = onward + link.cost
    if best is some((least, first)) and (least < cost or (least == cost and first < id)) {
      continue
    }

    best = (cost, id)
  }

  proof best_is_chosen(topology, destination, switch_costs, at, best, own_links)
  best.map(((_, id)) => id)
}

// Follows each node's next link from the leg's source. `chosen` keeps the ones that have been
// worked out, for the other legs with the same destination.
fn follow(
  topology: Topology,
  links_at: [List<LinkId>],
  switch_costs: SwitchCosts,
  edit chosen: Map<NodeId, LinkId?>,
  leg: Leg,
) -> Route {
  proved require are_links_by_node(topology, links_at)
  proved require are_enough_for_routing(topology, leg.destination, switch_costs)
  proved require is_part_of(chosen, all_next_links(topology, leg.destination, switch_costs))
  claim is_part_of(chosen, all_next_links(topology, leg.destination, switch_costs))
  claim if result is :path(path) { is_leg_path(topology.links, leg, path) }
  claim follows(topology, all_next_links(topology, leg.destination, switch_costs), leg, result)
  claim if leg.source == leg.destination { result is :path(path) and path.is_empty() }

  spec next_links = all_next_links(topology, leg.destination, switch_costs)
  links = topology.links
  var path = List<LinkId>(), at = leg.source, visited = Set.of([leg.source])
  while at != leg.destination {
    invariant is_part_of(chosen, next_links)
    invariant leads_to(links, leg.source, path, at)
    invariant is_way(topology, leg.source, path, at)
    invariant path.is_empty() or may_enter(topology, leg.destination, at)
    invariant visited.has(at)
    invariant every id in path {
      id < links.size and visited.has(links[id].a) and visited.has(links[id].b)
    }

    invariant is_trail(links, next_links, leg.source, path, at)
    invariant every node in visited {
      node == at
        or (node != leg.destination
          and stays_in(topology, leg.destination, next_links, node, visited))
    }

    if not chosen.has(at) {
      chosen[at] = next_link(topology, links_at, leg.destination, switch_costs, at)
    }

    id = chosen[at] else {
      proof never_arrives_from(topology, next_links, visited, leg)
      return :unreachable(:no_route(at))
    }

    at = links[id].other_end(at)
    if visited.has(at) {
      proof never_arrives_from(topology, next_links, visited, leg)
      return :unreachable(:loops_at(at))
    }

    // Only a static route leads here. The server's own entry in the table is for its own traffic.
    if is_other_server(topology, at, leg.destination) {
      proof never_arrives_from(topology, next_links, visited, leg)
      return :unreachable(:no_route(at))
    }

    visited.add(at)
    path.push(id)
  }

  :path(path)
}
