// What routing promises: the terms in the claims of `find_routes`, and two things that follow from
// them. None of this runs, and it says nothing of how the routes are found.
//
// In these terms, `node_costs` is the cost of every node's cheapest way to one destination, and
// `next_links` is the link on which each sends its traffic there.
part of routing

// --- What a path is ---

pub spec fn is_path(links: [Link], pair: Pair, path: [LinkId]) -> Bool {
  is_leg_path(links, Leg { source: pair.source, destination: pair.destination }, path)
    and if pair.via is some(node) {
      node == pair.source or any id in path { id < links.size and links[id].touches(node) }
    }
}

spec fn is_leg_path(links: [Link], leg: Leg, path: [LinkId]) -> Bool {
  (every id in path { id < links.size })
    and leads_to(links, leg.source, path, leg.destination)
    and has_no_repeats(path)
}

// Whether the links of `path` join up, end to end, from `start` to `end`.
spec fn leads_to(links: [Link], start: Int, path: [LinkId], end: Int) -> Bool {
  id = path.last() else return start == end
  link = links.get(id) else return false
  earlier = path[..path.size - 1]
  (link.b == end and leads_to(links, start, earlier, link.a))
    or (link.a == end and leads_to(links, start, earlier, link.b))
}

spec fn has_no_repeats(path: [LinkId]) -> Bool {
  every i in 0..path.size {
    every j in 0..i { path[i] != path[j] }
  }
}

// Whether the links of `path` join up from `start` to `end`, with no server between those two.
spec fn is_way(topology: Topology, start: Int, path: [LinkId], end: Int) -> Bool {
  id = path.last() else return start == end
  link = topology.links.get(id) else return false
  from = if end == link.b { link.a } else { link.b }
  earlier = path[..path.size - 1]
  (end == link.a or end == link.b)
    and (earlier.is_empty() or topology.is_server.get(from) != true)
    and is_way(topology, start, earlier, from)
}

// --- Which path a pair gets ---

// Whether `route` is what becomes of the pair's traffic under the routing that README.md describes.
pub spec fn is_routed(topology: Topology, pair: Pair, route: Route) -> Bool {
  node = pair.via else return is_leg_routed(
    topology,
    Leg { source: pair.source, destination: pair.destination },
    route,
  )

  any first: Route {
    any second: Route {
      is_leg_routed(topology, Leg { source: pair.source, destination: node }, first)
        and is_leg_routed(topology, Leg { source: node, destination: pair.destination }, second)
        and is_joined(topology, pair, node, first, second, route)
    }
  }
}

// Whether `route` is the first leg that never arrives, or else both legs in turn, or else a true
// reason why those aren't a path.
spec fn is_joined(
  topology: Topology,
  pair: Pair,
  node: NodeId,
  first: Route,
  second: Route,
  route: Route,
) -> Bool {
  :path(to_node) = first else return route == first
  :path(from_node) = second else return route == second
  match route {
    :path(path) => path == to_node + from_node
    :unreachable(:via_server(server)) => server == node
      and topology.is_server.get(node) == true
      and node != pair.source
      and node != pair.destination
    :unreachable(:crosses_twice(id)) => to_node.has(id) and from_node.has(id)
    :unreachable(:no_route(_) | :loops_at(_)) => false
  }
}

spec fn is_leg_routed(topology: Topology, leg: Leg, route: Route) -> Bool {
  any node_costs: List<Int?> {
    any next_links: List<LinkId?> {
      are_least_costs(topology, leg.destination, node_costs)
        and is_routing(topology, leg.destination, node_costs, next_links)
        and follows(topology, next_links, leg, route)
    }
  }
}

// Whether `node_costs` solves Bellman's equations: no link offers a cheaper way, and some link
// gives each node its cost.
spec fn are_least_costs(topology: Topology, destination: NodeId, node_costs: [Int?]) -> Bool {
  destination < node_costs.size
    and node_costs[destination] == 0
    and (every link in topology.links { is_no_shortcut(topology, destination, link, node_costs) })
    and every node, known in node_costs {
      if known is some(cost) {
        cost >= 0
          and (node == destination or any link in topology.links {
            begins_cheapest_way(topology, destination, link, node_costs, node)
          })
      }
    }
}

// Whether crossing the link would give neither of its ends a cheaper way, or its first one.
spec fn is_no_shortcut(
  topology: Topology,
  destination: NodeId,
  link: Link,
  node_costs: [Int?],
) -> Bool {
  (some(from_a), some(from_b)) = (node_costs.get(link.a), node_costs.get(link.b)) else return false
  (if from_b is some(b) and may_enter(topology, destination, link.b) {
    from_a is some(a) and a <= link.cost + b
  })
    and (if from_a is some(a) and may_enter(topology, destination, link.a) {
      from_b is some(b) and b <= link.cost + a
    })
}

spec fn begins_cheapest_way(
  topology: Topology,
  destination: NodeId,
  link: Link,
  node_costs: [Int?],
  at: Int,
) -> Bool {
  (some(some(a)), some(some(b))) =
    (node_costs.get(link.a), node_costs.get(link.b)) else return false
  (at == link.a and may_enter(topology, destination, link.b) and a == link.cost + b)
    or (at == link.b and may_enter(topology, destination, link.a) and b == link.cost + a)
}

// Whether a way to `destination` may lead into `node`.
spec fn may_enter(topology: Topology, destination: NodeId, node: Int) -> Bool {
  node == destination or topology.is_server.get(node) != true
}

spec fn is_routing(
  topology: Topology,
  destination: NodeId,
  node_costs: [Int?],
  next_links: [LinkId?],
) -> Bool {
  next_links.size == node_costs.size and every at, next in next_links {
    is_choice(topology, destination, node_costs, at, next, among: topology.links.size)
  }
}

// Whether `next` is the node's static route, or else the first link that begins a cheapest way. It
// looks at only the first `among` links.
spec fn is_choice(
  topology: Topology,
  destination: NodeId,
  node_costs: [Int?],
  at: Int,
  next: LinkId?,
  among: Int,
) -> Bool {
  if topology.static_routes.get((at, destination)) is some(fixed) { return next == fixed }
  links = topology.links
  is_cheapest = if next is some(id) {
    id < links.size and begins_cheapest_way(topology, destination, links[id], node_costs, at)
  }

  is_cheapest and every id, link in links {
    id >= (next else among) or not begins_cheapest_way(topology, destination, link, node_costs, at)
  }
}

// Whether a path is the one that the table gives, and unreachable traffic would never arrive.
spec fn follows(topology: Topology, next_links: [LinkId?], leg: Leg, route: Route) -> Bool {
  match route {
    :path(path) => is_trail(topology.links, next_links, leg.source, path, leg.destination)
      and is_way(topology, leg.source, path, leg.destination)
    :unreachable(_) => every hops: Int {
      not arrives(topology, next_links, leg.source, leg.destination, hops)
    }
  }
}

// Whether each link of `path` is the table's choice at the node that it leaves.
spec fn is_trail(
  links: [Link],
  next_links: [LinkId?],
  start: Int,
  path: [LinkId],
  end: Int,
) -> Bool {
  id = path.last() else return start == end
  link = links.get(id) else return false
  from = if end == link.b { link.a } else { link.b }
  next_links.get(from) is some(some(chosen))
    and chosen == id
    and next_node(links, next_links, from) == end
    and is_trail(links, next_links, start, path[..path.size - 1], from)
}

// Whether traffic gets from `at` to `destination` within this many hops.
spec fn arrives(
  topology: Topology,
  next_links: [LinkId?],
  at: Int,
  destination: NodeId,
  hops: Int,
) -> Bool {
  decreases hops

  at == destination
    or (hops > 0
      and next_node(topology.links, next_links, at) is some(next)
      and may_enter(topology, destination, next)
      and arrives(topology, next_links, next, destination, hops - 1))
}

// The node that the table sends traffic on to.
spec fn next_node(links: [Link], next_links: [LinkId?], at: Int) -> Int? {
  some(some(id)) = next_links.get(at) else return none
  link = try links.get(id)
  if at == link.a { link.b } else { link.a }
}

// --- When a pair is sure to get one ---

// Only a static route can keep a pair without `via` from a destination that some way leads to,
// around any servers.
pub proof fn connected_pair_gets_a_path(
  topology: Topology,
  pair: Pair,
  route: Route,
  way: [LinkId],
) {
  require pair.via is none, is_routed(topology, pair, route)
  require is_way(topology, pair.source, way, pair.destination)
  require every key, _ in topology.static_routes { key.1 != pair.destination }
  claim route is :path(_)

  connected_leg_gets_a_path(topology, pair.first_leg(), route, way)
}

// With `via`, and such a way for each leg, all that can go wrong is joining the two.
pub proof fn connected_legs_both_arrive(
  topology: Topology,
  pair: Pair,
  node: NodeId,
  route: Route,
  way_there: [LinkId],
  way_on: [LinkId],
) {
  require pair.via == node, is_routed(topology, pair, route)
  require is_way(topology, pair.source, way_there, node)
  require is_way(topology, node, way_on, pair.destination)
  require every key, _ in topology.static_routes { key.1 != node and key.1 != pair.destination }
  claim route is :path(_) | :unreachable(:via_server(_) | :crosses_twice(_))

  prove every first: Route {
    if is_leg_routed(topology, pair.first_leg(), first) { first is :path(_) }
  } by {
    if is_leg_routed(topology, pair.first_leg(), first) {
      connected_leg_gets_a_path(topology, pair.first_leg(), first, way_there)
    }
  }

  prove every second: Route {
    if is_leg_routed(topology, pair.second_leg(), second) { second is :path(_) }
  } by {
    if is_leg_routed(topology, pair.second_leg(), second) {
      connected_leg_gets_a_path(topology, pair.second_leg(), second, way_on)
    }
  }
}
