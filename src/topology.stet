// The network that the probes cross, read from the engineer's JSON file and checked.
import json { Json }

// A node's name is passed to the probe program, so it mustn't look like an option. Spaces, commas
// and # have meanings in the list of pairs and in the report.
pub type Name = Text
  where is_name(it), "must be one word with no comma, and can't begin with -, + or #"

fn is_name(text: Str) -> Bool {
  not text.is_empty()
    and not ["-", "+", "#"].any(sign => text.starts_with(sign))
    and text.chars.all(c => c != ',' and not c.is_space() and not c.is_unsafe_to_print())
}

// With a cost of 0, two nodes could each take the other for the cheapest way on.
pub type Cost = u32 where it >= 1

// Nodes and links are numbered by their positions in the file.
pub type NodeId = Size
pub type LinkId = Size

// A link carries traffic both ways between the nodes `a` and `b`.
pub data Link { name: Text, a: NodeId, b: NodeId, cost: Cost }

pub fn Link.touches(self, node: NodeId) -> Bool { node == @a or node == @b }

pub fn Link.other_end(self, node: NodeId) -> NodeId {
  proved require @touches(node)

  if node == @a { @b } else { @a }
}

pub type Topology {
  pub readonly nodes: List<Text> = [],
  pub readonly links: List<Link> = [],
  // For each node, whether it only sends and receives, and passes nothing on.
  pub readonly is_server: List<Bool> = [],
  node_ids: Map<Text, NodeId> = Map(),
  link_ids: Map<Text, LinkId> = Map(),
  // The key is (at, destination).
  pub readonly static_routes: Map<(NodeId, NodeId), LinkId> = Map(),
}
  claim @is_server.size == @nodes.size
  claim every name, id in @node_ids { id < @nodes.size and @nodes[id] == name }
  claim every name, id in @link_ids { id < @links.size and @links[id].name == name }
  claim every key, id in @static_routes { id < @links.size and @links[id].touches(key.0) }

// The file's own shape, which refers to nodes and links by name.
data TopologyFile {
  nodes: List<Name>,
  servers: List<Text> = [],
  links: List<LinkEntry>,
  routes: List<RouteEntry> = [],
}

data LinkEntry { name: Name, between: (Text, Text), cost: Cost = 1 }
data RouteEntry { at: Text, to: Text, via: Text }

TopologyFile is Json

pub type Mistake =
  | repeated_node(Text)
  | repeated_server(Text)
  | repeated_link(Text)
  | repeated_route(at: Text, to: Text)
  | unknown_node(Text)
  | unknown_link(Text)
  | link_to_itself(Text)
  | route_to_itself(Text)
  | link_is_elsewhere(link: Text, at: Text)

pub Mistake is Shown {
  fn text(self) -> LogLine {
    match self {
      :repeated_node(name) => "two nodes are named {name}"
      :repeated_server(name) => "the server {name} is listed twice"
      :repeated_link(name) => "two links are named {name}"
      :repeated_route(at, to) => "there are two routes at {at} to {to}"
      :unknown_node(name) => "there's no node named {name}"
      :unknown_link(name) => "there's no link named {name}"
      :link_to_itself(name) => "the link {name} has the same node at both ends"
      :route_to_itself(name) => "there's a route at {name} to itself"
      :link_is_elsewhere(link, at) =>
        "a route at {at} uses the link {link}, which doesn't end there"
    }
  }
}

pub fn parse(contents: [u8]) -> Topology {
  file = json.decode_strict<TopologyFile>(contents)
  var topology = Topology {}
  for name in file.nodes { topology.add_node(name) }
  for name in file.servers { topology.add_server(name) }
  for entry in file.links { topology.add_link(entry) }
  for entry in file.routes { topology.add_route(entry) }
  topology
}

pub fn Topology.node_named(self, name: Str) -> NodeId {
  @node_ids.get(name) else fail Mistake.unknown_node(name)
}

// Returns none if any of them is unknown.
pub fn Topology.links_named(self, names: [Text]) -> List<LinkId>? {
  claim if result is some(ids) {
    ids.size == names.size
      and every i, id in ids { id < @links.size and @links[id].name == names[i] }
  }

  var ids = List<LinkId>()
  for name in names { ids.push(try @link_ids.get(name)) }
  ids
}

// Returns the names of the nodes that these links pass from `start`, with both ends. It's none if
// the links don't join up.
pub fn Topology.nodes_along(self, start: NodeId, path: [LinkId]) -> List<Text>? {
  claim if result is some(names) { @passes(start, path, names) }

  var at = start, names: List<Text> = [@nodes[start]]
  for count, id in path {
    invariant @passes(start, path[..count], names) and @nodes.get(at) == names[count]

    if not @links[id].touches(at) { return none }
    at = @links[id].other_end(at)
    names.push(@nodes[at])
  }

  names
}

// Whether the names begin with that of `start`, and each link in turn joins one to the next.
pub spec fn Topology.passes(self, start: NodeId, path: [LinkId], names: [Text]) -> Bool {
  names.size == path.size + 1 and @nodes.get(start) == names[0] and every i, id in path {
    @links.get(id) is some(link)
      and ((@nodes.get(link.a) == names[i] and @nodes.get(link.b) == names[i + 1])
        or (@nodes.get(link.b) == names[i] and @nodes.get(link.a) == names[i + 1]))
  }
}

pub fn Topology.static_route(self, at: NodeId, destination: NodeId) -> LinkId? {
  claim if result is some(id) { id < @links.size and @links[id].touches(at) }

  @static_routes.get((at, destination))
}

fn Topology.add_node(edit self, name: Name) {
  if @node_ids.has(name) { fail Mistake.repeated_node(name) }
  @node_ids[name] = @nodes.size
  @nodes.push(name)
  @is_server.push(false)
}

fn Topology.add_server(edit self, name: Str) {
  node = @node_named(name)
  if @is_server[node] { fail Mistake.repeated_server(name) }
  @is_server[node] = true
}

fn Topology.add_link(edit self, entry: LinkEntry) {
  if @link_ids.has(entry.name) { fail Mistake.repeated_link(entry.name) }
  a = @node_named(entry.between.0)
  b = @node_named(entry.between.1)
  if a == b { fail Mistake.link_to_itself(entry.name) }
  @link_ids[entry.name] = @links.size
  @links.push(Link { name: entry.name, a, b, cost: entry.cost })
}

fn Topology.add_route(edit self, entry: RouteEntry) {
  at = @node_named(entry.at)
  destination = @node_named(entry.to)
  link = @link_ids.get(entry.via) else fail Mistake.unknown_link(entry.via)
  if at == destination { fail Mistake.route_to_itself(entry.at) }
  if not @links[link].touches(at) { fail Mistake.link_is_elsewhere(entry.via, entry.at) }
  if @static_routes.has((at, destination)) { fail Mistake.repeated_route(entry.at, entry.to) }
  @static_routes[(at, destination)] = link
}
