import json

const ab = `{"name": "ab", "between": ["a", "b"]}`
const bc = `{"name": "bc", "between": ["b", "c"], "cost": 5}`

fn with_links(links: Str, routes: Str = "") -> Topology {
  parse(`{"nodes": ["a", "b", "c"], "links": [` + links + `], "routes": [` + routes + "]}")
}

fn with_routes(routes: Str) -> Topology { with_links("{ab}, {bc}", routes) }

test "nodes, links and routes are numbered in the file's order" {
  topology = with_routes(`{"at": "b", "to": "a", "via": "bc"}`)
  expect topology.nodes == ["a", "b", "c"]
  expect topology.node_named("c") == 2
  expect topology.links
    == [Link { name: "ab", a: 0, b: 1, cost: 1 }, Link { name: "bc", a: 1, b: 2, cost: 5 }]
  expect topology.static_route(1, 0) == 1
  expect topology.static_route(0, 1) is none
}

fn with_servers(servers: Str) -> Topology {
  parse(`{"nodes": ["a", "b", "c"], "links": [], "servers": [` + servers + "]}")
}

test "the servers are just the nodes that are listed as such" {
  expect with_servers(`"c", "a"`).is_server == [true, false, true]
  expect with_servers("").is_server == [false, false, false]
  expect with_links(ab).is_server == [false, false, false]
}

test "a name is one word that can't be taken for an option or a comment" {
  expect ["db-1.example", "10.0.0.1", "::1", "zürich"].all(name => is_name(name))
  name = each("", "-rf", "+x", "#1", "a b", "a,b", "a\nb", "a\u{1b}b")
  expect parse(`{"links": [], "nodes": [` + json.quote(name) + "]}") fails json.Error { .. }
}

test "a mistake in the nodes or links is refused" {
  expect parse(`{"nodes": ["a", "a"], "links": []}`) fails Mistake.repeated_node("a")
  expect with_links("{ab}, {ab}") fails Mistake.repeated_link("ab")
  expect with_links(`{"name": "x", "between": ["a", "z"]}`) fails Mistake.unknown_node("z")
  expect with_links(`{"name": "x", "between": ["a", "a"]}`) fails Mistake.link_to_itself("x")
  expect with_links(`{"name": "x", "between": ["a", "b", "c"]}`) fails json.Error { .. }
  expect with_links(bc.replace("5", each("0", "-1", "4294967296"))) fails json.Error { .. }
  expect with_links(bc.replace("cost", "costs")) fails json.Error { .. }
}

test "a mistake in the servers is refused" {
  expect with_servers(`"a", "z"`) fails Mistake.unknown_node("z")
  expect with_servers(`"b", "a", "b"`) fails Mistake.repeated_server("b")
  expect with_servers("1") fails json.Error { .. }
}

test "a mistake in a route is refused" {
  route = `{"at": "a", "to": "c", "via": "ab"}`
  expect with_routes("{route}, {route}") fails Mistake.repeated_route("a", "c")
  expect with_routes(`{"at": "z", "to": "c", "via": "ab"}`) fails Mistake.unknown_node("z")
  expect with_routes(`{"at": "a", "to": "z", "via": "ab"}`) fails Mistake.unknown_node("z")
  expect with_routes(`{"at": "a", "to": "c", "via": "z"}`) fails Mistake.unknown_link("z")
  expect with_routes(`{"at": "a", "to": "a", "via": "ab"}`) fails Mistake.route_to_itself("a")
  expect with_routes(`{"at": "a", "to": "c", "via": "bc"}`) fails Mistake.link_is_elsewhere(
    "bc",
    "a",
  )
}
