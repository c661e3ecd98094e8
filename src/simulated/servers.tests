// Paths on networks with a server that has several links.
import tasks
import server/scenarios { CommandResult, run_command }
import ../helpers { lines_in }
import ./harness { inputs, with_survey }

with scenarios

// `nas` is cabled to two leaves, and the way through it ties with the one through the spine.
const fabric = """
  "nodes": ["a", "b", "c", "d", "nas", "leaf1", "leaf2", "leaf3", "spine"],
  "links": [
    \{"name": "a-up", "between": ["a", "leaf1"]},
    \{"name": "b-up", "between": ["b", "leaf1"]},
    \{"name": "c-up", "between": ["c", "leaf2"]},
    \{"name": "d-up", "between": ["d", "leaf3"]},
    \{"name": "nas1", "between": ["nas", "leaf1"]},
    \{"name": "nas2", "between": ["nas", "leaf2"]},
    \{"name": "s1", "between": ["leaf1", "spine"]},
    \{"name": "s2", "between": ["leaf2", "spine"]},
    \{"name": "s3", "between": ["leaf3", "spine"]}
  ]
  """

const fabric_servers = `"servers": ["a", "b", "c", "d", "nas"]`

fn play_probe() -> u8 {
  _ = tasks.sleep(3s)
  Console.print("940")
  0
}

// Probes the pairs in `list`, on the topology that has these fields.
fn probe(fields: [Str], list: Str) -> CommandResult {
  var result = CommandResult {}
  with_survey(
    "\{{fields.join(", ")}}",
    list,
    _ => play_probe(),
    () => { result = run_command("{inputs} probe") },
  )

  result
}

test "a probe goes around a server, and one that shares its real path waits" {
  expect probe([fabric, fabric_servers], "a c\nb d") == CommandResult {
    stdout: """
      SOURCE  DESTINATION  RESULT    MBIT/S  WAITED/S  PATH             DETAIL
      a       c            measured     940     0.000  a-up,s1,s2,c-up
      b       d            measured     940     3.000  b-up,s1,s3,d-up

      """,
  }
}

test "with no list of servers, or an empty one, every node forwards" {
  fields: List<Str> = if each(false, true) { [fabric, `"servers": []`] } else { [fabric] }
  expect probe(fields, "a c\nb d") == CommandResult {
    stdout: """
      SOURCE  DESTINATION  RESULT    MBIT/S  WAITED/S  PATH                 DETAIL
      a       c            measured     940     0.000  a-up,nas1,nas2,c-up
      b       d            measured     940     0.000  b-up,s1,s3,d-up

      """,
  }
}

test "a server with several links still sends and receives" {
  result = probe([fabric, fabric_servers], "a c\nnas b\nnas nas")
  expect result.exit_code == 0
  expect lines_in(result.stdout) == [
    "a c measured 940 0.000 a-up,s1,s2,c-up",
    "nas b measured 940 0.000 nas1,b-up",
    "nas nas measured 940 0.000 -",
  ]
}

test "nodes that only a server joins have no route to each other" {
  halves = """
    "nodes": ["a", "c", "nas", "west", "east"],
    "servers": ["nas"],
    "links": [
      \{"name": "a-up", "between": ["a", "west"]},
      \{"name": "c-up", "between": ["c", "east"]},
      \{"name": "nas1", "between": ["nas", "west"]},
      \{"name": "nas2", "between": ["nas", "east"]}
    ]
    """
  result = probe([halves], "a c\na nas\nnas c\neast west")
  expect result.exit_code == 1
  expect lines_in(result.stdout) == [
    "a c unreachable - 0.000 - no route at a",
    "a nas measured 940 0.000 a-up,nas1",
    "nas c measured 940 0.000 nas2,c-up",
    "east west unreachable - 0.000 - no route at east",
  ]
}

test "a cable between servers carries only their own traffic, however cheap it is" {
  chain = """
    "nodes": ["a", "b", "c", "nas", "west", "east"],
    "servers": ["a", "b", "c", "nas"],
    "links": [
      \{"name": "ab", "between": ["a", "b"]},
      \{"name": "bc", "between": ["b", "c"]},
      \{"name": "a-up", "between": ["a", "west"]},
      \{"name": "c-up", "between": ["c", "east"]},
      \{"name": "nas1", "between": ["nas", "west"]},
      \{"name": "nas2", "between": ["nas", "east"]},
      \{"name": "trunk", "between": ["west", "east"], "cost": 10}
    ]
    """
  result = probe([chain], "a c\nb c\nb a\nb nas")
  expect result.exit_code == 1
  expect lines_in(result.stdout) == [
    "a c measured 940 0.000 a-up,trunk,c-up",
    "b c measured 940 0.000 bc",
    "b a measured 940 0.000 ab",
    "b nas unreachable - 0.000 - no route at b",
  ]
}

test "a static route at a server steers only its own traffic" {
  routes = """
    "routes": [
      \{"at": "leaf1", "to": "d", "via": "nas1"},
      \{"at": "nas", "to": "d", "via": "nas2"}
    ]
    """
  result = probe([fabric, fabric_servers, routes], "a d\nnas d")
  expect result.exit_code == 1
  expect lines_in(result.stdout)
    == ["a d unreachable - 0.000 - no route at nas", "nas d measured 940 0.000 nas2,s2,s3,d-up"]
}

test "a static route into a server is a loop only for that server's own traffic" {
  routes = """
    "routes": [
      \{"at": "leaf1", "to": "c", "via": "a-up"},
      \{"at": "leaf2", "to": "nas", "via": "s2"},
      \{"at": "spine", "to": "nas", "via": "s1"}
    ]
    """
  result = probe([fabric, fabric_servers, routes], "a c\nb c\nc nas")
  expect result.exit_code == 1
  expect lines_in(result.stdout) == [
    "a c unreachable - 0.000 - the routes loop back to a",
    "b c unreachable - 0.000 - no route at a",
    "c nas measured 940 0.000 c-up,s2,s1,nas1",
  ]
}
