// Runs the real main on networks with a server that has several links.
import sim
import tasks
import server/scenarios { CommandResult, run_command }
import ./main as prober

// `nas` is cabled to two leaves, and the way through it ties with the one through the spine.
const fabric = """
  "nodes": ["a", "b", "c", "d", "nas", "leaf1", "leaf2", "leaf3", "spine"],
  "links": [
    \{"name": "a-up", "between": ["a", "leaf1"]},
    \{"name": "b-up", "between": ["b", "leaf1"]},
    \{"name": "c-up", "between": ["c", "leaf2"]},
    \{"name": "d-up", "between": ["d", "leaf3"]},
    \{"name": "nas1", "between": ["nas", "leaf1"]},
    \{"name": "nas2", "between": ["nas", "leaf2"]},
    \{"name": "s1", "between": ["leaf1", "spine"]},
    \{"name": "s2", "between": ["leaf2", "spine"]},
    \{"name": "s3", "between": ["leaf3", "spine"]}
  ]
  """

const fabric_servers = `"servers": ["a", "b", "c", "d", "nas"]`

fn play_probe() -> u8 {
  _ = tasks.sleep(3s)
  Console.print("940")
  0
}

// Probes the pairs in `list`, on the topology that has these fields.
fn probe(fields: [Str], list: Str) -> CommandResult {
  json = "\{{fields.join(", ")}}"
  var result = CommandResult {}
  scenarios.run(
    prober.main,
    autostart: false,
    files: [("net.json", json), ("pairs.txt", list)],
    other_programs: _ => play_probe(),
    () => {
      sim.set_max_delay(0ms)
      result = run_command("--topology net.json --pairs pairs.txt probe")
    },
  )

  result
}

test "a probe goes around a server, and one that shares its real path waits" with scenarios {
  expect probe([fabric, fabric_servers], "a c\nb d") == CommandResult {
    stdout: """
      SOURCE  DESTINATION  RESULT    MBIT/S  WAITED/S  PATH             DETAIL
      a       c            measured     940     0.000  a-up,s1,s2,c-up
      b       d            measured     940     3.000  b-up,s1,s3,d-up

      """,
  }
}

test "with no list of servers, or an empty one, every node forwards" with scenarios {
  fields: List<Str> = if each(false, true) { [fabric, `"servers": []`] } else { [fabric] }
  expect probe(fields, "a c\nb d") == CommandResult {
    stdout: """
      SOURCE  DESTINATION  RESULT    MBIT/S  WAITED/S  PATH                 DETAIL
      a       c            measured     940     0.000  a-up,nas1,nas2,c-up
      b       d            measured     940     0.000  b-up,s1,s3,d-up

      """,
  }
}
