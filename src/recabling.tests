// The ticket's cases for saved nodes, in which links are moved between runs and keep their names.
import exec { Script }
import json
import sim
import server/scenarios { CommandResult, read_file, run_command, write_file }
import ./main as prober

with scenarios

const command = "--topology net.json --pairs pairs.txt --results results.jsonl probe"

fn with_scene(scene: fn()) {
  scenarios.run(prober.main, autostart: false, () => {
    sim.set_max_delay(0ms)
    scene()
  })
}

// Runs the list with a and b cabled to one switch, and c and d to another.
fn survey(switches: (Str, Str), list: Str, figure: Int) -> CommandResult {
  (s, t) = switches
  cables = [("x", "a", s), ("y", s, "b"), ("c-up", "c", t), ("d-up", "d", t), ("ef", "e", "f")]
  links = cables.map(((name, a, b)) => "\{\"name\": \"{name}\", \"between\": [\"{a}\", \"{b}\"]}")
  nodes = json.encode("a b c d e f s1 s2 t t1 t2".words().map(name => "{name}"))
  write_file("net.json", "\{\"nodes\": {nodes}, \"links\": [{links.join(", ")}]}")
  write_file("pairs.txt", list)
  Exec.register("probe", Script { steps: [:stdout("{figure}\n")] })
  run_command(command)
}

// Makes a measured line. `fields` comes between its waiting time and its detail.
fn line(source: Str, destination: Str, figure: Int, waited: F64, fields: Str) -> Text {
  "\{\"source\":\"{source}\",\"destination\":\"{destination}\",\"result\":\"measured\","
    + "\"mbits\":{figure},\"waited\":{waited},{fields},"
    + `"detail":"","ended":"2027-01-05T09:30:00Z"}`
    + "\n"
}

test "a pair whose links have moved is probed again, and gets its old figure if they move back" {
  with_scene(() => {
    expect survey(("s1", "t1"), "a b via s1\nc d\ne f\n", 100) == CommandResult {
      stdout: """
        SOURCE  DESTINATION  RESULT    MBIT/S  WAITED/S  PATH       DETAIL
        a       b            measured     100     0.000  x,y
        c       d            measured     100     0.000  c-up,d-up
        e       f            measured     100     0.000  ef

        """,
    }

    expect survey(("s2", "t2"), "a b via s2\nc d\ne f\n", 200) == CommandResult {
      stdout: """
        SOURCE  DESTINATION  RESULT    MBIT/S  WAITED/S  PATH       DETAIL
        a       b            measured     200     0.000  x,y
        c       d            measured     200     0.000  c-up,d-up
        e       f            measured     100     0.000  ef         from an earlier run

        """,
    }

    expect survey(("s1", "t2"), "a b via s1\nc d\ne f\n", 300) == CommandResult {
      stdout: """
        SOURCE  DESTINATION  RESULT    MBIT/S  WAITED/S  PATH       DETAIL
        a       b            measured     100     0.000  x,y        from an earlier run
        c       d            measured     200     0.000  c-up,d-up  from an earlier run
        e       f            measured     100     0.000  ef         from an earlier run

        """,
    }
  })
}

test "a new line has its nodes just after its path, and an empty path has one" {
  with_scene(() => {
    expect survey(("s1", "t"), "b a\ns2 s2\n", 100).exit_code == 0
    saved = read_file("results.jsonl") else panic("there's no results file")
    expect saved.contains(`"path":["y","x"],"nodes":["b","s1","a"],"detail":`)
    expect saved.contains(`"path":[],"nodes":["s2"],"detail":`)
  })
}

test "a line without nodes is matched by its links, and one with other nodes doesn't count" {
  with_scene(() => {
    lines = [
      line("a", "b", 11, 1.5, `"path":["x","y"]`),
      line("a", "b", 22, 2.5, `"path":["x","y"],"nodes":["a","s1","b"]`),
      line("a", "b", 33, 0.0, `"path":["x","y"],"nodes":["a","s2","b"]`),
      line("c", "d", 44, 0.0, `"path":["c-up","d-up"],"nodes":["c","gone","d"]`),
      line("s2", "s2", 55, 0.0, `"path":[],"nodes":["s2"]`),
    ]

    cut_off = `{"source":"e","destination":"f","result":"measured","mbits":66,"waited":0,`
      + `"path":["ef"],"nodes":["e",`
    write_file("results.jsonl", lines.join("") + cut_off)
    expect survey(("s1", "t"), "a b via s1\na b\nc d\ne f\ns2 s2\n", 400) == CommandResult {
      stdout: """
        SOURCE  DESTINATION  RESULT    MBIT/S  WAITED/S  PATH       DETAIL
        a       b            measured      11     1.500  x,y        from an earlier run
        a       b            measured      22     2.500  x,y        from an earlier run
        c       d            measured     400     0.000  c-up,d-up
        e       f            measured     400     0.000  ef
        s2      s2           measured      55     0.000  -          from an earlier run

        """,
    }
  })
}

test "a line whose nodes aren't a list of text is refused by its number" {
  with_scene(() => {
    nodes: Text = each(`"t"`, "null", "7", "\{}", `["c",7,"d"]`, `["c",null]`, `[["c"]]`)
    contents = line("a", "b", 11, 0.0, `"path":["x","y"],"nodes":["a","s1","b"]`)
      + line("c", "d", 22, 0.0, `"path":["c-up","d-up"],"nodes":` + nodes)
    write_file("results.jsonl", contents)
    result = survey(("s1", "t"), "a b\n", 1)
    expect result.exit_code == 2 and result.stdout == "" and result.stderr.contains("line 2")
    expect read_file("results.jsonl") == contents
  })
}
