// Which pairs take their figures from the results file, in place of being probed again.
import exec { Script }
import json
import server/scenarios { CommandResult, run_command, start_command, write_file }
import ../helpers { file_of, line_of, prints }
import ./harness { inputs_and_results, saved_rows, saved_text, with_line, with_survey }
import ./via { fabric, with_figures }

with scenarios

const command = "{inputs_and_results} probe"

const two_switches = """
  \{"nodes": ["west", "east", "a", "b", "c", "d", "e", "f", "g", "h", "lab"],
   "servers": ["a", "b", "c", "d", "e", "f", "g", "h", "lab"],
   "links": [
    \{"name": "a-up", "between": ["a", "west"]}, \{"name": "b-up", "between": ["b", "west"]},
    \{"name": "c-up", "between": ["c", "east"]}, \{"name": "d-up", "between": ["d", "east"]},
    \{"name": "e-up", "between": ["e", "west"]}, \{"name": "f-up", "between": ["f", "west"]},
    \{"name": "g-up", "between": ["g", "east"]}, \{"name": "h-up", "between": ["h", "east"]},
    \{"name": "trunk", "between": ["west", "east"]}]}
  """

fn with_pairs(list: Str, scene: fn()) {
  with_survey(two_switches, list, () => {
    Exec.register("probe", prints("500"))
    scene()
  })
}

test "a second run tries just the pair that failed" {
  with_pairs("a b\nc d\ne g\n", () => {
    refused = Script { code: 1, steps: [:stderr("connection refused\n")] }
    Exec.register_once("probe", prints("941.2"))
    Exec.register_once("probe", refused)
    Exec.register_once("probe", Script { steps: [:sleep(2s), :stdout("887.5\n")] })
    first = start_command(command)
    scenarios.wait(1s)
    expect saved_text().contains("941.2")
    expect first.wait_for_exit(5s) == 1
    expect first.stdout() == """
      SOURCE  DESTINATION  RESULT    MBIT/S  WAITED/S  PATH             DETAIL
      a       b            measured   941.2     0.000  a-up,b-up
      c       d            failed         -     0.000  c-up,d-up        exit code 1: connection refused
      e       g            measured   887.5     0.000  e-up,trunk,g-up

      """
    expect run_command(command) == CommandResult {
      stdout: """
        SOURCE  DESTINATION  RESULT    MBIT/S  WAITED/S  PATH             DETAIL
        a       b            measured   941.2     0.000  a-up,b-up        from an earlier run
        c       d            measured     500     0.000  c-up,d-up
        e       g            measured   887.5     0.000  e-up,trunk,g-up  from an earlier run

        """,
    }
  })
}

test "only a measured line with the pair's own direction and present path counts" {
  with_pairs("a c\nb d\ne f\ng h\na lab\nh h\n", () => {
    lines = [
      line_of("a c measured 930.5 12.25 a-up trunk c-up"),
      line_of("b d measured 95 0 b-up old-trunk d-up"),
      line_of("f e measured 910 0 f-up e-up"),
      line_of("g h timed-out null 0 g-up h-up"),
      line_of("a lab measured 99 0 a-up lab-up"),
      line_of("gone a measured 7 0 gone-up a-up"),
      line_of("h h measured 20000 0"),
    ]

    write_file("results", file_of(lines))
    expect run_command(command) == CommandResult {
      exit_code: 1,
      stdout: """
        SOURCE  DESTINATION  RESULT       MBIT/S  WAITED/S  PATH             DETAIL
        a       c            measured      930.5    12.250  a-up,trunk,c-up  from an earlier run
        b       d            measured        500     0.000  b-up,trunk,d-up
        e       f            measured        500     0.000  e-up,f-up
        g       h            measured        500     0.000  g-up,h-up
        a       lab          unreachable       -     0.000  -                no route at a
        h       h            measured      20000     0.000  -                from an earlier run

        """,
    }

    expect saved_text().starts_with(file_of(lines)) and saved_text().lines().size == 10
  })
}

test "a pair that's listed twice takes its last two lines, or its only one" {
  with_pairs("a b\nc d\na b\nc d\n", () => {
    lines: List<Text> = [
      line_of("a b measured 101 1 a-up b-up"),
      line_of("a b measured 102 2 a-up b-up"),
      "",
      `{"ended": "2027-01-05T09:30:00Z", "detail": "", "path": ["c-up", "d-up"], "waited": 4, `
        + `"mbits": 201, "result": "measured", "destination": "d", "source": "c"}`,
      line_of("a b measured 103 3 a-up b-up"),
      line_of("c d failed null 5 c-up d-up").replace(`""`, `"interrupted"`),
    ]

    write_file("results", lines.join("\n"))
    expect run_command(command) == CommandResult {
      stdout: """
        SOURCE  DESTINATION  RESULT    MBIT/S  WAITED/S  PATH       DETAIL
        a       b            measured     102     2.000  a-up,b-up  from an earlier run
        c       d            measured     201     4.000  c-up,d-up  from an earlier run
        a       b            measured     103     3.000  a-up,b-up  from an earlier run
        c       d            measured     500     0.000  c-up,d-up

        """,
    }
  })
}

test "a figure that was cut off is never used, and its pair's new one is" {
  with_pairs("a b\nc d\n", () => {
    cut_off = `{"source":"c","destination":"d","result":"measured","mbits":88`
    write_file("results", file_of([line_of("a b measured 941.2 1.5 a-up b-up")]) + cut_off)
    report = """
      SOURCE  DESTINATION  RESULT    MBIT/S  WAITED/S  PATH       DETAIL
      a       b            measured   941.2     1.500  a-up,b-up  from an earlier run
      c       d            measured     500     0.000  c-up,d-up
      """
    expect run_command(command) == CommandResult { stdout: "{report}\n" }
    Exec.register_once("probe", prints("600"))
    expect run_command(command) == CommandResult { stdout: "{report}  from an earlier run\n" }
  })
}

test "a pair that's carried over takes no links, and gets no probe and no new line" {
  with_line("a c", () => {
    expect run_command(command).exit_code == 0
    write_file("pairs.txt", "a c\nb a\nc b")
    expect run_command(command) == CommandResult {
      stdout: """
        SOURCE  DESTINATION  RESULT    MBIT/S  WAITED/S  PATH   DETAIL
        a       c            measured   940.5     0.000  ab,bc  from an earlier run
        b       a            measured   940.5     0.000  ab
        c       b            measured   940.5     0.000  bc

        """,
    }

    expect Exec.calls.map(words => words[1..].join(" ")) == ["a c", "b a", "c b"]
    expect saved_rows().size == 3
  })
}

test "a saved figure goes by its path, with or without via" {
  list = "a1 b1\na1 b1 via s2\na2 b2 via s1\na2 b2\na3 b3 via s3\n"
  figures: List<(Text, Text)> = [("a1 b1", "901"), ("a3 b3 s3", "703"), ("a3 b3 s2", "702")]
  with_figures("\{{fabric}}", list, figures, () => {
    lines = [
      line_of("a1 b1 measured 902 1.5 a1-up w2 e2 b1-up"),
      line_of("a2 b2 measured 801 0 a2-up w1 e1 b2-up"),
      line_of("a2 b2 measured 811 20 a2-up w1 e1 b2-up"),
      line_of("a3 b3 measured 701 10 a3-up w1 e1 b3-up"),
    ]

    write_file("results", file_of(lines))
    expect run_command(command) == CommandResult {
      stdout: """
        SOURCE  DESTINATION  RESULT    MBIT/S  WAITED/S  PATH               DETAIL
        a1      b1           measured     901     0.000  a1-up,w1,e1,b1-up
        a1      b1           measured     902     1.500  a1-up,w2,e2,b1-up  from an earlier run
        a2      b2           measured     801     0.000  a2-up,w1,e1,b2-up  from an earlier run
        a2      b2           measured     811    20.000  a2-up,w1,e1,b2-up  from an earlier run
        a3      b3           measured     703     0.000  a3-up,w3,e3,b3-up

        """,
    }

    write_file("pairs.txt", "a3 b3 via s3\na3 b3 via s2\na3 b3\na1 b1 via west\n")
    expect run_command(command) == CommandResult {
      stdout: """
        SOURCE  DESTINATION  RESULT    MBIT/S  WAITED/S  PATH               DETAIL
        a3      b3           measured     703     0.000  a3-up,w3,e3,b3-up  from an earlier run
        a3      b3           measured     702     0.000  a3-up,w2,e2,b3-up
        a3      b3           measured     701    10.000  a3-up,w1,e1,b3-up  from an earlier run
        a1      b1           measured     901     0.000  a1-up,w1,e1,b1-up  from an earlier run

        """,
    }

    expect not saved_text().contains("via")
  })
}

// Runs the list with a and b cabled to one switch, and c and d to another. The links keep their
// names whichever those are.
fn run_cabled_to(switches: (Str, Str), list: Str, figure: Int) -> CommandResult {
  (s, t) = switches
  cables = [("x", "a", s), ("y", s, "b"), ("c-up", "c", t), ("d-up", "d", t), ("ef", "e", "f")]
  links = cables.map(((name, a, b)) => "\{\"name\": \"{name}\", \"between\": [\"{a}\", \"{b}\"]}")
  nodes = json.encode("a b c d e f s1 s2 t t1 t2".words().map(name => "{name}"))
  write_file("net.json", "\{\"nodes\": {nodes}, \"links\": [{links.join(", ")}]}")
  write_file("pairs.txt", list)
  Exec.register("probe", prints("{figure}"))
  run_command(command)
}

test "a pair whose links have moved is probed again, and gets its old figure if they move back" {
  with_survey(topology: "", list: "", () => {
    expect run_cabled_to(("s1", "t1"), "a b via s1\nc d\ne f\n", 100) == CommandResult {
      stdout: """
        SOURCE  DESTINATION  RESULT    MBIT/S  WAITED/S  PATH       DETAIL
        a       b            measured     100     0.000  x,y
        c       d            measured     100     0.000  c-up,d-up
        e       f            measured     100     0.000  ef

        """,
    }

    expect run_cabled_to(("s2", "t2"), "a b via s2\nc d\ne f\n", 200) == CommandResult {
      stdout: """
        SOURCE  DESTINATION  RESULT    MBIT/S  WAITED/S  PATH       DETAIL
        a       b            measured     200     0.000  x,y
        c       d            measured     200     0.000  c-up,d-up
        e       f            measured     100     0.000  ef         from an earlier run

        """,
    }

    expect run_cabled_to(("s1", "t2"), "a b via s1\nc d\ne f\n", 300) == CommandResult {
      stdout: """
        SOURCE  DESTINATION  RESULT    MBIT/S  WAITED/S  PATH       DETAIL
        a       b            measured     100     0.000  x,y        from an earlier run
        c       d            measured     200     0.000  c-up,d-up  from an earlier run
        e       f            measured     100     0.000  ef         from an earlier run

        """,
    }
  })
}

test "a line without nodes is matched by its links, and one with other nodes doesn't count" {
  with_survey(topology: "", list: "", () => {
    lines = [
      line_of("a b measured 11 1.5 x y"),
      line_of("a b measured 22 2.5 x y", nodes: `["a","s1","b"]`),
      line_of("a b measured 33 0 x y", nodes: `["a","s2","b"]`),
      line_of("c d measured 44 0 c-up d-up", nodes: `["c","gone","d"]`),
      line_of("s2 s2 measured 55 0", nodes: `["s2"]`),
    ]

    cut_off = `{"source":"e","destination":"f","result":"measured","mbits":66,"waited":0,`
      + `"path":["ef"],"nodes":["e",`
    write_file("results", file_of(lines) + cut_off)
    expect run_cabled_to(("s1", "t"), "a b via s1\na b\nc d\ne f\ns2 s2\n", 400) == CommandResult {
      stdout: """
        SOURCE  DESTINATION  RESULT    MBIT/S  WAITED/S  PATH       DETAIL
        a       b            measured      11     1.500  x,y        from an earlier run
        a       b            measured      22     2.500  x,y        from an earlier run
        c       d            measured     400     0.000  c-up,d-up
        e       f            measured     400     0.000  ef
        s2      s2           measured      55     0.000  -          from an earlier run

        """,
    }
  })
}
