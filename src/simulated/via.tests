// Pairs that go by way of a node.
import io
import tasks
import server/scenarios { CommandResult, run_command, write_file }
import ../helpers { lines_in, network_json }
import ./harness { inputs, refusal, with_survey }

with scenarios

const command = "{inputs} probe"

// Two switches that three spines join. No link leads to s4 or to lab.
pub const fabric = """
  "nodes": ["a1", "a2", "a3", "b1", "b2", "b3", "west", "east", "s1", "s2", "s3", "s4", "lab"],
  "servers": ["a1", "a2", "a3", "b1", "b2", "b3"],
  "links": [
    \{"name": "a1-up", "between": ["a1", "west"]}, \{"name": "a2-up", "between": ["a2", "west"]},
    \{"name": "a3-up", "between": ["a3", "west"]}, \{"name": "b1-up", "between": ["b1", "east"]},
    \{"name": "b2-up", "between": ["b2", "east"]}, \{"name": "b3-up", "between": ["b3", "east"]},
    \{"name": "w1", "between": ["west", "s1"]}, \{"name": "e1", "between": ["east", "s1"]},
    \{"name": "w2", "between": ["west", "s2"]}, \{"name": "e2", "between": ["east", "s2"]},
    \{"name": "w3", "between": ["west", "s3"]}, \{"name": "e3", "between": ["east", "s3"]}
  ]
  """

// Prints the figure that's given for exactly its arguments, or else fails.
fn play_probe(figures: [(Text, Text)]) -> u8 {
  arguments = Env.args().map(argument => argument.text()).join(" ")
  _ = tasks.sleep(3s)
  (_, figure) = figures.first_where(((known, _)) => known == arguments) else {
    io.print_error("no tunnel for {arguments}")
    return 1
  }

  Console.print(figure)
  0
}

pub fn with_figures(topology: Str, list: Str, figures: [(Text, Text)], scene: fn()) {
  with_survey(topology, list, _ => play_probe(figures), scene)
}

test "probes by way of different spines run at once" {
  list = "a1 b1\na2 b2 via s2\nb3\ta3   via\ts3  # the spare spine\n"
  figures: List<(Text, Text)> = [("a1 b1", "941.2"), ("a2 b2 s2", "938"), ("b3 a3 s3", "94.5")]
  with_figures("\{{fabric}}", list, figures, () => {
    expect run_command(command) == CommandResult {
      stdout: """
        SOURCE  DESTINATION  RESULT    MBIT/S  WAITED/S  PATH               DETAIL
        a1      b1           measured   941.2     0.000  a1-up,w1,e1,b1-up
        a2      b2           measured     938     0.000  a2-up,w2,e2,b2-up
        b3      a3           measured    94.5     0.000  b3-up,e3,w3,a3-up

        """,
    }
  })
}

test "costs, ties and static routes apply to each leg" {
  links: List<(Text, Int)> = [
    ("ab", 1),
    ("ax", 1),
    ("xm", 1),
    ("ay", 1),
    ("ym", 5),
    ("mb", 9),
    ("mq", 1),
    ("mp", 1),
    ("pb", 1),
    ("qb", 1),
  ]

  routes: List<(Text, Text, Text)> = [("a", "b", "ab"), ("a", "m", "ay"), ("y", "m", "ym")]
  topology = network_json("abxympq", links, routes, servers: "ab")
  with_figures(topology, "a b via m\na b\n", [("a b m", "100"), ("a b", "1000")], () => {
    expect run_command(command) == CommandResult {
      stdout: """
        SOURCE  DESTINATION  RESULT    MBIT/S  WAITED/S  PATH         DETAIL
        a       b            measured     100     0.000  ay,ym,mq,qb
        a       b            measured    1000     0.000  ab

        """,
    }
  })
}

test "the node may be an end, on the usual way, or named via" {
  topology = """
    \{"nodes": ["a", "b", "c", "d", "e", "f", "g", "via", "h"],
     "servers": ["a", "b", "c", "d", "e", "g"],
     "links": [
      \{"name": "ab", "between": ["a", "b"]}, \{"name": "cd", "between": ["c", "d"]},
      \{"name": "ef", "between": ["e", "f"]}, \{"name": "fg", "between": ["f", "g"]},
      \{"name": "vh", "between": ["via", "h"]}]}
    """
  list = "a b via a\nc d via d\ne g via f\nvia h via via\na a via a\n"
  figures: List<(Text, Text)> = [
    ("a b a", "1"),
    ("c d d", "2"),
    ("e g f", "3"),
    ("via h via", "4"),
    ("a a a", "5"),
  ]

  with_figures(topology, list, figures, () => {
    expect run_command(command) == CommandResult {
      stdout: """
        SOURCE  DESTINATION  RESULT    MBIT/S  WAITED/S  PATH   DETAIL
        a       b            measured       1     0.000  ab
        c       d            measured       2     0.000  cd
        e       g            measured       3     0.000  ef,fg
        via     h            measured       4     0.000  vh
        a       a            measured       5     0.000  -

        """,
    }
  })
}

test "a pair that can't go by way of its node is unreachable, and says why" {
  circle = """
    "routes": [\{"at": "west", "to": "s3", "via": "w2"}, \{"at": "s2", "to": "s3", "via": "w2"}]
    """
  list = """
    a1 b1 via s4
    a1 lab via s2
    a1 lab via s4
    a1 b1 via s3
    a2 b2 via s2
    a1 a2 via s2
    a1 b1 via b2
    """
  with_figures("\{{fabric}, {circle}}", list, [], () => {
    expect run_command(command) == CommandResult {
      exit_code: 1,
      stdout: """
        SOURCE  DESTINATION  RESULT       MBIT/S  WAITED/S  PATH               DETAIL
        a1      b1           unreachable       -     0.000  -                  no route at a1
        a1      lab          unreachable       -     0.000  -                  no route at s2
        a1      lab          unreachable       -     0.000  -                  no route at a1
        a1      b1           unreachable       -     0.000  -                  the routes loop back to west
        a2      b2           failed            -     0.000  a2-up,w2,e2,b2-up  exit code 1: no tunnel for a2 b2 s2
        a1      a2           unreachable       -     0.000  -                  the path would cross w2 twice
        a1      b1           unreachable       -     0.000  -                  b2 is a server, and passes nothing on

        """,
    }

    expect Exec.spawn.calls.size == 1
  })
}

test "a pair may end where it began, unless its node is a server or its legs share a link" {
  list = "a1 a2 via s2\na1 b1 via a2\na1 a1 via b1\na1 a1 via east\n"
  with_figures("\{{fabric}}", list, [("p p s", "940")], () => {
    refused = run_command(command)
    expect refused.exit_code == 1
      and lines_in(refused.stdout) == [
        "a1 a2 unreachable - 0.000 - the path would cross w2 twice",
        "a1 b1 unreachable - 0.000 - a2 is a server, and passes nothing on",
        "a1 a1 unreachable - 0.000 - b1 is a server, and passes nothing on",
        "a1 a1 unreachable - 0.000 - the path would cross e1 twice",
      ]

    write_file("net.json", network_json("pqrs", [("pq", 1), ("rs", 1), ("qs", 1), ("pr", 1)]))
    write_file("pairs.txt", "p p via s\n")
    expect lines_in(run_command(command).stdout) == ["p p measured 940 0.000 pq,qs,rs,pr"]
  })
}

test "an unknown node, or a second via, is refused by its line's number" {
  (list, message) = each(
    ("a1 b1 via s2\na2 b2 via s9\n", "line 2: there's no node named s9"),
    ("# spines\na1 b1 via s2\na2 b2 via s1 via s3\n", "line 3: expected just one node after via"),
  )

  with_figures("\{{fabric}}", list, [], () => {
    expect run_command(command) == refusal("pairs.txt: {message}")
    expect Exec.spawn never called
  })
}
