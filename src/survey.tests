// The ticket's cases for `--results`, in which the real main carries on a survey of two switches.
import exec { Script }
import sim
import server/scenarios { CommandResult, read_file, run_command, start_command, write_file }
import ./main as prober

with scenarios

const command = "--topology net.json --pairs pairs.txt --results results.jsonl probe"

const network = """
  \{"nodes": ["west", "east", "a", "b", "c", "d", "e", "f", "g", "h", "lab"],
   "servers": ["a", "b", "c", "d", "e", "f", "g", "h", "lab"],
   "links": [
    \{"name": "a-up", "between": ["a", "west"]}, \{"name": "b-up", "between": ["b", "west"]},
    \{"name": "c-up", "between": ["c", "east"]}, \{"name": "d-up", "between": ["d", "east"]},
    \{"name": "e-up", "between": ["e", "west"]}, \{"name": "f-up", "between": ["f", "west"]},
    \{"name": "g-up", "between": ["g", "east"]}, \{"name": "h-up", "between": ["h", "east"]},
    \{"name": "trunk", "between": ["west", "east"]}]}
  """

fn prints(figure: Str) -> Script { Script { steps: [:stdout("{figure}\n")] } }

fn with_pairs(list: Str, scene: fn()) {
  scenarios.run(
    prober.main,
    autostart: false,
    files: [("net.json", network), ("pairs.txt", list)],
    () => {
      sim.set_max_delay(0ms)
      Exec.register("probe", prints("500"))
      scene()
    },
  )
}

// Makes a line from its source, destination, result, figure, waiting time and links, in that order.
fn line(cells: Str) -> Text {
  words = cells.words().list()
  path = words[5..].map(link => "\"{link}\"").join(",")
  "\{\"source\":\"{words[0]}\",\"destination\":\"{words[1]}\",\"result\":\"{words[2]}\","
    + "\"mbits\":{words[3]},\"waited\":{words[4]},\"path\":[{path}],"
    + `"detail":"","ended":"2027-01-05T09:30:00Z"}`
    + "\n"
}

test "a second run tries just the pair that failed" {
  with_pairs("a b\nc d\ne g\n", () => {
    refused = Script { code: 1, steps: [:stderr("connection refused\n")] }
    Exec.register_once("probe", prints("941.2"))
    Exec.register_once("probe", refused)
    Exec.register_once("probe", Script { steps: [:sleep(2s), :stdout("887.5\n")] })
    first = start_command(command)
    scenarios.wait(1s)
    expect read_file("results.jsonl") is some(so_far) and so_far.contains("941.2")
    expect first.wait_for_exit(5s) == 1
    expect first.stdout() == """
      SOURCE  DESTINATION  RESULT    MBIT/S  WAITED/S  PATH             DETAIL
      a       b            measured   941.2     0.000  a-up,b-up
      c       d            failed         -     0.000  c-up,d-up        exit code 1: connection refused
      e       g            measured   887.5     0.000  e-up,trunk,g-up

      """
    expect run_command(command) == CommandResult {
      stdout: """
        SOURCE  DESTINATION  RESULT    MBIT/S  WAITED/S  PATH             DETAIL
        a       b            measured   941.2     0.000  a-up,b-up        from an earlier run
        c       d            measured     500     0.000  c-up,d-up
        e       g            measured   887.5     0.000  e-up,trunk,g-up  from an earlier run

        """,
    }
  })
}

test "only a measured line with the pair's own direction and present path counts" {
  with_pairs("a c\nb d\ne f\ng h\na lab\nh h\n", () => {
    lines = [
      line("a c measured 930.5 12.25 a-up trunk c-up"),
      line("b d measured 95 0 b-up old-trunk d-up"),
      line("f e measured 910 0 f-up e-up"),
      line("g h timed-out null 0 g-up h-up"),
      line("a lab measured 99 0 a-up lab-up"),
      line("gone a measured 7 0 gone-up a-up"),
      line("h h measured 20000 0"),
    ]

    write_file("results.jsonl", lines.join(""))
    expect run_command(command) == CommandResult {
      exit_code: 1,
      stdout: """
        SOURCE  DESTINATION  RESULT       MBIT/S  WAITED/S  PATH             DETAIL
        a       c            measured      930.5    12.250  a-up,trunk,c-up  from an earlier run
        b       d            measured        500     0.000  b-up,trunk,d-up
        e       f            measured        500     0.000  e-up,f-up
        g       h            measured        500     0.000  g-up,h-up
        a       lab          unreachable       -     0.000  -                no route at a
        h       h            measured      20000     0.000  -                from an earlier run

        """,
    }

    expect read_file("results.jsonl") is some(after)
      and after.starts_with(lines.join(""))
      and after.lines().size == 10
  })
}

test "a pair that's listed twice takes its last two lines, or its only one" {
  with_pairs("a b\nc d\na b\nc d\n", () => {
    lines: List<Text> = [
      line("a b measured 101 1 a-up b-up"),
      line("a b measured 102 2 a-up b-up"),
      "\n",
      `{"ended": "2027-01-05T09:30:00Z", "detail": "", "path": ["c-up", "d-up"], "waited": 4, `,
      `"mbits": 201, "result": "measured", "destination": "d", "source": "c"}` + "\n",
      line("a b measured 103 3 a-up b-up"),
      line("c d failed null 5 c-up d-up").replace(`""`, `"interrupted"`),
    ]

    write_file("results.jsonl", lines.join("").trim_end())
    expect run_command(command) == CommandResult {
      stdout: """
        SOURCE  DESTINATION  RESULT    MBIT/S  WAITED/S  PATH       DETAIL
        a       b            measured     102     2.000  a-up,b-up  from an earlier run
        c       d            measured     201     4.000  c-up,d-up  from an earlier run
        a       b            measured     103     3.000  a-up,b-up  from an earlier run
        c       d            measured     500     0.000  c-up,d-up

        """,
    }
  })
}

test "a figure that was cut off is never used, and its pair's new one is" {
  with_pairs("a b\nc d\n", () => {
    cut_off = `{"source":"c","destination":"d","result":"measured","mbits":88`
    write_file("results.jsonl", line("a b measured 941.2 1.5 a-up b-up") + cut_off)
    report = """
      SOURCE  DESTINATION  RESULT    MBIT/S  WAITED/S  PATH       DETAIL
      a       b            measured   941.2     1.500  a-up,b-up  from an earlier run
      c       d            measured     500     0.000  c-up,d-up
      """
    expect run_command(command) == CommandResult { stdout: "{report}\n" }
    Exec.register_once("probe", prints("600"))
    expect run_command(command) == CommandResult { stdout: "{report}  from an earlier run\n" }
  })
}

test "a negative figure, or a file named by mistake, is refused by its line's number" {
  with_pairs("a b\nc d\n", () => {
    negative = line("a b measured 941.2 1.5 a-up b-up") + line("c d measured -1 0 c-up d-up")
    (contents, place) = each((negative, "line 2"), (network.replace("\n", ""), "line 1"))
    write_file("results.jsonl", contents)
    result = run_command(command)
    expect result.exit_code == 2 and result.stdout == "" and result.stderr.contains(place)
    expect read_file("results.jsonl") == contents
  })
}
