// The command line, the report, and input that's refused.
import exec { Script }
import server/scenarios { CommandResult, run_command, start_command, write_file }
import ../helpers { measures, network_json, prints }
import ./harness { inputs, refusal, with_line, with_survey }

with scenarios

test "the report has each kind of result, in the list's order" {
  with_line("a c\nb a\nd e\na z\nc d\ne e", () => {
    Exec.register("probe", measures(1h), ["d", "e"])
    Exec.register("probe", Script { code: 7, steps: [:stderr("no \u{1b}answer\n")] }, ["c", "d"])
    expect run_command("{inputs} --timeout 10s probe") == CommandResult {
      exit_code: 1,
      stdout: """
        SOURCE  DESTINATION  RESULT       MBIT/S  WAITED/S  PATH   DETAIL
        a       c            measured      940.5     0.000  ab,bc
        b       a            measured      940.5     3.000  ab
        d       e            timed-out         -     0.000  de
        a       z            unreachable       -     0.000  -      no route at a
        c       d            failed            -     0.000  cd     exit code 7: no \u{fffd}answer
        e       e            measured      940.5     0.000  -

        """,
    }
  })
}

test "the figure is the last line of a probe's output, however the list's lines end" {
  links = ["ab", "cd", "ef", "gh", "ij", "kl", "mn"].map(name => ("{name}", 1))
  list = "# source destination\ra b\r\nc d  # idle\re f\n\ng h\ni j\r\nk l\nm n"
  with_survey(network_json("abcdefghijklmn", links), list, () => {
    counting = List.filled_by(5000, i => "{i + 1}\n").join("")
    Exec.register("probe", prints("connecting\n 9.405e2 \r\n"), ["a", "b"])
    Exec.register("probe", prints("0"), ["c", "d"])
    Exec.register("probe", Script { steps: [:stdout("{counting}12")] }, ["e", "f"])
    Exec.register("probe", prints("940 Mbit/s"), ["g", "h"])
    Exec.register("probe", prints("-0"), ["i", "j"])
    Exec.register("probe", prints("940\ndone"), ["k", "l"])
    Exec.register("probe", Script { steps: [:stderr("940\n")] }, ["m", "n"])
    expect run_command("{inputs} probe") == CommandResult {
      exit_code: 1,
      stdout: """
        SOURCE  DESTINATION  RESULT    MBIT/S  WAITED/S  PATH  DETAIL
        a       b            measured   940.5     0.000  ab
        c       d            measured       0     0.000  cd
        e       f            measured      12     0.000  ef
        g       h            failed         -     0.000  gh    its last line isn't a throughput
        i       j            failed         -     0.000  ij    its last line isn't a throughput
        k       l            failed         -     0.000  kl    its last line isn't a throughput
        m       n            failed         -     0.000  mn    its last line isn't a throughput

        """,
    }
  })
}

test "the probe's own arguments come before the pair" {
  with_line("a c", wakeups: :a_little_late, () => {
    expect run_command("{inputs} probe --timeout 5").exit_code == 0
    expect Exec.calls.last() == ["probe", "--timeout", "5", "a", "c"]
  })
}

test "a pair's via node comes after it, and isn't in the report" {
  with_line("a c via b", wakeups: :a_little_late, () => {
    expect run_command("{inputs} probe --timeout 5") == CommandResult {
      stdout: """
        SOURCE  DESTINATION  RESULT    MBIT/S  WAITED/S  PATH   DETAIL
        a       c            measured   940.5     0.000  ab,bc

        """,
    }

    expect Exec.calls.last() == ["probe", "--timeout", "5", "a", "c", "b"]
  })
}

test "an empty list gives an empty report" {
  with_line(each("", "# nothing yet\n"), wakeups: :a_little_late, () => {
    expect run_command("{inputs} probe")
      == CommandResult { stdout: "SOURCE  DESTINATION  RESULT  MBIT/S  WAITED/S  PATH  DETAIL\n" }
  })
}

test "bad input is refused before any probe runs" {
  with_line("a b", wakeups: :a_little_late, () => {
    Exec.only_scripts = true
    expect run_command("{inputs} typo") == refusal("can't run typo: no such file or folder")
    expect run_command("{inputs} --timeout 0s probe").exit_code == 2
    expect run_command("--lookout").exit_code == 2
    expect run_command("--topology x --pairs pairs.txt probe")
      == refusal(`"x": no such file or folder`)
    write_file("pairs.txt", "a b\na y")
    expect run_command("{inputs} probe") == refusal("pairs.txt: line 2: there's no node named y")
    write_file("net.json", `{"nodes": ["a", "a"], "links": []}`)
    expect run_command("{inputs} probe") == refusal("net.json: two nodes are named a")
    write_file("net.json", `{"nodes": ["a"], "servers": ["a", "ghost"], "links": []}`)
    expect run_command("{inputs} probe") == refusal("net.json: there's no node named ghost")
    write_file("net.json", `{"nodes": ["a", "nas"], "servers": ["nas", "a", "nas"], "links": []}`)
    expect run_command("{inputs} probe") == refusal("net.json: the server nas is listed twice")
    write_file("net.json", network_json("abcd", [("ab", 1), ("cd", 1)], [("a", "b", "cd")]))
    expect run_command("{inputs} probe")
      == refusal("net.json: a route at a uses the link cd, which doesn't end there")
    expect not Exec.calls.any(words => words[0] == "probe")
  })
}

test "a report that nobody reads is an error" {
  with_line("a b", wakeups: :a_little_late, () => {
    process = start_command("{inputs} probe")
    process.close_output()
    expect process.wait_for_exit(1m) == 3
  })
}
