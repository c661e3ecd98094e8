// These tests run the real main on a simulated machine.
import exec { Script }
import sim
import server/scenarios { CommandResult, run_command, start_command, write_file }
import ./helpers { network_json }

const files = "--topology net.json --pairs pairs.txt"

// The nodes a to e are in a line, and z has no link.
fn with_line(list: Str, scene: fn()) {
  line = network_json("abcdez", [("ab", 1), ("bc", 1), ("cd", 1), ("de", 1)])
  scenarios.run(main, autostart: false, files: [("net.json", line), ("pairs.txt", list)], () => {
    scene()
  })
}

fn measures(time: Duration) -> Script { Script { steps: [:sleep(time), :stdout("940.5\n")] } }

fn refusal(message: Str) -> CommandResult {
  CommandResult { exit_code: 2, stderr: "prober: {message}\n" }
}

test "the report has each kind of result, in the list's order" with scenarios {
  with_line("a c\nb a\nd e\na z\nc d\ne e", () => {
    sim.set_max_delay(0ms)
    Exec.register("probe", measures(3s))
    Exec.register("probe", measures(1h), ["d", "e"])
    Exec.register("probe", Script { code: 7, steps: [:stderr("no \u{1b}answer\n")] }, ["c", "d"])
    expect run_command("{files} --timeout 10s probe") == CommandResult {
      exit_code: 1,
      stdout: """
        SOURCE  DESTINATION  RESULT       MBIT/S  WAITED/S  PATH   DETAIL
        a       c            measured      940.5     0.000  ab,bc
        b       a            measured      940.5     3.000  ab
        d       e            timed-out         -     0.000  de
        a       z            unreachable       -     0.000  -      no route at a
        c       d            failed            -     0.000  cd     exit code 7: no \u{fffd}answer
        e       e            measured      940.5     0.000  -

        """,
    }
  })
}

test "the probe's own arguments come before the pair" with scenarios {
  with_line("a c", () => {
    Exec.register("probe", measures(3s))
    expect run_command("{files} probe --timeout 5").exit_code == 0
    expect Exec.calls.last() == ["probe", "--timeout", "5", "a", "c"]
  })
}

test "an empty list gives an empty report" with scenarios {
  with_line("", () => {
    Exec.register("probe", measures(3s))
    expect run_command("{files} probe")
      == CommandResult { stdout: "SOURCE  DESTINATION  RESULT  MBIT/S  WAITED/S  PATH  DETAIL\n" }
  })
}

test "bad input is refused before any probe runs" with scenarios {
  with_line("a b", () => {
    Exec.register("probe", measures(3s))
    Exec.only_scripts = true
    expect run_command("{files} typo") == refusal("can't run typo: no such file or folder")
    expect run_command("{files} --timeout 0s probe").exit_code == 2
    expect run_command("--topology x --pairs pairs.txt probe")
      == refusal(`"x": no such file or folder`)
    write_file("pairs.txt", "a b\na y")
    expect run_command("{files} probe") == refusal("pairs.txt: line 2: there's no node named y")
    write_file("net.json", `{"nodes": ["a", "a"], "links": []}`)
    expect run_command("{files} probe") == refusal("net.json: two nodes are named a")
    expect not Exec.calls.any(words => words[0] == "probe")
  })
}

test "a report that nobody reads is an error" with scenarios {
  with_line("a b", () => {
    Exec.register("probe", measures(3s))
    process = start_command("{files} probe")
    process.close_output()
    expect process.wait_for_exit(1m) == 3
  })
}
