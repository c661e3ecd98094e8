// Runs the real main with `--results`, and checks what it saves.
import exec { Script }
import sim
import server/scenarios { CommandResult, main_host, read_file, run_command, start_command }
import ./entry
import ./helpers { network_json }
import ./main as prober

with scenarios

const command = "--topology net.json --pairs pairs.txt --results results --timeout 10s probe"

const old_line =
  `{"source":"gone","destination":"a","result":"measured","mbits":7,"waited":0,"path":["up"],`
    + `"detail":"","ended":"2027-01-05T09:30:00Z"}`

// The nodes a to e are in a line, and z has no link. A probe takes 3s, unless a test says
// otherwise.
fn with_line(list: Str, scene: fn()) {
  line = network_json("abcdez", [("ab", 1), ("bc", 1), ("cd", 1), ("de", 1)])
  files: List<(Str, [u8])> = [("net.json", line), ("pairs.txt", list)]
  scenarios.run(prober.main, autostart: false, files: files, () => {
    sim.set_max_delay(0ms)
    Exec.register("probe", measures(3s))
    scene()
  })
}

fn measures(time: Duration) -> Script { Script { steps: [:sleep(time), :stdout("940.5\n")] } }

fn saved_text() -> Text { read_file("results") else panic("there's no results file") }

// Each line of the file, without its time.
fn saved_lines() -> List<Text> {
  saved_text().lines().map(line => {
    found = entry.parse(line)
    figure = if found.mbits is some(some(mbits)) { "{mbits}" } else { "-" }
    cells = "{found.source} {found.destination} {found.result.name} {figure} {found.waited}"
    copy "{cells} [{found.path.join(",")}] {found.detail}".trim()
  })
}

fn refusal(message: Str) -> CommandResult {
  CommandResult { exit_code: 2, stderr: "prober: {message}\n" }
}

test "each probe gets a line as it ends, and an unreachable pair gets none" {
  with_line("a c\nb a\nd e\na z\nc d\ne e", () => {
    Exec.register("probe", measures(1500400us), ["a", "c"])
    Exec.register("probe", measures(1h), ["d", "e"])
    Exec.register("probe", Script { code: 7, steps: [:stderr("no \u{1b}\"answer\"\n")] }, [
      "c", "d",
    ])
    began = Clock.now()
    process = start_command(command)
    scenarios.wait(2s)
    expect saved_lines().size == 2
    expect process.wait_for_exit(1m) == 1
    expect saved_lines() == [
      "c d failed - 0 [cd] exit code 7: no \u{fffd}\"answer\"",
      "a c measured 940.5 0 [ab,bc]",
      "e e measured 940.5 0 []",
      "b a measured 940.5 1.5 [ab]",
      "d e timed_out - 0 [de]",
    ]

    expect entry.parse(saved_text().lines()[3]).ended.moment() == (began + 4500400us).round_down(1s)

    // Saving changes nothing in the report.
    expect run_command(command.replace("--results results ", ""))
      == CommandResult { exit_code: 1, stdout: process.stdout() }
  })
}

test "an interrupted probe gets a line, and one whose turn never came gets none" {
  with_line("a c\nb a", () => {
    process = start_command(command)
    scenarios.wait(1s)
    process.signal(:int)
    expect process.wait_for_exit(3s) == 130
    expect saved_lines() == ["a c failed - 0 [ab,bc] interrupted"]
  })
}

test "a probe that outlives SIGKILL is saved at once, with no remark on that" {
  with_line("a c\nb a", () => {
    Exec.register("probe", measures(1h))
    process = start_command(command)
    scenarios.wait(5s)
    Exec.orphans = [exec.Orphan { pid: 7777, is_running: true }]
    scenarios.wait(6s)
    expect saved_lines() == ["a c timed_out - 0 [ab,bc]"]
    expect process.wait_for_exit(2m) == 1
    expect process.stdout().contains("may still be running")
    expect saved_lines() == ["a c timed_out - 0 [ab,bc]"]
  })
}

test "new lines follow the whole ones, each on a line of its own" {
  with_line("a b\nb a", () => {
    scenarios.write_file("results", old_line + each("", "\n", "\n" + old_line[..70]))
    expect run_command(command).exit_code == 0
    expect saved_text().starts_with("{old_line}\n")
    expect saved_lines()[1..] == ["a b measured 940.5 0 [ab]", "b a measured 940.5 3 [ab]"]
  })
}

test "a pair that's carried over takes no links, and gets no probe and no new line" {
  with_line("a c", () => {
    expect run_command(command).exit_code == 0
    scenarios.write_file("pairs.txt", "a c\nb a\nc b")
    expect run_command(command) == CommandResult {
      stdout: """
        SOURCE  DESTINATION  RESULT    MBIT/S  WAITED/S  PATH   DETAIL
        a       c            measured   940.5     0.000  ab,bc  from an earlier run
        b       a            measured   940.5     0.000  ab
        c       b            measured   940.5     0.000  bc

        """,
    }

    expect Exec.calls.map(words => words[1..].join(" ")) == ["a c", "b a", "c b"]
    expect saved_lines().size == 3
  })
}

test "with no probe to run, the file is still made, or its cut-off line removed" {
  with_line("a z", () => {
    if each(false, true) { scenarios.write_file("results", old_line[..70]) }
    expect run_command(command).exit_code == 1
    expect saved_text() == ""
  })
}

test "a file that can't take results is refused before any probe runs" {
  with_line("a b", () => {
    damaged = "{old_line}\n{old_line.replace(":7,", ":-1,")}\n{old_line[..70]}"
    scenarios.write_file("results", damaged)
    expect run_command(command)
      == refusal(`results: line 2 isn't a saved result: "mbits": isn't a throughput`)
    expect saved_text() == damaged

    network = read_file("net.json")
    result = run_command(command.replace("results results", "results net.json"))
    expect result.exit_code == 2 and result.stderr.contains("net.json: line 1 ")
    expect read_file("net.json") == network

    scenarios.write_file("folder/file", "")
    for path in ["folder", "/dev/null", "missing/results"] {
      refused = run_command(command.replace("results results", "results {path}"))
      expect refused.exit_code == 2 and refused.stdout == "" and refused.stderr.contains(path)
    }

    expect Exec.spawn never called
  })
}

test "whatever else stops it from starting leaves even a cut-off line alone" {
  with_line("a b", () => {
    scenarios.write_file("results", old_line[..70])
    Exec.only_scripts = true
    var arguments: Text = command
    match each(0..4) {
      0 => scenarios.write_file("net.json", "")
      1 => scenarios.write_file("pairs.txt", "a y")
      2 => Exec.adopt_orphans.answer_next(:failed(:unsupported))
      else => arguments = command.replace("probe", "typo")
    }

    expect run_command(arguments).exit_code == 2
    expect saved_text() == old_line[..70]
  })
}

test "a file is refused if its cut-off line can't be removed" {
  with_line("a b", () => {
    scenarios.write_file("results", old_line[..70])
    main_host().edit_disk(disk => disk.failing_changes = [0])
    expect run_command(command).exit_code == 2
    expect saved_text() == old_line[..70] and Exec.spawn never called
  })
}

test "a file is in use by another run until that has ended or been killed" {
  with_line("a b\nb a", () => {
    first = start_command(command)
    scenarios.wait(4s)
    so_far = saved_text()
    expect run_command(command) == refusal("results: in use by another run")
    expect saved_text() == so_far and Exec.calls.size == 2
    if each(false, true) { first.signal(:kill) } else { expect first.wait_for_exit(1m) == 0 }
    expect run_command(command).exit_code == 0
    expect saved_lines().map(line => copy line[..12]) == ["a b measured", "b a measured"]
  })
}

test "of several runs that start together, one gets the file" {
  with_line("a b\nb a", () => {
    runs = List.filled_by(3, _ => start_command(command))
    expect runs.map(run => run.wait_for_exit(1m) else -1).sorted() == [0, 2, 2]
    expect saved_lines() == ["a b measured 940.5 0 [ab]", "b a measured 940.5 3 [ab]"]
  })
}

test "if saving fails, it says so once, saves no more, and finishes" {
  with_line("a b\nb a\na b\nb a", () => {
    process = start_command(command)
    scenarios.wait(4s)
    main_host().edit_disk(disk => disk.free_bytes = each(0, 50))
    scenarios.wait(3s)
    message = `prober: no more results will be saved: "results": the disk is full` + "\n"
    expect process.stderr() == message
    if each(false, true) { main_host().edit_disk(disk => disk.free_bytes = 1_000_000) }
    expect process.wait_for_exit(1m) == 3
    expect process.stderr() == message
    expect process.stdout().count(" measured ") == 4
    expect saved_lines() == ["a b measured 940.5 0 [ab]"]

    // A later run carries on from what was saved.
    main_host().edit_disk(disk => disk.free_bytes = 1_000_000)
    later = run_command(command)
    expect later.exit_code == 0 and later.stdout.count("from an earlier run") == 1
    expect saved_lines().size == 4
  })
}

test "saving has failed if the file is removed during the run" {
  with_line("a b", () => {
    process = start_command(command)
    scenarios.wait(1s)
    scenarios.remove_file("results")
    expect process.wait_for_exit(1m) == 3
  })
}
