// What's added to the results file, which files are refused, and what happens if saving fails.
import exec { Script }
import server/scenarios {
  CommandResult, main_host, read_file, run_command, start_command, write_file,
}
import ../helpers { file_of, line_json, line_of, measures, old_line }
import ../saved_line
import ./harness { inputs_and_results, refusal, saved_rows, saved_text, with_line }

with scenarios

const command = "{inputs_and_results} --timeout 10s probe"

fn saved_lines() -> List<Text> { saved_rows().map(row => row.line()) }

test "each probe gets a line as it ends, and an unreachable pair gets none" {
  with_line("a c\nb a\nd e\na z\nc d\ne e", () => {
    Exec.register("probe", measures(1500400us), ["a", "c"])
    Exec.register("probe", measures(1h), ["d", "e"])
    Exec.register("probe", Script { code: 7, steps: [:stderr("no \u{1b}\"answer\"\n")] }, [
      "c", "d",
    ])
    began = Clock.now()
    process = start_command(command)
    scenarios.wait(2s)
    expect saved_lines().size == 2
    expect process.wait_for_exit(1m) == 1
    expect saved_lines() == [
      "c d failed - 0 cd exit code 7: no \u{fffd}\"answer\"",
      "a c measured 940.5 0 ab,bc",
      "e e measured 940.5 0 -",
      "b a measured 940.5 1.5 ab",
      "d e timed-out - 0 de",
    ]

    expect saved_line.parse(saved_text().lines()[3]).ended.moment()
      == (began + 4500400us).round_down(1s)

    // Saving changes nothing in the report.
    expect run_command(command.replace("--results results ", ""))
      == CommandResult { exit_code: 1, stdout: process.stdout() }
  })
}

test "a new line has its nodes just after its path, and an empty path has one" {
  with_line("c a\nz z", () => {
    expect run_command(command).exit_code == 0
    expect saved_text().contains(`"path":["bc","ab"],"nodes":["c","b","a"],"detail":`)
    expect saved_text().contains(`"path":[],"nodes":["z"],"detail":`)
  })
}

test "an interrupted probe gets a line, and one whose turn never came gets none" {
  with_line("a c\nb a", () => {
    process = start_command(command)
    scenarios.wait(1s)
    process.signal(:int)
    expect process.wait_for_exit(3s) == 130
    expect saved_lines() == ["a c failed - 0 ab,bc interrupted"]
  })
}

test "a probe that outlives SIGKILL is saved at once, with no remark on that" {
  with_line("a c\nb a", () => {
    Exec.register("probe", measures(1h))
    process = start_command(command)
    scenarios.wait(5s)
    Exec.orphans = [exec.Orphan { pid: 7777, is_running: true }]
    scenarios.wait(6s)
    expect saved_lines() == ["a c timed-out - 0 ab,bc"]
    expect process.wait_for_exit(2m) == 1
    expect process.stdout().contains("may still be running")
    expect saved_lines() == ["a c timed-out - 0 ab,bc"]
  })
}

test "new lines follow the whole ones, each on a line of its own" {
  with_line("a b\nb a", () => {
    write_file("results", old_line + each("", "\n", "\n" + old_line[..70]))
    expect run_command(command).exit_code == 0
    expect saved_text().starts_with("{old_line}\n")
    expect saved_lines()[1..] == ["a b measured 940.5 0 ab", "b a measured 940.5 3 ab"]
  })
}

test "with no probe to run, the file is still made, or its cut-off line removed" {
  with_line("a z", () => {
    if each(false, true) { write_file("results", old_line[..70]) }
    expect run_command(command).exit_code == 1
    expect saved_text() == ""
  })
}

test "a file that can't take results is refused before any probe runs" {
  with_line("a b", () => {
    damaged = "{old_line}\n{old_line.replace(":7.5,", ":-1,")}\n{old_line[..70]}"
    write_file("results", damaged)
    expect run_command(command)
      == refusal(`results: line 2 isn't a saved result: "mbits": isn't a throughput`)
    expect saved_text() == damaged

    network = read_file("net.json")
    result = run_command(command.replace("results results", "results net.json"))
    expect result.exit_code == 2 and result.stderr.contains("net.json: line 1 ")
    expect read_file("net.json") == network

    write_file("folder/file", "")
    for path in ["folder", "/dev/null", "missing/results"] {
      refused = run_command(command.replace("results results", "results {path}"))
      expect refused.exit_code == 2 and refused.stdout == "" and refused.stderr.contains(path)
    }

    expect Exec.spawn never called
  })
}

// The run is refused, with this in its message, and leaves the file as it was.
fn expect_refused_at(place: Str, contents: Str) {
  with_line("a b\nc d", () => {
    write_file("results", contents)
    result = run_command(command)
    expect result.exit_code == 2 and result.stdout == "" and result.stderr.contains(place)
    expect saved_text() == contents
  })
}

test "a negative figure, or a file named by mistake, is refused by its line's number" {
  negative = file_of([line_of("a b measured 941.2 1.5 ab"), line_of("c d measured -1 0 cd")])
  (contents, place) = each((negative, "line 2"), (line_json(), "line 1"))
  expect_refused_at(place, contents)
}

test "a line whose nodes aren't a list of text is refused by its number" {
  nodes: Text = each(`"t"`, "null", "7", "\{}", `["c",7,"d"]`, `["c",null]`, `[["c"]]`)
  lines = [line_of("a b measured 11 0 ab", `["a","b"]`), line_of("c d measured 22 0 cd", nodes)]
  expect_refused_at("line 2", file_of(lines))
}

test "whatever else stops it from starting leaves even a cut-off line alone" {
  with_line("a b", () => {
    write_file("results", old_line[..70])
    Exec.only_scripts = true
    var arguments: Text = command
    match each(0..4) {
      0 => write_file("net.json", "")
      1 => write_file("pairs.txt", "a y")
      2 => Exec.adopt_orphans.answer_next(:failed(:unsupported))
      else => arguments = command.replace("probe", "typo")
    }

    expect run_command(arguments).exit_code == 2
    expect saved_text() == old_line[..70]
  })
}

test "a file is refused if its cut-off line can't be removed" {
  with_line("a b", () => {
    write_file("results", old_line[..70])
    main_host().edit_disk(disk => disk.failing_changes = [0])
    expect run_command(command).exit_code == 2
    expect saved_text() == old_line[..70] and Exec.spawn never called
  })
}

test "a file is in use by another run until that has ended or been killed" {
  with_line("a b\nb a", () => {
    first = start_command(command)
    scenarios.wait(4s)
    so_far = saved_text()
    expect run_command(command) == refusal("results: in use by another run")
    expect saved_text() == so_far and Exec.calls.size == 2
    if each(false, true) { first.signal(:kill) } else { expect first.wait_for_exit(1m) == 0 }
    expect run_command(command).exit_code == 0
    expect saved_lines().map(line => copy line[..12]) == ["a b measured", "b a measured"]
  })
}

test "of several runs that start together, one gets the file" {
  with_line("a b\nb a", () => {
    runs = List.filled_by(3, _ => start_command(command))
    expect runs.map(run => run.wait_for_exit(1m) else -1).sorted() == [0, 2, 2]
    expect saved_lines() == ["a b measured 940.5 0 ab", "b a measured 940.5 3 ab"]
  })
}

test "if saving fails, it says so once, saves no more, and finishes" {
  with_line("a b\nb a\na b\nb a", () => {
    process = start_command(command)
    scenarios.wait(4s)
    main_host().edit_disk(disk => disk.free_bytes = each(0, 50))
    scenarios.wait(3s)
    message = `prober: no more results will be saved: "results": the disk is full` + "\n"
    expect process.stderr() == message
    if each(false, true) { main_host().edit_disk(disk => disk.free_bytes = 1_000_000) }
    expect process.wait_for_exit(1m) == 3
    expect process.stderr() == message
    expect process.stdout().count(" measured ") == 4
    expect saved_lines() == ["a b measured 940.5 0 ab"]

    // A later run carries on from what was saved.
    main_host().edit_disk(disk => disk.free_bytes = 1_000_000)
    later = run_command(command)
    expect later.exit_code == 0 and later.stdout.count("from an earlier run") == 1
    expect saved_lines().size == 4
  })
}

test "saving has failed if the file is removed during the run" {
  with_line("a b", () => {
    process = start_command(command)
    scenarios.wait(1s)
    scenarios.remove_file("results")
    expect process.wait_for_exit(1m) == 3
  })
}
