// Sets up the simulated machine on which the tests in this folder run the real main.
import exec
import sim
import server/scenarios { CommandResult, read_file }
import ../helpers { Row, line_json, measures, saved_row }
import ../main as prober

with scenarios

// The options that name the files which `with_survey` writes.
pub const inputs = "--topology net.json --pairs pairs.txt"

// The same, with the results file that `saved_text` reads.
pub const inputs_and_results = "{inputs} --results results"

// Whether a task resumes just when it's due, so that a test can expect exact waiting times.
pub type Wakeups = on_time | a_little_late

pub fn no_programs(name: Str) -> u8 { panic("the test has no program named {name}") }

// Runs `scene` on a machine that has this topology and list of pairs. `programs` is the main
// function of any other program that's started, unless the scene registers a script for it.
pub fn with_survey(
  topology: Str,
  list: Str,
  programs: concurrent fn(Str) -> u8 = no_programs,
  wakeups: Wakeups = :on_time,
  scene: fn(),
) {
  files: List<(Str, [u8])> = [("net.json", topology), ("pairs.txt", list)]
  scenarios.run(prober.main, autostart: false, files: files, other_programs: programs, () => {
    if wakeups is :on_time { sim.set_max_delay(0ms) }
    scene()
  })
}

// The same on the network of `line_json`. A probe takes 3s, unless the scene says otherwise.
pub fn with_line(list: Str, wakeups: Wakeups = :on_time, scene: fn()) {
  with_survey(line_json(), list, wakeups: wakeups, () => {
    Exec.register("probe", measures(3s))
    scene()
  })
}

pub fn refusal(message: Str) -> CommandResult {
  CommandResult { exit_code: 2, stderr: "prober: {message}\n" }
}

pub fn saved_text() -> Text { read_file("results") else panic("there's no results file") }

pub fn saved_rows() -> List<Row> { saved_text().lines().map(line => saved_row(line)) }
