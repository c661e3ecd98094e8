// Kills the real main and breaks its disk while it saves, and then runs it again.
import io
import tasks
import server/scenarios { CommandResult, read_file, run_command, start_command, write_file }
import ../helpers { Row, network_json, old_line, rows_in, saved_row }
import ./harness { Wakeups, inputs_and_results, saved_text, with_survey }

const command = "{inputs_and_results} probe"

// These take turns on two links, so two run at a time. One is listed twice.
const list: List<Text> = ["a b", "c d", "b a", "d c", "a b"]

port Diary {
  // Notes that a probe is about to exit, and returns a figure that no other has had.
  note_finish(pair: Str) -> Text
}

// Each is a source, a destination and a figure.
shared type Finishes { all: List<Text> = [] }

Finishes is Diary {
  fn note_finish(edit self, pair: Str) -> Text {
    figure = "{100 + @all.size}.1"
    @all.push("{pair} {figure}")
    figure
  }
}

with scenarios, Diary = Finishes {}

fn play_probe() -> u8 {
  [from, to] = Env.args() else panic("a probe gets a source and a destination")
  _ = tasks.sleep(if from == "c" { 3s } else { 2s })
  Console.print(Diary.note_finish("{from} {to}"))
  0
}

// A probe whose figure is the number of lines that were saved before it started.
fn count_lines() -> u8 {
  contents = io.read_text("results") catch _ { return 1 }
  Console.print("{contents.count("\n")}")
  0
}

fn with_probes(wakeups: Wakeups = :a_little_late, scene: fn()) {
  with_survey(
    network_json("abcd", [("ab", 1), ("cd", 1)]),
    list.join("\n"),
    program => if program == "probe" { play_probe() } else { count_lines() },
    wakeups,
    scene,
  )
}

// The source, destination and figure in each measured row.
fn figures_in(rows: [Row]) -> List<Text> {
  measured = rows.filter(row => row.result == "measured")
  measured.map(row => "{row.source} {row.destination} {row.mbits}")
}

// There's no file until a run has made one.
fn saved_so_far() -> Text { read_file("results") else "" }

// Those in the file's lines that have their last brace.
fn saved_figures() -> List<Text> {
  figures_in(
    saved_so_far().lines().filter(line => line.ends_with("}")).map(line => saved_row(line))
  )
}

fn reported_figures(result: CommandResult) -> List<Text> { figures_in(rows_in(result.stdout)) }

// The next run reports each saved figure once, and probes just the other pairs. Returns the
// figures that it should have left in the file.
fn expect_to_carry_on() -> List<Text> {
  (figures, finished) = (saved_figures(), Diary.all.size)
  result = run_command(command)
  expect result.exit_code == 0
  carried_over = rows_in(result.stdout).filter(row => row.detail == "from an earlier run")
  expect carried_over.size == figures.size and figures_in(carried_over).sorted() == figures.sorted()
  expect Diary.all.size - finished == list.size - figures.size
  all_figures = figures + Diary.all[finished..]
  expect reported_figures(result).sorted() == all_figures.sorted()
  all_figures
}

type Tenths = Int where 0 <= it <= 70
type Kills = List<Tenths> where it.size <= 4

test "however often it's killed, only the probes that were running are lost" (kills: Kills) {
  with_probes(:on_time, () => {
    for tenths in kills {
      before = saved_so_far()
      process = start_command(command)
      scenarios.wait(100ms * tenths + 50ms)
      process.signal(:kill)
      _ = process.wait_for_exit(1ms)
      expect saved_figures() == Diary.all and saved_text().starts_with(before)
    }

    expect expect_to_carry_on() == saved_figures()
  })
}

test "a probe's line is in the file before the next probe on its link starts" {
  with_probes(() => {
    write_file("pairs.txt", "a b\nb a\na b\nb a")
    result = simulate(only: [], () => run_command(command.replace("probe", "count_lines")))
    expect reported_figures(result) == ["a b 0", "b a 1", "a b 2", "b a 3"]
  })
}

test "whatever fails, whole lines stay as they are, and the next run finishes the job" {
  with_probes(() => {
    start = old_line + each("", "\n" + old_line[..70])
    write_file("results", start)
    result = simulate(except: [:power_loss], () => run_command(command))
    expect saved_text().starts_with(old_line)
    if result.exit_code == 2 { expect saved_text() == start and Exec.spawn never called }
    complaints = result.stderr.count("no more results will be saved")
    expect complaints <= 1
    if complaints == 1 { expect result.exit_code is 3 | 137 | 143 }
    if result.exit_code is 0 | 1 {
      expect reported_figures(result).sorted() == saved_figures().sorted()
    }

    expect saved_figures()[1..].all(figure => Diary.all.has(figure))
    expect expect_to_carry_on() == saved_figures()
  })
}

test "a power cut loses at most the latest lines, and one that it damages is never used" {
  with_probes(() => {
    write_file("results", "{old_line}\n")
    _ = simulate(only: [:crash, :power_loss], () => run_command(command))
    expect saved_text().starts_with("{old_line}\n")

    // The disk may have kept only pieces of those lines, with zeros for the rest.
    found = saved_text()
    if found.lines().find_where(line => line.has(0)) is some(index) {
      refused = run_command(command)
      expect refused.exit_code == 2 and refused.stderr.contains("line {index + 1} ")
      expect saved_text() == found
      return
    }

    expect Diary.all.starts_with(saved_figures()[1..])

    // The simulation may cut the power after that run too.
    expect expect_to_carry_on().starts_with(saved_figures())
  })
}
