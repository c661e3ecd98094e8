// Kills the real main and breaks its disk while it saves, and then runs it again.
import io
import sim
import tasks
import server/scenarios { CommandResult, read_file, run_command, start_command, write_file }
import ./entry
import ./helpers { network_json }
import ./main as prober

const command = "--topology net.json --pairs pairs.txt --results results probe"

// These take turns on two links, so two run at a time. One is listed twice.
const list: List<Text> = ["a b", "c d", "b a", "d c", "a b"]

const old_line =
  `{"source":"d","destination":"c","result":"measured","mbits":7.5,"waited":0,"path":["cd"],`
    + `"detail":"","ended":"2027-01-05T09:30:00Z"}`

port Diary {
  // Notes that a probe is about to exit, and returns a figure that no other has had.
  note_finish(pair: Str) -> Text
}

// Each is a source, a destination and a figure.
shared type Finishes { all: List<Text> = [] }

Finishes is Diary {
  fn note_finish(edit self, pair: Str) -> Text {
    figure = "{100 + @all.size}.1"
    @all.push("{pair} {figure}")
    figure
  }
}

with scenarios, Diary = Finishes {}

fn play_probe() -> u8 {
  [from, to] = Env.args() else panic("a probe gets a source and a destination")
  _ = tasks.sleep(if from == "c" { 3s } else { 2s })
  Console.print(Diary.note_finish("{from} {to}"))
  0
}

// A probe whose figure is the number of lines that were saved before it started.
fn count_lines() -> u8 {
  contents = io.read_text("results") catch _ { return 1 }
  Console.print("{contents.count("\n")}")
  0
}

fn with_probes(scene: fn()) {
  network = network_json("abcd", [("ab", 1), ("cd", 1)])
  pairs = list.join("\n")
  scenarios.run(
    prober.main,
    autostart: false,
    files: [("net.json", network), ("pairs.txt", pairs)],
    other_programs: program => if program == "probe" { play_probe() } else { count_lines() },
    scene,
  )
}

fn saved_text() -> Text { read_file("results") else "" }

// The source, destination and figure in each of the file's measured lines that has its last brace.
fn saved_figures() -> List<Text> {
  saved_text().lines().filter(line => line.ends_with("}")).filter_map(line => {
    found = entry.parse(line)
    some(some(figure)) = found.mbits else return none
    "{found.source} {found.destination} {figure}"
  })
}

// The same of each row that has this text in it.
fn reported_figures(result: CommandResult, having: Str) -> List<Text> {
  result.stdout.lines().filter(row => row.contains(having)).map(row => {
    cells = row.words().list()
    "{cells[0]} {cells[1]} {cells[3]}"
  })
}

// The next run reports each saved figure once, and probes just the other pairs. Returns the
// figures that it should have left in the file.
fn expect_to_carry_on() -> List<Text> {
  (figures, finished) = (saved_figures(), Diary.all.size)
  result = run_command(command)
  expect result.exit_code == 0
  expect reported_figures(result, "from an earlier run").sorted() == figures.sorted()
  expect Diary.all.size - finished == list.size - figures.size
  all_figures = figures + Diary.all[finished..]
  expect reported_figures(result, "measured").sorted() == all_figures.sorted()
  all_figures
}

type Tenths = Int where 0 <= it <= 70
type Kills = List<Tenths> where it.size <= 4

test "however often it's killed, only the probes that were running are lost" (kills: Kills) {
  with_probes(() => {
    sim.set_max_delay(0ms)
    for tenths in kills {
      before = saved_text()
      process = start_command(command)
      scenarios.wait(100ms * tenths + 50ms)
      process.signal(:kill)
      _ = process.wait_for_exit(1ms)
      expect saved_figures() == Diary.all and saved_text().starts_with(before)
    }

    expect expect_to_carry_on() == saved_figures()
  })
}

test "a probe's line is in the file before the next probe on its link starts" {
  with_probes(() => {
    write_file("pairs.txt", "a b\nb a\na b\nb a")
    result = simulate(only: [], () => run_command(command.replace("probe", "count_lines")))
    expect reported_figures(result, "measured") == ["a b 0", "b a 1", "a b 2", "b a 3"]
  })
}

test "whatever fails, whole lines stay as they are, and the next run finishes the job" {
  with_probes(() => {
    start = old_line + each("", "\n" + old_line[..70])
    write_file("results", start)
    result = simulate(except: [:power_loss], () => run_command(command))
    expect saved_text().starts_with(old_line)
    if result.exit_code == 2 { expect saved_text() == start and Exec.spawn never called }
    complaints = result.stderr.count("no more results will be saved")
    expect complaints <= 1
    if complaints == 1 { expect result.exit_code is 3 | 137 | 143 }
    if result.exit_code is 0 | 1 {
      expect reported_figures(result, "measured").sorted() == saved_figures().sorted()
    }

    expect saved_figures()[1..].all(figure => Diary.all.has(figure))
    expect expect_to_carry_on() == saved_figures()
  })
}

test "a power cut loses at most the latest lines, and one that it damages is never used" {
  with_probes(() => {
    write_file("results", "{old_line}\n")
    _ = simulate(only: [:crash, :power_loss], () => run_command(command))
    expect saved_text().starts_with("{old_line}\n")

    // The disk may have kept only pieces of those lines, with zeros for the rest.
    found = saved_text()
    if found.lines().find_where(line => line.has(0)) is some(index) {
      refused = run_command(command)
      expect refused.exit_code == 2 and refused.stderr.contains("line {index + 1} ")
      expect saved_text() == found
      return
    }

    expect Diary.all.starts_with(saved_figures()[1..])

    // The simulation may cut the power after that run too.
    expect expect_to_carry_on().starts_with(saved_figures())
  })
}
