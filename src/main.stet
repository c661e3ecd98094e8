// The command line: reads the engineer's files, runs the probes and prints the report.
import cli
import exec
import io
import tasks
import ./carry_on
import ./interrupts
import ./lookout { Lookout }
import ./lookout_main
import ./pairs
import ./report
import ./results_file { InUse, ResultsFile }
import ./routing { Pair, Route }
import ./runner { Endings, Finding, ProbeProgram }
import ./saved
import ./saved_line { Entry }
import ./stopping { Stopping }
import ./survivors { Survivors }
import ./topology { Topology }

// Measures throughput between pairs of servers, and never runs two probes on one link at once.
// Each probe is PROGRAM [ARGUMENT...] SOURCE DESTINATION, followed by any via NODE.
// It prints Mbit/s as its last line.
data Options {
  topology: cli.File,      // the network's nodes, links and routes, as JSON
  pairs: cli.File,         // SOURCE DESTINATION [via NODE] on each line
  results: cli.File?,      // save each result here, and skip the pairs that it has measured
  timeout: Timeout = 60s,  // how long each probe may run
  grace: Grace = 2s,       // how long a process gets to exit before it's killed
  program: cli.Setting,
  arguments: cli.Rest,
}

type Timeout = Duration where it > 0s, "has to be above zero"
type Grace = Duration where it >= 0s, "can't be negative"

Options is cli.Cli {
  topology as "--topology FILE",
  pairs as "--pairs FILE",
  results as "--results FILE",
  program as "PROGRAM",
  arguments as "ARGUMENT"
}

const exit_not_all_measured = 1
const exit_cant_start = 2
const exit_output_lost = 3

// After a signal and the probes' grace period, how long there is to finish the report.
const time_to_report = 60s

type BadInput { message: LogLine }

fn read_topology(file: cli.File) -> Topology {
  contents = io.read(file.path()) catch e { fail BadInput { message: "{e}" } }
  topology.parse(contents) catch e { fail BadInput { message: "{file}: {e}" } }
}

fn read_pairs(file: cli.File, network: Topology) -> List<Pair> {
  text = io.read_text(file.path()) catch e { fail BadInput { message: "{e}" } }
  pairs.parse(text, network) catch e { fail BadInput { message: "{file}: {e}" } }
}

// A mistyped program is refused once, instead of failing for every pair.
fn find_program(options: Options) -> ProbeProgram {
  command = exec.any_program(options.program.setting(), options.arguments.texts())
  exec.check_exists(command) catch cause {
    fail BadInput { message: "can't run {options.program.text()}: {cause}" }
  }

  ProbeProgram { command, timeout: options.timeout, grace: options.grace }
}

fn watch_processes() -> Survivors {
  Survivors.watch() catch e {
    fail BadInput { message: "can't keep track of processes here: {e.cause}" }
  }
}

fn open_results(named: cli.File?) -> (ResultsFile?, List<Entry>) {
  file = named else return (none, [])
  (results, entries) = results_file.open(file.path()) catch e {
    fail BadInput {
      message: match e {
        io.Error(cause) => "{cause}"
        saved.BadLine(line) => "{file}: {line}"
        InUse(_) => "{file}: in use by another run"
      },
    }
  }

  (some(results), entries)
}

// Adds a line to the results file, if there is one, for each probe that ends.
type Saver { file: ResultsFile?, network: Topology }

Saver is Endings {
  fn note(edit self, pair: Pair, route: Route, finding: Finding) {
    edit file = @file else return
    file.add(Entry.of(@network, pair, route, finding, Clock.now()))
  }
}

fn Saver.has_failed(self) -> Bool { @file is some(file) and file.has_failed }

// Prints the report, and returns the exit code.
fn finish(report_text: Str, findings: [Finding], saver: Saver) -> u8 {
  tasks.uncanceled(forever, () => io.write_stdout(report_text)) catch e {
    return io.report(exit_output_lost, "prober: the report is incomplete: {e}")
  }

  if saver.has_failed() { return exit_output_lost }
  if findings.all(finding => finding.outcome is :measured(_)) { 0 } else { exit_not_all_measured }
}

fn run(options: Options) -> u8 {
  // Once the results file is open, it's only added to. A sync would cut it back if it failed.
  claim never uses io.Appender.cut_to except [results_file.open]
  claim never uses io.Appender.sync

  network = read_topology(options.topology)
  wanted = read_pairs(options.pairs, network)
  program = find_program(options)
  watched = watch_processes()

  // This may remove a line that was cut off, so it comes after every other reason not to start.
  (results, entries) = open_results(options.results)

  // This can take minutes and never waits, so it wouldn't notice a signal that had been caught.
  routes = routing.find_routes(network, wanted)
  known = carry_on.earlier_findings(network, wanted, routes, entries)

  var saver = Saver { file: results, network }
  (exit_code, received) = interrupts.listen(program.grace + time_to_report, (take heard) => {
    stop = Stopping.new(heard, Lookout.start())
    findings = with Endings = edit saver {
      runner.run(program, network, wanted, routes, known, watched, stop)
    }

    // Nothing is printed until now, since a slow reader would hold up the probes' timeouts.
    finish(report.format(network, wanted, routes, findings), findings, saver)
  })

  if received is some(signal) { Signals.exit_with_signal(signal) }
  exit_code
}

fn main() -> u8 {
  if lookout_main.is_this_process() { return lookout_main.keep_watch() }
  options = cli.read<Options>("prober") catch e { return cli.report(e) }
  run(options) catch e { io.report(exit_cant_start, "prober: {e.message}") }
}
