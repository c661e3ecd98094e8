// What became of a probe, judged by how its process ended and what it printed.
import exec
import printf
import system
import ./routing { DeadEnd }

// In Mbit/s.
pub type Throughput = F64 where 0.0 <= it <= F64.max_value()

pub type Outcome = measured(Throughput) | failed(Failure) | timed_out | unreachable(DeadEnd)

pub type Failure =
  | not_runnable
  | not_started(system.FsError)
  | exit_code(Int, last_error: Text?)
  | killed(signal: Int)
  | needs_terminal
  | left_processes
  | no_throughput
  | interrupted
  | link_never_freed

// As the report and the saved line both give it.
pub fn Failure.detail(self) -> Text {
  match self {
    :not_runnable => "didn't start: the file isn't a program"
    :not_started(cause) => "didn't start: {cause}"
    :exit_code(code, none) => "exit code {code}"
    :exit_code(code, some(message)) => "exit code {code}: {printable(message)}"
    :killed(signal) => "killed by signal {signal}"
    :needs_terminal => "tried to use the terminal"
    :left_processes => "left processes running"
    :no_throughput => "its last line isn't a throughput"
    :interrupted => "interrupted"
    :link_never_freed => "not run: a probe that wouldn't exit held one of its links"
  }
}

// Cleans a probe's message as the report's table cleans every cell. The invisible direction marks
// are left out, and other control characters are replaced.
fn printable(message: Str) -> Text {
  unmarked = message.replace("\u{200e}", "").replace("\u{200f}", "").replace("\u{61c}", "")
  printf.replace_control_chars(unmarked)
}

// A probe may print without end, and only its last line matters.
const tail_bytes = 4096

// The end of what a probe has written to one stream.
pub type Tail { bytes: List<u8> = [], is_cut: Bool = false }

pub fn Tail.empty() -> Tail { Tail {} }

pub fn Tail.add(edit self, chunk: [u8]) {
  @bytes.extend(chunk)
  if @bytes.size > tail_bytes {
    @bytes.remove_range(0, @bytes.size - tail_bytes)
    @is_cut = true
  }
}

// Returns the last line that isn't blank, unless its start was dropped: the end of a longer line
// could pass for a number.
fn Tail.last_line(self) -> Text? {
  text = @bytes.trim_end()
  line = match text.find_last('\n') {
    some(at) => text[at + 1..]
    none => if @is_cut or text.is_empty() { return none } else { text }
  }

  line.trim().utf8_lossy()
}

pub fn judge(ending: exec.RunResult, output: Tail, errors: Tail) -> Outcome {
  // There's no figure from a probe that didn't finish properly.
  claim if result is :measured(_) { ending.status == :exited(0) and ending.complete }
  claim (result is :timed_out) == (ending.status is :timed_out)
  claim result is not :unreachable(_) | :failed(:link_never_freed)

  match ending.status {
    // What it left behind was killed, perhaps in the middle of the measurement or of a line.
    :exited(0) if not ending.complete => :failed(:left_processes)
    :exited(0) => :measured(read_throughput(output) else return :failed(:no_throughput))
    :exited(code) => :failed(:exit_code(code, errors.last_line()))
    :killed(signal) => :failed(:killed(signal))
    :timed_out => :timed_out
    :canceled | :failed(:canceled) => :failed(:interrupted)
    :not_runnable => :failed(:not_runnable)
    :failed(cause) => :failed(:not_started(cause))
    :needs_terminal => :failed(:needs_terminal)
    :too_large => panic("a probe's output has no limit")
  }
}

fn read_throughput(output: Tail) -> Throughput? {
  line = try output.last_line()
  if line.starts_with("-") { return none }  // This includes -0, which is in range.
  Throughput.of(try line.to_float())
}
