import unicode

fn tail_of(text: Str) -> Tail {
  var tail = Tail.empty()
  tail.add(text)
  tail
}

fn ending_with(status: exec.ExitStatus, output: Str, errors: Str = "") -> Outcome {
  judge(exec.RunResult { status, complete: true }, tail_of(output), tail_of(errors))
}

test "the throughput is the last line that isn't blank" {
  output = each("940.5", "connecting\n12\n940.5\n", " 940.5 \r\n\n", "9.405e2\n")
  expect ending_with(:exited(0), output) == :measured(940.5)
  expect ending_with(:exited(0), "0\n") == :measured(0.0)
}

test "a last line that isn't a throughput is a failure" {
  output = each("", "\n", "940\ndone\n", "940 Mbit/s", "-1", "-0", "nan", "inf", "1e999")
  expect ending_with(:exited(0), output) == :failed(:no_throughput)
}

test "a figure doesn't count unless the probe finished properly" {
  expect ending_with(:exited(3), "940\n", "trying\nrefused\n") == :failed(:exit_code(3, "refused"))
  expect ending_with(:exited(3), "940\n") == :failed(:exit_code(3, none))
  expect ending_with(:killed(11), "940\n") == :failed(:killed(11))
  expect ending_with(:timed_out, "940\n") == :timed_out
  expect judge(exec.RunResult { status: :exited(0) }, tail_of("940\n"), Tail.empty())
    == :failed(:left_processes)
}

test "long output is dropped, and the end of a cut line isn't taken for a figure" {
  noise = "x".repeat(100_000)
  expect tail_of(noise).bytes.size == tail_bytes
  expect ending_with(:exited(0), "{noise}\n940\n") == :measured(940.0)
  expect ending_with(:exited(0), "1940" + "\n".repeat(tail_bytes - 3)) == :failed(:no_throughput)
}

test "it doesn't matter how the output is split into chunks" (chunks: List<List<u8>>) {
  var pieces = Tail.empty(), whole = Tail.empty()
  for chunk in chunks { pieces.add(chunk) }
  whole.add(chunks.flat_map(chunk => copy chunk))
  expect pieces.last_line() == whole.last_line()
}

test "a probe's message is cleaned just as a table's cell is, whatever characters it has" {
  var message = ""
  for code in 0..=0x10ffff {
    if Char.of(u32(code)) is some(c) { message.push_char(c) }
  }

  expect "{printable(message)}\n" == unicode.format_table([[message]], [:left])
}
