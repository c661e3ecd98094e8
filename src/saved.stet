// What earlier runs have left in the results file.
import json
import system
import ./cut_off { is_cut_off }
import ./saved_line { Entry }

pub data Saved {
  entries: List<Entry>,
  whole_size: Size,      // the file's size without any last line that a crash cut off
  lacks_line_end: Bool,  // whether the next line to be added has to end the last one first
}

pub type BadLine { number: Int, cause: json.Error }

pub BadLine is Shown {
  fn text(self) -> LogLine {
    // The JSON reader is given one line at a time, so to it each is the first.
    cause = "{@cause}"
    "line {@number} isn't a saved result: {system.unquoted_line(cause.trim_prefix("line 1: "))}"
  }
}

pub fn parse(contents: [u8]) -> Saved {
  // All that's left out is a last line that has no line end, and that looks cut off.
  claim if succeeds {
    result.whole_size <= contents.size and not contents[result.whole_size..].has('\n')
  }

  claim if succeeds and result.whole_size < contents.size {
    (result.whole_size == 0 or contents[result.whole_size - 1] == '\n')
      and is_cut_off(contents[result.whole_size..])
  }

  last_line_start = if contents.find_last('\n') is some(at) { at + 1 } else { 0 }
  whole = if is_cut_off(contents[last_line_start..]) {
    contents[..last_line_start]
  } else {
    contents
  }

  var entries = List<Entry>(), number = 0
  for line in whole.split('\n') {
    number += 1
    if line.trim().is_empty() { continue }
    entries.push(saved_line.parse(line) catch cause { fail BadLine { number, cause } })
  }

  Saved { entries, whole_size: whole.size, lacks_line_end: whole.size > last_line_start }
}
