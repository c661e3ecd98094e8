// One line of the results file, which says what became of one probe.
import json { Json }
import time

pub type Verdict = measured | failed | timed_out

// These leave out -0, which the report would print with its sign.
pub type Figure = F64
  where 0.0 <= it <= F64.max_value() and not is_negative(it), "isn't a throughput"

pub type Seconds = F64
  where not is_negative(it) and Duration.from_float_seconds(it) is not none, "isn't a waiting time"

fn is_negative(number: F64) -> Bool { 1.0.copysign(number) < 0.0 }

pub data Entry {
  source: Text,
  destination: Text,
  result: Verdict,
  mbits: Figure??,  // A null is some(none). It's none only in a line that lacks it.
  waited: Seconds,
  path: List<Text>,
  nodes: List<Text>??,  // those that the path passes, with both ends. Older lines lack it.
  detail: Text,
  ended: time.Timestamp,
}
  where mbits is some(figure) and (figure is not none) == (result is :measured),
    "mbits has to be a number if the result is measured, and otherwise null",
    nodes is not some(none), "nodes has to be a list of names"

Verdict is Json { timed_out as "timed-out" }
Entry is Json { is_saved = true }

// Returns the line, without its line end.
pub fn Entry.line(self) -> Text { json.encode(self) }

pub fn parse(line: [u8]) -> Entry { json.decode_strict<Entry>(line) }

// A saved figure reads back exactly as it was measured, with its own pair and path.
pub proof fn reads_back(entry: Entry) {
  claim identical(parse(entry.line()), entry) catch _ { false }
}
