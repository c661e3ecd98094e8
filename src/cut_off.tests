import ./helpers { DrawnEntry }
import ./saved_line { Entry }

fn expect_every_cut(written: Entry) {
  line = written.line()
  for size in 1..line.size { expect is_cut_off(line.bytes[..size]) }
  expect not is_cut_off(line)
}

test "a line that the prober wrote can be cut off at any byte" (drawn: DrawnEntry) {
  set_time_limit(300s)
  expect_every_cut(drawn.entry())
}

test "that includes the middle of a character, an escape or an exponent" {
  drawn = DrawnEntry {
    names: ("zürich", `"東京"\`),
    result: each(:measured(0.0), :measured(1.25e-7), :measured(1e300), :failed, :timed_out),
    waited_ms: 1005,
    path: ["🙂", "a/b"],
    nodes: if each(false, true) { ["zürich", "s", `"東京"\`] } else { none },
    detail: "exit code 1: \u{1b}\t\u{fffd}",
    ended_seconds: 1_799_314_200,
  }

  expect_every_cut(drawn.entry())
}

test "other unfinished text isn't taken for such a line" {
  start = `{"source":"a","destination":"b","result":`
  line: Text = each(
    "a b",
    `{"nodes": ["a", "b"`,
    `{"source": "a"`,
    ` {"source":"a"`,
    `{"destination":"b"`,
    `{"source":"a"}`,
    `{"source":"a","size":`,
    `{"source":"a\x`,
    `{"source":"a` + "\t",
    `{"source":"a` + "\u{0}\u{0}",
    start + `"unreachable"`,
    start + `"measured","mbits":-`,
    start + `"measured","mbits":nu`,
    start + `"measured","mbits":01`,
    start + `"measured","mbits":1.,`,
    start + `"failed","mbits":9`,
    start + `"failed","mbits":null,"waited":0,"path":["ab",]`,
    start + `"failed","mbits":null,"waited":0,"path":[],"nodes":nu`,
    start + `"failed","mbits":null,"waited":0,"path":[],"nodes":[7`,
    start + `"failed","mbits":null,"waited":0,"path":[],"nodes":["a"],"n`,
    start + `"failed","mbits":null,"waited":0,"path":[],"detail":"","ended":"today`,
    start
      + `"failed","mbits":null,"waited":0,"path":[],"detail":"","ended":"2027-01-07T09:30:00Z"}{`,
  )

  expect not is_cut_off(line)
  expect not is_cut_off(concat([`{"source":"`, [0xff]]))
  expect not is_cut_off(concat([`{"source":"`, [0xe6], "a"]))
}
