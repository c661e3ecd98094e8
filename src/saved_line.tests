import ./helpers { DrawnEntry, network, rows_in }
import ./report

const sample = `{"source":"a","destination":"b","result":"measured","mbits":941.2,"waited":1.5,`
  + `"path":["a-up","b-up"],"nodes":["a","s1","b"],"detail":"","ended":"2027-01-07T09:30:00Z"}`

test "an entry is written with its fields in order, and no spaces" {
  entry = Entry {
    source: "a",
    destination: "b",
    result: :measured(941.2),
    waited: 1.5,
    path: ["a-up", "b-up"],
    nodes: ["a", "s1", "b"],
    detail: "",
    ended: time.Timestamp.parse("2027-01-07T10:30:00+01:00"),
  }

  expect entry.line() == sample
  expect Entry { ..entry, nodes: none }.line() == sample.replace(`"nodes":["a","s1","b"],`, "")
  expect Entry { ..entry, result: :timed_out }.line()
    == sample.replace(`"measured","mbits":941.2`, `"timed-out","mbits":null`)
}

test "spacing and the order of fields don't matter" {
  line = ` { "ended": "2027-01-07T09:30:00Z", "detail": "", "path": [ "a-up", "b-up" ],`
    + ` "waited": 1.500, "mbits": 9.412e2, "result": "measured", "destination": "b",`
    + ` "nodes": [ "a", "s1", "b" ],`
    + "\t\"source\": \"a\" }\r"
  expect parse(line).line() == sample
}

test "a line that isn't a result is refused" {
  (right, wrong) = each(
    ("941.2", "-1"),
    ("941.2", "-0"),
    ("941.2", "1e999"),
    ("941.2", `"NaN"`),
    ("941.2", `"Infinity"`),
    ("941.2", `"941.2"`),
    ("941.2", "null"),
    ("measured", "failed"),
    (`"measured","mbits":941.2`, `"failed"`),
    (`"measured","mbits":941.2`, `"unreachable","mbits":null`),
    ("1.5", "-1.5"),
    ("1.5", "1e300"),
    ("1.5", `"NaN"`),
    ("1.5", "null"),
    (`["a-up","b-up"]`, "null"),
    (`["a-up","b-up"]`, `"a-up,b-up"`),
    (`"detail":"",`, ""),
    (`"detail":"",`, `"detail":"","note":"",`),
    (`"detail":"",`, `"detail":"","mbits":5,`),
    ("01-07", "02-30"),
    ("}", "}}"),
    ("}", ""),
  )

  expect parse(sample.replace(right, wrong)) fails json.Error { .. }
}

test "any entry is one line, and reads back exactly" (drawn: DrawnEntry) {
  entry = drawn.entry()
  expect not entry.line().has('\n')
  expect parse(entry.line()) == entry
}

test "so does a figure at either end of the range, or one with every digit" {
  figure: Figure = each(0.0, 5e-324, 0.1 + 0.2, 1e21, F64.max_value())
  expect parse(Entry { ..parse(sample), result: :measured(figure) }.line()).result
    == :measured(figure)
}

type Micros = Int where 0 <= it < 1000

test "a line has its row's waiting time, even at half a millisecond" (ms: u32, micros: Micros) {
  (net, pair) = (network("a", []), Pair { source: 0, destination: 0 })
  finding = Finding { outcome: :timed_out, waited: 1ms * ms + 1us * each(Int(micros), 500) }
  row = rows_in(report.format(net, [pair], [:path([])], [finding]))[0]
  expect Entry.of(net, pair, :path([]), finding, Moment.epoch()).waited == row.waited.to_float()
}

test "a half goes whichever way its float lies" {
  expect rounded_seconds(1_500us) == 0.002
  expect rounded_seconds(19_500us) == 0.019
  expect rounded_seconds(62_500us) == 0.063
  expect rounded_seconds(1_000_500us) == 1.0
}
