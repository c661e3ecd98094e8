fn Schedule.start_all(edit self) -> List<Int> {
  var started = List<Int>()
  while @start_next() is some(probe) { started.push(probe) }
  started
}

test "a blocked probe doesn't hold up those behind it" {
  var schedule = Schedule.new([[0, 1], [1, 2], [2], [], [0]], 3)
  expect schedule.start_all() == [0, 2, 3]
  schedule.finish(0, 1s)
  expect schedule.start_all() == [4]
  schedule.finish(2, 2s)
  expect schedule.start_all() == [1]
}

test "a probe waits until the last of its links is freed" {
  var schedule = Schedule.new([[0], [1], [0, 1], [2]], 3)
  expect schedule.start_all() == [0, 1, 3]
  expect schedule.time_waited(3, 50ms) == 0s
  schedule.finish(1, 2s)
  expect schedule.time_waited(2, 3s) == 3s
  schedule.finish(0, 5s)
  expect schedule.start_all() == [2]
  expect schedule.time_waited(2, 6s) == 5s
}

type SmallLink = Size where it < 5

test "in any order of finishing, probes start as a slow model says" (
  paths: List<List<SmallLink>>,
  choices: List<u8>,
) {
  var schedule = Schedule.new(paths.map(path => path.map(link => LinkId(link))), 5)
  var waiting = List.filled_by(paths.size, probe => probe), running = List<Int>()
  for turn in 0..paths.size {
    var expected = List<Int>()
    for probe in waiting {
      if running.any(other => paths[other].any(link => paths[probe].has(link))) { continue }
      running.push(probe)
      expected.push(probe)
    }

    expect schedule.start_all() == expected
    waiting.retain(probe => not expected.has(probe))
    schedule.finish(running.remove(Int(choices.get(turn) else 0) % running.size), 1s)
  }

  expect schedule.stages.all(stage => stage is :done)
}
