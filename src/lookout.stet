// The prober's side of the lookout, which is a second process that watches the prober and goes on
// running while that's suspended. lookout_main.stet is what runs in that process.
//
// A prober that resumes to find a signal waiting can't tell for itself which probes had ended by
// then, since others may have been signaled, and have exited, before it gets to look. Nor can it
// get itself out of a start that a pause has left stuck.
import children { Children }
import exec
import json { Json }
import tasks
import unix
import ./proc

const time_to_answer = 1s

// In nanoseconds, by a clock that both processes share.
pub fn now() -> Int { Process.read_clock(:since_boot) }

// A probe's first process, and a time by which it had been started.
pub data Launched { pid: Int, started_by: Int }

// `began` is the time before the child was started.
pub fn Launched.of(child: exec.Child, began: Int) -> Launched {
  returned = now()

  // If the prober was suspended in the middle of the start, the child may have run meanwhile.
  Launched {
    pid: Exec.pid(child),
    started_by: if Exec.has_ended(child) { began } else { returned },
  }
}

// The first process of each probe that was running at some time while the prober was suspended.
pub data Sighting { time: Int, running: Set<Int> }

pub Sighting is Json

pub fn Sighting.shows_ended(self, probe: Launched) -> Bool {
  probe.started_by < @time and not @running.has(probe.pid)
}

pub unique type Lookout { process: Children<Int> }

// Returns none if there's no /proc for it to read.
pub fn Lookout.start() -> Lookout? {
  if not proc.is_available() { return none }

  // In a group of its own, it isn't suspended along with the prober's.
  started = exec.start("/proc/self/exe --lookout", exec.Start { output: :pipe, group: :new_group })
  var process = Children<Int>.new(max_queued_bytes: 0)
  _ = process.add(0, started)
  Lookout { process }
}

// Ends the lookout, and returns the last that it saw of a suspension. If it has been killed or
// doesn't answer, nothing is known of any.
pub fn Lookout.dismiss(edit self) -> Sighting? {
  _ = Exec.signal(try @process.child(0), :usr1, false)
  @process.set_time_limit(0, time_to_answer)
  var answer = List<u8>()
  while not @process.is_empty() {
    tasks.uncanceled(forever, () => @process.wait())
    while @process.next() is some(event) {
      if event is :output(_, chunk) { answer.extend(chunk) }
    }
  }

  json.try_decode<Sighting>(try answer.utf8())
}
