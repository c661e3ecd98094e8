// A second process, which watches the prober and goes on running while that's suspended.
//
// A prober that resumes to find a signal waiting can't tell for itself which probes had ended by
// then, since others may have been signaled, and have exited, before it gets to look. Nor can it
// get itself out of a start that a pause has left stuck.
import children { Children }
import exec
import io
import json { Json }
import sockets
import tasks
import unix

const interval = 10ms
const time_to_answer = 1s

// In nanoseconds, by a clock that both processes share.
pub fn now() -> Int { Process.read_clock(:since_boot) }

// A probe's first process, and a time by which it had been started.
pub data Launched { pid: Int, started_by: Int }

// `began` is the time before the child was started.
pub fn Launched.of(child: exec.Child, began: Int) -> Launched {
  returned = now()

  // If the prober was suspended in the middle of the start, the child may have run meanwhile.
  Launched {
    pid: Exec.pid(child),
    started_by: if Exec.has_ended(child) { began } else { returned },
  }
}

// The first process of each probe that was running at some time while the prober was suspended.
pub data Sighting { time: Int, running: Set<Int> }

Sighting is Json

pub fn Sighting.shows_ended(self, probe: Launched) -> Bool {
  probe.started_by < @time and not @running.has(probe.pid)
}

pub unique type Lookout { process: Children<Int> }

// Returns none if there's no /proc for it to read.
pub fn Lookout.start() -> Lookout? {
  if not (io.exists("/proc/self/stat") catch _ { false }) { return none }

  // In a group of its own, it isn't suspended along with the prober's.
  started = exec.start("/proc/self/exe --lookout", exec.Start { output: :pipe, group: :new_group })
  var process = Children<Int>.new(max_queued_bytes: 0)
  _ = process.add(0, started)
  Lookout { process }
}

// Whether this process is one that `Lookout.start` started. A user can't get here by a mistyped
// option.
pub fn is_this_process() -> Bool {
  Env.args() is [only] and only == "--lookout" and Process.program_name() == :ok("/proc/self/exe")
}

// Ends the lookout, and returns the last that it saw of a suspension. If it has been killed or
// doesn't answer, nothing is known of any.
pub fn Lookout.last_sighting(edit self) -> Sighting? {
  _ = Exec.signal(try @process.child(0), :usr1, false)
  @process.set_time_limit(0, time_to_answer)
  var answer = List<u8>()
  while not @process.is_empty() {
    tasks.uncanceled(forever, () => @process.wait())
    while @process.next() is some(event) {
      if event is :output(_, chunk) { answer.extend(chunk) }
    }
  }

  json.try_decode<Sighting>(try answer.utf8())
}

// The lookout's main function. It outlasts a signal that's sent to the whole job.
pub fn keep_watch() -> u8 {
  prober = Process.identity().parent
  var latest: Sighting? = none, held_with = List<Int>()
  sockets.receive_signals([:usr1, :int, :term, :hup], signals => {
    while signals.next(wait: interval) is not some(:usr1) {
      // A process can go while it's being read, and then this look doesn't count.
      if (sight(prober) catch _ { none }) is some(sighting) { latest = sighting }
      free_stuck_start(prober, edit held_with) catch _ {}
    }
  })

  if latest is some(sighting) { Console.print(json.encode(sighting)) }
  0
}

// Returns none unless the prober is suspended from before the look until after it.
fn sight(prober: Int) -> Sighting? {
  if not is_stopped(prober) { return none }
  time = now()

  // A watcher keeps its probe's first process as a child until the last of the helpers has gone.
  watchers = children_of(prober)
  running = Set.of(watchers.flat_map(watcher => children_of(watcher)))
  if children_of(prober) != watchers or not is_stopped(prober) { return none }
  Sighting { time, running }
}

// A start holds the prober until its new child has become a watcher, and on the way that child
// leaves the prober's group. If it gets the group's SIGSTOP just before, it misses the SIGCONT.
// `held_with` is the children that the prober had at the last look, if it was being held then.
fn free_stuck_start(prober: Int, edit held_with: List<Int>) {
  status = status_of(prober)
  current = if status.state == held { children_of(prober) } else { [] }

  // A start that's going well is over long before the next look.
  if replace(edit held_with, current) != current { return }

  // Until it's a watcher, it has the prober's name. Any other child is left as it is.
  stuck = Status { name: status.name, state: stopped }
  for child in current {
    if status_of(child) == stuck { _ = ProcessControl.signal(child, :cont) }
  }
}

data Status { name: List<u8>, state: u8 }

type Unreadable {}

const stopped: u8 = 'T'
const held: u8 = 'D'

fn is_stopped(pid: Int) -> Bool { status_of(pid).state == stopped }

// The file begins as in "123 (name) S", and the name may have any character.
fn status_of(pid: Int) -> Status {
  contents = io.read("/proc/{pid}/stat")
  (some(start), some(end)) = (contents.find('('), contents.find_last(')')) else fail Unreadable {}
  name = contents.slice(start + 1, end) else fail Unreadable {}
  Status { name, state: contents.get(end + 2) else fail Unreadable {} }
}

fn children_of(pid: Int) -> List<Int> {
  listed = io.read_text("/proc/{pid}/task/{pid}/children")
  listed.words().map(word => word.to_int() else fail Unreadable {})
}
