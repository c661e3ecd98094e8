// What runs in the lookout's own process. The prober's side is in lookout.stet.
import json
import sockets
import unix
import ./lookout { Sighting }
import ./proc { Status, children_of, is_stopped, status_of }

const interval = 10ms

// Whether this process is one that `Lookout.start` started. A user can't get here by a mistyped
// option.
pub fn is_this_process() -> Bool {
  Env.args() is [only] and only == "--lookout" and Process.program_name() == :ok("/proc/self/exe")
}

// The lookout's main function. It outlasts a signal that's sent to the whole job.
pub fn keep_watch() -> u8 {
  prober = Process.identity().parent
  var latest: Sighting? = none, held_with = List<Int>()
  sockets.receive_signals([:usr1, :int, :term, :hup], signals => {
    while signals.next(wait: interval) is not some(:usr1) {
      // A process can go while it's being read, and then this look doesn't count.
      if (sight(prober) catch _ { none }) is some(sighting) { latest = sighting }
      free_stuck_start(prober, edit held_with) catch _ {}
    }
  })

  if latest is some(sighting) { Console.print(json.encode(sighting)) }
  0
}

// Returns none unless the prober is suspended from before the look until after it.
fn sight(prober: Int) -> Sighting? {
  if not is_stopped(prober) { return none }
  time = lookout.now()

  // A watcher keeps its probe's first process as a child until the last of the helpers has gone.
  watchers = children_of(prober)
  running = Set.of(watchers.flat_map(watcher => children_of(watcher)))
  if children_of(prober) != watchers or not is_stopped(prober) { return none }
  Sighting { time, running }
}

// A start holds the prober until its new child has become a watcher, and on the way that child
// leaves the prober's group. If it gets the group's SIGSTOP just before, it misses the SIGCONT.
// `held_with` is the children that the prober had at the last look, if it was being held then.
fn free_stuck_start(prober: Int, edit held_with: List<Int>) {
  status = status_of(prober)
  current = if status.state == proc.held { children_of(prober) } else { [] }

  // A start that's going well is over long before the next look.
  if replace(edit held_with, current) != current { return }

  // Until it's a watcher, it has the prober's name. Any other child is left as it is.
  stuck = Status { name: status.name, state: proc.stopped }
  for child in current {
    if status_of(child) == stuck { _ = ProcessControl.signal(child, :cont) }
  }
}
