// Finds out when the processes of a probe that had to be killed have really exited.
//
// std/exec stops waiting for a tree soon after it kills it, and reports an ending even if a process
// is stuck in the kernel or runs as another user. Such a *survivor* then becomes this program's own
// child, so the system can say whether it's still there.
import exec
import system
import ./schedule { ProbeId }

// The survivors that were there before a probe started, and so can't be its own.
pub type Earlier { pids: List<Int> }

type Suspect { earlier: Earlier, since: Duration }

pub type Survivors { last_seen: List<Int> = [], suspects: Map<ProbeId, Suspect> = Map() }

pub type CantWatch { pub cause: system.FsError }

// Call this before any probe is started.
pub fn Survivors.watch() -> Survivors {
  if Exec.adopt_orphans() is :failed(cause) { fail CantWatch { cause } }

  // A shell that runs `server & exec prober` leaves this program children that are no probe's. If
  // the system can't list them, they count against the suspects, which is the safe mistake.
  Survivors { last_seen: if Exec.adopted() is :ok(pids) { pids } else { [] } }
}

pub fn Survivors.so_far(self) -> Earlier { Earlier { pids: @last_seen } }

// Notes a probe that has ended, but may have left a survivor.
pub fn Survivors.suspect(edit self, probe: ProbeId, take earlier: Earlier, now: Duration) {
  @suspects[probe] = Suspect { earlier, since: now }
}

pub fn Survivors.is_suspect(self, probe: ProbeId) -> Bool { @suspects.has(probe) }

// When the latest of the suspects ended, if there are any.
pub fn Survivors.latest_ending(self) -> Duration? {
  @suspects.map((_, suspect) => suspect.since).max()
}

// Removes and returns the suspects that are now known to have no process left. The system doesn't
// say whose a survivor is, so it counts against every suspect that it could belong to.
pub fn Survivors.take_cleared(edit self) -> List<ProbeId> {
  if @suspects.is_empty() { return [] }
  :ok(pids) = Exec.adopted() else return []  // Nothing is known until a later call succeeds.

  var cleared = List<ProbeId>()
  for probe, suspect in @suspects {
    if pids.all(pid => suspect.earlier.pids.has(pid)) { cleared.push(probe) }
  }

  for probe in cleared { _ = @suspects.swap_remove(probe) }
  @last_seen = pids
  cleared
}
