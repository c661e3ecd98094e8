// Finds out when the processes of a probe that had to be killed have really exited.
//
// std/exec stops waiting for a tree soon after it kills it, and reports an ending even if a process
// is stuck in the kernel or runs as another user. Such a *survivor* then becomes this program's own
// child, so the system can say whether it's still there.
import exec
import system
import ./schedule { ProbeId }

// The leftover processes that were there before a probe started, and so can't be its own. Some may
// be no probe's: `server & exec prober` leaves this program the server, and later its orphans.
pub type Earlier { pub readonly pids: List<Int> }

// If the system can't list them, they all count against the probe, which is the safe mistake.
pub fn Earlier.list_now() -> Earlier {
  claim Exec.adopted called and is_latest_list(result)

  Earlier { pids: if Exec.adopted() is :ok(pids) { pids } else { [] } }
}

// Whether these are the processes in the system's latest list, or none if it couldn't give one.
pub spec fn is_latest_list(earlier: Earlier) -> Bool {
  if last Exec.adopted returned :ok(pids) { earlier.pids == pids } else { earlier.pids.is_empty() }
}

pub type Suspect { pub readonly earlier: Earlier, since: Duration }

pub type Survivors { pub readonly suspects: Map<ProbeId, Suspect> = Map() }

pub type CantWatch { pub cause: system.FsError }

// Call this before any probe is started.
pub fn Survivors.watch() -> Survivors {
  claim if succeeds {
    Exec.adopt_orphans returned :done and result.suspects.is_empty()
  }

  if Exec.adopt_orphans() is :failed(cause) { fail CantWatch { cause } }
  Survivors {}
}

// Notes a probe that has ended, but may have left a survivor.
pub fn Survivors.suspect(edit self, probe: ProbeId, take earlier: Earlier, now: Duration) {
  claim @suspects.get(probe) is some(suspect) and suspect.earlier == old earlier
  claim every other: ProbeId {
    other == probe or @suspects.get(other) == (old @suspects).get(other)
  }

  @suspects[probe] = Suspect { earlier, since: now }
}

pub fn Survivors.is_suspect(self, probe: ProbeId) -> Bool { @suspects.has(probe) }

// When the latest of the suspects ended, if there are any.
pub fn Survivors.latest_ending(self) -> Duration? {
  @suspects.map((_, suspect) => suspect.since).max()
}

// Whether the system's latest list has no process that could be this suspect's.
spec fn is_known_gone(suspect: Suspect) -> Bool {
  last Exec.adopted returned :ok(pids) and every pid in pids { suspect.earlier.pids.has(pid) }
}

// Removes and returns the suspects that are now known to have no process left. The system doesn't
// say whose a survivor is, so it counts against every suspect that it could belong to.
pub fn Survivors.take_cleared(edit self) -> List<ProbeId> {
  claim (old @suspects).is_empty() or Exec.adopted called
  claim every probe, suspect in old @suspects { result.has(probe) == is_known_gone(suspect) }
  claim every probe in result { (old @suspects).has(probe) }
  claim every i in 0..result.size {
    every j in 0..i { result[i] != result[j] }
  }

  // The others stay as they were.
  claim every probe: ProbeId {
    @suspects.get(probe) == if result.has(probe) { none } else { (old @suspects).get(probe) }
  }

  if @suspects.is_empty() { return [] }
  :ok(pids) = Exec.adopted() else return []  // Nothing is known until a later call succeeds.

  var cleared = List<ProbeId>()
  for probe, suspect in @suspects {
    if pids.all(pid => suspect.earlier.pids.has(pid)) { cleared.push(probe) }
  }

  for probe in cleared { _ = @suspects.swap_remove(probe) }
  cleared
}
