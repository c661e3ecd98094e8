// Answers one question: did a probe end before the prober was told to stop?
//
// A probe that's cut short may print its figure so far and exit with 0, so its ending can't be
// taken for an answer. It's known to have ended first in just two ways: the prober saw it end and
// then found no signal, or the lookout saw that it had ended during a suspension.
import exec
import tasks
import ./interrupts { Interrupts }
import ./lookout { Launched, Lookout, Sighting }
import ./schedule { ProbeId }

pub unique type Stopping {
  interrupts: Interrupts,
  lookout: Lookout?,
  launches: Map<ProbeId, Launched> = Map(),  // of the probes whose endings are still to come
  pub readonly has_begun: Bool = false,      // whether `notice_signal` has found one
  sighting: Sighting? = none,                // the lookout's last before that
}

pub fn Stopping.new(take heard: Interrupts, take observer: Lookout?) -> Stopping {
  claim not result.has_begun

  Stopping { interrupts: heard, lookout: observer }
}

// Calls `start`, and notes what's needed to look for the probe in a sighting.
pub fn Stopping.watch_start(
  edit self,
  probe: ProbeId,
  start: fn() -> exec.StartResult,
) -> exec.StartResult {
  began = lookout.now()

  // A canceled start would lose the probe, though it may have finished during a suspension.
  started = tasks.uncanceled(forever, () => start())
  if started is :started(child) { @launches[probe] = Launched.of(child, began) }
  started
}

// Call this once a probe's ending has been judged.
pub fn Stopping.forget(edit self, probe: ProbeId) { _ = @launches.swap_remove(probe) }

// If a signal has been sent by now, stopping begins, and the lookout is dismissed.
pub fn Stopping.notice_signal(edit self) {
  if @has_begun or not @interrupts.is_told_to_stop() { return }
  @has_begun = true
  if edit @lookout is some(observer) { @sighting = observer.dismiss() }
}

// Whether the stop may have come before the probe ended. If the prober has seen the probe end, it
// has to call `notice_signal` between that and this.
pub fn Stopping.may_have_cut_short(self, probe: ProbeId) -> Bool {
  @has_begun and not @had_ended_on_resume(probe)
}

// Whether the probe is known to have ended before the prober last resumed. A signal that's sent
// during a suspension only counts from then.
pub fn Stopping.had_ended_on_resume(self, probe: ProbeId) -> Bool {
  @sighting is some(seen) and @launches.get(probe) is some(launched) and seen.shows_ended(launched)
}
