// Finds out whether the prober has been told to stop.
//
// A signal cancels the work too, but only once another thread has passed it on. By then a probe
// that was signaled just after the prober may have exited, so this asks the system itself.
import sockets
import tasks
import unix

const signals: List<unix.SignalKind> = [:int, :term, :hup]

// If the signals can't be caught, there's no level, and they end the program at once.
pub unique type Interrupts { stop_level: Int? }

// Runs `work` with the signals caught, and cancels it if one comes. It then has `grace` to finish.
// Returns its result, and any signal.
pub fn listen<R: Owned>(grace: Duration, work: fn(take Interrupts) -> R) -> (R, unix.SignalKind?) {
  sockets.until_signal(signals, grace, () => {
    // This second level is the one to ask. `sockets.receive_signals` would also catch a signal that
    // the prober was started to ignore.
    caught = Signals.catch(signals, false, grace.ms())
    stop_level: Int? = if caught is :held(level, _) { level } else { none }
    result = work(Interrupts { stop_level })
    if stop_level is some(level) { _ = Signals.release(level, false) }
    result
  })
}

// Whether one of the signals has been sent by now.
pub fn Interrupts.is_told_to_stop(self) -> Bool {
  (@stop_level is some(level) and Signals.received(level, 0) is :ok(_)) or tasks.is_canceled()
}
