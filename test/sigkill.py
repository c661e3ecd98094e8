#!/usr/bin/env python3
# When the prober gets SIGKILL, its probes and their helpers die with it at once, whatever they're
# doing. Each of them holds a shared lock on one file, so that's free only when all have exited.
import fcntl, itertools, os, signal, subprocess, sys
from pathlib import Path
from harness import happens, start, state_of, write_separate_pairs

# The grace period and the processes' own lives are far longer, so neither can be what ends them.
AT_ONCE, GRACE, LIFE = 2, 60, 90
PROBES, PROCESSES_EACH = 3, 4

Path("probe.py").write_text(f"""
import fcntl, os, signal, sys, time
behavior = sys.argv[1]
lock = open("lock")
fcntl.flock(lock, fcntl.LOCK_SH)

def note(event): open(f"{{os.getpid()}}.{{event}}", "w").close()

def daemonize():
    os.setsid()
    if os.fork() != 0: os._exit(0)
    os.closerange(0, 3)

signal.signal(signal.SIGTERM, signal.SIG_IGN)
for detach in [lambda: None, os.setpgrp, daemonize]:
    if os.fork() == 0:
        detach()
        note("ready")
        time.sleep({LIFE})
        os._exit(0)

def on_sigterm(*_):
    note("sigterm")
    if behavior == "obeys_sigterm": os._exit(1)

signal.signal(signal.SIGTERM, on_sigterm)
note("ready")
if behavior != "exits": time.sleep({LIFE})
""")

write_separate_pairs(PROBES)
Path("lock").touch()

def noted(event): return [int(file.stem) for file in Path().glob(f"*.{event}")]

def is_running(pid):
    try: return state_of(pid) != "Z"
    except (FileNotFoundError, ProcessLookupError): return False

def alive(): return [pid for pid in noted("ready") if is_running(pid)]

def have_all_exited():
    with open("lock") as lock:
        try: fcntl.flock(lock, fcntl.LOCK_EX | fcntl.LOCK_NB)
        except BlockingIOError: return False
    return True

def check(kill, behavior, timeout, first_signal):
    case = (kill.__name__, behavior, timeout, first_signal)
    prober = start(
        "--timeout", f"{timeout}s", "--grace", f"{GRACE}s", sys.executable, "probe.py", behavior,
        stdout=subprocess.DEVNULL, process_group=0)
    try:
        assert happens(lambda: len(noted("ready")) == PROBES * PROCESSES_EACH, within=30), case
        if first_signal: prober.send_signal(first_signal)
        if timeout < LIFE or first_signal == signal.SIGTERM:
            assert happens(lambda: len(noted("sigterm")) == PROBES, within=30), case

        # All the helpers are still there to be killed, and so is each probe that holds on.
        left = PROBES * (PROCESSES_EACH if behavior == "holds_on" else PROCESSES_EACH - 1)
        assert happens(lambda: len(alive()) == left, within=30), case
        assert not have_all_exited(), case

        kill(prober.pid, signal.SIGKILL)
        assert happens(have_all_exited, within=AT_ONCE), (case, "still running", alive())
        assert prober.wait() == -signal.SIGKILL, case
    finally:
        prober.kill()
        if not have_all_exited():
            for pid in alive(): os.kill(pid, signal.SIGKILL)

    for file in [*Path().glob("*.ready"), *Path().glob("*.sigterm")]: file.unlink()

# Each has the probes' behavior, their timeout, and any signal that the prober gets first.
MOMENTS = [
    ("holds_on", LIFE, None),                 # They're measuring.
    ("exits", LIFE, None),                    # They've finished, and their helpers linger.
    ("holds_on", 5, None),                    # They've timed out, and are in their grace period.
    ("obeys_sigterm", 5, None),               # Only their helpers are.
    ("holds_on", LIFE, signal.SIGTERM),       # The prober is stopping them.
    ("obeys_sigterm", LIFE, signal.SIGTERM),  # Only their helpers are left to stop.
    ("holds_on", LIFE, signal.SIGSTOP),       # The prober is suspended.
]

# A shell's `kill -9 %1` goes to the prober's whole process group.
for kill, moment in itertools.product([os.kill, os.killpg], MOMENTS): check(kill, *moment)
