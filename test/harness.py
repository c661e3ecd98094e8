# What the Python scripts share: the prober's input files, starting it, waiting, and its answers.
import contextlib, json, os, resource, signal, subprocess, time
from pathlib import Path

STOP_SIGNALS = [signal.SIGTERM, signal.SIGINT, signal.SIGHUP]
results = Path("results.jsonl")

def write_topology(topology): Path("net.json").write_text(json.dumps(topology))

# Each pair is the words of its line.
def write_pairs(pairs): Path("pairs.txt").write_text("".join(" ".join(pair) + "\n" for pair in pairs))

# Writes a survey in which each pair has a link to itself, so that all run at once. Returns the pairs.
def write_separate_pairs(count):
    pairs = [(f"a{number}", f"b{number}") for number in range(count)]
    links = [{"name": a + b, "between": [a, b]} for a, b in pairs]
    write_topology({"nodes": [node for pair in pairs for node in pair], "links": links})
    write_pairs(pairs)
    return pairs

# Starts the prober on those files. `limit` is a resource and its amount, and `options` are Popen's.
def start(*arguments, limit=None, stdout=subprocess.PIPE, **options):
    def prepare():
        # This script may have been started with them ignored.
        for kind in [*STOP_SIGNALS, signal.SIGTSTP]: signal.signal(kind, signal.SIG_DFL)
        if limit: resource.setrlimit(limit[0], (limit[1], limit[1]))

    command = [os.environ["PROGRAM"], "--topology", "net.json", "--pairs", "pairs.txt", *arguments]
    return subprocess.Popen(command, stdout=stdout, text=True, preexec_fn=prepare, **options)

# The same, but the prober is killed if it outlasts the block.
@contextlib.contextmanager
def running(*arguments, **options):
    prober = start(*arguments, **options)
    try: yield prober
    finally: prober.kill()

# Returns whether the condition comes true within this many seconds. A prober that's given has to
# keep running until then.
def happens(condition, within, prober=None, every=0.005):
    due = time.monotonic() + within
    while not condition():
        assert prober is None or prober.poll() is None, f"the prober ended with {prober.returncode}"
        if time.monotonic() > due: return False
        time.sleep(every)
    return True

def wait_until(prober, condition, within=60, **options):
    assert happens(condition, within, prober, **options), f"it didn't happen within {within} s"

# The cells of each row below a report's headings. A detail is split into its words.
def rows_in(report): return [line.split() for line in report.splitlines()[1:]]

def saved_lines(): return [json.loads(line) for line in results.read_text().splitlines()]

def line_count(file): return file.read_text().count("\n") if file.exists() else 0

# As /proc has it: T if it's suspended, and Z if it has exited and nobody has waited for it.
def state_of(pid): return Path(f"/proc/{pid}/stat").read_text().rpartition(") ")[2][0]
