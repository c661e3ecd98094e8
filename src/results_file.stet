// The file that `--results` names, which a run has to itself from start to end.
import io
import ./entry { Entry }
import ./saved

// A run that has just been killed keeps its lock until the system has cleared it away.
const time_for_killed_run = 250ms

pub unique type ResultsFile {
  log: io.Appender,
  lacks_line_end: Bool,
  pub readonly has_failed: Bool = false,
}

pub type InUse {}

// Returns the file, ready to add to, and the entries that it has. If it's refused, it's unchanged.
pub fn open(path: Path) -> (ResultsFile, List<Entry>) {
  var log = io.open_appender(path, wait: time_for_killed_run) catch io.Error { reason: :busy, .. } {
    fail InUse {}
  }

  found = saved.parse(log.file.read_all())
  if found.whole_size < log.size { log.cut_to(found.whole_size) }
  (ResultsFile { log, lacks_line_end: found.lacks_line_end }, found.entries)
}

// The line survives a kill as soon as this returns. It isn't synced, which would slow the run, and
// would remove whole lines if it failed.
pub fn ResultsFile.add(edit self, entry: Entry) {
  if @has_failed { return }
  @log.add("{if @lacks_line_end { "\n" } else { "" }}{entry.line()}\n") catch e {
    Log.line("prober: no more results will be saved: {e}")
    @has_failed = true
    return
  }

  @lacks_line_end = false
}
