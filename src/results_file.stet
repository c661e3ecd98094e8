// The file that `--results` names, which a run has to itself from start to end.
import io
import ./saved
import ./saved_line { Entry }

// A run that has just been killed keeps its lock until the system has cleared it away.
const time_for_killed_run = 250ms

pub unique type ResultsFile {
  log: io.Appender,
  lacks_line_end: Bool,
  pub readonly has_failed: Bool = false,
}

pub type InUse {}

// Returns the file, ready to add to, and the entries that it has. If it's refused, it's unchanged.
pub fn open(path: Path) -> (ResultsFile, List<Entry>) {
  // It removes only what `saved.parse` left out.
  claim before io.Appender.cut_to(_, size) {
    last saved.parse returned found and size == found.whole_size
  }

  var log = io.open_appender(path, wait: time_for_killed_run) catch io.Error { reason: :busy, .. } {
    fail InUse {}
  }

  found = saved.parse(log.file.read_all())
  var results = ResultsFile { log, lacks_line_end: found.lacks_line_end }
  if found.whole_size < results.log.size { results.remove_cut_off_line(found.whole_size) }
  (results, found.entries)
}

// A cut can be made and still be reported as failed, and then it's too late to refuse the file.
fn ResultsFile.remove_cut_off_line(edit self, start: Size) {
  old_size = @log.size
  @log.cut_to(start) catch e {
    is_unchanged = (@log.file.size() == old_size) catch _ { false }
    if is_unchanged { fail e }
    @give_up(e)
  }
}

// The line survives a kill as soon as this returns. It isn't synced, which would slow the run, and
// would remove whole lines if it failed.
pub fn ResultsFile.add(edit self, entry: Entry) {
  if @has_failed { return }
  @log.add("{if @lacks_line_end { "\n" } else { "" }}{entry.line()}\n") catch e {
    return @give_up(e)
  }

  @lacks_line_end = false
}

fn ResultsFile.give_up(edit self, cause: io.Error) {
  Log.line("prober: no more results will be saved: {cause}")
  @has_failed = true
}
