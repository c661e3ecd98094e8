// Decides which probes may run, by keeping track of who holds each link. It starts no process
// itself, and is told the time.
import ./topology { LinkId }

// Probes are numbered by their positions in the list of paths.
pub type ProbeId = Size

pub type Stage = waiting | running | done

pub type Schedule {
  pub readonly paths: List<List<LinkId>>,
  pub readonly stages: List<Stage>,
  holders: List<ProbeId?>,   // by link
  freed_at: List<Duration>,  // by link, counting from the start of the run
  // No probe before this one can start, so a burst of starts reads the list only once.
  search_from: ProbeId = 0,
}
  claim @stages.size == @paths.size and @freed_at.size == @holders.size
  claim every path in @paths {
    every link in path { link < @holders.size }
  }

  // A link is held by exactly the running probes that cross it.
  claim every probe, path in @paths {
    if @stages[probe] is :running {
      every link in path { @holders[link] == probe }
    }
  }
  claim every link, holder in @holders {
    if holder is some(probe) {
      probe < @paths.size and @stages[probe] is :running and @paths[probe].has(link)
    }
  }

  claim @search_from <= @paths.size
  claim every probe in 0..@search_from {
    if @stages[probe] is :waiting {
      any link in @paths[probe] { @holders[link] is not none }
    }
  }

// Two probes that are running at the same time never have a link in common.
pub proof fn running_probes_share_no_link(schedule: Schedule, a: ProbeId, b: ProbeId) {
  require a < schedule.paths.size, b < schedule.paths.size, a != b
  require schedule.stages[a] is :running, schedule.stages[b] is :running
  claim every link in schedule.paths[a] { not schedule.paths[b].has(link) }
}

// Whether a running probe crosses one of this probe's links.
pub spec fn Schedule.is_blocked(self, probe: Int) -> Bool {
  any link in @paths[probe] {
    any other in 0..@paths.size { @stages[other] is :running and @paths[other].has(link) }
  }
}

pub fn Schedule.new(take paths: List<List<LinkId>>, link_count: Size) -> Schedule {
  proved require every path in paths {
    every link in path { link < link_count }
  }

  claim result.paths == old paths
  claim every stage in result.stages { stage is :waiting }

  Schedule {
    stages: List.filled(paths.size, Stage.waiting),
    holders: List<ProbeId?>.filled(link_count, none),
    freed_at: List.filled(link_count, 0s),
    paths,
  }
}

// Leaves out a probe that isn't to run.
pub fn Schedule.skip(edit self, probe: ProbeId) {
  require probe < @stages.size and @stages[probe] is :waiting
  claim @paths == old @paths
  claim @stages[probe] is :done
  claim every other, stage in @stages { other == probe or stage == (old @stages)[other] }

  @stages[probe] = :done
}

// Reserves the links of the first waiting probe whose links are all free, and returns that probe.
pub fn Schedule.start_next(edit self) -> ProbeId? {
  claim @paths == old @paths
  claim if result is some(probe) {
    probe < @paths.size and (old @stages)[probe] is :waiting and @stages[probe] is :running
  }

  claim every other, stage in @stages { other == result or stage == (old @stages)[other] }

  // A probe is passed over only if it would share a link with one that's running.
  claim every probe in 0..(result else @paths.size) {
    if @stages[probe] is :waiting { (old self).is_blocked(probe) }
  }

  for probe in @search_from..@paths.size {
    if @stages[probe] is :waiting and @has_free_links(probe) {
      for link in @paths[probe] { @holders[link] = probe }
      @stages[probe] = :running
      @search_from = probe + 1
      return probe
    }
  }

  @search_from = @paths.size
  none
}

// Frees the links of a probe whose process is known to have exited.
pub fn Schedule.finish(edit self, probe: ProbeId, now: Duration) {
  require probe < @stages.size and @stages[probe] is :running
  claim @paths == old @paths
  claim @stages[probe] is :done
  claim every other, stage in @stages { other == probe or stage == (old @stages)[other] }

  for link in @paths[probe] {
    @holders[link] = none
    @freed_at[link] = now
  }

  @stages[probe] = :done
  @search_from = 0
}

// How long a probe that's waiting or has just started has waited for its links, which is until the
// last of them was freed. That leaves out the time that it takes to start processes.
pub fn Schedule.time_waited(self, probe: ProbeId, now: Duration) -> Duration {
  if @stages[probe] is :waiting and not @has_free_links(probe) { return now }
  @paths[probe].map(link => @freed_at[link]).max() else 0s
}

fn Schedule.has_free_links(self, probe: ProbeId) -> Bool {
  @paths[probe].all(link => @holders[link] is none)
}
