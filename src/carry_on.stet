// Decides which pairs take their figures from an earlier run, in place of being probed.
import ./routing { Pair, Route }
import ./runner { Finding }
import ./saved_line { Entry }
import ./topology { LinkId, NodeId, Topology }

// What a figure is for.
data Subject { source: NodeId, destination: NodeId, path: List<LinkId> }

// Returns a finding for each pair that one of the entries stands in for, in the pairs' order.
pub fn earlier_findings(
  network: Topology,
  pairs: [Pair],
  routes: [Route],
  entries: [Entry],
) -> List<Finding?> {
  require routes.size == pairs.size
  claim result.size == pairs.size

  // A saved figure is given only to its own pair, path and nodes, exactly as it was saved.
  claim every i, earlier in result {
    if earlier is some(finding) {
      runner.is_carried_over(finding)
        and finding.saved_entry is some(at)
        and at < entries.size
        and saved_line.is_entry_for(entries[at], network, pairs[i], routes[i])
        and saved_line.has_figure_of(entries[at], finding.outcome)
    }
  }

  // None is given twice.
  claim every i in 0..result.size {
    every j in 0..i {
      if result[i] is some(a) and result[j] is some(b) { a.saved_entry != b.saved_entry }
    }
  }

  wanted = List.filled_by(pairs.size, i => subject_of_pair(pairs[i], routes[i]))
  offered = entries.map(each => subject_of_figure(network, each))
  assign(wanted, offered).map(chosen => chosen.map(at => finding_from(entries[at], at)))
}

fn subject_of_pair(pair: Pair, route: Route) -> Subject? {
  :path(path) = route else return none
  Subject { source: pair.source, destination: pair.destination, path }
}

// The topology may have changed between the runs. So this is none if it lacks one of the line's
// names, or if the line has nodes, and its links now pass others.
fn subject_of_figure(network: Topology, entry: Entry) -> Subject? {
  if entry.result is not :measured(_) { return none }
  source = network.node_named(entry.source) catch _ { return none }
  destination = network.node_named(entry.destination) catch _ { return none }
  path = try network.links_named(entry.path)
  if entry.nodes is some(names) and network.nodes_along(source, path) != names { return none }
  Subject { source, destination, path }
}

fn finding_from(entry: Entry, position: Size) -> Finding {
  :measured(figure) = entry.result else panic("only a measured entry is offered")
  waited = Duration.from_float_seconds(entry.waited) else panic("an entry's wait is in range")
  Finding { outcome: :measured(figure), waited, saved_entry: position }
}

// Returns the position of the offer that each listing takes. A subject that's wanted n times takes
// its last n offers, in order. If there are fewer, its first listings take them.
fn assign(wanted: [Subject?], offered: [Subject?]) -> List<Size?> {
  claim result.size == wanted.size and is_fair_so_far(result, wanted, offered)

  var listings = Map<Subject, Int>()
  for listed in wanted {
    if listed is some(subject) { listings.increment(subject) }
  }

  // Each subject's offers are stacked with the earliest on top.
  var stacks = Map<Subject, List<Size>>()
  for position, offer in reverse offered {
    invariant every subject, stack in stacks {
      is_stack_of(subject, stack, offered) and every at in stack { at >= position }
    }

    subject = offer else continue
    count = listings.get(subject) else continue
    edit stack = stacks.get_or_insert(subject, [])
    if stack.size < count { stack.push(position) }
  }

  var taken = List<Size?>()
  for count, listed in wanted {
    invariant taken.size == count and is_fair_so_far(taken, wanted, offered)
    invariant every subject, stack in stacks {
      is_stack_of(subject, stack, offered) and every at in stack { not taken.has(some(at)) }
    }

    taken.push(
      if listed is some(subject) and edit stacks.get(subject) is some(stack) {
        stack.pop()
      } else {
        none
      }
    )
  }

  taken
}

// Whether each listing has taken an offer for its own subject, if any, and no two the same one.
spec fn is_fair_so_far(taken: [Size?], wanted: [Subject?], offered: [Subject?]) -> Bool {
  taken.size <= wanted.size and every i, chosen in taken {
    if chosen is some(at) {
      at < offered.size
        and wanted[i] is not none
        and offered[at] == wanted[i]
        and every j in 0..i { taken[j] != chosen }
    }
  }
}

spec fn is_stack_of(subject: Subject, stack: [Size], offered: [Subject?]) -> Bool {
  every i, at in stack {
    at < offered.size and offered[at] == subject and every j in 0..i { stack[j] > at }
  }
}
