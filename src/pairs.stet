// The engineer's list of probes: a source and a destination on each line, and perhaps `via` a node.
import ./routing { Pair }
import ./topology { NodeId, Topology }

pub type BadLine { number: Int, problem: Problem }

type Problem = not_two_names | not_one_via_node | mistake(topology.Mistake)

pub BadLine is Shown {
  fn text(self) -> LogLine {
    match @problem {
      :not_two_names => "line {@number}: expected a source and a destination"
      :not_one_via_node => "line {@number}: expected just one node after via"
      :mistake(mistake) => "line {@number}: {mistake}"
    }
  }
}

// Skips blank lines and comments. A pair that's listed twice is two probes.
pub fn parse(text: Str, network: Topology) -> List<Pair> {
  var pairs = List<Pair>()

  // A carriage return ends a line even by itself, or a comment would run on over the next pairs.
  with_line_feeds = text.replace("\r\n", "\n").replace("\r", "\n")
  for index, line in with_line_feeds.lines() {
    words = line.words().list()
    comment_start = words.find_where(word => word.starts_with("#")) else words.size
    if comment_start == 0 { continue }
    pair = parse_pair(words[..comment_start], network) catch problem {
      fail BadLine { number: index + 1, problem }
    }

    pairs.push(pair)
  }

  pairs
}

fn parse_pair(words: [Str], network: Topology) -> Pair {
  match words {
    [from, to] => Pair { source: find_node(from, network), destination: find_node(to, network) }
    [from, to, "via", node] => Pair {
      source: find_node(from, network),
      destination: find_node(to, network),
      via: find_node(node, network),
    }
    [_, _, "via", ..] => fail Problem.not_one_via_node
    else => fail Problem.not_two_names
  }
}

fn find_node(name: Str, network: Topology) -> NodeId {
  network.node_named(name) catch mistake { fail Problem.mistake(mistake) }
}
