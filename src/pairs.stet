// The engineer's list of probes: a source and a destination on each line.
import ./routing { Pair }
import ./topology { Topology }

pub type BadLine { number: Int, problem: Problem }

type Problem = not_two_names | mistake(topology.Mistake)

pub BadLine is Shown {
  fn text(self) -> LogLine {
    match @problem {
      :not_two_names => "line {@number}: expected a source and a destination"
      :mistake(mistake) => "line {@number}: {mistake}"
    }
  }
}

// Skips blank lines and comments. A pair that's listed twice is two probes.
pub fn parse(text: Str, network: Topology) -> List<Pair> {
  var pairs = List<Pair>()

  // A carriage return ends a line even by itself, or a comment would run on over the next pairs.
  with_line_feeds = text.replace("\r\n", "\n").replace("\r", "\n")
  for index, line in with_line_feeds.lines() {
    words = line.words().list()
    comment_start = words.find_where(word => word.starts_with("#")) else words.size
    if comment_start == 0 { continue }
    pair = parse_pair(words[..comment_start], network) catch problem {
      fail BadLine { number: index + 1, problem }
    }

    pairs.push(pair)
  }

  pairs
}

fn parse_pair(names: [Str], network: Topology) -> Pair {
  [from, to] = names else fail Problem.not_two_names
  (Pair { source: network.node_named(from), destination: network.node_named(to) }) catch mistake {
    fail Problem.mistake(mistake)
  }
}
