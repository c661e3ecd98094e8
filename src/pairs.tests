import ./helpers { network }

fn parse_text(text: Str) -> List<(Int, Int)> {
  parse(text, network("abc", [])).map(pair => (Int(pair.source), Int(pair.destination)))
}

test "pairs keep their order and their repeats" {
  expect parse_text("b c\na b\nb c\na a") == [(1, 2), (0, 1), (1, 2), (0, 0)]
}

test "blank lines, comments and extra spaces are skipped" {
  expect parse_text("") == []
  expect parse_text("# a b\n\n  a \t c  # the long way\r\n") == [(0, 2)]
}

test "a comment doesn't swallow the pairs after a carriage return" {
  expect parse_text("# source destination\ra b\rb c\r") == [(0, 1), (1, 2)]
}

test "a bad line is refused with its number" {
  expect parse_text(each("\n", "\r\n", "\r") + each("a", "a b c", "a # b")) fails BadLine {
    number: 2,
    problem: :not_two_names,
  }

  expect parse_text(each("a z", "z a")) fails BadLine {
    number: 1,
    problem: :mistake(:unknown_node("z")),
  }
}

test "a node may be named via" {
  net = topology.parse(`{"nodes": ["a", "via"], "links": []}`)
  expect parse("via via\nvia a via via\na via via a", net) == [
    Pair { source: 1, destination: 1 },
    Pair { source: 1, destination: 0, via: 1 },
    Pair { source: 0, destination: 1, via: 0 },
  ]
}

test "via comes third, in lower case, and before just one known node" {
  expect parse_text(
    each("a b via", "a b via # c", "a b via c a", "a b via c via a")
  ) fails BadLine { number: 1, problem: :not_one_via_node }

  expect parse_text(each("a b VIA c", "a via c", "a via c b", "a b c via a")) fails BadLine {
    number: 1,
    problem: :not_two_names,
  }

  expect parse_text(each("a b via z", "z b via y", "a z via y")) fails BadLine {
    number: 1,
    problem: :mistake(:unknown_node("z")),
  }
}

type Node = Int where 0 <= it <= 2

data Line { pair: (Node, Node)?, via: Node?, has_comment: Bool, is_indented: Bool, ending: Ending }

table Ending | text: Str {
  lf         | "\n"
  cr_lf      | "\r\n"
  cr         | "\r"
}

fn Line.text(self) -> Text {
  names = if @pair is some((from, to)) { "{"abc"[from..=from]} {"abc"[to..=to]}" } else { "" }
  via = if @pair is not none and @via is some(node) { "  via\t{"abc"[node..=node]}" } else { "" }
  indent = if @is_indented { " \t" } else { "" }
  comment = if @has_comment { " # a b" } else { "" }
  "{indent}{names}{via}{comment}{@ending.text}"
}

test "however a list is laid out, it's read as just the pairs that were written" (
  lines: List<Line>,
) {
  written = lines.filter_map(line => line.pair.map(((source, destination)) => {
    Pair { source, destination, via: line.via }
  }))

  expect parse(lines.map(line => line.text()).join(""), network("abc", [])) == written
}
