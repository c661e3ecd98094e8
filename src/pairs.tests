import ./helpers { network }

fn parse_text(text: Str) -> List<(Int, Int)> {
  parse(text, network("abc", [])).map(pair => (Int(pair.source), Int(pair.destination)))
}

test "pairs keep their order and their repeats" {
  expect parse_text("b c\na b\nb c\na a") == [(1, 2), (0, 1), (1, 2), (0, 0)]
}

test "blank lines, comments and extra spaces are skipped" {
  expect parse_text("") == []
  expect parse_text("# a b\n\n  a \t c  # the long way\r\n") == [(0, 2)]
}

test "a comment doesn't swallow the pairs after a carriage return" {
  expect parse_text("# source destination\ra b\rb c\r") == [(0, 1), (1, 2)]
}

test "a bad line is refused with its number" {
  expect parse_text(each("\n", "\r\n", "\r") + each("a", "a b c", "a # b")) fails BadLine {
    number: 2,
    problem: :not_two_names,
  }

  expect parse_text(each("a z", "z a")) fails BadLine {
    number: 1,
    problem: :mistake(:unknown_node("z")),
  }
}

type Node = Int where 0 <= it <= 2

data Line { pair: (Node, Node)?, has_comment: Bool, is_indented: Bool, ending: Ending }

table Ending | text: Str {
  lf         | "\n"
  cr_lf      | "\r\n"
  cr         | "\r"
}

fn Line.text(self) -> Text {
  names = if @pair is some((from, to)) { "{"abc"[from..=from]} {"abc"[to..=to]}" } else { "" }
  indent = if @is_indented { " \t" } else { "" }
  comment = if @has_comment { " # a b" } else { "" }
  "{indent}{names}{comment}{@ending.text}"
}

test "however a list is laid out, it's read as just the pairs that were written" (
  lines: List<Line>,
) {
  written = lines.filter_map(line => line.pair).map(((from, to)) => (Int(from), Int(to)))
  expect parse_text(lines.map(line => line.text()).join("")) == written
}
