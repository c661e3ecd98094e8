import ./helpers { DrawnEntry, old_line }

test "blank lines don't matter, and a whole last line needs no line end" {
  (contents, count, lacks_line_end) = each(
    ("", 0, false),
    ("\n \t\r\n", 0, false),
    ("\n{old_line}\r\n\r\n{old_line}\n", 2, false),
    ("{old_line}\n{old_line}", 2, true),
    ("{old_line}\n ", 1, true),
  )

  entries = List.filled(count, saved_line.parse(old_line))
  expect parse(contents) == Saved { entries, whole_size: contents.size, lacks_line_end }
}

test "a bad line is refused by its number, which counts blank lines" {
  expect parse("{old_line}\n\nnonsense{each("", "\n", "\n{old_line}")}") fails BadLine {
    number: 3,
    ..,
  }

  expect parse("{old_line}{old_line}") fails BadLine { number: 1, .. }
  expect parse(concat([old_line, "\n", [0xff]])) fails BadLine { number: 2, .. }
}

test "the message has no other line's number" {
  _ = parse("\n\n" + `{"links": []}`) catch e {
    expect "{e}" == "line 3 isn't a saved result: the name at column 2 isn't allowed here"
    return
  }

  expect false
}

test "the beginning of a line is refused if it has a line end" {
  expect parse("{old_line}\n{old_line[..60]}\n{each("", old_line)}") fails BadLine { number: 2, .. }
}

type FewEntries = List<DrawnEntry> where it.size <= 3

test "wherever a crash cuts the file, just its whole lines are kept" (drawn: FewEntries, cut: u16) {
  entries = drawn.map(each => each.entry())
  lines = entries.map(each => each.line())
  written = lines.map(each => "{each}\n").join("")
  size = Int(cut) % (written.size + 1)

  // A line is whole once its last brace is there.
  var count = 0, end = 0
  while count < lines.size and end + lines[count].size <= size {
    end += lines[count].size + 1
    count += 1
  }

  expect parse(written.bytes[..size])
    == Saved { entries: entries[..count], whole_size: min(end, size), lacks_line_end: end > size }
}
