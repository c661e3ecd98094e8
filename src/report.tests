import ./helpers { lines_in, network }

test "a long path, a long wait and a long list are printed in full" {
  letters = "abcdefghijklmnopqrstuvwxyz"
  names = List.filled_by(25, i => "{letters[i..i + 2]}")
  line = network(letters, names.map(name => (copy name, 1)))
  pairs = List.filled(2000, Pair { source: 0, destination: 25 })
  findings = List.filled(2000, Finding { outcome: :measured(123456.789), waited: 50h + 1ms })

  text = format(line, pairs, routing.find_routes(line, pairs), findings)
  expect lines_in(text) == List.filled(2000, "a z measured 123456.789 180000.001 {names.join(",")}")
}
