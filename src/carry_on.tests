import json
import time
import ./helpers { network }
import ./pairs as pair_list

// Few enough names that drawn lines often match. No node is named "gone", and z has no link.
type Node = a | b | z | gone
type Way = direct | around | backwards | empty | joined
type Via = c | d
data Listing { from: Node, to: Node, via: Via? = none } where from is not :gone and to is not :gone
type Nodes = lacking | present | other_switch | reversed | too_few
type Ending = measured | failed | timed_out
data Line { from: Node, to: Node, way: Way, result: Ending, nodes: Nodes = :lacking }

table links_of(way: Way) -> List<Text> {
  :direct    => ["ac", "cb"]
  :around    => ["ad", "db"]
  :backwards => ["cb", "ac"]
  :empty     => []
  :joined    => ["ac,cb"]
}

fn Line.passed(self) -> List<Text>? {
  switch: Text = if (@way is :around) == (@nodes is :other_switch) { "c" } else { "d" }
  now: List<Text> = if @way is :empty and @nodes is :present {
    [@from.name]
  } else {
    [@from.name, switch, @to.name]
  }

  match @nodes {
    :lacking => none
    :present | :other_switch => now
    :reversed => now.reversed()
    :too_few => copy now[1..]
  }
}

// A line's nodes make no difference unless it has them, and they're wrong.
fn Line.suits(self, suitable: Line) -> Bool {
  Line { ..self, nodes: :lacking } == suitable and @nodes is :lacking | :present
}

// This is none if the listing has no path, or one that no line has.
table way_now(from: Node, to: Node, via: Via?) -> Way? {
  :a | :b | none or some(:c) => :direct
  :a | :b | some(:d)         => :around
  :b | :a | none or some(:c) => :backwards
  :a | :a | none             => :empty
  :b | :b | none             => :empty
  :z | :z | none             => :empty
  _  | _  | _                => none
}

fn Listing.suitable_line(self) -> Line? {
  Line { from: @from, to: @to, way: try way_now(@from, @to, @via), result: :measured }
}

// The rule in README.md and NOTES.md, one listing at a time.
fn line_for(listings: [Listing], number: Int, lines: [Line]) -> Int? {
  suitable = try listings[number].suitable_line()
  such_lines = List.filled_by(lines.size, i => i).filter(i => lines[i].suits(suitable))
  last_lines = such_lines.last_items(listings.count(other => other.suitable_line() == suitable))
  last_lines.get(listings[..number].count(other => other.suitable_line() == suitable))
}

fn expect_model(listings: [Listing], lines: [Line]) {
  square = network("abcdz", [("ac", 1), ("cb", 1), ("ad", 1), ("db", 2)])
  pairs = listings.map(listing => Pair {
    source: square.node_named(listing.from.name),
    destination: square.node_named(listing.to.name),
    via: listing.via.map(node => square.node_named(node.name)),
  })

  entries = List.filled_by(lines.size, i => Entry {
    source: lines[i].from.name,
    destination: lines[i].to.name,
    result: match lines[i].result {
      :measured => :measured(F64(i) + 0.1)
      :failed => :failed
      :timed_out => :timed_out
    },
    waited: F64(i) / 1000.0,
    path: links_of(lines[i].way),
    nodes: lines[i].passed(),
    detail: "",
    ended: time.Timestamp.of(Moment.epoch() - 1s * i),  // A line's age doesn't count.
  })

  expected = List.filled_by(listings.size, number => line_for(listings, number, lines).map(i => {
    Finding { outcome: :measured(F64(i) + 0.1), waited: 1ms * i, saved_entry: i }
  }))

  expect earlier_findings(square, pairs, routing.find_routes(square, pairs), entries) == expected
}

test "each pair takes the line that a slow model says" (
  listings: List<Listing>,
  lines: List<Line>,
) {
  expect_model(listings, lines)
}

test "so do pairs with more lines than listings, as many, and fewer" {
  listings = [Listing { from: :a, to: :b }, Listing { from: :b, to: :a }]
  lines = [
    Line { from: :a, to: :b, way: :direct, result: :measured },
    Line { from: :a, to: :b, way: :direct, result: :failed },
    Line { from: :a, to: :b, way: each(Way.all), result: :measured },
    Line { from: :b, to: :a, way: :backwards, result: :measured },
  ]

  expect_model(
    List.filled_by(each(0..7), i => listings[i % 2]),
    List.filled_by(each(0..14), i => lines[i % 4]),
  )
}

test "listings with one path share its lines, with or without via" {
  vias: List<Via?> = [:c, :d, none]
  ways: List<Way> = [:direct, :around]
  expect_model(
    List.filled_by(each(0..7), i => Listing { from: :a, to: :b, via: vias[i % 3] }),
    List.filled_by(each(0..10), i => Line {
      from: :a,
      to: :b,
      way: ways[i % 2],
      result: :measured,
    }),
  )
}

test "lines with and without nodes count alike, unless their nodes are wrong" {
  expect_model(
    List.filled(each(0..6), Listing { from: :a, to: :b }),
    List.filled_by(each(0..12), i => Line {
      from: :a,
      to: :b,
      way: :direct,
      result: :measured,
      nodes: Nodes.all[i % 5],
    }),
  )
}

test "every waiting time comes back to the millisecond" {
  expect_model(
    List.filled(1100, Listing { from: :a, to: :a }),
    List.filled(1100, Line { from: :a, to: :a, way: :empty, result: :measured }),
  )
}

// A chain of links from a to b by way of these switches. The links' names are the same whichever
// they are. `is_reversed` lists the nodes, and each link's ends, the other way around.
type Switch = p | q | r
data Cabling { switches: List<Switch>, is_reversed: Bool }

fn Cabling.passed(self) -> List<Text> {
  ["a"] + Set.of(@switches).map(switch => "{switch.name}") + ["b"]
}

fn Cabling.network(self) -> Topology {
  passed = @passed()
  links = List.filled_by(passed.size - 1, i => {
    ends = if @is_reversed { passed[i..i + 2].reversed() } else { copy passed[i..i + 2] }
    "\{\"name\": \"link{i}\", \"between\": {json.encode(ends)}}"
  })

  nodes = if @is_reversed { `["r", "q", "p", "b", "a"]` } else { `["a", "b", "p", "q", "r"]` }
  topology.parse("\{\"nodes\": {nodes}, \"links\": [{links.join(", ")}]}")
}

test "a figure is carried over just if its pair still passes the same nodes, in the same order" (
  then: Cabling,
  now: Cabling,
) {
  (before, after) = (then.network(), now.network())
  pair = pair_list.parse("a b", before)[0]
  finding = Finding { outcome: :measured(940.0), waited: 0s }
  route = routing.find_routes(before, [pair])[0]
  line = Entry.of(before, pair, route, finding, Moment.epoch()).line()

  wanted = pair_list.parse("a b", after)
  found =
    earlier_findings(after, wanted, routing.find_routes(after, wanted), [saved_line.parse(line)])
  expect (found[0] is not none) == (now.passed() == then.passed())
}
