import time
import ./entry { Verdict }
import ./helpers { network }

// Few enough names that drawn lines often match. No node is named "gone", and z has no link.
type Node = a | b | z | gone
type Way = direct | around | backwards | empty | joined
data Listing { from: Node, to: Node } where from is not :gone and to is not :gone
data Line { from: Node, to: Node, way: Way, result: Verdict }

table links_of(way: Way) -> List<Text> {
  :direct    => ["ac", "cb"]
  :around    => ["ad", "db"]
  :backwards => ["cb", "ac"]
  :empty     => []
  :joined    => ["ac,cb"]
}

table way_now(from: Node, to: Node) -> Way? {
  :a | :b => :direct
  :b | :a => :backwards
  :a | :a => :empty
  :b | :b => :empty
  :z | :z => :empty
  _  | _  => none
}

// The ticket's rule, one listing at a time.
fn line_for(listings: [Listing], number: Int, lines: [Line]) -> Int? {
  listing = listings[number]
  way = try way_now(listing.from, listing.to)
  suitable = Line { from: listing.from, to: listing.to, way, result: :measured }
  such_lines = List.filled_by(lines.size, i => i).filter(i => lines[i] == suitable)
  last_lines = such_lines.last_items(listings.count(other => other == listing))
  last_lines.get(listings[..number].count(other => other == listing))
}

fn expect_model(listings: [Listing], lines: [Line]) {
  square = network("abcdz", [("ac", 1), ("cb", 1), ("ad", 1), ("db", 2)])
  pairs = listings.map(listing => Pair {
    source: square.node_named(listing.from.name),
    destination: square.node_named(listing.to.name),
  })

  entries = List.filled_by(lines.size, i => Entry {
    source: lines[i].from.name,
    destination: lines[i].to.name,
    result: lines[i].result,
    mbits: if lines[i].result is :measured { some(some(F64(i) + 0.1)) } else { some(none) },
    waited: F64(i) / 1000.0,
    path: links_of(lines[i].way),
    detail: "",
    ended: time.Timestamp.of(Moment.epoch() - 1s * i),  // A line's age doesn't count.
  })

  expected = List.filled_by(listings.size, number => line_for(listings, number, lines).map(i => {
    Finding { outcome: :measured(F64(i) + 0.1), waited: 1ms * i, saved_entry: i }
  }))

  expect earlier_findings(square, pairs, routing.find_routes(square, pairs), entries) == expected
}

test "each pair takes the line that a slow model says" (
  listings: List<Listing>,
  lines: List<Line>,
) {
  expect_model(listings, lines)
}

test "so do pairs with more lines than listings, as many, and fewer" {
  listings = [Listing { from: :a, to: :b }, Listing { from: :b, to: :a }]
  lines = [
    Line { from: :a, to: :b, way: :direct, result: :measured },
    Line { from: :a, to: :b, way: :direct, result: :failed },
    Line { from: :a, to: :b, way: each(Way.all), result: :measured },
    Line { from: :b, to: :a, way: :backwards, result: :measured },
  ]

  expect_model(
    List.filled_by(each(0..7), i => listings[i % 2]),
    List.filled_by(each(0..14), i => lines[i % 4]),
  )
}

test "every waiting time comes back to the millisecond" {
  expect_model(
    List.filled(1100, Listing { from: :a, to: :a }),
    List.filled(1100, Line { from: :a, to: :a, way: :empty, result: :measured }),
  )
}
