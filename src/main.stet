// The command line: reads the engineer's files, and reports.
import cli
import io
import ./topology

// Checks a network's topology.
data Options {
  topology: cli.File,  // the network's nodes, links and routes, as JSON
}

Options is cli.Cli { topology as "--topology FILE" }

fn main() -> u8 {
  options = cli.read<Options>("prober") catch e { return cli.report(e) }
  contents = io.read(options.topology.path()) catch e { return io.report(2, "prober: {e}") }
  network = topology.parse(contents) catch e {
    return io.report(2, "prober: {options.topology}: {e}")
  }

  Console.print("{network.nodes.size} nodes, {network.links.size} links")
  0
}
