// These tests run the real main on a simulated machine.
import server/scenarios { CommandResult, run_command, write_file }

fn refusal(message: Str) -> CommandResult {
  CommandResult { exit_code: 2, stderr: "prober: {message}\n" }
}

test "a topology that's missing or wrong is refused" with scenarios {
  scenarios.run(main, autostart: false, () => {
    expect run_command("--topology net.json") == refusal(`"net.json": no such file or folder`)
    write_file("net.json", `{"nodes": ["a", "a"], "links": []}`)
    expect run_command("--topology net.json") == refusal("net.json: two nodes are named a")
  })
}
