// These tests run the real main on a simulated machine.
import server/scenarios { CommandResult, run_command }

fn with_tool(scene: fn()) {
  scenarios.run(main, autostart: false, files: [("in", "One, two.")], scene)
}

test "it prints the cleaned text" with scenarios {
  with_tool(() => {
    expect run_command("in") == CommandResult { stdout: "one  two\n" }
  })
}
