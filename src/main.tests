// These tests run the real main on a simulated machine.
import server/scenarios { CommandResult, run_command, start_command }

fn with_tool(scene: fn()) {
  text = "The cat sat. The cat ran!\nSat the dog?"
  scenarios.run(main, autostart: false, files: [("in", text), ("empty", "")], scene)
}

test "it lists what reaches the minimum, with ties in byte order" with scenarios {
  with_tool(() => {
    expect run_command("--min 2 in") == CommandResult { stdout: "3\tthe\n2\tcat\n2\tsat\n" }
    expect run_command("-m 3 -j 1 --chunk-size 1 in") == CommandResult { stdout: "3\tthe\n" }
    expect run_command("in empty in") == CommandResult { stdout: "6\tthe\n" }
    expect run_command("in") == CommandResult {}
    expect run_command("--min 1 empty") == CommandResult {}
  })
}

test "nothing is listed if any file can't be read" with scenarios {
  with_tool(() => {
    expect run_command("--min 1 in x")
      == CommandResult { exit_code: 1, stderr: "phrases: \"x\": no such file or folder\n" }
  })
}

test "a wrong command line is refused" with scenarios {
  with_tool(() => {
    for arguments in ["", "--min 0 in", "--threads 0 in", "--chunk-size 0 in", "-"] {
      refusal = run_command(arguments)
      expect (refusal.exit_code, refusal.stdout) == (2, "")
    }
  })
}

test "a reader that goes away ends the tool quietly" with scenarios {
  with_tool(() => {
    process = start_command("--min 1 in")
    process.close_output()
    expect process.wait_for_exit(1m) == 141
  })
}
