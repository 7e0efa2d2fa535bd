// These tests run the real main on a simulated machine.
import server/scenarios { CommandResult, run_command, start_command, write_file }

fn with_tool(scene: fn()) {
  text = "The cat sat. The cat ran!\nSat the dog?"
  scenarios.run(main, autostart: false, files: [("in", text), ("empty", "")], scene)
}

test "it lists what reaches the minimum, with ties in byte order" with scenarios {
  with_tool(() => {
    expect run_command("--min 2 in")
      == CommandResult { stdout: "3\tthe\n2\tcat\n2\tsat\n2\tthe cat\n" }
    expect run_command("--min 2 --max-words 1 in")
      == CommandResult { stdout: "3\tthe\n2\tcat\n2\tsat\n" }
    expect run_command("-m 3 -j 1 --chunk-size 1 in") == CommandResult { stdout: "3\tthe\n" }
    expect run_command("in empty in") == CommandResult { stdout: "6\tthe\n" }
    expect run_command("in") == CommandResult {}
    expect run_command("--min 1 empty") == CommandResult {}
  })
}

test "phrases overlap, have up to five words, and stop at the end of a sentence" with scenarios {
  with_tool(() => {
    write_file("laugh", "ha ha ha ha ha ha. Ha ha")
    expect run_command("--min 1 laugh").stdout
      == "8\tha\n6\tha ha\n4\tha ha ha\n3\tha ha ha ha\n2\tha ha ha ha ha\n"
  })
}

test "ties are in byte order across lengths" with scenarios {
  with_tool(() => {
    write_file("ties", "é. ab. a z. a'b. 9. 10")
    expect run_command("--min 1 ties").stdout
      == "1\t10\n1\t9\n1\ta\n1\ta z\n1\ta'b\n1\tab\n1\tz\n1\té\n"
  })
}

test "nothing is listed if any file can't be read" with scenarios {
  with_tool(() => {
    expect run_command("--min 1 in x")
      == CommandResult { exit_code: 1, stderr: "phrases: \"x\": no such file or folder\n" }
  })
}

test "a wrong command line is refused" with scenarios {
  with_tool(() => {
    for arguments in [
      "", "--min 0 in", "-n 0 in", "-n 6 in", "--threads 0 in", "--chunk-size 0 in", "-",
    ] {
      refusal = run_command(arguments)
      expect (refusal.exit_code, refusal.stdout) == (2, "")
    }
  })
}

test "a reader that goes away ends the tool quietly" with scenarios {
  with_tool(() => {
    process = start_command("--min 1 in")
    process.close_output()
    expect process.wait_for_exit(1m) == 141
  })
}
