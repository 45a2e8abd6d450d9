// These tests run the real main on a simulated machine.
import server/scenarios { CommandResult, run_command, write_file }
import ./samples

const sample_summary = """
  Client     To bring  Undecided  Received  Questions
  okafor            4          6         1          5
  reyes             2         13         0         14
  lindqvist         0          0         2          0

  """

fn with_tool(scene: fn()) {
  scenarios.run(
    main,
    autostart: false,
    files: [("rules", samples.rules_text), ("clients", samples.clients_text)],
    scene,
  )
}

test "the summary counts each client's papers and questions" with scenarios {
  with_tool(() => {
    expect run_command("rules clients") == CommandResult { stdout: sample_summary }
  })
}

test "mistakes name their file and line" with scenarios {
  with_tool(() => {
    write_file("bad", "year: 26\noffice\n")
    expect run_command("bad clients") == CommandResult {
      exit_code: 1,
      stderr: "packs: bad:1: a year has four digits, as in `year: 2026`\n"
        + "packs: bad:2: this line needs a colon\n",
    }
  })
}

test "a missing file, and help" with scenarios {
  with_tool(() => {
    expect run_command("rules x")
      == CommandResult { exit_code: 2, stderr: "packs: \"x\": no such file or folder\n" }
    expect run_command("--help").stdout.contains("usage")
  })
}
