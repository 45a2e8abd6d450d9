// These tests run the real main on a simulated machine, as do those in the run_*.tests files.
import server/scenarios { CommandResult, read_file, run_command }
import ./cases { Case }
import ./model
import ./planned { Planned }
import ./samples
import ./sheet_model

// Starts a machine that has the files `rules` and `clients`.
pub fn with_tool(
  rules_text: Str = samples.rules_text,
  clients_text: Str = samples.clients_text,
  scene: fn(),
) {
  scenarios.run(
    main,
    autostart: false,
    files: [("rules", rules_text), ("clients", clients_text)],
    scene,
  )
}

pub const write_all = "rules clients --out packs"

const sample_summary = """
  Client     To bring  Undecided  Received  Questions
  okafor            4          6         1          5
  reyes             2         13         0         14
  lindqvist         0          0         2          0

  """

test "the summary counts each client's papers and questions" with scenarios {
  with_tool(() => {
    expect run_command("rules clients") == CommandResult { stdout: sample_summary }
  })
}

test "a missing file, and help" with scenarios {
  with_tool(() => {
    expect run_command("rules x")
      == CommandResult { exit_code: 2, stderr: "packs: \"x\": no such file or folder\n" }
    expect run_command("--help").stdout.contains("usage")
  })
}

test "each client gets a folder, with a questionnaire only if there are questions" with scenarios {
  with_tool(() => {
    expect run_command(write_all) == CommandResult { stdout: sample_summary }
    expect read_file("packs/okafor/letter.txt") == samples.sheet("okafor", letter.page)
    expect read_file("packs/okafor/intake.txt") == samples.sheet("okafor", intake.page)
    expect read_file("packs/reyes/questionnaire.txt") == samples.sheet("reyes", questionnaire.page)
    expect read_file("packs/lindqvist/questionnaire.txt") is none
  })
}

test "--html writes pages in place of text" with scenarios {
  with_tool(() => {
    expect run_command("{write_all} --html") == CommandResult { stdout: sample_summary }
    expect read_file("packs/reyes/letter.html") is some(page)
      and page.contains("<p>Dear Tomás Reyes,</p>")
    expect read_file("packs/reyes/letter.txt") is none
  })
}

test "each sheet says just what the model says, as text and as HTML" (case: Case) {
  practice = case.practice()
  Planned { book, client, pack } = Planned(practice.rules_text, practice.clients_text)
  expected = sheet_model.expected_words(model.expected_for(practice), practice)

  expect sheets_for(pack, book, client, false)
      .map(one => (one.name, sheet_model.read_text(one.text)))
    == expected.map(((name, words)) => ("a/{name}.txt", words))
  expect sheets_for(pack, book, client, true)
      .map(one => (one.name, sheet_model.read_html(one.text)))
    == expected.map(((name, words)) => ("a/{name}.html", words))
}

test "`carry` and `reset` lines change no sheet" {
  without = samples.rules_text.replace("\ncarry ", "\n# ").replace("\nreset ", "\n# ")
  books = [rules.parse(samples.rules_text), rules.parse(without)]
  expect not books[0].rollovers.is_empty() and books[1].rollovers.is_empty()

  sheets = books.map(book => clients.parse(samples.clients_text, book)
    .flat_map(client => { sheets_for(packs.plan(book, client), book, client, false) }))
  expect sheets[0] == sheets[1]
}
