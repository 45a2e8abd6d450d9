// These tests run the real main on a simulated machine.
import server/scenarios {
  CommandResult, check_all_or_nothing, check_concurrent, read_file, run_command, write_file,
}
import ./cases { Case }
import ./model
import ./next_year_model { YearEnd }
import ./planned { Planned }
import ./samples
import ./sheet_model

const sample_summary = """
  Client     To bring  Undecided  Received  Questions
  okafor            4          6         1          5
  reyes             2         13         0         14
  lindqvist         0          0         2          0

  """

// Starts a machine with the files `rules` and `clients`, which are the samples unless they're
// given.
pub fn with_tool(
  rules_text: Str = samples.rules_text,
  clients_text: Str = samples.clients_text,
  scene: fn(),
) {
  scenarios.run(
    main,
    autostart: false,
    files: [("rules", rules_text), ("clients", clients_text)],
    scene,
  )
}

test "the summary counts each client's papers and questions" with scenarios {
  with_tool(() => {
    expect run_command("rules clients") == CommandResult { stdout: sample_summary }
  })
}

test "mistakes name their file and line" with scenarios {
  with_tool(() => {
    write_file("bad", "year: 26\noffice\n")
    expect run_command("bad clients") == CommandResult {
      exit_code: 1,
      stderr: "packs: bad:1: a year has four digits, as in `year: 2026`\n"
        + "packs: bad:2: this line needs a colon\n",
    }
  })
}

test "a missing file, and help" with scenarios {
  with_tool(() => {
    expect run_command("rules x")
      == CommandResult { exit_code: 2, stderr: "packs: \"x\": no such file or folder\n" }
    expect run_command("--help").stdout.contains("usage")
  })
}

const write_all = "rules clients --out packs"

// A client who's left out, and one with nothing left to ask.
fn write_later_clients() {
  (_, some(lindqvist)) = samples.clients_text.cut_text("Maja Lindqvist") else panic("she's there")
  write_file("later", "year: 2026\nclient okafor: Ada Okafor{lindqvist}")
}

test "each client gets a folder, with a questionnaire only if there are questions" with scenarios {
  with_tool(() => {
    expect run_command(write_all) == CommandResult { stdout: sample_summary }
    expect read_file("packs/okafor/letter.txt") == samples.sheet("okafor", letter.page)
    expect read_file("packs/okafor/intake.txt") == samples.sheet("okafor", intake.page)
    expect read_file("packs/reyes/questionnaire.txt") == samples.sheet("reyes", questionnaire.page)
    expect read_file("packs/lindqvist/questionnaire.txt") is none
  })
}

test "--html writes pages in place of text" with scenarios {
  with_tool(() => {
    expect run_command("{write_all} --html") == CommandResult { stdout: sample_summary }
    expect read_file("packs/reyes/letter.html") is some(page)
      and page.contains("<p>Dear Tomás Reyes,</p>")
    expect read_file("packs/reyes/letter.txt") is none
  })
}

test "each sheet says just what the model says, as text and as HTML" (case: Case) {
  practice = case.practice()
  Planned { book, client, pack } = Planned(practice.rules_text, practice.clients_text)
  expected = sheet_model.expected_words(model.expected_for(practice), practice)

  expect sheets_for(pack, book, client, false)
      .map(one => (one.name, sheet_model.read_text(one.text)))
    == expected.map(((name, words)) => ("a/{name}.txt", words))
  expect sheets_for(pack, book, client, true)
      .map(one => (one.name, sheet_model.read_html(one.text)))
    == expected.map(((name, words)) => ("a/{name}.html", words))
}

test "a second run leaves nothing of the first" with scenarios {
  with_tool(() => {
    write_later_clients()
    expect run_command(write_all).exit_code == 0
    expect run_command("rules later --out packs").exit_code == 0
    expect read_file("packs/okafor/letter.txt") is some(text) and text.contains("nothing that we")
    expect read_file("packs/okafor/questionnaire.txt") is none
    expect read_file("packs/reyes/letter.txt") is none
  })
}

test "a file that someone added or edited is never replaced" with scenarios {
  name = each(
    "notes.txt",
    "okafor/letter.txt",
    "okafor/scan.pdf",
    "lindqvist/questionnaire.txt",
    "scans/w2.pdf",
    "okafor/.packs",
  )

  // A folder that someone added has to be moved whole.
  to_move = if name == "scans/w2.pdf" { "scans" } else { name }
  with_tool(() => {
    expect run_command(write_all).exit_code == 0
    write_file("packs/{name}", "mine")
    expect run_command(write_all) == CommandResult {
      exit_code: 3,
      stderr: "packs: packs is unchanged, as {to_move} in it was added or edited by someone else: "
        + "move that, or choose another folder\n",
    }

    expect read_file("packs/{name}") == "mine"
  })
}

test "a file is kept if it's in a folder that no run wrote, or deep in a pack" with scenarios {
  (has_packs, name) =
    each((false, "packs/okafor/letter.txt"), (false, "packs"), (true, "packs/okafor/scans/w2.pdf"))
  with_tool(() => {
    if has_packs { expect run_command(write_all).exit_code == 0 }
    write_file(name, "mine")
    expect run_command(write_all).exit_code == 3
    expect read_file(name) == "mine"
  })
}

test "a copy of a sheet under another name is kept" with scenarios {
  with_tool(() => {
    expect run_command(write_all).exit_code == 0
    sent = samples.sheet("okafor", letter.page)
    write_file("packs/okafor/sent.txt", sent)
    expect run_command(write_all).exit_code == 3
    expect read_file("packs/okafor/sent.txt") == sent
  })
}

test "one client's mistake stops every pack from being written" with scenarios {
  with_tool(() => {
    write_file("clients", samples.clients_text + "owns_hom: yes\n")
    expect run_command(write_all).exit_code == 1
    expect read_file("packs/okafor/letter.txt") is none
  })
}

test "an id that passes the check can be saved, and any other is a mistake" with scenarios {
  id = each("a", "-", "_", "0", ".", "é").repeat(each(1, 2, 128, 254, 255, 256, 5000))
  with_tool(() => {
    write_file("clients", "year: 2026\nclient {id}: Ada")
    checked = run_command("rules clients")
    expect run_command(write_all) == checked
    if checked.exit_code == 0 {
      expect read_file("packs/{id}/letter.txt") is not none
    } else {
      expect checked.exit_code == 1 and checked.stderr.starts_with("packs: clients:2: ")
    }
  })
}

test "whatever fails, the folder has the old packs or the new ones" with scenarios {
  with_tool(() => {
    write_later_clients()
    expect run_command("rules later --out packs").exit_code == 0
    write_file("one", "year: 2026\nclient reyes: Tomás Reyes")
    check_all_or_nothing("rules one --out packs")
  })
}

test "two runs at once act as if one ran after the other" with scenarios {
  with_tool(() => {
    write_later_clients()
    write_file("one", "year: 2026\nclient reyes: Tomás Reyes")
    check_concurrent("rules one --out packs", "rules later --out packs", busy: ["it's busy"])
  })
}

const start_next_year = "rules clients --next-year"

const sample_next_year = """
  year: 2027

  client okafor: Ada Okafor
    new_client: no
    owns_home: yes (carried over)
    home_mortgage: yes (carried over)
    employer: Acme Corp (carried over)
    employer: Bluebird Cafe (carried over)
    rental: 12 Elm Street (carried over)
    mortgaged for 12 Elm Street: no (carried over)
    rental: no others (carried over)

  client reyes: Tomás Reyes
    new_client: no

  client lindqvist: Maja Lindqvist
    new_client: no
    rental: none (carried over)

  """

test "--next-year prints a file that the next year's rules accept" with scenarios {
  with_tool(() => {
    expect run_command(start_next_year) == CommandResult { stdout: sample_next_year }
    write_file("clients", sample_next_year)
    expect run_command("rules clients").exit_code == 1
    write_file("rules", samples.rules_text.replace("year: 2026", "year: 2027"))
    expect run_command("rules clients").exit_code == 0
  })
}

test "--next-year can't go with --out or --html" with scenarios {
  option = each("--out packs", "-o packs", "--html")
  with_tool(() => {
    refused = run_command("{start_next_year} {option}")
    expect refused.exit_code == 2 and refused.stdout == ""
    expect refused.stderr.contains("--next-year can't go with --out or --html")
  })
}

test "a mistake in either file is reported the same way with --next-year" with scenarios {
  (file, text) = each(
    ("rules", samples.rules_text + "carry new_client: no"),
    ("rules", samples.rules_text.replace("carry rental", "# carry rental")),
    ("clients", samples.clients_text + "received: passport"),
  )
  with_tool(() => {
    write_file(file, text)
    refused = run_command(start_next_year)
    expect refused.exit_code == 1 and refused.stdout == ""
    expect refused.stderr.starts_with("packs: {file}:") and refused == run_command("rules clients")
  })
}

test "9999 is the last year" with scenarios {
  (year, expected) = each(
    (9998, CommandResult { stdout: "year: 9999\n" }),
    (
      9999,
      CommandResult { exit_code: 1, stderr: "packs: rules: the year 9999 has no next year\n" },
    ),
  )
  with_tool(() => {
    write_file("rules", "year: {year}\noffice: O")
    write_file("clients", "year: {year}")
    expect run_command(start_next_year) == expected
  })
}

test "`carry` and `reset` lines change no sheet" {
  without = samples.rules_text.replace("\ncarry ", "\n# ").replace("\nreset ", "\n# ")
  books = [rules.parse(samples.rules_text), rules.parse(without)]
  expect not books[0].rollovers.is_empty() and books[1].rollovers.is_empty()

  sheets = books.map(book => clients.parse(samples.clients_text, book)
    .flat_map(client => { sheets_for(packs.plan(book, client), book, client, false) }))
  expect sheets[0] == sheets[1]
}

test "next year's file is just what the model says" (year_end: YearEnd) with scenarios {
  with_tool(() => {
    write_file("rules", year_end.rules_text())
    write_file("clients", year_end.clients_text())
    expect run_command(start_next_year) == CommandResult { stdout: year_end.expected_file() }
  })
}

const desk_rules = """
  year: 2026
  office: Harbor Street Tax
  fact owns_home: Did you own your home?
  list employer: Who did you work for?
  document photo_id: Photo ID
    always: we have to confirm who you are
  document w2 for each employer: Form W-2 from \{employer}
    always: you had wages
  document tax_bills: Property tax bills
    when owns_home: you own your home

  """

const desk_clients = """
  year: 2026
  client ada: Ada
    owns_home: no
    employer: none
  client bo: Bo
    employer: Acme
    employer: Bolt
    employer: no others
    received: w2 for Acme
  client bo-lindqvist: Bo Lindqvist
    owns_home: yes (carried over)
    received: photo_id

  """

test "--only prints one row, as wide as if there were nobody else" with scenarios {
  with_tool(desk_rules, desk_clients, () => {
    expect run_command("rules clients {each("", "--only ada", "--only nobody")} --only bo")
      == CommandResult {
        stdout: "Client  To bring  Undecided  Received  Questions\n"
          + "bo             2          1         1          1\n",
      }
  })
}

test "--only writes that client's sheets, and nobody else's" with scenarios {
  with_tool(desk_rules, desk_clients, () => {
    expect run_command("rules clients --only bo-lindqvist --out desk --html") == CommandResult {
      stdout: "Client        To bring  Undecided  Received  Questions\n"
        + "bo-lindqvist         1          1         1          1\n",
    }

    expect read_file("desk/bo-lindqvist/intake.html") is not none
    expect read_file("desk/bo/intake.html") is none
  })
}

test "an id that nobody has is named, and nothing is written" with scenarios {
  id = each("lindqvist", "reyes", "b", "Bo", "bo ", "bo/")
  with_tool(desk_rules, desk_clients, () => {
    write_file("clients", desk_clients + "# client reyes: Tomas Reyes\n#   owns_home: no\n")
    expect run_command("rules clients --only '{id}' {each("", "--out desk")}")
      == CommandResult { exit_code: 2, stderr: "packs: clients has no client `{id}`\n" }
    expect read_file("desk/.packs") is none
  })
}

test "a mistake anywhere is reported with --only, ahead of an id that nobody has" with scenarios {
  (file, text, line) = each(("rules", desk_rules, 11), ("clients", desk_clients, 13))
  with_tool(desk_rules, desk_clients, () => {
    write_file(file, text + "  owns_boat: yes\n")
    refused = run_command("rules clients --only {each("bo", "reyes")}")
    expect refused.exit_code == 1 and refused.stdout == ""
    expect refused.stderr.starts_with("packs: {file}:{line}: ")
    expect refused == run_command("rules clients")
  })
}

test "--only needs an id, and can't go with --next-year" with scenarios {
  options = each("--only", "--only=", "--only ''", "--only --html", "--only bo --next-year")
  with_tool(desk_rules, desk_clients, () => {
    write_file("rules", "a mistake, which a wrong option comes ahead of")
    refused = run_command("rules clients {options}")
    expect refused.exit_code == 2 and refused.stdout == ""
    expect refused.stderr.lines()[0].contains("--only")
  })
}

test "--only can name an id that looks like an option" with scenarios {
  id = each("-", "-a", "--", "--html", "--out")
  with_tool(desk_rules, desk_clients, () => {
    write_file("clients", desk_clients + "client {id}: Dash")
    expect run_command("rules clients --only={id} --out desk").exit_code == 0
    expect read_file("desk/{id}/letter.txt") is not none
  })
}

test "--only says to choose another folder than the one with everyone's packs" with scenarios {
  with_tool(desk_rules, desk_clients, () => {
    expect run_command(write_all).exit_code == 0
    expect run_command("{write_all} --only bo") == CommandResult {
      exit_code: 3,
      stderr: "packs: packs is unchanged, as it has the packs that were written for everyone: "
        + "choose another folder for --only\n",
    }

    expect read_file("packs/ada/letter.txt") is not none
  })
}

// Each sheet that a client could have in a folder.
fn pack_in(folder: Str, id: Str) -> List<Text?> {
  ["letter", "intake", "questionnaire"].flat_map(sheet => {
    ["txt", "html"].map(kind => read_file("{folder}/{id}/{sheet}.{kind}"))
  })
}

fn cells(summary: Str) -> List<List<Text>> {
  summary.lines().map(row => row.words().map(cell => Text(cell)))
}

test "sheets and counts are the same with --only" (case: Case, others: [Case; 2], as_html: Bool)
    with scenarios {
  // These clients share their rules, and their ids begin alike.
  ids: List<Text> = ["a-2", "a", "aa"]
  practices = [case, others[0], others[1]].map(other => {
    Case { ..other, shape: case.shape, single: case.single, each: case.each }.practice()
  })

  command = if as_html { "rules clients --html" } else { "rules clients" }
  with_tool(() => {
    write_file("rules", practices[0].rules_text)
    write_file(
      "clients",
      List
        .filled_by(ids.size, i => {
          practices[i].clients_text.replace("client a:", "client {ids[i]}:")
        })
        .join(""),
    )

    whole = run_command("{command} --out packs")
    expect whole.exit_code == 0
    rows = cells(whole.stdout)
    for i, id in ids {
      alone = run_command("{command} --only {id} --out desk")
      expect alone.exit_code == 0 and cells(alone.stdout) == [rows[0], rows[i + 1]]
      expect pack_in("desk", id) == pack_in("packs", id)
      expect ids.filter(other => pack_in("desk", other).any(sheet => sheet is not none)) == [id]
    }
  })
}

test "wherever the desk writes new answers, everyone's packs are kept" with scenarios {
  folder = each("desk", "all/packs", "./all/packs/", "all", "all/packs/bo", "all/packs/desk")
  ids: List<Text> = ["ada", "bo", "bo-lindqvist"]
  with_tool(desk_rules, desk_clients, () => {
    write_file("all/.DS_Store", "")
    expect run_command("rules clients --out all/packs").exit_code == 0
    before = ids.map(id => pack_in("all/packs", id))

    // The others needn't even be in the desk's file.
    write_file("clients", "year: 2026\nclient bo: Bo\n  owns_home: no\nclient cy: Cy")
    for id in ["bo", "cy", "bo"] {
      redone = run_command("rules clients --only {id} --out {folder}")
      expect redone.exit_code == if folder.ends_with("desk") { 0 } else { 3 }
      expect ids.map(other => pack_in("all/packs", other)) == before
    }
  })
}

test "whatever fails, the desk has the last client's pack or the next one's" with scenarios {
  with_tool(desk_rules, desk_clients, () => {
    expect run_command("rules clients --only bo --out desk").exit_code == 0
    check_all_or_nothing("rules clients --only ada --out desk")
  })
}

test "a run with --only takes turns with another, or with one for everyone" with scenarios {
  (first, second) = each(("--only ada", "--only bo"), ("--only ada", ""), ("", "--only ada"))
  with_tool(desk_rules, desk_clients, () => {
    check_concurrent("{write_all} {first}", "{write_all} {second}", busy: ["it's busy"])
  })
}

// A line that's added to these rules is line 13.
const tuition_rules = """
  year: 2026
  office: Harbor Street Tax
  fact owns_home: Did you own your home?
  fact tuition: Did you pay tuition?
  list employer: Who did you work for?
  fact tips for each employer: Did you get tips at \{employer}?
  document w2 for each employer: Form W-2 from \{employer}
    always: you had wages
  document tip_log for each employer: Your record of tips at \{employer}
    when tips: you had tips
  document form_1098t: Form 1098-T
    when tuition: you paid tuition

  """

// Returns a clients file in which the first of `lines` is line 3.
fn ada_with(lines: Str) -> Text { "year: 2026\nclient ada: Ada\n{lines}" }

fn expect_mistake(message: Str) {
  expect run_command("rules clients")
    == CommandResult { exit_code: 1, stderr: "packs: {message}\n" }
}

test "a reason under a fact doesn't join the document above" with scenarios {
  more_rules = "fact mortgage: Did you pay a mortgage?\n  when owns_home: only ask homeowners"
  with_tool(
    tuition_rules + more_rules,
    ada_with("owns_home: yes\ntuition: no\nemployer: none"),
    () => {
      expect_mistake(
        "rules:14: the document above was ended by line 13: move this line directly under a document"
      )
    },
  )
}

test "an answer with a remark doesn't become an employer" with scenarios {
  text = each(
    "none — she retired",
    "None. She retired.",
    "none this year",
    "unknown? ask her",
    "yes: Acme",
    "no other employers",
    "none besides Acme",
    "Yes! Communities",
  )
  with_tool(tuition_rules, ada_with("employer: Acme\nemployer: {text}"), () => {
    expect_mistake(
      "clients:4: this begins like an answer: write just a name, none, no others or unknown, and "
        + "put any remark on its own line, after a #. In a real name, follow the answer with a "
        + "space and a capital, as in `Yes Communities` for `Yes! Communities`, or put a word first"
    )
  })
}

test "a deadline or a contact under one document doesn't become everyone's" with scenarios {
  (setting, text) = each(("due", "September 15"), ("contact", "555-0199"))
  more_rules = "document k1: Schedule K-1\n  always: you are a partner\n  {setting}: {text}"
  with_tool(tuition_rules + more_rules, ada_with(""), () => {
    expect_mistake("rules:15: `{setting}` is the whole office's, and belongs above the documents")
  })
}

test "a private note after a name isn't printed" with scenarios {
  line = each("client bo: Bo # slow payer", "employer: Acme # left in June")
  with_tool(tuition_rules, ada_with("tuition: no\n{line}"), () => {
    expect_mistake("clients:4: a name can't have a # by itself: put the note on its own line")
  })
}

test "two spellings don't make two employers" with scenarios {
  (first, second) = each(("Macy's", "Macy’s"), ("Işık Holding", "IŞIK HOLDING"), ("İpek", "ipek"))
  with_tool(
    tuition_rules,
    ada_with("employer: {first}\nemployer: {second}\nreceived: w2 for {second}"),
    () => { expect_mistake("clients:4: `{second}` is listed twice") },
  )
}

test "a name is found by either spelling, and printed as its list's line has it" with scenarios {
  lines = """
    tuition: no
    employer: Macy's
    employer: Macys
    employer: Işık Holding
    employer: Isik Holding
    employer: İpek
    employer: no others
    tips for MACY’S: yes
    tips for Macys: no
    tips for IŞIK HOLDING: no
    tips for ipek: no
    received: w2 for Macy’s
    received: w2 for IŞIK HOLDING
    received: w2 for ipek
    """
  with_tool(tuition_rules, ada_with(lines), () => {
    expect run_command(write_all) == CommandResult {
      stdout: "Client  To bring  Undecided  Received  Questions\n"
        + "ada            3          1         3          1\n",
    }

    expect read_file("packs/ada/letter.txt") is some(text)
      and text.lines().filter_map(line => line.trim().strip_prefix("[ ] "))
        == ["Form W-2 from Macys", "Form W-2 from Isik Holding", "Your record of tips at Macy's"]
  })
}

test "settings, notes and names that are nearly mistakes are accepted, and the names carry"
    with scenarios {
  more_rules = """

      # Ask the bursar if it's late.
      staff: Copy the student # from it.
    fact mortgage: Did you pay a mortgage?
    carry employer: names
    carry tips: yes or no
    document form_1098: Form 1098
      when owns_home and mortgage: you paid a mortgage
    """
  names = ["Yes Bank", "No Other Place", "No. 5", "Nordstrom", "NONE THIS YEAR", "Apt #B", "Macy's"]
  with_tool(() => {
    settings = "Tax\n  due: March 1\ncontact: 555-0142"
    write_file("rules", tuition_rules.replace("Tax", settings) + more_rules)
    write_file(
      "clients",
      "year: 2026\nclient ada: Ada #late\n"
        + names.map(name => "  employer: {name}\n").join("")
        + "  employer: Işık Holding\n  tips for Macy’s: yes\n  tips for IŞIK HOLDING: no\n",
    )
    expect run_command(start_next_year) == CommandResult {
      stdout: "year: 2027\n\nclient ada: Ada #late\n"
        + names.map(name => "  employer: {name} (carried over)\n").join("")
        + "  tips for Macy's: yes (carried over)\n"
        + "  employer: Işık Holding (carried over)\n"
        + "  tips for Işık Holding: no (carried over)\n",
    }
  })
}

// A line that's added to these rules is line 11.
const family_rules = """
  year: 2026
  office: Harbor Street Tax
  fact married: Were you married?
  fact kids: Did any children live with you?
  list employer: Who did you work for?
  document births: Birth certificates
    when married and kids: you file jointly
    when not married and kids: you head a household
  document w2 for each employer: Form W-2 from \{employer}
    always: you had wages

  """

test "a clients file from a word processor is read like any other" with scenarios {
  with_tool(() => {
    write_file("rules", family_rules)
    write_file(
      "clients",
      "\u{feff}year: 2026\r\nclient ada: Ada\r\n\tkids:\r\n\tkids: Yes\r\n\temployer: None.\r\n"
        + "client bo: Bo\r\n  employer:\u{a0}Acme   Corp\r\n  received: w2 for ACME CORP\r\n",
    )
    expect run_command(write_all) == CommandResult {
      stdout: "Client  To bring  Undecided  Received  Questions\n"
        + "ada            1          0         0          0\n"
        + "bo             0          2         1          2\n",
    }
  })
}

test "a condition can be nested 199 deep, and no deeper" with scenarios {
  (opening, closing) = each(("not ", ""), ("(", ")"))
  depth = each(199, 200)
  with_tool(() => {
    condition = "{opening.repeat(depth)}married{closing.repeat(depth)}"
    write_file("rules", family_rules + "document status: Proof of status\n  when {condition}: why")
    married = if opening == "(" { "yes" } else { "no" }
    write_file(
      "clients",
      "year: 2026\nclient ada: Ada\nmarried: {married}\nkids: no\nemployer: none",
    )
    if depth == 200 {
      return expect_mistake("rules:12: this condition is nested too deeply")
    }

    expect run_command("rules clients") == CommandResult {
      stdout: "Client  To bring  Undecided  Received  Questions\n"
        + "ada            1          0         0          0\n",
    }
  })
}
