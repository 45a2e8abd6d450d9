// Runs main on files with mistakes, and on odd ones that it has to accept.
import server/scenarios { CommandResult, read_file, run_command, write_file }
import ./main { with_tool, write_all }

fn expect_mistake(rules_text: Str, clients_text: Str, message: Str) {
  with_tool(rules_text, clients_text, () => {
    expect run_command("rules clients")
      == CommandResult { exit_code: 1, stderr: "packs: {message}\n" }
  })
}

test "mistakes name their file and line" with scenarios {
  with_tool(() => {
    write_file("bad", "year: 26\noffice\n")
    expect run_command("bad clients") == CommandResult {
      exit_code: 1,
      stderr: "packs: bad:1: a year has four digits, as in `year: 2026`\n"
        + "packs: bad:2: this line needs a colon\n",
    }
  })
}

// A line that's added to these rules is line 13.
const tuition_rules = """
  year: 2026
  office: Harbor Street Tax
  fact owns_home: Did you own your home?
  fact tuition: Did you pay tuition?
  list employer: Who did you work for?
  fact tips for each employer: Did you get tips at \{employer}?
  document w2 for each employer: Form W-2 from \{employer}
    always: you had wages
  document tip_log for each employer: Your record of tips at \{employer}
    when tips: you had tips
  document form_1098t: Form 1098-T
    when tuition: you paid tuition

  """

// Returns a clients file in which the first of `lines` is line 3.
fn ada_with(lines: Str) -> Text { "year: 2026\nclient ada: Ada\n{lines}" }

test "a reason under a fact doesn't join the document above" with scenarios {
  more_rules = "fact mortgage: Did you pay a mortgage?\n  when owns_home: only ask homeowners"
  expect_mistake(
    tuition_rules + more_rules,
    ada_with("owns_home: yes\ntuition: no\nemployer: none"),
    "rules:14: the document above was ended by line 13: move this line directly under a document",
  )
}

test "an answer with a remark doesn't become an employer" with scenarios {
  text = each(
    "none — she retired",
    "None. She retired.",
    "none this year",
    "unknown? ask her",
    "yes: Acme",
    "no other employers",
    "none besides Acme",
    "Yes! Communities",
  )
  expect_mistake(
    tuition_rules,
    ada_with("employer: Acme\nemployer: {text}"),
    "clients:4: this begins like an answer: write just a name, none, no others or unknown, and "
      + "put any remark on its own line, after a #. In a real name, follow the answer with a "
      + "space and a capital, as in `Yes Communities` for `Yes! Communities`, or put a word first",
  )
}

test "a deadline or a contact under one document doesn't become everyone's" with scenarios {
  (setting, text) = each(("due", "September 15"), ("contact", "555-0199"))
  more_rules = "document k1: Schedule K-1\n  always: you are a partner\n  {setting}: {text}"
  expect_mistake(
    tuition_rules + more_rules,
    ada_with(""),
    "rules:15: `{setting}` is the whole office's, and belongs above the documents",
  )
}

test "a private note after a name isn't printed" with scenarios {
  line = each("client bo: Bo # slow payer", "employer: Acme # left in June")
  expect_mistake(
    tuition_rules,
    ada_with("tuition: no\n{line}"),
    "clients:4: a name can't have a # by itself: put the note on its own line",
  )
}

test "two spellings don't make two employers" with scenarios {
  (first, second) = each(("Macy's", "Macy’s"), ("Işık Holding", "IŞIK HOLDING"), ("İpek", "ipek"))
  lines = "employer: {first}\nemployer: {second}\nreceived: w2 for {second}"
  expect_mistake(tuition_rules, ada_with(lines), "clients:4: `{second}` is listed twice")
}

test "a name is found by either spelling, and printed as its list's line has it" with scenarios {
  lines = """
    tuition: no
    employer: Macy's
    employer: Macys
    employer: Işık Holding
    employer: Isik Holding
    employer: İpek
    employer: no others
    tips for MACY’S: yes
    tips for Macys: no
    tips for IŞIK HOLDING: no
    tips for ipek: no
    received: w2 for Macy’s
    received: w2 for IŞIK HOLDING
    received: w2 for ipek
    """
  with_tool(tuition_rules, ada_with(lines), () => {
    expect run_command(write_all) == CommandResult {
      stdout: "Client  To bring  Undecided  Received  Questions\n"
        + "ada            3          1         3          1\n",
    }

    expect read_file("packs/ada/letter.txt") is some(text)
      and text.lines().filter_map(line => line.trim().strip_prefix("[ ] "))
        == ["Form W-2 from Macys", "Form W-2 from Isik Holding", "Your record of tips at Macy's"]
  })
}

test "settings, notes and names that are nearly mistakes are accepted, and the names carry"
    with scenarios {
  more_rules = """

      # Ask the bursar if it's late.
      staff: Copy the student # from it.
    fact mortgage: Did you pay a mortgage?
    carry employer: names
    carry tips: yes or no
    document form_1098: Form 1098
      when owns_home and mortgage: you paid a mortgage
    """
  names = ["Yes Bank", "No Other Place", "No. 5", "Nordstrom", "NONE THIS YEAR", "Apt #B", "Macy's"]
  settings = "Tax\n  due: March 1\ncontact: 555-0142"
  clients_text = "year: 2026\nclient ada: Ada #late\n"
    + names.map(name => "  employer: {name}\n").join("")
    + "  employer: Işık Holding\n  tips for Macy’s: yes\n  tips for IŞIK HOLDING: no\n"
  with_tool(tuition_rules.replace("Tax", settings) + more_rules, clients_text, () => {
    expect run_command("rules clients --next-year") == CommandResult {
      stdout: "year: 2027\n\nclient ada: Ada #late\n"
        + names.map(name => "  employer: {name} (carried over)\n").join("")
        + "  tips for Macy's: yes (carried over)\n"
        + "  employer: Işık Holding (carried over)\n"
        + "  tips for Işık Holding: no (carried over)\n",
    }
  })
}

// A line that's added to these rules is line 11.
const family_rules = """
  year: 2026
  office: Harbor Street Tax
  fact married: Were you married?
  fact kids: Did any children live with you?
  list employer: Who did you work for?
  document births: Birth certificates
    when married and kids: you file jointly
    when not married and kids: you head a household
  document w2 for each employer: Form W-2 from \{employer}
    always: you had wages

  """

test "a clients file from a word processor is read like any other" with scenarios {
  clients_text =
    "\u{feff}year: 2026\r\nclient ada: Ada\r\n\tkids:\r\n\tkids: Yes\r\n\temployer: None.\r\n"
      + "client bo: Bo\r\n  employer:\u{a0}Acme   Corp\r\n  received: w2 for ACME CORP\r\n"
  with_tool(family_rules, clients_text, () => {
    expect run_command(write_all) == CommandResult {
      stdout: "Client  To bring  Undecided  Received  Questions\n"
        + "ada            1          0         0          0\n"
        + "bo             0          2         1          2\n",
    }
  })
}

fn rules_when(condition: Str) -> Text {
  family_rules + "document status: Proof of status\n  when {condition}: why"
}

test "a condition can be nested 199 deep, and no deeper" with scenarios {
  (opening, closing, married) = each(("not ", "", "no"), ("(", ")", "yes"))
  deepest = "{opening.repeat(199)}married{closing.repeat(199)}"
  ada = ada_with("married: {married}\nkids: no\nemployer: none")
  if each(false, true) {
    too_deep = rules_when("{opening}{deepest}{closing}")
    return expect_mistake(too_deep, ada, "rules:12: this condition is nested too deeply")
  }

  with_tool(rules_when(deepest), ada, () => {
    expect run_command("rules clients") == CommandResult {
      stdout: "Client  To bring  Undecided  Received  Questions\n"
        + "ada            1          0         0          0\n",
    }
  })
}
