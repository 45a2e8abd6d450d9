// Runs main with --only, as the front desk does.
import server/scenarios {
  CommandResult, check_all_or_nothing, check_concurrent, read_file, run_command, write_file,
}
import ./cases { Case }
import ./main { with_tool, write_all }

const desk_rules = """
  year: 2026
  office: Harbor Street Tax
  fact owns_home: Did you own your home?
  list employer: Who did you work for?
  document photo_id: Photo ID
    always: we have to confirm who you are
  document w2 for each employer: Form W-2 from \{employer}
    always: you had wages
  document tax_bills: Property tax bills
    when owns_home: you own your home

  """

const desk_clients = """
  year: 2026
  client ada: Ada
    owns_home: no
    employer: none
  client bo: Bo
    employer: Acme
    employer: Bolt
    employer: no others
    received: w2 for Acme
  client bo-lindqvist: Bo Lindqvist
    owns_home: yes (carried over)
    received: photo_id

  """

test "--only prints one row, as wide as if there were nobody else" with scenarios {
  with_tool(desk_rules, desk_clients, () => {
    expect run_command("rules clients {each("", "--only ada", "--only nobody")} --only bo")
      == CommandResult {
        stdout: "Client  To bring  Undecided  Received  Questions\n"
          + "bo             2          1         1          1\n",
      }
  })
}

test "--only writes that client's sheets, and nobody else's" with scenarios {
  with_tool(desk_rules, desk_clients, () => {
    expect run_command("rules clients --only bo-lindqvist --out desk --html") == CommandResult {
      stdout: "Client        To bring  Undecided  Received  Questions\n"
        + "bo-lindqvist         1          1         1          1\n",
    }

    expect read_file("desk/bo-lindqvist/intake.html") is not none
    expect read_file("desk/bo/intake.html") is none
  })
}

test "an id that nobody has is named, and nothing is written" with scenarios {
  id = each("lindqvist", "reyes", "b", "Bo", "bo ", "bo/")
  with_tool(desk_rules, desk_clients, () => {
    write_file("clients", desk_clients + "# client reyes: Tomas Reyes\n#   owns_home: no\n")
    expect run_command("rules clients --only '{id}' {each("", "--out desk")}")
      == CommandResult { exit_code: 2, stderr: "packs: clients has no client `{id}`\n" }
    expect read_file("desk/.packs") is none
  })
}

test "a mistake anywhere is reported with --only, ahead of an id that nobody has" with scenarios {
  (file, text, line) = each(("rules", desk_rules, 11), ("clients", desk_clients, 13))
  with_tool(desk_rules, desk_clients, () => {
    write_file(file, text + "  owns_boat: yes\n")
    refused = run_command("rules clients --only {each("bo", "reyes")}")
    expect refused.exit_code == 1 and refused.stdout == ""
    expect refused.stderr.starts_with("packs: {file}:{line}: ")
    expect refused == run_command("rules clients")
  })
}

test "--only needs an id, and can't go with --next-year" with scenarios {
  options = each("--only", "--only=", "--only ''", "--only --html", "--only bo --next-year")
  with_tool(desk_rules, desk_clients, () => {
    write_file("rules", "a mistake, which a wrong option comes ahead of")
    refused = run_command("rules clients {options}")
    expect refused.exit_code == 2 and refused.stdout == ""
    expect refused.stderr.lines()[0].contains("--only")
  })
}

test "--only can name an id that looks like an option" with scenarios {
  id = each("-", "-a", "--", "--html", "--out")
  with_tool(desk_rules, desk_clients, () => {
    write_file("clients", desk_clients + "client {id}: Dash")
    expect run_command("rules clients --only={id} --out desk").exit_code == 0
    expect read_file("desk/{id}/letter.txt") is not none
  })
}

test "--only says to choose another folder than the one with everyone's packs" with scenarios {
  with_tool(desk_rules, desk_clients, () => {
    expect run_command(write_all).exit_code == 0
    expect run_command("{write_all} --only bo") == CommandResult {
      exit_code: 3,
      stderr: "packs: packs is unchanged, as it has the packs that were written for everyone: "
        + "choose another folder for --only\n",
    }

    expect read_file("packs/ada/letter.txt") is not none
  })
}

// Each sheet that a client could have in a folder.
fn pack_in(folder: Str, id: Str) -> List<Text?> {
  ["letter", "intake", "questionnaire"].flat_map(sheet => {
    ["txt", "html"].map(kind => read_file("{folder}/{id}/{sheet}.{kind}"))
  })
}

fn cells(summary: Str) -> List<List<Text>> {
  summary.lines().map(row => row.words().map(cell => Text(cell)))
}

test "sheets and counts are the same with --only" (case: Case, others: [Case; 2], as_html: Bool)
    with scenarios {
  // These clients share their rules, and their ids begin alike.
  ids: List<Text> = ["a-2", "a", "aa"]
  practices = [case, others[0], others[1]].map(other => {
    Case { ..other, shape: case.shape, single: case.single, each: case.each }.practice()
  })

  command = if as_html { "rules clients --html" } else { "rules clients" }
  with_tool(() => {
    write_file("rules", practices[0].rules_text)
    write_file(
      "clients",
      List
        .filled_by(ids.size, i => {
          practices[i].clients_text.replace("client a:", "client {ids[i]}:")
        })
        .join(""),
    )

    whole = run_command("{command} --out packs")
    expect whole.exit_code == 0
    rows = cells(whole.stdout)
    for i, id in ids {
      alone = run_command("{command} --only {id} --out desk")
      expect alone.exit_code == 0 and cells(alone.stdout) == [rows[0], rows[i + 1]]
      expect pack_in("desk", id) == pack_in("packs", id)
      expect ids.filter(other => pack_in("desk", other).any(sheet => sheet is not none)) == [id]
    }
  })
}

test "wherever the desk writes new answers, everyone's packs are kept" with scenarios {
  folder = each("desk", "all/packs", "./all/packs/", "all", "all/packs/bo", "all/packs/desk")
  ids: List<Text> = ["ada", "bo", "bo-lindqvist"]
  with_tool(desk_rules, desk_clients, () => {
    write_file("all/.DS_Store", "")
    expect run_command("rules clients --out all/packs").exit_code == 0
    before = ids.map(id => pack_in("all/packs", id))

    // The others needn't even be in the desk's file.
    write_file("clients", "year: 2026\nclient bo: Bo\n  owns_home: no\nclient cy: Cy")
    for id in ["bo", "cy", "bo"] {
      redone = run_command("rules clients --only {id} --out {folder}")
      expect redone.exit_code == if folder.ends_with("desk") { 0 } else { 3 }
      expect ids.map(other => pack_in("all/packs", other)) == before
    }
  })
}

test "whatever fails, the desk has the last client's pack or the next one's" with scenarios {
  with_tool(desk_rules, desk_clients, () => {
    expect run_command("rules clients --only bo --out desk").exit_code == 0
    check_all_or_nothing("rules clients --only ada --out desk")
  })
}

test "a run with --only takes turns with another, or with one for everyone" with scenarios {
  (first, second) = each(("--only ada", "--only bo"), ("--only ada", ""), ("", "--only ada"))
  with_tool(desk_rules, desk_clients, () => {
    check_concurrent("{write_all} {first}", "{write_all} {second}", busy: ["it's busy"])
  })
}
