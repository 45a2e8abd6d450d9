// Runs main with --out, on folders that already have something in them, and through failures.
import server/scenarios {
  CommandResult, check_all_or_nothing, check_concurrent, read_file, run_command, write_file,
}
import ./letter
import ./main { with_tool, write_all }
import ./samples

// A client who's left out, and one with nothing left to ask.
fn write_later_clients() {
  (_, some(lindqvist)) = samples.clients_text.cut_text("Maja Lindqvist") else panic("she's there")
  write_file("later", "year: 2026\nclient okafor: Ada Okafor{lindqvist}")
}

test "a second run leaves nothing of the first" with scenarios {
  with_tool(() => {
    write_later_clients()
    expect run_command(write_all).exit_code == 0
    expect run_command("rules later --out packs").exit_code == 0
    expect read_file("packs/okafor/letter.txt") is some(text) and text.contains("nothing that we")
    expect read_file("packs/okafor/questionnaire.txt") is none
    expect read_file("packs/reyes/letter.txt") is none
  })
}

test "a file that someone added or edited is never replaced" with scenarios {
  name = each(
    "notes.txt",
    "okafor/letter.txt",
    "okafor/scan.pdf",
    "lindqvist/questionnaire.txt",
    "scans/w2.pdf",
    "okafor/.packs",
  )

  // A folder that someone added has to be moved whole.
  to_move = if name == "scans/w2.pdf" { "scans" } else { name }
  with_tool(() => {
    expect run_command(write_all).exit_code == 0
    write_file("packs/{name}", "mine")
    expect run_command(write_all) == CommandResult {
      exit_code: 3,
      stderr: "packs: packs is unchanged, as {to_move} in it was added or edited by someone else: "
        + "move that, or choose another folder\n",
    }

    expect read_file("packs/{name}") == "mine"
  })
}

test "a file is kept if it's in a folder that no run wrote, or deep in a pack" with scenarios {
  (has_packs, name) =
    each((false, "packs/okafor/letter.txt"), (false, "packs"), (true, "packs/okafor/scans/w2.pdf"))
  with_tool(() => {
    if has_packs { expect run_command(write_all).exit_code == 0 }
    write_file(name, "mine")
    expect run_command(write_all).exit_code == 3
    expect read_file(name) == "mine"
  })
}

test "a copy of a sheet under another name is kept" with scenarios {
  with_tool(() => {
    expect run_command(write_all).exit_code == 0
    sent = samples.sheet("okafor", letter.page)
    write_file("packs/okafor/sent.txt", sent)
    expect run_command(write_all).exit_code == 3
    expect read_file("packs/okafor/sent.txt") == sent
  })
}

test "one client's mistake stops every pack from being written" with scenarios {
  with_tool(() => {
    write_file("clients", samples.clients_text + "owns_hom: yes\n")
    expect run_command(write_all).exit_code == 1
    expect read_file("packs/okafor/letter.txt") is none
  })
}

test "an id that passes the check can be saved, and any other is a mistake" with scenarios {
  id = each("a", "-", "_", "0", ".", "é").repeat(each(1, 2, 128, 254, 255, 256, 5000))
  with_tool(() => {
    write_file("clients", "year: 2026\nclient {id}: Ada")
    checked = run_command("rules clients")
    expect run_command(write_all) == checked
    if checked.exit_code == 0 {
      expect read_file("packs/{id}/letter.txt") is not none
    } else {
      expect checked.exit_code == 1 and checked.stderr.starts_with("packs: clients:2: ")
    }
  })
}

test "whatever fails, the folder has the old packs or the new ones" with scenarios {
  with_tool(() => {
    write_later_clients()
    expect run_command("rules later --out packs").exit_code == 0
    write_file("one", "year: 2026\nclient reyes: Tomás Reyes")
    check_all_or_nothing("rules one --out packs")
  })
}

test "two runs at once act as if one ran after the other" with scenarios {
  with_tool(() => {
    write_later_clients()
    write_file("one", "year: 2026\nclient reyes: Tomás Reyes")
    check_concurrent("rules one --out packs", "rules later --out packs", busy: ["it's busy"])
  })
}
