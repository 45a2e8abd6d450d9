// Runs main with --next-year.
import server/scenarios { CommandResult, run_command, write_file }
import ./main { with_tool }
import ./next_year_model { YearEnd }
import ./samples

const start_next_year = "rules clients --next-year"

const sample_next_year = """
  year: 2027

  client okafor: Ada Okafor
    new_client: no
    owns_home: yes (carried over)
    home_mortgage: yes (carried over)
    employer: Acme Corp (carried over)
    employer: Bluebird Cafe (carried over)
    rental: 12 Elm Street (carried over)
    mortgaged for 12 Elm Street: no (carried over)
    rental: no others (carried over)

  client reyes: Tomás Reyes
    new_client: no

  client lindqvist: Maja Lindqvist
    new_client: no
    rental: none (carried over)

  """

test "--next-year prints a file that the next year's rules accept" with scenarios {
  with_tool(() => {
    expect run_command(start_next_year) == CommandResult { stdout: sample_next_year }
    write_file("clients", sample_next_year)
    expect run_command("rules clients").exit_code == 1
    write_file("rules", samples.rules_text.replace("year: 2026", "year: 2027"))
    expect run_command("rules clients").exit_code == 0
  })
}

test "--next-year can't go with --out or --html" with scenarios {
  option = each("--out packs", "-o packs", "--html")
  with_tool(() => {
    refused = run_command("{start_next_year} {option}")
    expect refused.exit_code == 2 and refused.stdout == ""
    expect refused.stderr.contains("--next-year can't go with --out or --html")
  })
}

test "a mistake in either file is reported the same way with --next-year" with scenarios {
  (file, text) = each(
    ("rules", samples.rules_text + "carry new_client: no"),
    ("rules", samples.rules_text.replace("carry rental", "# carry rental")),
    ("clients", samples.clients_text + "received: passport"),
  )
  with_tool(() => {
    write_file(file, text)
    refused = run_command(start_next_year)
    expect refused.exit_code == 1 and refused.stdout == ""
    expect refused.stderr.starts_with("packs: {file}:") and refused == run_command("rules clients")
  })
}

test "9999 is the last year" with scenarios {
  (year, expected) = each(
    (9998, CommandResult { stdout: "year: 9999\n" }),
    (
      9999,
      CommandResult { exit_code: 1, stderr: "packs: rules: the year 9999 has no next year\n" },
    ),
  )
  with_tool(() => {
    write_file("rules", "year: {year}\noffice: O")
    write_file("clients", "year: {year}")
    expect run_command(start_next_year) == expected
  })
}

test "next year's file is just what the model says" (year_end: YearEnd) with scenarios {
  with_tool(() => {
    write_file("rules", year_end.rules_text())
    write_file("clients", year_end.clients_text())
    expect run_command(start_next_year) == CommandResult { stdout: year_end.expected_file() }
  })
}
