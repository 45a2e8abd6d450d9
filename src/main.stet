// packs RULES CLIENTS [--only ID] [--out FOLDER] [--html]
// packs RULES CLIENTS --next-year
import cli
import error
import io
import system
import unicode
import ./clients { Client }
import ./html_layout
import ./intake
import ./letter
import ./next_year
import ./output { Sheet }
import ./packs { Pack }
import ./pages { Page }
import ./questionnaire
import ./rules { Rules }
import ./source { Mistakes, Year }
import ./text_layout

// Writes each tax client's request letter, questionnaire and intake sheet.
data Options {
  rules: cli.File,  // the facts, lists and documents
  clients: cli.File,  // what's known about each client
  only: WantedId?,  // limit the run to the client with this id
  out: cli.File?,  // write the packs here; without it, only check the files and print the summary
  html: Bool,  // write pages to print from a browser, in place of plain text
  next_year: Bool,  // print next year's clients file, in place of the summary
}
  where not next_year or (out is none and not html), "--next-year can't go with --out or --html",
    not next_year or only is none, "--next-year can't go with --only"

type WantedId = Text where not it.is_empty(), "needs a client's id"

Options is cli.Cli {
  rules as "RULES", clients as "CLIENTS", only as "--only ID", out as "-o --out FOLDER"
}

// The ways that a run can fail. Each one holds what to tell the user.
type Failure =
  | mistakes(List<Text>)
  | too_tangled(Text)
  | no_next_year(Text)
  | read_failed(Text)
  | no_such_client(Text)
  | write_failed(Text)

fn load<T: Owned>(file: cli.File, parse: fn(Str) -> T fails Mistakes) -> T {
  text = io.read_text(file.path()) catch e { fail Failure.read_failed("{e}") }
  parse(text) catch mistakes {
    fail Failure.mistakes(mistakes.all.map(mistake => {
      place = if mistake.line is some(line) { "{file}:{line}" } else { "{file}" }
      "{place}: {mistake.message}"
    }))
  }
}

fn choose(take everyone: List<Client>, only: Text?, clients_file: cli.File) -> List<Client> {
  // A run is for everyone, or for just the client with that id, and fails only if there's none.
  claim fails == (only is some(wanted) and not everyone.any(client => client.id == wanted))
  claim if succeeds {
    identical(result, everyone.filter(client => only is none or only == client.id))
  }

  id = only else return everyone
  chosen = everyone.filter(client => client.id == id)
  if chosen.is_empty() {
    fail Failure.no_such_client("{clients_file} has no client `{id}`")
  }

  chosen
}

fn sheets_for(pack: Pack, book: Rules, client: Client, as_html: Bool) -> List<Sheet> {
  proved require pack.can_be_worded(book)

  var named: List<(Text, Page)> = [
    ("letter", letter.page(pack, book, client)),
    ("intake", intake.page(pack, book, client)),
  ]
  if not pack.questions.is_empty() {
    named.push(("questionnaire", questionnaire.page(pack, book, client)))
  }

  named.map(((name, page)) => {
    if as_html {
      Sheet { name: "{client.id}/{name}.html", text: html_layout.render(page).into_text() }
    } else {
      Sheet { name: "{client.id}/{name}.txt", text: text_layout.render(page) }
    }
  })
}

fn summary_row(pack: Pack, client: Client) -> List<Text> {
  counts = [pack.needed_count(), pack.undecided_count(), pack.received_count(), pack.questions.size]
  [client.id] + counts.map(count => "{count}")
}

// All that a run has to save and print, with a summary row for each client.
type Paperwork { sheets: List<Sheet> = [], rows: List<List<Text>> = [] }

fn prepare(rules_file: cli.File, book: Rules, chosen: [Client], as_html: Bool) -> Paperwork {
  var paperwork = Paperwork {}
  for client in chosen {
    pack = packs.plan(book, client) catch tangled {
      line = book.documents[tangled.rule].line
      fail Failure.too_tangled(
        "{rules_file}:{line}: `{tangled.rule}` is too tangled to work out for client "
          + "`{client.id}`: split it into several documents, with fewer facts in each"
      )
    }

    paperwork.rows.push(summary_row(pack, client))
    paperwork.sheets.append(sheets_for(pack, book, client, as_html))
  }

  paperwork
}

fn save(folder: cli.File, sheets: [Sheet], only: Text?) {
  output.save(folder.path(), sheets, only) catch e {
    fail Failure.write_failed(match e {
      output.ForeignFile(file) => "{folder} is unchanged, as {file.name} in it was added or edited "
        + "by someone else: move that, or choose another folder"
      output.HoldsEveryone(_) => "{folder} is unchanged, as it has the packs that were written for "
        + "everyone: choose another folder for --only"
      io.Error(problem) => "couldn't save {folder}: {problem}"
      error.Error(problem) => "couldn't save {folder}: {problem}"
    })
  }
}

fn print_summary(take rows: List<List<Text>>) {
  rows.insert(0, ["Client", "To bring", "Undecided", "Received", "Questions"])
  summary = unicode.format_table(rows, [:left, :right, :right, :right, :right])
  io.write_stdout(summary) catch e { fail Failure.write_failed("couldn't print the summary: {e}") }
}

fn print_next_year(rules_file: cli.File, book: Rules, everyone: [Client]) {
  year = Year.of(book.year + 1)
    else fail Failure.no_next_year("{rules_file}: the year {book.year} has no next year")

  var text = "year: {year}\n"
  for client in everyone {
    lines = next_year.plan(book, client) catch tangled {
      fail Failure.too_tangled(
        "{rules_file}:{tangled.rule}: this `unless` is too tangled to work out for client "
          + "`{client.id}`: use fewer facts in it, or record more of that client's"
      )
    }

    text.add(next_year.section(client, lines))
  }

  io.write_stdout(text) catch e {
    fail Failure.write_failed("couldn't print next year's file: {e}")
  }
}

spec fn has_accepted_both_files() -> Bool { rules.parse returned _ and clients.parse returned _ }

spec fn has_given_up() -> Bool { packs.plan failed _ or next_year.plan failed _ }

fn run(options: Options) {
  // Before a save, which is the only way to write a file, and happens at most once.
  claim never uses files except [io.read_text, output.save]
  claim output.save.calls.size <= 1
  claim before output.save(_, _, only) {
    has_accepted_both_files() and choose returned _ and only == options.only and not has_given_up()
  }

  // Before anything is printed. The summary or next year's file comes in one piece.
  claim io.write_stdout.calls.size <= 1
  claim before io.write_stdout(_) {
    has_accepted_both_files() and (options.only is none or choose returned _) and not has_given_up()
  }

  // A run that gives up on any client fails.
  claim if succeeds { not has_given_up() }

  // With --only, mistakes come ahead of an unknown id, and nobody else's pack can stop the run.
  claim before choose(_, only, _) { has_accepted_both_files() and only == options.only }
  claim before packs.plan(_, client, _) { options.only is none or options.only == client.id }

  // With --next-year, no pack is worked out or saved, and the work ends before printing begins.
  claim if options.next_year { packs.plan never called and output.save never called }
  claim before next_year.plan(_, _, _) { io.write_stdout never called }

  book = load(options.rules, text => rules.parse(text))
  everyone = load(options.clients, text => clients.parse(text, book))
  if options.next_year { return print_next_year(options.rules, book, everyone) }

  chosen = choose(everyone, options.only, options.clients)
  paperwork = prepare(options.rules, book, chosen, options.html)
  if options.out is some(folder) { save(folder, paperwork.sheets, options.only) }
  print_summary(paperwork.rows)
}

fn report(exit_code: u8, messages: [Text]) -> u8 {
  for message in messages {
    _ = io.report(exit_code, "packs: {system.unquoted_line(message)}")
  }

  exit_code
}

fn main() -> u8 {
  options = cli.read<Options>("packs") catch e { return cli.report(e) }
  run(options) catch failure {
    return match failure {
      :mistakes(messages) => report(1, messages)
      :too_tangled(message) | :no_next_year(message) => report(1, [message])
      :read_failed(message) | :no_such_client(message) => report(2, [message])
      :write_failed(message) => report(3, [message])
    }
  }

  0
}
