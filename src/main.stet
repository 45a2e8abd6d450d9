// packs RULES CLIENTS
import cli
import io
import system
import unicode
import ./clients
import ./packs
import ./rules
import ./source { Mistakes }

// Works out which documents each tax client has to bring, and what's left to ask them.
data Options { rules: cli.File, clients: cli.File }

Options is cli.Cli { rules as "RULES", clients as "CLIENTS" }

// The ways that a run can fail. Each one holds what to tell the user.
type Failure = mistakes(List<Text>) | read_failed(Text) | write_failed(Text)

fn load<T: Owned>(file: cli.File, parse: fn(Str) -> T fails Mistakes) -> T {
  text = io.read_text(file.path()) catch e { fail Failure.read_failed("{e}") }
  parse(text) catch mistakes {
    fail Failure.mistakes(mistakes.all.map(mistake => {
      place = if mistake.line is some(line) { "{file}:{line}" } else { "{file}" }
      "{place}: {mistake.message}"
    }))
  }
}

fn run(options: Options) {
  book = load(options.rules, text => rules.parse(text))
  everyone = load(options.clients, text => clients.parse(text, book))
  var rows: List<List<Text>> = [["Client", "To bring", "Undecided", "Received", "Questions"]]
  for client in everyone {
    pack = packs.plan(book, client)
    counts = [
      pack.needed_count(),
      pack.undecided_count(),
      pack.received_count(),
      pack.questions.size,
    ]
    rows.push([client.id] + counts.map(count => "{count}"))
  }

  summary = unicode.format_table(rows, [:left, :right, :right, :right, :right])
  io.write_stdout(summary) catch e { fail Failure.write_failed("{e}") }
}

fn report(exit_code: u8, messages: [Text]) -> u8 {
  for message in messages {
    _ = io.report(exit_code, "packs: {system.unquoted_line(message)}")
  }

  exit_code
}

fn main() -> u8 {
  options = cli.read<Options>("packs") catch e { return cli.report(e) }
  run(options) catch failure {
    return match failure {
      :mistakes(messages) => report(1, messages)
      :read_failed(message) => report(2, [message])
      :write_failed(message) => report(3, [message])
    }
  }

  0
}
