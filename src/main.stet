// packs RULES CLIENTS
import cli
import io
import system
import ./clients
import ./rules
import ./source { Mistakes }

// Checks a tax preparer's rules and clients.
data Options { rules: cli.File, clients: cli.File }

Options is cli.Cli { rules as "RULES", clients as "CLIENTS" }

// The ways that a run can fail. Each one holds what to tell the user.
type Failure = mistakes(List<Text>) | read_failed(Text)

fn load<T: Owned>(file: cli.File, parse: fn(Str) -> T fails Mistakes) -> T {
  text = io.read_text(file.path()) catch e { fail Failure.read_failed("{e}") }
  parse(text) catch mistakes {
    fail Failure.mistakes(mistakes.all.map(mistake => {
      place = if mistake.line is some(line) { "{file}:{line}" } else { "{file}" }
      "{place}: {mistake.message}"
    }))
  }
}

fn run(options: Options) {
  book = load(options.rules, text => rules.parse(text))
  everyone = load(options.clients, text => clients.parse(text, book))
  Console.print(everyone.size.with_noun("client", "clients"))
}

fn report(exit_code: u8, messages: [Text]) -> u8 {
  for message in messages {
    _ = io.report(exit_code, "packs: {system.unquoted_line(message)}")
  }

  exit_code
}

fn main() -> u8 {
  options = cli.read<Options>("packs") catch e { return cli.report(e) }
  run(options) catch failure {
    return match failure {
      :mistakes(messages) => report(1, messages)
      :read_failed(message) => report(2, [message])
    }
  }

  0
}
