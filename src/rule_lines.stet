// How a line of the rules file is written. Its kind comes from its own words alone, and this is the
// only place that knows the keywords.
import ./rules { TopicKind }
import ./source { Problem }

// The text is what follows the colon.
pub data Line { kind: Kind, text: Str }

pub type Kind =
  | heading(name: Str, list: Text?)
  | broken_heading(Problem)
  | declaration(Declaration)
  | reason(list: Text?, condition: Text?)
  | staff_note
  | broken(Problem)

// A line that stands outside any document.
pub type Declaration =
  | year
  | setting(name: Str, belongs_above_documents: Bool)
  | topic(name: Str, TopicKind)
  | carry(name: Str, unless: Text?)
  | reset(name: Str)
  | broken(Problem)

pub fn classify(line: Str) -> Line {
  (head, text) = source.split(line) catch problem {
    return Line { kind: broken(line, problem), text: "" }
  }

  words = head.words().list()
  kind: Kind = match words {
    ["year"] => :declaration(:year)
    ["office"] => :declaration(:setting(head, false))
    ["contact" | "due"] => :declaration(:setting(head, true))
    ["list", name] => :declaration(:topic(name, :list))
    ["fact", name] => :declaration(:topic(name, :client_fact))
    ["fact", name, "for", "each", list] => :declaration(:topic(name, :item_fact(list)))
    ["list" | "fact", ..] => :declaration(:broken(unknown(head)))
    ["carry", name] => :declaration(:carry(name, none))
    ["carry", name, "unless", ..] => :declaration(:carry(name, words[3..].join(" ")))
    ["carry", ..] => :declaration(:broken(carry_advice))
    ["reset", name] => :declaration(:reset(name))
    ["reset", ..] => :declaration(:broken(reset_advice))
    ["document", name] => :heading(name, none)
    ["document", name, "for", "each", list] => :heading(name, list)
    ["always"] => :reason(none, none)
    ["when", ..] => :reason(none, words[1..].join(" "))
    ["for", "each", list] => :reason(list, none)
    ["for", "each", list, "when", ..] => :reason(list, words[4..].join(" "))
    ["staff"] => :staff_note
    else => broken(line, unknown(head))
  }

  Line { kind, text }
}

// This is asked of every comment, so it passes over most lines without splitting them.
pub fn is_heading(line: Str) -> Bool {
  begins_as_heading(line) and classify(line).kind is :heading(_, _)
}

fn begins_as_heading(line: Str) -> Bool { line.starts_with("document ") }

// A line that begins as a heading was meant for one, even if it has no colon. The lines under it
// mustn't be taken for those of the document above.
fn broken(line: Str, take problem: Problem) -> Kind {
  if begins_as_heading(line) { :broken_heading(problem) } else { :broken(problem) }
}

const carry_advice = Problem { message: "write `carry NAME` or `carry NAME unless CONDITION`" }
const reset_advice = Problem { message: "write `reset NAME`, which takes no `unless`" }

fn unknown(head: Str) -> Problem {
  Problem { message: "`{head}` isn't a setting, list, fact, document or reason" }
}
