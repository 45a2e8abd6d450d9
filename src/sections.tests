// Checks, for both files, whom each line belongs to when there are comments or declarations among
// them.
import ./clients
import ./edits
import ./rules
import ./samples
import ./source

test "commenting out a client, or the start of one, changes no other client" {
  book = rules.parse(samples.rules_text)
  whole = clients.parse(samples.clients_text, book)
  mark = each(edits.comment_marks)
  var accepted = 0
  for text in edits.with_each_commented_out(samples.clients_text, "client", mark) {
    rest = clients.parse(text, book) catch _ { continue }
    expect rest.size == whole.size - 1 and rest.all(client => whole.has(client))
    accepted += 1
  }

  expect accepted == whole.size
}

test "commenting out a document, or the start of one, changes no other document" {
  whole = rules.parse(samples.rules_text).documents
  mark = each(edits.comment_marks)
  var accepted = 0
  for text in edits.with_each_commented_out(samples.rules_text, "document", mark) {
    rest = rules.parse(text).documents catch _ { continue }
    expect rest.size == whole.size - 1 and rest.all((name, document) => whole[name] == document)
    accepted += 1
  }

  expect accepted == whole.size
}

// What a line does. An `owned` one needs a client or a document, and a `free` one doesn't. A
// `declaring` one ends a document, but not a client.
type Role = heading | ending | declaring | owned | free

// N stands for the line's position, which keeps names apart.
table Line        | role: Role | in_clients: Str        | in_rules: Str {
  heading         | :heading   | "client cN: C"         | "document dN: DN"
  answer          | :owned     | "job: JN"              | "always: why"
  condition       | :owned     | "p: unknown"           | "when p: why"
  other_owned     | :owned     | "received: id"         | "for each job: why"
  staff           | :owned     | "job:"                 | "staff: note"
  commented       | :ending    | "# client cN: C"       | "#document dN: DN"
  loosely_spaced  | :ending    | "## # client  cN :"    | " # # document\tdN for each job : D"
  note_as_heading | :ending    | "# client Called: why" | "# document Élan for each One:"
  capitalized     | :free      | "# Client cN: C"       | "# document dN For Each job: D"
  more_words      | :free      | "# client moved in: x" | "# document this better: x"
  no_word         | :free      | "# client: x"          | "# document dN for each: D"
  no_colon        | :free      | "# client cN"          | "# document dN"
  longer_keyword  | :free      | "# clients cN: C"      | "# see document dN: D"
  other_file      | :free      | "# document dN: D"     | "# client cN: C"
  commented_line  | :free      | "# job: J"             | "# always: why"
  setting         | :declaring | "year: 2026"           | "fact fN: Q?"
  list            | :declaring | ""                     | "list lN: Q?"
  blank           | :free      | ""                     | ""
}

// Each file begins with six lines, which end inside a client or a document.
const rules_start = "year: 2026\noffice: O\nlist job: Q?\nfact p: Q?\ndocument id: ID\nalways: why"
const clients_start = "year: 2026\n\n\n\nclient a: A\njob: J"

// Returns the number of each line that has lost its heading, with that of the line to blame.
fn strays(lines: [Line], is_rules: Bool) -> List<(Int, Int)> {
  List.filled_by(lines.size, at => at).filter_map(at => {
    if lines[at].role is not :owned { return none }

    start = lines[..at].find_last_where(line => line.role is :heading | :ending) else 0
    end = try lines[start..at].find_where(line => line.ends_section(is_rules))
    (at + 7, start + end + 7)
  })
}

fn Line.ends_section(self, is_rules: Bool) -> Bool {
  @role is :ending or (is_rules and @role is :declaring)
}

fn mistakes_in(lines: [Line], is_rules: Bool) -> List<source.Mistake> {
  var text: Text = if is_rules { rules_start } else { clients_start }
  for at, line in lines {
    text.add("\n" + (if is_rules { line.in_rules } else { line.in_clients }).replace("N", "{at}"))
  }

  {
    if is_rules { _ = rules.parse(text) } else { _ = clients.parse(text, rules.parse(rules_start)) }
  } catch mistakes {
    return mistakes.all.filter(mistake => not mistake.message.contains("is never requested"))
  }

  []
}

test "a line is a mistake just if what it would belong to has been ended" (lines: List<Line>) {
  is_rules = each(false, true)
  expected = strays(lines, is_rules)
  found = mistakes_in(lines, is_rules)
  expect found.map(mistake => mistake.line else 0) == expected.map(stray => stray.0)
  for at, mistake in found { expect mistake.message.contains("line {expected[at].1}:") }
}

test "each kind of line ends a client or a document, or doesn't" {
  line = each(Line.all)
  is_rules = each(false, true)
  expect mistakes_in([line, :answer], is_rules).is_empty() != line.ends_section(is_rules)
}
