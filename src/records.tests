// Plays the staff's part: copies the intake sheet's `Record:` lines into the clients file, with
// their blanks filled in, and runs again.
import ./cases { Case, Holding, Practice, is_set }
import ./html_layout
import ./intake
import ./packs { Pack }
import ./planned { Planned, item_label }
import ./sheet_model
import ./source
import ./text_layout

data Visit { pack: Pack, records: List<Text> }

// A record is read as it would be copied: to the end of its line, or of its HTML element.
fn visit(rules_text: Str, clients_text: Str, as_html: Bool) -> Visit {
  Planned { book, client, pack } = Planned(rules_text, clients_text)
  page = intake.page(pack, book, client)
  lines = if as_html {
    sheet_model.html_pieces(html_layout.render(page).into_text())
  } else {
    text_layout.render(page).lines().map(line => Text(line.trim()))
  }

  Visit { pack, records: lines.filter_map(line => Text(try line.strip_prefix("Record: "))) }
}

// The rentals and employers that the client has, but the preparer hadn't heard of.
fn new_holdings(practice: Practice, truth: Int) -> List<Holding> {
  var found = List<Holding>()
  for bit, fact in practice.facts {
    holding = fact.holding else continue
    if fact.topic == holding.list and not holding.is_named and is_set(truth, bit) {
      found.push(holding)
    }
  }

  found
}

// Fills in a question's record with the true answers.
fn answered(record: Str, practice: Practice, truth: Int) -> List<Text> {
  news = new_holdings(practice, truth)
  if record.cut_text(" for each one, and then ") is (naming, some(closing)) {
    mine = news.filter(holding => naming == "{holding.list}: NAME")
    return mine.map(holding => naming.replace("NAME", holding.name)) + [Text(closing)]
  }

  head = record.strip_suffix(": yes (or no)") else panic("not a record: {record}")
  var lines = List<Text>()
  for bit, fact in practice.facts {
    answer = if is_set(truth, bit) { "yes" } else { "no" }
    holding = fact.holding else {
      if head == fact.topic { lines.push("{head}: {answer}") }
      continue
    }

    if holding.is_named and head == "{fact.topic} for {holding.name}" {
      lines.push("{head}: {answer}")
    } else if news.has(holding) and head == "{fact.topic} for NAME" {
      lines.push("{head.replace("NAME", holding.name)}: {answer}")
    }
  }

  lines
}

fn Pack.papers_where(self, is_wanted: fn(packs.Status) -> Bool) -> List<Text> {
  @entries
    .filter(entry => is_wanted(entry.status))
    .map(entry => item_label(entry.request.paper.document, entry.request.paper.item))
    .sorted()
}

test "recording the answers gives the true list, and recording that list ends it" (
  case: Case,
  pick: u16,
  as_html: Bool,
) {
  practice = case.practice()
  worlds = practice.worlds(true)
  truth = worlds[worlds.size - 1 - Int(pick) % worlds.size]
  owed = practice.papers.filter(paper => paper.is_owed(truth)).map(paper => {
    if paper.holding is some(one) { "{paper.document}/{one.name}" } else { paper.document }
  })

  var file = copy practice.clients_text
  for record in visit(practice.rules_text, file, as_html).records {
    if record.starts_with("received: ") { continue }
    for line in answered(record, practice, truth) { file.add("{line}\n") }
  }

  second = visit(practice.rules_text, file, as_html)
  expect second.pack.questions.is_empty() and second.pack.undecided_count() == 0
  expect second.pack.papers_where(status => status is :needed(_)) == owed.sorted()

  last = visit(practice.rules_text, file + second.records.join("\n"), as_html)
  expect last.records.is_empty() and last.pack.needed_count() == 0
}

test "a paper's record marks that paper as received, and no other" (case: Case, as_html: Bool) {
  practice = case.practice()
  first = visit(practice.rules_text, practice.clients_text, as_html)
  records = first.records.filter(record => record.starts_with("received: "))
  in_sheet_order = first.pack.entries.filter(entry => entry.status is :needed(_))
    + first.pack.entries.filter(entry => entry.status is :undecided(_))

  expect records.size == in_sheet_order.size
  for index, entry in in_sheet_order {
    paper = entry.request.paper
    var lines = records[index], label = item_label(paper.document, paper.item)
    if paper.item is :unnamed {
      lines = "{paper.document.trim_suffix("_form")}: New\n{lines.replace("NAME", "New")}"
      label = "{paper.document}/New"
    }

    next = visit(practice.rules_text, practice.clients_text + lines, as_html)
    expect next.pack.papers_where(status => status is :received)
      == (first.pack.papers_where(status => status is :received) + [label]).sorted()
  }
}

// Pieces of a line's syntax, for names that could be mistaken for it.
table Piece | text: Str {
  word      | "a"
  space     | " "
  colon     | ":"
  hash      | "#"
  of_item   | "for"
  answer    | "yes"
  topic     | "sold"
  bracket   | "("
}

const one_list = `
  year: 2026
  office: O
  list rental: Which?
  fact sold for each rental: Sold?
  document closing for each rental: Closing for {rental}
    when sold: you sold it
  `

fn settle(name: Str, as_html: Bool) -> Pack? {
  file = "year: 2026\nclient a: A\nrental: {name}\nrental: no others\n"
  first = visit(one_list, file, as_html) catch _ { return none }  // The name itself is refused.
  answer = first.records[0].replace(": yes (or no)", ": yes")
  expect visit(one_list, file + answer, as_html).pack.needed_count() == 1
  visit(one_list, file + first.records[1], as_html).pack
}

test "any name that's accepted can be used in a record" (pieces: List<Piece>, as_html: Bool) {
  name = pieces.map(piece => Text(piece.text)).join("")
  if name.is_blank() { return }
  pack = settle(name, as_html) else return
  expect pack.received_count() == 1 and pack.questions.is_empty()
}

test "a record that's copied with its blank unfilled is refused" (as_html: Bool) {
  file = "year: 2026\nclient a: A\n"
  records = visit(one_list, file, as_html).records
  expect records.size == 3
  for record in records + ["rental: NAME"] {
    expect visit(one_list, file + record, as_html) fails source.Mistakes { .. }
  }
}

test "a list's record is refused if its instructions are copied too" (as_html: Bool) {
  file = "year: 2026\nclient a: A\n"
  words = visit(one_list, file, as_html).records[0].replace("NAME", "Elm").words().list()

  // "Elm for" and "Elm for each" could be the start of a real name.
  for count in 5..=words.size {
    expect visit(one_list, file + words[..count].join(" "), as_html) fails source.Mistakes { .. }
  }
}
