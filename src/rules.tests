import ./edits
import ./samples

const declarations = `
  year: 2026
  office: Harbor Tax
  list employer: Who did you work for in {year}?
  list rental: What did you rent out?
  fact married: Were you married?
  fact managed for each rental: Is {rental} managed?
  `

fn parse_after_declarations(more: Str) -> Rules { parse("{declarations}\n{more}") }

// The first of `more` is line 7.
fn mistakes_in(more: Str) -> List<Text> {
  _ = parse_after_declarations(more) catch mistakes {
    return mistakes.all.map(mistake => "{mistake.line else 0}: {mistake.message}")
  }

  []
}

test "a document keeps its reasons and notes, with the years filled in" {
  rules = parse_after_declarations(`
    document statement for each rental: {year} statement: {rental}
      when managed and married: {rental} is managed
      always: you had it in {last_year}
      staff: Look for a total.
    `)
  managed = Formula.fact(Subject { topic: "managed", item: :unnamed })
  married = Formula.fact(Subject { topic: "married" })
  expect rules.topics["employer"].question == "Who did you work for in 2026?"
  expect rules.documents["statement"] == Document {
    title: `2026 statement: {rental}`,
    list: "rental",
    line: 7,
    reasons: [
      Reason {
        list: "rental",
        condition: :all_of([managed, married]),
        text: `{rental} is managed`,
      },
      Reason { list: "rental", condition: :all_of([]), text: "you had it in 2025" },
    ],
    staff_notes: ["Look for a total."],
  }
}

test "a single document can have a reason for each item" {
  rules = parse_after_declarations("document id: ID\nfor each rental when managed: a\nalways: b")
  expect rules.documents["id"].list is none
  expect rules.documents["id"].reasons.map(reason => reason.list else "-") == ["rental", "-"]
}

const wrong_lines: List<(Text, Text)> = [
  ("year: 2027", "7: `year` is given twice"),
  ("office: Other", "7: `office` is given twice"),
  ("fact married: Again?", "7: `married` is declared twice"),
  ("fact Blind: Q?", "7: a name has only lower-case letters, digits and _"),
  ("fact received: Q?", "7: `received` is a reserved word"),
  ("fact blind:", "7: write a question after the colon"),
  ("fact old for each married: Q?", "7: no list `married` is declared above"),
  (`fact blind: At {rental}?`, `7: {rental} can't be filled in here`),
  ("facts blind: Q?", "7: `facts blind` isn't a setting, list, fact, document or reason"),
  ("always: why", "7: this line belongs under a `document` line"),
  ("document a: A", "7: `a` is never requested: add a `when` or an `always` line under it"),
  ("document a: A\ndocument a: B", "8: `a` is declared twice: put all of its reasons under one"),
  ("document a: A\ndocument b: a", "8: `a` has the same title: put all of the reasons under it"),
  ("document a: A\nwhen maried: why", "8: no fact `maried` is declared above"),
  ("document a: A\nwhen rental: why", "8: `rental` is a list: write `for each rental`"),
  ("document a: A\nfor each employer when managed: why", "8: `managed` needs `for each rental`"),
  (
    "document a for each rental: A\nwhen managed: why",
    `7: put {rental} in the title, so that a client can tell which`,
  ),
  (
    "document a for each rental: \{rental}\nfor each employer: why",
    "8: `a` is already for each of another list",
  ),
]

test "each mistake is reported once, with its line" {
  (more, message) = each(wrong_lines)
  expect mistakes_in(more) == [message]
}

test "`carry` and `reset` lines are read" {
  rules = parse_after_declarations(`
    carry employer: names
    carry rental unless managed and married: whole list
    carry managed unless married: yes or no
    reset married: no
    `)
  managed = Formula.fact(Subject { topic: "managed", item: :unnamed })
  married = Formula.fact(Subject { topic: "married" })
  expect rules.rollovers.keys() == ["employer", "rental", "managed", "married"]
  expect rules.rollovers.values() == [
    Rollover { action: :carry_names, line: 7 },
    Rollover { action: :carry_whole_list, unless: :all_of([managed, married]), line: 8 },
    Rollover { action: :carry_answers([true, false]), unless: married, line: 9 },
    Rollover { action: :reset(false), line: 10 },
  ]
}

test "a `carry` or a `reset` can stand wherever a `fact` can" {
  line = each("carry married: yes", "reset married: yes")
  place =
    each("document a: A\nalways: why\nLINE", "document a: A\nalways: why\n# document b: B\nLINE")
  rules = parse_after_declarations(place.replace("LINE", line))
  expect rules.rollovers.has("married") and rules.documents["a"].reasons.size == 1
}

test "a fact can be named `carry`, `reset` or `unless`" {
  name = each("carry", "reset", "unless")
  rules = parse_after_declarations("fact {name}: Q?\ncarry {name} unless {name}: no")
  expect rules.rollovers[name].unless == :fact(Subject { topic: name })
}

const wrong_rollovers: List<(Text, Text)> = [
  ("carry: yes", "7: write `carry NAME` or `carry NAME unless CONDITION`"),
  ("carry managed for each rental: yes", "7: write `carry NAME` or `carry NAME unless CONDITION`"),
  ("carry blind: yes\nfact blind: Q?", "7: no fact or list `blind` is declared above"),
  ("carry married:", "7: write `yes`, `no` or `yes or no` after the colon"),
  ("carry married: Yes", "7: write `yes`, `no` or `yes or no` after the colon"),
  ("carry married: no or yes", "7: write `yes`, `no` or `yes or no` after the colon"),
  ("carry married: names", "7: write `yes`, `no` or `yes or no` after the colon"),
  ("carry rental: yes", "7: write `names` or `whole list` after the colon"),
  ("carry managed: yes\ncarry rental: names", "7: `managed` needs a `carry rental` line above"),
  ("carry married unless: yes", "7: expected a fact's name at the end of the condition"),
  ("carry married unless blind: yes\nfact blind: Q?", "7: no fact `blind` is declared above"),
  (
    "carry married unless managed: yes",
    "7: `managed` can't be used here, as it isn't a fact about the client",
  ),
  (
    "carry employer unless managed: names",
    "7: `managed` can't be used here, as it isn't a fact about the client or each employer",
  ),
  (
    "carry rental unless rental: names",
    "7: `rental` can't be used here, as it isn't a fact about the client or each rental",
  ),
  ("carry married: yes\ncarry married: no", "8: `married` is already carried or reset on line 7"),
  ("carry married: no\nreset married: no", "8: `married` is already carried or reset on line 7"),
  ("reset married: no\ncarry married: no", "8: `married` is already carried or reset on line 7"),
  ("reset blind: no", "7: no fact or list `blind` is declared above"),
  ("reset married: yes or no", "7: write `yes` or `no` after the colon"),
  ("reset married unless married: no", "7: write `reset NAME`, which takes no `unless`"),
  ("reset rental: no", "7: only a fact about the client can be reset"),
  ("carry rental: names\nreset managed: no", "8: only a fact about the client can be reset"),
]

test "any other form of `carry` or `reset` is a mistake on its line" {
  (more, message) = each(wrong_rollovers)
  expect mistakes_in(more) == [message]
}

test "the year and the office are required" {
  expect parse("office: A") fails Mistakes { all } and all == source.missing("year").all
  expect parse("year: 2026") fails Mistakes { all } and all == source.missing("office").all
  expect parse(`office: {year}`) fails Mistakes { all }
    and all[0].message == "give the `year` above this line"
}

test "a line that makes no sense is a mistake, wherever it is" {
  line = each("nonsense", "non sense: x", "when nonsense: x", "document Bad: x", "document : x")
  for index in 0..=samples.rules_text.lines().size {
    expect parse(edits.with_line(samples.rules_text, index, line)) fails Mistakes { all }
      and all[0].line == index + 1
  }
}

test "no line is ignored" {
  whole = parse(samples.rules_text)
  for text in edits.without_each_line(samples.rules_text) {
    less = parse(text) catch _ { continue }
    expect less != whole
  }
}

test "any kind of line break ends its line, or is a mistake" {
  whole = parse(samples.rules_text)
  for text in edits.with_each_break(samples.rules_text, each(edits.line_breaks)) {
    found = parse(text) catch _ { continue }
    expect found == whole
  }
}

test "a title with an invisible character is the same title" {
  for title in edits.disguises("Photo ID") {
    expect mistakes_in("document a: Photo ID\ndocument b: {title}")
      == ["8: `a` has the same title: put all of the reasons under it"]
  }
}

test "a commented-out document's reasons don't join the document above" {
  expect mistakes_in(`
    document id: Photo ID
      always: we have to confirm who you are
    ##document tip_log for each employer: Tips at {employer}

    fact tips: Did you get tips?
      when tips: you had tips
    `)
    == [
      "12: this line is under the commented-out heading on line 9: "
        + "comment out the rest of its lines, or reword the comment",
    ]
}

// Each line that belongs to a document is indented.
const two_documents = """
  list job: Q?
  fact p: Q?
  document a: A
    always: first

    # A comment ends nothing.
    staff: second
    when p: third
  document b: B
    staff: fourth
    for each job: fifth
    for each job when p: sixth
  """

const required_settings: List<Text> = ["year: 2026", "office: O"]

test "a document has only the reasons and notes that are directly under it" {
  other = each(
    "year: 2026",
    "office: O",
    "fact q: Q?",
    "fact q for each job: Q?",
    "list home: Q?",
    "carry p: yes",
    "carry job unless p: names",
    "reset p: no",
  )
  settings = required_settings.filter(setting => setting != other).join("\n")
  lines = two_documents.lines()
  index = each(2..=12)
  text = edits.with_line("{two_documents}\n{settings}", index, each("", "  ") + other)

  var cut_off = List<Int>()
  for at in index..lines.size {
    if lines[at].starts_with("document") { break }
    if lines[at].starts_with("  ") and not lines[at].contains("#") { cut_off.push(at + 2) }
  }

  if cut_off.is_empty() {
    expect parse(text).documents.map((_, one) => (one.reasons.map(it => it.text), one.staff_notes))
      == [(["first", "third"], ["second"]), (["fifth", "sixth"], ["fourth"])]
  } else {
    expect parse(text) fails Mistakes { all }
      and all.map(one => one.line else 0) == cut_off
      and all.all(one => one.message.contains("ended by line {index + 1}:"))
  }
}

test "a line ends a document even if it or the document has a mistake" {
  (document, fact, first) =
    each(("document a: A", "fact Blind: Q?", "8"), ("document A: A", "fact blind: Q?", "7"))
  expect mistakes_in("{document}\n{fact}\nalways: why") == [
    "{first}: a name has only lower-case letters, digits and _",
    "9: the document above was ended by line 8: move this line directly under a document",
  ]
}

test "the office's deadline and contact come only from above the first document" {
  setting = each("due", "contact")
  without = samples.rules_text.replace("\n{setting}: ", "\n# document old: ")
  lines = without.lines()
  first = lines.find_where(line => line.starts_with("document")) else panic("there's a document")
  indent = each("", "  ", "\t")
  for index in 0..=lines.size {
    text = edits.with_line(without, index, "{indent}{setting}: mine")
    if index <= first {
      book = parse(text)
      expect (if setting == "due" { book.due } else { book.contact }) == "mine"
    } else {
      message = "`{setting}` is the whole office's, and belongs above the documents"
      expect parse(text) fails Mistakes { all } and all[0] == Mistake { line: index + 1, message }
    }
  }
}

test "a deadline is a mistake below a document, whatever else is above it" {
  above = each(
    "document a: A\nalways: why\nfact blind: Q?",
    "document a: A\nalways: why\n# document b: B",
    "due: March 1\ndocument a: A\nalways: why",
    "document A: A\nalways: why\n",
  )
  expect mistakes_in("{above}\ndue: May 1\n").last()
    == "10: `due` is the whole office's, and belongs above the documents"
}

test "a misplaced deadline or contact ends its document, as any setting does" {
  setting = each("due", "contact")
  expect mistakes_in("document a: A\n{setting}: mine\nalways: why") == [
    "8: `{setting}` is the whole office's, and belongs above the documents",
    "9: the document above was ended by line 8: move this line directly under a document",
  ]
}

test "a text in the rules can have a # by itself" {
  rules = parse_after_declarations("document a: Form # 1\nalways: see # 2\nstaff: Copy the # too.")
  document = rules.documents["a"]
  expect document.title == "Form # 1" and document.reasons[0].text == "see # 2"
  expect document.staff_notes == ["Copy the # too."]
}

test "a `document` line with a mistake takes the lines under it, even if it has no colon" {
  heading = each("document a", "document : A", "document a b: A")
  expect mistakes_in("{heading}\nwhen nonsense: why\ndue: May 1")[1..]
    == ["9: `due` is the whole office's, and belongs above the documents"]
}

test "a line that makes no sense ends a document only if it begins as a declaration does" {
  (line, ends) = each(
    ("fact a b: Q?", true),
    ("list: Q?", true),
    ("carry: yes", true),
    ("reset a b: no", true),
    ("fact blind", false),
    ("due date: May 1", false),
    ("document: B", false),
  )
  expect mistakes_in("document a: A\n{line}\nalways: why").size == if ends { 2 } else { 1 }
}
