import ./samples

const declarations = `
  year: 2026
  office: Harbor Tax
  list employer: Who did you work for in {year}?
  list rental: What did you rent out?
  fact married: Were you married?
  fact managed for each rental: Is {rental} managed?
  `

fn parse_after_declarations(more: Str) -> Rules { parse("{declarations}\n{more}") }

// The first of `more` is line 7.
fn mistakes_in(more: Str) -> List<Text> {
  _ = parse_after_declarations(more) catch mistakes {
    return mistakes.all.map(mistake => "{mistake.line else 0}: {mistake.message}")
  }

  []
}

test "a document keeps its reasons and notes, with the years filled in" {
  rules = parse_after_declarations(`
    document statement for each rental: {year} statement: {rental}
      when managed and married: {rental} is managed
      always: you had it in {last_year}
      staff: Look for a total.
    `)
  managed = Formula.fact(Subject { topic: "managed", item: :unnamed })
  married = Formula.fact(Subject { topic: "married" })
  expect rules.topics["employer"].question == "Who did you work for in 2026?"
  expect rules.documents["statement"] == Document {
    title: `2026 statement: {rental}`,
    list: "rental",
    line: 7,
    reasons: [
      Reason {
        list: "rental",
        condition: :all_of([managed, married]),
        text: `{rental} is managed`,
      },
      Reason { list: "rental", condition: :all_of([]), text: "you had it in 2025" },
    ],
    staff_notes: ["Look for a total."],
  }
}

test "a single document can have a reason for each item" {
  rules = parse_after_declarations("document id: ID\nfor each rental when managed: a\nalways: b")
  expect rules.documents["id"].list is none
  expect rules.documents["id"].reasons.map(reason => reason.list else "-") == ["rental", "-"]
}

const wrong_lines: List<(Text, Text)> = [
  ("year: 2027", "7: `year` is given twice"),
  ("office: Other", "7: `office` is given twice"),
  ("fact married: Again?", "7: `married` is declared twice"),
  ("fact Blind: Q?", "7: a name has only lower-case letters, digits and _"),
  ("fact received: Q?", "7: `received` is a reserved word"),
  ("fact blind:", "7: write a question after the colon"),
  ("fact old for each married: Q?", "7: no list `married` is declared above"),
  (`fact blind: At {rental}?`, `7: {rental} can't be filled in here`),
  ("facts blind: Q?", "7: `facts blind` isn't a setting, list, fact, document or reason"),
  ("always: why", "7: this line belongs under a `document` line"),
  ("document a: A", "7: `a` is never requested: add a `when` or an `always` line under it"),
  ("document a: A\ndocument a: B", "8: `a` is declared twice: put all of its reasons under one"),
  ("document a: A\ndocument b: a", "8: `a` has the same title: put all of the reasons under it"),
  ("document a: A\nwhen maried: why", "8: no fact `maried` is declared above"),
  ("document a: A\nwhen rental: why", "8: `rental` is a list: write `for each rental`"),
  ("document a: A\nfor each employer when managed: why", "8: `managed` needs `for each rental`"),
  (
    "document a for each rental: A\nwhen managed: why",
    `7: put {rental} in the title, so that a client can tell which`,
  ),
  (
    "document a for each rental: \{rental}\nfor each employer: why",
    "8: `a` is already for each of another list",
  ),
]

test "each mistake is reported once, with its line" {
  (more, message) = each(wrong_lines)
  expect mistakes_in(more) == [message]
}

test "the year and the office are required" {
  expect parse("office: A") fails Mistakes { all } and all == source.missing("year").all
  expect parse("year: 2026") fails Mistakes { all } and all == source.missing("office").all
  expect parse(`office: {year}`) fails Mistakes { all }
    and all[0].message == "give the `year` above this line"
}

test "a line that makes no sense is a mistake, wherever it is" {
  line = each("nonsense", "non sense: x", "when nonsense: x", "document Bad: x", "document : x")
  for index in 0..=samples.rules_text.lines().size {
    expect parse(samples.with_line(samples.rules_text, index, line)) fails Mistakes { all }
      and all[0].line == index + 1
  }
}

test "no line is ignored" {
  whole = parse(samples.rules_text)
  for text in samples.without_each_line(samples.rules_text) {
    less = parse(text) catch _ { continue }
    expect less != whole
  }
}

test "any kind of line break ends its line, or is a mistake" {
  whole = parse(samples.rules_text)
  for text in samples.with_each_break(samples.rules_text, each(samples.line_breaks)) {
    found = parse(text) catch _ { continue }
    expect found == whole
  }
}

test "a title with an invisible character is the same title" {
  for title in samples.disguises("Photo ID") {
    expect mistakes_in("document a: Photo ID\ndocument b: {title}")
      == ["8: `a` has the same title: put all of the reasons under it"]
  }
}

test "a commented-out document's reasons don't join the document above" {
  expect mistakes_in(`
    document id: Photo ID
      always: we have to confirm who you are
    ##document tip_log for each employer: Tips at {employer}

    fact tips: Did you get tips?
      when tips: you had tips
    `)
    == [
      "12: this line is under the commented-out heading on line 9: "
        + "comment out the rest of its lines, or reword the comment",
    ]
}
