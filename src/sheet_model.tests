// What each sheet should say, worked out from the model and not from the pack, and what a reader
// sees on a sheet. Layout is left out of both, so that text and HTML have the same words.
import html
import ./cases { Cause, Fact, Holding, Paper, Practice }
import ./model { Expected, Outcome, fact_label }

fn words(text: Str) -> Text { text.words().list().join(" ") }

// A heading's underline is dropped, and a line to write on becomes ___.
pub fn read_text(sheet: Str) -> Text {
  words(
    sheet.lines()
      .filter(line => not line.starts_with("--"))
      .join("\n")
      .replace("_".repeat(74), "___")
  )
}

// The pieces of text in a page's body, with its boxes, bullets and lines spelled as in plain text.
pub fn html_pieces(sheet: Str) -> List<Text> {
  var pieces = List<Text>(), piece = ""
  for token in html.tokens(sheet) {
    if token is :text(text) {
      piece.add(if text == "•" { "-" } else { text[..] })
      continue
    }

    pieces.push(replace(edit piece, ""))
    :start(tag) = token else continue
    if tag.name == "header" { pieces.clear() }
    if tag.get("class") == "box" { pieces.push("[ ]") }
    if tag.get("class") == "answer line" { pieces.push("___") }
  }

  pieces
}

pub fn read_html(sheet: Str) -> Text { words(html_pieces(sheet).join(" ")) }

fn named_in(list: Str, practice: Practice) -> List<Text> {
  practice.facts.filter_map(fact => {
    if fact.topic == list and fact.holding is some(one) and one.is_named { one.name } else { none }
  })
}

fn called(holding: Holding, practice: Practice) -> Text {
  if holding.is_named { return holding.name }
  "any {if named_in(holding.list, practice).is_empty() { "" } else { "other " }}{holding.list}"
}

fn title(paper: Paper, practice: Practice) -> Text {
  holding = paper.holding else return "Single"
  "The {holding.list} form of {called(holding, practice)}"
}

fn why(are_all_certain: Bool, causes: [Cause]) -> Text {
  var reasons = List<Text>()
  for cause in causes {
    place = if cause.holding is some(one) and cause.number != 1 { " at {one.name}" } else { "" }
    reasons.push_unique("r{cause.number}{place}")
  }

  "Why: {if are_all_certain { "" } else { "at least one of these applies: " }}{reasons.join("; ")}"
}

fn statement(fact: Fact, practice: Practice) -> Text {
  label = fact.topic[..1].upper_ascii() + fact.topic[1..]
  answer = if fact.value == true { "yes" } else { "no" }
  holding = fact.holding else return "{label}: {answer}"
  if fact.topic != holding.list { return "{label} ({holding.name}): {answer}" }
  if holding.is_named { return "{label}: {holding.name}" }
  known = named_in(holding.list, practice)
  if known.is_empty() { "{label}: none" } else { "{label}: none besides {known.join("; ")}" }
}

fn question(fact: Fact, expected: Expected, practice: Practice) -> Text {
  holding = fact.holding else return "Is {fact.topic} so?"
  list = holding.list
  if fact.topic == list {
    known = named_in(list, practice)
    if known.is_empty() { return "Which {list}? List each one, or write \"none\"." }
    return "Which {list}? We already know of: {known.join("; ")}. List any others, or write \"none\"."
  }

  if holding.is_named {
    return if fact.topic == "y" {
      "{holding.name}: Is y so?"
    } else {
      "Is {fact.topic} so at {holding.name}?"
    }
  }

  parent = expected.questions.find_where(one => one.topic == list) else panic("its list is asked")
  place = if fact.topic == "y" { "" } else { " at that {list}" }
  "For each one that you listed in question {parent + 1}: Is {fact.topic} so{place}?"
}

fn waits_for(outcome: Outcome, fact: Fact) -> Bool {
  outcome is :undecided(facts) and facts.any(one => fact_label(one) == fact_label(fact))
}

fn letter(expected: Expected, practice: Practice) -> Text {
  var lines: List<Text> = ["O Documents for your 2026 tax return Dear Ann,"]
  if practice.papers.any(paper => paper.is_received) {
    lines.push("Thank you for what you've already given us.")
  }

  needed = expected.papers.filter_map(((paper, outcome)) => {
    :needed(are_all_certain, causes) = outcome else return none
    "[ ] {title(paper, practice)} {why(are_all_certain, causes)}"
  })

  count = expected.questions.size
  if not needed.is_empty() {
    lines.push("Please bring the following: {needed.join(" ")}")
  } else if count == 0 {
    lines.push("There's nothing that we need you to bring.")
  } else {
    lines.push("There's nothing for you to bring yet.")
  }

  if count > 0 {
    lines.push("We may need more. To help us finish your list, please answer the")
    lines.push(if count == 1 { "question enclosed." } else { "{count} questions enclosed." })
  }

  if not expected.assumptions.is_empty() {
    lines.push("We carried these over from last year. Please tell us if any has changed, as your")
    lines.push("list could change too:")
    for fact in expected.assumptions { lines.push("- {statement(fact, practice)}") }
  }

  lines.join(" ") + " Thank you, O"
}

fn questionnaire(expected: Expected, practice: Practice) -> Text {
  var lines: List<Text> = [
    "O Questions for Ann, tax year 2026 Each answer could change what you need to bring.",
    "If you aren't sure, say so, and we'll work it out with you.",
  ]
  for index, fact in expected.questions {
    titles =
      expected.papers.filter(one => waits_for(one.1, fact)).map(one => title(one.0, practice))
    lines.push("{index + 1}. {question(fact, expected, practice)} Could add: {titles.join("; ")}")
    lines.push(if fact.holding?.is_named == false { "___" } else { "[ ] Yes [ ] No [ ] Not sure" })
  }

  lines.join(" ")
}

fn reference(name: Str, holding: Holding?) -> Text {
  one = holding else return name
  "{name} for {if one.is_named { one.name[..] } else { "NAME" }}"
}

fn handling(paper: Paper, practice: Practice) -> Text {
  note = if paper.holding is some(one) { "Note: Look for {called(one, practice)}. " } else { "" }
  "{note}Record: received: {reference(paper.document, paper.holding)}"
}

fn section(heading: Str, points: [Text]) -> Text {
  if points.is_empty() { "" } else { "{heading} {points.join(" ")}" }
}

fn intake(expected: Expected, practice: Practice) -> Text {
  var collect = List<Text>(), undecided = List<Text>(), received = List<Text>(), ask = List<Text>()
  for (paper, outcome) in expected.papers {
    name = title(paper, practice)
    match outcome {
      :not_needed => {}
      :received => received.push("- {name}")
      :needed(are_all_certain, causes) =>
        collect.push("[ ] {name} {why(are_all_certain, causes)} {handling(paper, practice)}")
      :undecided(_) => {
        var numbers = List<Text>()
        for index, fact in expected.questions {
          if waits_for(outcome, fact) { numbers.push("{index + 1}") }
        }

        noun = if numbers.size == 1 { "question" } else { "questions" }
        undecided.push(
          "[ ] {name} Depends on {noun} {numbers.join(", ")} {handling(paper, practice)}"
        )
      }
    }
  }

  for index, fact in expected.questions {
    record = if fact.topic == fact.holding?.list {
      "{fact.topic}: NAME for each one, and then {fact.topic}: no others"
    } else {
      "{reference(fact.topic, fact.holding)}: yes (or no)"
    }

    ask.push("{index + 1}. {question(fact, expected, practice)} Record: {record}")
  }

  confirm = expected.assumptions.map(fact => "[ ] {statement(fact, practice)}")
  is_done = collect.is_empty() and ask.is_empty()
  lines: List<Text> = [
    "O Intake sheet for Ann (a), tax year 2026",
    if is_done {
      "There's nothing to collect, and there are no open questions."
    } else {
      ""
    },
    section("Collect", collect),
    section("Ask (if the client isn't sure, record nothing)", ask),
    section("Confirm that these haven't changed since last year", confirm),
    section("Undecided (accept these if they're offered)", undecided),
    section("Already received (don't ask again)", received),
  ]
  words(lines.join(" "))
}

// Returns the name and the words of each sheet that the client should get.
pub fn expected_words(expected: Expected, practice: Practice) -> List<(Text, Text)> {
  var sheets: List<(Text, Text)> = [
    ("letter", letter(expected, practice)),
    ("intake", intake(expected, practice)),
  ]
  if not expected.questions.is_empty() {
    sheets.push(("questionnaire", questionnaire(expected, practice)))
  }

  sheets
}
