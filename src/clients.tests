import ./edits
import ./samples { parse_ann }

test "facts, items and received papers are read" {
  client = parse_ann(`
    owns_home: Yes (Carried over)
    new_client: no
    rental: Unit: 2 (carried over)
    rental: no others
    sold for UNIT: 2: no
    received: photo_id
    received: closing for unit: 2
    `)
  unit = Item.named(0, "Unit: 2")
  expect client.known == Map.of_pairs([
    (Subject { topic: "owns_home" }, true),
    (Subject { topic: "new_client" }, false),
    (Subject { topic: "rental", item: unit }, true),
    (Subject { topic: "rental", item: :unnamed }, false),
    (Subject { topic: "sold", item: unit }, false),
  ])
  expect client.carried
    == Set.of([Subject { topic: "owns_home" }, Subject { topic: "rental", item: unit }])
  expect client.received
    == Set.of([Paper { document: "photo_id" }, Paper { document: "closing", item: unit }])
}

test "what's blank, unknown or left out stays unknown" {
  client = parse_ann("owns_home:\nnew_client: unknown (carried over)\nrental: unknown\nemployer:")
  expect client == Client { id: "lee", name: "Ann Lee" }
}

test "an answer can be recorded below a blank or an unknown" {
  placeholder = each("", "unknown", "unknown (carried over)")
  answers = "owns_home: no\nrental: no others"
  expect parse_ann("owns_home: {placeholder}\nrental: {placeholder}\n{answers}")
    == parse_ann(answers)
}

test "a name can begin with a colon" {
  sold = Subject { topic: "sold", item: :named(0, ":B") }
  expect parse_ann("rental: :B\nsold for :B: yes").known.get(sold) == true
}

test "naming an employer doesn't rule out others" {
  expect not parse_ann("employer: Acme").known.has(Subject { topic: "employer", item: :unnamed })
}

const wrong_lines: List<(Text, Text)> = [
  ("year: 2025", "these clients are for 2025, but the rules are for 2026"),
  ("client lee: Bo Lee\nnonsense: 1", "there's already a client `lee`"),
  ("client ../x: X", "an id has only lower-case letters, digits, _ and -"),
  ("client Bo Lee: X", "write a one-word id, as in `client lee: Ann Lee`"),
  ("client bo:", "write the client's name after the colon"),
  ("own_home: yes", "the rules have no fact or list `own_home`"),
  ("owns_home: maybe", "write yes, no or unknown, and perhaps (carried over)"),
  ("owns_home: yes: no", "write yes, no or unknown, and perhaps (carried over)"),
  ("owns_home: yes\nowns_home: no", "`owns_home` is already answered above"),
  ("owns_home: yes (carried over)\nowns_home: no", "`owns_home` is already answered above"),
  ("owns_home: yes\nowns_home: unknown", "`owns_home` is already answered above"),
  ("owns_home for Elm: yes", "`owns_home` takes no `for`, as a client has just one"),
  ("sold: yes", "say which rental, as `sold for NAME`"),
  ("employer: Elm\nsold for Elm: yes", "there's no `rental: Elm` above, for this client"),
  ("rental: yes", "name each one on a line of its own, as `rental: NAME`"),
  ("rental: N/A", "write a name, none, no others or unknown"),
  ("rental: none (carry over)", "to mark this as last year's, end the line with (carried over)"),
  ("rental: Elm (carried)", "to mark this as last year's, end the line with (carried over)"),
  ("rental for Elm: no", "write `rental: NAME`"),
  ("rental: Élan\nrental: éLAN", "`éLAN` is listed twice"),
  ("rental: none\nrental: Elm", "`rental` is `none`, but one is named: did you mean `no others`?"),
  ("rental: Elm\nrental: none", "`rental` is `none`, but one is named: did you mean `no others`?"),
  ("received: w9", "the rules have no document `w9`"),
  ("employer: Acme\nreceived: w2", "say which employer, as `w2 for NAME`"),
]

test "each mistake is reported once" {
  (lines, message) = each(wrong_lines)
  expect parse_ann(lines) fails Mistakes { all } and all.map(one => one.message) == [message]
}

test "the file has to say its year, and whom a fact is about" {
  book = rules.parse(samples.rules_text)
  expect parse("client a: A", book) fails Mistakes { all } and all == source.missing("year").all
  expect parse("year: 2026\nowns_home: no", book) fails Mistakes { all } and all[0].line == 2
}

test "a line that makes no sense is a mistake, wherever it is" {
  line = each("nonsense", "non sense: x", "received: x", "client Bad: x", "client : x")
  book = rules.parse(samples.rules_text)
  for index in 0..=samples.clients_text.lines().size {
    expect parse(edits.with_line(samples.clients_text, index, line), book) fails Mistakes { all }
      and all[0].line == index + 1
  }
}

test "no line is ignored" {
  book = rules.parse(samples.rules_text)
  whole = parse(samples.clients_text, book)
  for text in edits.without_each_line(samples.clients_text) {
    less = parse(text, book) catch _ { continue }
    expect less != whole
  }
}

test "a line isn't lost behind a word processor's line break" {
  expect parse_ann("# She rang.\u{2028}owns_home: yes") fails Mistakes { .. }
  expect parse_ann("employer: Acme\u{2029}employer: Bolt") fails Mistakes { .. }
}

test "any kind of line break ends its line, or is a mistake" {
  book = rules.parse(samples.rules_text)
  whole = parse(samples.clients_text, book)
  for text in edits.with_each_break(samples.clients_text, each(edits.line_breaks)) {
    found = parse(text, book) catch _ { continue }
    expect found == whole
  }
}

test "a commented-out client's lines don't join the client above" {
  lines = "employer: Acme\n# client bo: Bo\nemployer: Bolt\nreceived: photo_id"
  message = "this line is under the commented-out heading on line 4: "
    + "comment out the rest of its lines, or reword the comment"
  expect parse_ann(lines) fails Mistakes { all }
    and all == [source.Mistake { line: 5, message }, source.Mistake { line: 6, message }]
}

test "other comments, and a client who's commented out whole, are ignored" {
  book = rules.parse(samples.rules_text)
  commented = `
    year: 2026
    client ada: Ada
      # Client called: back Friday
      employer: Acme
      # client moved in June: check the address
      owns_home: yes
    # client bo: Bo
    #   employer: Bolt

    client cy: Cy
      employer: none
    `
  plain =
    "year: 2026\nclient ada: Ada\nemployer: Acme\nowns_home: yes\nclient cy: Cy\nemployer: none"
  expect parse(commented, book) == parse(plain, book)
}

test "an id has at most 255 characters" {
  expect parse_ann("client {"a".repeat(255)}: Ada") succeeds
  expect parse_ann("client {"a".repeat(256)}: Ada\nowns_home: no") fails Mistakes { all }
    and all == [source.Mistake { line: 3, message: "an id has at most 255 characters" }]
}

test "a `client` line with a mistake takes the lines under it, even if it has no colon" {
  heading = each("client bo", "client : Bo", "client bo lee: Bo")
  expect parse_ann("{heading}\nowns_home: maybe") fails Mistakes { all: [one] } and one.line == 3
  expect parse_ann("client: Bo\nowns_home: maybe") fails Mistakes { all } and all.size == 2
}

test "a `for` just before the colon isn't taken to name an item" {
  expect parse_ann("client for : Ann: Lee") succeeds
  expect parse_ann("sold for{each("", " ")}: yes") fails Mistakes { all }
    and all[0].message == "the rules have no fact or list `sold for`"
}
