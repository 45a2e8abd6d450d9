import unicode
import ./edits
import ./samples

// The first of `lines` is line 3.
fn parse_ann(lines: Str) -> Client {
  parse("year: 2026\nclient lee: Ann Lee\n{lines}", rules.parse(samples.rules_text))[0]
}

test "facts, items and received papers are read" {
  client = parse_ann(`
    owns_home: Yes (Carried over)
    new_client: no
    rental: Unit: 2 (carried over)
    rental: no others
    sold for UNIT: 2: no
    received: photo_id
    received: closing for unit: 2
    `)
  unit = Item.named(0, "Unit: 2")
  expect client.known == Map.of_pairs([
    (Subject { topic: "owns_home" }, true),
    (Subject { topic: "new_client" }, false),
    (Subject { topic: "rental", item: unit }, true),
    (Subject { topic: "rental", item: :unnamed }, false),
    (Subject { topic: "sold", item: unit }, false),
  ])
  expect client.carried
    == Set.of([Subject { topic: "owns_home" }, Subject { topic: "rental", item: unit }])
  expect client.received
    == Set.of([Paper { document: "photo_id" }, Paper { document: "closing", item: unit }])
}

test "what's blank, unknown or left out stays unknown" {
  client = parse_ann("owns_home:\nnew_client: unknown (carried over)\nrental: unknown\nemployer:")
  expect client == Client { id: "lee", name: "Ann Lee" }
}

test "an answer can be recorded below a blank or an unknown" {
  placeholder = each("", "unknown", "unknown (carried over)")
  answers = "owns_home: no\nrental: no others"
  expect parse_ann("owns_home: {placeholder}\nrental: {placeholder}\n{answers}")
    == parse_ann(answers)
}

test "a name can begin with a colon" {
  sold = Subject { topic: "sold", item: :named(0, ":B") }
  expect parse_ann("rental: :B\nsold for :B: yes").known.get(sold) == true
}

test "a list's answer isn't taken for a name" {
  expect parse_ann("rental: {each("None.", "no", "No other")}").items.is_empty()
}

test "naming an employer doesn't rule out others" {
  expect not parse_ann("employer: Acme").known.has(Subject { topic: "employer", item: :unnamed })
}

const wrong_lines: List<(Text, Text)> = [
  ("year: 2025", "these clients are for 2025, but the rules are for 2026"),
  ("client lee: Bo Lee\nnonsense: 1", "there's already a client `lee`"),
  ("client ../x: X", "an id has only lower-case letters, digits, _ and -"),
  ("client Bo Lee: X", "write a one-word id, as in `client lee: Ann Lee`"),
  ("client bo:", "write the client's name after the colon"),
  ("own_home: yes", "the rules have no fact or list `own_home`"),
  ("owns_home: maybe", "write yes, no or unknown, and perhaps (carried over)"),
  ("owns_home: yes: no", "write yes, no or unknown, and perhaps (carried over)"),
  ("owns_home: yes\nowns_home: no", "`owns_home` is already answered above"),
  ("owns_home: yes (carried over)\nowns_home: no", "`owns_home` is already answered above"),
  ("owns_home: yes\nowns_home: unknown", "`owns_home` is already answered above"),
  ("owns_home for Elm: yes", "`owns_home` takes no `for`, as a client has just one"),
  ("sold: yes", "say which rental, as `sold for NAME`"),
  ("employer: Elm\nsold for Elm: yes", "there's no `rental: Elm` above, for this client"),
  ("rental: yes", "name each one on a line of its own, as `rental: NAME`"),
  ("rental: N/A", "write a name, none, no others or unknown"),
  ("rental: none (carry over)", "to mark this as last year's, end the line with (carried over)"),
  ("rental: Elm (carried)", "to mark this as last year's, end the line with (carried over)"),
  ("rental for Elm: no", "write `rental: NAME`"),
  ("rental: Élan\nrental: éLAN", "`éLAN` is listed twice"),
  ("rental: none\nrental: Elm", "`rental` is `none`, but one is named: did you mean `no others`?"),
  ("rental: Elm\nrental: none", "`rental` is `none`, but one is named: did you mean `no others`?"),
  ("received: w9", "the rules have no document `w9`"),
  ("employer: Acme\nreceived: w2", "say which employer, as `w2 for NAME`"),
]

test "each mistake is reported once" {
  (lines, message) = each(wrong_lines)
  expect parse_ann(lines) fails Mistakes { all } and all.map(one => one.message) == [message]
}

test "the file has to say its year, and whom a fact is about" {
  book = rules.parse(samples.rules_text)
  expect parse("client a: A", book) fails Mistakes { all } and all == source.missing("year").all
  expect parse("year: 2026\nowns_home: no", book) fails Mistakes { all } and all[0].line == 2
}

test "a line that makes no sense is a mistake, wherever it is" {
  line = each("nonsense", "non sense: x", "received: x", "client Bad: x", "client : x")
  book = rules.parse(samples.rules_text)
  for index in 0..=samples.clients_text.lines().size {
    expect parse(edits.with_line(samples.clients_text, index, line), book) fails Mistakes { all }
      and all[0].line == index + 1
  }
}

test "no line is ignored" {
  book = rules.parse(samples.rules_text)
  whole = parse(samples.clients_text, book)
  for text in edits.without_each_line(samples.clients_text) {
    less = parse(text, book) catch _ { continue }
    expect less != whole
  }
}

test "a line isn't lost behind a word processor's line break" {
  expect parse_ann("# She rang.\u{2028}owns_home: yes") fails Mistakes { .. }
  expect parse_ann("employer: Acme\u{2029}employer: Bolt") fails Mistakes { .. }
}

test "any kind of line break ends its line, or is a mistake" {
  book = rules.parse(samples.rules_text)
  whole = parse(samples.clients_text, book)
  for text in edits.with_each_break(samples.clients_text, each(edits.line_breaks)) {
    found = parse(text, book) catch _ { continue }
    expect found == whole
  }
}

test "an invisible character doesn't make a new employer" {
  expect parse_ann("employer: Acme\nemployer: Acme\u{200e}") fails Mistakes { .. }
  expect parse_ann("employer: none\u{200b}").items.is_empty()
}

test "a name with an invisible character is the same name" {
  for name in edits.disguises("Elm St") {
    expect parse_ann("rental: Elm St\nrental: {name}") fails Mistakes { .. }
    expect parse_ann("rental: {name}\nsold for Elm St: no").known.size == 2
    expect parse_ann("rental: Elm St\nreceived: closing for {name}").received.size == 1
  }
}

test "an answer with an invisible character is the same answer, or a mistake" {
  answer = each("", "unknown", "none", "no others", "yes", "Elm (carried over)")
  for disguised in edits.disguises(answer) {
    found = parse_ann("rental: {disguised}") catch _ { continue }
    plain = parse_ann("rental: {answer}")
    expect found.known.values() == plain.known.values() and found.carried.size == plain.carried.size
  }
}

test "a name keeps the invisible characters that its script needs" {
  name = "خانه\u{200c}ها"
  expect parse_ann("rental: {name}").named_items("rental") == [Item.named(0, name)]
}

test "a list's record isn't taken for a name when only its blank is filled in" {
  line = "employer: Acme for each one, and then employer: no others"
  expect parse_ann(line) fails Mistakes { .. }
}

test "what isn't a name doesn't become an employer" {
  text = each("\"none\"", "Acme, no others", "Acme (carry-over)", "??", "TBD")
  expect parse_ann("employer: {text}") fails Mistakes { .. }
}

test "an answer is never a name, however it's punctuated" {
  answer = each("", "None", "no", "yes", "no others", "no more", "N/A", "unknown", "Don’t know")
  for before in ["", "\"", "“", "(", "- "] {
    for after in ["", ".", "?", "!", "\"", "”.", ")", " ..."] {
      found = parse_ann("rental: {before}{answer}{after}") catch _ { continue }
      expect found.items.is_empty()
    }
  }
}

test "an answer with a remark after it is never a name" {
  answer = each("None", "no", "yes", "unknown", "not sure")
  for remark in [", she says", " (ask again)", " # by phone", "; retired", " - retired"] {
    expect parse_ann("rental: {answer}{remark}") fails Mistakes { .. }
  }
}

// Every answer but `no others`, which can't be anywhere in a name.
const opening_answers: List<Text> = [
  "yes", "no", "none", "no other", "no more", "n/a", "unknown", "not known", "not sure", "unsure",
  "don't know", "don’t know", "tbd",
]

fn is_name(text: Str) -> Bool {
  client = parse_ann("rental: {text}") catch Mistakes(_) { return false }
  client.named_items("rental") == [Item.named(0, text)]
}

test "an answer begins a name only if a space and then a capital or a digit follow it" {
  answer = each(opening_answers)
  before = each("", "“", "(", "-- ")
  for written in [answer, answer.upper_ascii()] {
    // `no other` begins with the answer `no`, which needs a capital after it too.
    can_begin_name = not written.starts_with("no ")
    for gap in [" ", ".", ". ", ": ", "? ", "! ", " — ", "–", "-", " [", "” ", "/", "_", "… "] {
      for (word, is_capital) in [("she", false), ("élan", false), ("Élan", true), ("5", true)] {
        is_number = written is "no" | "NO" and gap is "." | ". " and word == "5"
        expect is_name("{before}{written}{gap}{word} left")
          == (is_number or (can_begin_name and gap == " " and is_capital))
      }
    }
  }
}

test "no punctuation or symbol hides an answer, before it or after it" {
  (first, last) = each((0x21, 0xff), (0x2010, 0x205f), (0x3001, 0x303f))
  for code in first..=last {
    c = Char.of(u32(code)) else continue
    if not unicode.is_punctuation_or_symbol(c) { continue }

    expect not is_name("{c}none this year") and is_name("{c}None Such Farm")
    expect not is_name("None{c} She retired") and not is_name("None {c}She retired")
  }
}

test "a word that only begins with an answer's letters can begin a name" {
  answer = each("Yes", "No", "None", "N/A", "Unknown", "Not sure", "TBD")
  for more in ["rdstrom", "ël", "\u{308}the", "2", "東"] {
    expect is_name("{answer}{more} and sons")
  }
}

test "an invisible character doesn't change whether a name begins with an answer" {
  (text, expected) = each(
    ("none this year", false),
    ("No Other place", false),
    ("No Other Place", true),
    ("No. 5", true),
    ("Nordstrom", true),
  )
  for disguised in edits.disguises(text) { expect is_name(disguised) == expected }
}

test "a remark about the list or about last year is never part of a name" {
  remark = each("no others", "Carried over", "carry over", "last year")
  for gap in [" ", "-", "_", " - "] {
    for (before, after) in [
      (" ", ""),
      (", ", "."),
      (" (", ")"),
      (" [", "]"),
      (" # ", ", she says"),
    ] {
      found = parse_ann("rental: Elm{before}{remark.replace(" ", gap)}{after}") catch _ { continue }
      expect found.named_items("rental") == [Item.named(0, "Elm")]
    }
  }
}

test "a carried-over mark with a letter left out is never part of a name" {
  mark = "(carried over)"
  for at in 0..mark.size {
    expect parse_ann("rental: Elm {mark[..at]}{mark[at + 1..]}") fails Mistakes { .. }
  }
}

test "a real name is accepted as it's written, even if it's close to an answer" {
  name = each(
    "No. 5",
    "N & A",
    "None Such Farm",
    "Yes Bank",
    "Reno Others Club",
    "No Other Place",
    "Nordstrom",
    "Yes Communities",
    "The Yes! Communities",
    "NONE THIS YEAR",
    "nobody",
    "Last Yard",
    "Cash & Carry",
    "Acme (Texas), Inc.",
    "#4",
    "東京",
  )
  expect parse_ann("rental: {name}").named_items("rental") == [Item.named(0, name)]
}

test "two papers can't have the same title" {
  book = rules.parse(`
    year: 2026
    office: O
    list job: Where did you work?
    list spouse_job: Where did your spouse work?
    document w2 for each job: W-2 from {job}
      always: you worked there
    document spouse_w2 for each spouse_job: W-2 from {spouse_job}
      always: your spouse worked there
    `)
  expect parse("year: 2026\nclient a: A\njob: Acme\nspouse_job: Acme", book) fails Mistakes { all }
    and all == [
      source.Mistake {
        line: 4,
        message: "`w2` and `spouse_w2` would both be called `W-2 from Acme`: reword one in the rules",
      },
    ]
}

test "a commented-out client's lines don't join the client above" {
  lines = "employer: Acme\n# client bo: Bo\nemployer: Bolt\nreceived: photo_id"
  message = "this line is under the commented-out heading on line 4: "
    + "comment out the rest of its lines, or reword the comment"
  expect parse_ann(lines) fails Mistakes { all }
    and all == [source.Mistake { line: 5, message }, source.Mistake { line: 6, message }]
}

test "other comments, and a client who's commented out whole, are ignored" {
  book = rules.parse(samples.rules_text)
  commented = `
    year: 2026
    client ada: Ada
      # Client called: back Friday
      employer: Acme
      # client moved in June: check the address
      owns_home: yes
    # client bo: Bo
    #   employer: Bolt

    client cy: Cy
      employer: none
    `
  plain =
    "year: 2026\nclient ada: Ada\nemployer: Acme\nowns_home: yes\nclient cy: Cy\nemployer: none"
  expect parse(commented, book) == parse(plain, book)
}

test "an id has at most 255 characters" {
  expect parse_ann("client {"a".repeat(255)}: Ada") succeeds
  expect parse_ann("client {"a".repeat(256)}: Ada\nowns_home: no") fails Mistakes { all }
    and all == [source.Mistake { line: 3, message: "an id has at most 255 characters" }]
}

const note_message = "a name can't have a # by itself: put the note on its own line"

test "a note at the end of any line is a mistake on that line" {
  note = each(" # slow payer", " #", "\t#\tslow", "\u{a0}#\u{a0}slow", " \u{200b}#\u{200e} slow")
  book = rules.parse(samples.rules_text)
  lines = samples.clients_text.lines()
  for index, line in lines {
    if line.is_blank() or line.starts_with("#") { continue }

    var noted = lines.map(one => Text(one))
    noted[index].add(note)
    expect parse(noted.join("\n"), book) fails Mistakes { all } and all[0].line == index + 1
    if line.words().get(0) is some("client" | "employer:" | "rental:") {
      expect parse(noted.join("\n"), book) fails Mistakes { all } and all[0].message == note_message
    }
  }
}

test "a name is a mistake just if one of its words is a #" {
  words: List<Text> = ["#", "Bo", "#4", "#B", "#late", "C#", "##", "(#)"]
  parts = [each(words), each("#", "Bo"), each(words)]
  name = parts.join(" ")
  lines = each("client bo: {name}", "rental: {name}", "employer: {name} (carried over)")
  found = parse("year: 2026\nclient lee: Ann\n{lines}", rules.parse(samples.rules_text)) catch e {
    expect parts.has("#") and e.all == [source.Mistake { line: 3, message: note_message }]
    return
  }

  names = found[0].items.values().flat_map(items => items.values()).map(item => Text(item.name()))
  expect not parts.has("#") and (names + found[1..].map(client => client.name)) == [name]
}

test "a name that breaks several rules gets the message of the first" {
  (name, start) = each(
    ("none # for each one last year", "a name can't have a # by itself"),
    ("none for each one last year", "to mark this as last year's"),
    ("none (carry-over)", "to mark this as last year's"),
    ("none for each one, no others", "write the rental's own name"),
    ("Yes!", "name each one on a line of its own"),
    ("yes, no others", "write a name, none, no others or unknown"),
    ("no more", "write a name, none, no others or unknown"),
    ("No more Fears", "this begins like an answer"),
  )
  expect parse_ann("rental: No More Tears\nrental: No.5\nrental: {name}") fails Mistakes { all }
    and all is [one]
    and one.line == 5
    and one.message.starts_with(start)
}

test "a `client` line with a mistake takes the lines under it, even if it has no colon" {
  heading = each("client bo", "client : Bo", "client bo lee: Bo")
  expect parse_ann("{heading}\nowns_home: maybe") fails Mistakes { all: [one] } and one.line == 3
  expect parse_ann("client: Bo\nowns_home: maybe") fails Mistakes { all } and all.size == 2
}

test "a `for` just before the colon isn't taken to name an item" {
  expect parse_ann("client for : Ann: Lee") succeeds
  expect parse_ann("sold for{each("", " ")}: yes") fails Mistakes { all }
    and all[0].message == "the rules have no fact or list `sold for`"
}
