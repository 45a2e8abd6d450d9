// Checks what can be a name, in the order of the rules, through the reader of the clients file.
import ./clients
import ./edits
import ./logic { Item }
import ./rules
import ./samples { parse_ann }
import ./source { Mistakes }

fn is_name(text: Str) -> Bool {
  client = parse_ann("rental: {text}") catch Mistakes(_) { return false }
  client.named_items("rental") == [Item.named(0, text)]
}

test "a real name is accepted as it's written, even if it's close to an answer" {
  name = each(
    "No. 5",
    "N & A",
    "None Such Farm",
    "Yes Bank",
    "Reno Others Club",
    "No Other Place",
    "Nordstrom",
    "Yes Communities",
    "The Yes! Communities",
    "NONE THIS YEAR",
    "nobody",
    "Last Yard",
    "Cash & Carry",
    "Acme (Texas), Inc.",
    "#4",
    "東京",
  )
  expect parse_ann("rental: {name}").named_items("rental") == [Item.named(0, name)]
}

test "what isn't a name doesn't become an employer" {
  text = each("\"none\"", "Acme, no others", "Acme (carry-over)", "??", "TBD")
  expect parse_ann("employer: {text}") fails Mistakes { .. }
}

test "a name that breaks several rules gets the message of the first" {
  (name, start) = each(
    ("none # for each one last year", "a name can't have a # by itself"),
    ("none for each one last year", "to mark this as last year's"),
    ("none (carry-over)", "to mark this as last year's"),
    ("none for each one, no others", "write the rental's own name"),
    ("Yes!", "name each one on a line of its own"),
    ("yes, no others", "write a name, none, no others or unknown"),
    ("no more", "write a name, none, no others or unknown"),
    ("No more Fears", "this begins like an answer"),
  )
  expect parse_ann("rental: No More Tears\nrental: No.5\nrental: {name}") fails Mistakes { all }
    and all is [one]
    and one.line == 5
    and one.message.starts_with(start)
}

const note_message = "a name can't have a # by itself: put the note on its own line"

test "a note at the end of any line is a mistake on that line" {
  note = each(" # slow payer", " #", "\t#\tslow", "\u{a0}#\u{a0}slow", " \u{200b}#\u{200e} slow")
  book = rules.parse(samples.rules_text)
  lines = samples.clients_text.lines()
  for index, line in lines {
    if line.is_blank() or line.starts_with("#") { continue }

    var noted = lines.map(one => Text(one))
    noted[index].add(note)
    expect clients.parse(noted.join("\n"), book) fails Mistakes { all } and all[0].line == index + 1
    if line.words().get(0) is some("client" | "employer:" | "rental:") {
      expect clients.parse(noted.join("\n"), book) fails Mistakes { all }
        and all[0].message == note_message
    }
  }
}

test "a name is a mistake just if one of its words is a #" {
  words: List<Text> = ["#", "Bo", "#4", "#B", "#late", "C#", "##", "(#)"]
  parts = [each(words), each("#", "Bo"), each(words)]
  name = parts.join(" ")
  lines = each("client bo: {name}", "rental: {name}", "employer: {name} (carried over)")
  found = clients.parse(
    "year: 2026\nclient lee: Ann\n{lines}",
    rules.parse(samples.rules_text),
  ) catch e {
    expect parts.has("#") and e.all == [source.Mistake { line: 3, message: note_message }]
    return
  }

  names = found[0].items.values().flat_map(items => items.values()).map(item => Text(item.name()))
  expect not parts.has("#") and (names + found[1..].map(client => client.name)) == [name]
}

test "a remark about the list or about last year is never part of a name" {
  remark = each("no others", "Carried over", "carry over", "last year")
  for gap in [" ", "-", "_", " - "] {
    for (before, after) in [
      (" ", ""),
      (", ", "."),
      (" (", ")"),
      (" [", "]"),
      (" # ", ", she says"),
    ] {
      found = parse_ann("rental: Elm{before}{remark.replace(" ", gap)}{after}") catch _ { continue }
      expect found.named_items("rental") == [Item.named(0, "Elm")]
    }
  }
}

test "a carried-over mark with a letter left out is never part of a name" {
  mark = "(carried over)"
  for at in 0..mark.size {
    expect parse_ann("rental: Elm {mark[..at]}{mark[at + 1..]}") fails Mistakes { .. }
  }
}

test "a list's record isn't taken for a name when only its blank is filled in" {
  line = "employer: Acme for each one, and then employer: no others"
  expect parse_ann(line) fails Mistakes { .. }
}

test "a list's answer isn't taken for a name" {
  expect parse_ann("rental: {each("None.", "no", "No other")}").items.is_empty()
}

test "an answer is never a name, however it's punctuated" {
  answer = each("", "None", "no", "yes", "no others", "no more", "N/A", "unknown", "Don’t know")
  for before in ["", "\"", "“", "(", "- "] {
    for after in ["", ".", "?", "!", "\"", "”.", ")", " ..."] {
      found = parse_ann("rental: {before}{answer}{after}") catch _ { continue }
      expect found.items.is_empty()
    }
  }
}

test "an answer with a remark in brackets, or after a comma or the like, isn't a name" {
  answer = each("None", "no", "yes", "unknown", "not sure")
  for remark in [", she says", " (ask again)", " # by phone", "; retired", " - retired"] {
    expect parse_ann("rental: {answer}{remark}") fails Mistakes { .. }
  }
}

// Every answer but `no others`, which can't be anywhere in a name.
const opening_answers: List<Text> = [
  "yes", "no", "none", "no other", "no more", "n/a", "unknown", "not known", "not sure", "unsure",
  "don't know", "don’t know", "tbd",
]

test "an answer begins a name only if a space and then a capital or a digit follow it" {
  answer = each(opening_answers)
  before = each("", "“", "(", "-- ")
  for written in [answer, answer.upper_ascii()] {
    // `no other` begins with the answer `no`, which needs a capital after it too.
    can_begin_name = not written.starts_with("no ")
    for gap in [" ", ".", ". ", ": ", "? ", "! ", " — ", "–", "-", " [", "” ", "/", "_", "… "] {
      for (word, is_capital) in [("she", false), ("élan", false), ("Élan", true), ("5", true)] {
        is_number = written is "no" | "NO" and gap is "." | ". " and word == "5"
        expect is_name("{before}{written}{gap}{word} left")
          == (is_number or (can_begin_name and gap == " " and is_capital))
      }
    }
  }
}

test "no punctuation or symbol hides an answer, before it or after it" {
  (first, last) = each((0x21, 0xff), (0x2010, 0x205f), (0x3001, 0x303f))
  for code in first..=last {
    c = Char.of(u32(code)) else continue
    if not unicode.is_punctuation_or_symbol(c) { continue }

    expect not is_name("{c}none this year") and is_name("{c}None Such Farm")
    expect not is_name("None{c} She retired") and not is_name("None {c}She retired")
  }
}

test "a word that only begins with an answer's letters can begin a name" {
  answer = each("Yes", "No", "None", "N/A", "Unknown", "Not sure", "TBD")
  for more in ["rdstrom", "ël", "\u{308}the", "2", "東"] {
    expect is_name("{answer}{more} and sons")
  }
}

test "an invisible character doesn't change whether a name begins with an answer" {
  (text, expected) = each(
    ("none this year", false),
    ("No Other place", false),
    ("No Other Place", true),
    ("No. 5", true),
    ("Nordstrom", true),
  )
  for disguised in edits.disguises(text) { expect is_name(disguised) == expected }
}
