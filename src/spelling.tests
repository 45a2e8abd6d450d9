// Checks which spellings are the same name, wherever names or titles are compared.
import ./clients
import ./edits
import ./logic { Item }
import ./rules
import ./samples { parse_ann }
import ./source { Mistakes }

// Each row has the ways to write one character, and no two rows are the same character.
const characters: List<List<Text>> = [
  ["'", "‘", "’"],
  ["i", "I", "İ", "ı", "I\u{307}", "i\u{307}"],
  ["í", "Í", "ı\u{301}", "İ\u{301}"],
  ["ị", "Ị", "ı\u{323}", "İ\u{323}", "I\u{323}\u{307}"],
  ["s", "S"],
  ["ş", "Ş", "s\u{327}"],
  ["ṡ", "Ṡ", "s\u{307}"],
  ["\""],
  ["", "\u{200b}"],
]

const rules_text = """
  year: 2026
  office: O
  list job: Q?
  list other_job: Q?
  fact tips for each job: Q?
  document w2 for each job: W-2 from \{job}
    always: why
  document other_w2 for each other_job: W-2 from \{other_job}
    always: why

  """

fn is_accepted(more_rules: Str, lines: Str) -> Bool {
  {
    _ = clients.parse("year: 2026\nclient a: A\n{lines}", rules.parse(rules_text + more_rules))
  } catch Mistakes(_) {
    return false
  }

  true
}

fn expect_to_compare(a: Str, b: Str, is_same: Bool) {
  expect is_accepted("", "job: {a}\njob: {b}") != is_same
  expect is_accepted("", "job: {a}\ntips for {b}: no") == is_same
  expect is_accepted("", "job: {a}\nreceived: w2 for {b}") == is_same
  expect is_accepted("", "job: {a}\nother_job: {b}") != is_same
  expect is_accepted("document x: W-2 from {a}\nalways: why", "job: {b}") != is_same
  expect is_accepted("document x: {a}\nalways: why\ndocument y: {b}\nalways: why", "") != is_same
}

test "two names or titles are the same just if they have the same characters" {
  row = each(characters)
  other_row = each(characters)
  for a in row {
    for b in other_row { expect_to_compare("X{a}y{a}", "x{b}Y{b}", row == other_row) }
  }
}

test "a name is the same in capitals and in lower case, in any script" {
  for code in 0..=0x10ffff {
    c = Char.of(u32(code)) else continue
    if not unicode.is_upper(c) and not unicode.is_lower(c) { continue }

    name = "x{c}{c}"
    expect key(unicode.upper(name)) == key(name)
    expect key(unicode.lower(name)) == key(name)
  }
}

test "an invisible character doesn't make a new employer" {
  expect parse_ann("employer: Acme\nemployer: Acme\u{200e}") fails Mistakes { .. }
  expect parse_ann("employer: none\u{200b}").items.is_empty()
}

test "a name with an invisible character is the same name" {
  for name in edits.disguises("Elm St") {
    expect parse_ann("rental: Elm St\nrental: {name}") fails Mistakes { .. }
    expect parse_ann("rental: {name}\nsold for Elm St: no").known.size == 2
    expect parse_ann("rental: Elm St\nreceived: closing for {name}").received.size == 1
  }
}

test "an answer with an invisible character is the same answer, or a mistake" {
  answer = each("", "unknown", "none", "no others", "yes", "Elm (carried over)")
  for disguised in edits.disguises(answer) {
    found = parse_ann("rental: {disguised}") catch _ { continue }
    plain = parse_ann("rental: {answer}")
    expect found.known.values() == plain.known.values() and found.carried.size == plain.carried.size
  }
}

test "a name keeps the invisible characters that its script needs" {
  name = "خانه\u{200c}ها"
  expect parse_ann("rental: {name}").named_items("rental") == [Item.named(0, name)]
}
