// Checks that no two of a client's papers have the same title.
import ./clients
import ./letter
import ./planned { Planned }
import ./rules
import ./source { Mistakes }

test "two papers can't have the same title" {
  book = rules.parse(`
    year: 2026
    office: O
    list job: Where did you work?
    list spouse_job: Where did your spouse work?
    document w2 for each job: W-2 from {job}
      always: you worked there
    document spouse_w2 for each spouse_job: W-2 from {spouse_job}
      always: your spouse worked there
    `)
  expect clients.parse(
    "year: 2026\nclient a: A\njob: Acme\nspouse_job: Acme",
    book,
  ) fails Mistakes { all }
    and all == [
      source.Mistake {
        line: 4,
        message: "`w2` and `spouse_w2` would both be called `W-2 from Acme`: reword one in the rules",
      },
    ]
}

table Title  | text: Str {
  item_first | `{list} form`
  item_last  | `Form {list}`
  longer     | `Form {list} form`
}

table Name  | text: Str {
  plain     | "Elm"
  capitals  | "ELM"
  with_form | "Elm form"
  other     | "Oak"
}

data Holding { is_rental: Bool, name: Name }

test "a client is accepted just if no two of their papers would read the same" (
  titles: [Title; 3],
  holdings: [Holding; 3],
) {
  var rules_text = "year: 2026\noffice: O\nlist rental: Q?\nlist home: Q?\n"
  rules_text.add("document single: Form Oak\nalways: why\n")
  lists = ["rental", "rental", "home"]
  for index, list in lists {
    title = titles[index].text.replace("list", list)
    rules_text.add("document d{index} for each {list}: {title}\nalways: why\n")
  }

  var clients_text = "year: 2026\nclient a: A\n", expected: List<Text> = ["form oak"]
  for holding in holdings {
    own_list = if holding.is_rental { "rental" } else { "home" }
    clients_text.add("{own_list}: {holding.name.text}\n")
    for index, list in lists {
      if list == own_list {
        expected.push(titles[index].text.replace(`{list}`, holding.name.text).lower_ascii())
      }
    }
  }

  if titles[0] == titles[1] or Set.of(expected).size < expected.size {
    expect Planned(rules_text, clients_text) fails Mistakes { .. }
    return
  }

  lines = Planned(rules_text, clients_text)
    .sheet(letter.page)
    .lines()
    .filter_map(line => (try line.strip_prefix("[ ] ")).lower_ascii())
  expect lines.sorted() == expected.sorted()
}
