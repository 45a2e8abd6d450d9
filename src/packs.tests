import ./budget { TooTangled }
import ./planned { item_label, labels }

const book_text = `
  year: 2026
  office: Harbor Tax
  list rental: Q?
  fact sold for each rental: Q?
  fact managed for each rental: Q?
  fact owns: Q?
  fact married: Q?
  fact kids: Q?
  document bills: Bills
    when owns: you own
    for each rental: you let
  document closing for each rental: Closing for {rental}
    when sold: you sold
  document births: Births
    when married and kids: joint
    when not married and kids: single
  `

fn pack_for(lines: Str, rules_text: Str = book_text, limit: Steps = diagram.max_steps) -> Pack {
  book = rules.parse(rules_text)
  plan(book, clients.parse("year: 2026\nclient a: A\n{lines}", book)[0], limit)
}

fn Pack.to_bring(self) -> List<Text> {
  @entries.filter_map(entry => {
    :needed(why) = entry.status else return none
    reasons = match why {
      :all_of(grounds) => grounds.map(one => item_label(one.reason.text, one.item)).join(" & ")
      :one_of(grounds) => grounds.map(one => item_label(one.reason.text, one.item)).join(" | ")
    }

    "{item_label(entry.request.paper.document, entry.request.paper.item)}: {reasons}"
  })
}

test "with nothing known, nothing is ruled out, and only what matters is asked" {
  pack = pack_for("")
  expect pack.entries.all(entry => entry.status is :undecided(_))
  expect labels(pack.questions) == ["kids", "owns", "rental/?", "sold/?"]
}

test "a document is listed once with all of its reasons, or once for each item" {
  pack = pack_for("owns: yes\nrental: Elm\nrental: Oak\nsold for Elm: yes\nsold for Oak: yes")
  expect pack.to_bring() == [
    "bills: you own & you let/Elm & you let/Oak",
    "closing/Elm: you sold/Elm",
    "closing/Oak: you sold/Oak",
  ]
}

test "a question that could only add a reason isn't asked" {
  pack = pack_for("rental: Elm\nrental: no others\nkids: yes")
  expect pack.to_bring() == ["bills: you let/Elm", "births: joint | single"]
  expect labels(pack.questions) == ["sold/Elm"]
}

test "what's been received is neither requested nor asked about" {
  pack = pack_for(`
    rental: Elm
    rental: Oak
    rental: no others
    received: bills
    received: births
    received: closing for Elm
    `)
  expect pack.to_bring().is_empty() and pack.received_count() == 3
  expect labels(pack.questions) == ["sold/Oak"]
}

test "a carried-over fact isn't asked, and is stated if it could change the list" {
  pack = pack_for("kids: no (carried over)\nmarried: no (carried over)\nowns: no\nrental: none")
  expect pack.questions.is_empty() and pack.to_bring().is_empty()
  expect labels(pack.assumptions) == ["kids"]
}

test "reasons that share a fact stay quick with many properties" {
  tangled = book_text + `

    document extra: Extra
      for each rental when sold and married: one
      for each rental when sold and managed and kids: two
    `
  pack = pack_for(List.filled_by(300, i => "rental: No. {i}").join("\n"), tangled)
  expect pack.questions.size == 2 * 301 + 3
}

fn rentals(count: Size) -> Text { List.filled_by(count, i => "rental: No. {i}\n").join("") }

test "each document has its own limit, which all of its papers share" {
  many = List.filled_by(100, i => "document d{i}: D{i}\nwhen married and kids: why").join("\n")
  expect pack_for(rentals(2), "{book_text}\n{many}", limit: 50) succeeds
  expect pack_for(rentals(100) + "received: bills", limit: 50) fails TooTangled { rule: "closing" }
}

test "a document that's been received takes no work" {
  expect pack_for("rental: none\nreceived: bills", limit: 0) fails TooTangled { rule: "births" }
  expect pack_for("rental: none\nreceived: bills\nreceived: births", limit: 0) succeeds
}
