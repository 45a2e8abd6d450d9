import ./budget { TooTangled }
import ./next_year_model { YearEnd }
import ./packs

const declarations = `
  year: 2026
  office: Harbor Street Tax
  list employer: Q?
  list rental: Q?
  fact mortgaged for each rental: Q?
  fact managed for each rental: Q?
  fact sold for each rental: Q?
  fact paid_off for each rental: Q?
  fact new_client: Q?
  fact owns_home: Q?
  fact sold_home: Q?
  fact has_children: Q?
  fact paid_tuition: Q?
  document photo_id: Photo ID
    always: we have to confirm who you are
  document prior_return: Your {last_year} return
    when new_client: you are new
  document w2 for each employer: W-2 from {employer}
    always: you had wages
  document tax_bills: Property tax bills
    when owns_home: you own your home
    for each rental: you rented out {rental}
  document f1098 for each rental: Form 1098 for {rental}
    when mortgaged: it has a mortgage
  document school: School records
    when has_children: you have children
  `

const usual_rollovers = `
  carry has_children: yes
  carry owns_home unless sold_home: yes or no
  carry rental unless sold: whole list
  carry managed: no
  carry mortgaged unless paid_off: yes or no
  carry employer: names
  reset new_client: no
  `

// Returns the clients' sections, without the line breaks at either end.
fn rolled_over(
  clients_text: Str,
  rollovers: Str = usual_rollovers,
  limit: Steps = diagram.max_steps,
) -> Text {
  book = rules.parse("{declarations}\n{rollovers}")
  everyone = clients.parse("year: 2026\n{clients_text}", book)
  everyone.map(client => section(client, plan(book, client, limit))).join("").trim()
}

const okafor_and_reyes = `
  client okafor: Ada Okafor
    rental: 4 Oak Lane
    rental: 12 Elm Street (carried over)
    rental: no others
    sold for 4 Oak Lane: yes
    managed for 4 Oak Lane: no
    managed for 12 ELM STREET: No
    mortgaged for 12 Elm Street: yes (carried over)
    paid_off for 12 Elm Street: no
    sold for 12 Elm Street: no
    # She prefers mornings.
    has_children: YES
    owns_home: yes (carried over)
    sold_home: no
    paid_tuition: yes
    new_client: yes
    employer: Bluebird Cafe
    employer: Center for Hope: East
    employer: no others
    received: photo_id
    received: w2 for Bluebird Cafe
  # client gone: Moved Away
  #   owns_home: no
  client reyes: Tomás Reyes
  `

test "what carries is written in the rules' order, and the rest is left out" {
  expect rolled_over(okafor_and_reyes) == `
    client okafor: Ada Okafor
      new_client: no
      owns_home: yes (carried over)
      has_children: yes (carried over)
      employer: Bluebird Cafe (carried over)
      employer: Center for Hope: East (carried over)
      rental: 12 Elm Street (carried over)
      mortgaged for 12 Elm Street: yes (carried over)
      managed for 12 Elm Street: no (carried over)
      rental: no others (carried over)

    client reyes: Tomás Reyes
      new_client: no
    `
}

test "next year's packs ask again for what was received" {
  book = rules.parse("{declarations.replace("2026", "2027")}\n{usual_rollovers}")
  counts = clients.parse("year: 2027\n{rolled_over(okafor_and_reyes)}", book).map(client => {
    pack = packs.plan(book, client)
    (pack.needed_count(), pack.undecided_count(), pack.received_count(), pack.questions.size)
  })

  expect counts == [(6, 1, 0, 1), (1, 4, 0, 5)]
}

test "an undecided `unless` drops an answer, and flags a name and opens its list" {
  expect rolled_over(`
    client unsure: Una Sure
      owns_home: yes
      has_children: no
      rental: 1 Ash
      rental: 2 Birch
      rental: 3 Cedar
      rental: no others
      managed for 1 Ash: no
      sold for 2 Birch: no
      mortgaged for 2 Birch: yes
      managed for 2 Birch: yes
      sold for 3 Cedar: yes
    `)
    == `
      client unsure: Una Sure
        new_client: no
        # Check rental: 1 Ash
        rental: 2 Birch (carried over)
      `
}

test "a list with no name left is `none` only if it was closed and carries whole" {
  expect rolled_over(`
    client seller: Sol Dout
      owns_home: yes
      sold_home: yes
      rental: 1 Ash
      sold for 1 Ash: yes
      rental: no others
    client open: Opal Penn
      rental: 1 Ash
      sold for 1 Ash: yes
    client empty: Em Tee
      owns_home: no
      sold_home: no (carried over)
      has_children: unknown
      employer: none
      rental: none (carried over)
    `)
    == `
      client seller: Sol Dout
        new_client: no
        rental: none (carried over)

      client open: Opal Penn
        new_client: no

      client empty: Em Tee
        new_client: no
        owns_home: no (carried over)
        rental: none (carried over)
      `
}

test "an `unless` is judged by its meaning" {
  rollovers = `
    carry rental unless (sold and sold_home) or (sold and not sold_home): whole list
    carry owns_home unless sold_home and not sold_home: yes
    `
  finishing = `
    client lee: Ann Lee
      owns_home: yes
      employer: Acme
      rental: 1 Ash
      rental: 2 Birch
      rental: no others
      sold for 1 Ash: yes
      sold for 2 Birch: no
    client kim: Bo Kim
      owns_home: no
      received: photo_id
    `
  expect rolled_over(finishing, rollovers) == `
    client lee: Ann Lee
      owns_home: yes (carried over)
      rental: 2 Birch (carried over)
      rental: no others (carried over)

    client kim: Bo Kim
    `
}

// Each of these takes one step for each answer that it's judged for.
const one_step_each = `
  carry rental: names
  carry mortgaged unless not sold: yes
  carry managed unless not sold: yes
  `

fn landlord(id: Str, rentals: Size, answer: Str) -> Text {
  "client {id}: L\n"
    + List
      .filled_by(rentals, i => {
        "rental: {i}\nmortgaged for {i}: {answer}\nmanaged for {i}: {answer}\n"
      })
      .join("")
}

test "each client has a limit for each `unless`, which all of their items share" {
  two = landlord("a", 10, "yes") + landlord("b", 10, "yes")
  expect rolled_over(two, one_step_each, limit: 10) succeeds
  expect rolled_over(landlord("a", 11, "yes"), one_step_each, limit: 10) fails TooTangled {
    rule: 28,
  }
}

test "an `unless` takes no work for an answer that wouldn't carry anyway" {
  expect rolled_over(landlord("a", 1, each("no", "unknown")), one_step_each, limit: 0) succeeds
}

// A known fact, apart from its item's number, which changes when an earlier name goes.
data Stated { subject: Subject, value: Bool, is_carried: Bool }

fn stated(topic: Text, item: Item, value: Bool, is_carried: Bool) -> Stated {
  unnumbered: Item = if item is :named(_, name) { :named(0, name) } else { item }
  Stated { subject: Subject { topic, item: unnumbered }, value, is_carried }
}

fn expect_to_read_back(rules_text: Str, everyone: [Client]) {
  book = rules.parse(rules_text)
  text = "year: 2027\n" + everyone.map(client => section(client, plan(book, client))).join("")
  found = clients.parse(text, rules.parse(rules_text.replace("year: 2026", "year: 2027")))
  expect found.map(one => (one.id, one.name)) == everyone.map(one => (one.id, one.name))
  for at, client in found {
    meant = plan(book, everyone[at]).filter_map(line => match line {
      :answer(subject, value) => stated(subject.topic, subject.item, value, true)
      :reset(subject, value) => stated(subject.topic, subject.item, value, false)
      :name(list, item) => stated(list, item, true, true)
      :check(_, _) => none
      :closed(list, _) => stated(list, :unnamed, false, true)
    })

    expect client.received.is_empty()
    expect meant == client.known.map((subject, value) => {
      stated(subject.topic, subject.item, value, client.carried.has(subject))
    })
  }
}

test "the file reads back as just what was carried or reset" (year_end: YearEnd) {
  rules_text = year_end.rules_text()
  expect_to_read_back(rules_text, clients.parse(year_end.clients_text(), rules.parse(rules_text)))
}

const name_pieces: List<Text> = [
  "",
  "É",
  ":",
  " for ",
  "#",
  "client a",
  "no",
  "(",
  "\u{feff}",
  " (carried over)",
]

test "any name that's accepted reads back, whether it's carried or flagged" {
  rules_text = "year: 2026\noffice: O\nlist for: Q?\nfact sold for each for: Q?\n"
    + "carry for unless sold: whole list\ncarry sold: no"
  book = rules.parse(rules_text)
  start = each(name_pieces) + each(name_pieces)
  for end in name_pieces {
    name = start + end
    everyone = clients.parse(
      """
        year: 2026
        client carried: {name}
          for: {name}
          sold for {name.trim_suffix(" (carried over)")}: no
          for: no others
        client flagged: {name}
          for: {name}
          for: Oak
          sold for Oak: no
        """,
      book,
    ) catch _ {
      continue
    }

    expect_to_read_back(rules_text, everyone)
  }
}
