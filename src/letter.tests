import ./cases { Case }
import ./planned { Planned }
import ./samples

test "a letter has what to bring and why, and what was carried over" {
  expect samples.sheet("okafor", page) == """
    Harbor Street Tax
    Documents for your 2026 tax return

    Dear Ada Okafor,

    Thank you for what you've already given us. Please bring the following by
    March 1, 2027:

    [ ] Photo ID
        Why: we have to confirm who you are

    [ ] Form W-2 from Bluebird Cafe
        Why: you had wages there in 2026

    [ ] Form 1098 (mortgage interest) for your home
        Why: you paid a mortgage on your home

    [ ] Property tax bills paid in 2026
        Why: you own your home; you rented out 12 Elm Street

    We may need more. To help us finish your list, please answer the 5 questions
    enclosed.

    We carried these over from last year. Please tell us if any has changed, as
    your list could change too:

      - Owns home: yes
      - Home mortgage: yes
      - Has children: no
      - Rental: 12 Elm Street
      - Mortgaged (12 Elm Street): no

    Thank you,

    Harbor Street Tax, 555-0142

    """
}

test "a client who's done is told so" {
  letter = samples.sheet("lindqvist", page)
  expect letter.contains("There's nothing that we need") and not letter.contains("enclosed")
}

const small_rules = `
  year: 2026
  office: O
  list rental_home: Q?
  fact married: Q?
  fact kids: Q?
  document bills: Bills
    for each rental_home: you're a landlord
  document births: Births
    when married and kids: joint
    when not married and kids: single
  `

fn letter_for(lines: Str) -> Text {
  Planned(small_rules, "year: 2026\nclient a: A\n{lines}").sheet(page)
}

test "an empty list isn't called final while there are questions" {
  expect letter_for("").contains("nothing for you to bring yet.\n\nWe may need more.")
}

test "a single question isn't counted" {
  expect letter_for("rental_home: none").replace("\n", " ").contains("the question enclosed.")
}

test "a reason isn't repeated, or stated as fact when it's only possible" {
  letter = letter_for("rental_home: Elm\nrental_home: Oak\nkids: yes")
  expect letter.contains("[ ] Bills\n    Why: you're a landlord\n")
  expect letter.contains("[ ] Births\n    Why: at least one of these applies: joint; single\n")
}

test "a list that was closed last year is stated" {
  expect letter_for("rental_home: none (carried over)").contains("- Rental home: none\n")
}

test "a list that was closed last year doesn't seem to leave out an employer" {
  client = `
    year: 2026
    client a: A
      employer: Acme (carried over)
      employer: Bolt (carried over)
      employer: no others (carried over)
      got_tips for Acme: no
      received: w2 for Acme
    `
  expect Planned(samples.rules_text, client)
    .sheet(page)
    .contains("  - Employer: Bolt\n  - Employer: none besides Acme; Bolt\n")
}

// A client can only notice a new employer or property by comparing the whole list with their own.
test "a closed list that's put to the client names all of its items, and no others" (case: Case) {
  practice = case.practice()
  Planned { book, client, pack } = Planned(practice.rules_text, practice.clients_text)
  for subject in pack.assumptions {
    if subject.item is not :unnamed { continue }

    stated = wording.statement(subject, book, client) + ";"
    for fact in practice.facts {
      if fact.topic == subject.topic and fact.holding is some(holding) {
        expect stated.contains(" {holding.name};") == holding.is_named
      }
    }
  }
}
