import ./planned { Planned }
import ./samples

test "a questionnaire goes from the client to each item, and says why it asks" {
  line = "_".repeat(74)
  expect samples.sheet("okafor", page) == """
    Harbor Street Tax
    Questions for Ada Okafor, tax year 2026

    Each answer could change what you need to bring. If you aren't sure, say so,
    and we'll work it out with you.

     1. Did anyone in your household pay college tuition in 2026?
        Could add: Form 1098-T (tuition)
        [ ] Yes    [ ] No    [ ] Not sure

     2. Did you get tips at Bluebird Cafe that you didn't report to them?
        Could add: Your record of tips at Bluebird Cafe
        [ ] Yes    [ ] No    [ ] Not sure

     3. Who did you or your spouse work for in 2026? We already know of: Acme
        Corp; Bluebird Cafe. List any others, or write "none".
        Could add: Form W-2 from any other employer; Your record of tips at any
        other employer

        {line}

     4. For each one that you listed in question 3: Did you get tips at that
        employer that you didn't report to them?
        Could add: Your record of tips at any other employer

        {line}

     5. Did you pay a property manager for 12 Elm Street?
        Could add: Rent and expense records for 12 Elm Street; Manager's year-end
        statement for 12 Elm Street
        [ ] Yes    [ ] No    [ ] Not sure

    """
}

test "a question that doesn't name its item is labeled with it" {
  book = `
    year: 2026
    office: O
    list rental: Which?
    fact sold for each rental: Did you sell it?
    document closing for each rental: Closing for {rental}
      when sold: you sold it
    `
  sheet = Planned(book, "year: 2026\nclient a: A\nrental: Elm").sheet(page)
  expect sheet.contains(" 1. Elm: Did you sell it?\n")
  expect sheet.contains(" 3. For each one that you listed in question 2: Did you sell it?\n")
}
