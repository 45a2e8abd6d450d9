import ./planned { Planned }
import ./samples

const small_rules = `
  year: 2026
  office: O
  list employer: Who?
  fact owns: Do you own?
  fact kids: Any kids?
  document w2 for each employer: W-2 from {employer}
    always: you worked there
    staff: It must say {employer}.
  document bills: Bills
    when owns: you own
  document births: Births
    when kids: you have kids
  `

test "an intake sheet has every paper that's still in play, and how to record it" {
  client = `
    year: 2026
    client ann: Ann Lee
      employer: Acme
      employer: Bolt
      owns: no (carried over)
      received: w2 for Acme
    `
  expect Planned(small_rules, client).sheet(page) == """
    O
    Intake sheet for Ann Lee (ann), tax year 2026

    Collect
    -------

    [ ] W-2 from Bolt
        Why: you worked there
        Note: It must say Bolt.
        Record: received: w2 for Bolt

    Ask (if the client isn't sure, record nothing)
    ----------------------------------------------

     1. Any kids?
        Record: kids: yes (or no)

     2. Who? We already know of: Acme; Bolt. List any others, or write "none".
        Record: employer: NAME for each one, and then employer: no others

    Confirm that these haven't changed since last year
    --------------------------------------------------

    [ ] Owns: no

    Undecided (accept these if they're offered)
    -------------------------------------------

    [ ] W-2 from any other employer
        Depends on question 2
        Note: It must say any other employer.
        Record: received: w2 for NAME

    [ ] Births
        Depends on question 1
        Record: received: births

    Already received (don't ask again)
    ----------------------------------

      - W-2 from Acme

    """
}

test "a finished client's sheet says so" {
  expect samples.sheet("lindqvist", page).contains("There's nothing to collect")
}
