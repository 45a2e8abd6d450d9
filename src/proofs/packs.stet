// Why what's proved of each request's formula is also true of the preparer's rules.
part of packs

spec fn is_outstanding(request: Request, client: Client, known: Known, world: World) -> Bool {
  not client.received.has(request.paper) and holds(request.formula(), known, world)
}

proof fn request_says_what_is_owed(request: Request, book: Rules, client: Client, known: Known) {
  require follows_rules(request, book, client)

  claim every world: World {
    is_owed(request.paper, book, client, known, world)
      == is_outstanding(request, client, known, world)
  }
}

proof fn more_questions_still_settle(
  questions: Set<Subject>,
  entry: Entry,
  book: Rules,
  client: Client,
) {
  require follows_rules(entry.request, book, client), is_right(entry.status, entry.request, client)
  require if entry.status is :undecided(subjects) {
    every subject in subjects { questions.has(subject) }
  }

  claim is_settled_by(questions, entry.request.paper, book, client)

  request_says_what_is_owed(entry.request, book, client, client.known)
}

spec fn is_owed_as_entered(entry: Entry, book: Rules, client: Client) -> Bool {
  paper = entry.request.paper
  (entry.status is :needed(_)) == is_surely_owed(paper, book, client) and match entry.status {
    :received | :not_needed => every world: World {
      not is_owed(paper, book, client, client.known, world)
    }
    :needed(why) => gives_sure_reasons(why, paper, book, client)
    :undecided(subjects) => every subject in subjects {
      could_change(paper, subject, book, client, client.known)
    }
  }
}

proof fn entry_follows_rules(entry: Entry, book: Rules, client: Client) {
  require follows_rules(entry.request, book, client), is_right(entry.status, entry.request, client)

  claim is_owed_as_entered(entry, book, client)

  request_says_what_is_owed(entry.request, book, client, client.known)

  // There is at least one world, so nothing is both surely owed and never owed.
  blank = World { truths: SpecSet() }
  prove is_owed(entry.request.paper, book, client, client.known, blank)
    == is_outstanding(entry.request, client, client.known, blank)
  if entry.status is :undecided(subjects) {
    prove logic.matters(entry.request.formula(), client.known, subjects.keys()[0])
    prove not is_certain(entry.request.formula(), client.known)
  }
}
