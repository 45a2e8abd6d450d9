// Why what's proved of each request's formula is also true of the preparer's rules.
part of packs

spec fn is_outstanding(request: Request, client: Client, known: Known, world: World) -> Bool {
  not client.received.has(request.paper) and holds(request.formula(), known, world)
}

proof fn request_says_what_is_owed(request: Request, book: Rules, client: Client, known: Known) {
  require follows_rules(request, book, client)

  claim every world: World {
    is_owed(request.paper, book, client, known, world)
      == is_outstanding(request, client, known, world)
  }
}

proof fn more_questions_still_settle(
  questions: Set<Subject>,
  entry: Entry,
  book: Rules,
  client: Client,
) {
  require follows_rules(entry.request, book, client), is_right(entry.status, entry.request, client)
  require if entry.status is :undecided(subjects) {
    every subject in subjects { questions.has(subject) }
  }

  claim is_settled_by(questions, entry.request.paper, book, client)

  request_says_what_is_owed(entry.request, book, client, client.known)
}

spec fn is_owed_as_entered(entry: Entry, book: Rules, client: Client) -> Bool {
  paper = entry.request.paper
  (entry.status is :needed(_)) == is_surely_owed(paper, book, client) and match entry.status {
    :received | :not_needed => every world: World {
      not is_owed(paper, book, client, client.known, world)
    }
    :needed(why) => gives_sure_reasons(why, paper, book, client)
      and if why is :one_of(offered) { offers_possible_reasons(offered, paper, book, client) }
    :undecided(subjects) => every subject in subjects {
      could_change(paper, subject, book, client, client.known)
    }
  }
}

proof fn entry_follows_rules(entry: Entry, book: Rules, client: Client) {
  require follows_rules(entry.request, book, client), is_right(entry.status, entry.request, client)

  claim is_owed_as_entered(entry, book, client)

  request_says_what_is_owed(entry.request, book, client, client.known)

  if entry.status is :needed(:one_of(offered)) {
    prove every world: World {
      any ground in offered { applies(ground.reason, ground.item, client.known, world) }
    } by {
      needed_without_unnamed_items(entry.request, book, client, world)
    }
  }

  // There is at least one world, so nothing is both surely owed and never owed.
  blank = World { truths: SpecSet() }
  prove is_owed(entry.request.paper, book, client, client.known, blank)
    == is_outstanding(entry.request, client, client.known, blank)
  if entry.status is :undecided(subjects) {
    prove logic.matters(entry.request.formula(), client.known, subjects.keys()[0])
  }
}

// The world with the known answers to these subjects put in.
spec fn as_known(world: World, known: Known, subjects: [Subject]) -> World {
  claim every subject: Subject {
    result.truths.has(subject)
      == if subjects.has(subject) {
        is_true(subject, known, world)
      } else {
        world.truths.has(subject)
      }
  }

  last = subjects.last() else return world
  as_known(world, known, subjects[..subjects.size - 1]).answering(last, is_true(last, known, world))
}

// Changing answers that don't matter, one at a time, never changes the outcome.
proof fn idle_answers_change_nothing(
  formula: logic.Formula,
  confirmed: Known,
  world: World,
  known: Known,
  subjects: [Subject],
) {
  require every subject in subjects {
    is_true(subject, known, world) == world.truths.has(subject)
      or not matters(formula, confirmed, subject)
  }

  claim holds(formula, confirmed, as_known(world, known, subjects))
    == holds(formula, confirmed, world)

  if subjects.last() is some(last) {
    rest = subjects[..subjects.size - 1]
    idle_answers_change_nothing(formula, confirmed, world, known, rest)
    before = as_known(world, known, rest)
    only_mentions_count(
      formula,
      confirmed,
      before,
      confirmed,
      before.answering(last, before.truths.has(last)),
    )
  }
}

proof fn unstated_facts_are_harmless(
  stated: Set<Subject>,
  request: Request,
  book: Rules,
  client: Client,
  confirmed: Known,
) {
  require follows_rules(request, book, client)
  require every subject: Subject {
    confirmed.get(subject)
      == if client.carried.has(subject) { none } else { client.known.get(subject) }
  }

  require client.received.has(request.paper) or every subject in client.carried {
    if matters(request.formula(), confirmed, subject) { stated.has(subject) }
  }

  claim needs_no_other_checks(stated, request.paper, book, client)

  request_says_what_is_owed(request, book, client, client.known)
  request_says_what_is_owed(request, book, client, Map())
  if not client.received.has(request.paper) {
    formula = request.formula()
    prove every truth: World {
      if is_right_about(stated, truth, client) {
        holds(formula, client.known, truth) == holds(formula, Map(), truth)
      }
    } by {
      assumed = as_known(truth, client.known, client.carried.keys())
      only_mentions_count(formula, client.known, truth, confirmed, assumed)
      idle_answers_change_nothing(formula, confirmed, truth, client.known, client.carried.keys())
      only_mentions_count(formula, confirmed, truth, Map(), truth)
    }
  }
}

// The world with no unnamed item in any of these lists.
spec fn without_unnamed(world: World, lists: [Text]) -> World {
  claim every subject: Subject {
    result.truths.has(subject)
      == (world.truths.has(subject) and not (subject.item is :unnamed and lists.has(subject.topic)))
  }

  last = lists.last() else return world
  without_unnamed(world, lists[..lists.size - 1])
    .answering(Subject { topic: last, item: :unnamed }, false)
}

// There may be no unnamed items, and taking them away changes no ground about anything else.
proof fn needed_without_unnamed_items(request: Request, book: Rules, client: Client, world: World) {
  require follows_rules(request, book, client), is_certain(request.formula(), client.known)

  claim any ground in request.grounds {
    ground.item is not :unnamed and holds(ground.formula, client.known, world)
  }

  bare = without_unnamed(world, book.topics.keys())
  prove holds(request.formula(), client.known, bare)
  prove every ground in request.grounds {
    if holds(ground.formula, client.known, bare) {
      ground.item is not :unnamed and holds(ground.formula, client.known, world)
    }
  } by {
    prove applies(ground.reason, ground.item, client.known, bare)
    prove ground.item is not :unnamed
    meaning.condition_looks_no_further(
      ground.reason.condition, ground.item, client.known, bare, world,
    )
  }
}

// A reason reads only whether there is such an item, and the facts that are declared for it.
spec fn can_read(reason: Reason, item: Item, subject: Subject, book: Rules) -> Bool {
  if subject.item is :client { return has_kind(book.topics, subject.topic, :client_fact) }

  subject.item == item
    and reason.list is some(list)
    and (subject.topic == list or has_kind(book.topics, subject.topic, :item_fact(list)))
}

proof fn unread_answer_changes_nothing(
  paper: Paper,
  subject: Subject,
  book: Rules,
  client: Client,
  world: World,
) {
  require is_on_offer(paper, book, client)
  require every reason in book.documents[paper.document].reasons {
    every item: Item {
      if bears_on(paper, book.documents[paper.document], reason, item, client)
          and can_read(reason, item, subject, book) {
        reason.list is some(list)
          and subject.topic != list
          and not is_true(Subject { topic: list, item }, client.known, world)
      }
    }
  }

  claim is_owed(paper, book, client, client.known, world.answering(subject, true))
    == is_owed(paper, book, client, client.known, world.answering(subject, false))

  document = book.documents[paper.document]
  yes = world.answering(subject, true)
  no = world.answering(subject, false)
  prove every reason in document.reasons {
    every item: Item {
      if bears_on(paper, document, reason, item, client) {
        applies(reason, item, client.known, yes) == applies(reason, item, client.known, no)
      }
    }
  } by {
    if not can_read(reason, item, subject, book) {
      meaning.condition_looks_no_further(reason.condition, item, client.known, yes, no)
    }
  }
}

// If a list isn't asked about, its answer may as well be "no others". Then no fact about an unnamed
// item of it could change anything.
proof fn question_can_be_asked(
  subject: Subject,
  questions: Set<Subject>,
  paper: Paper,
  book: Rules,
  client: Client,
) {
  require is_settled_by(questions, paper, book, client)
  require could_change(paper, subject, book, client, client.known)

  claim can_be_asked(subject, questions.keys(), book)

  prove every world: World {
    if not can_be_asked(subject, questions.keys(), book) {
      is_owed(paper, book, client, client.known, world.answering(subject, true))
        == is_owed(paper, book, client, client.known, world.answering(subject, false))
    }
  } by {
    if subject.item is :unnamed and book.topics.get(subject.topic)?.kind is some(:item_fact(list)) {
      closed = world.answering(Subject { topic: list, item: :unnamed }, false)
      unread_answer_changes_nothing(paper, subject, book, client, closed)
      prove agree_on(questions, world.answering(subject, true), closed.answering(subject, true))
      prove agree_on(questions, world.answering(subject, false), closed.answering(subject, false))
    } else {
      unread_answer_changes_nothing(paper, subject, book, client, world)
    }
  }
}
