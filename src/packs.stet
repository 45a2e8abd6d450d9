// Works out what one client has to bring, and what's still worth asking them.
import ./budget { Budget }
import ./clients { Client, Paper }
import ./diagram { Steps }
import ./logic {
  Formula, Item, Known, Subject, World, agree_on, holds, is_certain, is_ruled_out, matters,
  only_mentions_count, turns_on,
}
import ./meaning {
  applies, bears_on, could_apply, could_change, is_on_offer, is_owed, is_true, surely_applies,
}
import ./requests { Ground, Request, follows_rules, has_ground }
import ./rules { Reason, Rules, has_kind }

part proofs/packs

pub data Pack { entries: List<Entry>, questions: Set<Subject>, assumptions: Set<Subject> }

pub data Entry { request: Request, status: Status }

pub type Status = received | needed(Why) | undecided(questions: Set<Subject>) | not_needed

// A paper can be needed before we know why, as when it's for those who are married and also for
// those who aren't.
pub type Why = all_of(List<Ground>) | one_of(List<Ground>)

spec fn is_surely_owed(paper: Paper, book: Rules, client: Client) -> Bool {
  every world: World { is_owed(paper, book, client, client.known, world) }
}

spec fn is_settled_by(questions: Set<Subject>, paper: Paper, book: Rules, client: Client) -> Bool {
  every a: World {
    every b: World {
      if agree_on(questions, a, b) {
        is_owed(paper, book, client, client.known, a)
          == is_owed(paper, book, client, client.known, b)
      }
    }
  }
}

// The reasons that are stated as fact are exactly the paper's reasons that are certain to apply.
spec fn gives_sure_reasons(why: Why, paper: Paper, book: Rules, client: Client) -> Bool {
  document = book.documents.get(paper.document) else return false
  every reason: Reason {
    every item: Item {
      (why is :all_of(given) and has_ground(given, reason, item))
        == (bears_on(paper, document, reason, item, client)
          and surely_applies(reason, item, client))
    }
  }
}

// One of the reasons that are offered is bound to apply. They're all that could, apart from those
// about an item that nobody has heard of.
spec fn offers_possible_reasons(
  offered: [Ground],
  paper: Paper,
  book: Rules,
  client: Client,
) -> Bool {
  document = book.documents.get(paper.document) else return false
  (every world: World {
    any ground in offered { applies(ground.reason, ground.item, client.known, world) }
  })
    and every reason: Reason {
      every item: Item {
        has_ground(offered, reason, item)
          == (bears_on(paper, document, reason, item, client)
            and item is not :unnamed
            and could_apply(reason, item, client))
      }
    }
}

// Going by what's known gives the true list, so long as the stated and this year's facts are right.
spec fn needs_no_other_checks(
  stated: Set<Subject>,
  paper: Paper,
  book: Rules,
  client: Client,
) -> Bool {
  every truth: World {
    if is_right_about(stated, truth, client) {
      is_owed(paper, book, client, client.known, truth)
        == is_owed(paper, book, client, Map(), truth)
    }
  }
}

spec fn is_right_about(stated: Set<Subject>, truth: World, client: Client) -> Bool {
  every subject, value in client.known {
    if stated.has(subject) or not client.carried.has(subject) { truth.truths.has(subject) == value }
  }
}

// The rules have words for this question. If it's about an unnamed item, its list is asked too.
pub spec fn can_be_asked(subject: Subject, questions: [Subject], book: Rules) -> Bool {
  topic = book.topics.get(subject.topic) else return false
  list = if topic.kind is :item_fact(owner) { owner } else { return true }
  match subject.item {
    :client => false
    :named(_, _) => true
    :unnamed => questions.has(Subject { topic: list, item: :unnamed })
  }
}

pub spec fn Pack.can_be_worded(self, book: Rules) -> Bool {
  every subject in @questions { can_be_asked(subject, @questions.keys(), book) }
}

spec fn is_explained(why: Why, grounds: [Ground], known: Known) -> Bool {
  match why {
    :all_of(given) => given.size > 0
      and (every ground in given { grounds.has(ground) and is_certain(ground.formula, known) })
      and every ground in grounds {
        if is_certain(ground.formula, known) { given.has(ground) }
      }
    :one_of(offered) => (every ground in grounds { not is_certain(ground.formula, known) })
      and every ground: Ground {
        offered.has(ground)
          == (grounds.has(ground)
            and ground.item is not :unnamed
            and not is_ruled_out(ground.formula, known))
      }
  }
}

spec fn is_right(status: Status, request: Request, client: Client) -> Bool {
  formula = request.formula()
  (status is :received) == client.received.has(request.paper) and match status {
    :received => true
    :needed(why) =>
      is_certain(formula, client.known) and is_explained(why, request.grounds, client.known)
    :not_needed => is_ruled_out(formula, client.known)
    :undecided(subjects) => not subjects.is_empty() and turns_on(formula, client.known, subjects)
  }
}

// Fails with the name of a document that's too tangled, and the client then gets no pack.
pub fn plan(book: Rules, client: Client, limit: Steps = diagram.max_steps) -> Pack {
  // Every request gets one entry, with the status and the reasons that the known facts support.
  claim if succeeds {
    result.entries.map(entry => entry.request) == requests.expand(book, client)
  }

  claim if succeeds {
    every entry in result.entries { is_right(entry.status, entry.request, client) }
  }

  // No paper is listed twice.
  claim if succeeds { result.entries.all_distinct(entry => entry.request.paper) }

  // However the unknown facts turn out, no paper that's still owed was dropped.
  claim if succeeds {
    every paper: Paper {
      every world: World {
        if is_owed(paper, book, client, client.known, world) {
          any entry in result.entries {
            entry.request.paper == paper and entry.status is :needed(_) | :undecided(_)
          }
        }
      }
    }
  }

  // No paper is requested in vain or a second time, and none that's certain is held back.
  claim if succeeds {
    every entry in result.entries {
      (entry.status is :needed(_)) == is_surely_owed(entry.request.paper, book, client)
    }
  }

  claim if succeeds {
    every entry in result.entries {
      if entry.status is :needed(why) { gives_sure_reasons(why, entry.request.paper, book, client) }
    }
  }

  claim if succeeds {
    every entry in result.entries {
      if entry.status is :needed(:one_of(offered)) {
        offers_possible_reasons(offered, entry.request.paper, book, client)
      }
    }
  }

  // Each question could change whether some paper is still owed.
  claim if succeeds {
    every question in result.questions {
      any entry in result.entries {
        entry.status is :undecided(_)
          and could_change(entry.request.paper, question, book, client, client.known)
      }
    }
  }

  // Two clients who give the same answers owe the same papers, so no question is missing.
  claim if succeeds {
    every paper: Paper { is_settled_by(result.questions, paper, book, client) }
  }

  claim if succeeds { result.can_be_worded(book) }

  // A fact is stated just if it was carried over, and a change in it could change what's owed.
  claim if succeeds {
    every subject: Subject {
      result.assumptions.has(subject)
        == (client.carried.has(subject) and any entry in result.entries {
          could_change(entry.request.paper, subject, book, client, confirmed_facts(client))
        })
    }
  }

  // However stale the carried-over facts that aren't stated may be, they hide no paper and add
  // none.
  claim if succeeds {
    every paper: Paper {
      needs_no_other_checks(result.assumptions, paper, book, client)
    }
  }

  var budget = Budget<Text>.new(limit)
  entries = requests.expand(book, client).map(request => {
    Entry { request, status: assess(request, client, edit budget) }
  })

  prove every entry in entries { is_owed_as_entered(entry, book, client) } by {
    entry_follows_rules(entry, book, client)
  }

  questions = open_questions(entries)
  prove every entry in entries { is_settled_by(questions, entry.request.paper, book, client) } by {
    more_questions_still_settle(questions, entry, book, client)
  }

  prove every subject in questions {
    every entry in entries {
      if could_change(entry.request.paper, subject, book, client, client.known) {
        can_be_asked(subject, questions.keys(), book)
      }
    }
  } by {
    question_can_be_asked(subject, questions, entry.request.paper, book, client)
  }

  confirmed = confirmed_facts(client)
  assumptions = facts_to_state(entries, client, confirmed, edit budget)
  prove every entry in entries {
    every subject: Subject {
      could_change(entry.request.paper, subject, book, client, confirmed)
        == (entry.status is not :received and matters(entry.request.formula(), confirmed, subject))
    }
  } by {
    request_says_what_is_owed(entry.request, book, client, confirmed)
  }

  prove every entry in entries {
    needs_no_other_checks(assumptions, entry.request.paper, book, client)
  } by {
    unstated_facts_are_harmless(assumptions, entry.request, book, client, confirmed)
  }

  Pack { entries, questions, assumptions }
}

fn assess(request: Request, client: Client, edit budget: Budget<Text>) -> Status {
  claim if succeeds { is_right(result, request, client) }

  if client.received.has(request.paper) { return :received }

  match budget.decide(request.paper.document, request.formula(), client.known) {
    :yes => :needed(explain(request, client.known, edit budget))
    :no => :not_needed
    :depends_on(subjects) => :undecided(subjects)
  }
}

fn explain(request: Request, known: Known, edit budget: Budget<Text>) -> Why {
  claim if succeeds { is_explained(result, request.grounds, known) }

  certain = request.grounds.filter(
    ground => budget.decide(request.paper.document, ground.formula, known) is :yes
  )
  if not certain.is_empty() { return :all_of(certain) }

  // The paper is needed even if there's no unnamed item, so a ground about one explains nothing.
  :one_of(request.grounds.filter(ground => {
    ground.item is not :unnamed
      and budget.decide(request.paper.document, ground.formula, known) is not :no
  }))
}

fn open_questions(entries: [Entry]) -> Set<Subject> {
  claim every subject: Subject {
    result.has(subject) == any entry in entries {
      entry.status is :undecided(subjects) and subjects.has(subject)
    }
  }

  var questions = Set<Subject>()
  for entry in entries {
    if entry.status is :undecided(subjects) { questions.add_all(subjects) }
  }

  questions
}

// Returns what's known without relying on last year.
fn confirmed_facts(client: Client) -> Known {
  claim every subject: Subject {
    result.get(subject)
      == if client.carried.has(subject) { none } else { client.known.get(subject) }
  }

  var confirmed = client.known
  confirmed.retain((subject, _) => not client.carried.has(subject))
  confirmed
}

// Returns the carried-over facts that could change the list if they're out of date. They're the
// ones that we'd have asked about if nothing had been carried over.
fn facts_to_state(
  entries: [Entry],
  client: Client,
  confirmed: Known,
  edit budget: Budget<Text>,
) -> Set<Subject> {
  claim if succeeds {
    every subject: Subject {
      result.has(subject)
        == (client.carried.has(subject) and any entry in entries {
          entry.status is not :received and matters(entry.request.formula(), confirmed, subject)
        })
    }
  }

  // Otherwise a new client would spend half of each document's steps on finding nothing.
  if client.carried.is_empty() { return Set() }

  var found = Set<Subject>()
  for at, entry in entries {
    invariant every subject: Subject {
      found.has(subject)
        == (client.carried.has(subject) and any done in entries[..at] {
          done.status is not :received and matters(done.request.formula(), confirmed, subject)
        })
    }

    if entry.status is :received { continue }
    if budget.decide(entry.request.paper.document, entry.request.formula(), confirmed)
        is :depends_on(subjects) {
      found.add_all(subjects.intersection(client.carried))
    }
  }

  found
}

pub fn Pack.needed_count(self) -> Int { @entries.count(entry => entry.status is :needed(_)) }

pub fn Pack.received_count(self) -> Int { @entries.count(entry => entry.status is :received) }

pub fn Pack.undecided_count(self) -> Int { @entries.count(entry => entry.status is :undecided(_)) }
