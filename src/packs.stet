// Works out what one client has to bring, and what's still worth asking them.
import ./clients { Client, Paper }
import ./logic {
  Known, Subject, World, agree_on, holds, is_certain, is_ruled_out, matters, turns_on,
}
import ./requests { Ground, Request }
import ./rules { Rules }

pub data Pack { entries: List<Entry>, questions: Set<Subject>, assumptions: Set<Subject> }

pub data Entry { request: Request, status: Status }

pub type Status = received | needed(Why) | undecided(questions: Set<Subject>) | not_needed

// A paper can be needed before we know why, as when it's for those who are married and also for
// those who aren't.
pub type Why = all_of(List<Ground>) | one_of(List<Ground>)

spec fn is_outstanding(request: Request, client: Client, world: World) -> Bool {
  not client.received.has(request.paper) and holds(request.formula(), client.known, world)
}

spec fn is_settled_by(questions: Set<Subject>, request: Request, client: Client) -> Bool {
  every a: World {
    every b: World {
      if agree_on(questions, a, b) {
        is_outstanding(request, client, a) == is_outstanding(request, client, b)
      }
    }
  }
}

spec fn is_explained(why: Why, grounds: [Ground], known: Known) -> Bool {
  match why {
    :all_of(given) => given.size > 0
      and (every ground in given { grounds.has(ground) and is_certain(ground.formula, known) })
      and every ground in grounds {
        if is_certain(ground.formula, known) { given.has(ground) }
      }
    :one_of(_) => every ground in grounds { not is_certain(ground.formula, known) }
  }
}

spec fn is_right(status: Status, request: Request, client: Client) -> Bool {
  formula = request.formula()
  (status is :received) == client.received.has(request.paper) and match status {
    :received => true
    :needed(why) =>
      is_certain(formula, client.known) and is_explained(why, request.grounds, client.known)
    :not_needed => is_ruled_out(formula, client.known)
    :undecided(subjects) => not subjects.is_empty() and turns_on(formula, client.known, subjects)
  }
}

pub fn plan(book: Rules, client: Client) -> Pack {
  // Every request gets one entry, with the status and the reasons that the known facts support.
  claim result.entries.map(entry => entry.request) == requests.expand(book, client)
  claim every entry in result.entries { is_right(entry.status, entry.request, client) }

  // However the unknown facts turn out, no paper that's still owed was dropped, and none was
  // requested in vain or a second time.
  claim every entry in result.entries {
    every world: World {
      if is_outstanding(entry.request, client, world) {
        entry.status is :needed(_) | :undecided(_)
      } else {
        entry.status is not :needed(_)
      }
    }
  }

  // Each question could change whether some paper is still owed.
  claim every question in result.questions {
    any entry in result.entries {
      entry.status is :undecided(_) and matters(entry.request.formula(), client.known, question)
    }
  }

  // Two clients who give the same answers owe the same papers, so no question is missing.
  claim every entry in result.entries { is_settled_by(result.questions, entry.request, client) }

  entries = requests.expand(book, client)
    .map(request => { Entry { request, status: assess(request, client) } })

  questions = open_questions(entries)
  prove every entry in entries { is_settled_by(questions, entry.request, client) } by {
    more_questions_still_settle(questions, entry, client)
  }

  Pack { entries, questions, assumptions: assumptions(entries, client) }
}

proof fn more_questions_still_settle(questions: Set<Subject>, entry: Entry, client: Client) {
  require is_right(entry.status, entry.request, client)
  require if entry.status is :undecided(subjects) {
    every subject in subjects { questions.has(subject) }
  }

  claim is_settled_by(questions, entry.request, client)
}

fn assess(request: Request, client: Client) -> Status {
  claim is_right(result, request, client)

  if client.received.has(request.paper) { return :received }

  match logic.decide(request.formula(), client.known) {
    :yes => :needed(explain(request.grounds, client.known))
    :no => :not_needed
    :depends_on(subjects) => :undecided(subjects)
  }
}

fn explain(grounds: [Ground], known: Known) -> Why {
  claim is_explained(result, grounds, known)

  certain = grounds.filter(ground => logic.decide(ground.formula, known) is :yes)
  if not certain.is_empty() { return :all_of(certain) }

  // The paper is needed even if there's no unnamed item, so a ground about one explains nothing.
  :one_of(grounds.filter(ground => {
    ground.item is not :unnamed and logic.decide(ground.formula, known) is not :no
  }))
}

fn open_questions(entries: [Entry]) -> Set<Subject> {
  claim every subject: Subject {
    result.has(subject) == any entry in entries {
      entry.status is :undecided(subjects) and subjects.has(subject)
    }
  }

  var questions = Set<Subject>()
  for entry in entries {
    if entry.status is :undecided(subjects) { questions.add_all(subjects) }
  }

  questions
}

// Returns the carried-over facts that could change the list if they're out of date. They're the
// ones that we'd have asked about if nothing had been carried over.
fn assumptions(entries: [Entry], client: Client) -> Set<Subject> {
  var confirmed = client.known, found = Set<Subject>()
  confirmed.retain((subject, _) => not client.carried.has(subject))
  for entry in entries {
    if entry.status is :received { continue }
    if logic.decide(entry.request.formula(), confirmed) is :depends_on(subjects) {
      found.add_all(subjects.intersection(client.carried))
    }
  }

  found
}

pub fn Pack.needed_count(self) -> Int { @entries.count(entry => entry.status is :needed(_)) }

pub fn Pack.received_count(self) -> Int { @entries.count(entry => entry.status is :received) }

pub fn Pack.undecided_count(self) -> Int { @entries.count(entry => entry.status is :undecided(_)) }
