// Works out what one client has to bring, and what's still worth asking them.
import ./clients { Client, Paper }
import ./logic { Known, Subject }
import ./requests { Ground, Request }
import ./rules { Rules }

pub data Pack { entries: List<Entry>, questions: Set<Subject>, assumptions: Set<Subject> }

pub data Entry { request: Request, status: Status }

pub type Status = received | needed(Why) | undecided(questions: Set<Subject>) | not_needed

// A paper can be needed before we know why, as when it's for those who are married and also for
// those who aren't.
pub type Why = all_of(List<Ground>) | one_of(List<Ground>)

pub fn plan(book: Rules, client: Client) -> Pack {
  entries = requests.expand(book, client)
    .map(request => { Entry { request, status: assess(request, client) } })

  Pack { entries, questions: open_questions(entries), assumptions: assumptions(entries, client) }
}

fn assess(request: Request, client: Client) -> Status {
  if client.received.has(request.paper) { return :received }

  match logic.decide(request.formula(), client.known) {
    :yes => :needed(explain(request.grounds, client.known))
    :no => :not_needed
    :depends_on(subjects) => :undecided(subjects)
  }
}

fn explain(grounds: [Ground], known: Known) -> Why {
  certain = grounds.filter(ground => logic.decide(ground.formula, known) is :yes)
  if not certain.is_empty() { return :all_of(certain) }

  // The paper is needed even if there's no unnamed item, so a ground about one explains nothing.
  :one_of(grounds.filter(ground => {
    ground.item is not :unnamed and logic.decide(ground.formula, known) is not :no
  }))
}

fn open_questions(entries: [Entry]) -> Set<Subject> {
  var questions = Set<Subject>()
  for entry in entries {
    if entry.status is :undecided(subjects) { questions.add_all(subjects) }
  }

  questions
}

// Returns the carried-over facts that could change the list if they're out of date. They're the
// ones that we'd have asked about if nothing had been carried over.
fn assumptions(entries: [Entry], client: Client) -> Set<Subject> {
  var confirmed = client.known, found = Set<Subject>()
  confirmed.retain((subject, _) => not client.carried.has(subject))
  for entry in entries {
    if entry.status is :received { continue }
    if logic.decide(entry.request.formula(), confirmed) is :depends_on(subjects) {
      found.add_all(subjects.intersection(client.carried))
    }
  }

  found
}

pub fn Pack.needed_count(self) -> Int { @entries.count(entry => entry.status is :needed(_)) }

pub fn Pack.received_count(self) -> Int { @entries.count(entry => entry.status is :received) }

pub fn Pack.undecided_count(self) -> Int { @entries.count(entry => entry.status is :undecided(_)) }
