// A generated practice at the end of its year. It writes out its two files, and works out next
// year's by trying every way that an `unless` could turn out. It shares no code with the program.
import ./cases

// p and q are about the client, and a and b about an item. Without an item, they stand for p and q.
type Operand = p | q | a | b
data Term { operand: Operand, is_negated: Bool }
type Unless = absent | one(Term) | both(Term, Term) | either(Term, Term)

type Kept = yes | no | yes_or_no
type ClientRule = nothing | carry(Kept, Unless) | reset(Bool)
type ItemRule = nothing | carry(Kept, Unless)
type ListKept = nothing | names | whole_list
data ListRule { kept: ListKept, unless: Unless, facts: [ItemRule; 2] }

table Answer  | value: Bool? | text: Str {
  unknown     | none         | "unknown"
  yes         | true         | "YES"
  no          | false        | "No"
  carried_yes | true         | "yes (carried over)"
  carried_no  | false        | "no (Carried over)"
}

data Holding { is_carried: Bool, answers: [Answer; 2] }
type Holdings = List<Holding> where it.size <= 3
data Listing { holdings: Holdings, is_closed: Bool }
data Person { answers: [Answer; 2], listings: [Listing; 2], spelling: u8 }

pub data YearEnd { facts: [ClientRule; 2], lists: [ListRule; 2], people: [Person; 3] }

const client_facts: List<Text> = ["p", "q"]
const lists: List<Text> = ["rental", "job"]
const item_facts: List<Text> = ["a", "b"]
const names: List<Text> = ["Oak", "Elm 2", "Unit: 4", "Center for Arts", "#4"]

const declarations = `
  year: 2026
  office: O
  list rental: Q?
  fact p: Q?
  list job: Q?
  fact job_a for each job: Q?
  fact rental_a for each rental: Q?
  fact q: Q?
  fact rental_b for each rental: Q?
  fact job_b for each job: Q?
  document id: ID
    always: why
  `

fn word(value: Bool) -> Str {
  if value { "yes" } else { "no" }
}

fn Person.name_at(self, at: Int) -> Text { names[(at + @spelling) % names.size] }

fn Term.written(self, facts: [Text]) -> Text {
  (if @is_negated { "not " } else { "" }) + facts[Int(@operand) % facts.size]
}

fn carry_line(topic: Str, unless: Unless, facts: [Text], kept: Str) -> Text {
  condition = match unless {
    :absent => ""
    :one(x) => "unless {x.written(facts)}"
    :both(x, y) => "unless {x.written(facts)} and {y.written(facts)}"
    :either(x, y) => "unless {x.written(facts)} or {y.written(facts)}"
  }

  "\ncarry {topic} {condition}: {kept.replace("_", " ")}"
}

// The `carry` lines go backward, since their order isn't the one to print in.
pub fn YearEnd.rules_text(self) -> Text {
  var text: Text = declarations
  for index, rule in reverse @lists {
    if rule.kept is :nothing { continue }

    facts = client_facts + item_facts.map(fact => "{lists[index]}_{fact}")
    text.add(carry_line(lists[index], rule.unless, facts, rule.kept.name))
    for at, fact in reverse rule.facts {
      if fact is :carry(kept, unless) {
        text.add(carry_line(facts[2 + at], unless, facts, kept.name))
      }
    }
  }

  for at, rule in reverse @facts {
    match rule {
      :nothing => {}
      :carry(kept, unless) =>
        text.add(carry_line(client_facts[at], unless, client_facts, kept.name))
      :reset(value) => text.add("\nreset {client_facts[at]}: {word(value)}")
    }
  }

  text
}

pub fn YearEnd.clients_text(self) -> Text {
  var text = "year: 2026\n"
  for number, person in @people {
    text.add("client c{9 - number}: Client {number}\nreceived: id\n# A note.\n")
    for index, listing in reverse person.listings {
      list = lists[index]
      if listing.is_closed { text.add("{list}: no others\n") }
      for at, holding in listing.holdings {
        name = person.name_at(at)
        text.add("{list}: {name}{if holding.is_carried { " (carried over)" } else { "" }}\n")
        for fact, answer in reverse holding.answers {
          text.add("{list}_{item_facts[fact]} for {name.upper_ascii()}: {answer.text}\n")
        }
      }
    }

    for at, answer in reverse person.answers { text.add("{client_facts[at]}: {answer.text}\n") }
  }

  text
}

// A world has one bit for each of the answers.
fn Term.is_met(self, world: Int, answers: [Answer]) -> Bool {
  at = Int(@operand) % answers.size
  (answers[at].value else cases.is_set(world, at)) != @is_negated
}

fn Unless.outcomes(self, answers: [Answer]) -> List<Bool> {
  List.filled_by(16, world => match self {
    :absent => false
    :one(x) => x.is_met(world, answers)
    :both(x, y) => x.is_met(world, answers) and y.is_met(world, answers)
    :either(x, y) => x.is_met(world, answers) or y.is_met(world, answers)
  })
}

fn expected_answer(head: Str, answer: Answer, kept: Kept, outcomes: [Bool]) -> Text {
  value = answer.value else return ""
  if outcomes.has(true) or not kept.name.contains(word(value)) { return "" }
  "  {head}: {word(value)} (carried over)\n"
}

fn expected_list(list: Str, rule: ListRule, listing: Listing, person: Person) -> Text {
  if rule.kept is :nothing { return "" }

  var text = "", is_closed = listing.is_closed and rule.kept is :whole_list, ending = "none"
  for at, holding in listing.holdings {
    name = person.name_at(at)
    answers = person.answers[..] + holding.answers[..]
    outcomes = rule.unless.outcomes(answers)
    if not outcomes.has(false) { continue }
    if outcomes.has(true) {
      text.add("  # Check {list}: {name}\n")
      is_closed = false
      continue
    }

    text.add("  {list}: {name} (carried over)\n")
    ending = "no others"
    for fact, answer in holding.answers {
      :carry(kept, unless) = rule.facts[fact] else continue
      head = "{list}_{item_facts[fact]} for {name}"
      text.add(expected_answer(head, answer, kept, unless.outcomes(answers)))
    }
  }

  if is_closed { text.add("  {list}: {ending} (carried over)\n") }
  text
}

pub fn YearEnd.expected_file(self) -> Text {
  var text = "year: 2027\n"
  for number, person in @people {
    text.add("\nclient c{9 - number}: Client {number}\n")
    for at, fact in client_facts {
      text.add(match @facts[at] {
        :nothing => ""
        :carry(kept, unless) =>
          expected_answer(fact, person.answers[at], kept, unless.outcomes(person.answers))
        :reset(value) => "  {fact}: {word(value)}\n"
      })
    }

    for at, list in lists {
      text.add(expected_list(list, @lists[at], person.listings[at], person))
    }
  }

  text
}
