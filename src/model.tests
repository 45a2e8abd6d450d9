// Compares the whole path, from the two files' text to a pack, with a model that tries every way
// that the unknown facts could turn out. The model can have two unnamed rentals, where the code has
// one.
import ./cases { Case, Cause, Fact, Holding, Paper, Practice }
import ./packs
import ./planned { Planned, item_label, labels }

pub type Outcome =
  | received
  | not_needed
  | needed(are_all_certain: Bool, causes: List<Cause>)
  | undecided(List<Fact>)

// What a pack should have. Of the unnamed holdings in a list, the first stands for them all.
pub data Expected { papers: List<(Paper, Outcome)>, questions: List<Fact>, assumptions: List<Fact> }

fn label(name: Str, holding: Holding?) -> Text {
  one = holding else return name
  "{name}/{if one.is_named { one.name[..] } else { "?" }}"
}

pub fn fact_label(fact: Fact) -> Text { label(fact.topic, fact.holding) }

fn without_repeats(facts: [Fact]) -> List<Fact> {
  facts.group_by(fact => fact_label(fact)).map((_, group) => group[0])
}

// The facts for which a different answer, and nothing else, changes whether the paper is owed.
fn facts_that_matter(paper: Paper, practice: Practice, worlds: [Int]) -> List<Fact> {
  var is_owed = List<Bool?>.filled(1 << practice.facts.size, none), found = List<Fact>()
  for world in worlds { is_owed[world] = paper.is_owed(world) }
  for bit, fact in practice.facts {
    if worlds.any(w => is_owed[w ^ (1 << bit)] is some(other) and is_owed[w] != other) {
      found.push(fact)
    }
  }

  found
}

fn outcome(paper: Paper, practice: Practice, worlds: [Int]) -> Outcome {
  if paper.is_received { return :received }
  if not worlds.any(world => paper.is_owed(world)) { return :not_needed }
  if not worlds.all(world => paper.is_owed(world)) {
    return :undecided(without_repeats(facts_that_matter(paper, practice, worlds)))
  }

  certain = paper.causes.filter(cause => worlds.all(world => cause.applies(world)))
  if not certain.is_empty() { return :needed(true, certain) }

  :needed(false, paper.causes.filter(cause => {
    cause.holding?.is_named != false and worlds.any(world => cause.applies(world))
  }))
}

fn facts_that_change_the_list(practice: Practice, worlds: [Int]) -> List<Fact> {
  found = practice.papers.flat_map(paper => facts_that_matter(paper, practice, worlds))
  without_repeats(practice.facts.filter(fact => found.has(fact)))
}

pub fn expected_for(practice: Practice) -> Expected {
  worlds = practice.worlds(true)
  Expected {
    papers: practice.papers
      .group_by(paper => label(paper.document, paper.holding))
      .map((_, group) => (group[0], outcome(group[0], practice, worlds))),
    questions: facts_that_change_the_list(practice, worlds),
    assumptions: facts_that_change_the_list(practice, practice.worlds(false))
      .filter(fact => fact.is_carried),
  }
}

fn fact_labels(facts: [Fact]) -> List<Text> { facts.map(fact_label).sorted() }

test "a pack agrees with trying every possibility" (case: Case) {
  practice = case.practice()
  pack = Planned(practice.rules_text, practice.clients_text).pack
  expected = expected_for(practice)

  expect pack.entries.map(one => item_label(one.request.paper.document, one.request.paper.item))
    == expected.papers.map(((paper, _)) => label(paper.document, paper.holding))
  for index, entry in pack.entries {
    wanted = expected.papers[index].1
    match entry.status {
      :received => expect wanted is :received
      :not_needed => expect wanted is :not_needed
      :undecided(subjects) =>
        expect wanted is :undecided(facts) and labels(subjects) == fact_labels(facts)
      :needed(:all_of(grounds) | :one_of(grounds)) => {
        expect wanted is :needed(are_all_certain, causes)
          and are_all_certain == (entry.status is :needed(:all_of(_)))
          and grounds.map(ground => item_label(ground.reason.text[..2], ground.item))
            == causes.map(cause => label("r{cause.number}", cause.holding))
      }
    }
  }

  expect labels(pack.questions) == fact_labels(expected.questions)
  expect labels(pack.assumptions) == fact_labels(expected.assumptions)
}

test "a limit gives the whole pack or none, and a higher one never does worse" (case: Case) {
  practice = case.practice()
  Planned { book, client, pack: whole } = Planned(practice.rules_text, practice.clients_text)
  var was_enough = false
  for limit in [0, 1, 2, 4, 8, 16, 32, 64, 128, 1000] {
    pack = packs.plan(book, client, limit) catch tangled {
      expect not was_enough and book.documents.has(tangled.rule)
      continue
    }

    expect pack == whole
    was_enough = true
  }

  expect was_enough
}
