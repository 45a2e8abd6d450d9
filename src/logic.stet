// Conditions over facts that may be unknown, and what can be concluded from them.
import ./diagram { Steps }

// Whom or what a fact is about.
pub type Item =
  | client
  | named(number: Size, name: Text)  // an employer or a property, numbered within its list
  | unnamed                          // one that the preparer hasn't heard of yet

pub fn Item.name(self) -> Text {
  :named(_, name) = self else panic("only a named item has a name")
  name
}

// Something that's either true or false of a client. The topic is the name of a fact, or the name
// of a list, in which case the subject is whether the client has that item.
pub data Subject { topic: Text, item: Item = :client }

pub type Formula = fact(Subject) | opposite(Formula) | all_of(List<Formula>) | any_of(List<Formula>)

pub spec fn mentions(formula: Formula, subject: Subject) -> Bool {
  match formula {
    :fact(own) => own == subject
    :opposite(inner) => mentions(inner, subject)
    :all_of(parts) => any part in parts { mentions(part, subject) }
    :any_of(parts) => any part in parts { mentions(part, subject) }
  }
}

// A subject that's missing from the map is unknown.
pub type Known = Map<Subject, Bool>

pub type Verdict = yes | no | depends_on(Set<Subject>)

// One way that the unknown facts could turn out: the set of those that are true.
pub spec data World { truths: SpecSet<Subject> }

pub spec fn World.answering(self, subject: Subject, value: Bool) -> World {
  World { truths: if value { @truths.with_key(subject) } else { @truths.without(subject) } }
}

pub spec fn holds(formula: Formula, known: Known, world: World) -> Bool {
  match formula {
    :fact(subject) => known.get(subject) else world.truths.has(subject)
    :opposite(inner) => not holds(inner, known, world)
    :all_of(parts) => every part in parts { holds(part, known, world) }
    :any_of(parts) => any part in parts { holds(part, known, world) }
  }
}

pub spec fn is_certain(formula: Formula, known: Known) -> Bool {
  every world: World { holds(formula, known, world) }
}

pub spec fn is_ruled_out(formula: Formula, known: Known) -> Bool {
  every world: World { not holds(formula, known, world) }
}

// For some answers to everything else, the answer about this subject changes the outcome.
pub spec fn matters(formula: Formula, known: Known, subject: Subject) -> Bool {
  any world: World {
    holds(formula, known, world.answering(subject, true))
      != holds(formula, known, world.answering(subject, false))
  }
}

pub spec fn agree_on(subjects: Set<Subject>, a: World, b: World) -> Bool {
  every subject in subjects { a.truths.has(subject) == b.truths.has(subject) }
}

// Each of these subjects matters, and together their answers settle the outcome.
pub spec fn turns_on(formula: Formula, known: Known, subjects: Set<Subject>) -> Bool {
  (every subject in subjects { matters(formula, known, subject) }) and every a: World {
    every b: World {
      if agree_on(subjects, a, b) { holds(formula, known, a) == holds(formula, known, b) }
    }
  }
}

// This is exact, where the usual three-valued truth tables aren't: `a or not a` is true though `a`
// is unknown, and `a or (a and b)` doesn't depend on `b`. If the steps run out, it fails and
// doesn't guess.
pub fn decide(formula: Formula, known: Known, edit steps_left: Steps) -> Verdict {
  claim if succeeds { (result is :yes) == is_certain(formula, known) }
  claim if succeeds { (result is :no) == is_ruled_out(formula, known) }
  claim if succeeds and result is :depends_on(subjects) {
    not subjects.is_empty() and turns_on(formula, known, subjects)
  }

  claim if succeeds {
    every subject: Subject {
      matters(formula, known, subject)
        == (result is :depends_on(subjects) and subjects.has(subject))
    }
  }

  var graph = diagram.Diagram.new(steps_left)
  root = graph.add_formula(formula, known)
  steps_left = graph.steps_left

  // There is at least one world, so nothing is both certain and ruled out.
  spec blank = World { truths: SpecSet() }
  prove graph.value(root, blank) == holds(formula, known, blank)

  if root == diagram.yes { return :yes }
  if root == diagram.no { return :no }

  :depends_on(graph.subjects_under(root))
}

// A formula's value comes from the subjects that it mentions, whether they're known or not.
pub proof fn only_mentions_count(
  formula: Formula,
  known: Known,
  world: World,
  other_known: Known,
  other: World,
) {
  require every subject: Subject {
    if mentions(formula, subject) {
      (known.get(subject) else world.truths.has(subject))
        == (other_known.get(subject) else other.truths.has(subject))
    }
  }

  claim holds(formula, known, world) == holds(formula, other_known, other)

  match formula {
    :fact(_) => {}
    :opposite(inner) => only_mentions_count(inner, known, world, other_known, other)
    :all_of(parts) | :any_of(parts) => {
      prove every part in parts {
        holds(part, known, world) == holds(part, other_known, other)
      } by {
        only_mentions_count(part, known, world, other_known, other)
      }
    }
  }
}
