fn fact(topic: Str) -> Formula { :fact(Subject { topic }) }

fn verdict(formula: Formula, known: Known) -> Verdict {
  var steps_left: Steps = diagram.max_steps
  decide(formula, known, edit steps_left)
}

fn depends_on(topics: [Text]) -> Verdict {
  :depends_on(Set.of(topics.map(topic => Subject { topic })))
}

fn knowing(topic: Str, value: Bool) -> Known { Map.of_pairs([(Subject { topic }, value)]) }

test "an unknown fact is neither a yes nor a no" {
  expect verdict(fact("a"), Map()) == depends_on(["a"])
  expect verdict(:opposite(fact("a")), Map()) == depends_on(["a"])
}

test "one known fact can settle a condition" {
  expect verdict(:all_of([fact("a"), fact("b")]), knowing("a", false)) == :no
  expect verdict(:all_of([fact("a"), fact("b")]), knowing("a", true)) == depends_on(["b"])
  expect verdict(:any_of([fact("a"), fact("b")]), knowing("a", true)) == :yes
}

test "a fact that's mentioned but can't matter is left out" {
  expect verdict(:any_of([fact("a"), :opposite(fact("a"))]), Map()) == :yes
  expect verdict(:all_of([fact("a"), :opposite(fact("a"))]), Map()) == :no
  expect verdict(:any_of([fact("a"), :all_of([fact("a"), fact("b")])]), Map()) == depends_on(["a"])
}

test "thousands of unknown facts are decided without trying every answer" {
  pairs = List.filled_by(2000, i => Formula.all_of([fact("a{i}"), fact("b{i}")]))
  expect verdict(:any_of(pairs), Map()) is :depends_on(subjects) and subjects.size == 4000
}

// Formulas over only four facts, so that they often repeat one.
type Letter = a | b | c | d
type Sample = letter(Letter) | negated(Sample) | both(Sample, Sample) | either(Sample, Sample)

fn Sample.formula(self) -> Formula {
  match self {
    :letter(letter) => fact(letter.name)
    :negated(inner) => :opposite(inner.formula())
    :both(left, right) => :all_of([left.formula(), right.formula()])
    :either(left, right) => :any_of([left.formula(), right.formula()])
  }
}

// A row of the truth table has one bit for each letter.
fn Letter.bit(self) -> Int { 1 << Int(self) }

fn Sample.is_true_in(self, row: Int) -> Bool {
  match self {
    :letter(letter) => (row & letter.bit()) != 0
    :negated(inner) => not inner.is_true_in(row)
    :both(left, right) => left.is_true_in(row) and right.is_true_in(row)
    :either(left, right) => left.is_true_in(row) or right.is_true_in(row)
  }
}

test "agrees with a truth table" (sample: Sample, answers: [Bool?; 4]) {
  var known = Known(), rows = List.filled_by(16, row => row), matter = List<Text>()
  for letter in Letter.all {
    value = answers[Int(letter)] else continue
    known[Subject { topic: letter.name }] = value
    rows.retain(row => ((row & letter.bit()) != 0) == value)
  }

  for letter in Letter.all {
    if answers[Int(letter)] is not none { continue }
    if rows.any(row => sample.is_true_in(row) != sample.is_true_in(row ^ letter.bit())) {
      matter.push(letter.name)
    }
  }

  expected: Verdict = if rows.all(row => sample.is_true_in(row)) {
    :yes
  } else if rows.all(row => not sample.is_true_in(row)) {
    :no
  } else {
    depends_on(matter)
  }

  expect verdict(sample.formula(), known) == expected
}
