// Compares the whole path, from the two files' text to a pack, with a model that tries every way
// that the unknown facts could turn out. The model has two unnamed rentals, where the code has one.
import ./clients
import ./logic { Item }
import ./packs
import ./rules

// `p` and `q` are about the client, and `x` and `y` are about a rental.
type Name = p | q | x | y
data Term { name: Name, is_negated: Bool }
type Condition = always | one(Term) | both(Term, Term) | either(Term, Term)
data Rule { is_for_each: Bool, condition: Condition }
type Answer = unknown | yes | no | carried_yes | carried_no

// There are two documents, `single` and `each`, and perhaps a rental named Elm.
data Case {
  single: [Rule; 3],
  each: [Condition; 2],
  answers: [Answer; 4],
  has_elm: Bool,
  is_closed: Bool,
  received_single: Bool,
  received_elm: Bool,
}

// Where there's no rental to speak of, `x` and `y` stand for `p` and `q`.
fn Term.fact(self, has_rental: Bool) -> Name {
  if has_rental { @name } else { Name.all[Int(@name) % 2] }
}

fn Term.text(self, has_rental: Bool) -> Text {
  if @is_negated { "not {@fact(has_rental).name}" } else { @fact(has_rental).name }
}

fn Condition.head(self, has_rental: Bool) -> Text {
  match self {
    :always => "always"
    :one(a) => "when {a.text(has_rental)}"
    :both(a, b) => "when {a.text(has_rental)} and {b.text(has_rental)}"
    :either(a, b) => "when {a.text(has_rental)} or {b.text(has_rental)}"
  }
}

fn Case.rules_text(self) -> Text {
  var text = "year: 2026\noffice: O\nlist rental: Q\nfact p: Q\nfact q: Q\n"
  text.add("fact x for each rental: Q\nfact y for each rental: Q\ndocument single: Single\n")
  for i, rule in @single {
    head = rule.condition.head(rule.is_for_each)
    prefix = if rule.is_for_each { "for each rental " } else { "" }
    text.add("{prefix}{if rule.is_for_each and head == "always" { "" } else { head[..] }}: r{i}\n")
  }

  text.add("document each for each rental: \{rental}\n")
  for i, condition in @each { text.add("{condition.head(true)}: r{i}\n") }
  text
}

fn Case.clients_text(self) -> Text {
  var text = "year: 2026\nclient a: A\n"
  if @has_elm { text.add("rental: Elm\n") }
  if @is_closed { text.add("rental: no others\n") }
  for i, head in ["p", "q", "x for Elm", "y for Elm"] {
    if i >= 2 and not @has_elm { continue }
    answer = match @answers[i] {
      :unknown => "unknown"
      :yes => "yes"
      :no => "no"
      :carried_yes => "yes (carried over)"
      :carried_no => "no (carried over)"
    }

    text.add("{head}: {answer}\n")
  }

  if @received_single { text.add("received: single\n") }
  if @has_elm and @received_elm { text.add("received: each for Elm\n") }
  text
}

// A world has a bit for each of these. Rental 0 is Elm, and rentals 1 and 2 are unnamed.
const bits: List<Text> = [
  "p", "q", "x/Elm", "y/Elm", "rental/Elm", "x/?", "y/?", "rental/?", "x/?", "y/?", "rental/?",
]

fn is_set(world: Int, bit: Int) -> Bool { ((world >> bit) & 1) == 1 }

fn Term.holds(self, world: Int, rental: Int?) -> Bool {
  fact = Int(@fact(rental is not none))
  bit = if rental is some(number) and fact >= 2 { 3 * number + fact } else { fact }
  is_set(world, bit) != @is_negated
}

fn Condition.holds(self, world: Int, rental: Int?) -> Bool {
  if rental is some(number) and not is_set(world, 3 * number + 4) { return false }
  match self {
    :always => true
    :one(a) => a.holds(world, rental)
    :both(a, b) => a.holds(world, rental) and b.holds(world, rental)
    :either(a, b) => a.holds(world, rental) or b.holds(world, rental)
  }
}

const papers: List<Text> = ["single", "each/Elm", "each/?", "each/?"]

// Whether each of `papers` is still to be brought.
fn Case.list_in(self, world: Int) -> [Bool; 4] {
  single = @single.any(rule => {
    if not rule.is_for_each { return rule.condition.holds(world, none) }
    [0, 1, 2].any(rental => rule.condition.holds(world, rental))
  })

  var list = [single and not @received_single, false, false, false]
  for rental in 0..3 {
    list[rental + 1] = @each.any(condition => condition.holds(world, rental))
  }

  if @received_elm { list[1] = false }
  list
}

fn Case.is_possible(self, world: Int, trusts_last_year: Bool) -> Bool {
  for bit, answer in @answers {
    if answer is :unknown or (bit >= 2 and not @has_elm) { continue }
    if answer is :carried_yes | :carried_no and not trusts_last_year { continue }
    if is_set(world, bit) != (answer is :yes | :carried_yes) { return false }
  }

  is_set(world, 4) == @has_elm and not (@is_closed and (is_set(world, 7) or is_set(world, 10)))
}

fn Case.worlds(self, trusts_last_year: Bool) -> List<Int> {
  List.filled_by(1 << bits.size, world => world).filter(w => @is_possible(w, trusts_last_year))
}

// The facts for which a different answer, and nothing else, gives a different list.
fn Case.facts_that_matter(self, trusts_last_year: Bool) -> Set<Text> {
  var lists = List<[Bool; 4]?>.filled(1 << bits.size, none), found = Set<Text>()
  worlds = @worlds(trusts_last_year)
  for world in worlds { lists[world] = @list_in(world) }
  for bit, name in bits {
    if worlds.any(w => lists[w ^ (1 << bit)] is some(other) and lists[w] != other) {
      found.add(name)
    }
  }

  found
}

// The reasons for `single`, or for Elm's `each`, that hold in all of these worlds.
fn Case.sure_reasons(self, paper: Str, worlds: [Int]) -> List<Text> {
  var found = List<Text>()
  all_rules = if paper == "single" {
    copy @single[..]
  } else {
    @each.map(condition => Rule { is_for_each: true, condition })
  }

  for i, rule in all_rules {
    rental: Int? = if rule.is_for_each { 0 } else { none }
    if worlds.all(world => rule.condition.holds(world, rental)) { found.push("r{i}") }
  }

  found
}

fn label(name: Str, item: Item) -> Text {
  match item {
    :client => name
    :named(_, item_name) => "{name}/{item_name}"
    :unnamed => "{name}/?"
  }
}

test "a pack agrees with trying every possibility" (case: Case) {
  book = rules.parse(case.rules_text())
  pack = packs.plan(book, clients.parse(case.clients_text(), book)[0])
  worlds = case.worlds(true)
  lists = worlds.map(world => case.list_in(world))
  for index, paper in papers {
    entries = pack.entries.filter(entry => {
      label(entry.request.paper.document, entry.request.paper.item) == paper
    })

    expect entries.size == if paper == "each/Elm" and not case.has_elm { 0 } else { 1 }
    entry = entries.first() else continue
    expect (entry.status is :needed(_)) == lists.all(list => list[index])
    expect (entry.status is :not_needed | :received) == lists.all(list => not list[index])
    if entry.status is :needed(why) {
      given: List<Text> = match why {
        :all_of(grounds) => grounds.map(ground => ground.reason.text).sorted()
        :one_of(_) => []
      }

      expect given == case.sure_reasons(paper, worlds)
    }
  }

  expect Set.of(pack.questions.map(one => label(one.topic, one.item)))
    == case.facts_that_matter(true)

  var stale = case.facts_that_matter(false)
  stale.retain(name => {
    bits.find(name) is some(bit) and case.answers.get(bit) is some(:carried_yes | :carried_no)
  })

  expect Set.of(pack.assumptions.map(one => label(one.topic, one.item))) == stale
}
