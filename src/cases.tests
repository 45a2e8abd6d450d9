// Small generated practices, each with one client. A case writes out its two files, and knows what
// the client owes in each world. It shares no code with the program.

// Trying every world only allows for about a dozen facts, so each shape spends them differently.
table Shape   | named_rentals: Int | unnamed_rentals: Int | has_employers: Bool {
  two_unnamed | 1                  | 2                    | false
  two_named   | 2                  | 1                    | false
  two_lists   | 2                  | 1                    | true
}

// A condition is over two facts about the client and two about an item, where there are so many.
type Operand = p | q | first_of_item | last_of_item
data Term { operand: Operand, is_negated: Bool }
type Condition = always | one(Term) | both(Term, Term) | either(Term, Term)
type Scope = client | first_list | last_list
data Rule { scope: Scope, condition: Condition }

// For an item that could be named, a no leaves it out. For the unnamed ones, a no closes the list.
type Answer = left_out | unknown | yes | no | carried_yes | carried_no

// There's one `single` document, and one for each item of each list.
pub data Case {
  shape: Shape,
  single: [Rule; 3],
  each: [[Condition; 2]; 2],
  answers: [Answer; 12],
  is_received: [Bool; 4],
  spelling: u8,
}

// Names that could be mistaken for markup, for a part of a line or for each other.
const names: List<Text> = [
  "Elm",
  "Elm 2",
  "<b>Oak</b> & Co",
  "Unit: 4",
  "Center for Arts",
  "Élan's \"Café\"",
  "1600 North Pennsylvania Avenue, Apartment 12, Springfield, Massachusetts",
]

// A rental or an employer. Those that the preparer hasn't named still have names, to be found out.
pub data Holding { list: Text, name: Text, is_named: Bool }

// A fact is about the client, or about a holding. If its topic is the list, it's whether the client
// has that holding.
pub data Fact { topic: Text, holding: Holding?, value: Bool?, is_carried: Bool, is_written: Bool }

// A world is an Int, with one bit for each fact.
pub fn is_set(world: Int, bit: Int) -> Bool { ((world >> bit) & 1) == 1 }

// One reason, tried on one holding or on the client. `bits` has the fact for each operand.
pub data Cause { number: Int, holding: Holding?, condition: Condition, bits: List<Int>, gate: Int? }

pub data Paper { document: Text, holding: Holding?, causes: List<Cause>, is_received: Bool }

// Both lists are in the order that the sheets should have them in.
pub data Practice { rules_text: Text, clients_text: Text, facts: List<Fact>, papers: List<Paper> }

pub fn Cause.applies(self, world: Int) -> Bool {
  if @gate is some(bit) and not is_set(world, bit) { return false }

  match @condition {
    :always => true
    :one(a) => @meets(a, world)
    :both(a, b) => @meets(a, world) and @meets(b, world)
    :either(a, b) => @meets(a, world) or @meets(b, world)
  }
}

fn Cause.meets(self, term: Term, world: Int) -> Bool {
  is_set(world, @bits[Int(term.operand)]) != term.is_negated
}

pub fn Paper.is_owed(self, world: Int) -> Bool {
  not @is_received and @causes.any(cause => cause.applies(world))
}

fn Case.lists(self) -> List<Text> {
  if @shape.has_employers { ["rental", "employer"] } else { ["rental"] }
}

fn Case.topics_of(self, list: Str) -> List<Text> {
  if list == "employer" { ["z"] } else if @shape.has_employers { ["x"] } else { ["x", "y"] }
}

fn Case.list_of(self, scope: Scope) -> Text? {
  match scope {
    :client => none
    :first_list => @lists().first()
    :last_list => @lists().last()
  }
}

// The fact that each operand stands for.
fn Case.operands(self, list: Text?) -> List<Text> {
  topics = @topics_of(list else return ["p", "q", "p", "q"])
  ["p", "q", topics[0], topics[topics.size - 1]]
}

// The first employer has the same name as the first rental.
fn Case.holdings(self, list: Str) -> List<Holding> {
  (named, unnamed) = if list == "rental" {
    (@shape.named_rentals, @shape.unnamed_rentals)
  } else {
    (1, 1)
  }

  List.filled_by(named + unnamed, i => {
    Holding { list, name: names[(Int(@spelling) + i) % names.size], is_named: i < named }
  })
}

fn Answer.about(self, topic: Str, holding: Holding?) -> Fact {
  value: Bool? = match self {
    :left_out | :unknown => none
    :yes | :carried_yes => true
    :no | :carried_no => false
  }

  is_carried = self is :carried_yes | :carried_no
  Fact { topic, holding, value, is_carried, is_written: self is not :left_out }
}

fn Case.facts(self) -> List<Fact> {
  var facts: List<Fact> = [@answers[0].about("p", none), @answers[1].about("q", none)]
  for list in @lists() {
    others = @answers[if list == "rental" { 10 } else { 11 }]
    closing: Answer = if others is :yes | :carried_yes { :left_out } else { others }
    for i, holding in @holdings(list) {
      if holding.is_named {
        answer = @answers[8 + (i + Int(list == "employer")) % 2]
        if answer is :no { continue }
        is_carried = answer is :carried_yes | :carried_no
        facts.push(Fact { topic: list, holding, value: true, is_carried, is_written: true })
      } else {
        facts.push(closing.about(list, holding))
      }

      for j, topic in @topics_of(list) {
        at = if list == "rental" { 2 + 2 * i + j } else { 6 }
        answer: Answer = if holding.is_named { @answers[at] } else { :left_out }
        facts.push(answer.about(topic, holding))
      }
    }
  }

  facts
}

fn Case.cause(self, number: Int, condition: Condition, holding: Holding?, facts: [Fact]) -> Cause {
  bits = @operands(holding?.list).map(topic => {
    facts.find_where(
      fact => fact.topic == topic and (fact.holding is none or fact.holding == holding)
    ) else panic("every operand is a fact")
  })

  gate = facts.find_where(fact => fact.holding == holding and fact.topic == holding?.list)
  Cause { number, holding, condition, bits, gate }
}

// The holdings that the client has or could have, or else just the client.
fn holdings_in(list: Text?, facts: [Fact]) -> List<Holding?> {
  if list is none { return [none] }
  facts.filter(fact => fact.topic == list).map(fact => fact.holding)
}

fn Case.papers(self, facts: [Fact]) -> List<Paper> {
  var causes = List<Cause>(), lists = List<Text?>()
  for rule in @single { lists.push_unique(@list_of(rule.scope)) }
  for list in lists {
    for holding in holdings_in(list, facts) {
      for number, rule in @single {
        if @list_of(rule.scope) == list {
          causes.push(@cause(number, rule.condition, holding, facts))
        }
      }
    }
  }

  var papers: List<Paper> = [
    Paper { document: "single", holding: none, causes, is_received: @is_received[0] },
  ]
  for i, list in @lists() {
    for j, holding in holdings_in(list, facts) {
      papers.push(Paper {
        document: "{list}_form",
        holding,
        causes: List.filled_by(2, number => @cause(number, @each[i][number], holding, facts)),
        is_received: holding?.is_named == true and @is_received[1 + 2 * i + j],
      })
    }
  }

  papers
}

fn Term.text(self, operands: [Text]) -> Text {
  "{if @is_negated { "not " } else { "" }}{operands[Int(@operand)]}"
}

// Reason 1 doesn't name its item, so it reads the same for all of them.
fn Case.reason_line(self, number: Int, condition: Condition, list: Text?, prefix: Str) -> Text {
  operands = @operands(list)
  head = match condition {
    :always => if prefix.is_empty() { "always" } else { "" }
    :one(a) => "when {a.text(operands)}"
    :both(a, b) => "when {a.text(operands)} and {b.text(operands)}"
    :either(a, b) => "when {a.text(operands)} or {b.text(operands)}"
  }

  place = if list is some(name) and number != 1 { " at \{{name}}" } else { "" }
  "{prefix} {head}: r{number}{place}\n"
}

fn Case.rules_text(self) -> Text {
  var text = "year: 2026\noffice: O\n"
  for list in @lists() {
    text.add("list {list}: Which {list}?\n")
    for topic in @topics_of(list) {
      place = if topic == "y" { "" } else { " at \{{list}}" }
      text.add("fact {topic} for each {list}: Is {topic} so{place}?\n")
    }
  }

  text.add("fact p: Is p so?\nfact q: Is q so?\ndocument single: Single\n")
  for number, rule in @single {
    list = @list_of(rule.scope)
    prefix = if list is some(name) { "for each {name}" } else { "" }
    text.add(@reason_line(number, rule.condition, list, prefix))
  }

  for i, list in @lists() {
    text.add("document {list}_form for each {list}: The {list} form of \{{list}}\n")
    text.add("staff: Look for \{{list}}.\n")
    for number, condition in @each[i] { text.add(@reason_line(number, condition, list, "")) }
  }

  text
}

fn Fact.line(self) -> Text {
  mark = if @is_carried { " (carried over)" } else { "" }
  answer = if @value is some(value) {
    if value { "yes" } else { "no" }
  } else {
    "unknown"
  }

  holding = @holding else return "{@topic}: {answer}{mark}\n"
  if @topic != holding.list { return "{@topic} for {holding.name}: {answer}{mark}\n" }
  if holding.is_named { return "{@topic}: {holding.name}{mark}\n" }
  "{@topic}: {if @value is none { "unknown" } else { "no others" }}{mark}\n"
}

pub fn Case.practice(self) -> Practice {
  facts = @facts()
  papers = @papers(facts)
  var lines = Set.of(facts.filter(fact => fact.is_written).map(fact => fact.line())).keys()
  for paper in papers {
    place = if paper.holding is some(holding) { " for {holding.name}" } else { "" }
    if paper.is_received { lines.push("received: {paper.document}{place}\n") }
  }

  clients_text = "year: 2026\nclient a: Ann\n{lines.join("")}"
  Practice { rules_text: @rules_text(), clients_text, facts, papers }
}

// Every way that things could stand, given this year's facts and perhaps last year's.
pub fn Practice.worlds(self, trusts_last_year: Bool) -> List<Int> {
  var worlds: List<Int> = [0]
  for bit, fact in @facts {
    with_fact = worlds.map(world => world | (1 << bit))
    if fact.value is none or (fact.is_carried and not trusts_last_year) {
      worlds.append(with_fact)
    } else if fact.value == true {
      worlds = with_fact
    }
  }

  worlds
}
