// Works out what each client starts next year with, and writes that as a clients file.
import ./budget { Budget }
import ./client_lines { carried_mark }
import ./clients { Client }
import ./conditions
import ./diagram { Steps }
import ./logic { Item, Subject, Verdict, World }
import ./meaning { is_in, is_met }
import ./rules { Rollover, Rules, TopicKind, has_kind }

// One of a client's lines in next year's file.
pub type Line =
  | answer(Subject, Bool)
  | reset(Subject, Bool)
  | name(list: Text, item: Item)
  | check(list: Text, item: Item)  // in place of a name that the client may or may not still have
  | closed(list: Text, has_names: Bool)

// The `unless` has this outcome, however the unknown facts turn out.
spec fn is_surely(outcome: Bool, rollover: Rollover, item: Item, client: Client) -> Bool {
  every world: World {
    is_met(rollover.unless, item, client.known, world) == outcome
  }
}

spec fn is_named(list: Text, item: Item, book: Rules, client: Client) -> Bool {
  has_kind(book.topics, list, :list) and item is not :unnamed and is_in(item, list, client)
}

spec fn keeps_name(list: Text, item: Item, book: Rules, client: Client) -> Bool {
  rollover = book.rollovers.get(list) else return false
  is_named(list, item, book, client) and is_surely(false, rollover, item, client)
}

spec fn is_in_doubt(list: Text, item: Item, book: Rules, client: Client) -> Bool {
  rollover = book.rollovers.get(list) else return false
  is_named(list, item, book, client)
    and not is_surely(false, rollover, item, client)
    and not is_surely(true, rollover, item, client)
}

// The fact is about the client, or about an item whose name carries.
spec fn keeps_owner(subject: Subject, book: Rules, client: Client) -> Bool {
  topic = book.topics.get(subject.topic) else return false
  match topic.kind {
    :client_fact => subject.item is :client
    :item_fact(list) => keeps_name(list, subject.item, book, client)
    :list => false
  }
}

// The line is what this fact's own `carry` or `reset` gives.
spec fn is_line_of_fact(line: Line, subject: Subject, book: Rules, client: Client) -> Bool {
  rollover = book.rollovers.get(subject.topic) else return false
  match rollover.action {
    :reset(value) => line == :reset(subject, value)
    :carry_answers(answers) => client.known.get(subject) is some(value)
      and line == :answer(subject, value)
      and answers.has(value)
      and is_surely(false, rollover, subject.item, client)
    :carry_names | :carry_whole_list => false
  }
}

spec fn is_called_for(line: Line, book: Rules, client: Client) -> Bool {
  match line {
    :answer(subject, _) | :reset(subject, _) =>
      keeps_owner(subject, book, client) and is_line_of_fact(line, subject, book, client)
    :name(list, item) => keeps_name(list, item, book, client)
    :check(list, item) => is_in_doubt(list, item, book, client)
    :closed(list, has_names) => has_kind(book.topics, list, :list)
      and book.rollovers.get(list)?.action == :carry_whole_list
      and client.known.get(Subject { topic: list, item: :unnamed }) == false
      and (every item: Item { not is_in_doubt(list, item, book, client) })
      and has_names == any item: Item { keeps_name(list, item, book, client) }
  }
}

spec fn list_of(line: Line, book: Rules) -> Text? {
  match line {
    :answer(subject, _) | :reset(subject, _) => if book.topics.get(subject.topic)?.kind
        is some(:item_fact(list)) {
      list
    } else {
      none
    }
    :name(list, _) | :check(list, _) | :closed(list, _) => list
  }
}

spec fn item_of(line: Line) -> Item {
  match line {
    :answer(subject, _) | :reset(subject, _) => subject.item
    :name(_, item) | :check(_, item) => item
    :closed(_, _) => :unnamed
  }
}

// Fails with the line of an `unless` that's too tangled.
pub fn plan(book: Rules, client: Client, limit: Steps = diagram.max_steps) -> List<Line> {
  // The client gets every line that the rules call for, and no other.
  claim if succeeds {
    every line: Line { result.has(line) == is_called_for(line, book, client) }
  }

  // Nothing is invented: each line says what was known of this client, or what a `reset` says.
  claim if succeeds {
    every line in result {
      match line {
        :answer(subject, value) => client.known.get(subject) == value
        :reset(subject, value) =>
          subject.item is :client and book.rollovers.get(subject.topic)?.action == :reset(value)
        :name(list, item) | :check(list, item) =>
          client.known.get(Subject { topic: list, item }) == true
        :closed(list, _) => client.known.get(Subject { topic: list, item: :unnamed }) == false
      }
    }
  }

  // A list that stays closed has every name that the client might still have.
  claim if succeeds {
    every line in result {
      if line is :closed(list, _) {
        every item in client.named_items(list) {
          result.has(:name(list, item)) or is_surely(true, book.rollovers[list], item, client)
        }
      }
    }
  }

  var budget = Budget<Int>.new(limit)
  var lines = fact_lines(topics_of(:client_fact, book), :client, book, client, edit budget)
  lists = topics_of(:list, book)
  for at, list in lists {
    invariant every line in lines { is_called_for(line, book, client) }
    invariant every line: Line {
      if is_called_for(line, book, client) {
        lines.has(line) or (list_of(line, book) is some(own) and lists[at..].has(own))
      }
    }

    lines.append(list_lines(list, book, client, edit budget))
  }

  lines
}

// Returns the facts or the lists of one kind, in the order that the rules declare them.
fn topics_of(kind: TopicKind, book: Rules) -> List<Text> {
  claim every name: Text { result.has(name) == has_kind(book.topics, name, kind) }

  book.topics.keys().filter(name => book.topics[name].kind == kind)
}

fn fact_lines(
  facts: [Text],
  item: Item,
  book: Rules,
  client: Client,
  edit budget: Budget<Int>,
) -> List<Line> {
  claim if succeeds {
    every line: Line {
      result.has(line)
        == any topic in facts { is_line_of_fact(line, Subject { topic, item }, book, client) }
    }
  }

  facts.filter_map(topic => fact_line(Subject { topic, item }, book, client, edit budget))
}

fn fact_line(subject: Subject, book: Rules, client: Client, edit budget: Budget<Int>) -> Line? {
  claim if succeeds {
    every line: Line {
      (result == line) == is_line_of_fact(line, subject, book, client)
    }
  }

  rollover = try book.rollovers.get(subject.topic)
  if rollover.action is :reset(value) { return :reset(subject, value) }

  answer = try client.known.get(subject)
  :carry_answers(answers) = rollover.action else return none
  if not answers.has(answer) { return none }
  if judge_unless(rollover, subject.item, client, edit budget) is not :no { return none }

  :answer(subject, answer)
}

fn list_lines(list: Text, book: Rules, client: Client, edit budget: Budget<Int>) -> List<Line> {
  proved require has_kind(book.topics, list, :list)

  claim if succeeds {
    every line: Line {
      result.has(line) == (list_of(line, book) == list and is_called_for(line, book, client))
    }
  }

  rollover = book.rollovers.get(list) else return []
  facts = topics_of(:item_fact(list), book)
  items = client.named_items(list)
  prove every item: Item { items.has(item) == is_named(list, item, book, client) }

  var lines = List<Line>()
  for at, item in items {
    invariant every line: Line {
      lines.has(line)
        == (list_of(line, book) == list
          and items[..at].has(item_of(line))
          and is_called_for(line, book, client))
    }

    match judge_unless(rollover, item, client, edit budget) {
      :no => {
        lines.push(:name(list, item))
        lines.append(fact_lines(facts, item, book, client, edit budget))
      }
      :yes => {}
      :depends_on(_) => lines.push(:check(list, item))
    }
  }

  prove every item: Item {
    lines.has(:check(list, item)) == is_in_doubt(list, item, book, client)
  }

  prove every item: Item {
    lines.has(:name(list, item)) == keeps_name(list, item, book, client)
  }

  stays_closed = rollover.action is :carry_whole_list
    and client.known.get(Subject { topic: list, item: :unnamed }) == false
    and not lines.any(line => line is :check(_, _))
  has_names = not lines.is_empty()

  // With no name in doubt, every line is about a name that's kept, so the first line shows one.
  prove if stays_closed and has_names { keeps_name(list, item_of(lines[0]), book, client) }
  prove every claimed: Bool {
    is_called_for(:closed(list, claimed), book, client) == (stays_closed and claimed == has_names)
  }

  if stays_closed { lines.push(:closed(list, has_names)) }

  lines
}

fn judge_unless(
  rollover: Rollover,
  item: Item,
  client: Client,
  edit budget: Budget<Int>,
) -> Verdict {
  claim if succeeds { (result is :yes) == is_surely(true, rollover, item, client) }
  claim if succeeds { (result is :no) == is_surely(false, rollover, item, client) }

  budget.decide(rollover.line, conditions.about(rollover.unless, item), client.known)
}

// Returns one client's part of the file, from the blank line above their heading.
pub fn section(client: Client, lines: [Line]) -> Text {
  "\nclient {client.id}: {client.name}\n" + lines.map(line => "  {line.written()}\n").join("")
}

fn Line.written(self) -> Text {
  match self {
    :answer(subject, value) => "{statement(subject, value)} {carried_mark}"
    :reset(subject, value) => statement(subject, value)
    :name(list, item) => "{list}: {item.name()} {carried_mark}"
    :check(list, item) => "# Check {list}: {item.name()}"
    :closed(list, true) => "{list}: no others {carried_mark}"
    :closed(list, false) => "{list}: none {carried_mark}"
  }
}

fn statement(subject: Subject, value: Bool) -> Text {
  "{client_lines.reference(subject.topic, subject.item)}: {if value { "yes" } else { "no" }}"
}
