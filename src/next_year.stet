// Works out what each client starts next year with, and writes that as a clients file.
import ./clients { Client }
import ./diagram { Steps }
import ./item_names { carried_mark }
import ./logic { Item, Subject, Verdict }
import ./requests
import ./rules { Rollover, Rules, TopicKind }

// One of a client's lines in next year's file.
pub type Line =
  | answer(Subject, Bool)
  | reset(Subject, Bool)
  | name(list: Text, item: Item)
  | check(list: Text, item: Item)  // in place of a name that the client may or may not still have
  | closed(list: Text, has_names: Bool)

// Judging the `unless` on this line of the rules exactly would take too many steps.
pub data TooTangled { line: Int }

// The steps that one client has left for each `unless`, by its line. All of their items share them.
type Budget { limit: Steps, steps_left: Map<Int, Steps> = Map() }

pub fn plan(book: Rules, client: Client, limit: Steps = diagram.max_steps) -> List<Line> {
  var budget = Budget { limit }
  var lines = fact_lines(topics_of(:client_fact, book), :client, book, client, edit budget)
  for list in topics_of(:list, book) { lines.append(list_lines(list, book, client, edit budget)) }

  lines
}

// Returns the facts or the lists of one kind, in the order that the rules declare them.
fn topics_of(kind: TopicKind, book: Rules) -> List<Text> {
  book.topics.keys().filter(name => book.topics[name].kind == kind)
}

fn fact_lines(
  facts: [Text],
  item: Item,
  book: Rules,
  client: Client,
  edit budget: Budget,
) -> List<Line> {
  facts.filter_map(topic => fact_line(Subject { topic, item }, book, client, edit budget))
}

fn fact_line(subject: Subject, book: Rules, client: Client, edit budget: Budget) -> Line? {
  rollover = try book.rollovers.get(subject.topic)
  if rollover.action is :reset(value) { return :reset(subject, value) }

  answer = try client.known.get(subject)
  :carry_answers(answers) = rollover.action else return none
  if not answers.has(answer) { return none }
  if budget.judge_unless(rollover, subject.item, client) is not :no { return none }

  :answer(subject, answer)
}

fn list_lines(list: Text, book: Rules, client: Client, edit budget: Budget) -> List<Line> {
  rollover = book.rollovers.get(list) else return []
  facts = topics_of(:item_fact(list), book)
  var lines = List<Line>()
  for item in client.named_items(list) {
    match budget.judge_unless(rollover, item, client) {
      :no => {
        lines.push(:name(list, item))
        lines.append(fact_lines(facts, item, book, client, edit budget))
      }
      :yes => {}
      :depends_on(_) => lines.push(:check(list, item))
    }
  }

  stays_closed = rollover.action is :carry_whole_list
    and client.known.get(Subject { topic: list, item: :unnamed }) == false
    and not lines.any(line => line is :check(_, _))
  if stays_closed { lines.push(:closed(list, not lines.is_empty())) }

  lines
}

fn Budget.judge_unless(edit self, rollover: Rollover, item: Item, client: Client) -> Verdict {
  edit steps_left = @steps_left.get_or_insert(rollover.line, @limit)
  condition = requests.about(rollover.unless, item)
  logic.decide(condition, client.known, edit steps_left) catch diagram.OutOfSteps(_) {
    fail TooTangled { line: rollover.line }
  }
}

// Returns one client's part of the file, from the blank line above their heading.
pub fn section(client: Client, lines: [Line]) -> Text {
  "\nclient {client.id}: {client.name}\n" + lines.map(line => "  {line.written()}\n").join("")
}

fn Line.written(self) -> Text {
  match self {
    :answer(subject, value) => "{statement(subject, value)} {carried_mark}"
    :reset(subject, value) => statement(subject, value)
    :name(list, item) => "{list}: {item.name()} {carried_mark}"
    :check(list, item) => "# Check {list}: {item.name()}"
    :closed(list, true) => "{list}: no others {carried_mark}"
    :closed(list, false) => "{list}: none {carried_mark}"
  }
}

fn statement(subject: Subject, value: Bool) -> Text {
  "{clients.reference(subject.topic, subject.item)}: {if value { "yes" } else { "no" }}"
}
