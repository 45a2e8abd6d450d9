// The preparer's rules: what can be asked about a client, and which documents follow from it.
import ./conditions
import ./logic { Formula, Subject, mentions }
import ./rule_lines { Declaration, Line }
import ./source { Mistake, Mistakes, Problem, Year }
import ./spelling

pub type Rules {
  pub year: Year,
  pub office: Text,
  pub contact: Text?,
  pub due: Text?,
  pub readonly topics: Map<Text, Topic>,
  pub readonly documents: Map<Text, Document>,
  pub readonly titles: Map<Text, Text>,         // each document's name, by its title's key
  pub readonly rollovers: Map<Text, Rollover>,  // by the name of the fact or the list
}
  claim is_consistent(@topics, @documents)
  claim resets_only_client_facts(@topics, @rollovers)

// A yes-or-no fact, or a list such as a client's employers.
pub data Topic { kind: TopicKind, question: Text, position: Size }

pub type TopicKind = client_fact | item_fact(list: Text) | list

// A document with a list is requested once for each of that list's items.
pub data Document {
  title: Text,
  list: Text?,
  line: Int,
  reasons: List<Reason> = [],
  staff_notes: List<Text> = [],
}

// A reason with a list is tried on each of its items, which the condition calls `:unnamed`.
pub data Reason { list: Text?, condition: Formula, text: Text }

// A `carry` or a `reset` line, which says what becomes of a fact or a list next year. With no
// `unless`, its condition is one that never holds.
pub data Rollover { action: Action, unless: Formula = :any_of([]), line: Int }

pub type Action = carry_answers(List<Bool>) | carry_names | carry_whole_list | reset(Bool)

pub spec fn has_kind(topics: Map<Text, Topic>, name: Text, kind: TopicKind) -> Bool {
  topics.get(name) is some(topic) and topic.kind == kind
}

// A reason may use the facts about the client, and those about an item of its own list.
pub spec fn is_in_scope(subject: Subject, list: Text?, topics: Map<Text, Topic>) -> Bool {
  match subject.item {
    :client => has_kind(topics, subject.topic, :client_fact)
    :unnamed => list is some(name) and has_kind(topics, subject.topic, :item_fact(name))
    :named(_, _) => false
  }
}

pub spec fn is_declared(reason: Reason, topics: Map<Text, Topic>) -> Bool {
  (if reason.list is some(list) { has_kind(topics, list, :list) }) and every subject: Subject {
    if mentions(reason.condition, subject) { is_in_scope(subject, reason.list, topics) }
  }
}

// Reasons use only what's declared, and a document for each item has only reasons for that list.
pub spec fn is_consistent(topics: Map<Text, Topic>, documents: Map<Text, Document>) -> Bool {
  every _, document in documents {
    (if document.list is some(list) { has_kind(topics, list, :list) })
      and every reason in document.reasons {
        is_declared(reason, topics) and (document.list is none or reason.list == document.list)
      }
  }
}

pub spec fn resets_only_client_facts(
  topics: Map<Text, Topic>,
  rollovers: Map<Text, Rollover>,
) -> Bool {
  every name, rollover in rollovers {
    if rollover.action is :reset(_) { has_kind(topics, name, :client_fact) }
  }
}

const reserved_names: List<Text> = ["client", "received", "year", "last_year"]

type Reader {
  year: Year? = none,
  settings: Map<Text, Text> = Map(),
  topics: Map<Text, Topic> = Map(),
  documents: Map<Text, Document> = Map(),
  titles: Map<Text, Text> = Map(),
  rollovers: Map<Text, Rollover> = Map(),
  section: Section = :top(none),
}
  claim is_consistent(@topics, @documents)
  claim resets_only_client_facts(@topics, @rollovers)

// Where the reader stands.
type Section =
  | top(comment_line: Int?)  // above every `document` line, though one may be commented out
  | document(Text)
  | skipped           // under a heading with a mistake, which its lines would only repeat
  | ended(line: Int)  // by a declaration
  | commented_out(line: Int)

pub fn parse(text: Str) -> Rules fails Mistakes {
  var reader = Reader {}
  var mistakes = source.each_line(text, (number, line) => match line {
    :plain(written) => reader.read_line(number, rule_lines.classify(written))
    :comment(written) => reader.read_comment(number, written)
  })

  if not mistakes.is_empty() { fail Mistakes { all: mistakes } }

  for name, document in reader.documents {
    if document.reasons.is_empty() {
      message = "`{name}` is never requested: add a `when` or an `always` line under it"
      mistakes.push(Mistake { line: document.line, message })
    }
  }

  if not mistakes.is_empty() { fail Mistakes { all: mistakes } }

  Rules {
    year: reader.year else fail source.missing("year"),
    office: reader.settings.get("office") else fail source.missing("office"),
    contact: reader.settings.get("contact"),
    due: reader.settings.get("due"),
    topics: reader.topics,
    documents: reader.documents,
    titles: reader.titles,
    rollovers: reader.rollovers,
  }
}

// A comment that looks like a `document` line ends the document above, which mustn't get its lines.
fn Reader.read_comment(edit self, number: Int, comment: Str) {
  if rule_lines.is_heading(comment) {
    @section = if @section is :top(_) { :top(number) } else { :commented_out(number) }
  }
}

// A line ends the document above it before it's checked, so it does that even if it's refused.
fn Reader.read_line(edit self, number: Int, line: Line) {
  match line.kind {
    :heading(name, list) => {
      @section = :skipped
      @add_document(number, name, list, line.text)
      @section = :document(name)
    }
    :broken_heading(problem) => {
      @section = :skipped
      fail problem
    }
    // A reason or a note under a declaration would seem to be about it, and not about any document.
    :declaration(declaration) => {
      if @section is :document(_) | :skipped { @section = :ended(number) }
      @declare(number, declaration, line.text)
    }
    :reason(list, condition) => @add_reason(list, condition, line.text)
    :staff_note => @add_staff_note(line.text)
    :broken(problem) => fail problem
  }
}

fn Reader.declare(edit self, line: Int, declaration: Declaration, text: Str) {
  match declaration {
    :year => {
      if @year is not none { fail Problem { message: "`year` is given twice" } }
      @year = source.parse_year(text)
    }
    :setting(name, belongs_above_documents) => {
      if belongs_above_documents and @section is not :top(_) {
        fail Problem { message: "`{name}` is the whole office's, and belongs above the documents" }
      }

      if @settings.has(name) { fail Problem { message: "`{name}` is given twice" } }
      @settings[name] = @wording(text, "the {name}", none)
    }
    :topic(name, kind) => @add_topic(name, kind, text)
    :carry(name, unless) => @add_carry(line, name, unless, text)
    :reset(name) => @add_reset(line, name, text)
    :broken(problem) => fail problem
  }
}

fn Reader.add_topic(edit self, name: Str, kind: TopicKind, text: Str) {
  check_name(name)
  if @topics.has(name) { fail Problem { message: "`{name}` is declared twice" } }

  var list: Text? = none
  if kind is :item_fact(owner) {
    @check_list(owner)
    list = owner
  }

  question = @wording(text, "a question", list)
  @topics[name] = Topic { kind, question, position: @topics.size }
}

fn Reader.add_carry(edit self, line: Int, name: Str, condition_text: Text?, text: Str) {
  kind = @kind_to_roll_over(name)
  list: Text? = match kind {
    :client_fact => none
    :list => name
    :item_fact(owner) if @rollovers.has(owner) => owner
    :item_fact(owner) => fail Problem { message: "`{name}` needs a `carry {owner}` line above" }
  }

  action: Action = match (kind, text) {
    (:list, "names") => :carry_names
    (:list, "whole list") => :carry_whole_list
    (:list, _) => fail Problem { message: "write `names` or `whole list` after the colon" }
    (_, "yes") => :carry_answers([true])
    (_, "no") => :carry_answers([false])
    (_, "yes or no") => :carry_answers([true, false])
    else => fail Problem { message: "write `yes`, `no` or `yes or no` after the colon" }
  }

  var rollover = Rollover { action, line }
  if condition_text is some(written) {
    rollover.unless = conditions.parse(written, fact => @resolve_in_unless(fact, list))
  }

  @rollovers[name] = rollover
}

fn Reader.add_reset(edit self, line: Int, name: Str, text: Str) {
  if @kind_to_roll_over(name) is not :client_fact {
    fail Problem { message: "only a fact about the client can be reset" }
  }

  if text is not "yes" | "no" {
    fail Problem { message: "write `yes` or `no` after the colon" }
  }

  @rollovers[name] = Rollover { action: :reset(text == "yes"), line }
}

fn Reader.kind_to_roll_over(self, name: Str) -> TopicKind {
  topic = @topics.get(name)
    else fail Problem { message: "no fact or list `{name}` is declared above" }
  if @rollovers.get(name) is some(earlier) {
    fail Problem { message: "`{name}` is already carried or reset on line {earlier.line}" }
  }

  topic.kind
}

fn Reader.add_document(edit self, line: Int, name: Str, list: Text?, text: Str) {
  check_name(name)
  if @documents.has(name) {
    fail Problem { message: "`{name}` is declared twice: put all of its reasons under one" }
  }

  if list is some(owner) { @check_list(owner) }
  title = @wording(text, "a title", list)
  if list is some(owner) and not title.contains(blank(owner)) {
    fail Problem { message: "put {blank(owner)} in the title, so that a client can tell which" }
  }

  if @titles.get(spelling.key(title)) is some(other) {
    fail Problem { message: "`{other}` has the same title: put all of the reasons under it" }
  }

  @titles[spelling.key(title)] = name
  @documents[name] = Document { title, list, line }
}

fn Reader.add_reason(edit self, own_list: Text?, condition_text: Text?, text: Str) {
  name = @current_document() else return
  list = @documents[name].list else own_list
  if own_list is some(own) {
    @check_list(own)
    if list != own {
      fail Problem { message: "`{name}` is already for each of another list" }
    }
  }

  condition: Formula = if condition_text is some(written) {
    conditions.parse(written, fact => @resolve(fact, list))
  } else {
    :all_of([])
  }

  reason = Reason { list, condition, text: @wording(text, "a reason", list) }
  @documents[name].reasons.push(reason)
}

fn Reader.add_staff_note(edit self, text: Str) {
  name = @current_document() else return
  note = @wording(text, "a note", @documents[name].list)
  @documents[name].staff_notes.push(note)
}

fn Reader.current_document(self) -> Text? {
  match @section {
    :document(name) => name
    :skipped => none
    :ended(line) => fail Problem {
      message: "the document above was ended by line {line}: "
        + "move this line directly under a document",
    }
    :commented_out(line) | :top(some(line)) => fail source.stray_line(line)
    :top(none) => fail Problem { message: "this line belongs under a `document` line" }
  }
}

fn Reader.resolve(self, name: Str, list: Text?) -> Subject {
  topic = @topics.get(name) else fail Problem { message: "no fact `{name}` is declared above" }
  match topic.kind {
    :client_fact => Subject { topic: name }
    :item_fact(owner) if list == owner => Subject { topic: name, item: :unnamed }
    :item_fact(owner) => fail Problem { message: "`{name}` needs `for each {owner}`" }
    :list => fail Problem { message: "`{name}` is a list: write `for each {name}`" }
  }
}

// An `unless` can't have a `for each`, so the advice that a reason gets would mislead.
fn Reader.resolve_in_unless(self, name: Str, list: Text?) -> Subject {
  @resolve(name, list) catch problem {
    if not @topics.has(name) { fail problem }

    scope = if list is some(owner) { "the client or each {owner}" } else { "the client" }
    fail Problem { message: "`{name}` can't be used here, as it isn't a fact about {scope}" }
  }
}

fn Reader.check_list(self, name: Str) {
  if @topics.get(name)?.kind != :list {
    fail Problem { message: "no list `{name}` is declared above" }
  }
}

fn check_name(name: Str) {
  if not name.bytes.all(byte => conditions.name_letters.has(byte)) {
    fail Problem { message: "a name has only lower-case letters, digits and _" }
  }

  if reserved_names.has(name) or conditions.operators.has(name) {
    fail Problem { message: "`{name}` is a reserved word" }
  }
}

// Fills in the years. The only blank that may remain is the one for an item of `list`.
fn Reader.wording(self, text: Str, what: Str, list: Text?) -> Text {
  var filled: Text = source.required(text, what)
  if @year is some(year) {
    filled = filled.replace(blank("year"), "{year}").replace(blank("last_year"), "{year - 1}")
  }

  rest = if list is some(name) { filled.replace(blank(name), "_") } else { filled }
  if rest.find('{') is some(start) {
    (inside, _) = rest[start + 1..].cut('}')
    if inside is "year" | "last_year" and @year is none {
      fail Problem { message: "give the `year` above this line" }
    }

    fail Problem { message: "{blank(inside)} can't be filled in here" }
  }

  filled
}

// How a text marks the place for a year or an item's name.
pub fn blank(name: Str) -> Text { "\{{name}}" }
