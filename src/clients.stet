// What the preparer knows about each client, checked against the rules.
import ./client_lines { Entry, Line, Reference, carried_mark, without_mark }
import ./logic { Item, Known, Subject }
import ./names
import ./rules { Rules }
import ./source { Mistakes, Problem }
import ./spelling

pub type Client {
  pub id: Text,
  pub name: Text,
  pub readonly known: Known = Map(),
  pub readonly carried: Set<Subject> = Set(),              // the known facts from last year
  pub readonly items: Map<Text, Map<Text, Item>> = Map(),  // by list, and then by name's key
  pub readonly received: Set<Paper> = Set(),
}
  claim every subject in @carried { @known.has(subject) }
  // Nobody is known to have an item that hasn't been named. A list can only be closed.
  claim every subject, value in @known {
    if subject.item is :unnamed { not value }
  }
  // No list has the same name twice, whatever its capitals, apostrophes or invisible characters.
  claim every _, items in @items {
    every key, item in items { item is :named(_, name) and spelling.key(name) == key }
  }
  // Each one that's named is one that the client has.
  claim every list, items in @items {
    every _, item in items { @known.get(Subject { topic: list, item }) == true }
  }

// One thing to hand in, such as the W-2 from one employer.
pub data Paper { document: Text, item: Item = :client }

pub fn Client.named_items(self, list: Str) -> List<Item> {
  if @items.get(list) is some(items) { items.values() } else { [] }
}

// An id names the client's folder, so it has no capitals, which some disks ignore.
const id_letters = ascii_set("abcdefghijklmnopqrstuvwxyz0123456789_-")
const max_id_size = 255  // Disks allow no longer name.

type Reader { has_year: Bool = false, drafts: Map<Text, Draft> = Map(), section: Section = :top }

// The lines under a `client` line that had a mistake are skipped, as they belong to nobody.
type Section = top | client(Text) | skipped | commented_out(line: Int)

type Draft {
  client: Client,
  empty_lists: Set<Text> = Set(),   // those stated as `none`
  titles: Map<Text, Text> = Map(),  // as in the rules, for the papers of this client's items
}

pub fn parse(text: Str, book: Rules) -> List<Client> fails Mistakes {
  var reader = Reader {}
  mistakes = source.each_line(text, (number, line) => match line {
    :plain(written) => reader.read_line(client_lines.classify(written), book)
    :comment(written) => reader.read_comment(number, written)
  })

  if not mistakes.is_empty() { fail Mistakes { all: mistakes } }
  if not reader.has_year { fail source.missing("year") }

  reader.drafts.map((_, draft) => draft.client)
}

// A comment that looks like a `client` line ends the client above, who mustn't get its lines.
fn Reader.read_comment(edit self, number: Int, comment: Str) {
  if client_lines.is_heading(comment) { @section = :commented_out(number) }
}

// A heading ends the client above it before it's checked, so it does that even if it's refused.
fn Reader.read_line(edit self, line: Line, book: Rules) {
  match line {
    :year(text) => {
      // Otherwise last year's file would pass off its facts and received papers as this year's.
      if source.parse_year(text) != book.year {
        fail Problem { message: "these clients are for {text}, but the rules are for {book.year}" }
      }

      @has_year = true
    }
    :heading(id, name) => {
      @section = :skipped
      @add_client(id, source.required(name, "the client's name"))
      @section = :client(id)
    }
    :broken_heading(problem) => {
      @section = :skipped
      fail problem
    }
    :entry(entry) => match @section {
      :client(id) => @drafts[id].add_entry(entry, book)
      :skipped => {}
      :commented_out(comment_line) => fail source.stray_line(comment_line)
      :top => fail Problem { message: "this line belongs under a `client` line" }
    }
    :broken(problem) => fail problem
  }
}

fn Reader.add_client(edit self, id: Str, name: Str) {
  if not id.bytes.all(byte => id_letters.has(byte)) {
    fail Problem { message: "an id has only lower-case letters, digits, _ and -" }
  }

  if id.size > max_id_size {
    fail Problem { message: "an id has at most {max_id_size} characters" }
  }

  if @drafts.has(id) { fail Problem { message: "there's already a client `{id}`" } }
  names.check_client(name)

  @drafts[id] = Draft { client: Client { id, name } }
}

fn Draft.add_entry(edit self, entry: Entry, book: Rules) {
  match entry {
    :answer(about, text) => @add_answer(about, text, book)
    :received(paper) => @add_received(paper, book)
  }
}

fn Draft.add_answer(edit self, about: Reference, text: Str, book: Rules) {
  topic = book.topics.get(about.name)
    else fail Problem { message: "the rules have no fact or list `{about.name}`" }
  match topic.kind {
    :client_fact => @add_fact(about, none, text)
    :item_fact(list) => @add_fact(about, list, text)
    :list if about.item_name is none => @add_to_list(about.name, text, book)
    :list => fail Problem { message: "write `{about.name}: NAME`" }
  }
}

fn Draft.add_fact(edit self, fact: Reference, list: Text?, text: Str) {
  (answer, is_carried) = without_mark(text)
  value: Bool? = match answer.lower_ascii() {
    "yes" => true
    "no" => false
    "unknown" | "" => none
    else => fail Problem { message: "write yes, no or unknown, and perhaps {carried_mark}" }
  }

  item = @find_item(fact, list)
  @state(Subject { topic: fact.name, item }, value, is_carried)
}

fn Draft.add_to_list(edit self, list: Str, text: Str, book: Rules) {
  (name, is_carried) = without_mark(text)
  others = Subject { topic: list, item: :unnamed }
  key = spelling.key(name)
  match key.trim_suffix(".") {
    "unknown" | "" => @state(others, none, is_carried)
    "no others" | "no other" => @state(others, false, is_carried)
    "none" | "no" => {
      @state(others, false, is_carried)
      @empty_lists.add(list)
    }
    else => {
      names.check_item(name, key, list)
      @add_item(list, name, key, is_carried)
      @add_titles(list, name, book)
    }
  }

  if @empty_lists.has(list) and @client.items.has(list) {
    fail Problem { message: "`{list}` is `none`, but one is named: did you mean `no others`?" }
  }
}

fn Draft.add_item(edit self, list: Str, name: Str, key: Text, is_carried: Bool) {
  proved require key == spelling.key(name)

  items = @client.items.get_or_insert(list, Map())
  if items.has(key) { fail Problem { message: "`{name}` is listed twice" } }

  item = Item.named(items.size, name)
  @state(Subject { topic: list, item }, true, is_carried)
  @client.items[list][key] = item
}

// Two papers with one title would look like a repeat, and staff couldn't tell which had come in.
// They can't be merged, as they may be different papers, such as a couple's W-2s from one employer.
fn Draft.add_titles(edit self, list: Str, item_name: Str, book: Rules) {
  for name, document in book.documents {
    if document.list != list { continue }

    title = document.title.replace(rules.blank(list), item_name)
    key = spelling.key(title)
    if (book.titles.get(key) else @titles.get(key)) is some(other) {
      fail Problem {
        message: "`{other}` and `{name}` would both be called `{title}`: reword one in the rules",
      }
    }

    @titles[key] = name
  }
}

fn Draft.add_received(edit self, paper: Reference, book: Rules) {
  name = source.required(paper.name, "a document")
  document = book.documents.get(name)
    else fail Problem { message: "the rules have no document `{name}`" }
  item = @find_item(paper, document.list)
  @client.received.add(Paper { document: name, item })
}

fn Draft.state(edit self, subject: Subject, value: Bool?, is_carried: Bool) {
  proved require subject.item is not :unnamed or value != true

  // A blank or an `unknown` isn't an answer, so staff can record one below it.
  if @client.known.has(subject) {
    fail Problem { message: "`{subject.topic}` is already answered above" }
  }

  if value is some(answer) {
    @client.known[subject] = answer
    if is_carried { @client.carried.add(subject) }
  }
}

// Returns what a fact or a document is about. `list` is the one that it's declared for.
fn Draft.find_item(self, about: Reference, list: Text?) -> Item {
  Reference { name, item_name } = about
  owner = list else {
    if item_name is none { return :client }
    fail Problem { message: "`{name}` takes no `for`, as a client has just one" }
  }

  wanted = item_name else fail Problem { message: "say which {owner}, as `{name} for NAME`" }
  if @client.items.get(owner) is some(items) and items.get(spelling.key(wanted)) is some(item) {
    return item
  }

  fail Problem { message: "there's no `{owner}: {wanted}` above, for this client" }
}
