// What the preparer knows about each client, checked against the rules.
import ./client_lines { carried_mark, without_mark }
import ./logic { Item, Known, Subject }
import ./names
import ./rules { Rules, Topic }
import ./source { Mistakes, Problem }
import ./spelling

pub type Client {
  pub id: Text,
  pub name: Text,
  pub readonly known: Known = Map(),
  pub readonly carried: Set<Subject> = Set(),              // the known facts from last year
  pub readonly items: Map<Text, Map<Text, Item>> = Map(),  // by list, and then by name's key
  pub readonly received: Set<Paper> = Set(),
}
  claim every subject in @carried { @known.has(subject) }
  // Nobody is known to have an item that hasn't been named. A list can only be closed.
  claim every subject, value in @known {
    if subject.item is :unnamed { not value }
  }
  // No list has the same name twice, whatever its capitals, apostrophes or invisible characters.
  claim every _, items in @items {
    every key, item in items { item is :named(_, name) and spelling.key(name) == key }
  }
  // Each one that's named is one that the client has.
  claim every list, items in @items {
    every _, item in items { @known.get(Subject { topic: list, item }) == true }
  }

// One thing to hand in, such as the W-2 from one employer.
pub data Paper { document: Text, item: Item = :client }

pub fn Client.named_items(self, list: Str) -> List<Item> {
  if @items.get(list) is some(items) { items.values() } else { [] }
}

// How the clients file refers to a fact or a paper.
pub fn reference(name: Str, item: Item) -> Text {
  match item {
    :client => name
    :named(_, item_name) => "{name} for {item_name}"
    :unnamed => "{name} for NAME"
  }
}

// An id names the client's folder, so it has no capitals, which some disks ignore.
const id_letters = ascii_set("abcdefghijklmnopqrstuvwxyz0123456789_-")
const max_id_size = 255  // Disks allow no longer name.

type Reader { has_year: Bool = false, drafts: Map<Text, Draft> = Map(), section: Section = :top }

// The lines under a `client` line that had a mistake are skipped, as they belong to nobody.
type Section = top | client(Text) | skipped | commented_out(line: Int)

type Draft {
  client: Client,
  empty_lists: Set<Text> = Set(),   // those stated as `none`
  titles: Map<Text, Text> = Map(),  // as in the rules, for the papers of this client's items
}

pub fn parse(text: Str, book: Rules) -> List<Client> fails Mistakes {
  var reader = Reader {}
  mistakes = source.each_line(text, (number, line) => match line {
    :plain(written) => reader.read_line(written, book)
    :comment(written) => reader.read_comment(number, written)
  })

  if not mistakes.is_empty() { fail Mistakes { all: mistakes } }
  if not reader.has_year { fail source.missing("year") }

  reader.drafts.map((_, draft) => draft.client)
}

// A comment that looks like a `client` line ends the client above, who mustn't get its lines.
fn Reader.read_comment(edit self, number: Int, comment: Str) {
  (head, some(_)) = comment.cut(':') else return
  if head.words().list() is ["client", _] { @section = :commented_out(number) }
}

fn Reader.read_line(edit self, line: Str, book: Rules) {
  if line.starts_with("client ") { @section = :skipped }

  (head, text) = source.split(line)
  match head.words().list() {
    ["year"] => {
      // Otherwise last year's file would pass off its facts and received papers as this year's.
      if source.parse_year(text) != book.year {
        fail Problem { message: "these clients are for {text}, but the rules are for {book.year}" }
      }

      @has_year = true
    }
    ["client", id] => @add_client(id, source.required(text, "the client's name"))
    ["client", ..] => fail Problem { message: "write a one-word id, as in `client lee: Ann Lee`" }
    else => match @section {
      :client(id) => @drafts[id].read_line(line, book)
      :skipped => {}
      :commented_out(comment_line) => fail source.stray_line(comment_line)
      :top => fail Problem { message: "this line belongs under a `client` line" }
    }
  }
}

fn Reader.add_client(edit self, id: Str, name: Str) {
  if not id.bytes.all(byte => id_letters.has(byte)) {
    fail Problem { message: "an id has only lower-case letters, digits, _ and -" }
  }

  if id.size > max_id_size {
    fail Problem { message: "an id has at most {max_id_size} characters" }
  }

  if @drafts.has(id) { fail Problem { message: "there's already a client `{id}`" } }
  names.check_client(name)

  @drafts[id] = Draft { client: Client { id, name } }
  @section = :client(id)
}

fn Draft.read_line(edit self, line: Str, book: Rules) {
  (head, text) = split_answer(line)
  if head == "received" {
    return @add_received(source.required(text, "a document"), book)
  }

  (name, _) = head.cut_text(" for ")
  topic = book.topics.get(name)
    else fail Problem { message: "the rules have no fact or list `{name}`" }
  if topic.kind is :list {
    if head != name { fail Problem { message: "write `{name}: NAME`" } }
    @add_to_list(name, text, book)
  } else {
    @add_fact(head, text, topic)
  }
}

// An item's name may have a colon anywhere in it, and an answer about that item can't.
fn split_answer(line: Str) -> (Str, Str) {
  if line.cut_text(" for ") is (topic, some(_))
      and not topic.has(':')
      and line.cut_last(':') is (head, some(answer)) {
    return (head.trim(), answer.trim())
  }

  source.split(line)
}

fn Draft.add_fact(edit self, head: Str, text: Str, topic: Topic) {
  (name, item_name) = head.cut_text(" for ")
  (answer, is_carried) = without_mark(text)
  value: Bool? = match answer.lower_ascii() {
    "yes" => true
    "no" => false
    "unknown" | "" => none
    else => fail Problem { message: "write yes, no or unknown, and perhaps {carried_mark}" }
  }

  list: Text? = if topic.kind is :item_fact(owner) { owner } else { none }
  item = @find_item(name, list, item_name)
  @state(Subject { topic: name, item }, value, is_carried)
}

fn Draft.add_to_list(edit self, list: Str, text: Str, book: Rules) {
  (name, is_carried) = without_mark(text)
  others = Subject { topic: list, item: :unnamed }
  key = spelling.key(name)
  match key.trim_suffix(".") {
    "unknown" | "" => @state(others, none, is_carried)
    "no others" | "no other" => @state(others, false, is_carried)
    "none" | "no" => {
      @state(others, false, is_carried)
      @empty_lists.add(list)
    }
    else => {
      names.check_item(name, key, list)
      @add_item(list, name, key, is_carried)
      @add_titles(list, name, book)
    }
  }

  if @empty_lists.has(list) and @client.items.has(list) {
    fail Problem { message: "`{list}` is `none`, but one is named: did you mean `no others`?" }
  }
}

fn Draft.add_item(edit self, list: Str, name: Str, key: Text, is_carried: Bool) {
  proved require key == spelling.key(name)

  items = @client.items.get_or_insert(list, Map())
  if items.has(key) { fail Problem { message: "`{name}` is listed twice" } }

  item = Item.named(items.size, name)
  @state(Subject { topic: list, item }, true, is_carried)
  @client.items[list][key] = item
}

// Two papers with one title would look like a repeat, and staff couldn't tell which had come in.
// They can't be merged, as they may be different papers, such as a couple's W-2s from one employer.
fn Draft.add_titles(edit self, list: Str, item_name: Str, book: Rules) {
  for name, document in book.documents {
    if document.list != list { continue }

    title = document.title.replace(rules.blank(list), item_name)
    key = spelling.key(title)
    if (book.titles.get(key) else @titles.get(key)) is some(other) {
      fail Problem {
        message: "`{other}` and `{name}` would both be called `{title}`: reword one in the rules",
      }
    }

    @titles[key] = name
  }
}

fn Draft.add_received(edit self, text: Str, book: Rules) {
  (name, item_name) = text.cut_text(" for ")
  document = book.documents.get(name)
    else fail Problem { message: "the rules have no document `{name}`" }
  item = @find_item(name, document.list, item_name)
  @client.received.add(Paper { document: name, item })
}

fn Draft.state(edit self, subject: Subject, value: Bool?, is_carried: Bool) {
  proved require subject.item is not :unnamed or value != true

  // A blank or an `unknown` isn't an answer, so staff can record one below it.
  if @client.known.has(subject) {
    fail Problem { message: "`{subject.topic}` is already answered above" }
  }

  if value is some(answer) {
    @client.known[subject] = answer
    if is_carried { @client.carried.add(subject) }
  }
}

// Returns what the fact or document `name` is about. `list` is the one that it's declared for.
fn Draft.find_item(self, name: Str, list: Text?, item_name: Str?) -> Item {
  owner = list else {
    if item_name is none { return :client }
    fail Problem { message: "`{name}` takes no `for`, as a client has just one" }
  }

  wanted = item_name else fail Problem { message: "say which {owner}, as `{name} for NAME`" }
  if @client.items.get(owner) is some(items) and items.get(spelling.key(wanted)) is some(item) {
    return item
  }

  fail Problem { message: "there's no `{owner}: {wanted}` above, for this client" }
}
