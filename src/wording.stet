// Puts a pack's papers, reasons and facts into words, the same way on every sheet.
import ./clients { Client, Paper }
import ./logic { Item, Subject }
import ./packs { Why }
import ./requests { Ground }
import ./rules { Rules }

pub fn title(paper: Paper, book: Rules, client: Client) -> Text {
  document = book.documents[paper.document]
  fill(document.title, document.list, paper.item, client)
}

pub fn reasons(why: Why, client: Client) -> Text {
  match why {
    :all_of(grounds) => "Why: {reason_list(grounds, client)}"
    :one_of(grounds) => "Why: at least one of these applies: {reason_list(grounds, client)}"
  }
}

// Grounds read the same if their reason is for each item but doesn't name it.
fn reason_list(grounds: [Ground], client: Client) -> Text {
  texts = grounds.map(ground => fill(ground.reason.text, ground.reason.list, ground.item, client))
  Set.of(texts).keys().join("; ")
}

// States a known fact, as in "Owns home: yes" or "Employer: Acme Corp".
pub fn statement(subject: Subject, book: Rules, client: Client) -> Text {
  topic = spaced(subject.topic)
  label = topic[..1].upper_ascii() + topic[1..]
  answer = if client.known[subject] { "yes" } else { "no" }
  match subject.item {
    :client => "{label}: {answer}"
    :named(_, name) if book.topics[subject.topic].kind is :list => "{label}: {name}"
    :named(_, name) => "{label} ({name}): {answer}"
    // The items may be nowhere else on the sheet, and the client has to see if one is missing.
    :unnamed if client.items.has(subject.topic) =>
      "{label}: none besides {client.named_items(subject.topic).map(one => one.name()).join("; ")}"
    :unnamed => "{label}: none"
  }
}

// Facts about the client come first. Then each list goes item by item, with the unnamed one last.
pub fn in_order(subjects: Set<Subject>, book: Rules) -> List<Subject> {
  claim every subject: Subject { result.has(subject) == subjects.has(subject) }

  subjects.keys().sorted_by(subject => {
    topic = book.topics[subject.topic]
    list_position: Int = match topic.kind {
      :client_fact => -1
      :item_fact(list) => book.topics[list].position
      :list => topic.position
    }

    item_position: Int = if subject.item is :named(number, _) { number } else { Int.max_value() }
    (list_position, item_position, topic.position)
  })
}

// Fills in the blank that a title or a reason has for an item of `list`.
pub fn fill(text: Str, list: Text?, item: Item, client: Client) -> Text {
  name = list else return text
  text.replace(rules.blank(name), match item {
    :named(_, item_name) => item_name
    :unnamed if client.items.has(name) => "any other {spaced(name)}"
    :unnamed => "any {spaced(name)}"
    :client => panic("a text with a list is about one of its items")
  })
}

pub fn spaced(name: Str) -> Text { name.replace("_", " ") }
