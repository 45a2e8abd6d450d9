// What the preparer's rules say about a client. This is only for claims, and it deliberately shares
// no code with the modules that it judges.
import ./clients { Client, Paper }
import ./logic { Formula, Item, Known, Subject, World, mentions }
import ./rules { Document, Reason, Rules }

pub spec fn is_true(subject: Subject, known: Known, world: World) -> Bool {
  known.get(subject) else world.truths.has(subject)
}

// Whether a condition from the rules is met, when its facts about an item are about this one.
pub spec fn is_met(condition: Formula, item: Item, known: Known, world: World) -> Bool {
  match condition {
    :fact(subject) if subject.item is :client => is_true(subject, known, world)
    :fact(subject) => is_true(Subject { topic: subject.topic, item }, known, world)
    :opposite(inner) => not is_met(inner, item, known, world)
    :all_of(parts) => every part in parts { is_met(part, item, known, world) }
    :any_of(parts) => any part in parts { is_met(part, item, known, world) }
  }
}

// A reason for each item of a list applies only to an item that the client has.
pub spec fn applies(reason: Reason, item: Item, known: Known, world: World) -> Bool {
  (if reason.list is some(list) { is_true(Subject { topic: list, item }, known, world) })
    and is_met(reason.condition, item, known, world)
}

// A list has the items that were named, and the unnamed one. With no list, there's just the client.
pub spec fn is_in(item: Item, list: Text?, client: Client) -> Bool {
  name = list else return item is :client
  item is :unnamed
    or (client.items.get(name) is some(items) and any _, one in items { one == item })
}

// The rules have this paper for the client, though it may not be needed.
pub spec fn is_on_offer(paper: Paper, book: Rules, client: Client) -> Bool {
  book.documents.get(paper.document) is some(document) and is_in(paper.item, document.list, client)
}

// One item's paper rests on that item alone. A single paper can rest on any item of a reason's
// list.
pub spec fn bears_on(
  paper: Paper,
  document: Document,
  reason: Reason,
  item: Item,
  client: Client,
) -> Bool {
  document.reasons.has(reason)
    and if document.list is none { is_in(item, reason.list, client) } else { item == paper.item }
}

// The client still has to bring this paper, if the facts that aren't in `known` are as in `world`.
pub spec fn is_owed(paper: Paper, book: Rules, client: Client, known: Known, world: World) -> Bool {
  if not is_on_offer(paper, book, client) or client.received.has(paper) { return false }

  document = book.documents[paper.document]
  any reason in document.reasons {
    any item: Item {
      bears_on(paper, document, reason, item, client) and applies(reason, item, known, world)
    }
  }
}

// For some answers to everything else, the answer about this subject changes what's owed.
pub spec fn could_change(
  paper: Paper,
  subject: Subject,
  book: Rules,
  client: Client,
  known: Known,
) -> Bool {
  any world: World {
    is_owed(paper, book, client, known, world.answering(subject, true))
      != is_owed(paper, book, client, known, world.answering(subject, false))
  }
}

pub spec fn surely_applies(reason: Reason, item: Item, client: Client) -> Bool {
  every world: World { applies(reason, item, client.known, world) }
}

pub spec fn could_apply(reason: Reason, item: Item, client: Client) -> Bool {
  any world: World { applies(reason, item, client.known, world) }
}

// A condition looks only at the facts that it mentions, of the client and of the one item.
pub proof fn condition_looks_no_further(
  condition: Formula,
  item: Item,
  known: Known,
  a: World,
  b: World,
) {
  require every subject: Subject {
    if mentions(condition, subject) {
      used = if subject.item is :client { subject } else { Subject { topic: subject.topic, item } }
      a.truths.has(used) == b.truths.has(used)
    }
  }

  claim is_met(condition, item, known, a) == is_met(condition, item, known, b)

  match condition {
    :fact(_) => {}
    :opposite(inner) => condition_looks_no_further(inner, item, known, a, b)
    :all_of(parts) | :any_of(parts) => {
      prove every part in parts {
        is_met(part, item, known, a) == is_met(part, item, known, b)
      } by {
        condition_looks_no_further(part, item, known, a, b)
      }
    }
  }
}
