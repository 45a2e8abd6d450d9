// Expands the rules for one client: a request for each paper that they could have to bring.
import ./clients { Client, Paper }
import ./logic { Formula, Item, Known, Subject, World, holds }
import ./rules { Document, Reason, Rules }

// A paper is needed if any of its grounds holds.
pub data Request { paper: Paper, grounds: List<Ground> }

// A reason from the rules, applied to one item or to the client.
pub data Ground { reason: Reason, item: Item, formula: Formula }

pub fn Request.formula(self) -> Formula {
  claim every known: Known {
    every world: World {
      holds(result, known, world) == any ground in @grounds { holds(ground.formula, known, world) }
    }
  }

  :any_of(@grounds.map(ground => ground.formula))
}

pub fn expand(book: Rules, client: Client) -> List<Request> {
  var requests = List<Request>()
  for name, document in book.documents {
    if document.list is none {
      requests.push(Request { paper: Paper { document: name }, grounds: grounds(document, client) })
      continue
    }

    for item in possible_items(client, document.list) {
      requests.push(Request {
        paper: Paper { document: name, item },
        grounds: document.reasons.map(reason => apply(reason, item)),
      })
    }
  }

  requests
}

// One unnamed item stands for any number of them. That's enough because a reason looks at one item
// at a time. It wouldn't be if a condition could compare or count items.
fn possible_items(client: Client, list: Text?) -> List<Item> {
  name = list else return [:client]
  client.named_items(name) + [:unnamed]
}

// These go item by item, and not reason by reason. A decision diagram doubles in size with each
// item if the facts about one item aren't kept together.
fn grounds(document: Document, client: Client) -> List<Ground> {
  var found = List<Ground>()
  for list, reasons in document.reasons.group_by(reason => reason.list) {
    for item in possible_items(client, list) {
      for reason in reasons { found.push(apply(reason, item)) }
    }
  }

  found
}

fn apply(reason: Reason, item: Item) -> Ground {
  list = reason.list else return Ground { reason, item, formula: reason.condition }
  has_item = Formula.fact(Subject { topic: list, item })
  Ground { reason, item, formula: :all_of([has_item, about(reason.condition, item)]) }
}

fn about(condition: Formula, item: Item) -> Formula {
  match condition {
    :fact(subject) if subject.item is :unnamed => :fact(Subject { topic: subject.topic, item })
    :fact(_) => condition
    :opposite(inner) => :opposite(about(inner, item))
    :all_of(parts) => :all_of(parts.map(part => about(part, item)))
    :any_of(parts) => :any_of(parts.map(part => about(part, item)))
  }
}
