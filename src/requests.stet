// Expands the rules for one client: a request for each paper that they could have to bring.
import ./clients { Client, Paper }
import ./conditions
import ./logic { Formula, Item, Known, Subject, World, holds }
import ./meaning { applies, bears_on, is_in, is_on_offer }
import ./rules { Document, Reason, Rules }

// A paper is needed if any of its grounds holds.
pub data Request { paper: Paper, grounds: List<Ground> }

// A reason from the rules, applied to one item or to the client.
pub data Ground { reason: Reason, item: Item, formula: Formula }

pub fn Request.formula(self) -> Formula {
  claim every known: Known {
    every world: World {
      holds(result, known, world) == any ground in @grounds { holds(ground.formula, known, world) }
    }
  }

  :any_of(@grounds.map(ground => ground.formula))
}

// The ground's formula says just what its reason says of its item.
pub spec fn is_faithful(ground: Ground) -> Bool {
  every known: Known {
    every world: World {
      holds(ground.formula, known, world) == applies(ground.reason, ground.item, known, world)
    }
  }
}

pub spec fn has_ground(grounds: [Ground], reason: Reason, item: Item) -> Bool {
  any ground in grounds { ground.reason == reason and ground.item == item }
}

// The request has a ground for each reason and item that bears on its paper, and no others.
pub spec fn has_its_grounds(request: Request, document: Document, client: Client) -> Bool {
  (every ground in request.grounds {
    bears_on(request.paper, document, ground.reason, ground.item, client) and is_faithful(ground)
  })
    and every reason in document.reasons {
      every item: Item {
        if bears_on(request.paper, document, reason, item, client) {
          has_ground(request.grounds, reason, item)
        }
      }
    }
}

pub spec fn follows_rules(request: Request, book: Rules, client: Client) -> Bool {
  is_on_offer(request.paper, book, client)
    and has_its_grounds(request, book.documents[request.paper.document], client)
}

pub fn expand(book: Rules, client: Client) -> List<Request> {
  // Each document is there once, or once for each item of its list.
  claim every paper: Paper {
    if is_on_offer(paper, book, client) {
      any request in result { request.paper == paper }
    }
  }

  claim result.all_distinct(request => request.paper)
  claim every request in result { follows_rules(request, book, client) }

  var requests = List<Request>()
  for name, document in book.documents {
    invariant every request in requests {
      follows_rules(request, book, client) and not _rest.has(request.paper.document)
    }

    invariant every paper: Paper {
      if is_on_offer(paper, book, client) and not _rest.has(paper.document) {
        any request in requests { request.paper == paper }
      }
    }

    requests.append(requests_for(name, document, client))
  }

  requests
}

fn requests_for(name: Str, document: Document, client: Client) -> List<Request> {
  claim every item: Item {
    if is_in(item, document.list, client) {
      any request in result { request.paper == Paper { document: name, item } }
    }
  }

  claim result.all_distinct(request => request.paper)
  claim every request in result {
    request.paper.document == name
      and is_in(request.paper.item, document.list, client)
      and has_its_grounds(request, document, client)
  }

  if document.list is none {
    return [Request { paper: Paper { document: name }, grounds: grounds(document, client) }]
  }

  possible_items(client, document.list).map(item => Request {
    paper: Paper { document: name, item },
    grounds: apply_all(document.reasons, [item]),
  })
}

// One unnamed item stands for any number of them. That's enough because a reason looks at one item
// at a time. It wouldn't be if a condition could compare or count items.
fn possible_items(client: Client, list: Text?) -> List<Item> {
  claim every item: Item { result.has(item) == is_in(item, list, client) }
  claim result.all_distinct(item => item)

  name = list else return [:client]
  client.named_items(name) + [:unnamed]
}

// These go item by item, and not reason by reason. A decision diagram doubles in size with each
// item if the facts about one item aren't kept together.
fn grounds(document: Document, client: Client) -> List<Ground> {
  claim every ground in result {
    document.reasons.has(ground.reason)
      and is_in(ground.item, ground.reason.list, client)
      and is_faithful(ground)
  }

  claim every reason in document.reasons {
    every item: Item {
      if is_in(item, reason.list, client) { has_ground(result, reason, item) }
    }
  }

  groups = document.reasons.group_by(reason => reason.list)
  prove every reason in document.reasons { groups[reason.list].has(reason) }

  var found = List<Ground>()
  for list, reasons in groups {
    invariant every reason in document.reasons {
      every item: Item {
        if not _rest.has(reason.list) and is_in(item, reason.list, client) {
          has_ground(found, reason, item)
        }
      }
    }

    found.append(apply_all(reasons, possible_items(client, list)))
  }

  found
}

fn apply_all(reasons: [Reason], items: [Item]) -> List<Ground> {
  claim every ground in result {
    reasons.has(ground.reason) and items.has(ground.item) and is_faithful(ground)
  }

  claim every item in items {
    every reason in reasons { has_ground(result, reason, item) }
  }

  var found = List<Ground>()
  for item in items { found.append(reasons.map(reason => apply(reason, item))) }

  found
}

fn apply(reason: Reason, item: Item) -> Ground {
  claim result.reason == reason and result.item == item and is_faithful(result)

  condition = conditions.about(reason.condition, item)
  list = reason.list else return Ground { reason, item, formula: condition }
  has_item = Formula.fact(Subject { topic: list, item })
  Ground { reason, item, formula: :all_of([has_item, condition]) }
}
