// Takes a test from the two files' text to one client's pack, and labels what's in it. This is the
// program's side of a comparison, so the models don't work out their answers with it.
import ./clients { Client }
import ./logic { Item, Subject }
import ./packs { Pack }
import ./pages { Page }
import ./rules { Rules }
import ./text_layout

pub data Planned { book: Rules, client: Client, pack: Pack }

// The client is the one with this id, or else the first.
pub fn Planned.new(rules_text: Str, clients_text: Str, id: Str? = none) -> Planned {
  book = rules.parse(rules_text)
  everyone = clients.parse(clients_text, book)
  client = everyone.first_where(one => id is none or id == one.id) else panic("no such client")
  pack = packs.plan(book, client)
  Planned { book, client, pack }
}

pub fn Planned.sheet(self, make: fn(Pack, Rules, Client) -> Page) -> Text {
  text_layout.render(make(@pack, @book, @client))
}

pub fn item_label(name: Str, item: Item) -> Text {
  match item {
    :client => name
    :named(_, item_name) => "{name}/{item_name}"
    :unnamed => "{name}/?"
  }
}

pub fn labels(subjects: Set<Subject>) -> List<Text> {
  subjects.map(subject => item_label(subject.topic, subject.item)).sorted()
}
