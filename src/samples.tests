// Makes a sheet for one client under the sample rules.
import ./clients { Client }
import ./packs { Pack }
import ./pages { Page }
import ./rules { Rules }

pub const rules_text: Str = embed "../examples/rules.txt"
pub const clients_text: Str = embed "../examples/clients.txt"

pub fn sheet(id: Str, make: fn(Pack, Rules, Client) -> Page) -> Text {
  sheet_from(rules_text, clients_text, id, make)
}

pub fn sheet_from(
  rules_file: Str,
  clients_file: Str,
  id: Str,
  make: fn(Pack, Rules, Client) -> Page,
) -> Text {
  book = rules.parse(rules_file)
  everyone = clients.parse(clients_file, book)
  client = everyone.first_where(one => one.id == id) else panic("no such client")
  make(packs.plan(book, client), book, client).plain_text()
}
