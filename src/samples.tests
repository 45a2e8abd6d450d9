// The sample files, and a client's sheets under them.
import ./clients { Client }
import ./packs { Pack }
import ./pages { Page }
import ./planned { Planned }
import ./rules { Rules }

pub const rules_text: Str = embed "../examples/rules.txt"
pub const clients_text: Str = embed "../examples/clients.txt"

pub fn sheet(id: Str, make: fn(Pack, Rules, Client) -> Page) -> Text {
  Planned(rules_text, clients_text, id).sheet(make)
}
