// The sample files, and clients and sheets under the sample rules.
import ./clients { Client }
import ./packs { Pack }
import ./pages { Page }
import ./planned { Planned }
import ./rules { Rules }

pub const rules_text: Str = embed "../examples/rules.txt"
pub const clients_text: Str = embed "../examples/clients.txt"

pub fn sheet(id: Str, make: fn(Pack, Rules, Client) -> Page) -> Text {
  Planned(rules_text, clients_text, id).sheet(make)
}

// Reads a client with these lines under the sample rules. The first of `lines` is line 3.
pub fn parse_ann(lines: Str) -> Client {
  clients.parse("year: 2026\nclient lee: Ann Lee\n{lines}", rules.parse(rules_text))[0]
}
