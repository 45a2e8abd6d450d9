// How a line of the clients file is written. Its kind comes from its own words alone.
import ./logic
import ./source { Problem }

pub type Line =
  | year(Str)
  | heading(id: Str, name: Str)
  | broken_heading(Problem)
  | entry(Entry)
  | broken(Problem)

// A line that belongs to a client.
pub type Entry = answer(Reference, text: Str) | received(Reference)

// Names a fact, a list or a document, as `photo_id` and `sold for 4 Oak Lane` do.
pub data Reference { name: Str, item_name: Str? }

pub fn classify(line: Str) -> Line {
  (head, text) = source.split(line) catch problem { return broken(line, problem) }
  match head.words().list() {
    ["year"] => :year(text)
    ["client", id] => :heading(id, text)
    ["client", ..] =>
      broken(line, Problem { message: "write a one-word id, as in `client lee: Ann Lee`" })
    ["received"] => {
      (name, item_name) = text.cut_text(" for ")
      :entry(:received(Reference { name, item_name }))
    }
    else => :entry(item_answer(line) else :answer(Reference { name: head, item_name: none }, text))
  }
}

// This is asked of every comment, so it passes over most lines without splitting them.
pub fn is_heading(line: Str) -> Bool {
  begins_as_heading(line) and classify(line) is :heading(_, _)
}

fn begins_as_heading(line: Str) -> Bool { line.starts_with("client ") }

// A line that begins as a heading was meant for one, even if it has no colon. The lines under it
// mustn't be taken for those of the client above.
fn broken(line: Str, take problem: Problem) -> Line {
  if begins_as_heading(line) { :broken_heading(problem) } else { :broken(problem) }
}

// An item's name may have a colon anywhere in it, and an answer can't, so the last colon ends it.
fn item_answer(line: Str) -> Entry? {
  (name, some(rest)) = line.cut_text(" for ") else return none
  (item_name, some(text)) = rest.cut_last(':') else return none
  if name.has(':') or item_name.is_blank() { return none }

  :answer(Reference { name, item_name: item_name.trim() }, text.trim())
}

pub const carried_mark = "(carried over)"

// Returns an answer or a name without the mark, and whether it had one.
pub fn without_mark(text: Str) -> (Str, Bool) {
  if not text.lower_ascii().ends_with(carried_mark) { return (text, false) }
  (text[..text.size - carried_mark.size].trim(), true)
}

// How the clients file refers to a fact or a paper.
pub fn reference(name: Str, item: logic.Item) -> Text {
  match item {
    :client => name
    :named(_, item_name) => "{name} for {item_name}"
    :unnamed => "{name} for NAME"
  }
}
