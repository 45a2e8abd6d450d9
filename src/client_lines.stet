// How a line of the clients file is written.

pub const carried_mark = "(carried over)"

// Returns an answer or a name without the mark, and whether it had one.
pub fn without_mark(text: Str) -> (Str, Bool) {
  if not text.lower_ascii().ends_with(carried_mark) { return (text, false) }
  (text[..text.size - carried_mark.size].trim(), true)
}
