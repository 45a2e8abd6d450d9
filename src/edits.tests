// Ways to alter a text, as someone who edits it or pastes into it might.

// Returns the text with `line` put in before the line at `index`.
pub fn with_line(text: Str, index: Int, line: Str) -> Text {
  var lines = text.lines().map(one => Text(one))
  lines.insert(index, line)
  lines.join("\n")
}

// Returns a copy of the text without each of its lines in turn, apart from blanks and comments.
pub fn without_each_line(text: Str) -> List<Text> {
  lines = text.lines()
  List.filled_by(lines.size, index => index).filter_map(index => {
    if lines[index].is_blank() or lines[index].starts_with("#") { return none }
    (lines[..index] + ["#"] + lines[index + 1..]).join("\n")
  })
}

// What Unicode says always ends a line.
pub const line_breaks: List<Text> = [
  "\n",
  "\r\n",
  "\r",
  "\u{b}",
  "\u{c}",
  "\u{85}",
  "\u{2028}",
  "\u{2029}",
]

// Returns a copy of the text for each line that isn't blank, with `line_break` before that line.
pub fn with_each_break(text: Str, line_break: Str) -> List<Text> {
  lines = text.lines()
  List.filled_by(lines.size, index => index).filter_map(index => {
    if index == 0 or lines[index].is_blank() { return none }
    lines[..index].join("\n") + line_break + lines[index..].join("\n")
  })
}

// Returns each way to paste one invisible character into the text, which has to be ASCII.
pub fn disguises(text: Str) -> List<Text> {
  [
    "\u{ad}",
    "\u{200b}",
    "\u{200d}",
    "\u{200e}",
    "\u{202c}",
    "\u{2060}",
    "\u{fe0f}",
    "\u{feff}",
  ].flat_map(hidden => List.filled_by(text.size + 1, at => "{text[..at]}{hidden}{text[at..]}"))
}

// Ways to begin a comment.
pub const comment_marks: List<Text> = ["#", "# ", "##", "# # ", "\t#\t", "#\u{a0}"]

// Returns a copy of the text for each line that begins with `keyword`, and for each count of the
// indented lines under it. That line and so many of them have `mark` put before them.
pub fn with_each_commented_out(text: Str, keyword: Str, mark: Str) -> List<Text> {
  lines = text.lines()
  var copies = List<Text>()
  for start, heading in lines {
    if not heading.starts_with("{keyword} ") { continue }

    var changed = lines.map(line => Text(line))
    for at in start..lines.size {
      if at > start and not lines[at].starts_with(" ") { break }
      changed[at] = "{mark}{lines[at]}"
      copies.push(changed.join("\n"))
    }
  }

  copies
}
