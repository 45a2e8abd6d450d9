// What the rules file and the clients file have in common: lines of the form `head: text`.

// What's wrong with the line that's being read.
pub data Problem { message: Text }

// The line is none if the mistake is in the file as a whole.
pub data Mistake { line: Int?, message: Text }

// How reading a file fails. All of its mistakes are reported at once.
pub data Mistakes { all: List<Mistake> }

// A comment comes without the # signs and spaces that it begins with.
pub type Line = plain(Str) | comment(Str)

const comment_marks = ascii_set("# ")

// Calls `read_line` with each line that isn't blank, and returns the problems that it had. The line
// comes trimmed, with one space between its words.
pub fn each_line(text: Str, read_line: fn(Int, Line) fails Problem) -> List<Mistake> {
  var mistakes = List<Mistake>()
  for index, raw in text.trim_prefix("\u{feff}").lines() {
    {
      line = tidy(raw)
      if line.starts_with("#") {
        read_line(index + 1, :comment(line[line.skip(0, comment_marks)..]))
      } else if not line.is_empty() {
        read_line(index + 1, :plain(line))
      }
    } catch problem {
      mistakes.push(Mistake { line: index + 1, message: problem.message })
    }
  }

  mistakes
}

// Text that's pasted from a word processor has tabs and no-break spaces, which look like spaces.
fn tidy(raw: Str) -> Text {
  var spaced = ""
  for c in raw.chars {
    if c != '\t' and Int(c) is 0..=0x1f | 0x7f..=0x9f {
      fail Problem { message: "this line has a control character" }
    }

    // Only some editors start a new line at these, so we can't tell what the preparer saw.
    if c is '\u{2028}' | '\u{2029}' {
      fail Problem { message: "this line has a word processor's line break: type a plain one" }
    }

    spaced.push_char(if c.is_space() { ' ' } else { c })
  }

  spaced.words().list().join(" ")
}

// Splits a line at its first colon.
pub fn split(line: Str) -> (Str, Str) {
  (head, some(text)) = line.cut(':') else fail Problem { message: "this line needs a colon" }
  (head.trim(), text.trim())
}

// The problem with a line whose client or document has been ended by a comment.
pub fn stray_line(comment_line: Int) -> Problem {
  Problem {
    message: "this line is under the commented-out heading on line {comment_line}: "
      + "comment out the rest of its lines, or reword the comment",
  }
}

pub fn required(text: Str, what: Str) -> Str {
  if text.is_empty() { fail Problem { message: "write {what} after the colon" } }
  text
}

pub type Year = Int where 1000 <= it <= 9999

pub fn parse_year(text: Str) -> Year {
  if text.parse_digits(10) is some(number) and Year.of(number) is some(year) { return year }
  fail Problem { message: "a year has four digits, as in `year: 2026`" }
}

pub fn missing(setting: Str) -> Mistakes {
  Mistakes { all: [Mistake { line: none, message: "there's no `{setting}:` line" }] }
}
