// Almost anything can be the name of an employer or a property. So an answer or a remark that's
// mistyped on a list's line would be printed as a name, unless it's refused here.
import unicode
import ./source { Problem }

pub const carried_mark = "(carried over)"

const answers: List<Text> = [
  "", "no", "none", "no other", "no others", "no more", "n/a", "unknown", "not known", "not sure",
  "unsure", "don't know", "tbd",
]

const mistyped_marks: List<Text> = [
  "carried over", "carriedover", "(carried", " over)", "carry over", "carryover", "last year",
]

pub fn check(name: Str, list: Str) {
  key = source.key(name)
  words = " {unicode.split_where(key, is_gap).filter(word => not word.is_empty()).join(" ")} "
  if mistyped_marks.any(mark => key.contains(mark) or words.contains(mark)) {
    fail Problem { message: "to mark this as last year's, end the line with {carried_mark}" }
  }

  // The intake sheet has `NAME for each one, and then …`, for staff to fill in.
  if name == "NAME" or words.contains(" for each one ") {
    fail Problem { message: "write the {list}'s own name in place of NAME, and nothing after it" }
  }

  opening = before_remark(key)
  if opening == "yes" {
    fail Problem { message: "name each one on a line of its own, as `{list}: NAME`" }
  }

  if answers.has(opening) or words.contains(" no others ") {
    fail Problem { message: "write a name, none, no others or unknown" }
  }
}

// Returns `none` for `"none"`, or for `none (she retired)`.
fn before_remark(key: Str) -> Text {
  (clause, _) = unicode.trim_where(key, is_gap).cut_text(" - ")
  (opening, _) = unicode.split_prefix_where(clause, c => c is not ',' | ';' | '(' | '#')
  unicode.trim_where(opening, is_gap).replace("’", "'")
}

fn is_gap(c: Char) -> Bool { not unicode.is_letter(c) and not unicode.is_digit(c) }
