// Almost anything can be the name of an employer or a property. So an answer or a remark that's
// mistyped on a list's line would be printed as a name, unless it's refused here.
import unicode
import ./source { Problem }
import ./spelling

pub const carried_mark = "(carried over)"

const answers: List<Text> = [
  "yes", "no", "none", "no other", "no others", "no more", "n/a", "unknown", "not known",
  "not sure", "unsure", "don't know", "tbd",
]

const mistyped_marks: List<Text> = [
  "carried over", "carriedover", "(carried", " over)", "carry over", "carryover", "last year",
]

// Only a whole line can be a comment, so a note after a name, even a client's, would be printed.
pub fn check_for_note(name: Str) {
  if name.has('#') and spelling.plain(name).words().has("#") {
    fail Problem { message: "a name can't have a # by itself: put the note on its own line" }
  }
}

pub fn check(name: Str, list: Str) {
  check_for_note(name)

  key = spelling.key(name)
  words = " {unicode.split_where(key, is_gap).filter(word => not word.is_empty()).join(" ")} "
  if mistyped_marks.any(mark => key.contains(mark) or words.contains(mark)) {
    fail Problem { message: "to mark this as last year's, end the line with {carried_mark}" }
  }

  // The intake sheet has `NAME for each one, and then …`, for staff to fill in.
  if name == "NAME" or words.contains(" for each one ") {
    fail Problem { message: "write the {list}'s own name in place of NAME, and nothing after it" }
  }

  bare = unicode.trim_where(key, is_gap)
  if bare == "yes" {
    fail Problem { message: "name each one on a line of its own, as `{list}: NAME`" }
  }

  if bare.is_empty() or answers.has(bare) or words.contains(" no others ") {
    fail Problem { message: "write a name, none, no others or unknown" }
  }

  (_, start) = unicode.split_prefix_where(key, is_gap)
  if answers.any(
    answer => start.strip_prefix(answer) is some(rest) and is_remark(rest, answer, name)
  ) {
    fail Problem {
      message: "this begins like an answer: write just a name, none, no others or unknown, and "
        + "put any remark on its own line, after a #. In a real name, follow the answer with a "
        + "space and a capital, as in `Yes Communities` for `Yes! Communities`, or put a word first",
    }
  }
}

// `rest` follows the answer in the name's key. It's a remark unless it goes on as in `Nordstrom`,
// `No. 5` or `Yes Bank`.
fn is_remark(rest: Str, answer: Str, name: Str) -> Bool {
  (_, after_accents) = unicode.split_prefix_where(rest, spelling.is_accent)
  if begins_with(after_accents, c => not is_gap(c)) { return false }

  if answer == "no" and rest.strip_prefix(".") is some(number) {
    return not begins_with(number.trim_start(), unicode.is_digit)
  }

  if not rest.starts_with(" ") { return true }

  // The key has lost its capitals, but it has a word for each of the name's.
  written = spelling.plain(name)
  next_word = written.words().list().last_items(rest.count(" "))[0]
  not begins_with(next_word, c => not is_gap(c) and (unicode.is_upper(c) or unicode.is_digit(c)))
}

fn begins_with(text: Str, is_wanted: fn(Char) -> Bool) -> Bool {
  text.first_chars(1).chars.any(is_wanted)
}

fn is_gap(c: Char) -> Bool { not unicode.is_letter(c) and not unicode.is_digit(c) }
