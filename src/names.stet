// What can be the name of a client, an employer or a property. Almost anything can, so an answer or
// a remark that's mistyped on a name's line would be printed, unless it's refused here.
import unicode
import ./client_lines { carried_mark }
import ./source { Problem }
import ./spelling

// The rules for an item's name, in README.md's order. A name can break several, and the first picks
// the message, so those with more exact advice come first.
type Fault = note | mistyped_mark | unfilled_record | just_yes | no_name | answer_with_remark

pub fn check_client(name: Str) {
  if has_note(name) { fail Problem { message: Fault.note.advice("client") } }
}

pub fn check_item(written: Str, key: Str, list: Str) {
  proved require key == spelling.key(written)

  name = Name.new(written, key)
  if Fault.all.first_where(fault => name.has(fault)) is some(fault) {
    fail Problem { message: fault.advice(list) }
  }
}

// `words` has the key's runs of letters and digits, with a space on each side of every one.
type Name { written: Str, key: Str, words: Text, opening: Opening }

fn Name.new(written: Str, key: Str) -> Name {
  words = unicode.split_where(key, is_gap).filter(word => not word.is_empty())
  Name { written, key, words: " {words.join(" ")} ", opening: opening_of(written, key) }
}

fn Name.has(self, fault: Fault) -> Bool {
  match fault {
    :note => has_note(@written)
    :mistyped_mark => mark_spellings.any(mark => @words.contains(mark))
      or mark_halves.any(half => @key.contains(half))
    // The intake sheet has `NAME for each one, and then …`, for staff to fill in.
    :unfilled_record => @written == "NAME" or @words.contains(" for each one ")
    :just_yes => @words == " yes "
    :no_name => @words.is_blank() or @opening is :answer_alone or @words.contains(" no others ")
    :answer_with_remark => @opening is :answer_with_remark
  }
}

fn Fault.advice(self, list: Str) -> Text {
  match self {
    :note => "a name can't have a # by itself: put the note on its own line"
    :mistyped_mark => "to mark this as last year's, end the line with {carried_mark}"
    :unfilled_record => "write the {list}'s own name in place of NAME, and nothing after it"
    :just_yes => "name each one on a line of its own, as `{list}: NAME`"
    :no_name => "write a name, none, no others or unknown"
    :answer_with_remark => "this begins like an answer: write just a name, none, no others or "
      + "unknown, and put any remark on its own line, after a #. In a real name, follow the answer "
      + "with a space and a capital, as in `Yes Communities` for `Yes! Communities`, or put a word "
      + "first"
  }
}

// Only a whole line can be a comment, so a note after a name would be printed with it.
fn has_note(name: Str) -> Bool { name.has('#') and spelling.plain(name).words().has("#") }

const mark_spellings: List<Text> = [
  "carried over", "carriedover", "carry over", "carryover", "last year",
]

const mark_halves: List<Text> = ["(carried", " over)"]

const answers: List<Text> = [
  "yes", "no", "none", "no other", "no others", "no more", "n/a", "unknown", "not known",
  "not sure", "unsure", "don't know", "tbd",
]

// How a text begins, after any punctuation.
type Opening = like_a_name | answer_alone | answer_with_remark

// A text can begin with two answers, such as `no` and `no other`, and has to pass for each.
fn opening_of(written: Str, key: Str) -> Opening {
  start = skip_gaps(key)
  var opening: Opening = :like_a_name
  for answer in answers {
    rest = start.strip_prefix(answer) else continue
    if rest.chars.all(is_gap) { return :answer_alone }
    if not goes_on_as_name(answer, rest, written) { opening = :answer_with_remark }
  }

  opening
}

// `rest` is what follows the answer in the key.
fn goes_on_as_name(answer: Str, rest: Str, written: Str) -> Bool {
  // As in `Nordstrom`.
  (_, after_accents) = unicode.split_prefix_where(rest, spelling.is_accent)
  if begins_with(after_accents, c => not is_gap(c)) { return true }

  // As in `No. 5`.
  if answer == "no" and rest.strip_prefix(".") is some(number) {
    return begins_with(number.trim_start(), unicode.is_digit)
  }

  // As in `Yes Bank`.
  rest.starts_with(" ") and has_capital_after(answer, written)
}

// Whether the word after the answer begins with a capital letter or a digit, as it was written.
fn has_capital_after(answer: Str, written: Str) -> Bool {
  plain = spelling.plain(written)
  var passed = ""  // the key of the words before this one
  for word in skip_gaps(plain).words() {
    if passed == answer { return begins_with(word, is_capital_or_digit) }
    passed = spelling.key("{passed} {word}")
  }

  false
}

fn begins_with(text: Str, is_wanted: fn(Char) -> Bool) -> Bool {
  text.first_chars(1).chars.any(is_wanted)
}

fn skip_gaps(text: Str) -> Str { unicode.split_prefix_where(text, is_gap).1 }

fn is_gap(c: Char) -> Bool { not unicode.is_letter(c) and not unicode.is_digit(c) }

fn is_capital_or_digit(c: Char) -> Bool {
  not is_gap(c) and (unicode.is_upper(c) or unicode.is_digit(c))
}
