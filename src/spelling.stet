// Which spellings of a name or a title count as the same.
import unicode

// Invisible characters and curly apostrophes come in with pasted text, and Turkish pairs I with ı
// and İ with i. This spelling is only for judging or comparing a name, and never for printing it.
pub fn plain(text: Str) -> Text {
  var respelled = ""
  for c in text.chars {
    match c {
      '‘' | '’' => respelled.add("'")
      'İ' => respelled.add("I")
      'ı' => respelled.add("i")
      else => if not unicode.is_default_ignorable(c) { respelled.push_char(c) }
    }
  }

  respelled.words().list().join(" ")
}

const dot_above: Char = '\u{307}'

// Texts with the same key have the same plain spelling, apart from their capitals.
pub fn key(text: Str) -> Text {
  folded = unicode.name_key(plain(text))
  if not folded.chars.any(c => c == dot_above) { return folded }

  // İ can also be written as an I and a separate dot, which may come after another accent.
  var undotted = "", is_on_i = false
  for c in unicode.nfd(folded).chars {
    if not is_accent(c) { is_on_i = c == 'i' }
    if not (is_on_i and c == dot_above) { undotted.push_char(c) }
  }

  unicode.nfc(undotted)
}

pub fn is_accent(c: Char) -> Bool { unicode.category(c) is :nonspacing_mark }
