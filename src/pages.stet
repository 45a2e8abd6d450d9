// A sheet's content, apart from how it's laid out.
import unicode
import unicode/wrapping

pub data Page { office: Text, title: Text, blocks: List<Block> }

pub type Block =
  | heading(Text)
  | paragraph(Text)
  | point(marker: Marker, text: Text, details: List<Detail>)
  | answer_boxes
  | answer_lines

// A detail that's to be copied stays on one line, since half of it could mean something else.
pub type Detail = prose(Text) | to_copy(Text)

pub type Marker = checkbox | bullet | number(Int)

const page_width = 78

pub fn Page.plain_text(self) -> Text {
  var text = wrap(@office, "") + wrap(@title, "")
  for index, block in @blocks {
    if index == 0 or has_gap(@blocks[index - 1], block) { text.add("\n") }

    match block {
      :heading(title) => {
        text.add(wrap(title, ""))
        text.add("-".repeat(min(unicode.display_width(title), page_width)) + "\n")
      }
      :paragraph(words) => text.add(wrap(words, ""))
      :point(marker, words, details) => {
        prefix = marker.plain_text()
        text.add(wrap(words, prefix))
        for detail in details { text.add(detail.plain_text(" ".repeat(prefix.size))) }
      }
      :answer_boxes => text.add("    [ ] Yes    [ ] No    [ ] Not sure\n")
      :answer_lines => text.add("    {"_".repeat(page_width - 4)}\n")
    }
  }

  text
}

fn has_gap(above: Block, below: Block) -> Bool {
  if below is :answer_boxes { return false }
  not (above is :point(:bullet, _, _) and below is :point(:bullet, _, _))
}

fn Detail.plain_text(self, indent: Str) -> Text {
  match self {
    :prose(words) => wrap(words, indent)
    :to_copy(line) => "{indent}{line}\n"
  }
}

fn Marker.plain_text(self) -> Text {
  match self {
    :checkbox => "[ ] "
    :bullet => "  - "
    :number(number) => "{number}. ".pad_start(4)
  }
}

// The first line starts with the prefix, and the rest line up under it.
fn wrap(words: Str, prefix: Str) -> Text {
  var text = ""
  rows = wrapping.at_spaces(
    words,
    F64(page_width - prefix.size),
    word => F64(unicode.display_width(word)),
  )
  for index, row in rows {
    text.add(if index == 0 { prefix } else { " ".repeat(prefix.size) })
    text.add("{row}\n")
  }

  text
}

test "long text is wrapped under its marker" {
  long = "word ".repeat(16)
  page = Page {
    office: "O",
    title: "T",
    blocks: [:heading("Café"), :point(:checkbox, long, [:prose("a")])],
  }

  expect page.plain_text() == "O\nT\n\nCafé\n----\n\n[ ]{" word".repeat(15)}\n    word\n    a\n"
}

test "a line that's to be copied isn't wrapped" {
  long = "word ".repeat(16).trim()
  page = Page { office: "O", title: "T", blocks: [:point(:checkbox, "a", [:to_copy(long)])] }
  expect page.plain_text() == "O\nT\n\n[ ] a\n    {long}\n"
}
