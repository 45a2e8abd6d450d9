// A sheet's content, apart from how it's laid out.
import unicode
import unicode/wrapping

pub data Page { office: Text, title: Text, blocks: List<Block> }

pub type Block =
  | heading(Text)
  | paragraph(Text)
  | point(marker: Marker, text: Text, details: List<Text>)
  | answer_boxes
  | answer_lines

pub type Marker = checkbox | bullet | number(Int)

const page_width = 78

pub fn Page.plain_text(self) -> Text {
  var text = wrap(@office, "") + wrap(@title, "")
  for index, block in @blocks {
    if index == 0 or has_gap(@blocks[index - 1], block) { text.add("\n") }

    match block {
      :heading(title) => {
        text.add(wrap(title, ""))
        text.add("-".repeat(min(unicode.display_width(title), page_width)) + "\n")
      }
      :paragraph(words) => text.add(wrap(words, ""))
      :point(marker, words, details) => {
        prefix = marker.plain_text()
        text.add(wrap(words, prefix))
        for detail in details { text.add(wrap(detail, " ".repeat(prefix.size))) }
      }
      :answer_boxes => text.add("    [ ] Yes    [ ] No    [ ] Not sure\n")
      :answer_lines => text.add("    {"_".repeat(page_width - 4)}\n")
    }
  }

  text
}

fn has_gap(above: Block, below: Block) -> Bool {
  if below is :answer_boxes { return false }
  not (above is :point(:bullet, _, _) and below is :point(:bullet, _, _))
}

fn Marker.plain_text(self) -> Text {
  match self {
    :checkbox => "[ ] "
    :bullet => "  - "
    :number(number) => "{number}. ".pad_start(4)
  }
}

// The first line starts with the prefix, and the rest line up under it.
fn wrap(words: Str, prefix: Str) -> Text {
  var text = ""
  rows = wrapping.at_spaces(
    words,
    F64(page_width - prefix.size),
    word => F64(unicode.display_width(word)),
  )
  for index, row in rows {
    text.add(if index == 0 { prefix } else { " ".repeat(prefix.size) })
    text.add("{row}\n")
  }

  text
}

test "long text is wrapped under its marker" {
  long = "word ".repeat(16)
  page = Page {
    office: "O",
    title: "T",
    blocks: [:heading("Café"), :point(:checkbox, long, ["a"])],
  }

  expect page.plain_text() == "O\nT\n\nCafé\n----\n\n[ ]{" word".repeat(15)}\n    word\n    a\n"
}
