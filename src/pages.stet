// A sheet's content, apart from how it's laid out.
import unicode
import unicode/wrapping

pub data Page { office: Text, title: Text, blocks: List<Block> }

pub type Block =
  | heading(Text)
  | paragraph(Text)
  | point(marker: Marker, text: Text, details: List<Text>)

pub type Marker = checkbox | bullet

const page_width = 78

pub fn Page.plain_text(self) -> Text {
  var text = wrap(@office, "") + wrap(@title, "")
  for index, block in @blocks {
    // A run of bullets is kept together.
    if not (is_bullet(block) and index > 0 and is_bullet(@blocks[index - 1])) { text.add("\n") }

    match block {
      :heading(title) => {
        text.add(wrap(title, ""))
        text.add("-".repeat(min(unicode.display_width(title), page_width)) + "\n")
      }
      :paragraph(words) => text.add(wrap(words, ""))
      :point(marker, words, details) => {
        prefix = marker.plain_text()
        text.add(wrap(words, prefix))
        for detail in details { text.add(wrap(detail, " ".repeat(prefix.size))) }
      }
    }
  }

  text
}

fn is_bullet(block: Block) -> Bool { block is :point(:bullet, _, _) }

fn Marker.plain_text(self) -> Text {
  match self {
    :checkbox => "[ ] "
    :bullet => "  - "
  }
}

// The first line starts with the prefix, and the rest line up under it.
fn wrap(words: Str, prefix: Str) -> Text {
  var text = ""
  rows = wrapping.at_spaces(
    words,
    F64(page_width - prefix.size),
    word => F64(unicode.display_width(word)),
  )
  for index, row in rows {
    text.add(if index == 0 { prefix } else { " ".repeat(prefix.size) })
    text.add("{row}\n")
  }

  text
}

test "long text is wrapped under its marker" {
  long = "word ".repeat(16)
  page = Page {
    office: "O",
    title: "T",
    blocks: [:heading("Café"), :point(:checkbox, long, ["a"])],
  }

  expect page.plain_text() == "O\nT\n\nCafé\n----\n\n[ ]{" word".repeat(15)}\n    word\n    a\n"
}
