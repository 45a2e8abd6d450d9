// Lays a page out as plain text.
import unicode
import unicode/wrapping
import ./pages { Block, Detail, Marker, Page }

const page_width = 78

pub fn render(page: Page) -> Text {
  var text = wrap(page.office, "") + wrap(page.title, "")
  for index, block in page.blocks {
    if index == 0 or has_gap(page.blocks[index - 1], block) { text.add("\n") }

    match block {
      :heading(title) => {
        text.add(wrap(title, ""))
        text.add("-".repeat(min(unicode.display_width(title), page_width)) + "\n")
      }
      :paragraph(words) => text.add(wrap(words, ""))
      :point(marker, words, details) => {
        prefix = marker_text(marker)
        text.add(wrap(words, prefix))
        for detail in details { text.add(detail_text(detail, " ".repeat(prefix.size))) }
      }
      :answer_boxes => text.add("    [ ] Yes    [ ] No    [ ] Not sure\n")
      :answer_lines => text.add("    {"_".repeat(page_width - 4)}\n")
    }
  }

  text
}

fn has_gap(above: Block, below: Block) -> Bool {
  if below is :answer_boxes { return false }
  not (above is :point(:bullet, _, _) and below is :point(:bullet, _, _))
}

fn detail_text(detail: Detail, indent: Str) -> Text {
  match detail {
    :prose(words) => wrap(words, indent)
    :to_copy(line) => "{indent}{line}\n"
  }
}

fn marker_text(marker: Marker) -> Text {
  match marker {
    :checkbox => "[ ] "
    :bullet => "  - "
    :number(number) => "{number}. ".pad_start(4)
  }
}

// The first line starts with the prefix, and the rest line up under it.
fn wrap(words: Str, prefix: Str) -> Text {
  var text = ""
  rows = wrapping.at_spaces(
    words,
    F64(page_width - prefix.size),
    word => F64(unicode.display_width(word)),
  )
  for index, row in rows {
    text.add(if index == 0 { prefix } else { " ".repeat(prefix.size) })
    text.add("{row}\n")
  }

  text
}

test "long text is wrapped under its marker" {
  long = "word ".repeat(16)
  page = Page {
    office: "O",
    title: "T",
    blocks: [:heading("Café"), :point(:checkbox, long, [:prose("a")])],
  }

  expect render(page) == "O\nT\n\nCafé\n----\n\n[ ]{" word".repeat(15)}\n    word\n    a\n"
}

test "a line that's to be copied isn't wrapped" {
  long = "word ".repeat(16).trim()
  page = Page { office: "O", title: "T", blocks: [:point(:checkbox, "a", [:to_copy(long)])] }
  expect render(page) == "O\nT\n\n[ ] a\n    {long}\n"
}
