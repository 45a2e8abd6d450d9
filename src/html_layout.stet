// Lays a page out as HTML, to print from a browser.
import markup
import ./pages { Block, Detail, Marker, Page }

const style: Html = embed "style.html"

pub fn render(page: Page) -> Html {
  blocks = page.blocks.map(block_html)
  """
    <!doctype html>
    <html lang="en">
    <meta charset="utf-8">
    <title>{page.title}</title>
    {style}
    <header><p>{page.office}</p><h1>{page.title}</h1></header>
    {blocks}</html>

    """
}

fn block_html(block: Block) -> Html {
  box = marker_html(:checkbox)
  match block {
    :heading(title) => "<h2>{title}</h2>\n"
    :paragraph(words) => "<p>{words}</p>\n"
    :point(marker, words, details) => {
      classes = if marker is :bullet { "point bullet" } else { "point" }
      lead: Html = "<div class='marker'>{marker_html(marker)}</div>"
      "<div class='{classes}'>{lead}<div>{words}{details.map(detail_html)}</div></div>\n"
    }
    :answer_boxes => "<div class='answer'>{box}Yes {box}No {box}Not sure</div>\n"
    :answer_lines => "<div class='answer line'></div>\n"
  }
}

fn detail_html(detail: Detail) -> Html {
  match detail {
    :prose(words) | :to_copy(words) => "<div class='detail'>{words}</div>"
  }
}

fn marker_html(marker: Marker) -> Html {
  match marker {
    :checkbox => "<span class='box'></span>"
    :bullet => "&bull;"
    :number(number) => "{number}."
  }
}

test "a name can't inject markup" {
  name = "<i>A & B"
  blocks: List<Block> = [
    :heading(name),
    :paragraph(name),
    :point(:number(1), name, [:prose(name), :to_copy(name)]),
  ]
  source = render(Page { office: name, title: name, blocks }).into_text()
  expect not source.contains("<i>") and source.count("&lt;i&gt;A &amp; B") == 8
}
