// The request letter, which lists only what's certainly needed.
import ./clients { Client }
import ./packs { Pack }
import ./pages { Block, Page }
import ./rules { Rules }
import ./wording

pub fn page(pack: Pack, book: Rules, client: Client) -> Page {
  var blocks: List<Block> = [:paragraph("Dear {client.name},"), :paragraph(opening(pack, book))]
  for entry in pack.entries {
    :needed(why) = entry.status else continue
    title = wording.title(entry.request.paper, book, client)
    blocks.push(:point(:checkbox, title, [:prose(wording.reasons(why, client))]))
  }

  if not pack.questions.is_empty() {
    count = if pack.questions.size == 1 { "question" } else { "{pack.questions.size} questions" }
    blocks.push(
      :paragraph(
        "We may need more. To help us finish your list, please answer the {count} enclosed."
      )
    )
  }

  if not pack.assumptions.is_empty() {
    blocks.push(
      :paragraph(
        "We carried these over from last year. Please tell us if any has changed, as your list "
          + "could change too:"
      )
    )
    for subject in wording.in_order(pack.assumptions, book) {
      blocks.push(:point(:bullet, wording.statement(subject, book, client), []))
    }
  }

  blocks.push(:paragraph("Thank you,"))
  blocks.push(
    :paragraph(if book.contact is some(contact) { "{book.office}, {contact}" } else { book.office })
  )
  Page { office: book.office, title: "Documents for your {book.year} tax return", blocks }
}

fn opening(pack: Pack, book: Rules) -> Text {
  thanks = if pack.received_count() > 0 {
    "Thank you for what you've already given us. "
  } else {
    ""
  }

  if pack.needed_count() > 0 {
    by = if book.due is some(due) { " by {due}" } else { "" }
    "{thanks}Please bring the following{by}:"
  } else if pack.questions.is_empty() {
    "{thanks}There's nothing that we need you to bring."
  } else {
    "{thanks}There's nothing for you to bring yet."
  }
}
