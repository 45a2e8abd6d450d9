// The intake sheet, for staff who don't know the rules. It gives each line for the clients file.
import ./client_lines
import ./clients { Client }
import ./logic { Item, Subject }
import ./packs { Entry, Pack }
import ./pages { Block, Detail, Page }
import ./questionnaire { Question }
import ./rules { Rules }
import ./wording

pub fn page(pack: Pack, book: Rules, client: Client) -> Page {
  proved require pack.can_be_worded(book)

  questions = questionnaire.numbered(pack, book, client)
  var collect = List<Block>(), undecided = List<Block>(), received = List<Block>()
  for entry in pack.entries {
    title = wording.title(entry.request.paper, book, client)
    match entry.status {
      :needed(why) => {
        details = [Detail.prose(wording.reasons(why, client))] + handling(entry, book, client)
        collect.push(:point(:checkbox, title, details))
      }
      :undecided(subjects) => {
        details = [Detail.prose(depends_on(subjects, questions))] + handling(entry, book, client)
        undecided.push(:point(:checkbox, title, details))
      }
      :received => received.push(:point(:bullet, title, []))
      :not_needed => {}
    }
  }

  ask = questions.map((subject, question) => {
    asked = questionnaire.text(subject, questions, book, client)
    Block.point(:number(question.number), asked, [record(answer_line(subject, book))])
  })

  confirm = wording.in_order(pack.assumptions, book).map(subject => {
    Block.point(:checkbox, wording.statement(subject, book, client), [])
  })

  var blocks = List<Block>()
  if collect.is_empty() and ask.is_empty() {
    blocks.push(:paragraph("There's nothing to collect, and there are no open questions."))
  }

  add_section(edit blocks, "Collect", collect)
  add_section(edit blocks, "Ask (if the client isn't sure, record nothing)", ask)
  add_section(edit blocks, "Confirm that these haven't changed since last year", confirm)
  add_section(edit blocks, "Undecided (accept these if they're offered)", undecided)
  add_section(edit blocks, "Already received (don't ask again)", received)

  title = "Intake sheet for {client.name} ({client.id}), tax year {book.year}"
  Page { office: book.office, title, blocks }
}

fn add_section(edit blocks: List<Block>, heading: Str, points: [Block]) {
  if points.is_empty() { return }

  blocks.push(:heading(heading))
  blocks.extend(points)
}

fn handling(entry: Entry, book: Rules, client: Client) -> List<Detail> {
  paper = entry.request.paper
  document = book.documents[paper.document]
  notes = document.staff_notes.map(note => {
    Detail.prose("Note: {wording.fill(note, document.list, paper.item, client)}")
  })

  notes + [record("received: {client_lines.reference(paper.document, paper.item)}")]
}

fn record(line: Str) -> Detail { :to_copy("Record: {line}") }

fn depends_on(subjects: Set<Subject>, questions: Map<Subject, Question>) -> Text {
  numbers = subjects.map(subject => questions[subject].number).sorted().map(number => "{number}")
  "Depends on {if numbers.size == 1 { "question" } else { "questions" }} {numbers.join(", ")}"
}

fn answer_line(subject: Subject, book: Rules) -> Text {
  topic = subject.topic
  if book.topics[topic].kind is not :list {
    return "{client_lines.reference(topic, subject.item)}: yes (or no)"
  }

  "{topic}: NAME for each one, and then {topic}: no others"
}
