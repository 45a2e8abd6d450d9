// The follow-up questionnaire, and the numbered questions that the intake sheet shares with it.
import ./clients { Client }
import ./logic { Subject }
import ./packs { Pack, can_be_asked }
import ./pages { Block, Page }
import ./rules { Rules }
import ./wording

// `titles` are the undecided papers that depend on the answer.
pub data Question { number: Int, titles: List<Text> = [] }

// Returns the pack's questions in the order that they're asked.
pub fn numbered(pack: Pack, book: Rules, client: Client) -> Map<Subject, Question> {
  claim every subject: Subject { result.has(subject) == pack.questions.has(subject) }

  var questions = Map<Subject, Question>()
  for index, subject in wording.in_order(pack.questions, book) {
    questions[subject] = Question { number: index + 1 }
  }

  for entry in pack.entries {
    :undecided(subjects) = entry.status else continue
    title = wording.title(entry.request.paper, book, client)
    for subject in subjects { questions[subject].titles.push(title) }
  }

  questions
}

pub fn page(pack: Pack, book: Rules, client: Client) -> Page {
  proved require pack.can_be_worded(book)

  var blocks: List<Block> = [
    :paragraph(
      "Each answer could change what you need to bring. If you aren't sure, say so, and we'll "
        + "work it out with you."
    ),
  ]
  questions = numbered(pack, book, client)
  for subject, question in questions {
    blocks.push(:point(:number(question.number), text(subject, questions, book, client), [
      :prose("Could add: {question.titles.join("; ")}"),
    ]))

    // An answer about the unnamed item may be about several of them, so boxes wouldn't do.
    blocks.push(if subject.item is :unnamed { :answer_lines } else { :answer_boxes })
  }

  Page { office: book.office, title: "Questions for {client.name}, tax year {book.year}", blocks }
}

pub fn text(
  subject: Subject,
  questions: Map<Subject, Question>,
  book: Rules,
  client: Client,
) -> Text {
  proved require can_be_asked(subject, questions.keys(), book)

  claim never panics

  topic = book.topics[subject.topic]
  match topic.kind {
    :client_fact => topic.question
    :list => {
      names = client.named_items(subject.topic).map(item => item.name())
      if names.is_empty() { return "{topic.question} List each one, or write \"none\"." }
      "{topic.question} We already know of: {names.join("; ")}. List any others, or write \"none\"."
    }
    :item_fact(list) if subject.item is :unnamed => {
      parent = questions[Subject { topic: list, item: :unnamed }].number
      asked = topic.question.replace(rules.blank(list), "that {wording.spaced(list)}")
      "For each one that you listed in question {parent}: {asked}"
    }
    :item_fact(list) => {
      asked = wording.fill(topic.question, list, subject.item, client)
      if topic.question.contains(rules.blank(list)) {
        asked
      } else {
        "{subject.item.name()}: {asked}"
      }
    }
  }
}
