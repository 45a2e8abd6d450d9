// Reads a condition, such as `owns_home and not (sold_home or paid_off)`, and applies it to
// one item.
import scan
import ./logic { Formula, Item, Known, Subject, World, holds, mentions }
import ./meaning { is_met }
import ./source { Problem }

pub const name_letters = ascii_set("abcdefghijklmnopqrstuvwxyz0123456789_")
pub const operators: List<Text> = ["and", "or", "not"]

// `resolve` says what a fact's name refers to.
pub fn parse(text: Str, resolve: fn(Str) -> Subject fails Problem) -> Formula fails Problem {
  claim if succeeds {
    every subject: Subject {
      if mentions(result, subject) {
        any name: Str { resolve(name) returns found and found == subject }
      }
    }
  }

  var input = scan.new(text)
  formula = parse_chain(edit input, resolve) catch TooDeep(_) {
    fail Problem { message: "this condition is nested too deeply" }
  }

  if input.skip_to_token() is not none { fail expected("`and` or `or`", input) }
  formula
}

// People disagree about what `a or b and c` means, so mixing the two needs parentheses.
fn parse_chain(edit input: scan.Scanner, resolve: fn(Str) -> Subject fails Problem) -> Formula {
  claim if succeeds {
    every subject: Subject {
      if mentions(result, subject) {
        any name: Str { resolve(name) returns found and found == subject }
      }
    }
  }

  var parts: List<Formula> = [parse_term(edit input, resolve)], has_and = false, has_or = false
  loop {
    if input.eat_keyword("and", name_letters) {
      has_and = true
    } else if input.eat_keyword("or", name_letters) {
      has_or = true
    } else {
      break
    }

    parts.push(parse_term(edit input, resolve))
  }

  if has_and and has_or {
    fail Problem { message: "use parentheses to mix `and` with `or`" }
  }

  if has_and { :all_of(parts) } else if has_or { :any_of(parts) } else { parts.remove(0) }
}

fn parse_term(edit input: scan.Scanner, resolve: fn(Str) -> Subject fails Problem) -> Formula {
  max_depth 200  // This only protects the stack.

  claim if succeeds {
    every subject: Subject {
      if mentions(result, subject) {
        any name: Str { resolve(name) returns found and found == subject }
      }
    }
  }

  if input.eat_keyword("not", name_letters) { return :opposite(parse_term(edit input, resolve)) }
  if input.eat_token("(") {
    inner = parse_chain(edit input, resolve)
    if not input.eat_token(")") { fail expected("`)`", input) }
    return inner
  }

  start = input
  name = input.eat_word(name_letters)
  if name.is_empty() or operators.has(name) { fail expected("a fact's name", start) }

  :fact(resolve(name))
}

fn expected(what: Str, input: scan.Scanner) -> Problem {
  rest = input.rest.trim()
  place = if rest.is_empty() { "at the end of the condition" } else { "before `{rest}`" }
  Problem { message: "expected {what} {place}" }
}

// A condition is read with its item unnamed. This returns it for one employer or property.
pub fn about(condition: Formula, item: Item) -> Formula {
  claim every known: Known {
    every world: World {
      holds(result, known, world) == is_met(condition, item, known, world)
    }
  }

  match condition {
    :fact(subject) if subject.item is :client => condition
    :fact(subject) => :fact(Subject { topic: subject.topic, item })
    :opposite(inner) => :opposite(about(inner, item))
    :all_of(parts) => :all_of(parts.map(part => about(part, item)))
    :any_of(parts) => :any_of(parts.map(part => about(part, item)))
  }
}
