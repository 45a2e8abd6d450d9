fn parsed(text: Str) -> Formula { parse(text, topic => Subject { topic }) }

fn fact(topic: Str) -> Formula { :fact(Subject { topic }) }

test "`not` takes just the next name or parentheses" {
  expect parsed("not a and b") == :all_of([:opposite(fact("a")), fact("b")])
  expect parsed("not(a or b or c)") == :opposite(:any_of([fact("a"), fact("b"), fact("c")]))
  expect parsed("(a and b) or c") == :any_of([:all_of([fact("a"), fact("b")]), fact("c")])
}

test "a name may begin with an operator" {
  expect parsed("notary or ordained") == :any_of([fact("notary"), fact("ordained")])
}

table Wrong | text: Str      | message: Str {
  mixed     | "a or b and c" | "use parentheses to mix `and` with `or`"
  unjoined  | "a b"          | "expected `and` or `or` before `b`"
  unclosed  | "(a or b"      | "expected `)` at the end of the condition"
  doubled   | "a and or b"   | "expected a fact's name before `or b`"
  empty     | ""             | "expected a fact's name at the end of the condition"
}

test "a malformed condition is explained" {
  wrong = each(Wrong.all)
  expect parsed(wrong.text) fails Problem { message } and message == wrong.message
}

test "deep nesting is refused, and doesn't overflow the stack" {
  expect parsed(each("(", "not ").repeat(100_000)) fails Problem {
    message: "this condition is nested too deeply",
  }
}
