test "lines are tidied, and blank ones are skipped and comments are told apart" {
  var seen = List<Text>()
  text = "\u{feff}a: 1\r\n\r\n  # note\n\tb:\u{a0} Apt  #4 \n"
  expect each_line(text, (number, line) => match line {
    :plain(written) => seen.push("{number} {written}")
    :comment(written) => seen.push("{number} ({written})")
  }).is_empty()

  expect seen == ["1 a: 1", "3 (note)", "4 b: Apt #4"]
}

test "every line's problem is reported, even a control character in a comment" {
  mistakes = each_line("a\nb: 1\n# note\rc: 2", (_, line) => {
    if line is :plain(written) { _ = split(written) }
  })

  expect mistakes == [
    Mistake { line: 1, message: "this line needs a colon" },
    Mistake { line: 3, message: "this line has a control character" },
  ]
}

expect parse_year("2026") == 2026
expect parse_year(each("26", "", "+2026", "99999999999999999999")) fails Problem { .. }
