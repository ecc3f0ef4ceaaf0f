test "comments, blank lines, case and spacing don't matter" {
  expect read("\u{feff}# a note\r\n\r\n  Proxies  Per Holder :  Item #2: Pay \r\n") == [
    Line {
      number: 3,
      label: "proxies per holder",
      written_label: "Proxies  Per Holder",
      value: "Item #2: Pay",
    },
  ]
}

test "a line that has no label is refused" {
  expect read("date: 2027-03-01\nAda left") fails Unreadable { line: 2, .. }
}

test "another kind of line break can't hide the line after it" {
  line_break = each("\r", "\u{b}", "\u{c}", "\u{85}", "\u{2028}", "\u{2029}")
  (shown, hidden) = each(("# after lunch", "leaves: Ada"), ("motion: Tea", "aside: Ada"))
  expect read("date: 2027-03-01\n{shown}{line_break}{hidden}") fails Unreadable { line: 2, .. }

  // At either end of a line, it hides nothing.
  expect read("{line_break}leaves: Ada{line_break}\r\n")
    == [Line { number: 1, label: "leaves", written_label: "leaves", value: "Ada" }]
}

test "an accent may be typed either way" {
  expect fold(" ZOE\u{308}\u{a0} Ray") == fold("Zo\u{eb} Ray")
}

test "a label keeps its apostrophe, since it isn't a member's name" {
  expect read("Members\u{2019} notice: 7 days")[0].label == "members\u{2019} notice"
}
