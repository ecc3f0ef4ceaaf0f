test "comments, blank lines, case and spacing don't matter" {
  expect read("\u{feff}# a note\r\n\r\n  Proxies  Per Holder :  Item #2: Pay \r\n")
    == [Line { number: 3, label: "proxies per holder", value: "Item #2: Pay" }]
}

test "a line that has no label is refused" {
  expect read("date: 2027-03-01\nAda left") fails Unreadable { line: 2, .. }
}

test "an accent may be typed either way" {
  expect fold(" ZOE\u{308}\u{a0} Ray") == fold("Zo\u{eb} Ray")
}
