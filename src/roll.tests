const sample: Str = embed "../example/roll.csv"

fn voters_on(day: Str) -> Text {
  date = Date.parse(day) else panic("a test gives a date")
  read(sample).members
    .filter(member => member.has_vote_on(date))
    .map(member => member.name)
    .join(" ")
}

test voters_on {
  "2019-03-31" => ""
  "2019-04-01" => "Ada Ben"
  "2026-11-30" => "Ada Ben Cleo Dev Esi Farid Gwen Hugo"
  "2026-12-01" => "Ada Ben Cleo Dev Esi Farid Gwen"
  "9999-12-31" => "Ada Ben Cleo Dev Esi Farid Gwen"
}

test "a member whose last day is still to come has a vote, even if it's their only day" {
  day = Date.parse("2027-03-01") else panic("a test gives a date")
  days = each("2020-01-01,9999-12-31", "2020-01-01,2027-03-02", "2027-03-01,2027-03-01")
  expect read("name,voting,first day,last day\nJo,yes,{days}").members[0].has_vote_on(day)
}

test "a spreadsheet's extra columns and empty rows are skipped" {
  roll = read(
    "\u{feff}Email,Last Day,First Day,Voting,Name\r\n,,,,\r\na@b,,2020-01-01,Yes, Ada Ray \r\n"
  )
  expect roll.members.map(member => member.name) == ["Ada Ray"] and roll.ids.get("ada ray") == 0
}

test "a bad row is refused" {
  row = each(
    "ADA,yes,2020-01-01,",
    "Ada\u{200b},yes,2020-01-01,",
    ",yes,2020-01-01,",
    "\u{200b},yes,2020-01-01,",
    "# Jo,yes,2020-01-01,",
    "42,yes,2020-01-01,",
    `"Ray, Jo",yes,2020-01-01,`,
    "Jo,maybe,2020-01-01,",
    "Jo,yes,,",
    "Jo,yes,2021-02-29,",
    "Jo,yes,2020-01-01,soon",
    "Jo,yes,2020-01-02,2020-01-01",
    "Jo,yes",
  )
  expect read(sample + row) fails Unreadable { line: 11, .. }
}

test "a misspelled column can't give a former member a vote" {
  expect read(sample.replace("last day", "lsat day")) fails Unreadable {
    line: none,
    message: `there's no "last day" column`,
  }
}

expect read("") fails Unreadable { line: none, message: "there are no members" }

// Puts `voting` and `first day` at `places` among the notes, with the other two cells at the ends.
fn laid_out(cells: [Str; 4], take notes: List<Text>, places: (Int, Int)) -> Text {
  notes.insert(places.0, cells[1])
  notes.insert(places.1, cells[2])
  "{cells[0]},{notes.join(",")},{cells[3]}"
}

// Four notes, with a ditto mark for each of the low four bits that's set.
fn ditto_marks(bits: Int) -> List<Text> {
  List.filled_by(4, at => Text(if (bits >> at) & 1 == 1 { `"` } else { "" }))
}

test "wherever stray quotes are, a roll is refused or has the members that it has without them" {
  rows = [
    ["name", "voting", "first day", "last day"],
    ["Ada", "yes", "2019-04-01", ""],
    ["Ben", " NO ", "\u{a0}2020-05-02", "2026-11-30"],
    ["Cleo", "yes", "2021-06-03", ""],
  ]
  places = (each(0..=4), each(0..=5))
  (upper, lower) = each((0, 1), (1, 2), (1, 3))
  var written = rows.map(row => laid_out(row, ditto_marks(0), places))
  members = read(written.join("\n")).members
  expect members.size == 3

  for bits in 0..256 {
    written[upper] = laid_out(rows[upper], ditto_marks(bits), places)
    written[lower] = laid_out(rows[lower], ditto_marks(bits >> 4), places)
    roll = read(written.join("\n")) catch _ { continue }
    expect roll.members == members
  }
}

test "stray quotes can't make one member out of a correct row and a mistyped one" {
  places = (each(0..=1), each(0..=2))
  header = laid_out(["name", "voting", "first day", "last day"], ["notes"], places)
  correct = laid_out(["Ada", "yes", "2019-04-01", ""], [`"`], places)
  (voting, first_day) = each(("y", "2020-05-02"), ("yes", "May"), ("", ""))
  mistyped = laid_out(["Ben", voting, first_day, "2026-11-30"], [`"`], places)
  rows = each("{correct}\n{mistyped}", "{mistyped}\n{correct}")
  expect read("{header}\n{rows}") fails Unreadable { line: 2, .. }
}

// Ben's row begins on line 4, and `note` on line 5.
fn with_note(note: Str) -> Roll {
  read("""
    name,voting,first day,last day,address,notes
    Ada,yes,2019-04-01,,"1 Mill Lane,\nLeeds",
    Ben,yes,2019-04-01,,"York, since\n2020-01-01","{note}"
    """)
}

test "a cell that spans lines is refused if it has both a voting and a first day" {
  voting = each("yes", " No\u{200b}")
  first_day = each("2021-02-01", "\u{a0}2021-02-01 ")
  end = each("\n", "\r\n", "\r")
  note =
    each("{voting}{end}{first_day}", "{first_day},x,{voting}{end}", "{end}{voting},{first_day}")
  expect with_note(note) fails Unreadable { line: 4, .. }
}

test "any other quoted cell is accepted" {
  note = each(
    "Shares paid\n2021-02-01",
    "Newsletter\nno",
    "Keyholder, yes, 2022-07-01",
    "yes\n2021-02-29",
    "yes please\n2021-02-01",
    "yes\nsince 2021-02-01",
    `""`,
  )
  expect with_note(note).members.map(member => member.name) == ["Ada", "Ben"]
}

test "stray quotes are pointed out in the header, and in different columns" {
  text = each(
    "\nname,voting,first day,last day,\"\nAda,yes,2019-04-01,,\"\nBen,yes,2019-04-01,,",
    "name,voting,first day,last day,\nAda,yes,2019-04-01,,\"\nBen,yes,2019-04-01,\",",
    "name,voting,first day,last day,\nAda,yes,2019-04-01,\",\nBen,yes,2019-04-01,,27\"",
  )
  expect read(text) fails Unreadable {
    line: 2,
    message: `a stray quote (") may be hiding rows inside this one`,
  }
}

test "an address may span lines in any column, beside other answers and dates" {
  address = each(
    "1 Mill Lane\nLeeds",
    "1 Mill Lane,\r\nHeadingley, Leeds",
    "Flat 1,\nThe Mill,\n1 Mill Lane,\nHeadingley,\nLeeds",
    "Flat 1, Floor 2, The Mill, 1 Mill Lane, Headingley, Leeds,\nEngland",
  )
  places = (each(0..=3), each(0..=4))
  header =
    laid_out(["name", "voting", "first day", "last day"], ["address", "keys", "born"], places)
  row = laid_out(["Ada", "yes", "2019-04-01", ""], ["\"{address}\"", "no", "1990-01-01"], places)
  expect read("{header}\n{row}").members == read(sample).members[..1]
}
