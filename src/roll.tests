const sample: Str = embed "../example/roll.csv"

fn voters_on(day: Str) -> Text {
  date = Date.parse(day) else panic("a test gives a date")
  read(sample).members
    .filter(member => member.has_vote_on(date))
    .map(member => member.name)
    .join(" ")
}

test voters_on {
  "2019-03-31" => ""
  "2019-04-01" => "Ada Ben"
  "2026-11-30" => "Ada Ben Cleo Dev Esi Farid Gwen Hugo"
  "2026-12-01" => "Ada Ben Cleo Dev Esi Farid Gwen"
  "9999-12-31" => "Ada Ben Cleo Dev Esi Farid Gwen"
}

test "a member whose last day is still to come has a vote, even if it's their only day" {
  day = Date.parse("2027-03-01") else panic("a test gives a date")
  days = each("2020-01-01,9999-12-31", "2020-01-01,2027-03-02", "2027-03-01,2027-03-01")
  expect read("name,voting,first day,last day\nJo,yes,{days}").members[0].has_vote_on(day)
}

test "a spreadsheet's extra columns and empty rows are skipped" {
  roll = read(
    "\u{feff}Email,Last Day,First Day,Voting,Name\r\n,,,,\r\na@b,,2020-01-01,Yes, Ada Ray \r\n"
  )
  expect roll.members.map(member => member.name) == ["Ada Ray"] and roll.ids.get("ada ray") == 0
}

test "a bad row is refused" {
  row = each(
    "ADA,yes,2020-01-01,",
    "Ada\u{200b},yes,2020-01-01,",
    ",yes,2020-01-01,",
    "\u{200b},yes,2020-01-01,",
    "# Jo,yes,2020-01-01,",
    "42,yes,2020-01-01,",
    `"Ray, Jo",yes,2020-01-01,`,
    "Jo,maybe,2020-01-01,",
    "Jo,yes,,",
    "Jo,yes,2021-02-29,",
    "Jo,yes,2020-01-01,soon",
    "Jo,yes,2020-01-02,2020-01-01",
    "Jo,yes",
  )
  expect read(sample + row) fails Unreadable { line: 11, .. }
}

test "a misspelled column can't give a former member a vote" {
  expect read(sample.replace("last day", "lsat day")) fails Unreadable {
    line: none,
    message: `there's no "last day" column`,
  }
}

expect read("") fails Unreadable { line: none, message: "there are no members" }
