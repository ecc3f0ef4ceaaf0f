import ./lines { Unreadable }

const sample: Str = embed "../example/notice.txt"
const sample_bylaws: Str = embed "../example/bylaws.txt"

// The sample bylaws ask for 14 days for a general meeting, and 7 clear days for a special one.
fn is_short(kind: Str, sent: Str, held: Str) -> Bool {
  notice = read("meeting: {kind}\nsent: {sent}\ndate: {held}", bylaws.read(sample_bylaws))
  notice.is_short(notice.meeting_date)
}

test "notice is short by one day, or just in time" {
  expect not is_short("General", "2027-02-15", "2027-03-01")
  expect is_short("general", "2027-02-16", "2027-03-01")
  expect not is_short("general", "2028-02-16", "2028-03-01")
  expect not is_short("special", "2027-02-21", "2027-03-01")
  expect is_short("special", "2027-02-22", "2027-03-01")
}

test "dates may be far apart, or the wrong way round" {
  expect not is_short("general", "0000-01-01", "9999-12-31")
  expect is_short("general", "9999-12-31", "0000-01-01")
  expect is_short("special", "2027-03-01", "2027-03-01")
}

test "a notice that can't be checked is refused" {
  rules = bylaws.read(sample_bylaws)
  expect read(sample.replace("general", "annual"), rules) fails Unreadable {
    line: 1,
    message: `the bylaws have no "annual notice" line`,
  }

  expect read(sample.replace("02-17", "02-30"), rules) fails Unreadable { line: 2, .. }
  expect read(sample + each("sent: 2027-01-01", "place: the office"), rules) fails Unreadable {
    line: 4,
    ..,
  }

  label = each("meeting", "sent", "date")
  expect read(sample.replace(label, "# {label}"), rules) fails Unreadable { line: none, .. }
}

test "a majority or a date belongs to the nearest item above" {
  agenda = """
    Item  4A : Probation: six months
      announced: 2027-02-05
    {sample}  majority: Special
    item 3.1: Sales report
    """
  expect read(agenda, bylaws.read(sample_bylaws)).items == [
    Item {
      id: "4a",
      title: "Probation: six months",
      line: 1,
      majority: "special",
      sent: Date.parse("2027-02-05"),
    },
    Item { id: "3.1", title: "Sales report", line: 7 },
  ]
}

test "an item that's malformed, repeated or blank is refused" {
  // The last three would be ASCII once they're folded.
  label = each(
    "item",
    "item5",
    "item 4-a",
    "item 4 a",
    "item 4,5",
    "item é",
    "ITEM 4A",
    "items 5",
    "item ß",
    "item \u{212a}",
    "item \u{fb01}",
  )
  rules = bylaws.read(sample_bylaws)
  expect read("{sample}item 4a: Tea\n{label}: Coffee", rules) fails Unreadable { line: 5, .. }
  expect read("{sample}item 4a: \u{200b}", rules) fails Unreadable { line: 4, .. }
}

test "an item's line is refused if it has no item, or is given twice" {
  line = each("majority: special", "announced: 2027-02-05")
  rules = bylaws.read(sample_bylaws)
  expect read("{sample}{line}\nitem 1: Tea", rules) fails Unreadable { line: 4, .. }
  expect read("{sample}item 1: Tea\n{line}\n{line}", rules) fails Unreadable { line: 6, .. }
}

test "an item's majority has to be in the bylaws, and its date on the calendar" {
  line = each("majority: simple", "majority:", "announced: 2027-02-30", "announced:")
  expect read("{sample}item 1: Tea\n{line}", bylaws.read(sample_bylaws)) fails Unreadable {
    line: 5,
    ..,
  }
}
