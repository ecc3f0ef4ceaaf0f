import server/scenarios { CommandResult }
import ./command { Files, meeting, refused, run_on, sample_report, sample_roll, tea_motion }
import ./lines { Unreadable }
import ./roll { Roll }

// Puts `voting` and `first day` at `places` among the notes, with the other two cells at the ends.
fn laid_out(cells: [Str; 4], take notes: List<Text>, places: (Int, Int)) -> Text {
  notes.insert(places.0, cells[1])
  notes.insert(places.1, cells[2])
  "{cells[0]},{notes.join(",")},{cells[3]}"
}

// Four notes, with a ditto mark for each of the low four bits that's set.
fn ditto_marks(bits: Int) -> List<Text> {
  List.filled_by(4, at => Text(if (bits >> at) & 1 == 1 { `"` } else { "" }))
}

test "wherever stray quotes are, a roll is refused or has the members that it has without them" {
  rows = [
    ["name", "voting", "first day", "last day"],
    ["Ada", "yes", "2019-04-01", ""],
    ["Ben", " NO ", "\u{a0}2020-05-02", "2026-11-30"],
    ["Cleo", "yes", "2021-06-03", ""],
  ]
  places = (each(0..=4), each(0..=5))
  (upper, lower) = each((0, 1), (1, 2), (1, 3))
  var written = rows.map(row => laid_out(row, ditto_marks(0), places))
  members = roll.read(written.join("\n")).members
  expect members.size == 3

  for bits in 0..256 {
    written[upper] = laid_out(rows[upper], ditto_marks(bits), places)
    written[lower] = laid_out(rows[lower], ditto_marks(bits >> 4), places)
    roll = roll.read(written.join("\n")) catch _ { continue }
    expect roll.members == members
  }
}

test "stray quotes can't make one member out of a correct row and a mistyped one" {
  places = (each(0..=1), each(0..=2))
  header = laid_out(["name", "voting", "first day", "last day"], ["notes"], places)
  correct = laid_out(["Ada", "yes", "2019-04-01", ""], [`"`], places)
  (voting, first_day) = each(("y", "2020-05-02"), ("yes", "May"), ("", ""))
  mistyped = laid_out(["Ben", voting, first_day, "2026-11-30"], [`"`], places)
  rows = each("{correct}\n{mistyped}", "{mistyped}\n{correct}")
  expect roll.read("{header}\n{rows}") fails Unreadable { line: 2, .. }
}

// Ben's row begins on line 4, and `note` on line 5.
fn with_note(note: Str) -> Roll {
  roll.read("""
    name,voting,first day,last day,address,notes
    Ada,yes,2019-04-01,,"1 Mill Lane,\nLeeds",
    Ben,yes,2019-04-01,,"York, since\n2020-01-01","{note}"
    """)
}

test "a cell that spans lines is refused if it has both a voting and a first day" {
  voting = each("yes", " No\u{200b}")
  first_day = each("2021-02-01", "\u{a0}2021-02-01 ")
  end = each("\n", "\r\n", "\r")
  note =
    each("{voting}{end}{first_day}", "{first_day},x,{voting}{end}", "{end}{voting},{first_day}")
  expect with_note(note) fails Unreadable { line: 4, .. }
}

test "any other quoted cell is accepted" {
  note = each(
    "Shares paid\n2021-02-01",
    "Newsletter\nno",
    "Keyholder, yes, 2022-07-01",
    "yes\n2021-02-29",
    "yes please\n2021-02-01",
    "yes\nsince 2021-02-01",
    `""`,
  )
  expect with_note(note).members.map(member => member.name) == ["Ada", "Ben"]
}

test "stray quotes are pointed out in the header, and in different columns" {
  text = each(
    "\nname,voting,first day,last day,\"\nAda,yes,2019-04-01,,\"\nBen,yes,2019-04-01,,",
    "name,voting,first day,last day,\nAda,yes,2019-04-01,,\"\nBen,yes,2019-04-01,\",",
    "name,voting,first day,last day,\nAda,yes,2019-04-01,\",\nBen,yes,2019-04-01,,27\"",
  )
  expect roll.read(text) fails Unreadable {
    line: 2,
    message: `a stray quote (") may be hiding rows inside this one`,
  }
}

test "an address may span lines in any column, beside other answers and dates" {
  address = each(
    "1 Mill Lane\nLeeds",
    "1 Mill Lane,\r\nHeadingley, Leeds",
    "Flat 1,\nThe Mill,\n1 Mill Lane,\nHeadingley,\nLeeds",
    "Flat 1, Floor 2, The Mill, 1 Mill Lane, Headingley, Leeds,\nEngland",
  )
  places = (each(0..=3), each(0..=4))
  header =
    laid_out(["name", "voting", "first day", "last day"], ["address", "keys", "born"], places)
  row = laid_out(["Ada", "yes", "2019-04-01", ""], ["\"{address}\"", "no", "1990-01-01"], places)
  expect roll.read("{header}\n{row}").members == roll.read(sample_roll).members[..1]
}

// The rest of these tests run the real main.

// The notes are for the last five members, from line 4 on.
fn roll_with_notes(notes: [Str; 5]) -> Text {
  """
    name,voting,first day,last day,notes
    Ada,yes,2019-04-01,,
    Ben,yes,2019-04-01,,
    Cleo,yes,2020-09-14,,{notes[0]}
    Dev,yes,2021-01-11,,{notes[1]}
    Esi,yes,2022-06-01,,{notes[2]}
    Farid,yes,2023-02-20,,{notes[3]}
    Gwen,yes,2025-10-06,,{notes[4]}
    """
}

test "ditto marks can't drop members from the roll" with scenarios {
  roll_text = roll_with_notes(["Leeds", `"`, `"`, `"`, `"`])
  expect run_on(meeting("present: Ada, Ben, Cleo\n{tea_motion("3")}", roll_text))
    == refused(`roll.csv:5: a stray quote (") may be hiding rows inside this one`)
}

test "ditto marks in an early column can't join a mistyped row to the next" with scenarios {
  roll_text = """
    name,notes,voting,room,first day,last day
    Ada,,yes,,2019-04-01,
    Ben,,yes,,2019-04-01,
    Cleo,Leeds,yes,,2020-09-14,
    Dev,",y,,2021-01-11,
    Esi,",yes,,2022-06-01,
    Farid,,yes,,2023-02-20,
    """
  expect run_on(meeting("present: Ada, Ben, Cleo\n{tea_motion("3")}", roll_text))
    == refused(`roll.csv:5: a stray quote (") may be hiding rows inside this one`)
}

test "notes on the roll may span lines" with scenarios {
  notes = [
    "\"1 Mill Lane,\nLeeds\"",
    "\"Shares paid\n2021-02-01\"",
    "\"Keyholder, yes, 2022-07-01\"",
    "\"Newsletter\nno\"",
    "",
  ]
  expect run_on(Files { roll: "{roll_with_notes(notes)}\nInes,no,2026-12-01,," })
    == CommandResult { exit_code: 1, stdout: sample_report }
}
