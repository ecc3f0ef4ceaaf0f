// These tests are of rolls in which quoted cells span lines.
import server/scenarios { CommandResult }
import ./command { Files, meeting, refused, run_on, sample_report, tea_motion }

// The notes are for the last five members, from line 4 on.
fn roll_with_notes(notes: [Str; 5]) -> Text {
  """
    name,voting,first day,last day,notes
    Ada,yes,2019-04-01,,
    Ben,yes,2019-04-01,,
    Cleo,yes,2020-09-14,,{notes[0]}
    Dev,yes,2021-01-11,,{notes[1]}
    Esi,yes,2022-06-01,,{notes[2]}
    Farid,yes,2023-02-20,,{notes[3]}
    Gwen,yes,2025-10-06,,{notes[4]}
    """
}

test "ditto marks can't drop members from the roll" with scenarios {
  roll_text = roll_with_notes(["Leeds", `"`, `"`, `"`, `"`])
  expect run_on(meeting("present: Ada, Ben, Cleo\n{tea_motion("3")}", roll_text))
    == refused(`roll.csv:5: a stray quote (") may be hiding rows inside this one`)
}

test "ditto marks in an early column can't join a mistyped row to the next" with scenarios {
  roll_text = """
    name,notes,voting,room,first day,last day
    Ada,,yes,,2019-04-01,
    Ben,,yes,,2019-04-01,
    Cleo,Leeds,yes,,2020-09-14,
    Dev,",y,,2021-01-11,
    Esi,",yes,,2022-06-01,
    Farid,,yes,,2023-02-20,
    """
  expect run_on(meeting("present: Ada, Ben, Cleo\n{tea_motion("3")}", roll_text))
    == refused(`roll.csv:5: a stray quote (") may be hiding rows inside this one`)
}

test "notes on the roll may span lines" with scenarios {
  notes = [
    "\"1 Mill Lane,\nLeeds\"",
    "\"Shares paid\n2021-02-01\"",
    "\"Keyholder, yes, 2022-07-01\"",
    "\"Newsletter\nno\"",
    "",
  ]
  expect run_on(Files { roll: "{roll_with_notes(notes)}\nInes,no,2026-12-01,," })
    == CommandResult { exit_code: 1, stdout: sample_report }
}
