// These tests run the real main on meetings that have an agenda.
import server/scenarios { CommandResult }
import ./command {
  Files, early_notice, refused, run_on, sample_bylaws, sample_minutes, sample_notice,
}

// These have a third majority, and no `notice for` line.
pub const procedural_bylaws =
  "{sample_bylaws}procedural majority: more than 1/2 of votes for and against"

const agenda_bylaws = """
  {procedural_bylaws}
  notice for special motions: 21 clear days
  notice for procedural motions: none
  """

// `items` starts on line 4 of the notice, and `body` on line 3 of the minutes.
pub fn agenda_meeting(bylaws: Str, items: Str, body: Str) -> Files {
  Files {
    bylaws,
    notice: "{early_notice}{items}",
    minutes: "date: 2027-03-01\npresent: Ada, Ben, Cleo, Dev, Esi\n{body}",
  }
}

fn expect_findings(bylaws: Str, items: Str, body: Str, findings: List<Text>) {
  outcome = run_on(agenda_meeting(bylaws, items, body))
  expect outcome.exit_code == if findings.is_empty() { 0 } else { 1 }
  expect outcome.stdout.lines().filter(line => line.contains(".txt:")).join("\n")
    == findings.join("\n")
}

// Six lines, which record a motion that all five in the room voted for.
pub fn unanimous(subject: Str, majority: Str) -> Text {
  "motion: Tea\n{subject}\nmajority: {majority}\nfor: 5\nagainst: 0\nresult: carried\n"
}

test "an item that the notice lacks is refused" with scenarios {
  item = "item 1: Buy a server\n  majority: ordinary"
  expect run_on(agenda_meeting(agenda_bylaws, item, unanimous("item: 7", "ordinary")))
    == refused(`minutes.txt:4: the notice has no item "7"`)
}

test "notice for a majority that the bylaws lack is refused" with scenarios {
  misspelled = "{procedural_bylaws}\nnotice for specail motions: 21 days"
  expect run_on(agenda_meeting(misspelled, "", unanimous("", "special")))
    == refused(`bylaws.txt:13: the bylaws have no "specail majority" line`)
}

test "a motion's first row gives its item's title from the notice" with scenarios {
  (line, row) = each(("item: 4A", "item 4a"), ("amends: 4a", "amends item 4a"))
  outcome = run_on(Files {
    notice: "{sample_notice}item 4A: Tea\u{1b}[2J\nmajority: ordinary",
    minutes: sample_minutes.replace("accounts", "accounts\n{line}"),
  })

  expect outcome.stdout.lines()[3..6] == [
    "Motion 1: Approve the 2026 accounts",
    "  Agenda:         {row}, Tea\u{fffd}[2J",
    "  In person:      Ada, Ben, Cleo",
  ]
}

test "any item has the agenda checked, and otherwise nothing needs announcing" with scenarios {
  body = unanimous("", "procedural")
  expect_findings(procedural_bylaws, "", body, [])
  expect_findings(procedural_bylaws, "item 2: Sales report", body, [
    "minutes.txt:3: motion 1: not announced: it has no item on the agenda",
  ])
}

test "only a motion that needs no notice may be put on an item for discussion" with scenarios {
  subject = each("item: 2", "amends: 2")
  body = unanimous(subject, "procedural") + unanimous(subject, "ordinary")
  expect_findings("{agenda_bylaws}\nnotice for ordinary motions: 0 days", "item 2: Sales", body, [
    "minutes.txt:9: motion 2: not announced: item 2 is for discussion only",
  ])
}

test "notice for motions has the agenda checked, even if it has no items" with scenarios {
  notice_text = """
    meeting: general
    sent: 2027-02-01
    date: 2027-03-01
    """
  minutes_text = """
    date: 2027-03-01
    present: Ada, Ben, Cleo, Dev, Esi
    motion: Change the name
      majority: special
      for: 5
      against: 0
      result: carried
    motion: Close the meeting
      majority: procedural
      for: 5
      against: 0
      result: carried
    """
  report = """
    Meeting of 2027-03-01 (general), with 7 voting members on the roll
    Notice: 28 days given, 14 needed

    Motion 1: Change the name
      In person:      Ada, Ben, Cleo, Dev, Esi
      Absent:         Farid, Gwen
      Quorum:         5 counted, 4 needed
      Votes:          5 for, 0 against, 0 abstaining, of 5 who could vote
      Majority:       4 of 5 needed (at least 2/3 of votes and abstentions)
      Result:         recorded as carried, NOT confirmed

    Motion 2: Close the meeting
      In person:      Ada, Ben, Cleo, Dev, Esi
      Absent:         Farid, Gwen
      Quorum:         5 counted, 4 needed
      Votes:          5 for, 0 against, 0 abstaining, of 5 who could vote
      Majority:       3 of 5 needed (more than 1/2 of votes for and against)
      Result:         recorded as carried, confirmed

    1 problem:
    minutes.txt:3: motion 1: not announced: it has no item on the agenda

    """
  expect run_on(Files { bylaws: agenda_bylaws, notice: notice_text, minutes: minutes_text })
    == CommandResult { exit_code: 1, stdout: report }
}

test "a motion has to be announced, and put under the majority that was announced" with scenarios {
  notice_text = """
    meeting: general
    sent: 2027-02-01
    date: 2027-03-01
    item 2: Sales report
    item 3: Change the name
      majority: special
    item 4: Raise the share price
      majority: special
    """
  minutes_text = """
    date: 2027-03-01
    present: Ada, Ben, Cleo, Dev, Esi
    motion: Dissolve the cooperative
      majority: ordinary
      for: 3
      against: 2
      result: carried
    motion: Hire a salesperson
      item: 2
      majority: ordinary
      for: 2
      against: 3
      result: carried
    motion: Change the name
      item: 3
      majority: ordinary
      for: 3
      against: 2
      result: carried
    motion: Raise the share price
      item: 4
      majority: procedural
      for: 5
      against: 0
      result: carried
    """
  report = """
    Meeting of 2027-03-01 (general), with 7 voting members on the roll
    Notice: 28 days given, 14 needed

    Motion 1: Dissolve the cooperative
      In person:      Ada, Ben, Cleo, Dev, Esi
      Absent:         Farid, Gwen
      Quorum:         5 counted, 4 needed
      Votes:          3 for, 2 against, 0 abstaining, of 5 who could vote
      Majority:       3 of 5 needed (more than 1/2 of votes for and against)
      Result:         recorded as carried, NOT confirmed

    Motion 2: Hire a salesperson
      Agenda:         item 2, Sales report
      In person:      Ada, Ben, Cleo, Dev, Esi
      Absent:         Farid, Gwen
      Quorum:         5 counted, 4 needed
      Votes:          2 for, 3 against, 0 abstaining, of 5 who could vote
      Majority:       3 of 5 needed (more than 1/2 of votes for and against)
      Result:         recorded as carried, NOT confirmed

    Motion 3: Change the name
      Agenda:         item 3, Change the name
      In person:      Ada, Ben, Cleo, Dev, Esi
      Absent:         Farid, Gwen
      Quorum:         5 counted, 4 needed
      Votes:          3 for, 2 against, 0 abstaining, of 5 who could vote
      Majority:       3 of 5 needed (more than 1/2 of votes for and against)
      Result:         recorded as carried, NOT confirmed

    Motion 4: Raise the share price
      Agenda:         item 4, Raise the share price
      In person:      Ada, Ben, Cleo, Dev, Esi
      Absent:         Farid, Gwen
      Quorum:         5 counted, 4 needed
      Votes:          5 for, 0 against, 0 abstaining, of 5 who could vote
      Majority:       3 of 5 needed (more than 1/2 of votes for and against)
      Result:         recorded as carried, NOT confirmed

    5 problems:
    minutes.txt:3: motion 1: not announced: it has no item on the agenda
    minutes.txt:8: motion 2: not announced: item 2 is for discussion only
    minutes.txt:8: motion 2: wrong result: recorded as carried, but it failed with 2 for and 3 needed
    minutes.txt:14: motion 3: wrong majority: item 3 was announced as special, but put as ordinary
    minutes.txt:20: motion 4: wrong majority: item 4 was announced as special, but put as procedural

    """
  expect run_on(Files { bylaws: agenda_bylaws, notice: notice_text, minutes: minutes_text })
    == CommandResult { exit_code: 1, stdout: report }
}

test "an item's own majority sets its period, which runs from when it was announced"
    with scenarios {
  notice_text = """
    meeting: general
    sent: 2027-02-16
    date: 2027-03-01
    item 1: Shorten probation
      announced: 2027-02-08
      majority: special
    item 2: Buy a server
      majority: ordinary
    item 3: Move office
      majority: ordinary
      announced: 2027-03-02
    item 4: Approve the accounts
      majority: ordinary
      announced: 2027-02-15
    item 5: Elect a chair for the day
      majority: procedural
      announced: 2027-03-01
    """
  minutes_text = """
    date: 2027-03-01
    present: Ada, Ben, Cleo, Dev, Esi
    motion: Ada to chair
      item: 5
      majority: procedural
      for: 5
      against: 0
      result: carried
    motion: Make it nine months
      amends: 1
      majority: procedural
      for: 2
      against: 3
      result: failed
    motion: Shorten probation
      item: 1
      majority: special
      for: 4
      against: 1
      result: carried
    motion: Buy a server
      item: 2
      majority: ordinary
      for: 5
      against: 0
      result: carried
    motion: Move office
      item: 3
      majority: ordinary
      for: 1
      against: 4
      result: failed
    motion: Approve the accounts
      item: 4
      majority: ordinary
      for: 5
      against: 0
      result: carried
    """
  report = """
    Meeting of 2027-03-01 (general), with 7 voting members on the roll
    Notice: 13 days given, 14 needed

    Motion 1: Ada to chair
      Agenda:         item 5, Elect a chair for the day
      In person:      Ada, Ben, Cleo, Dev, Esi
      Absent:         Farid, Gwen
      Quorum:         5 counted, 4 needed
      Votes:          5 for, 0 against, 0 abstaining, of 5 who could vote
      Majority:       3 of 5 needed (more than 1/2 of votes for and against)
      Result:         recorded as carried, confirmed

    Motion 2: Make it nine months
      Agenda:         amends item 1, Shorten probation
      In person:      Ada, Ben, Cleo, Dev, Esi
      Absent:         Farid, Gwen
      Quorum:         5 counted, 4 needed
      Votes:          2 for, 3 against, 0 abstaining, of 5 who could vote
      Majority:       3 of 5 needed (more than 1/2 of votes for and against)
      Result:         recorded as failed, NOT confirmed

    Motion 3: Shorten probation
      Agenda:         item 1, Shorten probation
      In person:      Ada, Ben, Cleo, Dev, Esi
      Absent:         Farid, Gwen
      Quorum:         5 counted, 4 needed
      Votes:          4 for, 1 against, 0 abstaining, of 5 who could vote
      Majority:       4 of 5 needed (at least 2/3 of votes and abstentions)
      Result:         recorded as carried, NOT confirmed

    Motion 4: Buy a server
      Agenda:         item 2, Buy a server
      In person:      Ada, Ben, Cleo, Dev, Esi
      Absent:         Farid, Gwen
      Quorum:         5 counted, 4 needed
      Votes:          5 for, 0 against, 0 abstaining, of 5 who could vote
      Majority:       3 of 5 needed (more than 1/2 of votes for and against)
      Result:         recorded as carried, NOT confirmed

    Motion 5: Move office
      Agenda:         item 3, Move office
      In person:      Ada, Ben, Cleo, Dev, Esi
      Absent:         Farid, Gwen
      Quorum:         5 counted, 4 needed
      Votes:          1 for, 4 against, 0 abstaining, of 5 who could vote
      Majority:       3 of 5 needed (more than 1/2 of votes for and against)
      Result:         recorded as failed, NOT confirmed

    Motion 6: Approve the accounts
      Agenda:         item 4, Approve the accounts
      In person:      Ada, Ben, Cleo, Dev, Esi
      Absent:         Farid, Gwen
      Quorum:         5 counted, 4 needed
      Votes:          5 for, 0 against, 0 abstaining, of 5 who could vote
      Majority:       3 of 5 needed (more than 1/2 of votes for and against)
      Result:         recorded as carried, confirmed

    5 problems:
    notice.txt:2: short notice: 13 days given, 14 needed
    minutes.txt:9: motion 2: late item: item 1: 20 clear days given, 21 needed
    minutes.txt:15: motion 3: late item: item 1: 20 clear days given, 21 needed
    minutes.txt:21: motion 4: late item: item 2: 13 days given, 14 needed
    minutes.txt:27: motion 5: late item: item 3: sent after the meeting

    """
  expect run_on(Files { bylaws: agenda_bylaws, notice: notice_text, minutes: minutes_text })
    == CommandResult { exit_code: 1, stdout: report }
}

test "majorities are compared by name, and an amendment may use any" with scenarios {
  body = unanimous("amends: 1", "special") + unanimous("item: 1", "Procedural")
  expect_findings(procedural_bylaws, "item 1: Tea\nmajority: Ordinary", body, [
    "minutes.txt:9: motion 2: wrong majority: item 1 was announced as ordinary, but put as procedural",
  ])
}

test "an item that needs no notice is never late, whatever amends it" with scenarios {
  item = "item 1: Tea\nmajority: procedural\nannounced: 9999-12-31"
  body = unanimous("amends: 1", "special") + unanimous("item: 1", "procedural")
  expect_findings(agenda_bylaws, item, body, [])
}

test "an agenda that's followed, with an amendment and items that aren't put" with scenarios {
  notice_text = """
    meeting: general
    sent: 2027-02-15
    date: 2027-03-01
    item 1: Approve the accounts
      majority: ordinary
    item 2: Sales report
    item 4A: Shorten probation
      majority: special
      announced: 2027-02-07
    item 5: Buy a server
      majority: ordinary
    item 6: Move office
      majority: ordinary
    """
  minutes_text = """
    date: 2027-03-01
    present: Ada, Ben, Cleo, Dev, Esi
    not put: 1
    motion: Take the accounts last
      majority: procedural
      for: 5
      against: 0
      result: carried
    motion: Make it nine months
      amends: 4a
      majority: ordinary
      for: 3
      against: 2
      result: carried
    motion: Shorten probation to nine months
      item: 4A
      majority: special
      for: 4
      against: 1
      result: carried
    motion: Close the discussion
      item: 2
      majority: procedural
      for: 4
      against: 1
      result: carried
    not put: 5, 6
    motion: Approve the 2026 accounts
      item: 1
      majority: ordinary
      for: 5
      against: 0
      result: carried
    """
  report = """
    Meeting of 2027-03-01 (general), with 7 voting members on the roll
    Notice: 14 days given, 14 needed

    Motion 1: Take the accounts last
      In person:      Ada, Ben, Cleo, Dev, Esi
      Absent:         Farid, Gwen
      Quorum:         5 counted, 4 needed
      Votes:          5 for, 0 against, 0 abstaining, of 5 who could vote
      Majority:       3 of 5 needed (more than 1/2 of votes for and against)
      Result:         recorded as carried, confirmed

    Motion 2: Make it nine months
      Agenda:         amends item 4a, Shorten probation
      In person:      Ada, Ben, Cleo, Dev, Esi
      Absent:         Farid, Gwen
      Quorum:         5 counted, 4 needed
      Votes:          3 for, 2 against, 0 abstaining, of 5 who could vote
      Majority:       3 of 5 needed (more than 1/2 of votes for and against)
      Result:         recorded as carried, confirmed

    Motion 3: Shorten probation to nine months
      Agenda:         item 4a, Shorten probation
      In person:      Ada, Ben, Cleo, Dev, Esi
      Absent:         Farid, Gwen
      Quorum:         5 counted, 4 needed
      Votes:          4 for, 1 against, 0 abstaining, of 5 who could vote
      Majority:       4 of 5 needed (at least 2/3 of votes and abstentions)
      Result:         recorded as carried, confirmed

    Motion 4: Close the discussion
      Agenda:         item 2, Sales report
      In person:      Ada, Ben, Cleo, Dev, Esi
      Absent:         Farid, Gwen
      Quorum:         5 counted, 4 needed
      Votes:          4 for, 1 against, 0 abstaining, of 5 who could vote
      Majority:       3 of 5 needed (more than 1/2 of votes for and against)
      Result:         recorded as carried, confirmed

    Motion 5: Approve the 2026 accounts
      Agenda:         item 1, Approve the accounts
      In person:      Ada, Ben, Cleo, Dev, Esi
      Absent:         Farid, Gwen
      Quorum:         5 counted, 4 needed
      Votes:          5 for, 0 against, 0 abstaining, of 5 who could vote
      Majority:       3 of 5 needed (more than 1/2 of votes for and against)
      Result:         recorded as carried, confirmed

    No problems found.

    """
  expect run_on(Files { bylaws: agenda_bylaws, notice: notice_text, minutes: minutes_text })
    == CommandResult { stdout: report }
}

test "an item is decided by its first vote that had a quorum" with scenarios {
  notice_text = """
    meeting: general
    sent: 2027-02-15
    date: 2027-03-01
    item 1: Rent the office from Cleo's brother
      majority: ordinary
    """
  minutes_text = """
    date: 2027-03-01
    present: Ada, Ben, Cleo, Dev
    motion: Rent the office
      item: 1
      majority: ordinary
      aside: Cleo
      for: 2
      against: 1
      result: carried
    arrives: Esi
    motion: Rent the office
      item: 1
      majority: ordinary
      aside: Cleo
      for: 2
      against: 2
      result: failed
    motion: For one year only
      amends: 1
      majority: ordinary
      aside: Cleo
      for: 3
      against: 1
      result: carried
    leaves: Dev
    motion: Rent the office
      item: 1
      majority: special
      aside: Cleo
      for: 3
      against: 0
      result: carried
    not put: 1
    """
  report = """
    Meeting of 2027-03-01 (general), with 7 voting members on the roll
    Notice: 14 days given, 14 needed

    Motion 1: Rent the office
      Agenda:         item 1, Rent the office from Cleo's brother
      In person:      Ada, Ben, Dev
      Standing aside: Cleo
      Absent:         Esi, Farid, Gwen
      Quorum:         3 counted, 4 needed
      Votes:          2 for, 1 against, 0 abstaining, of 3 who could vote
      Majority:       2 of 3 needed (more than 1/2 of votes for and against)
      Result:         recorded as carried, NOT confirmed

    Motion 2: Rent the office
      Agenda:         item 1, Rent the office from Cleo's brother
      In person:      Ada, Ben, Dev, Esi
      Standing aside: Cleo
      Absent:         Farid, Gwen
      Quorum:         4 counted, 4 needed
      Votes:          2 for, 2 against, 0 abstaining, of 4 who could vote
      Majority:       3 of 4 needed (more than 1/2 of votes for and against)
      Result:         recorded as failed, confirmed

    Motion 3: For one year only
      Agenda:         amends item 1, Rent the office from Cleo's brother
      In person:      Ada, Ben, Dev, Esi
      Standing aside: Cleo
      Absent:         Farid, Gwen
      Quorum:         4 counted, 4 needed
      Votes:          3 for, 1 against, 0 abstaining, of 4 who could vote
      Majority:       3 of 4 needed (more than 1/2 of votes for and against)
      Result:         recorded as carried, NOT confirmed

    Motion 4: Rent the office
      Agenda:         item 1, Rent the office from Cleo's brother
      In person:      Ada, Ben, Esi
      Standing aside: Cleo
      Absent:         Dev, Farid, Gwen
      Quorum:         3 counted, 4 needed
      Votes:          3 for, 0 against, 0 abstaining, of 3 who could vote
      Majority:       2 of 3 needed (at least 2/3 of votes and abstentions)
      Result:         recorded as carried, NOT confirmed

    6 problems:
    minutes.txt:3: motion 1: no quorum: 3 counted, 4 needed
    minutes.txt:18: motion 3: already decided: item 1, by motion 2
    minutes.txt:26: motion 4: wrong majority: item 1 was announced as ordinary, but put as special
    minutes.txt:26: motion 4: already decided: item 1, by motion 2
    minutes.txt:26: motion 4: no quorum: 3 counted, 4 needed
    minutes.txt:33: already decided: item 1, by motion 2

    """
  expect run_on(Files { bylaws: agenda_bylaws, notice: notice_text, minutes: minutes_text })
    == CommandResult { exit_code: 1, stdout: report }
}

test "a vote decides its item whatever else was wrong with it" with scenarios {
  (right, wrong, problem) = each(
    ("for: 5", "for: 6", "impossible tally: 6 recorded, but 5 could vote"),
    (
      "carried",
      "failed",
      "wrong result: recorded as failed, but it carried with 5 for and 3 needed",
    ),
    ("ordinary", "special", "wrong majority: item 1 was announced as ordinary, but put as special"),
  )
  vote = unanimous("item: 1", "ordinary")
  expect_findings(
    procedural_bylaws,
    "item 1: Tea\nmajority: ordinary",
    "{vote.replace(right, wrong)}{vote}not put: 1, 1",
    [
      "minutes.txt:3: motion 1: {problem}",
      "minutes.txt:9: motion 2: already decided: item 1, by motion 1",
      "minutes.txt:15: already decided: item 1, by motion 1",
    ],
  )
}

test "an item for discussion is never late or decided" with scenarios {
  vote = unanimous("item: 2", "procedural")
  expect_findings(
    agenda_bylaws,
    "item 2: Sales\nannounced: 2027-03-02",
    "{vote}{vote}not put: 2",
    [],
  )
}

test "missing items come last, in the agenda's order, even if they were amended" with scenarios {
  notice_text = """
    meeting: general
    sent: 2027-02-15
    date: 2027-03-01
    item 10: Shorten probation
      majority: special
    item 2: Sales report
    item 3.1: Buy a server
      majority: ordinary
    """
  minutes_text = """
    date: 2027-03-01
    present: Ada, Ben, Cleo, Dev, Esi
    motion: Make it nine months
      amends: 10
      majority: ordinary
      for: 4
      against: 1
      result: carried
    leaves: Gwen
    """
  report = """
    Meeting of 2027-03-01 (general), with 7 voting members on the roll
    Notice: 14 days given, 14 needed

    Motion 1: Make it nine months
      Agenda:         amends item 10, Shorten probation
      In person:      Ada, Ben, Cleo, Dev, Esi
      Absent:         Farid, Gwen
      Quorum:         5 counted, 4 needed
      Votes:          4 for, 1 against, 0 abstaining, of 5 who could vote
      Majority:       3 of 5 needed (more than 1/2 of votes for and against)
      Result:         recorded as carried, confirmed

    3 problems:
    minutes.txt:9: attendance: Gwen leaves, but isn't in the room
    notice.txt:4: missing item: item 10 has no vote, and isn't recorded as not put
    notice.txt:7: missing item: item 3.1 has no vote, and isn't recorded as not put

    """
  expect run_on(Files { bylaws: procedural_bylaws, notice: notice_text, minutes: minutes_text })
    == CommandResult { exit_code: 1, stdout: report }
}

test "an item isn't missing if it's not put, or if its vote had no quorum" with scenarios {
  items = "item 1: Tea\nmajority: ordinary\nitem 2: Cake\nmajority: special\nannounced: 2027-02-28"
  vote = unanimous("item: 1", "ordinary").replace("for: 5", "for: 3")
  expect_findings(agenda_bylaws, items, "leaves: Ada, Ben\n{vote}not put: 2, 1", [
    "minutes.txt:4: motion 1: no quorum: 3 counted, 4 needed",
  ])
}

test "a missing item is enough to fail the check, even if it needs no notice" with scenarios {
  expect_findings(
    agenda_bylaws,
    "item 1: Elect a chair\nmajority: procedural",
    unanimous("", "procedural"),
    ["notice.txt:4: missing item: item 1 has no vote, and isn't recorded as not put"],
  )
}
