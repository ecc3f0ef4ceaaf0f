// These tests run the real main on a simulated machine.
import server/scenarios { CommandResult, run_command }
import ./main

const sample_roll = """
  name,voting,first day,last day
  Ada,yes,2020-01-01,
  Ben,yes,2020-01-01,
  Cleo,yes,2020-01-01,
  Dev,yes,2020-01-01,
  Esi,yes,2020-01-01,
  Farid,yes,2020-01-01,
  Gwen,yes,2020-01-01,
  """

const plain_bylaws = """
  general notice: 14 days
  quorum: more than 1/2 of members
  proxies count toward quorum: yes
  standing aside counts toward quorum: no
  proxies per holder: 1
  ordinary majority: more than 1/2 of votes for and against
  special majority: at least 2/3 of votes and abstentions
  procedural majority: more than 1/2 of votes for and against
  """

const agenda_bylaws = """
  {plain_bylaws}
  notice for special motions: 21 clear days
  notice for procedural motions: none
  """

const bare_notice = "meeting: general\nsent: 2027-02-01\ndate: 2027-03-01"
const opening = "date: 2027-03-01\npresent: Ada, Ben, Cleo, Dev, Esi"
const arguments = "--bylaws bylaws.txt --roll roll.csv --notice notice.txt minutes.txt"

fn with_records(bylaws_text: Str, notice_text: Str, minutes_text: Str, scene: fn()) {
  scenarios.run(
    main.main,
    autostart: false,
    files: [
      ("bylaws.txt", bylaws_text),
      ("roll.csv", sample_roll),
      ("notice.txt", notice_text),
      ("minutes.txt", minutes_text),
    ],
    scene,
  )
}

fn expect_outcome(bylaws_text: Str, notice_text: Str, minutes_text: Str, outcome: CommandResult) {
  with_records(bylaws_text, notice_text, minutes_text, () => {
    expect run_command(arguments) == outcome
  })
}

// `items` starts on line 4 of the notice, and `body` on line 3 of the minutes.
fn expect_findings(bylaws_text: Str, items: Str, body: Str, findings: List<Text>) {
  with_records(bylaws_text, "{bare_notice}\n{items}", "{opening}\n{body}", () => {
    outcome = run_command(arguments)
    expect outcome.exit_code == if findings.is_empty() { 0 } else { 1 }
    expect outcome.stdout.lines().filter(line => line.contains(".txt:")).join("\n")
      == findings.join("\n")
  })
}

// Six lines, which record a motion that everyone at the opening voted for.
fn unanimous(subject: Str, majority: Str) -> Text {
  "motion: Tea\n{subject}\nmajority: {majority}\nfor: 5\nagainst: 0\nresult: carried\n"
}

fn refused(message: Str) -> CommandResult {
  CommandResult { exit_code: 2, stderr: "check-minutes: {message}\n" }
}

test "an item that the notice lacks is refused" with scenarios {
  expect_outcome(
    agenda_bylaws,
    "{bare_notice}\nitem 1: Buy a server\n  majority: ordinary",
    "{opening}\n{unanimous("item: 7", "ordinary")}",
    refused(`minutes.txt:4: the notice has no item "7"`),
  )
}

test "notice for a majority that the bylaws lack is refused" with scenarios {
  expect_outcome(
    "{plain_bylaws}\nnotice for specail motions: 21 days",
    bare_notice,
    "{opening}\n{unanimous("", "special")}",
    refused(`bylaws.txt:9: the bylaws have no "specail majority" line`),
  )
}

test "any item has the agenda checked, and otherwise nothing needs announcing" with scenarios {
  body = unanimous("", "procedural")
  expect_findings(plain_bylaws, "", body, [])
  expect_findings(plain_bylaws, "item 2: Sales report", body, [
    "minutes.txt:3: motion 1: not announced: it has no item on the agenda",
  ])
}

test "only a motion that needs no notice may be put on an item for discussion" with scenarios {
  subject = each("item: 2", "amends: 2")
  body = unanimous(subject, "procedural") + unanimous(subject, "ordinary")
  expect_findings("{agenda_bylaws}\nnotice for ordinary motions: 0 days", "item 2: Sales", body, [
    "minutes.txt:9: motion 2: not announced: item 2 is for discussion only",
  ])
}

test "notice for motions has the agenda checked, even if it has no items" with scenarios {
  notice_text = """
    meeting: general
    sent: 2027-02-01
    date: 2027-03-01
    """
  minutes_text = """
    date: 2027-03-01
    present: Ada, Ben, Cleo, Dev, Esi
    motion: Change the name
      majority: special
      for: 5
      against: 0
      result: carried
    motion: Close the meeting
      majority: procedural
      for: 5
      against: 0
      result: carried
    """
  report = """
    Meeting of 2027-03-01 (general), with 7 voting members on the roll
    Notice: 28 days given, 14 needed

    Motion 1: Change the name
      In person:      Ada, Ben, Cleo, Dev, Esi
      Absent:         Farid, Gwen
      Quorum:         5 counted, 4 needed
      Votes:          5 for, 0 against, 0 abstaining, of 5 who could vote
      Majority:       4 of 5 needed (at least 2/3 of votes and abstentions)
      Result:         recorded as carried, NOT confirmed

    Motion 2: Close the meeting
      In person:      Ada, Ben, Cleo, Dev, Esi
      Absent:         Farid, Gwen
      Quorum:         5 counted, 4 needed
      Votes:          5 for, 0 against, 0 abstaining, of 5 who could vote
      Majority:       3 of 5 needed (more than 1/2 of votes for and against)
      Result:         recorded as carried, confirmed

    1 problem:
    minutes.txt:3: motion 1: not announced: it has no item on the agenda

    """
  expect_outcome(agenda_bylaws, notice_text, minutes_text, CommandResult {
    exit_code: 1,
    stdout: report,
  })
}
