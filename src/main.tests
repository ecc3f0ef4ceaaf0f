// These tests run the real main on a simulated machine.
import server/scenarios { CommandResult, run_command, write_file }
import ./command {
  Files, early_notice, meeting, refused, run_on, sample_bylaws, sample_minutes, sample_notice,
  sample_report, sample_roll, with_files,
}

test "the sample meeting" with scenarios {
  expect run_on(Files {}) == CommandResult { exit_code: 1, stdout: sample_report }
}

const in_order_bylaws: Str = embed "../example-in-order/bylaws.txt"
const in_order_roll: Str = embed "../example-in-order/roll.csv"
const in_order_notice: Str = embed "../example-in-order/notice.txt"
const in_order_minutes: Str = embed "../example-in-order/minutes.txt"
const in_order_report: Str = embed "../example-in-order/report.txt"

test "the second example, with an agenda and a passed proxy, has no problems" with scenarios {
  files = Files {
    bylaws: in_order_bylaws,
    roll: in_order_roll,
    notice: in_order_notice,
    minutes: in_order_minutes,
  }

  expect run_on(files) == CommandResult { stdout: in_order_report }
}

test "findings and refusals name the files as the command line does" with scenarios {
  with_files(Files {}, () => {
    write_file("notice", sample_notice)
    write_file("minutes", sample_minutes)
    renamed = "--bylaws bylaws.txt --roll roll.csv --notice notice minutes"
    expect run_command(renamed)
      == CommandResult { exit_code: 1, stdout: sample_report.replace(".txt:", ":") }

    write_file("minutes", "left: Ada")
    expect run_command(renamed) == refused(`minutes:1: "left" isn't a label in this file`)
  })
}

test "minutes that are in order" with scenarios {
  outcome = run_on(meeting("""
    present: Ada, Ben, Cleo, Dev, Esi
    proxy: Farid, held by Ada
    motion: Raise Ada's pay\u{1b}[2J
    majority: ordinary
    aside: Ada
    for: 2
    against: 2
    result: failed
    """))
  expect outcome == CommandResult {
    stdout: """
      Meeting of 2027-03-01 (general), with 7 voting members on the roll
      Notice: 14 days given, 14 needed

      Motion 1: Raise Ada's pay\u{fffd}[2J
        In person:      Ben, Cleo, Dev, Esi
        Standing aside: Ada, Farid (held by Ada)
        Absent:         Gwen
        Quorum:         4 counted, 4 needed
        Votes:          2 for, 2 against, 0 abstaining, of 4 who could vote
        Majority:       3 of 4 needed (more than 1/2 of votes for and against)
        Result:         recorded as failed, confirmed

      No problems found.

      """,
  }
}

test "other bylaws, on a day that's one member's first and another's last" with scenarios {
  files = Files {
    bylaws: """
      special notice: 7 clear days
      quorum: at least 3/4 of members or at least 4 members
      proxies count toward quorum: no
      standing aside counts toward quorum: yes
      proxies per holder: unlimited
      special majority: at least 75% of members present
      dissolution majority: more than 2/3 of all members
      """,
    roll: sample_roll.replace("2026-11-30", "2027-03-01")
      + "Jo,yes,2027-03-01,\nKim,yes,2027-03-02,",
    notice: "meeting: special\nsent: 2027-02-22\ndate: 2027-03-02",
    minutes: """
      date: 2027-03-01
      present: Ada, Ben, Cleo, Hugo, Jo
      proxy: Dev, held by Ada
      motion: Raise the share price
        majority: special
        aside: Cleo
        for: 3
        against: 0
        result: carried
      motion: Dissolve the cooperative
        majority: dissolution
        for: 6
        against: 0
        result: carried
      leaves: Ben, Cleo
      motion: Buy a server
        majority: special
        for: 3
        against: 1
        result: carried
      """,
  }

  report = """
    Meeting of 2027-03-01 (special), with 9 voting members on the roll
    Notice: 6 clear days given, 7 needed

    Motion 1: Raise the share price
      In person:      Ada, Ben, Hugo, Jo
      By proxy:       Dev (held by Ada)
      Standing aside: Cleo
      Absent:         Esi, Farid, Gwen
      Quorum:         5 counted, 4 needed
      Votes:          3 for, 0 against, 0 abstaining, of 5 who could vote
      Majority:       4 of 5 needed (at least 75/100 of members present)
      Result:         recorded as carried, NOT confirmed

    Motion 2: Dissolve the cooperative
      In person:      Ada, Ben, Cleo, Hugo, Jo
      By proxy:       Dev (held by Ada)
      Absent:         Esi, Farid, Gwen
      Quorum:         5 counted, 4 needed
      Votes:          6 for, 0 against, 0 abstaining, of 6 who could vote
      Majority:       7 of 9 needed (more than 2/3 of all members)
      Result:         recorded as carried, NOT confirmed

    Motion 3: Buy a server
      In person:      Ada, Hugo, Jo
      By proxy:       Dev (held by Ada)
      Absent:         Ben, Cleo, Esi, Farid, Gwen
      Quorum:         3 counted, 4 needed
      Votes:          3 for, 1 against, 0 abstaining, of 4 who could vote
      Majority:       3 of 4 needed (at least 75/100 of members present)
      Result:         recorded as carried, NOT confirmed

    5 problems:
    notice.txt:2: short notice: 6 clear days given, 7 needed
    notice.txt:3: wrong date: announced for 2027-03-02, but held on 2027-03-01
    minutes.txt:4: motion 1: wrong result: recorded as carried, but it failed with 3 for and 4 needed
    minutes.txt:10: motion 2: wrong result: recorded as carried, but it failed with 6 for and 7 needed
    minutes.txt:16: motion 3: no quorum: 3 counted, 4 needed

    """
  expect run_on(files) == CommandResult { exit_code: 1, stdout: report }
}

// The notice and the attendance.

test "notice in clear days" with scenarios {
  outcome = run_on(Files {
    notice: "meeting: special\nsent: 2027-02-22\ndate: 2027-03-01",
    minutes: "date: 2027-03-01",
  })

  expect outcome.exit_code == 1
  expect outcome.stdout.lines()[3..]
    == ["1 problem:", "notice.txt:2: short notice: 6 clear days given, 7 needed"]
}

test "a meeting that was held before its notice went out" with scenarios {
  outcome = run_on(Files { minutes: "date: 2027-02-16" })
  expect outcome.exit_code == 1
  expect outcome.stdout.lines()[3..] == [
    "2 problems:",
    "notice.txt:2: short notice: sent after the meeting",
    "notice.txt:3: wrong date: announced for 2027-03-01, but held on 2027-02-16",
  ]
}

test "one mistake in the notice or the attendance is enough to fail the check" with scenarios {
  (sent, announced, body, kind) = each(
    ("02-16", "03-01", "", "short notice"),
    ("02-15", "03-02", "", "wrong date"),
    ("02-15", "03-01", "present: Cloe", "unknown name"),
    ("02-15", "03-01", "leaves: Ada", "attendance"),
    ("02-15", "03-01", "proxy: Hugo, held by Ada", "invalid proxy"),
    ("02-15", "03-01", "proxy: Ben, held by Ada\nproxy: Dev, held by Ada", "excess proxy"),
  )
  notice_text = "meeting: general\nsent: 2027-{sent}\ndate: 2027-{announced}"
  outcome = run_on(Files { ..meeting(body), notice: notice_text })
  expect outcome.exit_code == 1
  expect outcome.stdout.lines()[3..] is ["1 problem:", problem] and problem.contains(": {kind}: ")
}

test "each mistake in the attendance is pointed out" with scenarios {
  outcome = run_on(meeting("""
    present: Ada, Ben, Ada, Cloe
    leaves: Dev
    proxy: Hugo, held by Ada
    proxy: Dev, held by Dev
    proxy: Ben, held by Ada
    proxy: Dev, held by Ada
    proxy: Dev, held by Ben
    proxy withdrawn: Esi
    """))
  expect outcome.exit_code == 1
  expect outcome.stdout.lines()[3..] == [
    "8 problems:",
    "minutes.txt:2: unknown name: Cloe isn't on the roll",
    "minutes.txt:2: attendance: Ada is already in the room",
    "minutes.txt:3: attendance: Dev leaves, but isn't in the room",
    "minutes.txt:4: invalid proxy: Hugo has no vote at this meeting",
    "minutes.txt:5: invalid proxy: Dev can't hold their own",
    "minutes.txt:6: invalid proxy: Ben is in the room (if they left, record that first)",
    "minutes.txt:8: invalid proxy: Dev already gave one to Ada, which stands",
    "minutes.txt:9: invalid proxy: Esi has none to withdraw",
  ]
}

test "unlimited proxies, and several that are withdrawn on one line" with scenarios {
  givers = List.filled_by(100, number => "m{number}")
  unlimited = sample_bylaws.replace("per holder: 1", "per holder: unlimited")
  long_roll = sample_roll + givers.map(name => "{name},yes,2020-01-01,\n").join("")
  body = """
    present: Ada
    {givers.map(name => "proxy: {name}, held by Ada").join("\n")}
    proxy withdrawn: m0, m1, m2
    motion: Tea
    majority: ordinary
    for: 98
    against: 0
    result: carried
    """
  outcome = run_on(Files { ..meeting(body, long_roll), bylaws: unlimited })
  expect outcome.exit_code == 0
  expect outcome.stdout.contains("98 counted, 54 needed")
}

// The votes.

test "each named vote that can't have been cast is pointed out" with scenarios {
  minutes_text = """
    date: 2027-03-01
    present: Ada, Ben, Cleo, Ines
    proxy: Dev, held by Ada
    proxy: Esi, held by Gwen
    motion: Raise Ada's pay
      majority: ordinary
      aside: Ada
      for: Ada, Ben, Dev, Esi
      against: Ines, Farid, ben
      result: carried
    """
  report = """
    Meeting of 2027-03-01 (general), with 7 voting members on the roll
    Notice: 28 days given, 14 needed

    Motion 1: Raise Ada's pay
      In person:      Ben, Cleo
      Standing aside: Ada, Dev (held by Ada)
      Absent:         Esi (holder Gwen is away), Farid, Gwen
      Quorum:         2 counted, 4 needed
      Votes:          4 for, 3 against, 0 abstaining, of 2 who could vote
      Result:         recorded as carried, NOT confirmed

    8 problems:
    minutes.txt:5: motion 1: no quorum: 2 counted, 4 needed
    minutes.txt:5: motion 1: impossible tally: 7 recorded, but 2 could vote
    minutes.txt:5: motion 1: impossible tally: Ada couldn't vote (standing aside)
    minutes.txt:5: motion 1: impossible tally: Dev couldn't vote (they or their proxy's holder stood aside)
    minutes.txt:5: motion 1: impossible tally: Esi couldn't vote (their proxy's holder was away)
    minutes.txt:5: motion 1: impossible tally: Ines couldn't vote (not a voting member)
    minutes.txt:5: motion 1: impossible tally: Farid couldn't vote (absent)
    minutes.txt:5: motion 1: impossible tally: Ben is counted more than once

    """
  expect run_on(Files { notice: early_notice, minutes: minutes_text })
    == CommandResult { exit_code: 1, stdout: report }
}

test "one problem is enough to keep a vote from being confirmed" with scenarios {
  (aside, in_favor, problem) = each(
    ("Dev, Esi", "3", "no quorum: 3 counted, 4 needed"),
    ("", "6", "impossible tally: 6 recorded, but 5 could vote"),
    ("", "Ada, Gwen", "impossible tally: Gwen couldn't vote (absent)"),
    ("Ben", "Ada, Ben", "impossible tally: Ben couldn't vote (standing aside)"),
    ("", "Ada, Ada", "impossible tally: Ada is counted more than once"),
    ("", "0", "wrong result: recorded as carried, but it failed with 0 for and 1 needed"),
  )
  outcome = run_on(meeting("""
    present: Ada, Ben, Cleo, Dev, Esi
    motion: Tea
    majority: ordinary
    aside: {aside}
    for: {in_favor}
    against: 0
    result: carried
    """))
  expect outcome.exit_code == 1
  expect outcome.stdout.lines().last_items(4) == [
    "  Result:         recorded as carried, NOT confirmed",
    "",
    "1 problem:",
    "minutes.txt:3: motion 1: {problem}",
  ]
}

test "a vote isn't confirmed after a line that leaves it unclear who could vote" with scenarios {
  (slip, aside, line) = each(
    ("leaves: Celo", "", 4),
    ("", "Cleo (her brother's office)", 7),
    ("proxy withdrawn: Dve", "", 4),
    ("leaves: Dev", "", 4),               // So Dev came, which ended his proxy.
    ("proxy: Cleo, held by Ben", "", 4),  // So Cleo may have left.
  )
  outcome = run_on(meeting("""
    present: Ada, Ben, Cleo
    proxy: Dev, held by Ada
    {slip}
    motion: Tea
    majority: ordinary
    aside: {aside}
    for: 4
    against: 0
    result: carried
    """))
  expect outcome.exit_code == 1
  expect outcome.stdout.lines()[10..12] == [
    "  In doubt:       who could vote, until line {line} is put right",
    "  Result:         recorded as carried, NOT confirmed",
  ]
}

test "a doubt dates from its first line, and a proxy with no vote leaves none" with scenarios {
  minutes_text = """
    date: 2027-03-01
    present: Ada, Ben, Cleo, Dev
    proxy: Hugo, held by Ada
    motion: Approve the accounts
      majority: ordinary
      for: 3
      against: 1
      result: carried
    arrives: Ben
    leaves: Esi
    proxy: Esi, held by Esi
    proxy: Dev, held by Ada
    proxy withdrawn: Farid
    motion: Buy a server
      majority: ordinary
      for: 3
      against: 1
      result: carried
    """
  report = """
    Meeting of 2027-03-01 (general), with 7 voting members on the roll
    Notice: 28 days given, 14 needed

    Motion 1: Approve the accounts
      In person:      Ada, Ben, Cleo, Dev
      Absent:         Esi, Farid, Gwen
      Quorum:         4 counted, 4 needed
      Votes:          3 for, 1 against, 0 abstaining, of 4 who could vote
      Majority:       3 of 4 needed (more than 1/2 of votes for and against)
      Result:         recorded as carried, confirmed

    Motion 2: Buy a server
      In person:      Ada, Ben, Cleo, Dev
      Absent:         Esi, Farid, Gwen
      Quorum:         4 counted, 4 needed
      Votes:          3 for, 1 against, 0 abstaining, of 4 who could vote
      Majority:       3 of 4 needed (more than 1/2 of votes for and against)
      In doubt:       who could vote, until line 9 is put right
      Result:         recorded as carried, NOT confirmed

    6 problems:
    minutes.txt:3: invalid proxy: Hugo has no vote at this meeting
    minutes.txt:9: attendance: Ben is already in the room
    minutes.txt:10: attendance: Esi leaves, but isn't in the room
    minutes.txt:11: invalid proxy: Esi can't hold their own
    minutes.txt:12: invalid proxy: Dev is in the room (if they left, record that first)
    minutes.txt:13: invalid proxy: Farid has none to withdraw

    """
  expect run_on(Files { notice: early_notice, minutes: minutes_text })
    == CommandResult { exit_code: 1, stdout: report }
}

test "a result that depends on a forgotten abstain line isn't judged" with scenarios {
  outcome = run_on(meeting("""
    present: Ada, Ben, Cleo, Dev, Esi, Farid, Gwen
    motion: Shorten probation
    majority: special
    for: 2
    against: 1
    result: carried
    motion: Change the name
    majority: special
    for: 2
    against: 1
    result: failed
    motion: Buy a server
    majority: special
    for: 2
    against: 1
    abstain: 0
    result: carried
    """))
  expect outcome == CommandResult {
    exit_code: 1,
    stdout: """
      Meeting of 2027-03-01 (general), with 7 voting members on the roll
      Notice: 14 days given, 14 needed

      Motion 1: Shorten probation
        In person:      Ada, Ben, Cleo, Dev, Esi, Farid, Gwen
        Quorum:         7 counted, 4 needed
        Votes:          2 for, 1 against, 0 abstaining, of 7 who could vote
        Result:         recorded as carried, NOT confirmed

      Motion 2: Change the name
        In person:      Ada, Ben, Cleo, Dev, Esi, Farid, Gwen
        Quorum:         7 counted, 4 needed
        Votes:          2 for, 1 against, 0 abstaining, of 7 who could vote
        Result:         recorded as failed, NOT confirmed

      Motion 3: Buy a server
        In person:      Ada, Ben, Cleo, Dev, Esi, Farid, Gwen
        Quorum:         7 counted, 4 needed
        Votes:          2 for, 1 against, 0 abstaining, of 7 who could vote
        Majority:       2 of 3 needed (at least 2/3 of votes and abstentions)
        Result:         recorded as carried, confirmed

      2 problems:
      minutes.txt:3: motion 1: incomplete tally: 3 recorded of 7 who could vote, and the result depends on how many abstained
      minutes.txt:8: motion 2: incomplete tally: 3 recorded of 7 who could vote, and the result depends on how many abstained

      """,
  }
}

test "the abstain line may be left out where it couldn't change the result" with scenarios {
  outcome = run_on(meeting("""
    present: Ada, Ben, Cleo, Dev, Esi, Farid, Gwen
    motion: Shorten probation
    majority: special
    for: 5
    against: 0
    result: carried
    motion: Change the name
    majority: special
    for: 1
    against: 2
    result: failed
    motion: Buy a server
    majority: ordinary
    for: 2
    against: 1
    result: carried
    """))
  expect outcome == CommandResult {
    stdout: """
      Meeting of 2027-03-01 (general), with 7 voting members on the roll
      Notice: 14 days given, 14 needed

      Motion 1: Shorten probation
        In person:      Ada, Ben, Cleo, Dev, Esi, Farid, Gwen
        Quorum:         7 counted, 4 needed
        Votes:          5 for, 0 against, 0 abstaining, of 7 who could vote
        Majority:       4 of 5 needed (at least 2/3 of votes and abstentions)
        Result:         recorded as carried, confirmed

      Motion 2: Change the name
        In person:      Ada, Ben, Cleo, Dev, Esi, Farid, Gwen
        Quorum:         7 counted, 4 needed
        Votes:          1 for, 2 against, 0 abstaining, of 7 who could vote
        Majority:       2 of 3 needed (at least 2/3 of votes and abstentions)
        Result:         recorded as failed, confirmed

      Motion 3: Buy a server
        In person:      Ada, Ben, Cleo, Dev, Esi, Farid, Gwen
        Quorum:         7 counted, 4 needed
        Votes:          2 for, 1 against, 0 abstaining, of 7 who could vote
        Majority:       2 of 3 needed (more than 1/2 of votes for and against)
        Result:         recorded as carried, confirmed

      No problems found.

      """,
  }
}

test "only those who could vote, in person or by proxy, might have abstained" with scenarios {
  outcome = run_on(meeting("""
    present: Ada, Ben, Cleo, Dev, Esi, Farid
    proxy: Gwen, held by Ada
    motion: Shorten probation
    majority: special
    for: 4
    against: 2
    result: carried
    motion: Rent the office
    majority: special
    aside: Cleo
    for: 4
    against: 1
    result: carried
    leaves: Ada, Ben, Cleo
    motion: Buy a server
    majority: special
    for: 1
    against: 0
    result: carried
    motion: Change the name
    majority: special
    for: Ben
    against: 0
    result: carried
    """))
  expect outcome == CommandResult {
    exit_code: 1,
    stdout: """
      Meeting of 2027-03-01 (general), with 7 voting members on the roll
      Notice: 14 days given, 14 needed

      Motion 1: Shorten probation
        In person:      Ada, Ben, Cleo, Dev, Esi, Farid
        By proxy:       Gwen (held by Ada)
        Quorum:         7 counted, 4 needed
        Votes:          4 for, 2 against, 0 abstaining, of 7 who could vote
        Result:         recorded as carried, NOT confirmed

      Motion 2: Rent the office
        In person:      Ada, Ben, Dev, Esi, Farid
        By proxy:       Gwen (held by Ada)
        Standing aside: Cleo
        Quorum:         6 counted, 4 needed
        Votes:          4 for, 1 against, 0 abstaining, of 6 who could vote
        Majority:       4 of 5 needed (at least 2/3 of votes and abstentions)
        Result:         recorded as carried, confirmed

      Motion 3: Buy a server
        In person:      Dev, Esi, Farid
        Absent:         Ada, Ben, Cleo, Gwen (holder Ada is away)
        Quorum:         3 counted, 4 needed
        Votes:          1 for, 0 against, 0 abstaining, of 3 who could vote
        Result:         recorded as carried, NOT confirmed

      Motion 4: Change the name
        In person:      Dev, Esi, Farid
        Absent:         Ada, Ben, Cleo, Gwen (holder Ada is away)
        Quorum:         3 counted, 4 needed
        Votes:          1 for, 0 against, 0 abstaining, of 3 who could vote
        Result:         recorded as carried, NOT confirmed

      5 problems:
      minutes.txt:4: motion 1: incomplete tally: 6 recorded of 7 who could vote, and the result depends on how many abstained
      minutes.txt:16: motion 3: no quorum: 3 counted, 4 needed
      minutes.txt:16: motion 3: incomplete tally: 1 recorded of 3 who could vote, and the result depends on how many abstained
      minutes.txt:21: motion 4: no quorum: 3 counted, 4 needed
      minutes.txt:21: motion 4: impossible tally: Ben couldn't vote (absent)

      """,
  }
}

test "none may be written for a count, or for who stood aside" with scenarios {
  outcome = run_on(meeting("""
    present: Ada, Ben, Cleo, Dev, Esi, Farid, Gwen
    motion: Approve the accounts
    majority: ordinary
    aside: none
    for: 7
    against: none
    result: carried
    motion: Change the name
    majority: ordinary
    for: None
    against: 7
    result: failed
    motion: Shorten probation
    majority: special
    for: 2
    against: 1
    abstain: NONE
    result: carried
    """))
  expect outcome == CommandResult {
    stdout: """
      Meeting of 2027-03-01 (general), with 7 voting members on the roll
      Notice: 14 days given, 14 needed

      Motion 1: Approve the accounts
        In person:      Ada, Ben, Cleo, Dev, Esi, Farid, Gwen
        Quorum:         7 counted, 4 needed
        Votes:          7 for, 0 against, 0 abstaining, of 7 who could vote
        Majority:       4 of 7 needed (more than 1/2 of votes for and against)
        Result:         recorded as carried, confirmed

      Motion 2: Change the name
        In person:      Ada, Ben, Cleo, Dev, Esi, Farid, Gwen
        Quorum:         7 counted, 4 needed
        Votes:          0 for, 7 against, 0 abstaining, of 7 who could vote
        Majority:       4 of 7 needed (more than 1/2 of votes for and against)
        Result:         recorded as failed, confirmed

      Motion 3: Shorten probation
        In person:      Ada, Ben, Cleo, Dev, Esi, Farid, Gwen
        Quorum:         7 counted, 4 needed
        Votes:          2 for, 1 against, 0 abstaining, of 7 who could vote
        Majority:       2 of 3 needed (at least 2/3 of votes and abstentions)
        Result:         recorded as carried, confirmed

      No problems found.

      """,
  }
}
