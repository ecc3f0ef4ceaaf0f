// These tests run the real main on minutes in which proxies are passed on.
import server/scenarios { CommandResult }
import ./command { Files, early_notice, refused, run_on, sample_bylaws }

const silent_bylaws: Text = sample_bylaws.replace("per holder: 1", "per holder: 3")
const passing_bylaws = "{silent_bylaws}proxies may be passed on: yes"

fn passing_meeting(minutes: Str, bylaws: Str = passing_bylaws) -> Files {
  Files { bylaws, notice: early_notice, minutes }
}

test "a holder passes their proxies on, and leaves" with scenarios {
  minutes = """
    date: 2027-03-01
    present: Ada, Ben, Cleo
    proxy: Dev, held by Ada
    proxy: Esi, held by Ada
    motion: Approve the accounts
      majority: ordinary
      for: 4
      against: 1
      result: carried
    proxies passed: Ada, to Cleo
    leaves: Ada
    motion: Buy a build server
      majority: ordinary
      for: Cleo, Dev, Esi
      against: Ben
      result: carried
    """
  report = """
    Meeting of 2027-03-01 (general), with 7 voting members on the roll
    Notice: 28 days given, 14 needed

    Motion 1: Approve the accounts
      In person:      Ada, Ben, Cleo
      By proxy:       Dev (held by Ada), Esi (held by Ada)
      Absent:         Farid, Gwen
      Quorum:         5 counted, 4 needed
      Votes:          4 for, 1 against, 0 abstaining, of 5 who could vote
      Majority:       3 of 5 needed (more than 1/2 of votes for and against)
      Result:         recorded as carried, confirmed

    Motion 2: Buy a build server
      In person:      Ben, Cleo
      By proxy:       Dev (held by Cleo), Esi (held by Cleo)
      Absent:         Ada, Farid, Gwen
      Quorum:         4 counted, 4 needed
      Votes:          3 for, 1 against, 0 abstaining, of 4 who could vote
      Majority:       3 of 4 needed (more than 1/2 of votes for and against)
      Result:         recorded as carried, confirmed

    No problems found.

    """
  expect run_on(passing_meeting(minutes)) == CommandResult { stdout: report }
}

test "passed proxies don't go back, may be passed again, and end as any other does" with scenarios {
  minutes = """
    date: 2027-03-01
    present: Ada, Ben, Cleo, Farid
    proxy: Dev, held by Ada
    proxy: Esi, held by Ada
    leaves: Ada
    Proxies  Passed: ada ,  TO  CLEO
    arrives: Ada
    motion: Approve the accounts
      majority: ordinary
      for: 5
      against: 1
      result: carried
    arrives: Dev
    leaves: Dev
    proxies passed: Cleo, to Ben
    motion: Rent the office from Cleo's brother
      majority: ordinary
      aside: Cleo
      for: 3
      against: 1
      result: carried
    proxy withdrawn: Esi
    motion: Buy a build server
      majority: ordinary
      for: 3
      against: 1
      result: carried
    """
  report = """
    Meeting of 2027-03-01 (general), with 7 voting members on the roll
    Notice: 28 days given, 14 needed

    Motion 1: Approve the accounts
      In person:      Ada, Ben, Cleo, Farid
      By proxy:       Dev (held by Cleo), Esi (held by Cleo)
      Absent:         Gwen
      Quorum:         6 counted, 4 needed
      Votes:          5 for, 1 against, 0 abstaining, of 6 who could vote
      Majority:       4 of 6 needed (more than 1/2 of votes for and against)
      Result:         recorded as carried, confirmed

    Motion 2: Rent the office from Cleo's brother
      In person:      Ada, Ben, Farid
      By proxy:       Esi (held by Ben)
      Standing aside: Cleo
      Absent:         Dev, Gwen
      Quorum:         4 counted, 4 needed
      Votes:          3 for, 1 against, 0 abstaining, of 4 who could vote
      Majority:       3 of 4 needed (more than 1/2 of votes for and against)
      Result:         recorded as carried, confirmed

    Motion 3: Buy a build server
      In person:      Ada, Ben, Cleo, Farid
      Absent:         Dev, Esi, Gwen
      Quorum:         4 counted, 4 needed
      Votes:          3 for, 1 against, 0 abstaining, of 4 who could vote
      Majority:       3 of 4 needed (more than 1/2 of votes for and against)
      Result:         recorded as carried, confirmed

    No problems found.

    """
  expect run_on(passing_meeting(minutes)) == CommandResult { stdout: report }
}

test "the new holder may be away, and their own proxy stays where it is" with scenarios {
  minutes = """
    date: 2027-03-01
    present: Ada, Ben, Farid
    proxy: Cleo, held by Ada
    proxy: Dev, held by Ada
    proxies passed: Ada, to Cleo
    motion: Approve the accounts
      majority: ordinary
      for: 3
      against: 1
      result: carried
    arrives: Cleo
    motion: Buy a build server
      majority: ordinary
      for: 4
      against: 1
      result: carried
    """
  report = """
    Meeting of 2027-03-01 (general), with 7 voting members on the roll
    Notice: 28 days given, 14 needed

    Motion 1: Approve the accounts
      In person:      Ada, Ben, Farid
      By proxy:       Cleo (held by Ada)
      Absent:         Dev (holder Cleo is away), Esi, Gwen
      Quorum:         4 counted, 4 needed
      Votes:          3 for, 1 against, 0 abstaining, of 4 who could vote
      Majority:       3 of 4 needed (more than 1/2 of votes for and against)
      Result:         recorded as carried, confirmed

    Motion 2: Buy a build server
      In person:      Ada, Ben, Cleo, Farid
      By proxy:       Dev (held by Cleo)
      Absent:         Esi, Gwen
      Quorum:         5 counted, 4 needed
      Votes:          4 for, 1 against, 0 abstaining, of 5 who could vote
      Majority:       3 of 5 needed (more than 1/2 of votes for and against)
      Result:         recorded as carried, confirmed

    No problems found.

    """
  expect run_on(passing_meeting(minutes)) == CommandResult { stdout: report }
}

test "proxies stay with their holder if the bylaws don't mention passing" with scenarios {
  minutes = """
    date: 2027-03-01
    present: Ada, Ben, Cleo, Farid
    proxy: Dev, held by Ada
    proxies passed: Ada, to Cleo
    motion: Approve the accounts
      majority: ordinary
      for: 4
      against: 1
      result: carried
    leaves: Ada
    motion: Buy a build server
      majority: ordinary
      for: 3
      against: 1
      result: carried
    """
  report = """
    Meeting of 2027-03-01 (general), with 7 voting members on the roll
    Notice: 28 days given, 14 needed

    Motion 1: Approve the accounts
      In person:      Ada, Ben, Cleo, Farid
      By proxy:       Dev (held by Ada)
      Absent:         Esi, Gwen
      Quorum:         5 counted, 4 needed
      Votes:          4 for, 1 against, 0 abstaining, of 5 who could vote
      Majority:       3 of 5 needed (more than 1/2 of votes for and against)
      Result:         recorded as carried, confirmed

    Motion 2: Buy a build server
      In person:      Ben, Cleo, Farid
      Absent:         Ada, Dev (holder Ada is away), Esi, Gwen
      Quorum:         3 counted, 4 needed
      Votes:          3 for, 1 against, 0 abstaining, of 3 who could vote
      Result:         recorded as carried, NOT confirmed

    3 problems:
    minutes.txt:4: invalid proxy: the bylaws don't let proxies be passed on
    minutes.txt:11: motion 2: no quorum: 3 counted, 4 needed
    minutes.txt:11: motion 2: impossible tally: 4 recorded, but 3 could vote

    """
  expect run_on(passing_meeting(minutes, silent_bylaws))
    == CommandResult { exit_code: 1, stdout: report }
}

test "passing to someone with no vote leaves no doubt, but passing none does" with scenarios {
  minutes = """
    date: 2027-03-01
    present: Ada, Ben, Cleo, Ines
    proxy: Dev, held by Ada
    proxies passed: Ada, to Ines
    motion: Approve the accounts
      majority: ordinary
      for: 3
      against: 1
      result: carried
    proxies passed: Ben, to Ines
    motion: Buy a build server
      majority: ordinary
      for: 3
      against: 1
      result: carried
    """
  report = """
    Meeting of 2027-03-01 (general), with 7 voting members on the roll
    Notice: 28 days given, 14 needed

    Motion 1: Approve the accounts
      In person:      Ada, Ben, Cleo
      By proxy:       Dev (held by Ada)
      Absent:         Esi, Farid, Gwen
      Quorum:         4 counted, 4 needed
      Votes:          3 for, 1 against, 0 abstaining, of 4 who could vote
      Majority:       3 of 4 needed (more than 1/2 of votes for and against)
      Result:         recorded as carried, confirmed

    Motion 2: Buy a build server
      In person:      Ada, Ben, Cleo
      By proxy:       Dev (held by Ada)
      Absent:         Esi, Farid, Gwen
      Quorum:         4 counted, 4 needed
      Votes:          3 for, 1 against, 0 abstaining, of 4 who could vote
      Majority:       3 of 4 needed (more than 1/2 of votes for and against)
      In doubt:       who could vote, until line 10 is put right
      Result:         recorded as carried, NOT confirmed

    2 problems:
    minutes.txt:4: invalid proxy: Ines has no vote at this meeting
    minutes.txt:10: invalid proxy: Ben holds none to pass on

    """
  expect run_on(passing_meeting(minutes)) == CommandResult { exit_code: 1, stdout: report }
}

test "proxies can't be passed to oneself, or to an unknown name" with scenarios {
  minutes = """
    date: 2027-03-01
    present: Ada, Ben, Cleo
    proxy: Dev, held by Ada
    proxies passed: Ada, to Ada
    proxies passed: Ada, to Clio
    motion: Approve the accounts
      majority: ordinary
      for: 3
      against: 1
      result: carried
    """
  report = """
    Meeting of 2027-03-01 (general), with 7 voting members on the roll
    Notice: 28 days given, 14 needed

    Motion 1: Approve the accounts
      In person:      Ada, Ben, Cleo
      By proxy:       Dev (held by Ada)
      Absent:         Esi, Farid, Gwen
      Quorum:         4 counted, 4 needed
      Votes:          3 for, 1 against, 0 abstaining, of 4 who could vote
      Majority:       3 of 4 needed (more than 1/2 of votes for and against)
      In doubt:       who could vote, until line 4 is put right
      Result:         recorded as carried, NOT confirmed

    3 problems:
    minutes.txt:4: invalid proxy: Ada can't pass proxies to themselves
    minutes.txt:5: unknown name: Clio isn't on the roll
    minutes.txt:5: invalid proxy: Clio has no vote at this meeting

    """
  expect run_on(passing_meeting(minutes)) == CommandResult { exit_code: 1, stdout: report }
}

const opening = "date: 2027-03-01\npresent: Ada, Ben, Cleo"

test "a line about passing that can't be understood is refused" with scenarios {
  expect run_on(passing_meeting("{opening}\nproxy: Dev, held by Ada\nproxies passed: Ada, Cleo"))
    == refused(`minutes.txt:4: "proxies passed" needs "NAME, to NAME", not "Ada, Cleo"`)
}

test "a bylaw on passing that's neither yes nor no is refused" with scenarios {
  expect run_on(passing_meeting(opening, "{silent_bylaws}proxies may be passed on: sometimes"))
    == refused(`bylaws.txt:12: "proxies may be passed on" needs yes or no, not "sometimes"`)
}

test "passing that would go over the limit changes nothing, and leaves no doubt" with scenarios {
  minutes = """
    {opening}
    proxy: Dev, held by Ada
    proxy: Esi, held by Ada
    proxy: Farid, held by Cleo
    proxy: Gwen, held by Cleo
    proxies passed: Ada, to Cleo
    leaves: Ada
    motion: Buy a build server
      majority: ordinary
      for: 3
      against: 1
      result: carried
    """
  report = """
    Meeting of 2027-03-01 (general), with 7 voting members on the roll
    Notice: 28 days given, 14 needed

    Motion 1: Buy a build server
      In person:      Ben, Cleo
      By proxy:       Farid (held by Cleo), Gwen (held by Cleo)
      Absent:         Ada, Dev (holder Ada is away), Esi (holder Ada is away)
      Quorum:         4 counted, 4 needed
      Votes:          3 for, 1 against, 0 abstaining, of 4 who could vote
      Majority:       3 of 4 needed (more than 1/2 of votes for and against)
      Result:         recorded as carried, confirmed

    1 problem:
    minutes.txt:7: excess proxy: Cleo may hold 3, so none are passed on from Ada

    """
  expect run_on(passing_meeting(minutes)) == CommandResult { exit_code: 1, stdout: report }
}

test "a pass that was refused may be made to someone else, and fills their limit" with scenarios {
  minutes = """
    date: 2027-03-01
    present: Ada, Ben, Cleo
    proxy: Dev, held by Ada
    proxy: Esi, held by Ada
    proxy: Farid, held by Cleo
    proxies passed: Ada, to Cleo
    motion: Approve the accounts
      majority: ordinary
      for: 4
      against: 2
      result: carried
    proxies passed: Ada, to Ben
    proxy: Dev, held by Cleo
    proxy: Gwen, held by Ben
    leaves: Ada
    motion: Buy a server
      majority: ordinary
      for: 3
      against: 2
      result: carried
    """
  report = """
    Meeting of 2027-03-01 (general), with 7 voting members on the roll
    Notice: 28 days given, 14 needed

    Motion 1: Approve the accounts
      In person:      Ada, Ben, Cleo
      By proxy:       Dev (held by Ada), Esi (held by Ada), Farid (held by Cleo)
      Absent:         Gwen
      Quorum:         6 counted, 4 needed
      Votes:          4 for, 2 against, 0 abstaining, of 6 who could vote
      Majority:       4 of 6 needed (more than 1/2 of votes for and against)
      Result:         recorded as carried, confirmed

    Motion 2: Buy a server
      In person:      Ben, Cleo
      By proxy:       Dev (held by Ben), Esi (held by Ben), Farid (held by Cleo)
      Absent:         Ada, Gwen
      Quorum:         5 counted, 4 needed
      Votes:          3 for, 2 against, 0 abstaining, of 5 who could vote
      Majority:       3 of 5 needed (more than 1/2 of votes for and against)
      Result:         recorded as carried, confirmed

    3 problems:
    minutes.txt:6: excess proxy: Cleo may hold 2, so none are passed on from Ada
    minutes.txt:13: invalid proxy: Dev already gave one to Ada, which stands
    minutes.txt:14: excess proxy: Ben may hold 2, so Gwen's isn't counted

    """
  expect run_on(passing_meeting(minutes, passing_bylaws.replace("per holder: 3", "per holder: 2")))
    == CommandResult { exit_code: 1, stdout: report }
}
