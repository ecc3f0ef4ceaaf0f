Meeting of 2027-03-01 (general), with 7 voting members on the roll
Notice: 17 days given, 14 needed

Motion 1: Approve the 2026 accounts
  Agenda:         item 1, Approve the 2026 accounts
  In person:      Ada, Ben, Cleo, Farid
  By proxy:       Dev (held by Ada), Esi (held by Ben)
  Absent:         Gwen
  Quorum:         6 counted, 4 needed
  Votes:          6 for, 0 against, 0 abstaining, of 6 who could vote
  Majority:       4 of 6 needed (more than 1/2 of votes for and against)
  Result:         recorded as carried, confirmed

Motion 2: Make it nine months
  Agenda:         amends item 3, Shorten probation to six months
  In person:      Ben, Cleo, Farid, Gwen
  By proxy:       Dev (held by Cleo), Esi (held by Ben)
  Absent:         Ada
  Quorum:         6 counted, 4 needed
  Votes:          2 for, 4 against, 0 abstaining, of 6 who could vote
  Majority:       4 of 6 needed (more than 1/2 of votes for and against)
  Result:         recorded as failed, confirmed

Motion 3: Shorten probation to six months
  Agenda:         item 3, Shorten probation to six months
  In person:      Ben, Cleo, Farid, Gwen
  By proxy:       Dev (held by Cleo), Esi (held by Ben)
  Absent:         Ada
  Quorum:         6 counted, 4 needed
  Votes:          4 for, 1 against, 1 abstaining, of 6 who could vote
  Majority:       4 of 6 needed (at least 2/3 of votes and abstentions)
  Result:         recorded as carried, confirmed

Motion 4: Leave the build server until April
  In person:      Ben, Cleo, Gwen
  By proxy:       Dev (held by Cleo), Esi (held by Ben)
  Standing aside: Farid
  Absent:         Ada
  Quorum:         5 counted, 4 needed
  Votes:          5 for, 0 against, 0 abstaining, of 5 who could vote
  Majority:       3 of 5 needed (more than 1/2 of votes for and against)
  Result:         recorded as carried, confirmed

No problems found.
