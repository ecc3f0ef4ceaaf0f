Meeting of 2027-03-01 (general), with 7 voting members on the roll
Notice: 12 days given, 14 needed

Motion 1: Approve the 2026 accounts
  In person:      Ada, Ben, Cleo
  By proxy:       Dev (held by Ada), Farid (held by Ben)
  Absent:         Esi, Gwen
  Quorum:         5 counted, 4 needed
  Votes:          4 for, 1 against, 0 abstaining, of 5 who could vote
  Majority:       3 of 5 needed (more than 1/2 of votes for and against)
  Result:         recorded as carried, confirmed

Motion 2: Rent the office from Cleo's brother
  In person:      Ada, Ben, Dev, Gwen
  By proxy:       Farid (held by Ben)
  Standing aside: Cleo
  Absent:         Esi
  Quorum:         5 counted, 4 needed
  Votes:          4 for, 2 against, 0 abstaining, of 5 who could vote
  Result:         recorded as carried, NOT confirmed

Motion 3: Shorten probation to six months
  In person:      Ada, Ben, Cleo, Dev, Gwen
  By proxy:       Farid (held by Ben)
  Absent:         Esi
  Quorum:         6 counted, 4 needed
  Votes:          3 for, 1 against, 2 abstaining, of 6 who could vote
  Majority:       4 of 6 needed (at least 2/3 of votes and abstentions)
  Result:         recorded as carried, NOT confirmed

Motion 4: Buy a new build server
  In person:      Ada, Cleo, Dev
  Absent:         Ben, Esi, Farid (holder Ben is away), Gwen
  Quorum:         3 counted, 4 needed
  Votes:          3 for, 0 against, 0 abstaining, of 3 who could vote
  Majority:       2 of 3 needed (more than 1/2 of votes for and against)
  Result:         recorded as carried, NOT confirmed

5 problems:
notice.txt:2: short notice: 12 days given, 14 needed
minutes.txt:5: excess proxy: Ada may hold 1, so Esi's isn't counted
minutes.txt:17: motion 2: impossible tally: 6 recorded, but 5 could vote
minutes.txt:24: motion 3: wrong result: recorded as carried, but it failed with 3 for and 4 needed
minutes.txt:33: motion 4: no quorum: 3 counted, 4 needed
