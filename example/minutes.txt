date: 2027-03-01

present: Ada, Ben, Cleo, Ines
proxy: Dev, held by Ada
proxy: Esi, held by Ada
proxy: Farid, held by Ben

motion: Approve the 2026 accounts
  majority: ordinary
  for: 4
  against: 1
  result: carried

# 18:40. Dev's train got in.
arrives: Dev, Gwen

motion: Rent the office from Cleo's brother
  majority: ordinary
  aside: Cleo
  for: 4
  against: 2
  result: carried

motion: Shorten probation to six months
  majority: special
  for: 3
  against: 1
  abstain: 2
  result: carried

leaves: Ben, Gwen

motion: Buy a new build server
  majority: ordinary
  for: 3
  against: 0
  result: carried
