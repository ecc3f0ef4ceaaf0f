date: 2027-03-01

present: Ada, Ben, Cleo, Farid, Ines
proxy: Dev, held by Ada
proxy: Esi, held by Ben

motion: Approve the 2026 accounts
  item: 1
  majority: ordinary
  for: 6
  against: none
  result: carried

# 19:00. Ada had a train to catch, and left Dev's proxy with Cleo.
proxies passed: Ada, to Cleo
leaves: Ada
arrives: Gwen

motion: Make it nine months
  amends: 3
  majority: ordinary
  for: Ben, Esi
  against: Cleo, Dev, Farid, Gwen
  result: failed

motion: Shorten probation to six months
  item: 3
  majority: special
  for: 4
  against: 1
  abstain: 1
  result: carried

# These bylaws let a procedural motion be put without notice.
motion: Leave the build server until April
  majority: procedural
  aside: Farid
  for: 5
  against: 0
  result: carried

not put: 4
