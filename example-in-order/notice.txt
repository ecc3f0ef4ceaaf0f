meeting: general
sent: 2027-02-12
date: 2027-03-01

item 1: Approve the 2026 accounts
  majority: ordinary

# An item with no majority is only for discussion.
item 2: Sales report

# A special motion needs longer notice, so this one went out ahead of the rest.
item 3: Shorten probation to six months
  majority: special
  announced: 2027-02-05

item 4: Buy a new build server
  majority: ordinary
