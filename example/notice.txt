meeting: general
sent: 2027-02-17
date: 2027-03-01
