#!/bin/sh
# Runs the built program, $PROGRAM, on an agenda far longer than any real one: 50,000 items, each of
# them deferred, amended and then voted on, apart from the first.
. "$(dirname "$0")/common.sh"

write_bylaws 'quorum: at least 1 member' 'proxies per holder: 1' \
  'notice for ordinary motions: 21 clear days'
write_roll 1
write_notice

awk 'BEGIN {
  for (i = 0; i < 50000; i++) print "item " i ": Topic " i "\nmajority: ordinary"
}' >> notice.txt

awk 'BEGIN {
  vote = "\nmajority: ordinary\nfor: 1\nagainst: 0\nresult: carried"
  printf "date: 2027-03-01\npresent: m0\nnot put: 1"
  for (i = 2; i < 50000; i++) printf ", %d", i
  print ""
  for (i = 1; i < 50000; i++) print "motion: Amend\namends: " i vote "\nmotion: Adopt\nitem: " i vote
  print "not put: 49999"
}' > minutes.txt

expect_problems '2 problems:' \
  'minutes.txt:599992: already decided: item 49999, by motion 99998' \
  "notice.txt:4: missing item: item 0 has no vote, and isn't recorded as not put"
