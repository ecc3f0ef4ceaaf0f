#!/bin/sh
# Runs the built program, $PROGRAM, on a meeting far larger than any real one: 20,000 members, half
# of them by proxy, and 100 motions with someone leaving before each.
. "$(dirname "$0")/common.sh"

write_bylaws 'quorum: at least 19801/20000 of members' 'proxies per holder: 1'
write_roll 20000
write_notice

# Each departure takes a proxy with it, so only the last motion lacks a quorum.
awk 'BEGIN {
  print "date: 2027-03-01"
  for (i = 0; i < 10000; i++) print "present: m" i "\nproxy: m" (i + 10000) ", held by m" i
  for (i = 0; i < 100; i++) {
    printf "leaves: m%d\nmotion: Item %d\nmajority: ordinary\nfor: ", i, i
    for (voter = 100; voter < 10100 - i; voter++) printf "m%d, ", (voter < 10000 ? voter : voter + 100)
    print "\nagainst: 5000\nresult: carried"
  }
}' > minutes.txt

expect_problems '1 problem:' 'minutes.txt:20597: motion 100: no quorum: 19800 counted, 19801 needed'

# A report that was lost mustn't look like a finished check.
if [ -w /dev/full ]; then expect_exit 3 /dev/full; fi
