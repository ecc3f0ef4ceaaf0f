#!/bin/sh
# Runs the built program, $PROGRAM, on a meeting of 20,000 members. Each of 10,000 holders has one
# proxy, and passes all that they've gathered to the next. Only the last would go over the limit.
. "$(dirname "$0")/common.sh"

write_bylaws 'quorum: more than 1/2 of members' 'proxies per holder: 9999' \
  'proxies may be passed on: yes'
write_roll 20000
write_notice

# Just the last two holders come, so there's a quorum only if no proxy was lost on the way.
awk 'BEGIN {
  print "date: 2027-03-01\npresent: m9998, m9999"
  for (i = 0; i < 10000; i++) print "proxy: m" (i + 10000) ", held by m" i
  for (i = 0; i < 9999; i++) print "proxies passed: m" i ", to m" (i + 1)
  print "motion: Tea\nmajority: ordinary\nfor: 10001\nagainst: 0\nresult: carried"
}' > minutes.txt

expect_problems '1 problem:' \
  'minutes.txt:20001: excess proxy: m9999 may hold 9999, so none are passed on from m9998'
