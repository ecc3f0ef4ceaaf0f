#!/bin/sh
# Runs the built program, $PROGRAM, on a meeting of 20,000 members. Each of 10,000 holders has one
# proxy, and passes all that they've gathered to the next. Only the last would go over the limit.
set -eu

cat > bylaws.txt <<END
general notice: 14 days
quorum: more than 1/2 of members
proxies count toward quorum: yes
standing aside counts toward quorum: no
proxies per holder: 9999
proxies may be passed on: yes
ordinary majority: more than 1/2 of members present
END

printf 'meeting: general\nsent: 2027-02-01\ndate: 2027-03-01\n' > notice.txt

awk 'BEGIN {
  print "name,voting,first day,last day"
  for (i = 0; i < 20000; i++) print "m" i ",yes,2020-01-01,"
}' > roll.csv

# Just the last two holders come, so there's a quorum only if no proxy was lost on the way.
awk 'BEGIN {
  print "date: 2027-03-01\npresent: m9998, m9999"
  for (i = 0; i < 10000; i++) print "proxy: m" (i + 10000) ", held by m" i
  for (i = 0; i < 9999; i++) print "proxies passed: m" i ", to m" (i + 1)
  print "motion: Tea\nmajority: ordinary\nfor: 10001\nagainst: 0\nresult: carried"
}' > minutes.txt

code=0
"$PROGRAM" --bylaws bylaws.txt --roll roll.csv --notice notice.txt minutes.txt > report.txt || code=$?
[ "$code" = 1 ] || { echo "expected exit code 1, but got $code"; exit 1; }

tail -n 2 report.txt > found.txt
diff - found.txt <<END
1 problem:
minutes.txt:20001: excess proxy: m9999 may hold 9999, so none are passed on from m9998
END
