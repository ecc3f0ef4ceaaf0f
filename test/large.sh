#!/bin/sh
# Runs the built program, $PROGRAM, on a meeting far larger than any real one: 20,000 members, half
# of them by proxy, and 100 motions with someone leaving before each.
set -eu

cat > bylaws.txt <<END
general notice: 14 days
quorum: at least 19801/20000 of members
proxies count toward quorum: yes
standing aside counts toward quorum: no
proxies per holder: 1
ordinary majority: more than 1/2 of members present
END

printf 'meeting: general\nsent: 2027-02-01\ndate: 2027-03-01\n' > notice.txt

awk 'BEGIN {
  print "name,voting,first day,last day"
  for (i = 0; i < 20000; i++) print "m" i ",yes,2020-01-01,"
}' > roll.csv

# Each departure takes a proxy with it, so only the last motion lacks a quorum.
awk 'BEGIN {
  print "date: 2027-03-01"
  for (i = 0; i < 10000; i++) print "present: m" i "\nproxy: m" (i + 10000) ", held by m" i
  for (i = 0; i < 100; i++) {
    printf "leaves: m%d\nmotion: Item %d\nmajority: ordinary\nfor: ", i, i
    for (voter = 100; voter < 10100 - i; voter++) printf "m%d, ", (voter < 10000 ? voter : voter + 100)
    print "\nagainst: 5000\nresult: carried"
  }
}' > minutes.txt

# Runs the program with its report going to $2, and checks that it exits with $1.
expect_exit() {
  code=0
  "$PROGRAM" --bylaws bylaws.txt --roll roll.csv --notice notice.txt minutes.txt > "$2" || code=$?
  [ "$code" = "$1" ] || { echo "expected exit code $1, but got $code"; exit 1; }
}

expect_exit 1 report.txt
tail -n 2 report.txt > found.txt
diff - found.txt <<END
1 problem:
minutes.txt:20597: motion 100: no quorum: 19800 counted, 19801 needed
END

# A report that was lost mustn't look like a finished check.
if [ -w /dev/full ]; then expect_exit 3 /dev/full; fi
