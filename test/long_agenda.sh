#!/bin/sh
# Runs the built program, $PROGRAM, on an agenda far longer than any real one: 50,000 items, each of
# them deferred, amended and then voted on, apart from the first.
set -eu

cat > bylaws.txt <<END
general notice: 14 days
quorum: at least 1 member
proxies count toward quorum: yes
standing aside counts toward quorum: no
proxies per holder: 1
ordinary majority: more than 1/2 of members present
notice for ordinary motions: 21 clear days
END

printf 'name,voting,first day,last day\nAda,yes,2020-01-01,\n' > roll.csv

awk 'BEGIN {
  print "meeting: general\nsent: 2027-02-01\ndate: 2027-03-01"
  for (i = 0; i < 50000; i++) print "item " i ": Topic " i "\nmajority: ordinary"
}' > notice.txt

awk 'BEGIN {
  vote = "\nmajority: ordinary\nfor: 1\nagainst: 0\nresult: carried"
  printf "date: 2027-03-01\npresent: Ada\nnot put: 1"
  for (i = 2; i < 50000; i++) printf ", %d", i
  print ""
  for (i = 1; i < 50000; i++) print "motion: Amend\namends: " i vote "\nmotion: Adopt\nitem: " i vote
  print "not put: 49999"
}' > minutes.txt

code=0
"$PROGRAM" --bylaws bylaws.txt --roll roll.csv --notice notice.txt minutes.txt > report.txt || code=$?
[ "$code" = 1 ] || { echo "expected exit code 1, but got $code"; exit 1; }

tail -n 3 report.txt > found.txt
diff - found.txt <<END
2 problems:
minutes.txt:599992: already decided: item 49999, by motion 99998
notice.txt:4: missing item: item 0 has no vote, and isn't recorded as not put
END
