# What the scripts in this folder share. Each one reads this in, and starts in an empty folder.
set -eu

# Writes the bylaws that every script needs, and then each argument as a line.
write_bylaws() {
  printf '%s\n' \
    'general notice: 14 days' \
    'proxies count toward quorum: yes' \
    'standing aside counts toward quorum: no' \
    'ordinary majority: more than 1/2 of members present' \
    "$@" > bylaws.txt
}

# Writes a roll of $1 voting members, who are named m0, m1 and so on.
write_roll() {
  awk -v members="$1" 'BEGIN {
    print "name,voting,first day,last day"
    for (i = 0; i < members; i++) print "m" i ",yes,2020-01-01,"
  }' > roll.csv
}

write_notice() {
  printf 'meeting: general\nsent: 2027-02-01\ndate: 2027-03-01\n' > notice.txt
}

# Runs the built program, $PROGRAM, with its report going to $2, and checks that it exits with $1.
expect_exit() {
  code=0
  "$PROGRAM" --bylaws bylaws.txt --roll roll.csv --notice notice.txt minutes.txt > "$2" || code=$?
  [ "$code" = "$1" ] || { echo "expected exit code $1, but got $code"; exit 1; }
}

# Checks that the program finds problems, and that its report ends with the arguments, one to a line.
expect_problems() {
  expect_exit 1 report.txt
  tail -n "$#" report.txt > found.txt
  printf '%s\n' "$@" | diff - found.txt
}
