# Cooperative Minutes Checker

Checks a cooperative's meeting records against its own bylaws, before the minutes are signed. It
follows arrivals, departures and proxies, shows who could vote on each motion, and points to short
notice, excess proxies, missing quorums, impossible tallies and results that don't follow from the
votes.

    stet build -o tmp/check-minutes
    cd example
    ../tmp/check-minutes --bylaws bylaws.txt --roll roll.csv --notice notice.txt minutes.txt

The example has mistakes on purpose, so [its report](example/report.txt) ends with:

    5 problems:
    notice.txt:2: short notice: 12 days given, 14 needed
    minutes.txt:5: excess proxy: Ada may hold 1, so Esi's isn't counted
    minutes.txt:17: motion 2: impossible tally: 6 recorded, but 5 could vote
    minutes.txt:24: motion 3: wrong result: recorded as carried, but it failed with 3 for and 4 needed
    minutes.txt:33: motion 4: no quorum: 3 counted, 4 needed

It exits with 0 if the records are in order, 1 if they have problems, 2 if a file or the command
line can't be understood, and 3 if the report couldn't be written.

## The four files
[example/](example) has one of each to copy. The roll is CSV, and the others have a `label: value`
on each line. A line that starts with `#` is a comment. Case and extra spaces don't matter.

**The roll** has the columns `name`, `voting` (yes or no), `first day` and `last day` (blank for a
current member), and may have others. A voting member has a vote from their first day through their
last. Names must all differ, and can't be numbers or have commas.

**The bylaws** have no defaults. Write a notice line for each kind of meeting and a majority line
for each kind of motion, under names of your own.

| Label | Value |
|-|-|
| `KIND notice` | `14 days`, or `14 clear days` to count neither the day of sending nor the meeting's |
| `quorum` | `SHARE of members`, `at least 5 members`, or two of those joined by `and` or `or` |
| `proxies count toward quorum` | `yes` or `no` |
| `standing aside counts toward quorum` | `yes` or `no` |
| `proxies per holder` | a number, which may be 0, or `unlimited` |
| `NAME majority` | `SHARE`, and then one of the endings below |

A share is `at least` or `more than`, and then a fraction such as `2/3` or a whole percentage such
as `75%`. A majority's ending says what an abstention does:

| Ending | It's a share of |
|-|-|
| `of votes for and against` | just those, so abstentions are left out |
| `of votes and abstentions` | all that were recorded, so an abstention weighs like a vote against |
| `of members present` | everyone who could vote, in person or by proxy, whether they did or not |
| `of all members` | every voting member on the roll |

**The notice** has `meeting: KIND`, `sent: 2027-02-17` and the `date` that it announced.

**The minutes** have the `date` that the meeting was held, and then what happened, in order:

    date: 2027-03-01
    present: Ada, Ben, Cleo, Esi
    proxy: Dev, held by Ada
    proxy: Farid, held by Ben
    proxy withdrawn: Farid
    arrives: Gwen
    leaves: Esi

    motion: Rent the office from Cleo's brother
      majority: ordinary
      aside: Cleo
      for: 2
      against: Dev
      abstain: 1
      result: carried

`aside` and `abstain` may be left out. Votes are a number or a list of names, and a vote by proxy
goes under the name of the member whose vote it is. A motion ends with its `result`, which is
`carried` or `failed`. Record anyone who came or went during the debate above the `motion` line.

[NOTES.md](NOTES.md) has the finer rules, and the choices to compare with your own bylaws.

## What's proved, and what's tested
These are proved for every input, starting from the records as they were read:

- Nobody holds more proxies than the bylaws allow, and a proxy is always between two different
  voting members.
- Arriving in person ends a member's proxy. Leaving doesn't bring it back, and nor does anything
  that someone else does.
- At a vote, each voting member counts at most once, and nobody else counts. A member can vote just
  if they or their proxy's holder are in the room, and neither has to stand aside.
- Given the room at that moment, a vote is confirmed exactly when there's a quorum, the tally is
  possible, and the recorded result follows by exact fractions from the majority that applies.
- Nothing is confirmed as carried that nobody voted for, or on a tie where the bylaws ask for more
  than half.
- The roll gives nobody a vote outside their days of membership, or if it says that they don't vote.
- Short notice is among the findings exactly when the notice was short.

Reading the files, replaying the minutes so that each vote meets the right room, and wording the
report are only tested: by examples, by comparing the command with an independent model on
generated meetings, and on a meeting of 20,000 members.
