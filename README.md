# Cooperative Minutes Checker

This command is for a cooperative's secretary, who wants mistakes caught before the minutes are
signed. You give it four files: your bylaws, the membership roll, the notice of the meeting and the
minutes. It follows arrivals, departures and proxies, and shows who could vote on each motion. It
points to short notice, excess proxies, missing quorums, impossible or incomplete tallies, results
that don't follow from the votes, and motions that stray from the agenda.

## Checking a meeting
From the top of this project, build the command and run it on the first example:

    stet build -o tmp/check-minutes
    cd example
    ../tmp/check-minutes --bylaws bylaws.txt --roll roll.csv --notice notice.txt minutes.txt

[The report](example/report.txt) has a paragraph for each motion, such as this one:

    Motion 1: Approve the 2026 accounts
      In person:      Ada, Ben, Cleo
      By proxy:       Dev (held by Ada), Farid (held by Ben)
      Absent:         Esi, Gwen
      Quorum:         5 counted, 4 needed
      Votes:          4 for, 1 against, 0 abstaining, of 5 who could vote
      Majority:       3 of 5 needed (more than 1/2 of votes for and against)
      Result:         recorded as carried, confirmed

"Confirmed" means that the checker found nothing wrong with that vote, though there are
[mistakes that it can't see](#limits). The example has others on purpose, so its report ends with a
list of them, each with the file and the line to look at:

    5 problems:
    notice.txt:2: short notice: 12 days given, 14 needed
    minutes.txt:5: excess proxy: Ada may hold 1, so Esi's isn't counted
    minutes.txt:17: motion 2: impossible tally: 6 recorded, but 5 could vote
    minutes.txt:24: motion 3: wrong result: recorded as carried, but it failed with 3 for and 4 needed
    minutes.txt:33: motion 4: no quorum: 3 counted, 4 needed

A misspelled name, or a line such as the departure of someone who never arrived, leaves it unclear
who could vote. Each vote from there on has an `In doubt` line, and isn't confirmed.

The command exits with 0 if the records are in order, 1 if they have problems, 2 if a file or the
command line can't be understood, and 3 if the report couldn't be written.

The second example has an agenda and a proxy that's passed on, and
[its report](example-in-order/report.txt) ends with "No problems found."

    cd ../example-in-order
    ../tmp/check-minutes --bylaws bylaws.txt --roll roll.csv --notice notice.txt minutes.txt

## Writing your own files
Start from a copy of [example-in-order/](example-in-order), or of [example/](example) if your notice
has no agenda. The bylaws, the notice and the minutes have a `label: value` on each line, or a comment
that starts with `#`. Case and extra spaces don't matter.

### The bylaws
The bylaws have no defaults, apart from the two optional lines. Write a notice line for each kind
of meeting and a majority line for each kind of motion, under names of your own.

| Label | Value |
|-|-|
| `KIND notice` | `14 days`, or `14 clear days` to count neither the day of sending nor the meeting's |
| `quorum` | `SHARE of members`, `at least 5 members`, or two of those joined by `and` or `or` |
| `proxies count toward quorum` | `yes` or `no` |
| `standing aside counts toward quorum` | `yes` or `no` |
| `proxies per holder` | a number, which may be 0, or `unlimited` |
| `proxies may be passed on` | optional: `yes`, or by default `no` (see [Passing proxies on](#passing-proxies-on)) |
| `NAME majority` | `SHARE`, and then one of the endings below |
| `notice for NAME motions` | optional: a period, or `none` (see [The agenda](#the-agenda)) |

A share is `at least` or `more than`, and then a fraction such as `2/3` or a whole percentage such
as `75%`. A majority's ending says what an abstention does:

| Ending | It's a share of |
|-|-|
| `of votes for and against` | just those, so abstentions are left out |
| `of votes and abstentions` | all that were recorded, so an abstention weighs like a vote against |
| `of members present` | everyone who could vote, in person or by proxy, whether they did or not |
| `of all members` | every voting member on the roll |

A `KIND` is refused if it has any of the words motion, motions, resolution, resolutions or majority,
since such a line was probably meant as `notice for NAME motions`. Any other `KIND` is a kind of
meeting, so `special notice` sets the period for special meetings, and never for special motions.

### The roll
The roll is a CSV file, such as a spreadsheet saves, and has no comments. It has the columns `name`,
`voting` (yes or no), `first day` and `last day` (blank for a current member), and may have others.

    name,voting,first day,last day
    Ada,yes,2019-04-01,
    Hugo,yes,2020-03-02,2026-11-30

A voting member has a vote from their first day through their last. Names must all differ, and can't
be numbers or `None`, have commas or start with `#`.

### The notice
The notice gives the kind of meeting, the day that it was sent, and the date that it announced for
the meeting. It may go on to list [the agenda](#the-agenda).

    meeting: general
    sent: 2027-02-17
    date: 2027-03-01

### The minutes
The minutes have the `date` that the meeting was held, and then what happened, in order:

    date: 2027-03-01
    present: Ada, Ben, Cleo, Esi
    proxy: Dev, held by Ada
    proxy: Farid, held by Ben
    proxy withdrawn: Farid
    arrives: Gwen
    leaves: Esi

    motion: Rent the office from Cleo's brother
      majority: ordinary
      aside: Cleo
      for: 2
      against: Dev
      abstain: 1
      result: carried

`aside` and `abstain` may be left out. Votes are a number or a list of names, and a vote by proxy
goes under the name of the member whose vote it is. A motion ends with its `result`, which is
`carried` or `failed`. Record anyone who came or went during the debate above the `motion` line.

A `for`, `against` or `abstain` value is refused unless it's a whole number, `none`, or a list that
names someone on the roll. So `all`, `5 (2 by proxy)` and a lone misspelled name are all refused.

`none`, as the whole value, is the same as 0 after `for`, `against` or `abstain`, and the same as a
blank after `aside`. Anywhere else that names go, it's a name that isn't on the roll.

An `abstain` line, even `abstain: 0`, is taken at its word: a member with no recorded vote hasn't
abstained, and that's no mistake. Without one, a tally is *incomplete* if it reaches a majority `of
votes and abstentions`, but wouldn't if everyone else who could vote had abstained. That's reported,
and the result isn't judged.

## The agenda
The agenda is checked once the notice has an item, or the bylaws have a `notice for` line.

    item 2: Sales report
    item 4a: Shorten probation
      majority: special
      announced: 2027-02-05

An ID is ASCII letters, digits and dots, in any case. `majority` and `announced` are optional, and
belong to the nearest item above. An item with no `majority` is for discussion. `announced` may be
before or after the notice's `sent`, which is its default.

In the bylaws, `notice for special motions: 21 clear days` sets the period for items with the
`special` majority. Without such a line, the meeting's own period applies. With `none`, those items
are never late, and a motion under that majority needn't be announced.

In the minutes, a motion may have `item: 4a` if it's the vote on that item, or `amends: 4a` if it's
an amendment to it. Between motions, `not put: 5, 6` records items that were withdrawn or deferred.
They may still be voted on later. An ID that the notice lacks is refused.

| Finding | When |
|-|-|
| `not announced` | A motion has no item, or one that's for discussion, and its own majority needs notice |
| `late item` | A vote or an amendment is on an item that was announced too late for that item's majority |
| `wrong majority` | An `item` vote names another majority than was announced. An amendment may use any |
| `already decided` | A vote, an amendment or a `not put` comes after an `item` vote on that item that had a quorum |
| `missing item` | No `item` or `not put` line names an item. Amendments aren't enough |

The last four concern only items that have a majority. A motion that has any of the first four is
NOT confirmed.

## Passing proxies on
If the bylaws have `proxies may be passed on: yes`, a holder may hand theirs over between motions:

    proxies passed: Ada, to Cleo

From that line on, Cleo holds every proxy that Ada held, apart from Cleo's own, which stays with Ada.
Neither of them need be in the room. Ada's own vote still takes a `proxy` line. The proxies don't go
back when Ada returns, but may be passed again, and each still ends when its member arrives or
withdraws it.

A line that can't stand changes nothing, and gets the first of these findings that applies:

| Finding | Later votes in doubt |
|-|-|
| `invalid proxy: the bylaws don't let proxies be passed on` | no |
| `invalid proxy: Ada can't pass proxies to themselves` | yes |
| `invalid proxy: Ada holds none to pass on` | yes |
| `invalid proxy: Cleo has no vote at this meeting` | no |
| `excess proxy: Cleo may hold 3, so none are passed on from Ada` | no |

The last is for a line that would put Cleo over `proxies per holder`, even if some would fit, since
only the meeting can say whose proxies moved.

## Limits
The checker believes the files. These are the things to check for yourself.

**Slips in the files that can pass unnoticed**
- A file that's cut short at the end of a line may still be read. Minutes that stop early lose their
  later motions, and a roll that stops early can lower the quorum.
- A mistyped year is believed. A `first day` in 2032 for 2023 takes away a member's vote, and a `sent`
  in the year before hides short notice.
- If you comment out an item's line, its leftover `majority` and `announced` lines go to the item
  above. That can hide a late item, or allow a vote on one that was only for discussion.
- A line that has run into a title is lost. With `motion: Rent aside: Cleo`, Cleo still counts, and
  `item 1: Dissolve majority: special` is only for discussion.
- A forgotten `leaves` line, an `aside:` that was never filled in, or an `abstain: 0` that's left over
  from a template can pass a bad vote.
- If an option such as `--roll` is given twice, the last is used, and the other file isn't read.

**Votes that can be confirmed when you might not expect it**
- A tally in numbers can hide a vote that wasn't allowed. If Cleo stands aside but votes, and Farid
  doesn't vote, the total still fits. Record votes by name to have each one checked.
- A holder can pass proxies on just before standing aside, and have them passed back after the vote.
  They count, and nothing is reported.
- A holder who stands aside casts no proxies on that motion. The members whom they represent are
  treated as standing aside too, which lowers a majority "of members present".
- Titles aren't compared. A motion is matched to its item by the ID alone, so "Dissolve the
  cooperative" passes as `item: 4a` or `amends: 4a`. Its `Agenda` row gives the notice's title, for you
  to compare.
- A vote can say "confirmed" at a meeting that had short notice or the wrong date. Those are reported
  at the end, so read the list of problems too.

**The roll**
- Stray quotes can still hide a row, if it or the row that they join it to has the wrong number of commas,
  or if one of them is in the header. With notes in the second column, the cut-off row `Dev,"` hides
  `Esi,",yes,2022-06-01,` below it. So compare the number of voting members on the report's first line
  with your own.
- A real address that spans lines is occasionally refused as a stray quote. Put it on one line.
- Accents count, so Γιώργος and ΓΙΩΡΓΟΣ are two names. Look-alikes aren't matched either, such as ´ for
  an apostrophe, a dash for a hyphen or a Cyrillic letter for a Latin one. Names that differ in those
  ways count as two members if both are on the roll.
- Groß and Gross differ only by case to the checker, so a roll that has both is refused.

## Fine points
**Names.** Invisible characters in a member's name don't matter. Those include the control characters
U+0000 to U+001F and U+007F to U+009F, apart from tabs and line breaks.

In members' names, ' (U+0027), ‘ (U+2018), ’ (U+2019) and ʼ (U+02BC) are the same character, and I,
i, İ (U+0130) and ı (U+0131) are the same letter. The report uses the roll's spelling.

**Quotes in the roll.** A quoted cell in any column may span lines, as an address does. But two stray
quotes, such as ditto marks, make one cell of the rows between them. So a cell that spans lines is
refused if, split at its commas and line ends, it has both a `yes` or `no` and a date. So is a row
that, without its quotes, would be several full rows, one of them another member's.

[NOTES.md](NOTES.md) has the finer rules, and the choices to compare with your own bylaws.

## What's proved, and what's only tested
Once the four files have been read, the checker's reasoning about them is proved for every input: who
counts at each vote, which problems there are, and the exit code. Reading the files is only tested,
and so is most of the report's wording. A proof can't show that the files say what really happened.

### What's proved
Each of these starts from the records as they were read.

**Who counts**
- The roll gives a vote to just the voting members whose days of membership include the meeting's.
- Each vote is judged by who was present or represented at that point in the minutes, under the
  bylaws' rules on quorum and proxies.
- A voting member is there in person exactly when they arrived and haven't left since. Nobody votes
  for them without a proxy that they gave, and haven't since withdrawn or ended by arriving. Its
  holder is the one they named or, where the bylaws allow passing, someone it was passed on to.
- `proxies passed: Ada, to Cleo` moves all the proxies that Ada holds, except Cleo's own, and nothing
  else. But if any of [its five findings](#passing-proxies-on) applies, the line moves nothing, gets
  the first that applies, and puts later votes in doubt where that table says so.
- Nobody holds more proxies than the bylaws allow, whether given or passed on, and a proxy is always
  between two different voting members.
- At a vote, each voting member counts at most once, and nobody else counts. A member can vote
  exactly when they or their proxy's holder are in the room, and neither is listed under `aside`.

**What's found**
- Apart from the agenda, a vote has no problems exactly when there's a quorum, the tally is neither
  impossible nor incomplete, and the recorded result follows by exact fractions from the majority
  that applies.
- If a motion with no `abstain` line is confirmed, or its result is called wrong, then no number of
  abstentions among the others who could vote would change whether it reached its majority.
- Nothing passes as carried that nobody voted for, or on a tie where the bylaws ask for more than
  half. No finding says that a motion carried if it had no quorum.
- The findings include short notice, a wrong date, each name that was read as unknown, each
  attendance or proxy line that's impossible or not allowed, and each problem of each vote.
- Every finding is true of the records as they were read. So a misspelled name can lead to `no
  quorum` at a vote that really had one.
- These figures are worked out correctly: the days of notice, the voting members, those counted
  toward the quorum, those who could vote, and what a majority is a share of. The number needed for
  a quorum or a majority is the fewest that would do.

**The agenda**
- Each of [the agenda's five findings](#the-agenda) is made exactly when its table says, and records
  with no items and no `notice for` line get none of them.
- Where the agenda is checked, a motion is confirmed only if it's on an item that has a majority, or
  its own majority needs no notice.
- A confirmed motion on an item that has a majority had all the notice that the item needs. Unless
  it's an amendment, it was put under that majority.
- Such an item is decided by its first `item` vote with a quorum. No later vote or amendment on it
  is confirmed.
- Each such item has a vote or a `not put` line, or else is reported as missing.

**What the command does**
- It goes on to read the files unless the command line is wrong or asks for help.
- Once the files are read and the report is written, it exits with 0 if the records have none of
  those mistakes, and otherwise with 1. It exits with 2 and no report if reading them fails, and
  with 3 if writing the report does.
- The report has each motion under its own heading, and ends with a line for each finding, or with
  "No problems found" exactly when there are none.
- A motion's `Result` line says "confirmed" exactly when the motion has no finding of its own, and
  comes after no unknown name and no line that contradicts the attendance so far. The meeting's
  short notice or wrong date doesn't by itself stop that.
- The `Quorum` and `Majority` lines show the head counts that were worked out.

### What's only tested
- Reading the roll, so that each member is on it once and nobody is left out. Stray quotes can
  [still hide a row](#limits).
- Reading the other three files. That includes matching names to the roll, whichever case,
  apostrophes and invisible characters they have, reading `none`, refusing votes that name nobody on
  the roll, noticing that there's no `abstain` line, matching IDs to items, refusing a `KIND` that's
  about motions, and choosing the meeting's notice period and the majority that applies.
- The order of the findings, and how often one is listed.
- That the bylaw on passing makes no difference to the report if there's no `proxies passed` line.
- Everything else that the report prints: the order of the motions, the lists of names, "recorded as
  carried" or "failed", the rule quoted on a `Majority` line, all other lines such as `Notice` and
  `Votes`, and each finding's words, figures and line number.
- The report's last step, which joins its lines and replaces control characters.
- That the command never crashes, since the proofs are about runs that finish. It checks as it runs
  that each member it looks up exists, and would stop if one didn't.

The tests compare whole reports with worked examples, and with those that an independent model writes
for generated meetings. The model has one fixed roll, and knows only one way for a file to be refused,
so the roll and the other refusals rest on examples and on trying one slip at a time.

## Changing the program
`stet prove --thorough` checks the proofs, and `stet test --thorough --scripts` runs all the tests.
Start reading at src/main.stet. A test of the whole command uses the helpers in src/command.tests. The
model is in src/model/, and must share no code with the program.
