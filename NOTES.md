# Notes

## Open questions
None.

## Rules that must always hold
1. Nobody counts twice, and nobody counts who has no vote. Who counts never depends on which of the
   four apostrophes or the four letters i a name is typed with, or on an ignored control character.
2. Nobody votes for me unless I gave a proxy that hasn't ended, and they're the holder I named or,
   where the bylaws allow passing, it was passed to them. Once I arrive in person my proxy is over,
   and it doesn't come back when I leave.
3. Nobody votes more proxies than the bylaws allow.
4. A vote passes the check only if there was a quorum at that very vote.
5. A tally passes the check only if enough members could vote, leaving out those who were away or
   standing aside.
6. A result passes the check only if it follows from the votes, by exact fractions and with
   abstentions treated as the bylaws say.
7. Short notice is always pointed out.
8. No vote is confirmed after a line that leaves it unclear who could vote.
9. No vote is confirmed, and no result is called wrong, where a forgotten `abstain` line could change
   whether it reached its majority.
10. Votes are counted only from a number, from a list that names someone on the roll, or from `none`,
    which gets the very same report as 0.
11. Where the agenda is checked, no motion is confirmed that's late, or that needed announcing and
    wasn't, and no `item` vote is confirmed under another majority than was announced.
12. No item with a majority has two `item` votes confirmed, or drops out of the minutes unreported.
13. No roll is accepted whose header or any row shows either sign of stray quotes:
    - A cell spans lines and, split at its commas and line ends, has both a `yes` or `no` and a date.
    - Without its quotes, it would be two or more rows as wide as the header, one of them correctly
      filled in for another member or with other details.

## Other rules
**Attendance**
- Anyone on the roll may attend. Those with no vote that day aren't counted or listed.
- A `present`, `arrives`, `leaves` or `proxy withdrawn` line that names nobody is refused.
- A name that isn't on the roll is reported once, and then treated as someone with no vote.
- An attendance or proxy line that's reported as impossible changes nothing.
- Every later vote is in doubt after an unknown name, an arrival of someone who is in the room, a
  departure of someone who isn't, a withdrawal of no proxy, or a proxy to oneself or from someone in
  the room. It's still checked as it's recorded. A proxy that's refused only as an excess, as a
  second one or for lack of a vote leaves no doubt.

**Proxies**
- A proxy whose holder has left doesn't follow the holder's own proxy. It counts again when they
  return.
- A proxy from someone who is in the room is reported and ignored. A member who hands one over on
  the way out is recorded as leaving first.
- A proxy counts toward its holder's limit from the line that records it, even if the holder is away.
  Once it's passed on, it counts toward the new holder's alone.
- When `proxy` lines give a member too many, the earliest in the minutes count. One that was refused
  stays refused, even if the holder has room later or passes their proxies on.
- When a member gives a second proxy without withdrawing the first, the first stands, and the second
  is reported. The finding names the holder that they gave it to, even if it has been passed on.
- If the only proxy that Ada holds is Cleo's, `proxies passed: Ada, to Cleo` changes nothing and has
  no finding.

**Votes**
- A quorum is at least one member, and a motion needs at least one vote in favor, whatever the
  fractions come to.
- Standing aside applies to one motion. Naming someone who is absent there is not a mistake, and a
  blank `aside:` means nobody.
- Standing aside doesn't shrink the membership that a quorum is a share of.
- A vote without a quorum is reported even if the motion failed, but "failed" is then never a wrong
  result. The result of an impossible tally isn't judged. There is no casting vote.
- An incomplete tally is reported after any lack of a quorum, whether it's recorded as carried or
  failed. It has no `Majority` row, and puts no vote in doubt. An impossible tally is never also
  incomplete.

**The notice and the agenda**
- Notice and membership are reckoned on the date in the minutes, even if the notice gave another.
- The meeting's short notice is reported once. Where the agenda is checked, it may also make items
  late.
- A motion's findings about the agenda come in the order not announced, late item, wrong majority,
  already decided, and before any lack of a quorum. They put no other vote in doubt, and the quorum,
  tally and result are still checked, by the motion's own `majority` line.
- A vote that's in doubt still decides its item, if it had a quorum as recorded.
- Missing items come last, in the agenda's order.
- `not put` may name any item, any number of times. An item that's named twice on one line counts
  once.
- Only `none` excuses a motion from being announced. `0 days` doesn't.
- IDs are compared as text, so `4`, `04` and `4.` are three items. `none` is an ID like any other.

**Reading the files**
- A line ends with LF or CR LF. The bylaws, the notice or the minutes are refused if a line has some
  other line break inside it, such as a lone CR, since that could hide the line that follows.
- In looking for stray quotes in the roll, a lone CR counts as a line end too.
- In a `KIND notice` line, a word ends at anything but a letter or a digit, so `special-motions` and
  `special motions'` are refused too.
- In a member's name, a combining dot (U+0307) on an i is ignored, since that's a way to type İ.
- Control characters are ignored only in members' names, and not in labels, counts, `none` or IDs. A
  name of nothing else is blank. If the roll's spelling has one, the report shows it as U+FFFD.
