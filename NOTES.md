# Notes

## Open questions
- Should only the roll's last column be allowed to span lines? Rule 17 has a gap otherwise. If no one
  cell swallows both a `voting` and a `first day`, a hidden row is noticed only where it and the row
  that it's joined to each have just as many commas as the header. So with notes in the second column,
  the cut-off row `Dev,"` still hides `Esi,",yes,2022-06-01,` below it. That's accepted for now,
  since it has the very form of one row with an address on two lines.

## Rules that must always hold
1. Nobody counts twice, and nobody counts who has no vote.
2. Once I arrive in person my proxy is over, and it doesn't come back when I leave.
3. Nobody votes more proxies than the bylaws allow.
4. A vote passes the check only if there was a quorum at that very vote.
5. A tally passes the check only if enough members could vote, leaving out those who were away or
   standing aside.
6. A result passes the check only if it follows from the votes, by exact fractions and with
   abstentions treated as the bylaws say.
7. Short notice is always pointed out.
8. No vote is confirmed after a line that leaves it unclear who could vote.
9. No vote is confirmed, and no result is called wrong, where a forgotten `abstain` line could change
   whether it reached its majority.
10. A motion with `none` for a count gets the very same report as with 0.
11. Which of the four apostrophes I type in a name, or which of I, i, İ and ı, never changes who
    counts, and never lets a member count twice.
12. Where the agenda is checked, no motion is confirmed that's late, or that needed announcing and
    wasn't, and no `item` vote is confirmed under another majority than was announced.
13. No item with a majority has two `item` votes confirmed, or drops out of the minutes unreported.
14. Records with no agenda lines, in any file, get no `Agenda` row and no finding about the agenda.
15. Nobody votes for me unless I gave a proxy that hasn't ended, and they're the holder I named or,
    where the bylaws allow passing, it was passed to them.
16. Records with no `proxies passed` line get the same report as before proxies could be passed on,
    whatever the bylaws say about passing.
17. Stray quotes never make a correctly filled row vanish from a roll that's accepted.
18. No vote is ever counted from a value that isn't a number and names nobody on the roll.
19. An ignored control character in a name never changes who counts, or lets a member count twice.

## Other rules
- A quorum is at least one member, and a motion needs at least one vote in favor, whatever the
  fractions come to.
- A proxy counts only while its holder is in the room, and counts again when they return. It doesn't
  follow the holder's own proxy. Only a `proxies passed` line moves it.
- If the only proxy that Ada holds is Cleo's, `proxies passed: Ada, to Cleo` changes nothing and has
  no finding.
- A `proxies passed` line moves only the proxies that are held at that line. They then count toward
  the new holder's limit, and no longer toward the old one's.
- A `proxies passed` line that would put the new holder over `proxies per holder` moves nothing, even
  if some would fit, since only the meeting can say whose proxies moved. It's reported as an `excess
  proxy` unless it's already an `invalid proxy`, and that finding puts no vote in doubt.
- A proxy from someone who is in the room is reported and ignored. A member who hands one over on
  the way out is recorded as leaving first.
- A proxy counts toward its holder's limit from the line that records it, even if the holder is away.
- When `proxy` lines give a member too many, the earliest in the minutes count. One that was refused
  stays refused, even if the holder has room later or passes their proxies on.
- When a member gives a second proxy without withdrawing the first, the first stands, and the second
  is reported. The finding names the holder that they gave it to, even if it has been passed on.
- Standing aside applies to one motion. Naming someone who is absent there is not a mistake, and a
  blank `aside:` means nobody.
- A member who stands aside casts no proxies on that motion. The members whom they represent are
  treated as standing aside too, which lowers a majority "of members present".
- Standing aside doesn't shrink the membership. A quorum, or a majority "of all members", is a share
  of every voting member on the roll.
- Anyone on the roll may attend. Those with no vote that day aren't counted or listed.
- A `present`, `arrives`, `leaves` or `proxy withdrawn` line that names nobody is refused.
- A name that isn't on the roll is reported once, and then treated as someone with no vote. In a
  list of votes, that takes someone from the roll beside it, with or without a vote.
- An attendance or proxy line that's reported as impossible changes nothing.
- Every later vote is in doubt after an unknown name, an arrival of someone who is in the room, a
  departure of someone who isn't, a withdrawal of no proxy, or a proxy to oneself or from someone in
  the room. It's still checked as it's recorded. A proxy that's refused only as an excess, as a
  second one or for lack of a vote leaves no doubt.
- A vote without a quorum is reported even if the motion failed, but "failed" is then never a wrong
  result. The result of an impossible tally isn't judged. There is no casting vote.
- An incomplete tally is reported after any lack of a quorum, whether it's recorded as carried or
  failed. It has no `Majority` row, and puts no vote in doubt. An impossible tally is never also
  incomplete.
- A line ends with LF or CR LF. The bylaws, the notice or the minutes are refused if a line has some
  other line break inside it, such as a lone CR, since that could hide the line that follows.
- Notice and membership are reckoned on the date in the minutes. If the notice announced another
  date, that's reported.
- "Confirmed" is about one vote's place on the agenda, quorum, tally and result. The meeting's short
  notice is reported once, and the votes are still checked. Where the agenda is checked, it may also
  make items late.
- A motion's findings about the agenda come in the order not announced, late item, wrong majority,
  already decided, and before any lack of a quorum. They put no other vote in doubt, and the quorum,
  tally and result are still checked, by the motion's own `majority` line.
- A late item is reported at each vote or amendment on it, so not at all if it's only `not put`.
- An item is decided by its first `item` vote that had a quorum as recorded, even one that's in
  doubt. An item for discussion is never late, decided or missing.
- An `item` vote without a quorum decides nothing, but keeps its item from being missing. Missing
  items come last, in the agenda's order.
- `not put` may name any item, any number of times. An item that's named twice on one line counts
  once.
- Only `none` excuses a motion from being announced. `0 days` doesn't.
- IDs are compared as text, so `4`, `04` and `4.` are three items. `none` is an ID like any other.
- A row of the roll, or its header, is also refused for a stray quote if, without its quotes, it would
  be two or more rows of the full width, one of them correctly filled in for another member or with
  other details. In looking for stray quotes, a lone CR counts as a line end too.
- In a `KIND notice` line, a word ends at anything but a letter or a digit, so `special-motions` and
  `special motions'` are refused too.
- In a member's name, a combining dot (U+0307) on an i is ignored, since that's a way to type İ.
- Control characters are ignored only in members' names, and not in labels, counts, `none` or IDs. A
  name of nothing else is blank. If the roll's spelling has one, the report shows it as U+FFFD.
