# Reviews

## 2027-01-08, of 24a5308
Two bugs, both in reading the roll and its names. I found none in following proxies or judging votes.

**Tried, on the built program:** passing proxies twice, back again, over the limit, to someone away,
unknown or with no vote, and together with standing aside and the agenda. Odd names, counts, dates
and fractions. Rolls with quotes, repeated columns, short rows, other line ends and byte-order marks.
Doubled files, links, pipes, the report as input, and a full disk. Cutting each file at every byte,
and 4,000 random slips, gave no panic. With half the members by proxy and 1,000 passes, 20,000
members took 0.2 s, and 200,000 took 8 s.

The cases below use example/'s bylaws and roll, and its notice with `sent: 2027-02-01`, except as
shown.

### Bug 1: ditto marks drop members from the roll, and a vote with no quorum passes
A roll typed by hand, with `"` for "as above" in a column that the checker doesn't use:

    name,voting,first day,last day,notes
    Ada,yes,2019-04-01,,
    Ben,yes,2019-04-01,,
    Cleo,yes,2020-09-14,,Leeds
    Dev,yes,2021-01-11,,"
    Esi,yes,2022-06-01,,"
    Farid,yes,2023-02-20,,"
    Gwen,yes,2025-10-06,,"

The minutes:

    date: 2027-03-01
    present: Ada, Ben, Cleo
    motion: Tea
    majority: ordinary
    for: 3
    against: 0
    result: carried

- **Right:** the roll is refused, or the vote gets `no quorum: 3 counted, 4 needed`, as it does with
  the marks erased. Seven members have a vote, and NOTES.md's rule 4 passes no vote without a quorum.
- **Seen:** "5 voting members on the roll", "3 counted, 3 needed", "confirmed", "No problems found"
  and exit code 0. Esi and Gwen are nowhere in the report. With just `"on leave` as Dev's note and
  `27"` as Gwen's, three members vanish in the same way.

Strictly, these files are valid CSV, with notes that span lines, and a spreadsheet's export wouldn't
have the trouble. But one stray quote is refused, while two lose whole rows with no warning.

### Bug 2: case matters in Turkish names, so a member can count twice (rare)
Rename Dev to `Işık` on the roll. `IŞIK` is that name in capitals.

| Input | Right | Seen |
|-|-|-|
| Add the row `IŞIK,yes,2021-01-11,`. `present: Ada, Ben, Cleo, Işık, IŞIK`, and a motion carried 5 to 0 | Exit code 2, "on the roll twice" | Four people are "5 counted, 5 needed". "Confirmed", and exit code 0 |
| With no added row, `present: Ada, Ben, Cleo, IŞIK`, and a motion carried 3 to 1 | Confirmed, and exit code 0 | `unknown name`, `no quorum` and `impossible tally`, and exit code 1 |

README.md says that case doesn't matter, and SPEC.md that each member counts at most once. `İpek` and
`ipek` don't match either, though `Σοφός` and `ΣΟΦΌΣ` do.

### For the owner to decide
I tried each of these. They look deliberate, or are limits of the format, but could hurt.

1. **Any decision can pass under an item's ID.** With only `item 1: Buy tea` announced, as ordinary,
   "Dissolve" gets "No problems found" as `item: 1`. It also does as `amends: 1` under the special
   majority, followed by `not put: 1`, with 28 days' notice where special motions need 60 clear days.
2. **A holder can get around standing aside.** Ada passes two proxies to Cleo, stands aside, and has
   them passed back after the vote. They make the quorum, and nothing is reported.
3. **A pass that goes over the limit moves nothing** (NOTES.md's open question). With a limit of 2,
   Ada passes two proxies to Cleo, who holds one, and leaves. The next vote has 3 of the 4 needed for
   a quorum, though one more proxy would have fitted.
4. **A vote says "confirmed" at a meeting that wasn't properly called.** With no agenda, it does even
   if the notice went out after the meeting and named another day. Both of those are reported.
5. **A file that's cut short at the end of a line can pass.** Minutes that stop before the first motion
   get "No problems found" if there's no agenda. A roll that stops after Esi lets three make a quorum.
6. **Look-alike names.** Anne-Marie counts twice if she's on the roll with both a plain and a
   non-breaking hyphen. The other way round, two members named Groß and Gross are refused as one.
7. **Gaps that you've already accepted** still pass a vote with nothing reported: an `aside:` that was
   never filled in, a template's `abstain: 0` (2 to 1 carries a special motion, with seven present),
   and a holder who stands aside, which lowers a majority "of members present" (3 of 4 needed, with
   seven there or represented).
