# Reviews
Bugs 1 to 3 and gap 8 have since been fixed, within the limits that README.md and NOTES.md give.

## 2027-01-08, of 24a5308
Two bugs, both in reading the roll and its names. I found none in following proxies or judging votes.

**Tried, on the built program:** passing proxies twice, back again, over the limit, to someone away,
unknown or with no vote, and together with standing aside and the agenda. Odd names, counts, dates
and fractions. Rolls with quotes, repeated columns, short rows, other line ends and byte-order marks.
Doubled files, links, pipes, the report as input, and a full disk. Cutting each file at every byte,
and 4,000 random slips, gave no panic. With half the members by proxy and 1,000 passes, 20,000
members took 0.2 s, and 200,000 took 8 s.

The cases below use example/'s bylaws and roll, and its notice with `sent: 2027-02-01`, except as
shown.

### Bug 1: ditto marks drop members from the roll, and a vote with no quorum passes
A roll typed by hand, with `"` for "as above" in a column that the checker doesn't use:

    name,voting,first day,last day,notes
    Ada,yes,2019-04-01,,
    Ben,yes,2019-04-01,,
    Cleo,yes,2020-09-14,,Leeds
    Dev,yes,2021-01-11,,"
    Esi,yes,2022-06-01,,"
    Farid,yes,2023-02-20,,"
    Gwen,yes,2025-10-06,,"

The minutes:

    date: 2027-03-01
    present: Ada, Ben, Cleo
    motion: Tea
    majority: ordinary
    for: 3
    against: 0
    result: carried

- **Right:** the roll is refused, or the vote gets `no quorum: 3 counted, 4 needed`, as it does with
  the marks erased. Seven members have a vote, and NOTES.md's rule 4 passes no vote without a quorum.
- **Seen:** "5 voting members on the roll", "3 counted, 3 needed", "confirmed", "No problems found"
  and exit code 0. Esi and Gwen are nowhere in the report. With just `"on leave` as Dev's note and
  `27"` as Gwen's, three members vanish in the same way.

Strictly, these files are valid CSV, with notes that span lines, and a spreadsheet's export wouldn't
have the trouble. But one stray quote is refused, while two lose whole rows with no warning.

### Bug 2: case matters in Turkish names, so a member can count twice (rare)
Rename Dev to `Işık` on the roll. `IŞIK` is that name in capitals.

| Input | Right | Seen |
|-|-|-|
| Add the row `IŞIK,yes,2021-01-11,`. `present: Ada, Ben, Cleo, Işık, IŞIK`, and a motion carried 5 to 0 | Exit code 2, "on the roll twice" | Four people are "5 counted, 5 needed". "Confirmed", and exit code 0 |
| With no added row, `present: Ada, Ben, Cleo, IŞIK`, and a motion carried 3 to 1 | Confirmed, and exit code 0 | `unknown name`, `no quorum` and `impossible tally`, and exit code 1 |

README.md says that case doesn't matter, and SPEC.md that each member counts at most once. `İpek` and
`ipek` don't match either, though `Σοφός` and `ΣΟΦΌΣ` do.

### For the owner to decide
I tried each of these. They look deliberate, or are limits of the format, but could hurt.

1. **Any decision can pass under an item's ID.** With only `item 1: Buy tea` announced, as ordinary,
   "Dissolve" gets "No problems found" as `item: 1`. It also does as `amends: 1` under the special
   majority, followed by `not put: 1`, with 28 days' notice where special motions need 60 clear days.
2. **A holder can get around standing aside.** Ada passes two proxies to Cleo, stands aside, and has
   them passed back after the vote. They make the quorum, and nothing is reported.
3. **A pass that goes over the limit moves nothing** (NOTES.md's open question). With a limit of 2,
   Ada passes two proxies to Cleo, who holds one, and leaves. The next vote has 3 of the 4 needed for
   a quorum, though one more proxy would have fitted.
4. **A vote says "confirmed" at a meeting that wasn't properly called.** With no agenda, it does even
   if the notice went out after the meeting and named another day. Both of those are reported.
5. **A file that's cut short at the end of a line can pass.** Minutes that stop before the first motion
   get "No problems found" if there's no agenda. A roll that stops after Esi lets three make a quorum.
6. **Look-alike names.** Anne-Marie counts twice if she's on the roll with both a plain and a
   non-breaking hyphen. The other way round, two members named Groß and Gross are refused as one.
7. **Gaps that you've already accepted** still pass a vote with nothing reported: an `aside:` that was
   never filled in, a template's `abstain: 0` (2 to 1 carries a special motion, with seven present),
   and a holder who stands aside, which lowers a majority "of members present" (3 of 4 needed, with
   seven there or represented).

## 2027-01-08, second review, of 37ef1f2
One new bug, which is rare and minor, and six more gaps. The code hasn't changed since the review
above, so its two bugs are still open. The cases below start from the same files as that review's.

**Tried, on the built program:** 5,000 random meetings with no agenda, against a throwaway model of my
own. They had drawn rolls and bylaws, names that resemble labels (`Held By`, `Result: carried`), leap
days, and members who join or leave on the day. The quorum figures, who could vote (as a count),
"confirmed", the findings' lines and the exit code all matched. By hand: near misses of labels, joined
and commented-out lines, odd spaces, encodings and file names, and swapped or repeated arguments.
100,000 members voting by name, as many unknown names, and 100,000 motions each took under a second.

### Bug 3: an invisible control character in a name lets a member count twice (rare)
`<DEL>` stands for the character U+007F. U+001F and U+009D do the same.

| Input | Right | Seen |
|-|-|-|
| Add the row `Dev<DEL>,yes,2021-01-11,`. `present: Ada, Ben, Cleo, Dev, Dev<DEL>`, and a motion carried 5 to 0 | Exit code 2 | Four people are "5 counted, 5 needed". "Confirmed", and exit code 0 |
| With no added row, `present: Ada, Ben, Cleo, Dev<DEL>`, and a motion carried 3 to 1 | Confirmed, or the line is refused | `unknown name`, `no quorum` and `impossible tally`, and exit code 1 |

README.md says that invisible characters in a name don't matter, and with a zero-width space both
cases come out right. The report does show the character, as U+FFFD, so a careful reader has a clue.

### More on bug 2: Greek names in capitals
Greek drops its accents in capitals, so `Γιώργος` is written `ΓΙΩΡΓΟΣ`. That pair goes wrong in both
of bug 2's cases. The owner may want accents to count, but then README.md should say so.

### More for the owner to decide
I tried each of these, and each gets "No problems found" and exit code 0. The first matters most.

8. **A notice rule with its words in another order is silently unused.** With
   `notice for special motions: 60 days`, a special item gets `late item: item 1: 28 days given, 60
   needed`. With `special motions notice: 60 days`, it's confirmed. So it is with `special motion
   notice` or `special majority notice`. Each is a valid line about a kind of meeting, but it's an easy
   slip just below `general notice: 14 days`, and the report never shows what period an item had to meet.
9. **An option that's given twice drops the first file.** With Esi, Farid and Gwen in one roll and the
   other four voters in another, `--roll york --roll leeds` confirms a vote of three, as "3 counted,
   3 needed". The whole roll needs four. The first file needn't even exist.
10. **A tally in numbers can hide a deciding vote that wasn't allowed.** Six are present, Cleo stands
    aside but votes, and Farid doesn't vote. By name, 3 to 2 is an impossible tally. In numbers it's
    confirmed, though it's a tie without Cleo. A vote is likewise confirmed where an excess proxy
    decided it, though there the proxy itself is reported.
11. **Commenting out an item's line hands its details to the item above.** Special motions need 60
    days, and item 1 is special and had 28. Put `#` before `item 2: Sales report`, leave its
    `announced: 2026-12-01`, and item 1 is no longer late. A leftover `majority` line likewise lets an
    item that was only for discussion be voted on.
12. **A mistyped year is believed.** With Farid's first day in 2032 for 2023, and Gwen's in 2052 for
    2025, neither is in the report, and three make a quorum. `sent: 2026-02-25`, or even `0027-02-25`,
    hides four days' notice.
13. **A line that has run into a title is lost.** `motion: Rent aside: Cleo` lets Cleo make the quorum.
    `item 1: Dissolve majority: special` is for discussion, so the minutes may leave it out.
