import server/scenarios { CommandResult }
import ./command {
  Files, early_notice, is_refusal, meeting, refused, run_on, sample_roll, tea_motion,
}
import ./lines { Unreadable }
import ./roll { Roll }

test "no invisible character can put a member on the roll twice" {
  (before, after) = each(("", "Jo Ray"), ("J", "o Ray"), ("Jo ", " Ray"), ("Jo Ray ", ""))
  for code in 0..=0x10ffff {
    char = Char.of(u32(code)) else continue
    if not unicode.is_default_ignorable(char) { continue }
    rows = "Jo Ray,yes,2020-01-01,\n{before}{char}{after},yes,2020-01-01,"
    expect roll.read(sample_roll + rows) fails Unreadable { line: 12, .. }
  }
}

const apostrophes: List<Text> = ["'", "\u{2018}", "\u{2019}", "\u{2bc}"]

fn with_two_more(one: Str, other: Str) -> Roll {
  roll.read("{sample_roll}{one},yes,2020-01-01,\n{other},yes,2020-01-01,")
}

test "no two apostrophes can put a member on the roll twice" {
  name = each("O'Neil", "'t Hooft", "Ka'", "D'Arcy O'Neil")
  (one, other) = (name.replace("'", each(apostrophes)), name.replace("'", each(apostrophes)))
  expect with_two_more(one, other) fails Unreadable {
    line: 12,
    message: "{other} is on the roll twice",
  }
}

// U+0149 is an apostrophe and an n in one character.
expect with_two_more("Jo \u{149}", "Jo \u{2bc}n") fails Unreadable { line: 12, .. }

test "names with other look-alikes, or with no apostrophe, are different members" {
  look_alike = each("", "`", "\u{b4}", "\u{2bb}", "\u{201b}", "\u{2032}", "\u{ff07}")
  expect with_two_more("O{each(apostrophes)}Neil", "O{look_alike}Neil").members.size == 11
}

test "no change of case, or of how an accent is typed, makes another name of any letter" {
  for code in 0..=0x10ffff {
    char = Char.of(u32(code)) else continue
    if unicode.upper("{char}") == unicode.lower("{char}") { continue }
    name = "Jo{char}"
    for other in [unicode.upper(name), unicode.lower(name), unicode.nfd(name), fold(name)] {
      expect key(other) == key(name)
    }
  }
}

// Normalizing puts some of these before a dot above, and some after it.
table Accent | mark: Str {
  dot_above  | "\u{307}"
  acute      | "\u{301}"
  dot_below  | "\u{323}"
  ogonek     | "\u{328}"
  stroke     | "\u{335}"
  tie        | "\u{361}"
}

test "the four letters i are one, whatever accents they have, and other accents still count" (
  accents: List<Accent>,
) {
  marks = accents.map(accent => accent.mark).join("")
  expected = key("Li{marks}n")
  for letter in ["I", "i", "\u{130}", "\u{131}"] {
    name = "L{letter}{marks}n"
    for typed in [name, unicode.nfc(name), unicode.nfd(name)] { expect key(typed) == expected }
  }

  expect (expected == key("Lin")) == accents.all(accent => accent is :dot_above)
}

test "names that differ by another accent or dot are different members" {
  (one, other) = each(
    ("Γιώργος", "ΓΙΩΡΓΟΣ"),
    ("Işık", "Isik"),
    ("Iża", "Iza"),
    ("Líl", "Lìl"),
    ("Lí\u{307}", "Lí"),
  )
  expect with_two_more(one, other).members.size == 11
}

test "a control character that's a space or a line break still parts the words of a name" {
  space = each("\t", "\n", "\u{b}", "\u{c}", "\r", "\u{85}")
  expect with_two_more("Jo Ray", "\"Jo{space}Ray\"") fails Unreadable { line: 12, .. }
  expect with_two_more("JoRay", "\"Jo{space}Ray\"").members.size == 11
}

// One that's ignored doesn't part a letter from its accent.
expect key("Zoe\u{7f}\u{308} I\u{1f}\u{307}z") == key("Zo\u{eb} Iz")

// The rest of these tests run the real main.

test "a name matches with any apostrophe, and is shown as on the roll" with scenarios {
  body = """
    present: Ada, Ben, Cleo, Lou O’Neil
    proxy: Dev, held by Lou O‘Neil
    motion: Approve the accounts
    majority: ordinary
    for: 4
    against: lou oʼneil
    result: carried
    """
  expect run_on(meeting(body, "{sample_roll}Lou O'Neil,yes,2020-01-01,\n")) == CommandResult {
    stdout: """
      Meeting of 2027-03-01 (general), with 8 voting members on the roll
      Notice: 14 days given, 14 needed

      Motion 1: Approve the accounts
        In person:      Ada, Ben, Cleo, Lou O'Neil
        By proxy:       Dev (held by Lou O'Neil)
        Absent:         Esi, Farid, Gwen
        Quorum:         5 counted, 5 needed
        Votes:          4 for, 1 against, 0 abstaining, of 5 who could vote
        Majority:       3 of 5 needed (more than 1/2 of votes for and against)
        Result:         recorded as carried, confirmed

      No problems found.

      """,
  }
}

test "another apostrophe can't put a member on the roll twice" with scenarios {
  roll_text = "{sample_roll}Lou O'Neil,yes,2020-01-01,\nLou O’Neil,yes,2020-01-01,\n"
  expect run_on(meeting("present: Ada, Ben, Cleo, Dev, Esi, Farid, Gwen", roll_text))
    == refused("roll.csv:12: Lou O’Neil is on the roll twice")
}

const turkish_roll: Text = sample_roll.replace("Ben", "Işık").replace("Cleo", "İpek")

test "a Turkish name matches in any case, and is shown as on the roll" with scenarios {
  body = """
    present: Ada, IŞIK, ipek, Dev
    proxy: Gwen, held by işik
    {tea_motion("Ada, IPEK, Dev, Gwen", against: "IŞIK")}
    """
  expect run_on(meeting(body, turkish_roll)) == CommandResult {
    stdout: """
      Meeting of 2027-03-01 (general), with 7 voting members on the roll
      Notice: 14 days given, 14 needed

      Motion 1: Buy tea
        In person:      Ada, Işık, İpek, Dev
        By proxy:       Gwen (held by Işık)
        Absent:         Esi, Farid
        Quorum:         5 counted, 4 needed
        Votes:          4 for, 1 against, 0 abstaining, of 5 who could vote
        Majority:       3 of 5 needed (more than 1/2 of votes for and against)
        Result:         recorded as carried, confirmed

      No problems found.

      """,
  }
}

test "another case can't put a Turkish name on the roll twice" with scenarios {
  name = each("IŞIK", "ipek")
  expect run_on(Files { roll: "{turkish_roll}{name},yes,2021-01-11,\n" })
    == refused("roll.csv:11: {name} is on the roll twice")
}

test "a control character in a name makes no difference to the report" with scenarios {
  pasted = """
    present: Ada, IŞIK, ipek, Dev\u{7f}
    proxy: Gw\u{9d}en, held by işik
    {tea_motion("Ada, IPEK, De\u{1f}v, Gwen", against: "IŞIK")}
    """
  typed = pasted.replace("\u{7f}", "").replace("\u{9d}", "").replace("\u{1f}", "")
  expect run_on(meeting(pasted, turkish_roll))
    == CommandResult { stdout: run_on(meeting(typed, turkish_roll)).stdout }
}

test "a control character can't put a member on the roll twice" with scenarios {
  outcome = run_on(Files { roll: "{sample_roll}Dev\u{7f},yes,2021-01-11,\n" })
  expect is_refusal(outcome)
  expect outcome.stderr.starts_with("check-minutes: roll.csv:11: Dev")
  expect outcome.stderr.ends_with(" is on the roll twice\n")
}

test "names match however they're typed, on a roll with its own columns" with scenarios {
  files = Files {
    roll: """
      Name,Address,Last Day,Voting,First Day
      Ada,"1 Mill Lane,
      Leeds",,yes,2019-04-01
      İpek,"Flat 2
      York",,Yes,2019-04-01
      Dev\u{7f},,,yes,2021-01-11
      Jo Ray,,,yes,2022-06-01
      Esi,,,yes,2022-06-01
      """,
    notice: early_notice,
    minutes: """
      date: 2027-03-01
      present: Ada, I\u{307}PEK, Dev
      proxy: jo\tray, held by ipek
      motion: Buy tea
        majority: ordinary
        for: Ada, dev, Jo  Ray
        against: İpek
        result: carried
      """,
  }

  report = """
    Meeting of 2027-03-01 (general), with 5 voting members on the roll
    Notice: 28 days given, 14 needed

    Motion 1: Buy tea
      In person:      Ada, İpek, Dev\u{fffd}
      By proxy:       Jo Ray (held by İpek)
      Absent:         Esi
      Quorum:         4 counted, 3 needed
      Votes:          3 for, 1 against, 0 abstaining, of 4 who could vote
      Majority:       3 of 4 needed (more than 1/2 of votes for and against)
      Result:         recorded as carried, confirmed

    No problems found.

    """
  expect run_on(files) == CommandResult { stdout: report }
}

test "a misspelled name beside a member's is still reported" with scenarios {
  outcome = run_on(meeting("present: Ada, Ben, Cleo, Dev\n{tea_motion("Ada, Bne")}"))
  expect outcome.exit_code == 1
  expect outcome.stdout.lines().last_items(7) == [
    "  Votes:          2 for, 0 against, 0 abstaining, of 4 who could vote",
    "  In doubt:       who could vote, until line 5 is put right",
    "  Result:         recorded as carried, NOT confirmed",
    "",
    "2 problems:",
    "minutes.txt:5: unknown name: Bne isn't on the roll",
    "minutes.txt:3: motion 1: impossible tally: Bne couldn't vote (not a voting member)",
  ]
}

test "a roll can't have a member named None" with scenarios {
  name = each("None", "none", "NO\u{200b}NE")
  roll_text = "{sample_roll}{name},yes,2020-01-01,\n"
  expect run_on(meeting("present: Ada, Ben, Cleo, Dev, Esi, Farid, Gwen", roll_text))
    == refused(`roll.csv:11: a name can't be "None", which means nobody in the minutes`)
}
